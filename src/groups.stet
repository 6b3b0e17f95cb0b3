// The routes that list what each group of machines can boot.
import error
import json { Json }
import server/http { Request, SignedIn }
import server/verbs { Verbs }
import ./access { Viewer }
import ./listing { Listed }
import ./state { database, State }

pub fn add_routes(edit router: http.Router<Text>) {
  router.read("GET /groups/:group/entries", list_entries)
}

data Listing is Json { group: Text, entries: List<Listed> }

// A group exists for as long as it has an entry.
fn list_entries(caller: SignedIn<Text>, request: Request, group: Str) -> Listing {
  database.read(request, state => {
    entries = entries_in(state, access.viewer_for(caller), group)
    if entries.is_empty() { fail error.not_found() }
    Listing { group, entries: listing.arrange(entries) }
  })
}

fn entries_in(state: State, viewer: Viewer, group: Str) -> List<Listed> {
  state.entries.all()
    .under((viewer.owner(), group))
    .to_list()
    .map((((_, _, id), stored)) => { Listed(id, access.read_entry(viewer, stored)) })
}
