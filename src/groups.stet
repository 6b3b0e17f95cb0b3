// The routes that list what each group of machines can boot.
import error
import json { Json }
import server/http { Request, SignedIn }
import server/verbs { Verbs }
import ./access { Viewer }
import ./keys
import ./listing { Listed }
import ./state { database, State }

pub fn add_routes(edit router: http.Router<Text>) {
  router.with(keys.accepted, routes => {
    routes.read("GET /groups", list_groups)
    routes.read("GET /groups/:group/entries", list_entries)
  })
}

data Group { name: Text, entry_count: Int, default_entry: Listed }
data Groups is Json { groups: List<Group> }

fn list_groups(caller: SignedIn<Text>, request: Request) -> Groups {
  database.read(request, state => {
    viewer = access.viewer_for(caller)
    var names = state.entries.all().under(viewer.owner()).keys().map(((_, group, _)) => group)
    names.dedup()
    Groups { groups: names.map(name => summarize(name, entries_in(state, viewer, name))) }
  })
}

fn summarize(name: Str, entries: [Listed]) -> Group {
  Group { name, entry_count: entries.size, default_entry: listing.default_of(entries) }
}

data Listing is Json { group: Text, entries: List<Listed> }

// A group exists for as long as it has an entry.
fn list_entries(caller: SignedIn<Text>, request: Request, group: Str) -> Listing {
  database.read(request, state => {
    entries = entries_in(state, access.viewer_for(caller), group)
    if entries.is_empty() { fail error.not_found() }
    Listing { group, entries: listing.arrange(entries) }
  })
}

fn entries_in(state: State, viewer: Viewer, group: Str) -> List<Listed> {
  state.entries.all()
    .under((viewer.owner(), group))
    .to_list()
    .map((((_, _, id), stored)) => { Listed(id, access.read_entry(viewer, stored)) })
}
