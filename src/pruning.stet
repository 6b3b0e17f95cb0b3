// The route that clears out a group's old entries.
import error
import json { Json }
import server/http { Request, Response, SignedIn }
import server/verbs { Verbs }
import ./access { Viewer }
import ./choices
import ./groups { Group }
import ./state { database, max_group_entries, State }

pub fn add_routes(edit router: http.Router<Text>) {
  // It has as much time as a choice, which also has to find the default inside its change.
  router.with(http.Options { ignores_unknown_names: true, cpu: 5s }, routes => {
    routes.write("POST /groups/:group/prune", prune)
  })
}

type Keep = Int where 1 <= it <= max_group_entries

data Prune is Json { keep: Keep }
data Pruned is Json { removed: List<Text>, group: Group }

fn prune(caller: SignedIn<Text>, request: Request, group: Str, body: Prune) -> Response {
  // Sorting the costliest group takes seconds, and other writers wait for a change. So it's sorted
  // first, and the change only has to check that order and fit in what was uploaded since.
  guess =
    database.read(request, state => groups.listed_ids(state, access.viewer_for(caller), group))
  database.write(request, caller, (state, tx) => {
    viewer = access.writer_for(tx)
    removed = keep_newest(edit state, viewer, group, body.keep, guess)
    for id in removed { tx.log_after_commit("{tx.caller_id} removed entry {id}") }
    http.json_of(200, Pruned { removed, group: groups.summarize(state, viewer, group) })
  })
}

// Returns the ids of the entries that it removed, newest first. Their files are deleted with them.
fn keep_newest(
  edit state: State,
  viewer: Viewer,
  group: Str,
  keep: Keep,
  guess: [Text],
) -> List<Text> {
  ids = groups.listed_ids(state, viewer, group, guess)
  if ids.is_empty() { fail error.not_found() }
  if ids.size <= keep { return [] }

  removed = ids[keep..]
  if access.choices(state, viewer, group).pinned is some(id) and removed.has(id) {
    fail error.conflict(
      "That would remove the pinned entry. Keep more entries, or move or lift the pin first.",
      code: "pinned",
    )
  }

  for id in removed { state.entries.remove(viewer.key(group, id)) }
  choices.refuse_if_no_default(state, viewer, group)
  removed
}
