// The route that clears out a group's old entries.
import json { Json }
import server/http { Request, Response, SignedIn }
import server/verbs { Verbs }
import ./access { Viewer }
import ./defaults
import ./groups { Group }
import ./listing
import ./release
import ./state { database, EntryKey, max_group_entries, State }

pub fn add_routes(edit router: http.Router<Text>) {
  // It has as much time as a choice, which also has to find the default inside its change.
  router.with(http.Options { ignores_unknown_names: true, cpu: 5s }, routes => {
    routes.write("POST /groups/:group/prune", prune)
  })
}

type Keep = Int where 1 <= it <= max_group_entries

data Prune is Json { keep: Keep }
data Pruned is Json { removed: List<Text>, group: Group }

fn prune(caller: SignedIn<Text>, request: Request, group: Str, body: Prune) -> Response {
  // Sorting the costliest group takes seconds, and other writers wait for a change. So it's sorted
  // first, and the change only has to check that order and fit in what was uploaded since.
  guess =
    database.read(request, state => listing.listed_ids(state, access.viewer_for(caller), group))
  database.write(request, caller, (state, tx) => {
    viewer = access.writer_for(tx)
    removed = keep_newest(edit state, viewer, group, body.keep, guess)
    for id in removed { tx.log_after_commit("{tx.caller_id} removed entry {id}") }
    http.json_of(200, Pruned { removed, group: groups.summarize(state, viewer, group) })
  })
}

// Returns the ids of the entries that it removed, newest first. Their files are deleted with them.
fn keep_newest(
  edit state: State,
  viewer: Viewer,
  group: Str,
  keep: Keep,
  guess: [Text],
) -> List<Text> {
  // It removes the entries that it names, and changes nothing else.
  claim if succeeds {
    every id in result {
      viewer.has(old state, group, id) and not viewer.has(state, group, id)
    }
  }

  claim if succeeds {
    every key: EntryKey {
      (key.0 == viewer.owner() and key.1 == group and result.has(key.2))
        or identical(state.entries.row(key), (old state).entries.row(key))
    }
  }

  claim identical(state.choices, (old state).choices)

  // What's left is the first `keep` of the listing and the default. The result is the rest, in
  // order.
  claim if succeeds {
    min(keep, viewer.count(old state, group)) <= viewer.count(state, group) <= keep + 1
  }

  // An entry that's left is ahead of each removed one, unless it's the default and is extra.
  claim if succeeds {
    every id in result {
      every kept: Text {
        if viewer.stored(state, group, kept) is not none {
          listing.lists_before(old state, viewer, group, kept, id)
            or (defaults.is_default(old state, viewer, group, kept)
              and viewer.count(state, group) > keep)
        }
      }
    }
  }

  // There's an extra entry only if all the others are ahead of the default.
  claim if succeeds and viewer.count(state, group) > keep {
    any last: Text {
      defaults.is_default(old state, viewer, group, last) and every kept: Text {
        if kept != last and viewer.stored(state, group, kept) is not none {
          listing.lists_before(old state, viewer, group, kept, last)
        }
      }
    }
  }

  claim if succeeds {
    every i in 0..result.size {
      every j in 0..i {
        listing.lists_before(old state, viewer, group, result[j], result[i])
      }
    }
  }

  // No machine is told to boot something else because of a prune.
  claim if succeeds {
    every id: Text {
      if defaults.is_default(old state, viewer, group, id) {
        defaults.is_default(state, viewer, group, id)
      }
    }
  }

  // No group is stuck, whatever has been chosen for it.
  claim succeeds == (viewer.count(old state, group) > 0)

  access.refuse_if_no_group(state, viewer, group)
  ids = listing.listed_ids(state, viewer, group, guess)
  if ids.size <= keep { return [] }

  default_id = defaults.default_id(state, viewer, group)
  var removed = copy ids[keep..]
  if removed.find(default_id) is some(at) { _ = removed.remove(at) }

  for done, id in removed {
    invariant viewer.count(state, group) == ids.size - done
    invariant every i in done..removed.size { viewer.has(state, group, removed[i]) }

    state.entries.remove(viewer.key(group, id))
  }

  // The default is still there, and the group had no other.
  prove not removed.has(default_id)
  prove defaults.allows(state, viewer, group, default_id)
  prove every id: Text {
    if defaults.is_default(old state, viewer, group, id) { id == default_id }
  } by {
    release.older_is_total(
      viewer.release_of(old state, group, id),
      viewer.release_of(old state, group, default_id),
    )
  }

  removed
}
