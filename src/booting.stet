// The route by which a machine fetches its group's default, and the queue that a fleet waits in.
import error
import server/http { Request, SignedIn }
import server/slots
import server/verbs { Verbs }
import ./access
import ./defaults
import ./entries
import ./keys
import ./state { database }

// How many fetches may look for a default at once, in all and in one group, and how long others
// wait.
const max_lookups = 32
const max_group_lookups = 4
const max_lookup_wait = 30s

pub fn add_routes(edit router: http.Router<Text>) {
  router.with(keys.accepted, routes => {
    // Finding the default of the costliest group takes about 250 ms, which is the usual limit.
    // Unlike a list, a stream can't go on past its limit, and this one may have to look again.
    routes.with(http.Options { cpu: 10s }, patient => {
      patient.stream("GET /groups/:group/default/file", download_default)
    })
  })
}

fn download_default(caller: SignedIn<Text>, edit out: http.Stream, request: Request, group: Str) {
  viewer = access.viewer_for(caller)

  // The library cancels long reads when too many run at once, so a fleet's lookups wait in line.
  // One group gets just a few of the places, so that a slow one doesn't hold up the others.
  entries.send_file(edit out, request, () => {
    in_turn("defaults/{caller.id}/{group}", max_group_lookups, () => {
      in_turn("defaults", max_lookups, () => {
        database.read(request, state => defaults.default_file(state, viewer, group))
      })
    })
  })
}

fn in_turn<T>(line: Str, places: Int, work: fn() -> T fails error.Error) -> T {
  slots.run_when_free(line, () => places, max_lookup_wait, () => work())
    else fail error.with_retry_after(error.unavailable("too many fetches are waiting"), 1s)
}
