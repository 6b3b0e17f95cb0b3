// The routes by which a member chooses what a group boots.
import error
import json { Json }
import server/http { Request, Response, SignedIn }
import server/private_rows { Private }
import server/verbs { Verbs }
import ./access { Viewer }
import ./groups
import ./state { Choices, database, State }

pub fn add_routes(edit router: http.Router<Text>) {
  router.with(http.Options { ignores_unknown_names: true }, routes => {
    routes.write("PUT /groups/:group/pin", pin)
    routes.write("DELETE /groups/:group/pin", unpin)
    routes.write("PUT /groups/:group/candidates", set_candidates)
  })
}

data Pin is Json { id: Text }

fn pin(caller: SignedIn<Text>, request: Request, group: Str, body: Pin) -> Response {
  respond(caller, request, group, :pin(body.id))
}

fn unpin(caller: SignedIn<Text>, request: Request, group: Str) -> Response {
  respond(caller, request, group, :unpin)
}

data Candidates is Json { allowed: Bool }

fn set_candidates(
  caller: SignedIn<Text>,
  request: Request,
  group: Str,
  body: Candidates,
) -> Response {
  respond(caller, request, group, :allow_candidates(body.allowed))
}

type Choice = pin(Text) | unpin | allow_candidates(Bool)

fn respond(caller: SignedIn<Text>, request: Request, group: Str, choice: Choice) -> Response {
  database.write(request, caller, (state, tx) => {
    viewer = access.writer_for(tx)
    choose(edit state, viewer, group, choice)
    http.json_of(200, groups.summarize(state, viewer, group))
  })
}

fn choose(edit state: State, viewer: Viewer, group: Str, choice: Choice) {
  if state.entries.count_under(viewer.group_key(group)) == 0 { fail error.not_found() }
  current = access.choices(state, viewer, group)
  wanted = match choice {
    :pin(id) => {
      _ = access.entry(state, viewer, group, id)  // This fails unless the group has that entry.
      Choices { ..current, pinned: id }
    }
    :unpin => Choices { ..current, pinned: none }
    :allow_candidates(allowed) => Choices { ..current, allows_candidates: allowed }
  }

  if wanted == current { return }
  state.choices.put(viewer.group_key(group), Private(viewer.owner(), wanted))
  refuse_if_no_default(state, viewer, group)
}

// Call this after editing a group. The failure discards the edit.
pub fn refuse_if_no_default(state: State, viewer: Viewer, group: Str) {
  if not access.choices_leave_a_default(state, viewer, group) {
    fail error.conflict("That would leave the group with no default.", code: "no_default")
  }
}
