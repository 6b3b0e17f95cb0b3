// The routes by which a member chooses what a group boots.
import error
import json { Json }
import server/http { Request, Response, SignedIn }
import server/private_rows { Private }
import server/verbs { Verbs }
import ./access { Viewer }
import ./defaults
import ./groups
import ./release { compare }
import ./state { Choices, database, State }

pub fn add_routes(edit router: http.Router<Text>) {
  // A choice for the costliest group takes up to half of the second that a change usually gets. On
  // a slower machine, that would leave its owner unable to choose.
  router.with(http.Options { ignores_unknown_names: true, cpu: 5s }, routes => {
    routes.write("PUT /groups/:group/pin", pin)
    routes.write("DELETE /groups/:group/pin", unpin)
    routes.write("POST /groups/:group/block", block)
    routes.write("POST /groups/:group/unblock", unblock)
    routes.write("PUT /groups/:group/candidates", set_candidates)
  })
}

data Pin is Json { id: Text }

fn pin(caller: SignedIn<Text>, request: Request, group: Str, body: Pin) -> Response {
  respond(caller, request, group, :pin(body.id))
}

fn unpin(caller: SignedIn<Text>, request: Request, group: Str) -> Response {
  respond(caller, request, group, :unpin)
}

data Block is Json { release: Text }

fn block(caller: SignedIn<Text>, request: Request, group: Str, body: Block) -> Response {
  respond(caller, request, group, :block(body.release))
}

fn unblock(caller: SignedIn<Text>, request: Request, group: Str, body: Block) -> Response {
  respond(caller, request, group, :unblock(body.release))
}

data Candidates is Json { allowed: Bool }

fn set_candidates(
  caller: SignedIn<Text>,
  request: Request,
  group: Str,
  body: Candidates,
) -> Response {
  respond(caller, request, group, :allow_candidates(body.allowed))
}

type Choice = pin(Text) | unpin | block(Text) | unblock(Text) | allow_candidates(Bool)

fn respond(caller: SignedIn<Text>, request: Request, group: Str, choice: Choice) -> Response {
  database.write(request, caller, (state, tx) => {
    viewer = access.writer_for(tx)
    choose(edit state, viewer, group, choice)
    http.json_of(200, groups.summarize(state, viewer, group))
  })
}

fn choose(edit state: State, viewer: Viewer, group: Str, choice: Choice) {
  claim identical(state.entries, (old state).entries)
  claim state.choices.differs_only_at((old state).choices, (viewer.owner(), group))
  claim if succeeds {
    is_carried_out(choice, viewer.chosen(old state, group), viewer.chosen(state, group))
  }

  access.refuse_if_no_group(state, viewer, group)
  current = access.choices(state, viewer, group)
  wanted = match choice {
    :pin(id) => {
      if current.blocked.has(access.entry(state, viewer, group, id).description.release) {
        fail error.conflict("That entry's release is blocked. Unblock it first.", code: "blocked")
      }

      Choices { ..current, pinned: id }
    }
    :unpin => Choices { ..current, pinned: none }
    :block(release) => {
      if current.blocked.has(release) { return }  // A block outlasts its release's entries.
      if not access.has_release(state, viewer, group, release) { fail error.not_found() }
      if current.pinned is some(id)
          and access.entry(state, viewer, group, id).description.release == release {
        fail error.conflict("That release is pinned. Move or lift the pin first.", code: "pinned")
      }

      Choices { ..current, blocked: with_release(current.blocked, release) }
    }
    :unblock(release) => Choices { ..current, blocked: current.blocked.filter(it => it != release) }
    :allow_candidates(allowed) => Choices { ..current, allows_candidates: allowed }
  }

  if wanted == current { return }
  state.choices.put(viewer.group_key(group), Private(viewer.owner(), wanted))
  defaults.refuse_if_no_default(state, viewer, group)
}

// Adds a release in its place, among others that are newest first.
fn with_release(releases: Set<Text>, release: Str) -> Set<Text> {
  claim every other: Text {
    result.has(other) == (other == release or releases.has(other))
  }

  var in_order = releases.keys()
  in_order.insert(in_order.partition_point(other => compare(other, release) == :newer), release)
  Set.of(in_order)
}

// The choice has taken effect, and the group's others are as they were.
spec fn is_carried_out(choice: Choice, before: Choices, after: Choices) -> Bool {
  pinned = match choice {
    :pin(id) => some(id)
    :unpin => none
    else => before.pinned
  }

  candidates = if choice is :allow_candidates(allowed) { allowed } else { before.allows_candidates }
  after.pinned == pinned and after.allows_candidates == candidates and every release: Text {
    after.blocked.has(release)
      == (choice == :block(release)
        or (before.blocked.has(release) and choice != :unblock(release)))
  }
}
