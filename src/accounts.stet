// Signing up, logging in, changing a password and leaving.
import error
import settings
import server/account
import server/http { Anyone, NoLimit, Request, Response, SignedIn }
import server/members
import server/verbs { Verbs }
import ./state { database, State }

pub type Signup = open | closed

// This takes only the exact words. `settings.choice` would take an empty value for none, and so
// leave sign-up open to strangers after a slip in a start script.
pub fn signup_setting() -> Signup {
  value = Env.get("SIGNUP") else return :open
  Signup.from_name(value) else fail settings.invalid("SIGNUP", "has to be open or closed")
}

pub fn add_routes(edit router: http.Router<Text>) {
  router.write("POST /logout", log_out)

  // These hash a password, so they get a longer time limit.
  router.with(members.slow, group => {
    group.write("POST /join", join)
    group.write("POST /login", log_in)
    group.write("POST /password", change_password)
    group.write("DELETE /me", leave)
  })

  members.on_removed(edit router, database, State.remove_member)
}

// server/members limits these two itself. Give any other route that lets anyone write a rate limit.
fn join(_: Anyone<NoLimit>, request: Request) -> Response {
  // This comes first, so that the reply can't tell a stranger which names are taken.
  if settings.Given<Signup>.get().value is :closed {
    fail error.new(403, "This server isn't taking new members.", code: "signup_closed")
  }

  members.sign_up_by_name(request, database)
}

fn log_in(_: Anyone<NoLimit>, request: Request) -> Response {
  members.log_in_by_name(request, database)
}

fn log_out(caller: SignedIn<Text>, request: Request) -> Response {
  members.log_out(request, caller, database)
}

// The library ends all of the member's sessions and keys, and adds a new session's token to the
// response.
fn change_password(caller: SignedIn<Text>, request: Request) -> Response {
  old_password = account.password_if_sent(request)
  new_password = account.password_in(request, "new_password")
  members.new_password(request, caller, old_password, new_password, database, (_, member) => {
    member.to_response()
  })
}

// This needs the password however new the session is, since a deleted catalog can't be brought
// back.
fn leave(caller: SignedIn<Text>, request: Request) -> Response {
  password = account.password_if_sent(request)
  members.delete_account(request, caller, password, database, password_grace: 0s)
}
