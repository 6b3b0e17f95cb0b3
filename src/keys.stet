// The API keys that build scripts and machines sign in with.
import json { Json }
import server/account
import server/api_keys { Key }
import server/http { Request, Response, SignedIn }
import server/members
import server/verbs { Verbs }
import ./state { database }

// Routes under these options take a key as well as a session. All others need a session, so a key
// that leaks from a build can't remove entries or make more keys.
pub const accepted = http.Options { caller_kinds: ["_", "key"] }

pub fn add_routes(edit router: http.Router<Text>) {
  router.with(members.slow, group => group.write("POST /keys", create))
  router.read("GET /keys", list)
  router.write("DELETE /keys/:id", revoke)
}

// This needs the password, so that a stolen session can't create a key. The library adds the key's
// text to the response, and that's the only time it's shown.
fn create(caller: SignedIn<Text>, request: Request) -> Response {
  (password, label) = (account.password_if_sent(request), account.text_in(request, "label"))
  api_keys.create(request, caller, password, label, database, password_grace: 0s, (_, _, key) => {
    http.json(201, json.encode(key))
  })
}

data KeyList is Json { keys: List<Key> }

fn list(caller: SignedIn<Text>) -> KeyList {
  KeyList { keys: api_keys.list(database.members(), :member(caller.id)) }
}

fn revoke(caller: SignedIn<Text>, request: Request, id: Str) -> Response {
  database.write(request, caller, (_, tx) => {
    api_keys.revoke(edit tx, :member(tx.caller_id), id)
    tx.log_after_commit("{tx.caller_id} revoked key {id}")
    http.empty(204)
  })
}
