// The requests that scenes make, and ways to read their replies. A member's password is their name
// and then " password".
import json
import multipart
import server/scenarios { Reply, TestClient, anonymous, as_user }

pub fn sign_up(name: Str) -> TestClient {
  as_user(name).with_login(anonymous().post("/join", "name={name}&password={name}+password", :form))
}

pub fn log_in(name: Str) -> TestClient {
  as_user(name)
    .with_login(anonymous().post("/login", "name={name}&password={name}+password", :form))
}

pub fn try_login(name: Str, password: Str) -> Reply {
  anonymous().post("/login", json.object().put("name", name).put("password", password).finish())
}

pub fn change_password(client: TestClient, from: Str, to: Str) -> Reply {
  client.post("/password", json.object().put("password", from).put("new_password", to).finish())
}

pub fn leave(client: TestClient) -> Reply {
  client.call("DELETE", "/me", json.object().put("password", "{client.name} password").finish())
}

// Returns a client that signs in with a new key of the owner's, and that key's id.
pub fn new_script(owner: TestClient) -> (TestClient, Text) {
  reply = owner.post("/keys", "label={owner.name}-build&password={owner.name}+password", :form)
  (as_user("{owner.name}-build").with_login(reply, token_at: "key"), reply.text_at("id"))
}

// A plain file, for a test that's about something else.
pub fn file_of(release: Str) -> Text { "release {release}\nkernel /k\n" }

pub fn file_part(content: [u8]) -> multipart.Part {
  :file("file", "entry.conf", "text/plain", content)
}

pub fn send_form(client: TestClient, parts: [multipart.Part]) -> Reply {
  form = multipart.encode(parts) catch e { panic("the form is wrong: {e}") }
  client.with_header("content-type", form.content_type)
    .call_with_bytes("POST", "/entries", form.body)
}

pub fn upload(client: TestClient, group: Str, content: [u8]) -> Reply {
  send_form(client, [:field("group", group), file_part(content)])
}

// Uploads a new entry for each release, and returns their ids.
pub fn add(client: TestClient, group: Str, releases: [Str]) -> List<Text> {
  releases.map(release => {
    reply = upload(client, group, file_of(release))
    expect reply.status() == 201
    reply.text_at("id")
  })
}

pub fn download(client: TestClient, group: Str, id: Str) -> Reply {
  client.get("/groups/{group}/entries/{id}/file")
}

pub fn remove(client: TestClient, group: Str, id: Str) -> Reply {
  client.delete("/groups/{group}/entries/{id}")
}

// Returns one field of each of the group's entries, in the order that they're listed.
pub fn listed(client: TestClient, group: Str, field: Str) -> List<Text> {
  reply = client.get("/groups/{group}/entries")
  if reply.status() == 404 { return [] }
  List.filled_by(reply.int_at("entries.size"), index => reply.text_at("entries.{index}.{field}"))
}

// Returns the group's JSON from `GET /groups`.
pub fn shown(client: TestClient, group: Str) -> Text {
  reply = client.get("/groups")
  for at in 0..reply.int_at("groups.size") {
    if reply.text_at("groups.{at}.name") == group { return reply.json_at("groups.{at}") }
  }

  panic("there's no group {group}")
}

pub fn default_file(client: TestClient, group: Str) -> Reply {
  client.get("/groups/{group}/default/file")
}

pub fn pin(client: TestClient, group: Str, id: Str) -> Reply {
  client.put("/groups/{group}/pin", json.object().put("id", id).finish())
}

pub fn unpin(client: TestClient, group: Str) -> Reply { client.delete("/groups/{group}/pin") }

pub fn block(client: TestClient, group: Str, release: Str) -> Reply {
  client.post("/groups/{group}/block", json.object().put("release", release).finish())
}

pub fn unblock(client: TestClient, group: Str, release: Str) -> Reply {
  client.post("/groups/{group}/unblock", json.object().put("release", release).finish())
}

pub fn allow_candidates(client: TestClient, group: Str, allowed: Bool) -> Reply {
  client.put("/groups/{group}/candidates", json.object().put("allowed", allowed).finish())
}

pub fn try_each_choice(client: TestClient, group: Str, id: Str, release: Str) -> List<Reply> {
  [
    pin(client, group, id),
    unpin(client, group),
    block(client, group, release),
    unblock(client, group, release),
    allow_candidates(client, group, false),
  ]
}

pub fn prune(client: TestClient, group: Str, keep: Int) -> Reply {
  client.post("/groups/{group}/prune", json.object().put("keep", keep).finish())
}

pub fn removed_by(reply: Reply) -> List<Text> {
  json.decode<List<Text>>(reply.json_at("removed")) catch e { panic("`removed` is wrong: {e}") }
}

// Returns the status, and for a 409 its code.
pub fn outcome_of(reply: Reply) -> Text {
  if reply.status() == 409 { "409 {reply.text_at("error")}" } else { "{reply.status()}" }
}
