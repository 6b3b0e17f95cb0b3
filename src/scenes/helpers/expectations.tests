// Checks that scenes of several subjects make.
import json
import server/scenarios { Reply, TestClient }
import ./requests { default_file, download, listed, removed_by, shown }

// Asks for the group's default by each of the three routes.
pub fn expect_default(client: TestClient, group: Str, id: Str) {
  marks = listed(client, group, "id").map(listed_id => "{listed_id == id}")
  expect listed(client, group, "is_default") == marks
  expect json.parse(shown(client, group)).at("default_entry").at("id").text() == id

  reply = default_file(client, group)
  expect (reply.status(), reply.body) == (200, download(client, group, id).body)
}

// A choice is answered with its group, whose default is now `id`.
pub fn expect_chosen(client: TestClient, reply: Reply, id: Str) {
  expect reply.status() == 200 and reply.body == shown(client, reply.text_at("name"))
  expect_default(client, reply.text_at("name"), id)
}

// The request gets 409 with this code, and changes nothing.
pub fn expect_conflict(client: TestClient, code: Str, request: fn() -> Reply) {
  before = client.get("/groups").body
  reply = request()
  expect (reply.status(), reply.text_at("error")) == (409, code)
  expect client.get("/groups").body == before
}

// A prune is answered with the ids that it removed, and its group as that is now.
pub fn expect_pruned(client: TestClient, reply: Reply, ids: [Text]) {
  expect reply.status() == 200 and removed_by(reply) == ids
  expect reply.json_at("group") == shown(client, reply.text_at("group.name"))
}

// Each download has to get the whole file, until one gets 404.
pub fn download_until_gone(client: TestClient, group: Str, id: Str, file: Str) {
  loop {
    reply = download(client, group, id)
    if reply.status() == 404 { return }
    expect (reply.status(), reply.body) == (200, file)
  }
}
