// Fills one member's catalog on the built server, with the largest files and the releases that are
// slowest to compare. Then it kills the server, and reads the catalog back.
//
// It runs in an empty folder, with the program's path in PROGRAM and its address in URL.
import error
import exec
import io
import json { Json }
import multipart
import settings
import tasks
import web

data Token is Json { token: Text }
data NewKey is Json { key: Text }
data Entry is Json { id: Text, release: Text, is_default: Bool }
data Listing is Json { entries: List<Entry> }
data Group is Json { entry_count: Int, default_entry: Entry }
data Groups is Json { groups: List<Group> }

const group_count = 5
const group_size = 2_000
const file_size = 8_192

// Starts the server, and waits until it says that it's ready.
fn start() -> exec.Child {
  program = settings.program("PROGRAM") else panic("PROGRAM isn't set")
  options = exec.Start { output: :pipe, error: :discard, overrides: exec.any_environment() }
  :started(server) = exec.start(program, options) else panic("the server didn't start")
  if Exec.stream(server, :output)?.next() is none { panic("the server didn't start") }
  server
}

// Each byte is a part of its own, and two releases only differ at their end.
fn release_of(number: Int) -> Text { "{"1.".repeat(4_090)}{number}" }

fn file_of(number: Int) -> Text { "release {release_of(number)}".pad_end(file_size) }

fn upload(api: web.Client, group: Str, number: Int) -> u16? {
  file = file_of(number)
  form = multipart.encode([:field("group", group), :file("file", "a.conf", "text/plain", file)])
  post = web.Request { method: "POST", body: :bytes(form.content_type, form.body) }
  api.send("/entries", post).status()
}

fn fill(api: web.Client, group: Str) {
  // 773 is coprime to the group's size, so this sends each number once, out of order.
  statuses =
    tasks.map_index(group_size, max_tasks: 16, i => upload(api, group, i * 773 % group_size))
  if statuses.any(status => status != 201) { panic("an upload was refused") }
  if upload(api, group, group_size) != 409 { panic("a full group took another entry") }
  if upload(api, group, 0) != 200 { panic("a full group refused a retry") }
}

fn check_listing(api: web.Client) {
  response = api.request("/groups/g0/entries", web.Request { max_body: 64 << 20 })
  entries = response.parse_json<Listing>().entries
  if entries.size != group_size { panic("an entry is lost") }
  for index, entry in entries {
    if entry.release != release_of(group_size - 1 - index) { panic("an entry is out of order") }
    if entry.is_default != (index == 0) { panic("the default is wrong") }
  }

  file = api.get("/groups/g0/entries/{entries[0].id}/file")
  if file.text() != file_of(group_size - 1) { panic("a file has changed") }
}

fn check_groups(api: web.Client) {
  groups = api.get_json<Groups>("/groups").groups
  if groups.size != group_count { panic("a group is lost") }
  for group in groups {
    if group.entry_count != group_size { panic("an entry is lost") }
    if group.default_entry.release != release_of(group_size - 1) { panic("the default is wrong") }
  }
}

// Each of these groups has one entry, so `GET /groups` sends the whole catalog.
fn check_many_groups(api: web.Client) {
  file = "release 6.1\noptions ".pad_end(file_size, fill: '"')
  _ = tasks.map_index(10_000, max_tasks: 16, i => {
    form = multipart.encode([:field("group", "g{i}"), :file("file", "a.conf", "text/plain", file)])
    post = web.Request { method: "POST", body: :bytes(form.content_type, form.body) }
    api.request("/entries", post)
  })

  groups = api.request("/groups", web.Request { max_body: 256 << 20 }).parse_json<Groups>().groups
  if groups.size != 10_000 { panic("a group is lost") }
}

// The library's own names in that folder start with a dash.
fn check_stored_files() {
  stored = io.list_names("data/blobs").count(name => not name.starts_with("-"))
  if stored != group_count * group_size {
    panic("{stored} files are stored, and not one for each entry")
  }
}

fn timed(step: Literal, run: fn() fails error.Error) {
  began = Clock.monotonic()
  run()
  Console.print("{step}: {Clock.monotonic() - began}")
}

fn main() {
  url = settings.url("URL") else panic("URL isn't set")
  var api = web.Client { site: web.site(url) }, server = start()
  token = api.post_json<Token>("/join", `{"name":"ann","password":"a long password"}`).token
  api.auth = web.bearer_from_secret(copy token, url)
  key = api.post_json<NewKey>("/keys", `{"label":"build","password":"a long password"}`).key
  api.auth = web.bearer_from_secret(copy key, url)

  timed("uploads", () => for group in 0..group_count { fill(api, "g{group}") })
  if upload(api, "another", 0) != 409 { panic("a full catalog took another entry") }
  check_stored_files()

  _ = exec.stop(server, :kill, 0s)
  server = start()
  timed("one listing", () => check_listing(api))
  timed("all groups", () => check_groups(api))

  other = api.post_json<Token>("/join", `{"name":"bo","password":"a long password"}`).token
  api.auth = web.bearer_from_secret(copy other, url)
  timed("many groups", () => check_many_groups(api))
  if exec.stop(server, :term, 10s) is not :exited(0) { panic("the server didn't stop cleanly") }
}
