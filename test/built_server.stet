// What the scripts share to start the built server and call it. Each script has just what sets it
// apart: its files, and what it checks.
//
// Each runs in an empty folder, with the program's path in PROGRAM, its port in PORT and its
// address in URL.
import exec
import io
import json { Json }
import multipart
import settings
import tasks
import web

// These are README.md's limits. They aren't imported from src/, so that a change there is noticed.
pub const max_group_size = 2_000
pub const max_blocks = 1_000

// This line brings a plain file near to the largest size.
pub const long_options = "options {"x".repeat(8_000)}\n"

data Token is Json { token: Text }
data NewKey is Json { key: Text }

pub data Entry is Json { id: Text, release: Text, is_default: Bool }
data Listing is Json { entries: List<Entry> }
pub data Group is Json { entry_count: Int, default_entry: Entry, blocked: List<Text> }
data Groups is Json { groups: List<Group> }
pub data Pruned is Json { removed: List<Text>, group: Group }

// Starts the server, and waits until it says that it's ready.
pub fn start(take variables: List<exec.EnvVar> = []) -> exec.Child {
  program = settings.program("PROGRAM") else panic("PROGRAM isn't set")
  options = exec.Start {
    output: :pipe,
    error: :discard,
    settings: variables,
    overrides: exec.any_environment(),
  }

  :started(server) = exec.start(program, options) else panic("the server didn't start")
  if Exec.stream(server, :output)?.next() is none { panic("the server didn't start") }
  server
}

pub fn stop(take server: exec.Child) {
  if exec.stop(server, :term, 10s) is not :exited(0) { panic("the server didn't stop cleanly") }
}

// The server gets no chance to save anything more.
pub fn kill_and_restart(
  take server: exec.Child,
  take variables: List<exec.EnvVar> = [],
) -> exec.Child {
  _ = exec.stop(server, :kill, 0s)
  start(variables)
}

// Returns a client with the new member's session, and one with a key of theirs.
pub fn sign_up(url: Url, name: Str) -> (web.Client, web.Client) {
  member = new_session(url, "/join", name)
  script = web.Client { site: web.site(url), auth: web.bearer_from_secret(new_key(member), url) }
  (member, script)
}

pub fn log_in(url: Url, name: Str) -> web.Client { new_session(url, "/login", name) }

fn new_session(url: Url, route: Url, name: Str) -> web.Client {
  var member = web.Client { site: web.site(url) }
  login = json.object().put("name", name).put("password", "a long password").finish()
  member.auth = web.bearer_from_secret(member.post_json<Token>(route, login).token, url)
  member
}

pub fn new_key(member: web.Client) -> Text {
  member.post_json<NewKey>("/keys", `{"label":"build","password":"a long password"}`).key
}

pub fn upload(api: web.Client, group: Str, file: Str) -> u16? {
  form = multipart.encode([:field("group", group), :file("file", "a.conf", "text/plain", file)])
  post = web.Request { method: "POST", body: :bytes(form.content_type, form.body) }
  api.send("/entries", post).status()
}

// Sends as many files as a group may have, several at a time, and returns their statuses.
// `nth` gives each one's group and file.
pub fn upload_batch(api: web.Client, nth: concurrent fn(Int) -> (Text, Text)) -> List<u16?> {
  tasks.map_index(max_group_size, max_tasks: 16, i => {
    (group, file) = nth(i)
    upload(api, group, file)
  })
}

pub fn fill_group(api: web.Client, group: Str, nth_file: concurrent fn(Int) -> Text) {
  statuses = upload_batch(api, i => (copy group, nth_file(i)))
  if statuses.any(status => status != 201) { panic("an upload was refused") }
}

// The costliest catalogs give replies of up to 190 MB, which take longer than usual.
const max_reply_size = 256 << 20
const long_wait = 30s

pub fn entries_of(api: web.Client, group: Str, timeout: Duration = long_wait) -> List<Entry> {
  request = web.Request { max_body: max_reply_size, timeout }
  api.request("/groups/{group}/entries", request).parse_json<Listing>().entries
}

pub fn groups_of(api: web.Client) -> List<Group> {
  request = web.Request { max_body: max_reply_size, timeout: long_wait }
  api.request("/groups", request).parse_json<Groups>().groups
}

pub type Choice = pin(Text) | unpin | block(Text) | unblock(Text) | allow_candidates(Bool)

// The reply is a `Group`. It has every block, so it's left to the callers that need it to parse it.
pub fn choose(
  member: web.Client,
  group: Str,
  choice: Choice,
  timeout: Duration = long_wait,
) -> web.Response {
  (method, route, body) = match choice {
    :pin(id) => ("PUT", "pin", json.object().put("id", id).finish())
    :unpin => ("DELETE", "pin", json.object().finish())
    :block(release) => ("POST", "block", json.object().put("release", release).finish())
    :unblock(release) => ("POST", "unblock", json.object().put("release", release).finish())
    :allow_candidates(yes) => ("PUT", "candidates", json.object().put("allowed", yes).finish())
  }

  request = web.Request { method, body: :json(body), max_body: max_reply_size, timeout }
  member.request("/groups/{group}/{route}", request)
}

pub fn prune(member: web.Client, group: Str, keep: Int) -> Pruned {
  body = json.object().put("keep", keep).finish()
  request = web.Request {
    method: "POST",
    body: :json(body),
    max_body: max_reply_size,
    timeout: long_wait,
  }

  member.request("/groups/{group}/prune", request).parse_json<Pruned>()
}

pub fn remove(member: web.Client, group: Str, id: Str) {
  _ = member.request("/groups/{group}/entries/{id}", web.Request { method: "DELETE" })
}

// The library's own names in that folder start with a dash.
pub fn stored_copies() -> List<Path> {
  names = io.list_names("data/blobs").filter(name => not name.starts_with("-"))
  names.map(name => "data/blobs/{name}")
}

// A copy that's no longer needed may be deleted just after the reply, so a count has to settle.
pub fn wait_for_copies(count: Int) {
  for _ in 0..600 {
    if stored_copies().size == count { return }
    _ = tasks.sleep(100ms)
  }

  panic("there still isn't one file for each entry")
}

pub fn timed<E>(step: Str, run: fn() fails E) {
  began = Clock.monotonic()
  run()
  Console.print("  {step}: {Clock.monotonic() - began}")
}
