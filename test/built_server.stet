// What the scripts share to start the built server and call it.
//
// Each runs in an empty folder, with the program's path in PROGRAM, its port in PORT and its
// address in URL.
import exec
import io
import json { Json }
import multipart
import settings
import tasks
import web

// These are README.md's limits. They aren't imported from src/, so that a change there is noticed.
pub const max_group_size = 2_000
pub const max_blocks = 1_000

// This line brings a plain file near to the largest size.
pub const long_options = "options {"x".repeat(8_000)}\n"

data Token is Json { token: Text }
data NewKey is Json { key: Text }

// Starts the server, and waits until it says that it's ready.
pub fn start(take variables: List<exec.EnvVar> = []) -> exec.Child {
  program = settings.program("PROGRAM") else panic("PROGRAM isn't set")
  options = exec.Start {
    output: :pipe,
    error: :discard,
    settings: variables,
    overrides: exec.any_environment(),
  }

  :started(server) = exec.start(program, options) else panic("the server didn't start")
  if Exec.stream(server, :output)?.next() is none { panic("the server didn't start") }
  server
}

pub fn stop(take server: exec.Child) {
  if exec.stop(server, :term, 10s) is not :exited(0) { panic("the server didn't stop cleanly") }
}

// The server gets no chance to save anything more.
pub fn kill_and_restart(
  take server: exec.Child,
  take variables: List<exec.EnvVar> = [],
) -> exec.Child {
  _ = exec.stop(server, :kill, 0s)
  start(variables)
}

// Returns a client with the new member's session, and one with a key of theirs.
pub fn sign_up(url: Url, name: Str) -> (web.Client, web.Client) {
  member = new_session(url, "/join", name)
  script = web.Client { site: web.site(url), auth: web.bearer_from_secret(new_key(member), url) }
  (member, script)
}

pub fn log_in(url: Url, name: Str) -> web.Client { new_session(url, "/login", name) }

fn new_session(url: Url, route: Url, name: Str) -> web.Client {
  var member = web.Client { site: web.site(url) }
  login = json.object().put("name", name).put("password", "a long password").finish()
  member.auth = web.bearer_from_secret(member.post_json<Token>(route, login).token, url)
  member
}

pub fn new_key(member: web.Client) -> Text {
  member.post_json<NewKey>("/keys", `{"label":"build","password":"a long password"}`).key
}

pub fn upload(api: web.Client, group: Str, file: Str) -> u16? {
  form = multipart.encode([:field("group", group), :file("file", "a.conf", "text/plain", file)])
  post = web.Request { method: "POST", body: :bytes(form.content_type, form.body) }
  api.send("/entries", post).status()
}

// Sends as many files as a group may have, several at a time, and returns their statuses.
// `nth` gives each one's group and file.
pub fn upload_batch(api: web.Client, nth: concurrent fn(Int) -> (Text, Text)) -> List<u16?> {
  tasks.map_index(max_group_size, max_tasks: 16, i => {
    (group, file) = nth(i)
    upload(api, group, file)
  })
}

pub fn fill_group(api: web.Client, group: Str, nth_file: concurrent fn(Int) -> Text) {
  statuses = upload_batch(api, i => (copy group, nth_file(i)))
  if statuses.any(status => status != 201) { panic("an upload was refused") }
}

// The library's own names in that folder start with a dash.
pub fn stored_copies() -> List<Path> {
  names = io.list_names("data/blobs").filter(name => not name.starts_with("-"))
  names.map(name => "data/blobs/{name}")
}

pub fn wait_for_copies(count: Int) {
  for _ in 0..600 {
    if stored_copies().size == count { return }
    _ = tasks.sleep(100ms)
  }

  panic("there still isn't one file for each entry")
}

pub fn timed<E>(step: Str, run: fn() fails E) {
  began = Clock.monotonic()
  run()
  Console.print("  {step}: {Clock.monotonic() - began}")
}
