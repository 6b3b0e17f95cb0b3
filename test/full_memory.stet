// Once uploads have filled a server's memory they're refused, and all the rest still works.
import exec
import json { Json }
import settings
import tasks
import web
import ./built_server { log_in, sign_up, start, stop, stored_copies, upload, wait_for_copies }

data Entry is Json { id: Text }
data Listing is Json { entries: List<Entry> }
data Key is Json { id: Text }
data Keys is Json { keys: List<Key> }
data Pruned is Json { removed: List<Text> }

const group_size = 2_000
const groups_per_account = 5
const long_options = "options {"x".repeat(8_000)}\n"

fn file_of(minor: Int) -> Text { "release 6.{minor}\nkernel /k\n{long_options}" }

fn start_with_1g() -> exec.Child { start([exec.EnvVar { name: "STET_MEMORY", value: "1G" }]) }

fn call(client: web.Client, method: Literal, path: Url, body: Str = `{}`) -> web.Response {
  client.request(path, web.Request { method, body: :json(body), max_body: 64 << 20, timeout: 30s })
}

fn entries_of(client: web.Client, group: Str) -> List<Entry> {
  request = web.Request { max_body: 64 << 20, timeout: 30s }
  client.request("/groups/{group}/entries", request).parse_json<Listing>().entries
}

data Upload { account: Text, group: Text, file: Text }

// Returns an upload that got 507.
fn fill_memory(url: Url) -> Upload {
  var stored = stored_copies().size
  for number in 0..20 {
    account = "filler{number}"
    (_, script) = sign_up(url, account)
    for group in 0..groups_per_account {
      statuses =
        tasks.map_index(group_size, max_tasks: 16, i => upload(script, "{group}", file_of(i + 1)))
      if statuses.any(status => status != 201 and status != 507) { panic("an upload failed") }
      stored += statuses.count(status => status == 201)
      refused = statuses.find_where(status => status == 507) else continue

      Console.print("{stored} entries were stored")
      if stored < 50_000 { panic("uploads were refused too soon") }
      wait_for_copies(stored)
      return Upload { account, group: "{group}", file: file_of(refused + 1) }
    }
  }

  panic("no upload was refused")
}

fn check_reads(member: web.Client) {
  if member.get("/groups/0/default/file").text() != file_of(group_size) {
    panic("the default is wrong")
  }

  if entries_of(member, "0").size != group_size { panic("an entry is lost") }
}

fn revoke_a_key(member: web.Client) {
  _ = call(member, "DELETE", "/keys/{member.get_json<Keys>("/keys").keys[0].id}")
}

// Returns how many entries were removed.
fn prune(member: web.Client, group: Str, keep: Int) -> Int {
  body = json.object().put("keep", keep).finish()
  call(member, "POST", "/groups/{group}/prune", body).parse_json<Pruned>().removed.size
}

fn main() {
  url = settings.url("URL") else panic("URL isn't set")
  var server = start_with_1g()
  (ann, _) = sign_up(url, "ann")
  for release in ["6.1", "6.2"] {
    if upload(ann, "web", "release {release}\nkernel /k\n") != 201 {
      panic("an upload was refused")
    }
  }

  refused = fill_memory(url)
  filler = log_in(url, "filler0")
  check_reads(filler)
  _ = call(ann, "POST", "/groups/web/block", `{"release":"6.2"}`)
  revoke_a_key(log_in(url, "ann"))

  _ = exec.stop(server, :kill, 0s)
  server = start_with_1g()
  check_reads(filler)
  for group in 0..groups_per_account {
    if prune(filler, "{group}", 10) != group_size - 10 {
      panic("a prune removed the wrong entries")
    }
  }

  if upload(log_in(url, refused.account), refused.group, refused.file) != 201 {
    panic("the prunes made no room")
  }

  stop(server)
}
