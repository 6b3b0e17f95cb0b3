// Once uploads have filled a server's memory they're refused, and all the rest still works.
import exec
import json { Json }
import settings
import web
import ./built_server {
  choose, entries_of, fill_group, kill_and_restart, log_in, long_options, max_group_size, new_key,
  prune, remove, sign_up, start, stop, stored_copies, upload, upload_batch, wait_for_copies,
}

data Key is Json { id: Text }
data Keys is Json { keys: List<Key> }

const groups_per_account = 5

fn file_of(minor: Int) -> Text { "release 6.{minor}\nkernel /k\n{long_options}" }

fn with_1g() -> List<exec.EnvVar> { [exec.EnvVar { name: "STET_MEMORY", value: "1G" }] }

data Upload { account: Text, group: Text, file: Text }

// Returns an upload that got 507.
fn fill_memory(url: Url) -> Upload {
  earlier = stored_copies().size
  var stored = 0
  for number in 0..20 {
    account = "filler{number}"
    (_, script) = sign_up(url, account)
    for group in 0..groups_per_account {
      statuses = upload_batch(script, i => ("{group}", file_of(i + 1)))
      if statuses.any(status => status != 201 and status != 507) { panic("an upload failed") }
      stored += statuses.count(status => status == 201)
      refused = statuses.find_where(status => status == 507) else continue

      Console.print("{stored} uploads were accepted")
      if stored < 50_000 { panic("uploads were refused too soon") }
      wait_for_copies(earlier + stored)
      return Upload { account, group: "{group}", file: file_of(refused + 1) }
    }
  }

  panic("no upload was refused")
}

fn check_reads(member: web.Client) {
  if member.get("/groups/0/default/file").text() != file_of(max_group_size) {
    panic("the default is wrong")
  }

  if entries_of(member, "0").size != max_group_size { panic("an entry is lost") }
}

fn revoke_a_key(member: web.Client) {
  id = member.get_json<Keys>("/keys").keys[0].id
  _ = member.request("/keys/{id}", web.Request { method: "DELETE" })
}

// A quote takes two bytes in JSON, so these releases give the longest listing that a group can
// have.
fn costliest_release(number: Int) -> Text { "{number.zero_pad(4)}{`"`.repeat(8_171)}" }

fn costliest_file(number: Int) -> Text { "kernel /\nrelease {costliest_release(number)}" }

// Does all that README.md says still works, each on the group that needs the most memory for it.
fn check_everything(url: Url, group: Str) {
  member = log_in(url, "bob")
  _ = new_key(member)
  revoke_a_key(member)
  _ = member.get("/groups")

  newest = max_group_size - 1
  entries = entries_of(member, group)
  for reply in [
    member.get("/groups/{group}/default/file"),
    member.get("/groups/{group}/entries/{entries[0].id}/file"),
  ] {
    if reply.text() != costliest_file(newest) { panic("a file has changed") }
  }

  if upload(member, group, costliest_file(newest)) != 200 { panic("a copy wasn't mended") }
  _ = choose(member, group, :block(costliest_release(newest)))
  _ = choose(member, group, :unblock(costliest_release(newest)))
  _ = choose(member, group, :allow_candidates(false))
  _ = choose(member, group, :pin(entries[1].id))
  _ = choose(member, group, :unpin)
  remove(member, group, entries[1].id)

  // This removes just one entry, so that the memory stays full for the other checks.
  if prune(member, group, entries.size - 2).removed.size != 1 {
    panic("a prune removed the wrong entries")
  }
}

fn main() {
  url = settings.url("URL") else panic("URL isn't set")
  var server = start(with_1g())
  (ann, _) = sign_up(url, "ann")
  for release in ["6.1", "6.2"] {
    if upload(ann, "web", "release {release}\nkernel /k\n") != 201 {
      panic("an upload was refused")
    }
  }

  fill_group(sign_up(url, "bob").0, "costly", i => costliest_file(i))
  refused = fill_memory(url)
  check_everything(url, "costly")
  filler = log_in(url, "filler0")
  check_reads(filler)
  if upload(filler, "0", file_of(0)) != 409 { panic("a full group didn't say so") }
  _ = choose(ann, "web", :block("6.2"))
  revoke_a_key(log_in(url, "ann"))

  server = kill_and_restart(server, with_1g())
  check_everything(url, "costly")
  check_reads(filler)
  for group in 0..groups_per_account {
    if prune(filler, "{group}", 10).removed.size != max_group_size - 10 {
      panic("a prune removed the wrong entries")
    }
  }

  if upload(log_in(url, refused.account), refused.group, refused.file) != 201 {
    panic("the prunes made no room")
  }

  stop(server)
}
