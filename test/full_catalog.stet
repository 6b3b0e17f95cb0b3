// Whatever the limits let a member store, they can read back and delete. For each costliest way to
// fill a catalog, this fills one on the built server, kills the server, uses every read and
// every choice, and prunes its groups.
import io
import settings
import web
import ./built_server {
  Choice, choose, entries_of, Group, groups_of, kill_and_restart, max_blocks, max_group_size, prune,
  remove, sign_up, start, stop, stored_copies, timed, upload_batch, wait_for_copies,
}

const catalog_size = 10_000
const file_size = 8_192
const max_name_size = 100

// The first has the longest listing, the second the longest list of groups, and the third the
// costliest choices. The blocks are spread over the first `blocked_groups` groups.
pub table Shape  | group_size: Int | blocks: Int | blocked_groups: Int {
  fullest_groups | max_group_size  | 1           | 1
  most_groups    | 1               | max_blocks  | max_blocks
  most_blocks    | max_group_size  | max_blocks  | 1
}

fn Shape.group_count(self) -> Int { catalog_size / @group_size }

// This is slow to compare, since each quote is a part of its own, and two releases only differ at
// their end. A quote also takes two bytes in JSON, which is the most that a file's byte can.
fn release_of(number: Int) -> Text { "1{`"`.repeat(8_170)}{number}" }

fn file_of(number: Int) -> Text { "kernel /\nrelease {release_of(number)}".pad_end(file_size) }

fn group_name(index: Int) -> Text { index.zero_pad(max_name_size) }

fn upload(api: web.Client, group: Int, file: Str) -> u16? {
  built_server.upload(api, group_name(group), file)
}

// A block outlasts its entry, so these add to a full catalog. Each of their groups is begun
// with its oldest file.
fn add_blocks(member: web.Client, shape: Shape) {
  for index in 0..shape.blocks {
    (group, number) = (index % shape.blocked_groups, max_group_size + 1 + index)
    if index == group and upload(member, group, file_of(0)) != 201 {
      panic("an upload was refused")
    }

    if upload(member, group, file_of(number)) != 201 { panic("an upload was refused") }
    name = group_name(group)
    _ = choose(member, name, :block(release_of(number)))
    remove(member, name, entries_of(member, name)[0].id)
  }
}

// Unlike `fill_group`, this spreads a batch over small groups, expects the files that `add_blocks`
// has sent, and sends a group's releases out of order, so that they're costly to sort.
fn fill(api: web.Client, shape: Shape) {
  size = shape.group_size
  for first in 0..catalog_size by max_group_size {
    statuses = upload_batch(api, i => (group_name((first + i) / size), file_of(shuffled(i, size))))
    for i, status in statuses {
      was_sent = shuffled(i, size) == 0 and (first + i) / size < shape.blocked_groups
      if status != (if was_sent { 200 } else { 201 }) { panic("an upload was refused") }
    }

    if upload(api, first / size, file_of(0)) != 200 { panic("a retry was refused") }
    if size == max_group_size and upload(api, first / size, file_of(size)) != 409 {
      panic("a full group took another entry")
    }
  }

  if upload(api, shape.group_count(), file_of(0)) != 409 {
    panic("a full catalog took another entry")
  }
}

// 773 is coprime to a group's size, so this gives each number once.
fn shuffled(index: Int, size: Int) -> Int { index * 773 % size }

fn check_listing(api: web.Client, shape: Shape) {
  group = group_name(0)
  entries = entries_of(api, group)
  newest = shape.group_size - 1
  if entries.size != shape.group_size { panic("an entry is lost") }
  for index, entry in entries {
    if entry.release != release_of(newest - index) { panic("an entry is out of order") }
    if entry.is_default != (index == 0) { panic("the default is wrong") }
  }

  file = api.get("/groups/{group}/entries/{entries[0].id}/file")
  if file.text() != file_of(newest) { panic("a file has changed") }
  if api.get("/groups/{group}/default/file").text() != file.text() { panic("the default is wrong") }
}

fn check_groups(api: web.Client, shape: Shape) {
  groups = groups_of(api)
  newest = release_of(shape.group_size - 1)
  if groups.size != shape.group_count() { panic("a group is lost") }
  if groups.sum(group => group.blocked.size) != shape.blocks { panic("a block is lost") }
  for group in groups {
    if group.entry_count != shape.group_size { panic("an entry is lost") }
    if group.default_entry.release != newest { panic("the default is wrong") }
  }
}

// Each of these works out the default of a full group inside its change, where time is short.
fn check_choices(member: web.Client) {
  newest = max_group_size - 1
  _ = check_choice(member, :allow_candidates(false), newest)
  _ = check_choice(member, :unblock(release_of(max_group_size + 1)), newest)
  id = check_choice(member, :block(release_of(newest)), newest - 1)
  _ = check_choice(member, :pin(id), newest - 1)
  _ = check_choice(member, :unpin, newest - 1)
  remove(member, group_name(0), id)
  if member.get("/groups/{group_name(0)}/default/file").text() != file_of(newest - 2) {
    panic("a removal gave the wrong default")
  }
}

// Returns the id of the default, whose release has to have this number.
fn check_choice(member: web.Client, choice: Choice, number: Int) -> Text {
  chosen = choose(member, group_name(0), choice).parse_json<Group>().default_entry
  if chosen.release != release_of(number) { panic("a choice gave the wrong default") }
  chosen.id
}

// The first prune leaves the most entries to find a default among, and the second removes nearly
// all. The others are of the group that has choices, which are checked after a removal.
fn check_pruning(member: web.Client, script: web.Client, shape: Shape) {
  new_group = shape.group_count()
  if upload(script, 0, file_of(max_group_size)) != 201 { panic("a removal made no room") }
  if upload(script, new_group, file_of(0)) != 409 { panic("a full catalog took another entry") }

  for (index, sizes) in [(1, [max_group_size - 1, 1]), (0, [max_group_size / 2, 2])] {
    group = group_name(index)
    var entries = entries_of(member, group)
    for keep in sizes {
      removed = entries.split_off(keep).map(entry => entry.id)
      timed("a prune to {keep}", () => check_prune(member, group, keep, removed))
      if upload(script, new_group, file_of(keep)) != 201 { panic("a prune made no room") }
    }

    if entries_of(member, group) != entries { panic("a prune kept the wrong entries") }
  }

  wait_for_copies(groups_of(member).sum(it => it.entry_count))
}

fn check_prune(member: web.Client, group: Str, keep: Int, removed: [Text]) {
  pruned = prune(member, group, keep)
  if pruned.removed != removed or pruned.group.entry_count != keep {
    panic("a prune removed the wrong entries")
  }
}

// A copy's name doesn't say which group it's from, so its file is sent again to each of them.
fn check_mending(api: web.Client, shape: Shape) {
  lost = stored_copies()[0]
  file = io.read(lost)[..file_size].utf8_lossy()
  io.remove(lost)
  for group in 0..shape.group_count() {
    if upload(api, group, file) != 200 { panic("a full group refused to mend a copy") }
  }

  wait_for_copies(catalog_size)
}

// The entries are removed in the background, after the reply.
fn delete_account(member: web.Client) {
  password = `{"password":"a long password"}`
  _ = member.request("/me", web.Request { method: "DELETE", body: :json(password) })
  wait_for_copies(0)
}

// The other shape takes over a minute, so slow/most_blocks.stet runs it.
fn main() { check_shapes([:fullest_groups, :most_groups]) }

pub fn check_shapes(shapes: [Shape]) {
  url = settings.url("URL") else panic("URL isn't set")
  var server = start()
  for shape in shapes {
    Console.print(shape.name)
    (member, script) = sign_up(url, shape.name)
    timed("blocks", () => add_blocks(member, shape))
    timed("uploads", () => fill(script, shape))
    wait_for_copies(catalog_size)
    if shape is :fullest_groups { check_mending(script, shape) }

    server = kill_and_restart(server)
    timed("one listing", () => check_listing(script, shape))
    timed("all groups", () => check_groups(script, shape))
    if shape.group_size == max_group_size {
      timed("choices", () => check_choices(member))
      check_pruning(member, script, shape)
    }

    timed("deletion", () => delete_account(member))
  }

  stop(server)
}
