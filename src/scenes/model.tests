// Compares the server with a plain model of the catalog, which shares none of its code. The model
// has few values, so that actions often meet the same entry.
import codec
import json
import sha256
import server/scenarios { Reply, TestClient, move_clock, read_file_bytes, start, wait }
import ../main { with_server }
import ./helpers/expectations { expect_pruned }
import ./helpers/host { Damage, Stop, copies_on_disk, stop_server, stored_copies }
import ./helpers/requests {
  allow_candidates, block, default_file, download, outcome_of, pin, prune, remove, shown, sign_up,
  unblock, unpin, upload,
}

type Member = ann | bo
type Group = web | web2

// These are oldest first.
table Release   | text: Str {
  old           | "5.9"
  recent        | "5.10"
  candidate     | "6.1-rc3"
  final_release | "6.1"
}

data Upload { member: Member, group: Group, release: Release, is_titled: Bool }

fn Upload.file(self) -> Text {
  title = if @is_titled { "title Linux {@release.text}\n" } else { "" }
  "# drawn\n{title}release {@release.text}\nkernel /vmlinuz-{@release.text}\noptions ro\n"
}

// Each is about a picked entry, its release or its group.
type Choice = pin | unpin | block | unblock | allow_candidates | forbid_candidates

// These are the sizes that a group of the model can have, and one that's refused.
type Keep = Int where 0 <= it <= 8

// A number picks one of the entries that were ever accepted, even if it has been removed.
type Action =
  | send(Upload)
  | send_again(u8)
  | send_with_repeated_key(Upload)
  | remove(u8)
  | remove_as_stranger(u8)
  | choose(u8, Choice)
  | prune(u8, Keep)
  | damage(u8, Damage)
  | restart(Stop)
  | set_clock_back

type Actions = List<Action> where it.size <= 20

data ModelEntry {
  id: Text,
  upload: Upload,
  stored_copy: Text,
  damage: Damage? = none,
  is_removed: Bool = false,
}

data ModelChoices { pinned: Text? = none, blocked: List<Release> = [], candidates: Bool = true }

// Returns the id of the default, among entries that are newest first.
fn ModelChoices.default_id(self, entries: [ModelEntry]) -> Text? {
  if @pinned is some(id) { return id }
  for entry in entries {
    release = entry.upload.release
    if not @blocked.has(release) and (@candidates or release != :candidate) { return entry.id }
  }

  none
}

// `entries` is in the order of upload, and `clients` has a client for each Member.
data Model {
  clients: List<TestClient>,
  entries: List<ModelEntry> = [],
  choices: Map<(Member, Group), ModelChoices> = Map(),
}

fn Model.choices_for(self, member: Member, group: Group) -> ModelChoices {
  @choices.get((member, group)) else ModelChoices {}
}

fn Model.send(edit self, sent: Upload) {
  client = @clients[Int(sent.member)]
  earlier_copies = stored_copies()
  reply = upload(client, sent.group.name, sent.file())
  id = reply.text_at("id")
  expect (reply.text_at("group"), reply.text_at("release")) == (sent.group.name, sent.release.text)
  expect download(client, sent.group.name, id).body == sent.file()

  new_copies = stored_copies().filter(path => not earlier_copies.has(path))
  if @entries.find_where(entry => entry.upload == sent and not entry.is_removed) is some(at) {
    expect (reply.status(), id) == (200, @entries[at].id)
    @entries[at] = ModelEntry { id, upload: sent, stored_copy: new_copies[0] }
  } else {
    expect reply.status() == 201 and not @entries.any(entry => entry.id == id)
    @entries.push(ModelEntry { id, upload: sent, stored_copy: new_copies[0] })
  }
}

fn Model.remove(edit self, at: Int) {
  entry = @entries[at]
  Upload { member, group, .. } = entry.upload
  choices = @choices_for(member, group)
  others = @newest_first(member, group).filter(other => other.id != entry.id)
  expected = if entry.is_removed {
    "404"
  } else if choices.pinned == entry.id {
    "409 pinned"
  } else if not others.is_empty() and choices.default_id(others) is none {
    "409 no_default"
  } else {
    "204"
  }

  expect outcome_of(remove(@clients[Int(member)], group.name, entry.id)) == expected
  if expected != "204" { return }
  @entries[at].is_removed = true
  if others.is_empty() { @choices[(member, group)] = ModelChoices {} }
}

fn Model.choose(edit self, entry: ModelEntry, choice: Choice) {
  Upload { member, group, release, .. } = entry.upload
  entries = @newest_first(member, group)
  current = @choices_for(member, group)
  var wanted = copy current
  match choice {
    :pin => wanted.pinned = entry.id
    :unpin => wanted.pinned = none
    :block => wanted.blocked.push_unique(release)
    :unblock => wanted.blocked.retain(other => other != release)
    :allow_candidates => wanted.candidates = true
    :forbid_candidates => wanted.candidates = false
  }

  of_release = entries.filter(other => other.upload.release == release)
  is_new_block = choice == :block and not current.blocked.has(release)
  expected = if entries.is_empty()
      or (choice == :pin and entry.is_removed)
      or (is_new_block and of_release.is_empty()) {
    "404"
  } else if choice == :pin and current.blocked.has(release) {
    "409 blocked"
  } else if choice == :block and of_release.any(other => current.pinned == other.id) {
    "409 pinned"
  } else if wanted.default_id(entries) is none {
    "409 no_default"
  } else {
    "200"
  }

  client = @clients[Int(member)]
  reply = match choice {
    :pin => pin(client, group.name, entry.id)
    :unpin => unpin(client, group.name)
    :block => block(client, group.name, release.text)
    :unblock => unblock(client, group.name, release.text)
    :allow_candidates => allow_candidates(client, group.name, true)
    :forbid_candidates => allow_candidates(client, group.name, false)
  }

  expect outcome_of(reply) == expected
  if expected != "200" { return }
  expect reply.body == shown(client, group.name)
  @choices[(member, group)] = wanted
}

fn Model.prune(edit self, member: Member, group: Group, keep: Keep) {
  entries = @newest_first(member, group)
  default_id = @choices_for(member, group).default_id(entries)
  removed = entries[min(keep, entries.size)..].map(entry => entry.id).filter(id => default_id != id)
  expected = if keep == 0 { "400" } else if entries.is_empty() { "404" } else { "200" }

  client = @clients[Int(member)]
  reply = prune(client, group.name, keep)
  expect outcome_of(reply) == expected
  if expected != "200" { return }
  expect reply.text_at("group.name") == group.name
  expect_pruned(client, reply, removed)
  for edit entry in @entries {
    if removed.has(entry.id) { entry.is_removed = true }
  }
}

fn Model.act(edit self, action: Action) {
  match action {
    :send(sent) => @send(sent)
    :send_again(n) => if not @entries.is_empty() { @send(@entries[n % @entries.size].upload) }
    :send_with_repeated_key(sent) => {
      reply = upload(@clients[Int(sent.member)], sent.group.name, "{sent.file()}release 7.0")
      expect reply.status() == 400 and reply.int_at("line") == sent.file().lines().size + 1
    }
    :remove(n) => if not @entries.is_empty() { @remove(n % @entries.size) }
    :choose(n, choice) => if not @entries.is_empty() {
      @choose(@entries[n % @entries.size], choice)
    }
    :prune(n, keep) => if not @entries.is_empty() {
      Upload { member, group, .. } = @entries[n % @entries.size].upload
      @prune(member, group, keep)
    }
    :remove_as_stranger(n) => if not @entries.is_empty() {
      entry = @entries[n % @entries.size]
      stranger = @clients[1 - Int(entry.upload.member)]
      expect remove(stranger, entry.upload.group.name, entry.id).status() == 404
    }
    :damage(n, damage) => if not @entries.is_empty() {
      edit entry = @entries[n % @entries.size]
      if entry.is_removed or entry.damage is not none { return }
      damage.apply(entry.stored_copy)
      entry.damage = damage
    }
    :restart(stop) => {
      stop_server(stop)
      start([])

      // After a power cut, the library checks its latest copies, and deletes any that's damaged.
      for edit entry in @entries {
        is_gone = not stored_copies().has(entry.stored_copy)
        if stop is :power_cut and entry.damage is not none and is_gone {
          entry.damage = Damage.lose
        }
      }
    }
    :set_clock_back => move_clock(-1h)
  }
}

fn Model.newest_first(self, member: Member, group: Group) -> List<ModelEntry> {
  @entries
    .filter(it => it.upload.member == member and it.upload.group == group and not it.is_removed)
    .sorted_by(it => Int(it.upload.release))
    .reversed()
}

fn expect_entry(reply: Reply, path: Str, entry: ModelEntry, is_default: Bool, is_blocked: Bool) {
  release = entry.upload.release.text
  hash = codec.hex(sha256.sha256(entry.upload.file()))
  fields = ["id", "release", "kernel", "options", "sha256", "is_default", "is_blocked"]
  expect fields.map(field => reply.text_at("{path}.{field}"))
    == [entry.id, release, "/vmlinuz-{release}", "ro", hash, "{is_default}", "{is_blocked}"]
  expect reply.json_at("{path}.title")
    == if entry.upload.is_titled { "\"Linux {release}\"" } else { "null" }
}

fn Model.expect_listings(self, member: Member) {
  client = @clients[Int(member)]
  summary = client.get("/groups")
  var group_count = 0
  for group in Group.all {
    entries = @newest_first(member, group)
    reply = client.get("/groups/{group.name}/entries")
    expect reply.status() == if entries.is_empty() { 404 } else { 200 }
    if entries.is_empty() {
      expect default_file(client, group.name).status() == 404
      continue
    }

    expect (reply.text_at("group"), reply.int_at("entries.size")) == (group.name, entries.size)
    choices = @choices_for(member, group)
    chosen = entries.first_where(entry => choices.default_id(entries) == entry.id)
      else panic("the group has no default")
    for index, entry in entries {
      is_blocked = choices.blocked.has(entry.upload.release)
      expect_entry(reply, "entries.{index}", entry, entry.id == chosen.id, is_blocked)
    }

    file = default_file(client, group.name)
    expect file.status() == if chosen.damage is none { 200 } else { 503 }
    if chosen.damage is none { expect file.body == chosen.upload.file() }

    path = "groups.{group_count}"
    expect summary.text_at("{path}.name") == group.name
    expect summary.int_at("{path}.entry_count") == entries.size
    expect_entry(summary, "{path}.default_entry", chosen, true, false)
    blocked = Release.all.reversed().filter(it => choices.blocked.has(it)).map(it => it.text)
    expect ["pinned", "blocked", "candidates"].map(field => summary.json_at("{path}.{field}"))
      == [json.encode(choices.pinned), json.encode(blocked), "{choices.candidates}"]
    group_count += 1
  }

  expect summary.int_at("groups.size") == group_count
}

fn Model.expect_files(self) {
  for entry in @entries {
    for member in Member.all {
      reply = download(@clients[Int(member)], entry.upload.group.name, entry.id)
      if member != entry.upload.member or entry.is_removed {
        expect reply.status() == 404
      } else if entry.damage is none {
        expect reply.body == entry.upload.file()
      } else {
        expect reply.status() == 503
      }
    }
  }

  wait(5s)
  kept = @entries.filter(entry => not entry.is_removed and entry.damage is not some(:lose))
  expect stored_copies() == kept.map(entry => entry.stored_copy).sorted()

  // No file's text is anywhere else on the disk. A damaged copy may have lost its comment.
  expect copies_on_disk("drawn")
    == kept.count(entry => read_file_bytes(entry.stored_copy)?.contains("# drawn\n") == true)
}

test "the server agrees with a plain list of entries" (actions: Actions) with scenarios {
  set_time_limit(2m)
  with_server(() => {
    var model = Model { clients: Member.all.map(member => sign_up(member.name)) }
    for action in actions {
      model.act(action)
      for member in Member.all { model.expect_listings(member) }
    }

    model.expect_files()

    // Whatever has happened, sending the files again brings them all back.
    for entry in model.entries.filter(entry => not entry.is_removed) { model.send(entry.upload) }
    for member in Member.all { model.expect_listings(member) }
    model.expect_files()
  })
}

// These runs stay in one group, so that its choices often meet.
type Step = choose(u8, Choice) | remove(u8) | send_again(u8) | prune(Keep)
type Steps = List<Step> where it.size <= 40

test "a group's choices agree with the plain model" (steps: Steps) with scenarios {
  set_time_limit(2m)
  with_server(() => {
    var model = Model { clients: [sign_up("ann")] }
    for (release, is_titled) in [
      (Release.recent, false),
      (Release.candidate, false),
      (Release.old, false),
      (Release.recent, true),
    ] {
      model.send(Upload { member: :ann, group: :web, release, is_titled })
    }

    for step in steps {
      model.act(match step {
        :choose(n, choice) => :choose(n, choice)
        :remove(n) => :remove(n)
        :send_again(n) => :send_again(n)
        :prune(keep) => :prune(0, keep)
      })

      model.expect_listings(:ann)
    }

    model.act(:restart(:power_cut))
    model.expect_listings(:ann)
  })
}

// Drawn runs seldom prune a group whose default is far down its listing.
test "each prune agrees with the plain model, wherever the default is" with scenarios {
  set_time_limit(2m)
  keep = each<Keep>(1, 2, 3, 4, 5)
  pinned = each<u8?>(none, 0, 1, 2, 3)
  blocks = each(0..4)
  candidates = each(Choice.allow_candidates, Choice.forbid_candidates)
  with_server(() => {
    var model = Model { clients: Member.all.map(member => sign_up(member.name)) }
    for release in Release.all.reversed() {
      model.send(Upload { member: :ann, group: :web, release, is_titled: false })
    }

    if pinned is some(place) { model.act(:choose(place, :pin)) }
    for place in 0..blocks { model.act(:choose(u8(place), :block)) }
    model.act(:choose(0, candidates))
    model.prune(:ann, :web, keep)
    model.expect_listings(:ann)
    model.expect_files()
  })
}
