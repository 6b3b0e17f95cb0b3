// These tests break each rule in `State.rules` on purpose. The routes never do, so nothing else
// would notice if a rule were weakened or removed.
import sim
import tasks
import server/attachments { fake_file }

// Returns whether the rules let `user_id` make this edit, starting from a State in which Ann has
// one entry.
fn is_allowed(user_id: Str, make_edit: fn(edit State)) -> Bool {
  var before = State {}
  add_entry(edit before, "ann", "web", 0)
  var after = copy before, tx = saved_state.fake_tx(user_id, Moment.epoch())
  make_edit(edit after)
  saved_state.run_rules(before, after, edit tx)
  tx.broken_rule is none
}

fn entry_of(owner: Str, number: Int) -> Private<Entry> {
  text = "release {number}\nkernel /k"
  description = Description { title: none, release: "{number}", kernel: "/k", options: none }
  Private(owner, Entry(text, description, fake_file(text), Moment.epoch()))
}

fn add_entry(edit state: State, owner: Str, group: Str, number: Int) {
  state.entries.put((owner, group, "{number}"), entry_of(owner, number))
}

test "a member can change only their own entries" {
  expect is_allowed("ann", state => state.entries.remove(("ann", "web", "0")))
  expect not is_allowed("bo", state => state.entries.remove(("ann", "web", "0")))
  expect not is_allowed("bo", state => add_entry(edit state, "ann", "web", 1))
}

test "an entry belongs to the member who uploaded it" {
  expect is_allowed("bo", state => state.entries.insert(("bo", "web", "1"), entry_of("bo", 1)))
  expect not is_allowed("bo", state => state.entries.insert(("bo", "web", "1"), entry_of("ann", 1)))
}

test "an entry can't be given a file other than the one that was read" {
  sim.allow_panics(1)
  text = "release 6.1\nkernel /k"
  description = entry_file.parse(text)
  expect tasks.isolated(() => {
    Entry(text, description, fake_file("release 6.2\nkernel /k"), Moment.epoch())
  }) fails tasks.StopReport { .. }
}

test "an entry can't be mended with a copy of another file" {
  sim.allow_panics(1)
  text = "release 6.1\nkernel /k"
  entry = Entry(text, entry_file.parse(text), fake_file(text), Moment.epoch())
  expect tasks.isolated(() => entry.with_copy(fake_file("{text}2"))) fails tasks.StopReport { .. }
}

test "only an entry's stored copy can be replaced" {
  expect not is_allowed("ann", state => state.entries.put(("ann", "web", "0"), entry_of("ann", 1)))

  stored = access.read_entry(
    access.writer_for(saved_state.fake_tx("ann", Moment.epoch())),
    entry_of("ann", 0),
  )
  for (entry, is_same) in [
    (stored.with_copy(fake_file("release 0\nkernel /k")), true),
    (Entry { ..stored, file: fake_file("release 0\nkernel /k\n") }, false),
    (Entry { ..stored, description: Description { ..stored.description, title: "New" } }, false),
    (Entry { ..stored, uploaded_at: Moment.epoch() + 1s }, false),
  ] {
    row = Private("ann", entry)
    expect is_allowed("ann", state => state.entries.put(("ann", "web", "0"), row)) == is_same
  }
}

test "a group has at most 2,000 entries" {
  expect is_allowed("ann", state => for i in 1..2_000 { add_entry(edit state, "ann", "web", i) })
  expect not is_allowed(
    "ann",
    state => for i in 1..2_001 { add_entry(edit state, "ann", "web", i) },
  )
}

test "a member has at most 10,000 entries" {
  expect is_allowed(
    "ann",
    state => for i in 1..10_000 { add_entry(edit state, "ann", "{i % 9}", i) },
  )
  expect not is_allowed(
    "ann",
    state => for i in 1..10_001 { add_entry(edit state, "ann", "{i % 9}", i) },
  )
}

test "a removed member's entries and choices are deleted, and nobody else's are" {
  var state = State {}, tx = saved_state.fake_tx("ann", Moment.epoch())
  for owner in ["ann", "bo"] {
    add_entry(edit state, owner, "web", 0)
    choose(edit state, owner, "web", Choices {})
  }

  state.remove_member(edit tx, "ann")
  expect state.entries.size() == 1 and state.entries.has(("bo", "web", "0"))
  expect state.choices.size() == 1 and state.choices.has(("bo", "web"))
}

fn choose(edit state: State, owner: Str, group: Str, choices: Choices) {
  state.choices.put((owner, group), Private(owner, choices))
}

test "a member can change only their own choices" {
  expect is_allowed("ann", state => choose(edit state, "ann", "web", Choices {}))
  expect not is_allowed("bo", state => choose(edit state, "ann", "web", Choices {}))
}

test "a group that has choices has a default" {
  no_candidates = Choices { allows_candidates: false }
  expect is_allowed("ann", state => choose(edit state, "ann", "web", no_candidates))
  expect not is_allowed("ann", state => choose(edit state, "ann", "db", no_candidates))
}

test "a pin can't be left without its entry" {
  expect is_allowed("ann", state => choose(edit state, "ann", "web", Choices { pinned: "0" }))
  expect not is_allowed("ann", state => choose(edit state, "ann", "web", Choices { pinned: "1" }))

  // Here the choices were saved earlier, and the change only removes an entry.
  for removed in ["0", "1"] {
    var before = State {}, tx = saved_state.fake_tx("ann", Moment.epoch())
    for number in 0..2 { add_entry(edit before, "ann", "web", number) }
    choose(edit before, "ann", "web", Choices { pinned: "0" })
    var after = copy before
    after.entries.remove(("ann", "web", removed))
    saved_state.run_rules(before, after, edit tx)
    expect (tx.broken_rule is none) == (removed == "1")
  }
}

test "a change that removes many entries has to leave each of their groups a default" {
  for emptied in ["a", "b", "c", "none"] {
    var before = State {}, tx = saved_state.fake_tx("ann", Moment.epoch())
    for group in ["a", "b", "c"] {
      for number in 0..4 { add_entry(edit before, "ann", group, number) }
      choose(edit before, "ann", group, Choices { blocked: Set.of<Text>(["3"]) })
    }

    var after = copy before
    for group in ["a", "b", "c"] {
      for number in 0..2 { after.entries.remove(("ann", group, "{number}")) }
    }

    after.entries.remove(("ann", emptied, "2"))
    saved_state.run_rules(before, after, edit tx)
    expect (tx.broken_rule is none) == (emptied == "none")
  }
}

test "neither a pin nor the only entry can be blocked" {
  for blocked in ["0", "1"] {
    for pinned in [some("0"), none] {
      choices = Choices { blocked: Set.of<Text>([blocked]), pinned }
      expect is_allowed("ann", state => choose(edit state, "ann", "web", choices))
        == (blocked == "1")
    }
  }
}

test "a member has at most 1,000 blocks" {
  for count in [1_000, 1_001] {
    choices = Choices { blocked: Set.of(List.filled_by(count, i => "6.{i}")) }
    expect is_allowed("ann", state => choose(edit state, "ann", "web", choices)) == (count == 1_000)
  }
}
