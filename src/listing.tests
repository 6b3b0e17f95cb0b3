import server/attachments { fake_file }
import server/private_rows { Private }
import server/saved_state
import ./access
import ./entry_file
import ./state { State }

// Ids rise in the order given, as they do in the store.
fn uploaded(releases: [Text]) -> List<Listed> {
  List.filled_by(releases.size, index => Listed {
    id: index.zero_pad(6),
    release: releases[index],
    title: none,
    kernel: none,
    options: none,
    sha256: "",
    uploaded_at: Moment.epoch(),
  })
}

expect arrange([], Choices {}) == []

test "the newest entry is first, and is the only default" {
  listed = arrange(uploaded(["6.1-rc3", "5.9", "6.1", "5.10"]), Choices {})
  expect listed.map(entry => entry.release) == ["6.1", "6.1-rc3", "5.10", "5.9"]
  expect listed.map(entry => entry.is_default) == [true, false, false, false]
}

test "entries are listed by release, and then by the later upload" (minors: List<u8>) {
  entries = uploaded(minors.map(minor => "5.{minor % 12}"))
  positions = List.filled_by(minors.size, index => index)
  expected = positions.sorted_by(index => minors[index] % 12).reversed()
  expect arrange(entries, Choices {}).map(entry => entry.id)
    == expected.map(index => entries[index].id)
}

// Stores the entries as a group, and returns the one that `access.default_id` finds there.
fn default_of(entries: [Listed], choices: Choices) -> Listed? {
  var state = State {}
  state.choices.put(("ann", "web"), Private("ann", choices))
  for listed in entries {
    text = "release {listed.release}\nkernel /{listed.id}"
    entry = Entry(text, entry_file.parse(text), fake_file(text), listed.uploaded_at)
    state.entries.put(("ann", "web", listed.id), Private("ann", entry))
  }

  viewer = access.writer_for(saved_state.fake_tx("ann", Moment.epoch()))
  if not access.choices_leave_a_default(state, viewer, "web") { return none }
  id = access.default_id(state, viewer, "web")
  Listed { ..try entries.first_where(listed => listed.id == id), is_default: true }
}

test "the default is the same entry with and without sorting" (
  minors: List<u8>,
  blocked: List<u8>,
  pinned: u8?,
  allows_candidates: Bool,
) {
  releases: List<Text> = ["5.9", "5.10-rc1", "5.10", "6.1-rc3"]
  entries = uploaded(minors.map(minor => releases[minor % 4]))
  choices = Choices {
    pinned: pinned.map(index => Int(index % 4).zero_pad(6)),
    blocked: Set.of(blocked.first_items(2).map(minor => releases[minor % 4])),
    allows_candidates,
  }

  expect default_of(entries, choices) == arrange(entries, choices).first_where(it => it.is_default)

  // With no choices, it's the first entry of the listing.
  expect default_of(entries, Choices {}) == arrange(entries, Choices {}).first()
}
