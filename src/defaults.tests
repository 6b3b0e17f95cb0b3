import server/attachments { fake_file }
import server/private_rows { Private }
import server/saved_state
import ./entry_file
import ./listing { Listed, uploaded }
import ./state { Choices, Entry }

// Stores the entries as a group, and returns the one that `default_id` finds there.
fn found_by_search(entries: [Listed], choices: Choices) -> Listed? {
  var state = State {}
  state.choices.put(("ann", "web"), Private("ann", choices))
  for listed in entries {
    text = "release {listed.release}\nkernel /{listed.id}"
    entry = Entry(text, entry_file.parse(text), fake_file(text), listed.uploaded_at)
    state.entries.put(("ann", "web", listed.id), Private("ann", entry))
  }

  viewer = access.writer_for(saved_state.fake_tx("ann", Moment.epoch()))
  if not choices_leave_a_default(state, viewer, "web") { return none }
  id = default_id(state, viewer, "web")
  Listed { ..try entries.first_where(listed => listed.id == id), is_default: true }
}

test "the default is the same entry with and without sorting" (
  minors: List<u8>,
  blocked: List<u8>,
  pinned: u8?,
  allows_candidates: Bool,
) {
  releases: List<Text> = ["5.9", "5.10-rc1", "5.10", "6.1-rc3"]
  entries = uploaded(minors.map(minor => releases[minor % 4]))
  choices = Choices {
    pinned: pinned.map(index => Int(index % 4).zero_pad(6)),
    blocked: Set.of(blocked.first_items(2).map(minor => releases[minor % 4])),
    allows_candidates,
  }

  expect found_by_search(entries, choices)
    == listing.arrange(entries, choices).first_where(it => it.is_default)

  // With no choices, it's the first entry of the listing.
  expect found_by_search(entries, Choices {}) == listing.arrange(entries, Choices {}).first()
}
