// Ids rise in the order given, as they do in the store.
pub fn uploaded(releases: [Text]) -> List<Listed> {
  List.filled_by(releases.size, index => Listed {
    id: index.zero_pad(6),
    release: releases[index],
    title: none,
    kernel: none,
    options: none,
    sha256: "",
    uploaded_at: Moment.epoch(),
  })
}

expect arrange([], Choices {}) == []

test "the newest entry is first, and is the only default" {
  listed = arrange(uploaded(["6.1-rc3", "5.9", "6.1", "5.10"]), Choices {})
  expect listed.map(entry => entry.release) == ["6.1", "6.1-rc3", "5.10", "5.9"]
  expect listed.map(entry => entry.is_default) == [true, false, false, false]
}

test "entries are listed by release, and then by the later upload" (minors: List<u8>) {
  entries = uploaded(minors.map(minor => "5.{minor % 12}"))
  positions = List.filled_by(minors.size, index => index)
  expected = positions.sorted_by(index => minors[index] % 12).reversed()
  expect arrange(entries, Choices {}).map(entry => entry.id)
    == expected.map(index => entries[index].id)
}
