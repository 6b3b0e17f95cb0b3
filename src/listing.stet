// Reads a group's entries and puts them in order, for a listing or for a prune.
import json { Json }
import ./access { Viewer }
import ./release
import ./state { Choices, Entry, State }

// An entry as a client sees it.
pub data Listed {
  id: Text,
  release: Text,
  title: Text?,
  kernel: Text?,
  options: Text?,
  sha256: Text,
  uploaded_at: Moment,
  is_default: Bool = false,
  is_blocked: Bool = false,
}

pub Listed is Json { writes_null = true }

pub fn Listed.new(id: Str, entry: Entry, choices: Choices) -> Listed {
  Listed {
    id,
    release: entry.description.release,
    title: entry.description.title,
    kernel: entry.description.kernel,
    options: entry.description.options,
    sha256: entry.file.sha256,
    uploaded_at: entry.uploaded_at,
    is_blocked: choices.blocked.has(entry.description.release),
  }
}

// Returns the group's entries in the order of their ids, with none marked as the default.
pub fn entries_in(state: State, viewer: Viewer, group: Str) -> List<Listed> {
  claim lists_each_once(result, state, viewer, group)
  claim result.strictly_sorted((a, b) => a.id < b.id)
    and every entry in result { not entry.is_default }
  claim result.size == viewer.count(state, group)

  rows = state.entries.all().under((viewer.owner(), group)).to_list()
  prove every (key, _) in rows { key.0 == viewer.owner() and key.1 == group }
  prove every i in 0..rows.size {
    every j in 0..i { rows[j].0 < rows[i].0 }
  }

  prove every i in 0..rows.size {
    every j in 0..i { rows[j].0.2 != rows[i].0.2 }
  }

  choices = access.choices(state, viewer, group)
  rows.map((((_, _, id), stored)) => Listed(id, access.read_entry(viewer, stored), choices))
}

// Returns the group's ids in the listing's order. `guess` can't change the answer, but the nearer
// it is to that, the fewer releases are compared.
pub fn listed_ids(state: State, viewer: Viewer, group: Str, guess: [Text] = []) -> List<Text> {
  claim result.size == viewer.count(state, group)
  claim every id in result { viewer.stored(state, group, id) is not none }
  claim every id: Text {
    if viewer.stored(state, group, id) is not none { result.has(id) }
  }

  claim every i in 0..result.size {
    every j in 0..i {
      result[j] != result[i] and lists_before(state, viewer, group, result[j], result[i])
    }
  }

  var places = Map<Text, Int>()
  for place, id in guess { places[id] = place }

  var entries = entries_in(state, viewer, group)
  entries.sort_by_int(entry => places.get(entry.id) else guess.size)
  in_order = newest_first(entries)
  ids = in_order.map(entry => entry.id)
  prove every entry in in_order { ids.has(entry.id) }
  prove every i in 0..ids.size {
    ids[i] == in_order[i].id and in_order[i].release == viewer.release_of(state, group, ids[i])
  }

  ids
}

// Returns the entries newest first, and marks the first that the choices allow as the default.
pub fn arrange(take entries: List<Listed>, choices: Choices) -> List<Listed> {
  claim is_permutation(
    result.map(entry => unmarked(entry)),
    (old entries).map(entry => unmarked(entry)),
  )
  claim every i in 0..result.size {
    every j in 0..i { not belongs_before(result[i], result[j]) }
  }

  claim every i, entry in result {
    entry.is_default
      == (is_allowed(entry, choices) and every j in 0..i { not is_allowed(result[j], choices) })
  }

  claim if (any entry in old entries { is_allowed(entry, choices) }) {
    any entry in result { entry.is_default }
  }

  var in_order = newest_first(entries)
  first = in_order.find_where(entry => is_allowed(entry, choices))
  for index, edit entry in in_order { entry.is_default = first == index }
  in_order
}

fn newest_first(take entries: List<Listed>) -> List<Listed> {
  claim is_permutation(result, old entries)
  claim every i in 0..result.size {
    every j in 0..i { not belongs_before(result[i], result[j]) }
  }

  proof listing_order_is_valid(entries)
  entries.sort_with((a, b) => is_listed_before(a, b))
  entries
}

pub fn is_allowed(entry: Listed, choices: Choices) -> Bool {
  choices.allows(entry.id, entry.release)
}

// Of two entries with one release, the later upload comes first, since it may be a correction.
fn is_listed_before(a: Listed, b: Listed) -> Bool {
  claim result == belongs_before(a, b)

  match release.compare(a.release, b.release) {
    :newer => true
    :same => a.id > b.id
    :older => false
  }
}

// A listing has the newest release first, and of one release, the highest id.
pub spec fn belongs_before(a: Listed, b: Listed) -> Bool {
  release.is_older(b.release, a.release) or (a.release == b.release and a.id > b.id)
}

// The same order, for claims that have only the ids of a group's entries.
pub spec fn lists_before(state: State, viewer: Viewer, group: Text, a: Text, b: Text) -> Bool {
  release_a = viewer.release_of(state, group, a)
  release_b = viewer.release_of(state, group, b)
  release.is_older(release_b, release_a) or (release_a == release_b and b < a)
}

// The list has each of the viewer's entries in this group once, and nothing else.
pub spec fn lists_each_once(entries: [Listed], state: State, viewer: Viewer, group: Text) -> Bool {
  (every listed in entries { is_as_stored(listed, state, viewer, group) })
    and (every id: Text {
      if viewer.stored(state, group, id) is not none {
        any listed in entries { listed.id == id }
      }
    })
    and entries.all_distinct(listed => listed.id)
}

pub spec fn is_as_stored(listed: Listed, state: State, viewer: Viewer, group: Text) -> Bool {
  viewer.stored(state, group, listed.id) is some(entry)
    and listed.release == entry.description.release
    and listed.title == entry.description.title
    and listed.kernel == entry.description.kernel
    and listed.options == entry.description.options
    and listed.sha256 == entry.file.sha256
    and listed.uploaded_at == entry.uploaded_at
    and listed.is_blocked == viewer.chosen(state, group).blocked.has(listed.release)
}

pub spec fn unmarked(entry: Listed) -> Listed { Listed { ..entry, is_default: false } }

proof fn listing_order_is_valid(entries: [Listed]) {
  claim is_strict_weak_order(entries, (a, b) => belongs_before(a, b))

  prove every a in entries {
    every b in entries {
      every c in entries {
        not (belongs_before(a, b) and belongs_before(b, a))
          and (not belongs_before(a, c) or belongs_before(a, b) or belongs_before(b, c))
      }
    }
  } by {
    three_entries_have_an_order(a, b, c)
  }
}

proof fn three_entries_have_an_order(a: Listed, b: Listed, c: Listed) {
  claim not (belongs_before(a, b) and belongs_before(b, a))
  claim if belongs_before(a, c) { belongs_before(a, b) or belongs_before(b, c) }

  release.older_is_total(a.release, b.release)
  release.older_is_transitive(c.release, a.release, b.release)
}
