// Puts a group's entries in order, and marks its default.
import json { Json }
import ./release
import ./state { Choices, Entry }

// An entry as a client sees it.
pub data Listed {
  id: Text,
  release: Text,
  title: Text?,
  kernel: Text?,
  options: Text?,
  sha256: Text,
  uploaded_at: Moment,
  is_default: Bool = false,
  is_blocked: Bool = false,
}

pub Listed is Json { writes_null = true }

pub fn Listed.new(id: Str, entry: Entry, choices: Choices) -> Listed {
  Listed {
    id,
    release: entry.description.release,
    title: entry.description.title,
    kernel: entry.description.kernel,
    options: entry.description.options,
    sha256: entry.file.sha256,
    uploaded_at: entry.uploaded_at,
    is_blocked: choices.blocked.has(entry.description.release),
  }
}

// Returns the entries newest first, and marks the first that the choices allow as the default.
pub fn arrange(take entries: List<Listed>, choices: Choices) -> List<Listed> {
  claim is_permutation(
    result.map(entry => unmarked(entry)),
    (old entries).map(entry => unmarked(entry)),
  )
  claim every i in 0..result.size {
    every j in 0..i { not belongs_before(result[i], result[j]) }
  }

  claim every i, entry in result {
    entry.is_default
      == (is_allowed(entry, choices) and every j in 0..i { not is_allowed(result[j], choices) })
  }

  claim if (any entry in old entries { is_allowed(entry, choices) }) {
    any entry in result { entry.is_default }
  }

  // No machine is told to boot an older kernel than one that its owner allows.
  claim every chosen in result {
    every entry in old entries {
      if chosen.is_default and is_allowed(entry, choices) {
        not release.is_older(chosen.release, entry.release)
      }
    }
  }

  proof listing_order_is_valid(entries)
  entries.sort_with((a, b) => is_listed_before(a, b))
  first = entries.find_where(entry => is_allowed(entry, choices))
  for index, edit entry in entries { entry.is_default = first == index }
  entries
}

pub fn is_allowed(entry: Listed, choices: Choices) -> Bool {
  choices.allows(entry.id, entry.release)
}

// Of two entries with one release, the later upload comes first, since it may be a correction.
fn is_listed_before(a: Listed, b: Listed) -> Bool {
  claim result == belongs_before(a, b)

  match release.compare(a.release, b.release) {
    :newer => true
    :same => a.id > b.id
    :older => false
  }
}

pub spec fn belongs_before(a: Listed, b: Listed) -> Bool {
  release.is_older(b.release, a.release) or (a.release == b.release and a.id > b.id)
}

pub spec fn unmarked(entry: Listed) -> Listed { Listed { ..entry, is_default: false } }

proof fn listing_order_is_valid(entries: [Listed]) {
  claim is_strict_weak_order(entries, (a, b) => belongs_before(a, b))

  prove every a in entries {
    every b in entries {
      every c in entries {
        not (belongs_before(a, b) and belongs_before(b, a))
          and (not belongs_before(a, c) or belongs_before(a, b) or belongs_before(b, c))
      }
    }
  } by {
    three_entries_have_an_order(a, b, c)
  }
}

proof fn three_entries_have_an_order(a: Listed, b: Listed, c: Listed) {
  claim not (belongs_before(a, b) and belongs_before(b, a))
  claim if belongs_before(a, c) { belongs_before(a, b) or belongs_before(b, c) }

  release.older_is_total(a.release, b.release)
  release.older_is_transitive(c.release, a.release, b.release)
}
