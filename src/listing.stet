// Puts a group's entries in order, and marks its default.
import json { Json }
import ./release
import ./state { Entry }

// An entry as a client sees it.
pub data Listed {
  id: Text,
  release: Text,
  title: Text?,
  kernel: Text?,
  options: Text?,
  sha256: Text,
  uploaded_at: Moment,
  is_default: Bool = false,
}

pub Listed is Json { writes_null = true }

pub fn Listed.new(id: Str, entry: Entry) -> Listed {
  Listed {
    id,
    release: entry.description.release,
    title: entry.description.title,
    kernel: entry.description.kernel,
    options: entry.description.options,
    sha256: entry.file.sha256,
    uploaded_at: entry.uploaded_at,
  }
}

// Returns the entries newest first, with the first marked as the default.
pub fn arrange(take entries: List<Listed>) -> List<Listed> {
  entries.sort_with((a, b) => is_listed_before(a, b))
  for index, edit entry in entries { entry.is_default = index == 0 }
  entries
}

// Of two entries with one release, the later upload comes first, since it may be a correction.
fn is_listed_before(a: Listed, b: Listed) -> Bool {
  match release.compare(a.release, b.release) {
    :newer => true
    :same => a.id > b.id
    :older => false
  }
}
