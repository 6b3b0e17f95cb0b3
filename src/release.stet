// The natural order of kernel releases. A release is read as a row of parts, and the first parts
// that differ decide which of two releases is older.
part proofs/release_model, proofs/release_laws, proofs/release_meaning

pub type Order = older | same | newer

// Where two releases have parts of different kinds, the lower rank is the older release.
// - A candidate's mark ranks below the end, so 6.1-rc3 is older than 6.1.
// - Other text ranks below a dot and a number, so 6.1-generic is older than 6.1.1, and 70.el9 is
//   older than 70.13.el9.
table Kind  | rank: Int {
  candidate | 0
  end       | 1
  other     | 2
  dot       | 3
  number    | 4
}

data Part { kind: Kind, text: [u8] }

const digits = ascii_set_where(c => c is '0'..='9')
const letters = ascii_set_where(c => c is 'a'..='z' | 'A'..='Z')

// Returns how release `a` stands to release `b`.
pub fn compare(a: [u8], b: [u8]) -> Order {
  claim (result == :older) == is_older(a, b) and (result == :newer) == is_older(b, a)
  claim (result == :same) == (a == b)
  claim never panics
  claim terminates

  var rest_of_a = a, rest_of_b = b
  while not rest_of_a.is_empty() or not rest_of_b.is_empty() {
    invariant has_older_parts(a, b) == has_older_parts(rest_of_a, rest_of_b)
    invariant has_older_parts(b, a) == has_older_parts(rest_of_b, rest_of_a)
    decreases rest_of_a.size + rest_of_b.size

    (part_of_a, part_of_b) = (first_part(rest_of_a), first_part(rest_of_b))
    order = compare_parts(part_of_a, part_of_b)
    if order != :same { return order }
    rest_of_a = rest_of_a[part_of_a.text.size..]
    rest_of_b = rest_of_b[part_of_b.text.size..]
  }

  // They can only differ in how they spell a candidate's mark, as 6.1-rc3 and 6.1~rc3 do.
  compare_bytes(a, b)
}

// True if any of the release's parts is a candidate's mark. A change may ask this of a whole group
// several times, so it looks for the word, which is much faster than reading each part.
pub fn is_candidate(release: [u8]) -> Bool {
  claim result == has_mark(release)

  proof candidates_have_the_word_rc(release)
  for at in 0..release.size - 1 {
    if release[at] is 'r' | 'R'
        and release[at + 1] is 'c' | 'C'
        and (at == 0 or not release[at - 1].is_letter())
        and (at + 2 == release.size or not release[at + 2].is_letter()) {
      return true
    }
  }

  false
}

// A part is a run of digits, a candidate's mark, a run of letters or any one other byte.
fn first_part(text: [u8]) -> Part {
  claim result.kind == head_kind(text) and result.text == head(text)

  first = text.first() else return Part { kind: :end, text }
  if first.is_digit() {
    return Part { kind: :number, text: text[..text.skip(0, digits)] }
  }

  word_start = if first is '-' | '.' | '_' | '~' { 1 } else { 0 }
  word_end = text.skip(word_start, letters)
  if text[word_start..word_end] is ['r' | 'R', 'c' | 'C'] {
    return Part { kind: :candidate, text: text[..word_end] }
  }

  size = if first.is_letter() { word_end } else { 1 }
  Part { kind: if first == '.' { :dot } else { :other }, text: text[..size] }
}

fn compare_parts(a: Part, b: Part) -> Order {
  proved require if a.kind == :number { is_digits(a.text) }
  proved require if b.kind == :number { is_digits(b.text) }
  claim (result == :older) == is_older_part(a.kind, a.text, b.kind, b.text)
  claim (result == :newer) == is_older_part(b.kind, b.text, a.kind, a.text)

  if a.kind != b.kind { return compare_ints(a.kind.rank, b.kind.rank) }
  match a.kind {
    :number => compare_numbers(a.text, b.text)
    :other => compare_bytes(a.text, b.text)
    :candidate | :end | :dot => :same
  }
}

// This never works out a run's value, so nothing can overflow.
fn compare_numbers(a: [u8], b: [u8]) -> Order {
  proved require is_digits(a) and is_digits(b)
  claim (result == :older) == is_older_number(a, b) and (result == :newer) == is_older_number(b, a)

  (figures_of_a, figures_of_b) = (a[a.skip(0, "0")..], b[b.skip(0, "0")..])
  proof zeros_add_nothing(a, a.skip(0, "0"))
  proof zeros_add_nothing(b, b.skip(0, "0"))
  proof figures_sort_by_value(figures_of_a, figures_of_b)
  proof figures_sort_by_value(figures_of_b, figures_of_a)
  if figures_of_a.size != figures_of_b.size {
    return compare_ints(figures_of_a.size, figures_of_b.size)
  }

  if figures_of_a != figures_of_b { return compare_bytes(figures_of_a, figures_of_b) }

  // The values are equal, so the longer run has more leading zeros, and is the older.
  compare_ints(b.size, a.size)
}

fn compare_ints(a: Int, b: Int) -> Order {
  if a < b { :older } else if a == b { :same } else { :newer }
}

fn compare_bytes(a: [u8], b: [u8]) -> Order {
  if a.less(b) { :older } else if a == b { :same } else { :newer }
}
