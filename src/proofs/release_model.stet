// The order of releases as a definition, in which numbers have no limit. `compare` is proved to
// follow it.
part of release

pub spec fn is_older(a: [u8], b: [u8]) -> Bool {
  has_older_parts(a, b) or (not has_older_parts(b, a) and a.less(b))
}

spec fn has_older_parts(a: [u8], b: [u8]) -> Bool {
  decreases a.size + b.size

  if a.size == 0 and b.size == 0 { return false }
  has_older_head(a, b) or (not has_older_head(b, a) and has_older_parts(tail(a), tail(b)))
}

pub spec fn has_mark(text: [u8]) -> Bool {
  decreases text.size

  text.size > 0 and (head_kind(text) == :candidate or has_mark(tail(text)))
}

spec fn has_older_head(a: [u8], b: [u8]) -> Bool {
  is_older_part(head_kind(a), head(a), head_kind(b), head(b))
}

spec fn is_older_part(kind: Kind, text: [u8], other_kind: Kind, other_text: [u8]) -> Bool {
  if kind != other_kind { return kind.rank < other_kind.rank }
  (kind == :number and is_older_number(text, other_text))
    or (kind == :other and text.less(other_text))
}

spec fn is_older_number(a: [u8], b: [u8]) -> Bool {
  value(a) < value(b) or (value(a) == value(b) and a.size > b.size)
}

spec fn value(run: [u8]) -> Int { value_of_digits(run, 10) }

spec fn is_digits(run: [u8]) -> Bool {
  every byte in run { '0' <= byte <= '9' }
}

// A release's first part, and what follows it.
spec fn head(text: [u8]) -> [u8] { text[..head_size(text)] }
spec fn tail(text: [u8]) -> [u8] { text[head_size(text)..] }

spec fn head_kind(text: [u8]) -> Kind {
  if text.size == 0 { return :end }
  if digits.has(text[0]) { return :number }
  if mark_size(text) > 0 { return :candidate }
  if text[0] == '.' { :dot } else { :other }
}

spec fn head_size(text: [u8]) -> Int {
  claim min(text.size, 1) <= result <= text.size

  if text.size == 0 { return 0 }
  if digits.has(text[0]) { return text.skip(0, digits) }
  if mark_size(text) > 0 { return mark_size(text) }
  max(text.skip(0, letters), 1)
}

// The size of the candidate's mark that the text starts with, or 0 if there's none.
spec fn mark_size(text: [u8]) -> Int {
  if has_rc_at(text, 0) { return 2 }
  if has_rc_at(text, 1) and text[0] is '-' | '.' | '_' | '~' { 3 } else { 0 }
}

spec fn has_rc_at(text: [u8], at: Int) -> Bool {
  0 <= at
    and at + 2 <= text.size
    and text[at] is 'r' | 'R'
    and text[at + 1] is 'c' | 'C'
    and (at + 2 == text.size or not letters.has(text[at + 2]))
}

proof fn zeros_add_nothing(run: [u8], zeros: Int) {
  require 0 <= zeros <= run.size, every i in 0..zeros { run[i] == '0' }
  claim value(run[zeros..]) == value(run)
  decreases run.size

  if zeros < run.size {
    zeros_add_nothing(run[..run.size - 1], zeros)
  } else if zeros > 0 {
    zeros_add_nothing(run[..run.size - 1], zeros - 1)
  }
}

// With no leading zeros, a shorter run is a smaller number, and runs of one size sort as text.
proof fn figures_sort_by_value(a: [u8], b: [u8]) {
  require is_digits(a), is_digits(b), b.size == 0 or b[0] != '0'
  claim if a.size < b.size or (a.size == b.size and a.less(b)) { value(a) < value(b) }
  decreases b.size

  if a.size > 0 and b.size > 0 {
    last = a.size - 1
    figures_sort_by_value(a[..last], b[..b.size - 1])
    if a.size == b.size {
      if a[..last] == b[..last] { less_past(a, b, last) } else { less_before(a, b, last) }
    }
  }
}
