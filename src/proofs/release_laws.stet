// The comparison of releases is a total order.
part of release

pub proof fn compare_is_antisymmetric(a: [u8], b: [u8]) {
  claim (compare(a, b) == :older) == (compare(b, a) == :newer)
}

pub proof fn compare_is_transitive(a: [u8], b: [u8], c: [u8]) {
  claim if compare(a, b) == :older and compare(b, c) == :older { compare(a, c) == :older }

  older_is_transitive(a, b, c)
}

pub proof fn older_is_total(a: [u8], b: [u8]) {
  claim not (is_older(a, b) and is_older(b, a))
  claim (is_older(a, b) or is_older(b, a)) == (a != b)
}

pub proof fn older_is_transitive(a: [u8], b: [u8], c: [u8]) {
  claim if is_older(a, b) and is_older(b, c) { is_older(a, c) }

  parts_are_asymmetric(a, b)
  parts_leave_no_gap(a, c, b)
}

proof fn parts_are_asymmetric(a: [u8], b: [u8]) {
  claim not (has_older_parts(a, b) and has_older_parts(b, a))
  decreases a.size + b.size

  if a.size + b.size > 0 { parts_are_asymmetric(tail(a), tail(b)) }
}

// If `a` is older than `c`, then any `b` is newer than the first or older than the second.
proof fn parts_leave_no_gap(a: [u8], b: [u8], c: [u8]) {
  claim if has_older_parts(a, c) { has_older_parts(a, b) or has_older_parts(b, c) }
  decreases a.size + b.size + c.size

  if a.size + b.size + c.size > 0 { parts_leave_no_gap(tail(a), tail(b), tail(c)) }
}
