// What the order means for whole releases, in SPEC.md's terms. These would catch a mistake that
// `compare` and its model share.
part of release

// Where two releases first differ in a run of digits, the smaller number is the older release, and
// of two equal numbers the one with more leading zeros is. What follows the runs doesn't matter.
pub proof fn runs_compare_as_numbers(start: [u8], a: [u8], after_a: [u8], b: [u8], after_b: [u8]) {
  require a.size > 0, is_digits(a), b.size > 0, is_digits(b)
  require not ends_in_digit(start), not starts_with_digit(after_a), not starts_with_digit(after_b)
  claim if value(a) < value(b) { is_older(start + a + after_a, start + b + after_b) }
  claim if value(a) == value(b) and a.size > b.size {
    is_older(start + a + after_a, start + b + after_b)
  }

  run_is_one_part(a, after_a)
  run_is_one_part(b, after_b)
  shared_start_is_ignored(start, a + after_a, b + after_b)
}

// Any release is newer than itself followed by "-rc", a digit and anything else.
pub proof fn candidate_is_older_than_final(final: [u8], number: [u8]) {
  require starts_with_digit(number)
  claim is_older(final + ['-', 'r', 'c'] + number, final)

  shared_start_is_ignored(final, ['-', 'r', 'c'] + number, [])

  // Where the final release ends, the candidate has its mark, which ranks below the end.
  prove head_kind(['-', 'r', 'c'] + number) == :candidate
}

spec fn starts_with_digit(text: [u8]) -> Bool { text.size > 0 and '0' <= text[0] <= '9' }
spec fn ends_in_digit(text: [u8]) -> Bool { text.size > 0 and '0' <= text[text.size - 1] <= '9' }

// True if `rest` can't extend the last part of `start`.
spec fn begins_new_part(start: [u8], rest: [u8]) -> Bool {
  rest.size == 0
    or (not letters.has(rest[0]) and not (ends_in_digit(start) and starts_with_digit(rest)))
}

proof fn run_is_one_part(run: [u8], rest: [u8]) {
  require run.size > 0, is_digits(run), not starts_with_digit(rest)
  claim head_kind(run + rest) == :number and head(run + rest) == run
}

proof fn shared_start_is_ignored(start: [u8], a: [u8], b: [u8]) {
  require begins_new_part(start, a), begins_new_part(start, b)
  claim has_older_parts(start + a, start + b) == has_older_parts(a, b)
  decreases start.size

  if start.size > 0 {
    head_is_kept(start, a)
    head_is_kept(start, b)
    shared_start_is_ignored(tail(start), a, b)
  }
}

proof fn head_is_kept(start: [u8], rest: [u8]) {
  require start.size > 0, begins_new_part(start, rest)
  claim head_kind(start + rest) == head_kind(start)
  claim head(start + rest) == head(start) and tail(start + rest) == tail(start) + rest
}
