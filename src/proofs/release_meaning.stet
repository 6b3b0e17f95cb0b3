// What the order means for whole releases, in SPEC.md's terms. These would catch a mistake that
// `compare` and its model share.
part of release

// Where two releases first differ in a run of digits, the smaller number is the older release, and
// of two equal numbers the one with more leading zeros is. What follows the runs doesn't matter.
pub proof fn runs_compare_as_numbers(start: [u8], a: [u8], after_a: [u8], b: [u8], after_b: [u8]) {
  require a.size > 0, is_digits(a), b.size > 0, is_digits(b)
  require not ends_in_digit(start), not starts_with_digit(after_a), not starts_with_digit(after_b)
  claim if value(a) < value(b) { is_older(start + a + after_a, start + b + after_b) }
  claim if value(a) == value(b) and a.size > b.size {
    is_older(start + a + after_a, start + b + after_b)
  }

  run_is_one_part(a, after_a)
  run_is_one_part(b, after_b)
  shared_start_is_ignored(start, a + after_a, b + after_b)
}

// Any release is newer than itself followed by "-rc", a digit and anything else. This is SPEC.md's
// own case of the next lemma. It uses none of that one's conditions, so it would fail if a slip in
// them left the lemma true of too few releases.
pub proof fn candidate_is_older_than_final(final: [u8], number: [u8]) {
  require starts_with_digit(number)
  claim is_older(final + ['-', 'r', 'c'] + number, final)

  candidate_is_older_than_unmarked(final, ['-', 'r', 'c'], number, [])
}

// A candidate is older than any release that's the same up to its mark, and has no mark there. So
// 6.1.0-rc3-amd64 is older than 6.1.0-amd64, as 6.1~RC3 is than 6.1.
pub proof fn candidate_is_older_than_unmarked(start: [u8], mark: [u8], after: [u8], rest: [u8]) {
  require is_mark_between(start, mark, after)
  require begins_new_part(start, rest), not starts_with_mark(rest)
  claim is_older(start + mark + after, start + rest)

  mark_is_one_part(mark, after)
  shared_start_is_ignored(start, mark + after, rest)
}

// A release's candidates go by their numbers, however each one spells its mark.
pub proof fn candidates_go_by_number(start: [u8], mark_a: [u8], a: [u8], mark_b: [u8], b: [u8]) {
  require is_mark_between(start, mark_a, a), is_mark_between(start, mark_b, b)
  require a.size > 0, is_digits(a), b.size > 0, is_digits(b)
  claim if value(a) < value(b) { is_older(start + mark_a + a, start + mark_b + b) }

  mark_is_one_part(mark_a, a)
  mark_is_one_part(mark_b, b)
  run_is_one_part(a, [])
  run_is_one_part(b, [])
  shared_start_is_ignored(start, mark_a + a, mark_b + b)
}

// Nothing else is taken for a candidate, so 6.1-rcu and 6.1-generic are newer than 6.1.
pub proof fn other_suffix_is_newer(start: [u8], suffix: [u8]) {
  require suffix.size > 0, begins_new_part(start, suffix), not starts_with_mark(suffix)
  claim is_older(start, start + suffix)

  shared_start_is_ignored(start, [], suffix)
}

// A release is a candidate exactly when it has the whole word "rc" somewhere, in either case.
pub proof fn candidates_have_the_word_rc(text: [u8]) {
  claim has_mark(text) == any at in 0..text.size { is_word_rc(text, at) }
  decreases text.size

  if text.size > 0 { candidates_have_the_word_rc(tail(text)) }
}

spec fn is_word_rc(text: [u8], at: Int) -> Bool {
  0 <= at <= text.size
    and not ends_in_letter(text[..at])
    and starts_with_mark_of_size(text[at..], 2)
}

// These are README.md's spellings. They're kept apart from the model's, so that each checks the
// other.
spec fn is_mark(text: [u8]) -> Bool {
  text is ['r' | 'R', 'c' | 'C'] or text is ['-' | '.' | '_' | '~', 'r' | 'R', 'c' | 'C']
}

// True if `mark` is a whole word there, along with any separator before it.
spec fn is_mark_between(start: [u8], mark: [u8], after: [u8]) -> Bool {
  is_mark(mark)
    and not starts_with_letter(after)
    and (mark.size == 3 or not (ends_in_letter(start) or ends_in_separator(start)))
}

spec fn starts_with_mark(text: [u8]) -> Bool {
  starts_with_mark_of_size(text, 2) or starts_with_mark_of_size(text, 3)
}

spec fn starts_with_mark_of_size(text: [u8], size: Int) -> Bool {
  0 <= size <= text.size and is_mark(text[..size]) and not starts_with_letter(text[size..])
}

spec fn starts_with_digit(text: [u8]) -> Bool { text.size > 0 and '0' <= text[0] <= '9' }
spec fn ends_in_digit(text: [u8]) -> Bool { text.size > 0 and '0' <= text[text.size - 1] <= '9' }

spec fn starts_with_letter(text: [u8]) -> Bool {
  text.size > 0 and text[0] is 'a'..='z' | 'A'..='Z'
}

spec fn ends_in_letter(text: [u8]) -> Bool {
  text.size > 0 and text[text.size - 1] is 'a'..='z' | 'A'..='Z'
}

spec fn ends_in_separator(text: [u8]) -> Bool {
  text.size > 0 and text[text.size - 1] is '-' | '.' | '_' | '~'
}

// True if `rest` doesn't extend a number or a word that `start` ends in, or complete a mark.
spec fn begins_new_part(start: [u8], rest: [u8]) -> Bool {
  not (ends_in_digit(start) and starts_with_digit(rest))
    and not (ends_in_letter(start) and starts_with_letter(rest))
    and not (ends_in_separator(start) and starts_with_mark_of_size(rest, 2))
}

proof fn mark_is_one_part(mark: [u8], after: [u8]) {
  require is_mark(mark), not starts_with_letter(after)
  claim head_kind(mark + after) == :candidate and tail(mark + after) == after
}

proof fn run_is_one_part(run: [u8], rest: [u8]) {
  require run.size > 0, is_digits(run), not starts_with_digit(rest)
  claim head_kind(run + rest) == :number and head(run + rest) == run
}

proof fn shared_start_is_ignored(start: [u8], a: [u8], b: [u8]) {
  require begins_new_part(start, a), begins_new_part(start, b)
  claim has_older_parts(start + a, start + b) == has_older_parts(a, b)
  decreases start.size

  if start.size > 0 {
    head_is_kept(start, a)
    head_is_kept(start, b)
    shared_start_is_ignored(tail(start), a, b)
  }
}

proof fn head_is_kept(start: [u8], rest: [u8]) {
  require start.size > 0, begins_new_part(start, rest)
  claim head_kind(start + rest) == head_kind(start)
  claim head(start + rest) == head(start) and tail(start + rest) == tail(start) + rest
}
