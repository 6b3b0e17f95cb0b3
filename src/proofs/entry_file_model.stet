// What a file says, line by line, as README.md and NOTES.md define it. `parse` is proved to follow
// it, and shares none of its code.
part of entry_file

// Every line can be read, no key is given twice, the release is a valid one, and the kernel has a
// value.
spec fn is_acceptable(lines: [[u8]]) -> Bool {
  is_well_formed(lines) and has_release(lines) and has_kernel(lines)
}

spec fn has_release(lines: [[u8]]) -> Bool {
  any number in 1..=lines.size {
    gives(lines, number, "release") and is_release(value_in(lines[number - 1]))
  }
}

spec fn is_release(value: [u8]) -> Bool {
  value is ['0'..='9', ..] and every byte in value { byte is '!'..='~' and byte != '#' }
}

spec fn has_kernel(lines: [[u8]]) -> Bool {
  any number in 1..=lines.size {
    gives(lines, number, "kernel") and value_in(lines[number - 1]).size > 0
  }
}

// Each of the description's fields is the value of the line with that key, or none if no line has
// it.
spec fn is_described_by(lines: [[u8]], description: Description) -> Bool {
  has_value(lines, "title", description.title)
    and has_value(lines, "release", description.release)
    and has_value(lines, "kernel", description.kernel)
    and has_value(lines, "options", description.options)
}

// The lines that a refusal names have the problem that it names, and no other problem comes first.
spec fn is_refused_for(lines: [[u8]], refusal: Refusal) -> Bool {
  match refusal {
    :not_text(number) => is_first_unreadable(lines, number) and not is_text(lines[number - 1])
    :bad_key(number) => is_first_unreadable(lines, number) and is_text(lines[number - 1])
    :repeated_key(key, number, first) => is_readable_through(lines, lines.size)
      and first < number
      and gives(lines, first, key)
      and gives(lines, number, key)
      and has_no_repeat_through(lines, number - 1)
    :empty_release(number) => is_well_formed(lines)
      and gives(lines, number, "release")
      and value_in(lines[number - 1]).size == 0
    :bad_release(number) => is_well_formed(lines)
      and gives(lines, number, "release")
      and value_in(lines[number - 1]).size > 0
      and not is_release(value_in(lines[number - 1]))
    :no_release => is_well_formed(lines) and has_value(lines, "release", none)
    :empty_kernel(number) => is_well_formed(lines)
      and has_release(lines)
      and gives(lines, number, "kernel")
      and value_in(lines[number - 1]).size == 0
    :no_kernel => is_well_formed(lines) and has_release(lines) and has_value(lines, "kernel", none)
  }
}

spec fn is_well_formed(lines: [[u8]]) -> Bool {
  is_readable_through(lines, lines.size) and has_no_repeat_through(lines, lines.size)
}

spec fn is_first_unreadable(lines: [[u8]], number: Int) -> Bool {
  1 <= number <= lines.size
    and is_readable_through(lines, number - 1)
    and not is_readable(lines[number - 1])
}

spec fn is_readable_through(lines: [[u8]], last: Int) -> Bool {
  every at in 0..min(last, lines.size) { is_readable(lines[at]) }
}

spec fn has_no_repeat_through(lines: [[u8]], last: Int) -> Bool {
  every at in 0..min(last, lines.size) {
    every earlier in 0..at {
      if has_key(lines[at]) and has_key(lines[earlier]) {
        key_in(lines[at]) != key_in(lines[earlier])
      }
    }
  }
}

spec fn has_value(lines: [[u8]], key: [u8], value: Text?) -> Bool {
  if value is some(text) {
    any number in 1..=lines.size {
      gives(lines, number, key) and value_in(lines[number - 1]) == text.bytes
    }
  } else {
    every number in 1..=lines.size { not gives(lines, number, key) }
  }
}

// Lines count from 1.
spec fn gives(lines: [[u8]], number: Int, key: [u8]) -> Bool {
  1 <= number <= lines.size and has_key(lines[number - 1]) and key_in(lines[number - 1]) == key
}

// The file is cut at each LF, after any byte order mark. A line leaves out the CR that may end it.
spec fn lines_in(content: [u8]) -> List<[u8]> {
  text = if content is [0xef, 0xbb, 0xbf, ..] { content[3..] } else { content }
  text.parts('\n').map(line => without_return(line))
}

spec fn without_return(line: [u8]) -> [u8] {
  if line.last() == '\r' { line[..line.size - 1] } else { line }
}

spec fn is_readable(line: [u8]) -> Bool {
  is_text(line)
    and (not has_key(line)
      or every byte in key_in(line) { byte is 'a'..='z' | '0'..='9' | '-' | '_' })
}

spec fn is_text(line: [u8]) -> Bool {
  is_utf8(line)
    and every at in 0..line.size { not ends_control(line, at) and not ends_separator(line, at) }
}

// True if a control character other than a tab ends at this byte.
spec fn ends_control(line: [u8], at: Int) -> Bool {
  0 <= at < line.size
    and (line[at] is 0..=8 | 10..=31 | 127
      or (at > 0 and line[at - 1] == 0xc2 and line[at] is 0x80..=0x9f))
}

// True if U+2028 or U+2029 ends at this byte.
spec fn ends_separator(line: [u8], at: Int) -> Bool {
  2 <= at < line.size and line[at - 2..at + 1] is [0xe2, 0x80, 0xa8 | 0xa9]
}

// False of a blank line or a comment.
spec fn has_key(line: [u8]) -> Bool { line.trim().size > 0 and line.trim()[0] != '#' }

spec fn key_in(line: [u8]) -> [u8] { line.trim()[..key_size_in(line.trim())] }
spec fn value_in(line: [u8]) -> [u8] { line.trim()[key_size_in(line.trim())..].trim() }

spec fn key_size_in(trimmed: [u8]) -> Int {
  trimmed.find_where(byte => byte is ' ' | '\t') else trimmed.size
}
