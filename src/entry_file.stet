// Reads a boot entry file. Each line is a key, then spaces or tabs, then a value:
//
//     title   Debian
//     release 6.1.0-rc3
//     kernel  /vmlinuz-6.1.0-rc3
//     options root=/dev/sda1 quiet
part proofs/entry_file_model

// `kernel` is none only in an entry that was stored before files had to give one.
pub data Description { title: Text?, release: Text, kernel: Text?, options: Text? }

// Why a file is refused. Lines count from 1, including blank lines and comments.
pub type Refusal =
  | not_text(line: Int)
  | bad_key(line: Int)
  | repeated_key(key: Text, line: Int, first_line: Int)
  | empty_release(line: Int)
  | bad_release(line: Int)
  | no_release
  | empty_kernel(line: Int)
  | no_kernel

data Setting { line: Int, key: Text, value: Text }

const blanks = ascii_set(" \t")
const key_letters = ascii_set_where(c => c is 'a'..='z' | '0'..='9' | '-' | '_')
const release_letters = ascii_set_where(c => c is '!'..='~' and c != '#')

pub fn parse(content: [u8]) -> Description {
  claim succeeds == is_acceptable(lines_in(content))
  claim if succeeds { says(content, result) }
  claim if fails refusal { is_refused_for(lines_in(content), refusal) }
  claim never panics

  describe(settings_in(content))
}

// True if the file is one that's accepted, and the description is what it says.
pub spec fn says(content: [u8], description: Description) -> Bool {
  claim if result { description.release.bytes is ['0'..='9', ..] }
  claim if result {
    every byte in description.release.bytes { ' ' < byte < 0x7f and byte != '#' }
  }

  claim if result { description.kernel is some(path) and path != "" }

  is_acceptable(lines_in(content)) and is_described_by(lines_in(content), description)
}

fn settings_in(content: [u8]) -> List<Setting> {
  spec lines = lines_in(content)
  claim if succeeds {
    is_readable_through(lines, lines.size) and are_settings_through(result, lines, lines.size)
  }

  claim if fails refusal {
    refusal is :not_text(_) | :bad_key(_) and is_refused_for(lines, refusal)
  }

  var settings = List<Setting>()
  without_mark = content.strip_prefix("\u{feff}") else content
  for index, raw in without_mark.split('\n').list() {
    invariant is_readable_through(lines, index) and are_settings_through(settings, lines, index)

    line = raw.strip_suffix("\r") else raw
    prove line == lines[index]
    if setting_in(line, index + 1) is some(setting) { settings.push(setting) }
  }

  settings
}

// Returns none for a blank line or a comment.
fn setting_in(line: [u8], number: Int) -> Setting? {
  claim succeeds == is_readable(line)
  claim if fails refusal {
    refusal == if is_text(line) { Refusal.bad_key(number) } else { Refusal.not_text(number) }
  }

  claim if succeeds { (result is not none) == has_key(line) }
  claim if succeeds and result is some(setting) {
    setting.line == number
      and setting.key.bytes == key_in(line)
      and setting.value.bytes == value_in(line)
  }

  text = printable(line) else fail Refusal.not_text(number)
  trimmed = text.trim()
  if trimmed.is_empty() or trimmed.starts_with("#") { return none }

  key_size = trimmed.find_in(blanks) else trimmed.size
  if trimmed.skip(0, key_letters) != key_size { fail Refusal.bad_key(number) }
  Setting { line: number, key: trimmed[..key_size], value: trimmed[key_size..].trim() }
}

// Another reader might take a character such as a lone CR, U+0085 or U+2028 for the end of a line,
// and so see a key that this one didn't.
fn printable(line: [u8]) -> Str? {
  claim (result is not none) == is_text(line)
  claim if result is some(text) { text.bytes == line }

  for at, byte in line {
    if (byte < ' ' and byte != '\t') or byte == 0x7f { return none }

    // In UTF-8, the controls from U+0080 to U+009F are 0xc2 and then their own number.
    if 0x80 <= byte <= 0x9f and at > 0 and line[at - 1] == 0xc2 { return none }

    // These are the line separator U+2028 and the paragraph separator U+2029.
    if byte is 0xa8 | 0xa9 and at > 1 and line[at - 2] == 0xe2 and line[at - 1] == 0x80 {
      return none
    }
  }

  line.utf8()
}

fn describe(settings: [Setting]) -> Description {
  claim succeeds
    == (has_no_repeat(settings)
      and any setting in settings { setting.key == "release" and is_release(setting.value) }
      and any setting in settings { setting.key == "kernel" and setting.value != "" })
  claim if succeeds {
    any setting in settings { setting.key == "release" and setting.value == result.release }
  }

  claim if not has_no_repeat(settings) { fails Refusal.repeated_key(_, _, _) }
  claim if fails Refusal.repeated_key(key, line, first_line) {
    any i in 0..settings.size {
      settings[i].key == key
        and settings[i].line == line
        and any j in 0..i { settings[j].key == key and settings[j].line == first_line }
        and has_no_repeat(settings[..i])
    }
  }

  var first_lines = Map<Text, Int>()
  for at, setting in settings {
    invariant has_no_repeat(settings[..at])
    invariant every j in 0..at { first_lines.has(settings[j].key) }
    invariant every key, line in first_lines {
      any j in 0..at { settings[j].key == key and settings[j].line == line }
    }

    if first_lines.get(setting.key) is some(first_line) {
      fail Refusal.repeated_key(setting.key, setting.line, first_line)
    }

    first_lines[setting.key] = setting.line
  }

  release = settings.first_where(setting => setting.key == "release") else fail Refusal.no_release
  if release.value.is_empty() { fail Refusal.empty_release(release.line) }
  if not release.value[0].is_digit()
      or release.value.skip(0, release_letters) != release.value.size {
    fail Refusal.bad_release(release.line)
  }

  kernel = settings.first_where(setting => setting.key == "kernel") else fail Refusal.no_kernel
  if kernel.value.is_empty() { fail Refusal.empty_kernel(kernel.line) }

  Description {
    title: value_of(settings, "title"),
    release: release.value,
    kernel: kernel.value,
    options: value_of(settings, "options"),
  }
}

fn value_of(settings: [Setting], key: Str) -> Text? {
  setting = try settings.first_where(setting => setting.key == key)
  setting.value
}

spec fn has_no_repeat(settings: [Setting]) -> Bool {
  every i in 0..settings.size {
    every j in 0..i { settings[i].key != settings[j].key }
  }
}

// The settings are those of the lines up to `last`, each once and in order.
spec fn are_settings_through(settings: [Setting], lines: [[u8]], last: Int) -> Bool {
  (every setting in settings {
    setting.line <= last
      and gives(lines, setting.line, setting.key)
      and setting.value.bytes == value_in(lines[setting.line - 1])
  })
    and (every i in 0..settings.size {
      every j in 0..i { settings[j].line < settings[i].line }
    })
    and every at in 0..min(last, lines.size) {
      if has_key(lines[at]) {
        any setting in settings { setting.line == at + 1 }
      }
    }
}
