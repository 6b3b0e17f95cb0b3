// Reads a boot entry file. Each line is a key, then spaces or tabs, then a value:
//
//     title   Debian
//     release 6.1.0-rc3
//     kernel  /vmlinuz-6.1.0-rc3
//     options root=/dev/sda1 quiet

pub data Description { title: Text?, release: Text, kernel: Text?, options: Text? }

// Why a file is refused. Lines count from 1, including blank lines and comments.
pub type Refusal =
  | not_text(line: Int)
  | bad_key(line: Int)
  | repeated_key(key: Text, line: Int, first_line: Int)
  | empty_release(line: Int)
  | no_release

data Setting { line: Int, key: Text, value: Text }

const blanks = ascii_set(" \t")
const key_letters = ascii_set_where(c => c is 'a'..='z' | '0'..='9' | '-' | '_')

pub fn parse(content: [u8]) -> Description { describe(settings_in(content)) }

fn settings_in(content: [u8]) -> List<Setting> {
  var settings = List<Setting>()
  without_mark = content.strip_prefix("\u{feff}") else content
  for index, raw in without_mark.split('\n').list() {
    line = index + 1
    text = printable(raw.strip_suffix("\r") else raw) else fail Refusal.not_text(line)
    trimmed = text.trim()
    if trimmed.is_empty() or trimmed.starts_with("#") { continue }

    key_size = trimmed.find_in(blanks) else trimmed.size
    if trimmed.skip(0, key_letters) != key_size { fail Refusal.bad_key(line) }
    settings.push(Setting { line, key: trimmed[..key_size], value: trimmed[key_size..].trim() })
  }

  settings
}

// Another reader might take a control character, such as a lone CR or U+0085, for the end of a
// line, and so see a key that this one didn't.
fn printable(line: [u8]) -> Str? {
  for at, byte in line {
    if (byte < ' ' and byte != '\t') or byte == 0x7f { return none }

    // In UTF-8, the controls from U+0080 to U+009F are 0xc2 and then their own number.
    if 0x80 <= byte <= 0x9f and at > 0 and line[at - 1] == 0xc2 { return none }
  }

  line.utf8()
}

fn describe(settings: [Setting]) -> Description {
  claim succeeds
    == (has_no_repeat(settings)
      and any setting in settings { setting.key == "release" and setting.value != "" })
  claim if succeeds {
    any setting in settings { setting.key == "release" and setting.value == result.release }
  }

  claim if not has_no_repeat(settings) { fails Refusal.repeated_key(_, _, _) }
  claim if fails Refusal.repeated_key(key, line, first_line) {
    any i in 0..settings.size {
      settings[i].key == key
        and settings[i].line == line
        and any j in 0..i { settings[j].key == key and settings[j].line == first_line }
    }
  }

  var first_lines = Map<Text, Int>()
  for at, setting in settings {
    invariant has_no_repeat(settings[..at])
    invariant every j in 0..at { first_lines.has(settings[j].key) }
    invariant every key, line in first_lines {
      any j in 0..at { settings[j].key == key and settings[j].line == line }
    }

    if first_lines.get(setting.key) is some(first_line) {
      fail Refusal.repeated_key(setting.key, setting.line, first_line)
    }

    first_lines[setting.key] = setting.line
  }

  release = settings.first_where(setting => setting.key == "release") else fail Refusal.no_release
  if release.value.is_empty() { fail Refusal.empty_release(release.line) }
  Description {
    title: value_of(settings, "title"),
    release: release.value,
    kernel: value_of(settings, "kernel"),
    options: value_of(settings, "options"),
  }
}

fn value_of(settings: [Setting], key: Str) -> Text? {
  setting = try settings.first_where(setting => setting.key == key)
  setting.value
}

spec fn has_no_repeat(settings: [Setting]) -> Bool {
  every i in 0..settings.size {
    every j in 0..i { settings[i].key != settings[j].key }
  }
}
