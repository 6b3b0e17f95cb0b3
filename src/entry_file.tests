import unicode

test "each key's value is the rest of its line" {
  file = "title Café  Linux\nrelease 6.1-rc3\nkernel /vmlinuz\noptions root=/dev/sda1 # quiet\n"
  expect parse(file) == Description {
    title: "Café  Linux",
    release: "6.1-rc3",
    kernel: "/vmlinuz",
    options: "root=/dev/sda1 # quiet",
  }
}

test "layout, comments and other keys don't change what's read" {
  file = each(
    "kernel /k\nrelease 6.1",
    "  release \t 6.1\t \r\nkernel /k",
    "\u{feff}release 6.1\nkernel /k\n",
    "# release 5.0\n\n \t\n  # release 5.0\nrelease 6.1\nkernel /k\n",
    "initrd /initrd.img\nrelease-notes none\nrelease 6.1\nkernel /k\ngrub_users\n",
  )
  expect parse(file) == Description { title: none, release: "6.1", kernel: "/k", options: none }
}

test "a file needs a release" {
  expect parse(each("", "title Linux\n", "# release 6.1", "version 6.1")) fails :no_release
  expect parse("title Linux\nrelease \t\r\n") fails :empty_release(2)
}

test "a release starts with a digit" {
  first = Char(u8(each(0x21..0x7f)))
  file = "kernel /k\nrelease {first}6.2"
  if "0123456789".contains("{first}") {
    expect parse(file).release == "{first}6.2"
  } else {
    expect parse(file) fails :bad_release(2)
  }
}

test "after its digit, a release may have any visible ASCII character but #, and no other" {
  allowed = "!\"$%&'()*+,-./:;<=>?@[\\]^_`\{|}~"
  for code in 0x20..0x3100 {
    character = Char.of(u32(code)) else panic("these are all characters")
    file = "kernel /k\nrelease 6{character}2"
    if character is '0'..='9' | 'a'..='z' | 'A'..='Z' or allowed.contains("{character}") {
      expect parse(file).release == "6{character}2"
    } else if code is 0x7f..=0x9f | 0x2028 | 0x2029 {
      expect parse(file) fails :not_text(2)
    } else {
      expect parse(file) fails :bad_release(2)
    }
  }
}

test "a file needs a kernel path" {
  expect parse("release 6.1\n{each("", "linux /k", "# kernel /k", "kernels /k")}") fails :no_kernel
  expect parse("release 6.1\n\nkernel \t\r\n") fails :empty_kernel(3)
}

test "a key that's given twice is refused with both of its lines" {
  key = each("release", "title", "kernel", "options", "initrd")
  expect parse("# comment\n{key} a\r\n\n\t{key}\ta\n{key} b") fails :repeated_key(key, 4, 2)
}

test "a line that isn't a key and a value is refused" {
  line = each("options=quiet splash", "Release 6.2", "title: Linux", "/vmlinuz", "é b")
  expect parse("release 6.1\n{line}") fails :bad_key(2)
}

test "a line that isn't plain text is refused" {
  expect parse("release 6.1\ntitle a\rrelease 6.2") fails :not_text(2)
  expect parse(concat(["\n\nrelease 6", [u8(each(0, 0x1b, 0x7f, 0xff))]])) fails :not_text(3)
}

test "a control character beyond ASCII is refused, and its neighbors aren't" {
  control = each("\u{80}", "\u{85}", "\u{9b}", "\u{9f}")
  expect parse("release 6.1\ntitle a{control}release 6.2") fails :not_text(2)
  expect parse("release 6.1\nkernel /k\ntitle \u{a0}\u{c5}\u{2085}").title == "\u{a0}\u{c5}\u{2085}"
}

// Unicode's own tables say which characters can end a line: the controls and the two separators.
test "of all characters, just those that a reader may take for a line's end are refused" {
  set_time_limit(2m)
  start = each("options a", "# a")
  for code in 0..=0x10ffff {
    character = Char.of(u32(code)) else continue
    if character is '\t' | '\n' { continue }

    file = "release 6.1\nkernel /k\n{start}{character}b"
    if unicode.category(character) is :control | :line_separator | :paragraph_separator {
      expect parse(file) fails :not_text(3)
    } else {
      expect parse(file).release == "6.1"
    }
  }
}

test "a repeated key is named before the release, and the release before the kernel" {
  expect parse("release v6\ntitle a\ntitle b") fails :repeated_key("title", 3, 2)
  expect parse("kernel\nrelease v6") fails :bad_release(2)
  expect parse("release\ntitle x") fails :empty_release(1)
  expect parse("title x") fails :no_release
}

type Key = release | title | kernel | options | initrd

// A line is a comment if it has no key. Each value is its line's number.
test "a file is accepted or refused as a plain model says" (keys: List<Key?>) {
  var file = ""
  for index, key in keys { file.add("{key?.name else "#"} {index + 1}\n") }

  for index, key in keys {
    if key is some(given) and keys[..index].find(key) is some(first) {
      expect parse(file) fails :repeated_key(given.name, index + 1, first + 1)
      return
    }
  }

  match (keys.find(:release), keys.find(:kernel)) {
    (none, _) => expect parse(file) fails :no_release
    (_, none) => expect parse(file) fails :no_kernel
    (some(release_at), some(kernel_at)) => {
      expect parse(file).release == "{release_at + 1}" and parse(file).kernel == "{kernel_at + 1}"
    }
  }
}

test "any bytes are read or refused, with no panic" (content: List<u8>) {
  description = parse(concat(["release 1\nkernel /k\n", content])) catch _ { return }
  expect description.release == "1"
}
