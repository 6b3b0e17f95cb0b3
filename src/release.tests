// Checks every pair, in both directions.
fn expect_oldest_first(releases: [Str]) {
  for i, a in releases {
    expect compare(a, a) == :same
    for b in releases[i + 1..] {
      expect (a, compare(a, b), b) == (a, :older, b)
      expect (b, compare(b, a), a) == (b, :newer, a)
    }
  }
}

test "runs of digits compare as numbers" {
  expect_oldest_first(["", "2.6.39", "5.9", "5.9.2", "5.9.16", "5.10", "5.100", "6.0", "10.0"])
}

test "a release candidate comes before its final release, and after the one before" {
  expect_oldest_first([
    "6.0.19", "6.1-rc", "6.1-rc3", "6.1-rc3-amd64", "6.1-rc10", "6.1", "6.1-amd64", "6.1.1-rc1",
    "6.1.1",
  ])
}

test "each spelling of a candidate's mark counts the same" {
  marks = ["-rc", "~rc", ".rc", "_rc", "rc", "-RC"]
  (one, another) = (marks[each(0..6)], marks[each(0..6)])
  expect_oldest_first(["6.0", "6.1{one}2", "6.1{another}3", "6.1"])
  expect (compare("6.1{one}2", "6.1{another}2") == :same) == (one == another)
}

test "a longer word with rc in it isn't a candidate's mark" {
  expect_oldest_first(["6.1", "6.1-arc", "6.1-rcu1", "6.1-src1"])
}

test "a release is a candidate if it has a mark anywhere" {
  for release in ["6.10-rc1", "6.10~RC2", "6.10.0-rc3-amd64", "6.1rc", "6.1.0-0.rc3.fc38", "6+Rc"] {
    expect is_candidate(release)
  }

  for release in ["", "6.10", "6.9.12-rcu", "6.1-arc", "6.1-src1", "6.1-r-c", "6.1-rcrc"] {
    expect not is_candidate(release)
  }
}

test "distributions' releases are in the order that they came out" {
  expect_oldest_first(["5.14.0-70.el9", "5.14.0-70.13.1.el9_0", "5.14.0-162.6.1.el9_1"])
  expect_oldest_first(["6.1.0-060100rc3-generic", "6.1.0-060100-generic", "6.1.1-060101-generic"])
  expect_oldest_first(["6.1.0-rc3-amd64", "6.1.0-9-amd64", "6.1.0-10-amd64"])
  expect_oldest_first(["6.1.0-0.rc3.28.fc38", "6.1.0-0.rc8.58.fc38", "6.1.0-65.fc38"])
  expect_oldest_first(["6.1", "6.1+", "6.1_custom", "6.1a", "6.1.1"])
}

test "of two equal numbers, the one with more leading zeros is older" {
  expect_oldest_first(["5.000", "5.00", "5.0", "5.001", "5.01", "5.01.9", "5.1", "5.1.2", "5.02"])
}

test "a run of digits can have any length" {
  nines = "9".repeat(5_000)
  expect_oldest_first([
    "9223372036854775807",
    "9223372036854775808",
    "18446744073709551616",
    "{nines}8",
    "0{nines}9",
    "{nines}9",
    "1{"0".repeat(5_001)}",
  ])
}

// A plain model of the usual releases, which uses real numbers.
data Kernel { major: u8, minor: u8, patch: u8?, candidate: u8? }

fn Kernel.text(self) -> Text {
  var text = "{@major % 3}.{@minor % 12}"
  if @patch is some(patch) { text.add(".{patch % 12}") }
  if @candidate is some(candidate) { text.add("-rc{candidate}") }
  text
}

fn Kernel.age(self) -> (u8, u8, Int, Int) {
  (
    @major % 3,
    @minor % 12,
    @patch.map(n => Int(n % 12)) else -1,
    @candidate.map(n => Int(n)) else 256,
  )
}

test "the usual releases are ordered as their numbers are" (kernels: List<Kernel>) {
  for a in kernels {
    for b in kernels {
      expect (compare(a.text(), b.text()) == :older) == (a.age() < b.age())
    }
  }
}
