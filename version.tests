test is_version {
  "3"             => true
  "3.14.0-rc.1"   => true
  "v20"           => true
  "1.8.0_392+b08" => true
  "nightly"       => true
  ""              => false
  "3.9,"          => false
  "3.9 3.10"      => false
  ">=3.9"         => false
  "3.9+"          => false
  ".9"            => false
  "3.\u{ff19}.1"  => false
}

test is_pre_release {
  "3.15.0a1"         => true
  "v25.0.0-rc.1"     => true
  "3.15-rc-slim"     => true
  "1.0-b.2"          => true
  "27-ea+5"          => true
  "8u392-b08"        => true
  "pypy3.11-nightly" => true
  "nightly"          => true
  "Beta"             => true
  "a1"               => true
  "3.14.0"           => false
  "stable"           => false
  "m"                => false
  "1.1.1a"           => false
  "1.1.1a-2"         => false
  "1.1.1a.2"         => false
  "1.0-a+1"          => false
  "2.0-devel"        => false
  "2.0-prerelease"   => false
  "vbeta"            => false
  "17-alpine"        => false
  "19.0.0-next.1"    => false
  "21+ea"            => false
  "21+b08"           => false
  "21-+5-rc1"        => false
}

fn name_text(version: Str) -> Text { name_in(version).utf8_lossy() }

test name_text {
  "3.15.0a1"     => ""
  "V20"          => ""
  "PyPy3.10"     => "pypy"
  "ubuntu-20.04" => "ubuntu"
  "sql_server"   => "sql"
  "beta"         => "beta"
  "v"            => "v"
  "v-2"          => "v"
  "vnext"        => "vnext"
}

test "each stage's word marks a pre-release in any case, but only whole and before a build" {
  words = "dev snapshot nightly canary ea alpha beta milestone preview pre rc cr a1 b1 m1"
  before = each("", "2.0", "2.0-", "2.0.", "2.0_", "pypy-")
  after = each("", "2", ".2", "-slim", "+5")
  for word in each(copy words, words.upper_ascii()).words() {
    expect is_pre_release("{before}{word}{after}")
    expect not is_pre_release("{before}x{word}{after}")
    expect not is_pre_release("1+{before}{word}{after}")
  }
}

fn expect_ascending(versions: Str) {
  keys = versions.words().map(version => order_key(version))
  for newer in 0..keys.size {
    for older in 0..newer { expect keys[older] < keys[newer] }
  }
}

test "numbers are compared by value, however long they are" {
  expect_ascending("0 0.1 2.7 3 3.0 3.9 3.9.2 3.9.18 3.10 010 11 2019")
  expect_ascending("1.9 1.99999999999999999999 1.100000000000000000000")
}

test "a pre-release comes before its release" {
  expect_ascending("3.13.9 3.14.0.dev1 3.14.0a2 3.14.0a10 3.14.0b1 3.14.0rc1 3.14.0 3.14.1")
  expect_ascending("2.0-SNAPSHOT 2.0-alpha 2.0-beta.2 2.0-beta.11 2.0-preview.1 2.0-RC1 2.0")
  expect_ascending("24 25-ea 25")
}

test "every pre-release word is at its stage, in any case and after any separator" {
  in_order = each(
    "dev snapshot ea alpha beta milestone preview rc",
    "dev nightly ea a b m pre cr",
    "dev canary ea a beta m preview cr",
  )

  words = each(copy in_order, in_order.upper_ascii()).words().map(word => copy word)
  separator = each("", ".", "-", "_")

  // An earlier stage comes first even if its number is higher.
  pre_releases = words.flat_map(word => ["2.0{separator}{word}1", "2.0{separator}{word}10"])
  expect_ascending("1.9 {pre_releases.join(" ")} 2.0")
}

test "only a lone letter needs a number to mark a pre-release" {
  expect_ascending("2-dev 2-snapshot 2-ea 2-alpha 2-beta 2-pre 2-preview 2-rc 2 2-a 2-b 2-m")

  letter = each("a", "b", "m")
  expect_ascending("2{letter}1 2-{letter}2 2-{letter}.3 2.{letter}.4 2")
  expect_ascending("2 2{letter} 2-{letter}+1 2-{letter}.x 2{letter}-1 2{letter}.2 2-{letter}-3")
}

test "a word that only resembles a pre-release word isn't one" {
  word = each("c", "de", "devel", "e", "mile", "night", "post", "prerelease", "r", "snap")
  expect_ascending("2.0 2.0-{word} 2.0-{word}1 2.0.1")
}

test "any other suffix comes after its release, and before the next" {
  expect_ascending("3.13 3.13t 3.13.1 3.14")
  expect_ascending("1.1.1 1.1.1a 1.1.1b 1.1.1w 3.0")
  expect_ascending("8 8u92 8u392 11")
  expect_ascending("2008 2008R2 2012")
  expect_ascending("17 17.0 17-alpine 17.0-Bookworm 17-slim 17.0.1")
}

test "a pre-release comes before its release, even if just one of them ends in zero" {
  expect_ascending("3.13 3.14.0a1 3.14b1 3.14.0-beta.2 3.14.0rc1 3.14 3.14.1rc1")
  expect_ascending("24 25.0.0-ea 25 25.0.1")
}

test "pre-releases are in order as their own projects write them" {
  expect_ascending(
    each(
      "3.0.0-M1 3.0.0-M3 3.0.0-RC1 3.0.0",
      "6.0.0.Beta3 6.0.0.CR2 6.0.0",
      "1.75.0-nightly 1.75.0-beta.1 1.75.0",
      "15.0.0-canary.9 15.0.0-rc.1 15.0.0",
      "3.14.0-beta.1 3.14.0b2 3.14.0-beta.3",
      "1.0-a.3 1.0-b.2 1.0",
    )
  )
}

test "a build comes right after its release" {
  expect_ascending("21-ea+9 21-ea+35 21 21+9 21+35 21.0.1+12 21.0.2 21.0.2+13 22+36")
  expect_ascending("1.8.0_392-rc1 1.8.0_392 1.8.0_392+b08 1.8.0_402")
}

test "a word in a build doesn't make a pre-release" {
  word = each("dev", "snapshot", "ea", "a", "alpha", "b", "beta", "pre", "preview", "rc")
  expect_ascending("2.0 2.0+{word}1 2.0+{word}10 2.0.1")
}

test "a leading v is ignored" { expect_ascending("v8 9 V10 18 v20") }

test "names come after numbered versions" {
  expect_ascending("3.13 9999 beta nightly pypy3.9 pypy3.10 stable vnext")
}

test "names are in alphabetical order, even those that mark a pre-release after a number" {
  expect_ascending("a1 alpha beta Canary DEV ea latest nightly pre preview rc snapshot stable")
  expect_ascending("pypy3.10 pypy3.11-dev pypy3.11 stable")
}

test "dotted numbers are in the order of their lists" (a: List<u16>, b: List<u16>) {
  if a.is_empty() or b.is_empty() { return }
  expect (order_key(dotted(a)) < order_key(dotted(b))) == (a < b)
}

fn dotted(numbers: [u16]) -> Text { numbers.map(number => "{number}").join(".") }

test "different spellings never tie" (a: Text, b: Text) {
  expect (order_key(a) == order_key(b)) == (a == b)
  expect_ascending("3-9 3.09 3.9 v3.9")
}
