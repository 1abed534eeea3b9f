test is_version {
  "3"             => true
  "3.14.0-rc.1"   => true
  "v20"           => true
  "1.8.0_392+b08" => true
  "nightly"       => true
  ""              => false
  "3.9,"          => false
  "3.9 3.10"      => false
  ">=3.9"         => false
  "3.9+"          => false
  ".9"            => false
  "3.\u{ff19}.1"  => false
}

test is_pre_release {
  "3.15.0a1"         => true
  "v25.0.0-rc.1"     => true
  "3.15-rc-slim"     => true
  "1.0-b.2"          => true
  "27-ea+5"          => true
  "8u392-b08"        => true
  "pypy3.11-nightly" => true
  "nightly"          => true
  "Beta"             => true
  "a1"               => true
  "3.14.0"           => false
  "stable"           => false
  "m"                => false
  "1.1.1a"           => false
  "1.1.1a-2"         => false
  "1.1.1a.2"         => false
  "1.0-a+1"          => false
  "2.0-devel"        => false
  "2.0-prerelease"   => false
  "vbeta"            => false
  "17-alpine"        => false
  "19.0.0-next.1"    => false
  "21+ea"            => false
  "21+b08"           => false
  "21-+5-rc1"        => false
}

fn name_text(version: Str) -> Text { version_name(version).utf8_lossy() }

test name_text {
  "3.15.0a1"     => ""
  "V20"          => ""
  "PyPy3.10"     => "pypy"
  "ubuntu-20.04" => "ubuntu"
  "sql_server"   => "sql"
  "beta"         => "beta"
  "v"            => "v"
  "v-2"          => "v"
  "vnext"        => "vnext"
}

test "each stage's word marks a pre-release in any case, but only whole and before a build" {
  words = "dev snapshot nightly canary ea alpha beta milestone preview pre rc cr a1 b1 m1"
  before = each("", "2.0", "2.0-", "2.0.", "2.0_", "pypy-")
  after = each("", "2", ".2", "-slim", "+5")
  for word in each(copy words, words.upper_ascii()).words() {
    expect is_pre_release("{before}{word}{after}")
    expect not is_pre_release("{before}x{word}{after}")
    expect not is_pre_release("1+{before}{word}{after}")
  }
}

test "dotted numbers are in the order of their lists" (a: List<u16>, b: List<u16>) {
  if a.is_empty() or b.is_empty() { return }
  expect (order_key(dotted(a)) < order_key(dotted(b))) == (a < b)
}

fn dotted(numbers: [u16]) -> Text { numbers.map(number => "{number}").join(".") }

test "different spellings never tie" (a: Text, b: Text) {
  expect (order_key(a) == order_key(b)) == (a == b)
}
