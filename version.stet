// What counts as a version, which are pre-releases, and which of two is the newer.

part specs/version, proofs/version

import ./specs/version_order {
  Piece, are_earlier, bare_spec, is_ascending, is_earlier, is_name, is_no_newer, is_older,
  is_pre_release_spec, is_stage_at, pieces_before, pieces_of, runs_of, version_name_spec,
  without_last_zeros, word_piece,
}

// The words for each stage before a release, from the earliest stage to the latest.
const stages: List<List<Text>> = [
  ["dev"],
  ["snapshot", "nightly", "canary"],
  ["ea"],
  ["alpha", "a"],
  ["beta", "b"],
  ["milestone", "m"],
  ["preview", "pre"],
  ["rc", "cr"],
]

// Versions are ordered by these fields, from first to last. A name such as "nightly" comes after
// every numbered version, and the spelling settles a tie, such as that of 3.9 and 3.09.
pub type OrderKey { is_name: Bool, parts: List<Part>, spelling: Text }
OrderKey is Ordered

// A run of digits or of letters, or the + before a build. A number's weight is its count of digits,
// so that numbers of any size are compared by value. A pre-release word's weight is its stage.
type Part { rank: Int, weight: Int = 0, text: Text = "" }
Part is Ordered

// The cases are in the order that gives 3.13rc1 < 3.13 < 3.13+5 < 3.13t < 3.13.1.
type Rank = pre_release | end | build | word | number

const zero = Part { rank: Int(Rank.number) }

// Anything else on a line, such as a range, a quote or a second version, would end up in the matrix
// as a version that doesn't exist.
pub fn is_version(text: Str) -> Bool {
  claim result == is_version_spec(text)

  not text.is_empty()
    and is_alphanumeric(text[0])
    and is_alphanumeric(text[text.size - 1])
    and text.bytes.all(byte => is_alphanumeric(byte) or byte is '.' | '-' | '_' | '+')
}

fn is_alphanumeric(byte: u8) -> Bool { byte.is_digit() or byte.is_letter() }

// A guess from the spelling. Unlike in the order, a stage's word counts at the start too.
pub fn is_pre_release(version: Str) -> Bool {
  claim result == is_pre_release_spec(version)

  // A release that's written with numbers alone is never taken for one.
  claim if result { version.bytes.any(byte => byte.is_letter()) }

  runs = split_into_runs(bare(version))
  prove runs == runs_of(version)

  for at, run in runs {
    invariant every earlier in 0..at {
      not runs[earlier].has('+') and not is_stage_at(runs_of(version), earlier)
    }

    if run.has('+') { return false }
    if stage_of(run, is_numbered_at(runs, at)) is not none { return true }
  }

  false
}

// Returns the first word in lowercase, such as pypy for PyPy3.10, or nothing if it's numbered.
pub fn version_name(version: Str) -> List<u8> {
  claim result == version_name_spec(version)

  if begins_with_number(version) { return [] }
  split_into_runs(bare(version)).first() else []
}

pub fn in_version_order(versions: [Text]) -> List<Text> {
  claim is_permutation(result, versions)
  claim is_ascending(result)

  sorted = sorted_by_key(versions)
  prove every later in 0..sorted.size {
    every earlier in 0..later { is_no_newer(sorted[earlier], sorted[later]) }
  } by {
    keys_compare(
      order_key(sorted[earlier]),
      order_key(sorted[later]),
      sorted[earlier],
      sorted[later],
    )
  }

  sorted
}

fn sorted_by_key(versions: [Text]) -> List<Text> {
  claim is_permutation(result, versions)
  claim every later in 0..result.size {
    every earlier in 0..later { order_key(result[earlier]) <= order_key(result[later]) }
  }

  versions.sorted_by(version => order_key(version))
}

// The later of two versions in the order has the greater key.
pub fn order_key(version: Str) -> OrderKey {
  claim is_key_of(result, version)

  runs = split_into_runs(bare(version))
  prove runs == runs_of(version)

  var parts = List<Part>()
  for at, run in runs {
    invariant are_parts_of(parts, pieces_before(runs, at))

    if starts_with_digit(run) {
      parts.push(number_part(run.utf8_lossy()))
    } else if run.all(byte => byte.is_letter()) {
      is_numbered = is_numbered_at(runs, at)
      drop_last_zeros(edit parts)
      parts.push(word_part(run.utf8_lossy(), is_first: at == 0, is_numbered: is_numbered))
    } else if run.has('+') {
      drop_last_zeros(edit parts)
      parts.push(Part { rank: Int(Rank.build) })
    }
  }

  drop_last_zeros(edit parts)
  parts.push(Part { rank: Int(Rank.end) })
  OrderKey { is_name: not begins_with_number(version), parts, spelling: version }
}

// 3.14.0 and 3.14 are one release, so a suffix has to be at the same place in both of their keys.
fn drop_last_zeros(edit parts: List<Part>) {
  claim every pieces: List<Piece> {
    if are_parts_of(old parts, pieces) { are_parts_of(parts, without_last_zeros(pieces)) }
  } by {
    last_zeros_match(old parts, pieces, parts.size)
  }

  while parts.last() == zero { _ = parts.pop() }
}

// Returns the version in lowercase, and without a v before its first number.
fn bare(version: Str) -> Text {
  claim result == bare_spec(version)

  without_leading_v(version).lower_ascii()
}

// Whether the version begins with a number, and not with a name.
fn begins_with_number(version: Str) -> Bool {
  claim result != is_name(version)

  starts_with_digit(without_leading_v(version))
}

fn without_leading_v(version: Str) -> Str {
  if version.get(0) is some('v' | 'V') and starts_with_digit(version.bytes[1..]) {
    version[1..]
  } else {
    version
  }
}

fn split_into_runs(version: Str) -> List<[u8]> {
  version.bytes.chunks_by(byte => (byte.is_digit(), byte.is_letter()))
}

// Whether the word at this place has a number of its own, as in 3.14.0a1 or 1.0-b.2.
fn is_numbered_at(runs: [[u8]], at: Size) -> Bool {
  is_number_at(runs, at + 1)
    or (not is_number_at(runs, at - 1) and is_number_at(runs, at + 2) and runs[at + 1] == ".")
}

fn is_number_at(runs: [[u8]], at: Int) -> Bool {
  runs.get(at) is some(run) and starts_with_digit(run)
}

fn starts_with_digit(text: [u8]) -> Bool { text.first() is some(byte) and byte.is_digit() }

fn number_part(digits: Str) -> Part {
  claim if are_digits(digits) { is_part_of(result, :number(value_of_digits(digits, 10))) }

  proof leading_zeros_add_nothing(digits, digits.skip(0, "0"))
  significant = digits[digits.skip(0, "0")..]
  Part { rank: Int(Rank.number), weight: significant.size, text: significant }
}

// A word that begins a version is a name, as Dart's beta and dev are.
fn word_part(word: Str, is_first: Bool, is_numbered: Bool) -> Part {
  claim is_part_of(result, word_piece(word, is_first, is_numbered))

  if not is_first and stage_of(word, is_numbered) is some(stage) {
    Part { rank: Int(Rank.pre_release), weight: stage }
  } else {
    Part { rank: Int(Rank.word), text: word }
  }
}

// A lone letter only marks a pre-release if it's numbered. OpenSSL's 1.1.1a comes after 1.1.1, and
// so does a package of it such as 1.1.1a-2.
fn stage_of(word: [u8], is_numbered: Bool) -> Int? {
  claim match word_piece(word, false, is_numbered) {
    :pre_release(stage) => result == stage
    else => result is none
  }

  if word.size == 1 and not is_numbered { return none }
  stages.find_where(words => words.any(known => known.bytes == word))
}
