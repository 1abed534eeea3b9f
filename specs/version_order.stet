// The order of versions, their names and which are pre-releases, as README.md and NOTES.md give
// them, for claims. It shares nothing with version.stet's code, so that one slip can't change both.

// 3.10rc1 is number(3), number(10), pre_release(7), number(1) and end.
pub spec type Piece = pre_release(Int) | end | build | word(List<u8>) | number(Int)

pub spec fn is_ascending(versions: [Text]) -> Bool {
  every later in 0..versions.size {
    every earlier in 0..later { is_no_newer(versions[earlier], versions[later]) }
  }
}

pub spec fn is_no_newer(a: [u8], b: [u8]) -> Bool { a == b or is_older(a, b) }

pub spec fn is_older(a: [u8], b: [u8]) -> Bool {
  opaque

  if is_name(a) != is_name(b) {
    is_name(b)
  } else if pieces_of(a) != pieces_of(b) {
    are_earlier(pieces_of(a), pieces_of(b))
  } else {
    a.less(b)
  }
}

// The first pieces that differ decide.
pub spec fn are_earlier(a: [Piece], b: [Piece]) -> Bool {
  if a.is_empty() or b.is_empty() { return not b.is_empty() }
  if a[0] == b[0] { are_earlier(a[1..], b[1..]) } else { is_earlier(a[0], b[0]) }
}

pub spec fn is_earlier(a: Piece, b: Piece) -> Bool {
  match a {
    :pre_release(stage) => if b is :pre_release(other) { stage < other } else { true }
    :end => b is :build | :word(_) | :number(_)
    :build => b is :word(_) | :number(_)
    :word(letters) => if b is :word(other) { letters.less(other) } else { b is :number(_) }
    :number(value) => b is :number(other) and value < other
  }
}

pub spec fn is_name(version: [u8]) -> Bool { not has_digit_at(bare_spec(version), 0) }

// A name is the first word, in lowercase. The numbered versions all have the empty one.
pub spec fn version_name_spec(version: [u8]) -> [u8] {
  opaque

  if is_name(version) { runs_of(version).first() else [] } else { [] }
}

// Before any +, a whole run of letters is a stage's word, even if it's the first.
pub spec fn is_pre_release_spec(version: [u8]) -> Bool {
  opaque

  runs = runs_of(version)
  any at in 0..runs.size {
    is_stage_at(runs, at) and every earlier in 0..at { not runs[earlier].has('+') }
  }
}

pub spec fn is_stage_at(runs: [List<u8>], at: Int) -> Bool {
  0 <= at < runs.size and word_piece(runs[at], false, has_own_number(runs, at)) is :pre_release(_)
}

pub spec fn pieces_of(version: [u8]) -> [Piece] {
  runs = runs_of(version)
  without_last_zeros(pieces_before(runs, runs.size)) + [Piece.end]
}

// The runs of digits, of letters and of anything else.
pub spec fn runs_of(version: [u8]) -> [List<u8>] {
  bare_spec(version).chunks_by(byte => (byte.is_digit(), byte.is_letter()))
}

// The version in lowercase, and without a v before its first number.
pub spec fn bare_spec(version: [u8]) -> [u8] {
  lowercase = version.map(byte => byte.lower_ascii())
  if has_digit_at(lowercase, 1) and lowercase[0] == 'v' { lowercase[1..] } else { lowercase }
}

pub spec fn pieces_before(runs: [List<u8>], end: Int) -> [Piece] {
  decreases end

  if not (0 < end <= runs.size) { return [] }
  earlier = pieces_before(runs, end - 1)
  run = runs[end - 1]
  if has_digit_at(run, 0) { return earlier + [Piece.number(value_of_digits(run, 10))] }
  if run.has('+') { return without_last_zeros(earlier) + [Piece.build] }
  if not (every byte in run { byte.is_letter() }) { return earlier }
  without_last_zeros(earlier) + [word_piece(run, end == 1, has_own_number(runs, end - 1))]
}

// A number comes right after the word, or else after a dot, if none comes right before the word.
spec fn has_own_number(runs: [List<u8>], at: Int) -> Bool {
  if not (0 <= at < runs.size - 1) { return false }
  if runs[at + 1] != "." { return has_digit_at(runs[at + 1], 0) }

  follows_number = at > 0 and has_digit_at(runs[at - 1], 0)
  not follows_number and at + 2 < runs.size and has_digit_at(runs[at + 2], 0)
}

// A zero only counts if another number follows it, so 3.14.0rc1 has the pieces of 3.14rc1.
pub spec fn without_last_zeros(pieces: [Piece]) -> [Piece] {
  if pieces.last() == Piece.number(0) {
    without_last_zeros(pieces[..pieces.size - 1])
  } else {
    pieces
  }
}

pub spec fn word_piece(word: [u8], is_first: Bool, is_numbered: Bool) -> Piece {
  if is_first { return :word(word) }
  match word {
    "dev" => :pre_release(0)
    "snapshot" | "nightly" | "canary" => :pre_release(1)
    "ea" => :pre_release(2)
    "alpha" => :pre_release(3)
    "a" if is_numbered => :pre_release(3)
    "beta" => :pre_release(4)
    "b" if is_numbered => :pre_release(4)
    "milestone" => :pre_release(5)
    "m" if is_numbered => :pre_release(5)
    "pre" | "preview" => :pre_release(6)
    "cr" | "rc" => :pre_release(7)
    else => :word(word)
  }
}

spec fn has_digit_at(text: [u8], at: Size) -> Bool { at < text.size and '0' <= text[at] <= '9' }
