// Why order keys compare as specs/version_order.stet says that their versions do.

part of version

spec fn is_key_of(key: OrderKey, version: [u8]) -> Bool {
  opaque

  key.spelling == version
    and key.is_name == is_name(version)
    and are_parts_of(key.parts, pieces_of(version))
}

spec fn are_parts_of(parts: [Part], pieces: [Piece]) -> Bool {
  parts.size == pieces.size and every at in 0..parts.size { is_part_of(parts[at], pieces[at]) }
}

spec fn is_part_of(part: Part, piece: Piece) -> Bool {
  match piece {
    :pre_release(stage) => part.rank == 0 and part.weight == stage and part.text == ""
    :end => part.rank == 1 and part.weight == 0 and part.text == ""
    :build => part.rank == 2 and part.weight == 0 and part.text == ""
    :word(letters) => part.rank == 3 and part.weight == 0 and part.text == letters
    :number(value) => part.rank == 4
      and part.weight == part.text.size
      and is_plain_number(part.text)
      and value_of_digits(part.text, 10) == value
  }
}

spec fn are_digits(text: [u8]) -> Bool {
  every byte in text { '0' <= byte <= '9' }
}

// Digits with no leading zero, so that zero has none at all.
spec fn is_plain_number(text: [u8]) -> Bool {
  are_digits(text) and (text.is_empty() or text[0] != '0')
}

// If the parts from `end` on are the last zeros, then so are the pieces from there on.
proof fn last_zeros_match(parts: [Part], pieces: [Piece], end: Int) {
  require are_parts_of(parts, pieces), 0 <= end <= parts.size
  require parts[..end].last() != zero, every at in end..parts.size { parts[at] == zero }
  decreases parts.size
  claim without_last_zeros(pieces) == pieces[..end]

  if end < parts.size {
    last_zeros_match(parts[..parts.size - 1], pieces[..pieces.size - 1], end)
  } else if pieces.last() is some(:number(_)) {
    numbers_compare("", parts[end - 1].text)
  }
}

proof fn keys_compare(a: OrderKey, b: OrderKey, a_version: [u8], b_version: [u8]) {
  require is_key_of(a, a_version), is_key_of(b, b_version)
  claim (a < b) == is_older(a_version, b_version)
  claim (a <= b) == is_no_newer(a_version, b_version)

  part_lists_compare(a.parts, b.parts, pieces_of(a_version), pieces_of(b_version))
}

proof fn part_lists_compare(a: [Part], b: [Part], a_pieces: [Piece], b_pieces: [Piece]) {
  require are_parts_of(a, a_pieces), are_parts_of(b, b_pieces)
  decreases a.size
  claim (a == b) == (a_pieces == b_pieces)
  claim (a < b) == are_earlier(a_pieces, b_pieces)

  if a.size > 0 and b.size > 0 {
    parts_compare(a[0], b[0], a_pieces[0], b_pieces[0])
    part_lists_compare(a[1..], b[1..], a_pieces[1..], b_pieces[1..])
  }
}

proof fn parts_compare(a: Part, b: Part, a_piece: Piece, b_piece: Piece) {
  require is_part_of(a, a_piece), is_part_of(b, b_piece)
  claim (a == b) == (a_piece == b_piece)
  claim (a < b) == is_earlier(a_piece, b_piece)

  if a_piece is :number(_) and b_piece is :number(_) {
    numbers_compare(a.text, b.text)
    numbers_compare(b.text, a.text)
  }
}

// Of two numbers, the one with fewer digits is less, and otherwise the one that's first as text.
proof fn numbers_compare(a: [u8], b: [u8]) {
  require is_plain_number(a), is_plain_number(b)
  decreases b.size
  claim if a.size < b.size or (a.size == b.size and a.less(b)) {
    value_of_digits(a, 10) < value_of_digits(b, 10)
  }

  if a.size > 0 and b.size > 0 {
    numbers_compare(a[..a.size - 1], b[..b.size - 1])
    if a.size == b.size and a[..a.size - 1] != b[..a.size - 1] { less_before(a, b, a.size - 1) }
  } else if b.size > 1 {
    numbers_compare(a, b[..b.size - 1])
  }
}

proof fn leading_zeros_add_nothing(digits: [u8], zeros: Int) {
  require 0 <= zeros <= digits.size, every at in 0..zeros { digits[at] == '0' }
  decreases digits.size
  claim value_of_digits(digits[zeros..], 10) == value_of_digits(digits, 10)

  if digits.size > 0 {
    leading_zeros_add_nothing(digits[..digits.size - 1], min(zeros, digits.size - 1))
  }
}
