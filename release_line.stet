// Release lines, and which versions are on them. A line goes by its numbers, such as 3.9, and a row
// of the table writes it as a pattern, such as 3.9.*.

const digits = ascii_set("0123456789")

// Whether the text is a release line as a row writes it.
pub fn is_line_pattern(text: Str) -> Bool {
  claim result == is_line_pattern_spec(text)

  line = line_in_pattern(text) else return false
  lines_of(line).last() == line
}

// Returns 3.9.* for 3.9.
pub fn pattern_of(line: Str) -> Text {
  claim result == pattern_of_spec(line)

  "{line}.*"
}

// Returns 3.9 for 3.9.*, and none for a plain version. It doesn't check the numbers.
pub fn line_in_pattern(text: Str) -> Str? { text.strip_suffix(".*") }

// Returns the lines that the version is on, from the widest to the closest. For v3.9.2-slim,
// they're 3, 3.9 and 3.9.2.
pub fn lines_of(version: Str) -> List<Str> {
  claim every line in result { is_on_line(version, line) }
  claim every line: Text {
    if is_on_line(version, line) { result.has(line) }
  }

  claim every at, line in result { count_of_numbers(line) == at + 1 }

  bare = if version.get(0) is some('v' | 'V') { version[1..] } else { version }

  var lines = List<Str>(), start = 0
  loop {
    invariant start == 0 or (bare[start - 1] == '.' and is_line(bare.bytes[..start - 1]))
    invariant bare.bytes[..start].count(byte => byte == '.') == lines.size
    invariant every line: Text {
      if is_on_line(version, line) and line.size < start { lines.has(line) }
    }

    end = bare.skip(start, digits)
    if end == start { return lines }
    prove is_line(bare.bytes[..end]) and is_on_line(version, bare[..end])
    prove bare.bytes[start..end].count(byte => byte == '.') == 0

    lines.push(bare[..end])
    if bare.get(end) != '.' { return lines }
    start = end + 1
  }
}

// The same rules, for claims.

pub spec fn is_line_pattern_spec(text: [u8]) -> Bool {
  line_in_pattern_spec(text) is some(line) and is_line(line)
}

pub spec fn pattern_of_spec(line: [u8]) -> [u8] { line + ".*" }

pub spec fn line_in_pattern_spec(text: [u8]) -> [u8]? { text.strip_suffix(".*") }

// One or more numbers that are joined by single dots.
spec fn is_line(text: [u8]) -> Bool {
  text.size > 0 and every at, byte in text {
    byte is '0'..='9' or (byte == '.' and 0 < at < text.size - 1 and text[at - 1] != '.')
  }
}

// After any v, the version begins with the line's numbers, and the last of them ends there too.
pub spec fn is_on_line(version: [u8], line: [u8]) -> Bool {
  start = Int(version.size > 0 and version[0] is 'v' | 'V')
  end = start + line.size
  is_line(line)
    and end <= version.size
    and version[start..end] == line
    and (end == version.size or version[end] is not '0'..='9')
}

pub spec fn count_of_numbers(line: [u8]) -> Int { line.count(byte => byte == '.') + 1 }
