// Release lines, and which versions are on them. A line goes by its numbers, such as 3.9, and a row
// of the table writes it as a pattern, such as 3.9.*.

part specs/release_line

const digits = ascii_set("0123456789")

// Whether the text is a release line as a row writes it.
pub fn is_line_pattern(text: Str) -> Bool {
  claim result == is_line_pattern_spec(text)

  line = line_in_pattern(text) else return false
  lines_of(line).last() == line
}

// Returns 3.9.* for 3.9.
pub fn pattern_of(line: Str) -> Text {
  claim result == pattern_of_spec(line)

  "{line}.*"
}

// Returns 3.9 for 3.9.*, and none for a plain version. It doesn't check the numbers.
pub fn line_in_pattern(text: Str) -> Str? { text.strip_suffix(".*") }

// Returns the lines that the version is on, from the widest to the closest. For v3.9.2-slim,
// they're 3, 3.9 and 3.9.2.
pub fn lines_of(version: Str) -> List<Str> {
  claim every line in result { is_on_line(version, line) }
  claim every line: Text {
    if is_on_line(version, line) { result.has(line) }
  }

  claim every at, line in result { count_of_numbers(line) == at + 1 }

  bare = if version.get(0) is some('v' | 'V') { version[1..] } else { version }

  var lines = List<Str>(), start = 0
  loop {
    invariant start == 0 or (bare[start - 1] == '.' and is_line(bare.bytes[..start - 1]))
    invariant bare.bytes[..start].count(byte => byte == '.') == lines.size
    invariant every line: Text {
      if is_on_line(version, line) and line.size < start { lines.has(line) }
    }

    end = bare.skip(start, digits)
    if end == start { return lines }
    prove is_line(bare.bytes[..end]) and is_on_line(version, bare[..end])
    prove bare.bytes[start..end].count(byte => byte == '.') == 0

    lines.push(bare[..end])
    if bare.get(end) != '.' { return lines }
    start = end + 1
  }
}
