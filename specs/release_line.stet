// How a release line is written, and which versions are on it.

part of release_line

pub spec fn is_line_pattern_spec(text: [u8]) -> Bool {
  line_in_pattern_spec(text) is some(line) and is_line(line)
}

pub spec fn pattern_of_spec(line: [u8]) -> [u8] { line + ".*" }

pub spec fn line_in_pattern_spec(text: [u8]) -> [u8]? { text.strip_suffix(".*") }

// One or more numbers that are joined by single dots.
spec fn is_line(text: [u8]) -> Bool {
  text.size > 0 and every at, byte in text {
    byte is '0'..='9' or (byte == '.' and 0 < at < text.size - 1 and text[at - 1] != '.')
  }
}

// After any v, the version begins with the line's numbers, and the last of them ends there too.
pub spec fn is_on_line(version: [u8], line: [u8]) -> Bool {
  start = Int(version.size > 0 and version[0] is 'v' | 'V')
  end = start + line.size
  is_line(line)
    and end <= version.size
    and version[start..end] == line
    and (end == version.size or version[end] is not '0'..='9')
}

pub spec fn count_of_numbers(line: [u8]) -> Int { line.count(byte => byte == '.') + 1 }
