// The format of an axis's version file.

part of version_list

spec fn line_entry_spec(line: Str) -> Str {
  start = range_list(0, line.size).find_where(at => begins_comment(line, at)) else line.size
  line[..start].trim()
}

spec fn begins_comment(line: [u8], at: Int) -> Bool {
  0 <= at < line.size and line[at] == '#' and (at == 0 or line[at - 1] is ' ' | '\t')
}

// The line has only white space before the word, and has white space or nothing right after it.
spec fn is_first_word(word: [u8], line: [u8]) -> Bool {
  any start in 0..=line.size - word.size {
    end = start + word.size
    line[start..end] == word
      and (every at in 0..start { line[at].is_space() })
      and (end == line.size or line[end].is_space())
  }
}

pub spec fn versions_in(text: Str) -> [Str] {
  opaque

  claim every version in result { version.size <= text.size }

  text.lines().map(line => line_entry_spec(line)).filter(entry => not entry.is_empty())
}

pub spec fn is_well_formed(text: Str) -> Bool {
  opaque

  is_good_up_to(text.lines(), text.lines().size)
}

// The problem is on the first line that's at fault, and its reason is true of that line.
pub spec fn is_first_fault(problem: Problem, text: Str) -> Bool {
  opaque

  lines = text.lines()
  line = problem.line else return false
  at = line - 1
  is_bad_line(lines, at) and is_good_up_to(lines, at) and match problem.reason {
    :lone_carriage_return => lines[at].trim().has('\r')
    :invalid_version(entry) => entry == line_entry_spec(lines[at]) and not is_version_spec(entry)
    :repeated_version(entry, first_line) => entry == line_entry_spec(lines[at])
      and 1 <= first_line <= at
      and entry == line_entry_spec(lines[first_line - 1])
    else => false
  }
}

spec fn is_good_up_to(lines: [Str], end: Int) -> Bool {
  every at in 0..end { not is_bad_line(lines, at) }
}

spec fn is_bad_line(lines: [Str], at: Int) -> Bool {
  if not (0 <= at < lines.size) { return false }
  if lines[at].trim().has('\r') { return true }

  entry = line_entry_spec(lines[at])
  is_repeat = any earlier in 0..at { line_entry_spec(lines[earlier]) == entry }
  not entry.is_empty() and (is_repeat or not is_version_spec(entry))
}
