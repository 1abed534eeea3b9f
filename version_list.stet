// An axis's version file, which has one version on each line. A # begins a comment at the start of
// a line, or right after a space or a tab.

import ./problems { Problem }
import ./specs/lists { has_no_repeats }
import ./version { is_version_spec, is_version }

// Returns the versions in the order that the file has them.
pub fn parse(path: Str, text: Str) -> List<Text> fails Problem {
  claim if succeeds { result == versions_in(text) }
  claim if succeeds { has_no_repeats(result) }
  claim if succeeds { result.all(version => is_version_spec(version)) }

  // No version is a piece of something longer, whatever counts as a comment.
  claim if succeeds {
    every version in result {
      any line in text.lines() { is_first_word(version, line) }
    }
  }

  // A list is refused just if a line is at fault, and the first such line is reported.
  claim succeeds == is_well_formed(text)
  claim if fails problem { problem.path == path and is_first_fault(problem, text) }

  var versions = List<Text>(), first_lines = Map<Str, Int>()
  for at, line in text.lines() {
    invariant every seen, line_number in first_lines {
      1 <= line_number <= at and line_entry_spec(text.lines()[line_number - 1]) == seen
    }

    invariant every earlier in 0..at {
      line_entry_spec(text.lines()[earlier]).is_empty()
        or first_lines.has(line_entry_spec(text.lines()[earlier]))
    }

    invariant is_good_up_to(text.lines(), at)

    // An editor shows a lone CR as a line break, so a comment could hide the versions below it.
    if line.trim().has('\r') {
      fail Problem { path, line: at + 1, reason: :lone_carriage_return }
    }

    entry = line_entry(line)
    if entry.is_empty() { continue }
    if not is_version(entry) {
      fail Problem { path, line: at + 1, reason: :invalid_version(entry) }
    }

    // A repeat is likely to be a typo for another version, which would then go untested.
    if first_lines.get(entry) is some(first_line) {
      fail Problem { path, line: at + 1, reason: :repeated_version(entry, first_line) }
    }

    first_lines[entry] = at + 1
    versions.push(entry)
  }

  versions
}

// A # that begins no comment stays in the entry, so that 1.3.1#2 can't pass for 1.3.1.
fn line_entry(line: Str) -> Str {
  claim result == line_entry_spec(line)

  for at, byte in line.bytes {
    invariant every earlier in 0..at { not begins_comment(line, earlier) }

    if byte == '#' and (at == 0 or line[at - 1] is ' ' | '\t') { return line[..at].trim() }
  }

  line.trim()
}

// The format, for claims.
spec fn line_entry_spec(line: Str) -> Str {
  start = range_list(0, line.size).find_where(at => begins_comment(line, at)) else line.size
  line[..start].trim()
}

spec fn begins_comment(line: [u8], at: Int) -> Bool {
  0 <= at < line.size and line[at] == '#' and (at == 0 or line[at - 1] is ' ' | '\t')
}

// The line has only white space before the word, and has white space or nothing right after it.
spec fn is_first_word(word: [u8], line: [u8]) -> Bool {
  any start in 0..=line.size - word.size {
    end = start + word.size
    line[start..end] == word
      and (every at in 0..start { line[at].is_space() })
      and (end == line.size or line[end].is_space())
  }
}

pub spec fn versions_in(text: Str) -> [Str] {
  opaque

  claim every version in result { version.size <= text.size }

  text.lines().map(line => line_entry_spec(line)).filter(entry => not entry.is_empty())
}

pub spec fn is_well_formed(text: Str) -> Bool {
  opaque

  is_good_up_to(text.lines(), text.lines().size)
}

// The problem is on the first line that's at fault, and its reason is true of that line.
pub spec fn is_first_fault(problem: Problem, text: Str) -> Bool {
  opaque

  lines = text.lines()
  line = problem.line else return false
  at = line - 1
  is_bad_line(lines, at) and is_good_up_to(lines, at) and match problem.reason {
    :lone_carriage_return => lines[at].trim().has('\r')
    :invalid_version(entry) => entry == line_entry_spec(lines[at]) and not is_version_spec(entry)
    :repeated_version(entry, first_line) => entry == line_entry_spec(lines[at])
      and 1 <= first_line <= at
      and entry == line_entry_spec(lines[first_line - 1])
    else => false
  }
}

spec fn is_good_up_to(lines: [Str], end: Int) -> Bool {
  every at in 0..end { not is_bad_line(lines, at) }
}

spec fn is_bad_line(lines: [Str], at: Int) -> Bool {
  if not (0 <= at < lines.size) { return false }
  if lines[at].trim().has('\r') { return true }

  entry = line_entry_spec(lines[at])
  is_repeat = any earlier in 0..at { line_entry_spec(lines[earlier]) == entry }
  not entry.is_empty() and (is_repeat or not is_version_spec(entry))
}
