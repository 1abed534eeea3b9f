// An axis's version file, which has one version on each line. A # begins a comment at the start of
// a line, or right after a space or a tab.

part specs/version_list

import ./problems { Problem }
import ./specs/lists { has_no_repeats }
import ./version { is_version, is_version_spec }

// Returns the versions in the order that the file has them.
pub fn parse(path: Str, text: Str) -> List<Text> fails Problem {
  claim if succeeds { result == versions_in(text) }
  claim if succeeds { has_no_repeats(result) }
  claim if succeeds { result.all(version => is_version_spec(version)) }

  // No version is a piece of something longer, whatever counts as a comment.
  claim if succeeds {
    every version in result {
      any line in text.lines() { is_first_word(version, line) }
    }
  }

  // A list is refused just if a line is at fault, and the first such line is reported.
  claim succeeds == is_well_formed(text)
  claim if fails problem { problem.path == path and is_first_fault(problem, text) }

  var versions = List<Text>(), first_lines = Map<Str, Int>()
  for at, line in text.lines() {
    invariant every seen, line_number in first_lines {
      1 <= line_number <= at and line_entry_spec(text.lines()[line_number - 1]) == seen
    }

    invariant every earlier in 0..at {
      line_entry_spec(text.lines()[earlier]).is_empty()
        or first_lines.has(line_entry_spec(text.lines()[earlier]))
    }

    invariant is_good_up_to(text.lines(), at)

    // An editor shows a lone CR as a line break, so a comment could hide the versions below it.
    if line.trim().has('\r') {
      fail Problem { path, line: at + 1, reason: :lone_carriage_return }
    }

    entry = line_entry(line)
    if entry.is_empty() { continue }
    if not is_version(entry) {
      fail Problem { path, line: at + 1, reason: :invalid_version(entry) }
    }

    // A repeat is likely to be a typo for another version, which would then go untested.
    if first_lines.get(entry) is some(first_line) {
      fail Problem { path, line: at + 1, reason: :repeated_version(entry, first_line) }
    }

    first_lines[entry] = at + 1
    versions.push(entry)
  }

  versions
}

// A # that begins no comment stays in the entry, so that 1.3.1#2 can't pass for 1.3.1.
fn line_entry(line: Str) -> Str {
  claim result == line_entry_spec(line)

  for at, byte in line.bytes {
    invariant every earlier in 0..at { not begins_comment(line, earlier) }

    if byte == '#' and (at == 0 or line[at - 1] is ' ' | '\t') { return line[..at].trim() }
  }

  line.trim()
}
