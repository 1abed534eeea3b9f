// An axis's version file, which has one version on each line. A # begins a comment.

import ./problems { Problem }
import ./version { is_version }

// Returns the versions in the order that the file has them.
pub fn parse(path: Str, text: Str) -> List<Text> fails Problem {
  var versions = List<Text>(), first_lines = Map<Str, Int>()
  for at, line in text.lines() {
    entry = entry_on(line)
    if entry.is_empty() { continue }
    if not is_version(entry) {
      fail Problem { path, line: at + 1, reason: :invalid_version(entry) }
    }

    // A repeat is likely to be a typo for another version, which would then go untested.
    if first_lines.get(entry) is some(first_line) {
      fail Problem { path, line: at + 1, reason: :repeated_version(entry, first_line) }
    }

    first_lines[entry] = at + 1
    versions.push(entry)
  }

  versions
}

fn entry_on(line: Str) -> Str { line.cut('#').0.trim() }
