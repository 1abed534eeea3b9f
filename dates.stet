// The dates in the end-of-life table, and which of its rows dates a version. `written` is what a
// row has in its version column, which is a version or a release line's pattern.

part specs/dates

import time
import ./release_line {
  count_of_numbers, is_on_line, line_in_pattern, line_in_pattern_spec, lines_of, pattern_of,
  pattern_of_spec,
}

pub type Table {
  // The key is a row's axis and version as they're written, so 3.9 and 3.9.* are apart.
  entries: Map<(Text, Text), Entry>,

  // The size of each release line that has a row. Those of other sizes aren't looked up, since a
  // version with very many numbers would then take quadratic time.
  release_line_sizes: Set<Int>,
}
  claim every (_, written), _ in @entries {
    if line_in_pattern_spec(written) is some(release_line) {
      @release_line_sizes.has(release_line.size)
    }
  }

// What a row says, and where it is in the file.
pub data Entry { date: DateCell, line_number: Int }

// What a row has in its end_of_life column, where `none` means that no date has been announced.
pub type DateCell = on(time.Date) | unannounced

// A version's date, and the numbers of the release line that gave it, unless its own row did.
pub data EndOfLife { date: time.Date, release_line: Text? }

pub fn Table.new() -> Table { Table { entries: Map(), release_line_sizes: Set() } }

// Adds a row, unless the table already has one for this axis and version. Returns the one that it
// has now.
pub fn Table.get_or_add(edit self, axis: Str, written: Str, entry: Entry) -> Entry {
  claim result.date == ((old self).date_in_row(axis, written) else entry.date)
  claim every other_axis: Text {
    every other_written: Text {
      @date_in_row(other_axis, other_written)
        == if other_axis == axis and other_written == written {
          result.date
        } else {
          (old self).date_in_row(other_axis, other_written)
        }
    }
  }

  if line_in_pattern(written) is some(release_line) { @release_line_sizes.add(release_line.size) }
  @entries.get_or_insert((axis, written), entry)
}

// Goes by the closest row that covers the version, and returns none if the version is undated.
pub fn Table.end_of_life(self, axis: Str, version: Str) -> EndOfLife? {
  claim is_from_closest_row(result, self, axis, version)
  claim if result is some(end) {
    is_true_of_release_line(self, axis, version, end.release_line, end.date)
  }

  if @date_in_row(axis, version) is some(date_cell) {
    prove is_closest(self, axis, version, version)
    return EndOfLife { date: try date_cell.announced(), release_line: none }
  }

  release_lines = lines_of(version)
  for at, release_line in reverse release_lines {
    invariant every written: Text {
      if line_in_pattern_spec(written) is some(closer)
          and is_on_line(version, closer)
          and count_of_numbers(closer) > at {
        @date_in_row(axis, written) is none
      }
    }

    if not @release_line_sizes.has(release_line.size) { continue }

    pattern = pattern_of(release_line)
    if @date_in_row(axis, pattern) is some(date_cell) {
      prove is_closest(self, axis, pattern, version)
      return EndOfLife { date: try date_cell.announced(), release_line }
    }
  }

  none
}

fn DateCell.announced(self) -> time.Date? {
  if self is :on(date) { date } else { none }
}

// Returns none if no row has just this axis and version.
pub fn Table.date_in_row(self, axis: Str, written: Str) -> DateCell? {
  @entries.get((axis, written))?.date
}
