// Which row dates a version.

part of dates

// What was found is just what the closest row says. If no row covers the version, it has no date.
spec fn is_from_closest_row(found: EndOfLife?, table: Table, axis: Str, version: Str) -> Bool {
  (found is none or any written: Text { is_closest(table, axis, written, version) })
    and every written: Text {
      if is_closest(table, axis, written, version) {
        match found {
          none => table.date_in_row(axis, written) == DateCell.unannounced
          some(end) => table.date_in_row(axis, written) == DateCell.on(end.date)
            and if end.release_line is some(release_line) {
              written == pattern_of_spec(release_line)
            } else {
              written == version
            }
        }
      }
    }
}

// If a release line is named, the version is on it, and its row has this date.
pub spec fn is_true_of_release_line(
  table: Table,
  axis: Str,
  version: Str,
  release_line: Text?,
  date: time.Date,
) -> Bool {
  numbers = release_line else return true
  is_on_line(version, numbers) and any written: Text {
    written == pattern_of_spec(numbers) and table.date_in_row(axis, written) == DateCell.on(date)
  }
}

spec fn is_closest(table: Table, axis: Str, written: Str, version: Str) -> Bool {
  table.date_in_row(axis, written) is not none and covers(written, version) and every other: Text {
    if table.date_in_row(axis, other) is not none and covers(other, version) {
      not is_closer(other, written, version)
    }
  }
}

spec fn covers(written: [u8], version: [u8]) -> Bool {
  written == version
    or (line_in_pattern_spec(written) is some(release_line) and is_on_line(version, release_line))
}

spec fn is_closer(a: [u8], b: [u8], version: [u8]) -> Bool {
  b != version and (a == version or count_of_numbers(a) > count_of_numbers(b))
}
