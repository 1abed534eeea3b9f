// The end-of-life table, which is a CSV file with the columns axis, version and end_of_life.

import csv
import time
import ./layout { is_axis_name, table_path }
import ./problems { Problem, Reason }
import ./version { is_version }

const columns: List<Text> = ["axis", "version", "end_of_life"]

// The key is an axis's name and one of its versions.
pub type Table { entries: Map<(Text, Text), Entry> }

type Entry { date: time.Date, line: Int }

pub fn Table.end_of_life(self, axis: Str, version: Str) -> time.Date? {
  @entries.get((axis, version))?.date
}

// Every row is checked, so a mistake is found whichever axes a caller asks for.
pub fn parse(text: Str) -> Table fails Problem {
  read_rows(text) catch csv.ParseError(error) {
    fail problem_at(error.line, :invalid_csv(error.kind))
  }
}

fn read_rows(text: Str) -> Table {
  var reader = csv.named_reader(text, ',')
  reader.rename_columns(name => name.trim())
  if columns.first_where(name => not reader.names.has(name)) is some(name) {
    fail problem_at(reader.line, :missing_column(name))
  }

  var table = Table { entries: Map() }
  while reader.next() {
    if reader.row.all(cell => cell.is_blank()) { continue }
    table.add_row(
      reader.line,
      cell(reader, "axis"),
      cell(reader, "version"),
      cell(reader, "end_of_life"),
    )
  }

  table
}

fn cell(reader: csv.Reader, column: Str) -> Str {
  (reader.get(column) else panic("the header was checked for each column")).trim()
}

fn Table.add_row(edit self, line: Int, axis: Str, version: Str, date_text: Str) {
  if not is_axis_name(axis) { fail problem_at(line, :invalid_axis_name(axis)) }
  if not is_version(version) { fail problem_at(line, :invalid_version(version)) }
  date = time.Date.parse(date_text) else fail problem_at(line, :invalid_date(date_text))

  // If either date won, the order of the rows would decide whether the version is dropped.
  first = @entries.get_or_insert((axis, version), Entry { date, line })
  if first.date != date { fail problem_at(line, :conflicting_date(first.line)) }
}

fn problem_at(line: Int, take reason: Reason) -> Problem {
  Problem { path: table_path, line, reason }
}
