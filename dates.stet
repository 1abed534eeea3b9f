// The end-of-life table, which is a CSV file with the columns axis, version and end_of_life.

import csv
import time
import ./layout { is_axis_name, table_path }
import ./problems { Problem, Reason }
import ./version { is_version }

const columns: List<Text> = ["axis", "version", "end_of_life"]

// The key is an axis's name and one of its versions.
pub type Table { entries: Map<(Text, Text), Entry> }

type Entry { date: time.Date, line: Int }

pub fn Table.end_of_life(self, axis: Str, version: Str) -> time.Date? {
  @entries.get((axis, version))?.date
}

// Every row is checked, so a mistake is found whichever axes a caller asks for.
pub fn parse(text: Str) -> Table fails Problem {
  claim if succeeds { has_dates_of(result, text) }

  read_rows(text) catch csv.ParseError(error) {
    fail problem_at(error.line, :invalid_csv(error.kind))
  }
}

fn read_rows(text: Str) -> Table {
  claim if succeeds { has_dates_of(result, text) }

  var reader = csv.named_reader(text, ',')
  reader.rename_columns(name => name.trim())
  if columns.first_where(name => not reader.names.has(name)) is some(name) {
    fail problem_at(reader.line, :missing_column(name))
  }

  var table = Table { entries: Map() }
  spec header = header_in(text)
  spec rows = rows_in(text)
  spec var done = 0
  prove reader.names.size == header.size
  prove every i in 0..header.size { reader.names[i] == header[i].trim() }
  while reader.next() {
    invariant 0 <= done <= rows.size and csv.table_of(reader.remaining(), ',') == rows[done..]
    invariant every axis: Text {
      every version: Text {
        table.end_of_life(axis, version) == date_in(header, rows[..done], axis, version)
      }
    }

    spec done += 1
    spec row = rows[done - 1]
    prove csv.has_same_cells([reader.row], [row])
    prove reader.row.size == row.size and every i in 0..row.size { reader.row[i] == row[i] }
    prove reader.row.all(cell => cell.is_blank()) == is_blank_row(row)
    prove reader.get("axis") is some(found) and found.trim() == cell_in(header, row, "axis")
    prove reader.get("version") is some(found) and found.trim() == cell_in(header, row, "version")
    prove reader.get("end_of_life") is some(found)
      and found.trim() == cell_in(header, row, "end_of_life")
    prove rows[..done][..done - 1] == rows[..done - 1] and rows[..done].last() == row
    if reader.row.all(cell => cell.is_blank()) { continue }
    table.add_row(
      reader.line,
      cell(reader, "axis"),
      cell(reader, "version"),
      cell(reader, "end_of_life"),
    )
  }

  table
}

fn cell(reader: csv.Reader, column: Str) -> Str {
  (reader.get(column) else panic("the header was checked for each column")).trim()
}

fn Table.add_row(edit self, line: Int, axis: Str, version: Str, date_text: Str) {
  claim if succeeds {
    every other_axis: Text {
      every other_version: Text {
        @end_of_life(other_axis, other_version)
          == if other_axis == axis and other_version == version {
            time.parsed_date(date_text)
          } else {
            (old self).end_of_life(other_axis, other_version)
          }
      }
    }
  }

  if not is_axis_name(axis) { fail problem_at(line, :invalid_axis_name(axis)) }
  if not is_version(version) { fail problem_at(line, :invalid_version(version)) }
  date = time.Date.parse(date_text) else fail problem_at(line, :invalid_date(date_text))

  // If either date won, the order of the rows would decide whether the version is dropped.
  first = @entries.get_or_insert((axis, version), Entry { date, line })
  if first.date != date { fail problem_at(line, :conflicting_date(first.line)) }
}

fn problem_at(line: Int, take reason: Reason) -> Problem {
  Problem { path: table_path, line, reason }
}

// The format, for claims. How a text splits into rows and cells is the csv package's definition.

type Row = List<List<u8>>

spec fn all_rows_in(text: Str) -> [Row] { csv.table_of(csv.without_bom(text, true), ',') }

spec fn header_in(text: Str) -> Row { all_rows_in(text).first() else [] }

spec fn rows_in(text: Str) -> [Row] {
  if all_rows_in(text).is_empty() { [] } else { all_rows_in(text)[1..] }
}

spec fn cell_in(header: Row, row: Row, column: Str) -> [u8] {
  at = header.find_where(name => name.trim() == column) else return []
  if at < row.size { row[at].trim() } else { [] }
}

spec fn is_blank_row(row: Row) -> Bool {
  every cell in row {
    every char in utf8_chars(cell) { is_blank_char(char) }
  }
}

// The date in the last of the rows that has just this axis and version.
spec fn date_in(header: Row, rows: [Row], axis: [u8], version: [u8]) -> time.Date? {
  row = rows.last() else return none
  if not is_blank_row(row)
      and cell_in(header, row, "axis") == axis
      and cell_in(header, row, "version") == version {
    time.parsed_date(cell_in(header, row, "end_of_life"))
  } else {
    date_in(header, rows[..rows.size - 1], axis, version)
  }
}

// Looking up any axis and version gives the date in its row of the text, or none if it has no row.
pub spec fn has_dates_of(table: Table, text: Str) -> Bool {
  every axis: Text {
    every version: Text {
      table.end_of_life(axis, version) == date_in(header_in(text), rows_in(text), axis, version)
    }
  }
}
