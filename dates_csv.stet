// Reads and checks end-of-life.csv, which has the columns axis, version and end_of_life.

part specs/dates_csv, proofs/dates_csv

import csv
import system
import time
import ./dates { DateCell, Entry, Table }
import ./layout { is_axis_name, is_axis_name_spec, table_path }
import ./problems { Problem, Reason }
import ./release_line { is_line_pattern, is_line_pattern_spec }
import ./version { is_version, is_version_spec }

const columns: List<Text> = ["axis", "version", "end_of_life"]

// Every row is checked, so a mistake is found whichever axes a caller asks for.
pub fn parse(text: Str) -> Table fails Problem {
  claim succeeds == is_well_formed(text)
  claim if succeeds { has_dates_of(result, text) }
  claim if fails problem { is_in_table(problem) }

  // No row is overruled by another, wherever it stands in the file.
  claim if succeeds {
    header = header_in(text)
    every row in rows_in(text) {
      date_in_rows(
        header,
        rows_in(text),
        cell_spec(header, row, "axis"),
        cell_spec(header, row, "version"),
      ) == parse_date_cell_spec(cell_spec(header, row, "end_of_life"))
    }
  } by {
    every_row_counts(header_in(text), rows_in(text), rows_in(text).size)
  }

  spec rows = rows_in(text)
  spec var done = 0

  // csv.named_reader would judge the names and a row's width before their spaces are trimmed.
  var reader = csv.reader(text, ',')
  header: List<Text> = if next_row(edit reader) {
    reader.row.map(name => copy name.trim())
  } else {
    []
  }

  prove header == header_in(text)
  check_header(reader.line, header)

  var table = Table.new()
  while next_row(edit reader) {
    invariant is_ready(reader)
      and 0 <= done <= rows.size
      and filled_rows(reader.remaining()) == rows[done..]
    invariant is_one_line_csv(reader.remaining()) == is_one_line_csv(csv.without_bom(text, true))
    invariant every at in 0..done { is_good_row(header, rows, at) }
    invariant every axis: Text {
      every version: Text {
        table.date_in_row(axis, version) == date_in_rows(header, rows[..done], axis, version)
      }
    }

    row = reader.row
    spec done += 1
    prove rows[..done][..done - 1] == rows[..done - 1] and rows[..done].last() == trimmed(row)
    if row.size != header.size {
      fail problem_at(reader.line, :invalid_csv(:wrong_cell_count))
    }

    add_row(
      edit table,
      reader.line,
      cell(header, row, "axis"),
      cell(header, row, "version"),
      cell(header, row, "end_of_life"),
    )
  }

  table
}

// Moves to the next row that isn't blank, and returns false if there's none.
fn next_row(edit reader: csv.Reader) -> Bool {
  proved require is_ready(reader)

  spec rows = filled_rows((old reader).remaining())

  claim if succeeds { is_ready(reader) and result == (rows.size > 0) }
  claim is_one_line_csv((old reader).remaining())
    == (succeeds and (not result or is_one_line_csv(reader.remaining())))
  claim if succeeds and result {
    trimmed(reader.row) == rows[0] and filled_rows(reader.remaining()) == rows[1..]
  }

  claim if fails problem { is_in_table(problem) }

  loop {
    invariant is_ready(reader) and filled_rows(reader.remaining()) == rows
    invariant is_one_line_csv(reader.remaining()) == is_one_line_csv((old reader).remaining())

    has_row = reader.next() catch error { fail csv_problem(error, row_line_number: reader.line) }
    if not has_row { return false }

    // Two stray quotes make one cell of all that's between them, which would hide the rows there.
    if reader.row.any(cell => cell.has('\n') or cell.has('\r')) {
      fail problem_at(reader.line, :line_break_in_cell)
    }

    if not reader.row.all(cell => cell.is_blank()) { return true }
  }
}

// If the error is below the line where its row begins, a cell's line break came before it.
fn csv_problem(error: csv.ParseError, row_line_number: Int) -> Problem {
  if error.line > row_line_number {
    problem_at(row_line_number, :line_break_in_cell)
  } else {
    problem_at(error.line, :invalid_csv(error.kind))
  }
}

fn check_header(line_number: Int, header: [Text]) {
  claim succeeds == is_good_header(header)
  claim if fails problem { is_in_table(problem) }

  var seen = Set<Str>()
  for at, name in header {
    invariant every other: Text { seen.has(other) == header[..at].has(other) }

    if not name.is_empty() and seen.has(name) {
      fail problem_at(line_number, :invalid_csv(:duplicate_column))
    }

    seen.add(name)
  }

  if columns.first_where(name => not header.has(name)) is some(name) {
    fail problem_at(line_number, :missing_column(name))
  }
}

fn cell(header: [Text], row: [Text], column: Str) -> Str {
  require row.size == header.size
  claim result == cell_spec(header, trimmed(row), column)

  at = header.find_where(name => name == column)
    else panic("the header was checked for each column")
  row[at].trim()
}

fn add_row(edit table: Table, line_number: Int, axis: Str, version: Str, date_text: Str) {
  claim succeeds == is_good_entry(
    axis,
    version,
    parse_date_cell_spec(date_text),
    (old table).date_in_row(axis, version),
  )
  claim if fails problem { is_in_table(problem) }
  claim if succeeds {
    every other_axis: Text {
      every other_version: Text {
        table.date_in_row(other_axis, other_version)
          == if other_axis == axis and other_version == version {
            parse_date_cell_spec(date_text)
          } else {
            (old table).date_in_row(other_axis, other_version)
          }
      }
    }
  }

  if not is_axis_name(axis) { fail problem_at(line_number, :invalid_axis_name(axis)) }
  if not is_version(version) and not is_line_pattern(version) {
    fail problem_at(line_number, :invalid_version(version))
  }

  date = parse_date_cell(date_text) else fail problem_at(line_number, :invalid_date(date_text))

  // If either date won, the order of the rows would decide whether the version is dropped.
  first = table.get_or_add(axis, version, Entry { date, line_number })
  if first.date != date {
    fail problem_at(line_number, :conflicting_date(first.line_number))
  }
}

fn parse_date_cell(text: Str) -> DateCell? {
  if text == "none" { DateCell.unannounced } else { DateCell.on(try time.Date.parse(text)) }
}

fn problem_at(line_number: Int, take reason: Reason) -> Problem {
  Problem { path: table_path, line: line_number, reason }
}
