// The end-of-life table, which is a CSV file with the columns axis, version and end_of_life.

import csv
import system
import time
import ./layout { is_axis_name, is_valid_axis_name, table_path }
import ./problems { Problem, Reason }
import ./release_line {
  count_of_numbers, is_line_pattern, is_on_line, is_valid_line_pattern, line_in_pattern,
  line_in_pattern_spec, lines_of, pattern_of, pattern_of_spec,
}
import ./version { is_valid_version, is_version }

const columns: List<Text> = ["axis", "version", "end_of_life"]

pub type Table {
  // The key is a row's axis and version as they're written, so 3.9 and 3.9.* are apart.
  entries: Map<(Text, Text), Entry>,

  // The size of each release line that has a row. Those of other sizes aren't looked up, since a
  // version with very many numbers would then take quadratic time.
  release_line_sizes: Set<Int>,
}
  claim every (_, written), _ in @entries {
    if line_in_pattern_spec(written) is some(release_line) {
      @release_line_sizes.has(release_line.size)
    }
  }

// What a row says, and where it is in the file.
type Entry { date: DateCell, line_number: Int }

// What a row has in its end_of_life column, where `none` means that no date has been announced.
type DateCell = on(time.Date) | unannounced

// A version's date, and the numbers of the release line that gave it, unless its own row did.
pub data EndOfLife { date: time.Date, release_line: Text? }

// Goes by the closest row that covers the version, and returns none if the version is undated.
pub fn Table.end_of_life(self, axis: Str, version: Str) -> EndOfLife? {
  claim is_from_closest_row(result, self, axis, version)
  claim if result is some(end) {
    is_true_of_release_line(self, axis, version, end.release_line, end.date)
  }

  if @date_in_row(axis, version) is some(date_cell) {
    prove is_closest(self, axis, version, version)
    return EndOfLife { date: try date_cell.announced(), release_line: none }
  }

  release_lines = lines_of(version)
  for at, release_line in reverse release_lines {
    invariant every written: Text {
      if line_in_pattern_spec(written) is some(closer)
          and is_on_line(version, closer)
          and count_of_numbers(closer) > at {
        @date_in_row(axis, written) is none
      }
    }

    if not @release_line_sizes.has(release_line.size) { continue }

    pattern = pattern_of(release_line)
    if @date_in_row(axis, pattern) is some(date_cell) {
      prove is_closest(self, axis, pattern, version)
      return EndOfLife { date: try date_cell.announced(), release_line }
    }
  }

  none
}

fn DateCell.announced(self) -> time.Date? {
  if self is :on(date) { date } else { none }
}

// Returns none if no row has just this axis and version.
fn Table.date_in_row(self, axis: Str, written: Str) -> DateCell? {
  @entries.get((axis, written))?.date
}

// Every row is checked, so a mistake is found whichever axes a caller asks for.
pub fn parse(text: Str) -> Table fails Problem {
  claim succeeds == is_well_formed(text)
  claim if succeeds { has_dates_of(result, text) }
  claim if fails problem { is_in_table(problem) }

  // No row is overruled by another, wherever it stands in the file.
  claim if succeeds {
    header = header_in(text)
    every row in rows_in(text) {
      date_in_rows(
        header,
        rows_in(text),
        cell_in(header, row, "axis"),
        cell_in(header, row, "version"),
      ) == parse_date_cell_spec(cell_in(header, row, "end_of_life"))
    }
  } by {
    every_row_counts(header_in(text), rows_in(text), rows_in(text).size)
  }

  spec rows = rows_in(text)
  spec var done = 0

  // csv.named_reader would judge the names and a row's width before their spaces are trimmed.
  var reader = csv.reader(text, ',')
  header: List<Text> = if next_row(edit reader) {
    reader.row.map(name => copy name.trim())
  } else {
    []
  }

  prove header == header_in(text)
  check_header(reader.line, header)

  var table = Table { entries: Map(), release_line_sizes: Set() }
  while next_row(edit reader) {
    invariant is_ready(reader)
      and 0 <= done <= rows.size
      and filled_rows(reader.remaining()) == rows[done..]
    invariant is_one_line_csv(reader.remaining()) == is_one_line_csv(csv.without_bom(text, true))
    invariant every at in 0..done { is_good_row(header, rows, at) }
    invariant every axis: Text {
      every version: Text {
        table.date_in_row(axis, version) == date_in_rows(header, rows[..done], axis, version)
      }
    }

    row = reader.row
    spec done += 1
    prove rows[..done][..done - 1] == rows[..done - 1] and rows[..done].last() == trimmed(row)
    if row.size != header.size {
      fail problem_at(reader.line, :invalid_csv(:wrong_cell_count))
    }

    table.add_row(
      reader.line,
      cell(header, row, "axis"),
      cell(header, row, "version"),
      cell(header, row, "end_of_life"),
    )
  }

  table
}

// Moves to the next row that isn't blank, and returns false if there's none.
fn next_row(edit reader: csv.Reader) -> Bool {
  proved require is_ready(reader)

  spec rows = filled_rows((old reader).remaining())

  claim if succeeds { is_ready(reader) and result == (rows.size > 0) }
  claim is_one_line_csv((old reader).remaining())
    == (succeeds and (not result or is_one_line_csv(reader.remaining())))
  claim if succeeds and result {
    trimmed(reader.row) == rows[0] and filled_rows(reader.remaining()) == rows[1..]
  }

  claim if fails problem { is_in_table(problem) }

  loop {
    invariant is_ready(reader) and filled_rows(reader.remaining()) == rows
    invariant is_one_line_csv(reader.remaining()) == is_one_line_csv((old reader).remaining())

    has_row = reader.next() catch error { fail csv_problem(error, row_line_number: reader.line) }
    if not has_row { return false }

    // Two stray quotes make one cell of all that's between them, which would hide the rows there.
    if reader.row.any(cell => cell.has('\n') or cell.has('\r')) {
      fail problem_at(reader.line, :line_break_in_cell)
    }

    if not reader.row.all(cell => cell.is_blank()) { return true }
  }
}

// If the error is below the line where its row begins, a cell's line break came before it.
fn csv_problem(error: csv.ParseError, row_line_number: Int) -> Problem {
  if error.line > row_line_number {
    problem_at(row_line_number, :line_break_in_cell)
  } else {
    problem_at(error.line, :invalid_csv(error.kind))
  }
}

fn check_header(line_number: Int, header: [Text]) {
  claim succeeds == is_good_header(header)
  claim if fails problem { is_in_table(problem) }

  var seen = Set<Str>()
  for at, name in header {
    invariant every other: Text { seen.has(other) == header[..at].has(other) }

    if not name.is_empty() and seen.has(name) {
      fail problem_at(line_number, :invalid_csv(:duplicate_column))
    }

    seen.add(name)
  }

  if columns.first_where(name => not header.has(name)) is some(name) {
    fail problem_at(line_number, :missing_column(name))
  }
}

fn cell(header: [Text], row: [Text], column: Str) -> Str {
  require row.size == header.size
  claim result == cell_in(header, trimmed(row), column)

  at = header.find_where(name => name == column)
    else panic("the header was checked for each column")
  row[at].trim()
}

fn Table.add_row(edit self, line_number: Int, axis: Str, version: Str, date_text: Str) {
  claim succeeds == is_good_entry(
    axis,
    version,
    parse_date_cell_spec(date_text),
    (old self).date_in_row(axis, version),
  )
  claim if fails problem { is_in_table(problem) }
  claim if succeeds {
    every other_axis: Text {
      every other_version: Text {
        @date_in_row(other_axis, other_version)
          == if other_axis == axis and other_version == version {
            parse_date_cell_spec(date_text)
          } else {
            (old self).date_in_row(other_axis, other_version)
          }
      }
    }
  }

  if not is_axis_name(axis) { fail problem_at(line_number, :invalid_axis_name(axis)) }
  if not is_version(version) and not is_line_pattern(version) {
    fail problem_at(line_number, :invalid_version(version))
  }

  date = parse_date_cell(date_text) else fail problem_at(line_number, :invalid_date(date_text))

  // If either date won, the order of the rows would decide whether the version is dropped.
  first = @entries.get_or_insert((axis, version), Entry { date, line_number })
  if first.date != date {
    fail problem_at(line_number, :conflicting_date(first.line_number))
  }

  if line_in_pattern(version) is some(release_line) { @release_line_sizes.add(release_line.size) }
}

fn parse_date_cell(text: Str) -> DateCell? {
  if text == "none" { DateCell.unannounced } else { DateCell.on(try time.Date.parse(text)) }
}

fn problem_at(line_number: Int, take reason: Reason) -> Problem {
  Problem { path: table_path, line: line_number, reason }
}

// The format, for claims. How a text splits into rows and cells is the csv package's definition.

type Row = List<List<u8>>

// The rows that aren't blank, with their cells trimmed.
spec fn filled_rows(text: [u8]) -> [Row] {
  csv.table_of(text, ',').filter(row => not is_blank_row(row)).map(row => trimmed(row))
}

spec fn is_blank_row(row: Row) -> Bool {
  every cell in row {
    every char in utf8_chars(cell) { is_blank_char(char) }
  }
}

spec fn trimmed(row: Row) -> Row { row.map(cell => cell.trim()) }

spec fn header_in(text: Str) -> Row { filled_rows(csv.without_bom(text, true)).first() else [] }

spec fn rows_in(text: Str) -> [Row] {
  all = filled_rows(csv.without_bom(text, true))
  if all.is_empty() { [] } else { all[1..] }
}

spec fn cell_in(header: Row, row: Row, column: Str) -> [u8] {
  at = header.find_where(name => name == column) else return []
  row.get(at) else []
}

spec fn parse_date_cell_spec(cell: [u8]) -> DateCell? {
  if time.parsed_date(cell) is some(date) { return DateCell.on(date) }
  if cell == "none" { DateCell.unannounced } else { none }
}

// The date in the last of the rows that has just this axis and version.
spec fn date_in_rows(header: Row, rows: [Row], axis: [u8], version: [u8]) -> DateCell? {
  row = rows.last() else return none
  if cell_in(header, row, "axis") == axis and cell_in(header, row, "version") == version {
    parse_date_cell_spec(cell_in(header, row, "end_of_life"))
  } else {
    date_in_rows(header, rows[..rows.size - 1], axis, version)
  }
}

// Looking up any axis and version gives the date in its row of the text, or none if it has no row.
pub spec fn has_dates_of(table: Table, text: Str) -> Bool {
  opaque

  every axis: Text {
    every version: Text {
      table.date_in_row(axis, version)
        == date_in_rows(header_in(text), rows_in(text), axis, version)
    }
  }
}

// Which row dates a version, for claims. `written` is what a row has in its version column.

// What was found is just what the closest row says. If no row covers the version, it has no date.
spec fn is_from_closest_row(found: EndOfLife?, table: Table, axis: Str, version: Str) -> Bool {
  (found is none or any written: Text { is_closest(table, axis, written, version) })
    and every written: Text {
      if is_closest(table, axis, written, version) {
        match found {
          none => table.date_in_row(axis, written) == DateCell.unannounced
          some(end) => table.date_in_row(axis, written) == DateCell.on(end.date)
            and if end.release_line is some(release_line) {
              written == pattern_of_spec(release_line)
            } else {
              written == version
            }
        }
      }
    }
}

// If a release line is named, the version is on it, and its row has this date.
pub spec fn is_true_of_release_line(
  table: Table,
  axis: Str,
  version: Str,
  release_line: Text?,
  date: time.Date,
) -> Bool {
  numbers = release_line else return true
  is_on_line(version, numbers) and any written: Text {
    written == pattern_of_spec(numbers) and table.date_in_row(axis, written) == DateCell.on(date)
  }
}

spec fn is_closest(table: Table, axis: Str, written: Str, version: Str) -> Bool {
  table.date_in_row(axis, written) is not none and covers(written, version) and every other: Text {
    if table.date_in_row(axis, other) is not none and covers(other, version) {
      not is_closer(other, written, version)
    }
  }
}

spec fn covers(written: [u8], version: [u8]) -> Bool {
  written == version
    or (line_in_pattern_spec(written) is some(release_line) and is_on_line(version, release_line))
}

spec fn is_closer(a: [u8], b: [u8], version: [u8]) -> Bool {
  b != version and (a == version or count_of_numbers(a) > count_of_numbers(b))
}

pub spec fn is_well_formed(text: Str) -> Bool {
  opaque

  is_one_line_csv(csv.without_bom(text, true))
    and is_good_header(header_in(text))
    and every at in 0..rows_in(text).size { is_good_row(header_in(text), rows_in(text), at) }
}

// No row runs on past its line, not even the header or a blank one, so none has taken in another.
spec fn is_one_line_csv(text: [u8]) -> Bool {
  csv.is_table(text, ',', system.no_limit)
    and every row in csv.table_of(text, ',') { is_on_one_line(row) }
}

spec fn is_on_one_line(row: Row) -> Bool {
  every cell in row {
    every byte in cell { byte != '\n' and byte != '\r' }
  }
}

spec fn is_good_header(header: Row) -> Bool {
  header.has("axis")
    and header.has("version")
    and header.has("end_of_life")
    and has_distinct_names(header)
}

spec fn has_distinct_names(header: Row) -> Bool {
  every later in 0..header.size {
    every earlier in 0..later { header[later].is_empty() or header[earlier] != header[later] }
  }
}

spec fn is_good_row(header: Row, rows: [Row], at: Int) -> Bool {
  row = rows.get(at) else return false
  axis = cell_in(header, row, "axis")
  version = cell_in(header, row, "version")
  date = parse_date_cell_spec(cell_in(header, row, "end_of_life"))
  row.size == header.size
    and is_good_entry(axis, version, date, date_in_rows(header, rows[..at], axis, version))
}

// `earlier` is the date that the rows above this one give to its axis and version.
spec fn is_good_entry(axis: [u8], version: [u8], date: DateCell?, earlier: DateCell?) -> Bool {
  is_valid_axis_name(axis)
    and (is_valid_version(version) or is_valid_line_pattern(version))
    and date is not none
    and (earlier is none or earlier == date)
}

spec fn is_in_table(problem: Problem) -> Bool {
  problem.path == "end-of-life.csv" and problem.line is not none
}

// The reader is as `csv.reader` made it, apart from its position.
spec fn is_ready(reader: csv.Reader) -> Bool {
  reader.separator_byte() == ','
    and reader.names.is_empty()
    and reader.max_cells == system.no_limit
    and not reader.is_exact()
    and not reader.has_failed()
}

proof fn every_row_counts(header: Row, rows: [Row], end: Int) {
  require 0 <= end <= rows.size
  decreases end

  claim if every at in 0..end { is_good_row(header, rows, at) } {
    every row in rows[..end] {
      date_in_rows(
        header,
        rows[..end],
        cell_in(header, row, "axis"),
        cell_in(header, row, "version"),
      ) == parse_date_cell_spec(cell_in(header, row, "end_of_life"))
    }
  }

  if end > 0 { every_row_counts(header, rows, end - 1) }
}
