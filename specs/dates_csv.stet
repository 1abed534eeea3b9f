// The table's format. How a text splits into rows and cells is the csv package's definition.

part of dates_csv

type Row = List<List<u8>>

// The rows that aren't blank, with their cells trimmed.
spec fn filled_rows(text: [u8]) -> [Row] {
  csv.table_of(text, ',').filter(row => not is_blank_row(row)).map(row => trimmed(row))
}

spec fn is_blank_row(row: Row) -> Bool {
  every cell in row {
    every char in utf8_chars(cell) { is_blank_char(char) }
  }
}

spec fn trimmed(row: Row) -> Row { row.map(cell => cell.trim()) }

spec fn header_in(text: Str) -> Row { filled_rows(csv.without_bom(text, true)).first() else [] }

spec fn rows_in(text: Str) -> [Row] {
  all = filled_rows(csv.without_bom(text, true))
  if all.is_empty() { [] } else { all[1..] }
}

spec fn cell_spec(header: Row, row: Row, column: Str) -> [u8] {
  at = header.find_where(name => name == column) else return []
  row.get(at) else []
}

spec fn parse_date_cell_spec(cell: [u8]) -> DateCell? {
  if time.parsed_date(cell) is some(date) { return DateCell.on(date) }
  if cell == "none" { DateCell.unannounced } else { none }
}

// The date in the last of the rows that has just this axis and version.
spec fn date_in_rows(header: Row, rows: [Row], axis: [u8], version: [u8]) -> DateCell? {
  row = rows.last() else return none
  if cell_spec(header, row, "axis") == axis and cell_spec(header, row, "version") == version {
    parse_date_cell_spec(cell_spec(header, row, "end_of_life"))
  } else {
    date_in_rows(header, rows[..rows.size - 1], axis, version)
  }
}

// Looking up any axis and version gives the date in its row of the text, or none if it has no row.
pub spec fn has_dates_of(table: Table, text: Str) -> Bool {
  opaque

  every axis: Text {
    every version: Text {
      table.date_in_row(axis, version)
        == date_in_rows(header_in(text), rows_in(text), axis, version)
    }
  }
}

pub spec fn is_well_formed(text: Str) -> Bool {
  opaque

  is_one_line_csv(csv.without_bom(text, true))
    and is_good_header(header_in(text))
    and every at in 0..rows_in(text).size { is_good_row(header_in(text), rows_in(text), at) }
}

// No row runs on past its line, not even the header or a blank one, so none has taken in another.
spec fn is_one_line_csv(text: [u8]) -> Bool {
  csv.is_table(text, ',', system.no_limit)
    and every row in csv.table_of(text, ',') { is_on_one_line(row) }
}

spec fn is_on_one_line(row: Row) -> Bool {
  every cell in row {
    every byte in cell { byte != '\n' and byte != '\r' }
  }
}

spec fn is_good_header(header: Row) -> Bool {
  header.has("axis")
    and header.has("version")
    and header.has("end_of_life")
    and has_distinct_names(header)
}

spec fn has_distinct_names(header: Row) -> Bool {
  every later in 0..header.size {
    every earlier in 0..later { header[later].is_empty() or header[earlier] != header[later] }
  }
}

spec fn is_good_row(header: Row, rows: [Row], at: Int) -> Bool {
  row = rows.get(at) else return false
  axis = cell_spec(header, row, "axis")
  version = cell_spec(header, row, "version")
  date = parse_date_cell_spec(cell_spec(header, row, "end_of_life"))
  row.size == header.size
    and is_good_entry(axis, version, date, date_in_rows(header, rows[..at], axis, version))
}

// `earlier` is the date that the rows above this one give to its axis and version.
spec fn is_good_entry(axis: [u8], version: [u8], date: DateCell?, earlier: DateCell?) -> Bool {
  is_axis_name_spec(axis)
    and (is_version_spec(version) or is_line_pattern_spec(version))
    and date is not none
    and (earlier is none or earlier == date)
}

spec fn is_in_table(problem: Problem) -> Bool {
  problem.path == "end-of-life.csv" and problem.line is not none
}

// The reader is as `csv.reader` made it, apart from its position.
spec fn is_ready(reader: csv.Reader) -> Bool {
  reader.separator_byte() == ','
    and reader.names.is_empty()
    and reader.max_cells == system.no_limit
    and not reader.is_exact()
    and not reader.has_failed()
}
