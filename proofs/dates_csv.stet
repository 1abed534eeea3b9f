// Why no row of a well-formed table is overruled by a later one.

part of dates_csv

proof fn every_row_counts(header: Row, rows: [Row], end: Int) {
  require 0 <= end <= rows.size
  decreases end

  claim if every at in 0..end { is_good_row(header, rows, at) } {
    every row in rows[..end] {
      date_in_rows(
        header,
        rows[..end],
        cell_spec(header, row, "axis"),
        cell_spec(header, row, "version"),
      ) == parse_date_cell_spec(cell_spec(header, row, "end_of_life"))
    }
  }

  if end > 0 { every_row_counts(header, rows, end - 1) }
}
