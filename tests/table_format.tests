// Which end-of-life tables are read, and which are reported as malformed.

import axes { Problem, Reason }
import unicode
import ./helpers {
  build_axis, build_matrix, dropped_versions, dropped_with_dates, end_of_life, header, problem_in,
  problem_with, table_path, write_file, write_list, write_table,
}

with axes

fn problem_in_table(text: Str) -> Problem { problem_in(table_path, text) }

fn problem_at(line: Int, take reason: Reason) -> Problem {
  Problem { path: table_path, line, reason }
}

// The header and the layout.

test "a table may have no rows" {
  write_table([])
  expect end_of_life("node", "18") == "undated"
}

test "a table that was saved by a spreadsheet or lined up by hand is read" {
  text =
    "\u{feff}note, end_of_life ,version,axis\r\n\r\n,,,\r\n\"LTS, old\", 2025-04-30 ,18 , node\r\n"
  write_file(table_path, text)
  expect end_of_life("node", "18") == "2025-04-30"
}

test "every cell may have quotes around it" {
  lines = [`"axis","version","end_of_life"`, `"node","18.*","2025-04-30"`, `"node","26.*","none"`]
  write_file(table_path, lines.map(line => "{line}\r\n").join(""))
  write_list("node", "26.1.0 18.20.4")
  axis = build_matrix(["node"])[0]
  expect axis.versions == ["26.1.0"] and axis.undated == ["26.1.0"]
  expect dropped_with_dates(axis) == ["18.20.4 by 18 on 2025-04-30"]
}

test "spaces don't make an empty line or an unnamed column malformed" {
  gap = each("", " ", "\t ")
  text = "{gap}\naxis,version,end_of_life,{gap},{gap}\n{gap}\nnode,18,2025-04-30,,\n{gap}"
  write_file(table_path, text)
  expect end_of_life("node", "18") == "2025-04-30"
}

test "a header that lacks a column is reported" {
  expect problem_in_table("") == problem_at(1, :missing_column("axis"))
  expect problem_in_table("node,18,2025-04-30\n") == problem_at(1, :missing_column("axis"))
  expect problem_in_table("\n\naxis,version,eol\n") == problem_at(3, :missing_column("end_of_life"))
  expect problem_in_table("\naxis,version, version,end_of_life\n")
    == problem_at(2, :invalid_csv(:duplicate_column))
  expect problem_in_table("note,axis,version,end_of_life,note\n")
    == problem_at(1, :invalid_csv(:duplicate_column))
}

// A row's cells.

test "a date that doesn't exist or could be misread is reported" {
  version = each("18", "3.9.*")
  date = each("2025-02-29", "2025-13-01", "2025-4-30", "04/05/2025", "2025-04", "TBD", "")
  expect problem_in_table("{header}\nnode,{version},{date}\n") == problem_at(3, :invalid_date(date))
}

test "a row may say that there's no date yet, but only as none in lowercase" {
  write_table(["node,26, none "])
  expect end_of_life("node", "26") == "undated"

  version = each("26", "3.9.*")
  word = each("None", "NONE", "none.", "null")
  expect problem_in_table("{header}node,{version},{word}\n") == problem_at(2, :invalid_date(word))
}

test "a star that doesn't end a release line is reported" {
  version = each("*", "3.9*", "3.*.1", "v3.*", "pypy3.*", "3..9.*")
  expect problem_in_table("{header}python,{version},2025-10-31")
    == problem_at(2, :invalid_version(version))
}

test "a row that's malformed in another way is reported" {
  expect problem_in_table("{header},18,2025-04-30") == problem_at(2, :invalid_axis_name(""))
  expect problem_in_table("{header}node,<18,2025-04-30") == problem_at(2, :invalid_version("<18"))
  expect problem_in_table("{header}node,18") == problem_at(2, :invalid_csv(:wrong_cell_count))
  expect problem_in_table("{header}node,18,2025-04-30,")
    == problem_at(2, :invalid_csv(:wrong_cell_count))
  expect problem_in_table("{header}\"node,18,2025-04-30\n\n")
    == problem_at(2, :invalid_csv(:unclosed_quote))
}

test "a row with several faults gets the reason for the first" {
  (row, reason) = each(
    ("a/b,<1", "invalid CSV: a row has a different number of cells than the header"),
    ("a/b,<1,soon", "expected an axis name, but found a/b"),
    ("node,<1,soon", `expected a version, but found "<1"`),
    ("node,1,soon", "expected a date such as 2027-10-31, but found soon"),
  )

  problem = problem_in_table("{header}{row}\n")
  expect problem.line == 2 and "{problem.reason}" == reason
}

test "a malformed row is reported, whichever axis it's for" {
  write_table(["ruby,3.1,soon"])
  expect problem_with(["python"]) == problem_at(2, :invalid_date("soon"))
}

test "a row whose axis was pasted with a no-break space is reported" {
  expect problem_in_table("{header}python\u{a0},3.9,2025-10-31\n")
    == problem_at(2, :invalid_axis_name("python\u{a0}"))
}

test "a row that only looks right is reported, whatever is hidden in it" {
  hidden = List
    .filled_by(0x10000, code => code)
    .filter_map(code => Char.of(u32(code)))
    .filter(char => Int(char) > 0x7f and (char.is_space() or unicode.is_default_ignorable(char)))
  expect hidden.has('\u{a0}') and hidden.has('\u{200b}') and hidden.has('\u{202a}')

  row = "python,3.9,2025-10-31"
  at = each(0..=row.size)
  for char in hidden {
    problem = problem_in_table("{header}{row[..at]}{char}{row[at..]}\n")
    expect problem.path == table_path and problem.line == 2
  }
}

// What may stand above a bad row.
type Filler = good_row | quoted_row | empty_line | spaces | commas

test "a bad row is reported at the line where it begins" (fillers: List<Filler>, is_crlf: Bool) {
  var above = "note,axis,version,end_of_life\nfirst,node,18,2025-04-30\n"
  for at, filler in fillers {
    above.add(match filler {
      :good_row => ",go,{at},2025-04-30\n"
      :quoted_row => "\"a,\"\"b\"\"\",go,{at},2025-04-30\n"
      :empty_line => "\n"
      :spaces => " \n"
      :commas => ",,,\n"
    })
  }

  faults: List<(Text, Reason)> = [
    (",a/b,20,2026-04-30", :invalid_axis_name("a/b")),
    (",node,20+,2026-04-30", :invalid_version("20+")),
    ("\"a,b\",node,20,soon", :invalid_date("soon")),
    (",node,18,2025-05-01", :conflicting_date(2)),
    ("\"a,b\",node,20", :invalid_csv(:wrong_cell_count)),
    (",node, \"20\",2026-04-30", :invalid_csv(:bare_quote)),
    ("\"a\"b,node,20,2026-04-30", :invalid_csv(:text_after_quote)),
    ("\"a,node,20,2026-04-30", :invalid_csv(:unclosed_quote)),
    ("a\rb,node,20,2026-04-30", :invalid_csv(:bare_cr)),
    ("\"a,\n\n\"\"b\"\"\",node,20,2026-04-30", :line_break_in_cell),
    ("\"a\nb\",node,20,soon", :line_break_in_cell),
    ("\"a\nb\",node,20", :line_break_in_cell),
    ("\"a\nb\",node, \"20\",2026-04-30", :line_break_in_cell),
  ]

  for (row, reason) in faults {
    // The row below is bad too, but it isn't the first.
    text = "{above}{row}\n,node,22,later\n".replace("\n", if is_crlf { "\r\n" } else { "\n" })
    expect problem_in_table(text) == problem_at(above.count("\n") + 1, reason)
  }
}

// Two rows for one version or release line.

test "a version may have two rows only if they agree" {
  row = "node,18,2025-04-30"
  write_table([row, row])
  expect end_of_life("node", "18") == "2025-04-30"
  expect problem_in_table("{header}{row}\n{row}\nnode,18,2026-04-30")
    == problem_at(4, :conflicting_date(2))
  expect problem_in_table("{header}\n{row}\nnode,18,2024-04-30")
    == problem_at(4, :conflicting_date(3))
}

test "none agrees only with none" {
  undated = "node,26,none"
  dated = "node,26,2029-04-30"
  write_table([undated, undated])
  expect end_of_life("node", "26") == "undated"
  expect problem_in_table("{header}{undated}\n{dated}\n") == problem_at(3, :conflicting_date(2))
  expect problem_in_table("{header}{dated}\n{undated}\n") == problem_at(3, :conflicting_date(2))
}

test "two rows for a release line have to agree, but only with each other" {
  row = "python,3.9.*,2025-10-31"
  expect problem_in_table("{header}{row}\npython,3.9.*,{each("none", "2025-10-30")}")
    == problem_at(3, :conflicting_date(2))

  write_table([row, row, "python,3.9,none", "python,3.*,none", "node,3.9.*,none"])
  expect build_matrix(["python"]) succeeds

  axis = build_axis("python", [row, row, "python,3.9,2030-01-01"], "3.9 3.9.0")
  expect axis.versions == ["3.9"] and dropped_with_dates(axis) == ["3.9.0 by 3.9 on 2025-10-31"]
}

// Each row has to be on one line, so that stray quotes can't hide a row.

const header_with_note = "axis,version,end_of_life,note\n"

fn with_notes(second: Str, third: Str) -> Text {
  "{header_with_note}mysql,5.7.*,2023-10-31,per Oracle\n"
    + "mysql,8.*,2026-04-30,{second}\nmysql,8.4.*,2032-04-30,{third}\n"
}

test "two ditto marks are refused at the first, whichever axis is asked for" {
  write_file(table_path, with_notes(`"`, `"`).replace("\n", each("\n", "\r\n")))
  expect problem_with([each("mysql", "python")]) == problem_at(3, :line_break_in_cell)
}

test "a ditto mark is refused at its own line, even if a quoted note below is what closes it" {
  expect problem_in_table(with_notes(`"`, `"per Oracle, too"`))
    == problem_at(3, :line_break_in_cell)
}

test "quotes that close on their own line are read" {
  write_file(table_path, with_notes(`"per Oracle, too"`, `"the ""LTS"" line"`))
  write_list("mysql", "8.4.3 9.7.0")
  axis = build_matrix(["mysql"])[0]
  expect axis.versions == ["8.4.3", "9.7.0"] and axis.undated == ["9.7.0"]
}

test "a quote that never closes is reported as that" {
  expect "{problem_in_table(with_notes(`"`, "LTS"))}"
    == `"end-of-life.csv", line 3: invalid CSV: a quote isn't closed`
}

test "a line break is refused in an ignored column" {
  note = each("a\nb", "a\rb", "\n")
  expect problem_in_table("{header_with_note}node,18,2025-04-30,\"{note}\"\n")
    == problem_at(2, :line_break_in_cell)
}

test "a line break is refused in the header" {
  expect problem_in_table("axis,version,end_of_life,\"a\nb\"\n")
    == problem_at(1, :line_break_in_cell)
}

test "a line break is refused at a cell's edge, and in a row that's otherwise blank" {
  gap = each("\n", "\r", "\r\n")
  row = each("node,\"18{gap}\",2025-04-30,", "\"{gap}node\",18,none,", ",,\"{gap}\",", "\"{gap}\"")
  expect problem_in_table("{header_with_note}{row}\n") == problem_at(2, :line_break_in_cell)
  expect problem_in_table("\n\"{gap}\"\n{header_with_note}") == problem_at(2, :line_break_in_cell)
}

test "a line break inside a cell is reported before a fault below it" {
  text = "{header_with_note}node,18,2025-04-30,\"a\nb\"\nnode,20,soon,\n"
  expect "{problem_in_table(text)}"
    == `"end-of-life.csv", line 2: a row has to be on one line, so look for a stray quote`
}

table Note       | cell: Str           | is_stray: Bool {
  empty          | ""                  | false
  plain          | "LTS"               | false
  quoted         | `"per Oracle, too"` | false
  doubled_quotes | `"the ""LTS"""`     | false
  ditto          | `"`                 | true
  opening        | `"see`              | true
  closing        | `above"`            | true
}

// A line has a note at one end, and besides that a row's three cells or three empty ones.
data Line { note: Note, is_row: Bool }

test "a table is refused at its first stray quote, or else each line is read as its own row" (
  lines: List<Line>,
  is_note_first: Bool,
  is_crlf: Bool,
) {
  var table = if is_note_first { "note,axis,version,end_of_life\n" } else { copy header_with_note }
  var listed = List<Text>()
  for at, line in lines {
    // Without a stray quote, a line that isn't a row is blank.
    cells = if line.is_row { "go,{at},2020-01-01" } else { ",," }
    note = if line.is_row or line.note.is_stray { line.note.cell } else { `" "` }
    table.add(if is_note_first { "{note},{cells}\n" } else { "{cells},{note}\n" })
    if line.is_row { listed.push("{at}") }
  }

  if is_crlf { table = table.replace("\n", "\r\n") }
  write_file(table_path, table)
  write_list("go", listed.join(" "))

  stray_line = lines.find_where(line => line.note.is_stray).map(at => at + 2)
  matrix = build_matrix([], optional: ["go"]) catch problem {
    expect problem.path == table_path and problem.line == stray_line
    expect stray_line is not none
    return
  }

  expect dropped_versions(matrix[0]) == listed
  expect stray_line is none
}
