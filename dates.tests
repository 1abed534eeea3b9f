const header = "axis,version,end_of_life\n"

fn problem_in(text: Str) -> Problem {
  _ = parse(text) catch problem { return problem }
  panic("the table was accepted")
}

test "a table may have no rows" { expect parse(header).end_of_life("node", "18") is none }

test "a table that was saved by a spreadsheet or lined up by hand is read" {
  text =
    "\u{feff}note, end_of_life ,version,axis\r\n\r\n,,,\r\n\"LTS, old\", 2025-04-30 ,18 , node\r\n"
  expect parse(text).end_of_life("node", "18")?.date == time.Date.of(2025, 4, 30)
}

test "spaces don't make an empty line or an unnamed column malformed" {
  gap = each("", " ", "\t ")
  text = "{gap}\naxis,version,end_of_life,{gap},{gap}\n{gap}\nnode,18,2025-04-30,,\n{gap}"
  expect parse(text).end_of_life("node", "18")?.date == time.Date.of(2025, 4, 30)
}

test "a header that lacks a column is reported" {
  expect problem_in("") == problem_at(1, :missing_column("axis"))
  expect problem_in("node,18,2025-04-30\n") == problem_at(1, :missing_column("axis"))
  expect problem_in("\n\naxis,version,eol\n") == problem_at(3, :missing_column("end_of_life"))
  expect problem_in("\naxis,version, version,end_of_life\n")
    == problem_at(2, :invalid_csv(:duplicate_column))
  expect problem_in("note,axis,version,end_of_life,note\n")
    == problem_at(1, :invalid_csv(:duplicate_column))
}

test "a date that doesn't exist or could be misread is reported" {
  date = each("2025-02-29", "2025-13-01", "2025-4-30", "04/05/2025", "2025-04", "TBD", "")
  expect problem_in("{header}\nnode,18,{date}\n") == problem_at(3, :invalid_date(date))
}

test "a row that's malformed in another way is reported" {
  expect problem_in("{header},18,2025-04-30") == problem_at(2, :invalid_axis_name(""))
  expect problem_in("{header}node,<18,2025-04-30") == problem_at(2, :invalid_version("<18"))
  expect problem_in("{header}node,18") == problem_at(2, :invalid_csv(:wrong_cell_count))
  expect problem_in("{header}node,18,2025-04-30,") == problem_at(2, :invalid_csv(:wrong_cell_count))
  expect problem_in("{header}\"node,18,2025-04-30\n\n")
    == problem_at(2, :invalid_csv(:unclosed_quote))
}

test "a line break inside a cell is reported before a fault below it" {
  text = "axis,version,end_of_life,note\nnode,18,2025-04-30,\"a\nb\"\nnode,20,soon,\n"
  expect "{problem_in(text)}"
    == `"end-of-life.csv", line 2: a row has to be on one line, so look for a stray quote`
}

// What may stand above a bad row.
type Filler = good_row | quoted_row | empty_line | spaces | commas

test "a bad row is reported at the line where it begins" (fillers: List<Filler>, is_crlf: Bool) {
  var above = "note,axis,version,end_of_life\nfirst,node,18,2025-04-30\n"
  for at, filler in fillers {
    above.add(match filler {
      :good_row => ",go,{at},2025-04-30\n"
      :quoted_row => "\"a,\"\"b\"\"\",go,{at},2025-04-30\n"
      :empty_line => "\n"
      :spaces => " \n"
      :commas => ",,,\n"
    })
  }

  faults: List<(Text, Reason)> = [
    (",a/b,20,2026-04-30", :invalid_axis_name("a/b")),
    (",node,20+,2026-04-30", :invalid_version("20+")),
    ("\"a,b\",node,20,soon", :invalid_date("soon")),
    (",node,18,2025-05-01", :conflicting_date(2)),
    ("\"a,b\",node,20", :invalid_csv(:wrong_cell_count)),
    (",node, \"20\",2026-04-30", :invalid_csv(:bare_quote)),
    ("\"a\"b,node,20,2026-04-30", :invalid_csv(:text_after_quote)),
    ("\"a,node,20,2026-04-30", :invalid_csv(:unclosed_quote)),
    ("a\rb,node,20,2026-04-30", :invalid_csv(:bare_cr)),
    ("\"a,\n\n\"\"b\"\"\",node,20,2026-04-30", :line_break_in_cell),
    ("\"a\nb\",node,20,soon", :line_break_in_cell),
    ("\"a\nb\",node,20", :line_break_in_cell),
    ("\"a\nb\",node, \"20\",2026-04-30", :line_break_in_cell),
  ]

  for (row, reason) in faults {
    // The row below is bad too, but it isn't the first.
    text = "{above}{row}\n,node,22,later\n".replace("\n", if is_crlf { "\r\n" } else { "\n" })
    expect problem_in(text)
      == Problem { path: "end-of-life.csv", line: above.count("\n") + 1, reason }
  }
}

test "a version may have two rows only if they agree" {
  row = "node,18,2025-04-30\n"
  expect parse("{header}{row}{row}").end_of_life("node", "18")?.date == time.Date.of(2025, 4, 30)
  expect problem_in("{header}{row}{row}node,18,2026-04-30") == problem_at(4, :conflicting_date(2))
  expect problem_in("{header}\n{row}node,18,2024-04-30") == problem_at(4, :conflicting_date(3))
}

test "a row may say that there's no date yet, but only as none in lowercase" {
  expect parse("{header}node,26, none \n").end_of_life("node", "26") is none

  word = each("None", "NONE", "none.", "null")
  expect problem_in("{header}node,26,{word}\n") == problem_at(2, :invalid_date(word))
}

test "none agrees only with none" {
  undated = "node,26,none\n"
  dated = "node,26,2029-04-30\n"
  expect parse("{header}{undated}{undated}").end_of_life("node", "26") is none
  expect problem_in("{header}{undated}{dated}") == problem_at(3, :conflicting_date(2))
  expect problem_in("{header}{dated}{undated}") == problem_at(3, :conflicting_date(2))
}

test "a star that doesn't end a release line is reported" {
  version = each("*", "3.9*", "3.*.1", "v3.*", "pypy3.*", "3..9.*")
  expect problem_in("{header}python,{version},2025-10-31")
    == problem_at(2, :invalid_version(version))
}

test "a release line may have two rows only if they agree" {
  row = "python,3.9.*,2025-10-31\n"
  expect problem_in("{header}{row}python,3.9.*,{each("none", "2025-10-30")}")
    == problem_at(3, :conflicting_date(2))
  expect parse("{header}{row}{row}python,3.9,none\npython,3.*,none\nnode,3.9.*,none") succeeds
}
