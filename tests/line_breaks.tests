// Each row of the table has to be on one line, so that stray quotes can't hide a row.

import axes
import grants
import time

with axes

const run_date = time.Date { year: 2027, month: 1, day: 7 }

const header = "axis,version,end_of_life,note\n"

fn built(table: Str, name: Str = "mysql") -> axes.Axis {
  Fs.write_file("ci/versions/end-of-life.csv", table)
  Fs.write_file("ci/versions/mysql.txt", "8.4.3\n9.7.0\n")
  axes.build(grants.readable("ci/versions"), run_date, [name])[0]
}

fn message_for(table: Str, name: Str = "mysql") -> Text {
  _ = built(table, name) catch problem { return "{problem}" }
  "the table was accepted"
}

fn line_break_at(line: Int) -> Text {
  `"end-of-life.csv", line ` + "{line}: a row has to be on one line, so look for a stray quote"
}

fn with_notes(second: Str, third: Str) -> Text {
  "{header}mysql,5.7.*,2023-10-31,per Oracle\n"
    + "mysql,8.*,2026-04-30,{second}\nmysql,8.4.*,2032-04-30,{third}\n"
}

test "two ditto marks are refused at the first, whichever axis is asked for" {
  table = with_notes(`"`, `"`).replace("\n", each("\n", "\r\n"))
  expect message_for(table, each("mysql", "python")) == line_break_at(3)
}

test "a ditto mark is refused at its own line, even if a quoted note below is what closes it" {
  expect message_for(with_notes(`"`, `"per Oracle, too"`)) == line_break_at(3)
}

test "quotes that close on their own line are read" {
  axis = built(with_notes(`"per Oracle, too"`, `"the ""LTS"" line"`))
  expect axis.versions == ["8.4.3", "9.7.0"] and axis.undated == ["9.7.0"]
}

test "a quote that never closes is reported as that" {
  expect message_for(with_notes(`"`, "LTS"))
    == `"end-of-life.csv", line 3: invalid CSV: a quote isn't closed`
}

test "a line break is refused in an ignored column" {
  note = each("a\nb", "a\rb", "\n")
  expect message_for("{header}node,18,2025-04-30,\"{note}\"\n") == line_break_at(2)
}

test "a line break is refused in the header" {
  expect message_for("axis,version,end_of_life,\"a\nb\"\n") == line_break_at(1)
}

test "a line break is refused at a cell's edge, and in a row that's otherwise blank" {
  gap = each("\n", "\r", "\r\n")
  row = each("node,\"18{gap}\",2025-04-30,", "\"{gap}node\",18,none,", ",,\"{gap}\",", "\"{gap}\"")
  expect message_for("{header}{row}\n") == line_break_at(2)
  expect message_for("\n\"{gap}\"\n{header}") == line_break_at(2)
}

table Note       | cell: Str           | is_stray: Bool {
  empty          | ""                  | false
  plain          | "LTS"               | false
  quoted         | `"per Oracle, too"` | false
  doubled_quotes | `"the ""LTS"""`     | false
  ditto          | `"`                 | true
  opening        | `"see`              | true
  closing        | `above"`            | true
}

// A line has a note at one end, and besides that a row's three cells or three empty ones.
data Line { note: Note, is_row: Bool }

test "a table is refused at its first stray quote, or else each line is read as its own row" (
  lines: List<Line>,
  is_note_first: Bool,
  is_crlf: Bool,
) {
  var table = if is_note_first { "note,axis,version,end_of_life\n" } else { copy header }
  var listed = List<Text>()
  for at, line in lines {
    // Without a stray quote, a line that isn't a row is blank.
    cells = if line.is_row { "go,{at},2020-01-01" } else { ",," }
    note = if line.is_row or line.note.is_stray { line.note.cell } else { `" "` }
    table.add(if is_note_first { "{note},{cells}\n" } else { "{cells},{note}\n" })
    if line.is_row { listed.push("{at}") }
  }

  if is_crlf { table = table.replace("\n", "\r\n") }
  Fs.write_file("ci/versions/end-of-life.csv", table)
  Fs.write_file("ci/versions/go.txt", listed.join("\n"))

  stray_line = lines.find_where(line => line.note.is_stray).map(at => at + 2)
  matrix = axes.build(grants.readable("ci/versions"), run_date, [], ["go"]) catch problem {
    expect problem.path == "end-of-life.csv" and problem.line == stray_line
    expect stray_line is not none
    return
  }

  expect matrix[0].dropped.map(dropped => dropped.version) == listed
  expect stray_line is none
}
