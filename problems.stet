// Why no matrix could be built.

import csv
import system
import ./characters { is_hidden }

// The path is relative to the folder that the caller passed, and lines count from 1. There's no
// line if the file couldn't be read at all.
pub data Problem { path: Text, line: Int?, reason: Reason }

pub type Reason =
  | missing
  | unreadable(system.FsError)
  | not_utf8
  | lone_carriage_return
  | invalid_axis_name(text: Text)
  | invalid_version(text: Text)
  | repeated_version(version: Text, first_line: Int)
  | no_versions
  | invalid_csv(csv.ErrorKind)
  | line_break_in_cell
  | missing_column(name: Text)
  | invalid_date(text: Text)
  | conflicting_date(first_line: Int)

Problem is Shown {
  fn text(self) -> LogLine {
    match @line {
      some(line) => "{@path}, line {line}: {@reason}"
      none => "{@path}: {@reason}"
    }
  }
}

Reason is Shown {
  fn text(self) -> LogLine {
    match self {
      :missing => "the file is missing"
      :unreadable(cause) => "the file can't be read: {cause}"
      :not_utf8 => "the text isn't UTF-8"
      :lone_carriage_return => "a line has to end with LF or CR LF, and not with CR alone"
      :invalid_axis_name(text) => "expected an axis name, {but_found(text)}"
      :invalid_version(text) => "expected a version, {but_found(text)}"
      :repeated_version(version, first_line) => "version {version} is already on line {first_line}"
      :no_versions => "the axis is required, but its file lists no versions"
      :invalid_csv(kind) => "invalid CSV: {kind.message()}"
      :line_break_in_cell => "a row has to be on one line, so look for a stray quote"
      :missing_column(name) => "the header has no column named {name}"
      :invalid_date(text) => "expected a date such as 2027-10-31, {but_found(text)}"
      :conflicting_date(first_line) => "this version has a different date on line {first_line}"
    }
  }
}

// Names a character that can't be seen, since the text would otherwise look right.
fn but_found(text: Str) -> LogLine {
  char = text.char_list().first_where(is_hidden) else return "but found {text}"
  "but found {text}, which has the character U+{Int(char).hex(4).upper_ascii()}"
}
