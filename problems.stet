// Why no matrix could be built.

import csv

// The path is relative to the folder that the caller passed, and lines count from 1.
pub data Problem { path: Text, line: Int?, reason: Reason }

pub type Reason =
  | invalid_axis_name(text: Text)
  | invalid_version(text: Text)
  | repeated_version(version: Text, first_line: Int)
  | invalid_csv(csv.ErrorKind)
  | missing_column(name: Text)
  | invalid_date(text: Text)
  | conflicting_date(first_line: Int)

Problem is Shown {
  fn text(self) -> LogLine {
    match @line {
      some(line) => "{@path}, line {line}: {@reason}"
      none => "{@path}: {@reason}"
    }
  }
}

Reason is Shown {
  fn text(self) -> LogLine {
    match self {
      :invalid_axis_name(text) => "expected an axis name, but found {text}"
      :invalid_version(text) => "expected a version, but found {text}"
      :repeated_version(version, first_line) => "version {version} is already on line {first_line}"
      :invalid_csv(kind) => "invalid CSV: {kind.message()}"
      :missing_column(name) => "the header has no column named {name}"
      :invalid_date(text) => "expected a date such as 2027-10-31, but found {text}"
      :conflicting_date(first_line) => "this version has a different date on line {first_line}"
    }
  }
}
