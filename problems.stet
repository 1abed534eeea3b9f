// Why no matrix could be built.

// The path is relative to the folder that the caller passed, and lines count from 1.
pub data Problem { path: Text, line: Int?, reason: Reason }

pub type Reason = invalid_version(text: Text) | repeated_version(version: Text, first_line: Int)

Problem is Shown {
  fn text(self) -> LogLine {
    match @line {
      some(line) => "{@path}, line {line}: {@reason}"
      none => "{@path}: {@reason}"
    }
  }
}

Reason is Shown {
  fn text(self) -> LogLine {
    match self {
      :invalid_version(text) => "expected a version, but found {text}"
      :repeated_version(version, first_line) => "version {version} is already on line {first_line}"
    }
  }
}
