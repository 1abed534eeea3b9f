// The wording of an axis's report.

part of results

Dropped is Shown {
  fn text(self) -> LogLine {
    "dropped {@axis} {@version}: {why_ended(@end_of_life, @release_line)}"
  }
}

Warning is Shown {
  fn text(self) -> LogLine {
    "kept {@axis} {@version} so that the axis isn't empty, but {why_ended(@end_of_life, @release_line)}"
  }
}

fn why_ended(end_of_life: time.Date, release_line: Text?) -> LogLine {
  match release_line {
    some(numbers) => "release line {numbers} reached its end of life on {end_of_life}"
    none => "it reached its end of life on {end_of_life}"
  }
}

// Returns a line for each version that was dropped, was skipped or is undated, and then any
// warning.
pub fn Axis.report(self) -> List<LogLine> uses nothing {
  spec left_out = @dropped.size + @skipped.size
  spec warnings = Int(@kept_pre_release is not none) + Int(@warning is not none)

  claim result.size == left_out + @undated.size + warnings
  claim every at, dropped in @dropped { result[at] == "{dropped}" }
  claim every at, version in @skipped { result[@dropped.size + at] == skipped_line(@name, version) }
  claim every at, version in @undated { result[left_out + at] == undated_line(@name, version) }
  claim if @kept_pre_release is some(version) {
    result[left_out + @undated.size] == kept_pre_release_line(@name, version)
  }

  claim if @warning is some(warning) { result[result.size - 1] == "warning: {warning}" }

  var lines = List<LogLine>()
  for dropped in @dropped { lines.push("{dropped}") }
  for version in @skipped { lines.push(skipped_line(@name, version)) }
  for version in @undated { lines.push(undated_line(@name, version)) }
  if @kept_pre_release is some(version) { lines.push(kept_pre_release_line(@name, version)) }
  if @warning is some(warning) { lines.push("warning: {warning}") }
  lines
}

fn skipped_line(axis: Str, version: Str) -> LogLine {
  "skipped {axis} {version}: it's a pre-release"
}

fn undated_line(axis: Str, version: Str) -> LogLine {
  "kept {axis} {version}: it has no end-of-life date"
}

fn kept_pre_release_line(axis: Str, version: Str) -> LogLine {
  "warning: kept {axis} {version} so that the axis isn't empty, but it's a pre-release"
}
