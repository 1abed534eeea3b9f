// The helpers for all of the tests in this folder. A file that uses them says "with axes", so each
// of its tests starts with the sample files of axes.fakes in ci/versions.

import axes { Axis, Problem }
import grants
import time

with axes

const today = "2027-01-07"

pub const table_path = "end-of-life.csv"
pub const header = "axis,version,end_of_life\n"

pub fn date(text: Str) -> time.Date { time.Date.parse(text) else panic("not a date") }

// Writing the files.

pub fn write_file(name: Str, contents: [u8]) { Fs.write_file("ci/versions/{name}", contents) }

// Spaces separate the versions.
pub fn write_list(axis_name: Str, listed: Str) {
  write_file("{axis_name}.txt", listed.replace(" ", "\n"))
}

pub fn write_table(rows: [Text]) { write_file(table_path, header + rows.join("\n")) }

// Calling the package.

pub fn build_matrix(
  required: [Text],
  optional: [Text] = [],
  run_date: Str = today,
  skip_pre_releases: Bool = false,
) -> List<Axis> {
  axes.build(grants.readable("ci/versions"), date(run_date), required, optional, skip_pre_releases)
}

// Writes a table and one list, and builds that axis. The rows have to give it in reverse too.
pub fn build_axis(
  name: Str,
  rows: [Text],
  listed: Str,
  run_date: Str = today,
  is_required: Bool = true,
  skip_pre_releases: Bool = false,
) -> Axis {
  required: List<Text> = if is_required { [name] } else { [] }
  optional: List<Text> = if is_required { [] } else { [name] }
  write_list(name, listed)

  write_table(rows)
  matrix = build_matrix(required, optional, run_date, skip_pre_releases)

  write_table(rows.reversed())
  expect build_matrix(required, optional, run_date, skip_pre_releases) == matrix

  [axis] = matrix else panic("one name gives one axis")
  axis
}

// Returns the date that the table gives the version, or "undated". On the last day that can be
// written, every version that has a date is dropped, and so shows it.
pub fn end_of_life(axis_name: Str, version: Str) -> Text {
  write_list(axis_name, version)
  axis = build_matrix([], optional: [axis_name], run_date: "9999-12-31")[0]
  if axis.undated == [version] { "undated" } else { "{axis.dropped[0].end_of_life}" }
}

pub fn problem_with(required: [Text], optional: [Text] = []) -> Problem {
  _ = build_matrix(required, optional) catch problem { return problem }
  panic("the axes were built")
}

// Writes one file, and returns the problem that a call for python then has.
pub fn problem_in(path: Str, contents: [u8]) -> Problem {
  write_file(path, contents)
  problem_with(["python"])
}

// Reading an axis.

pub fn report(axis: Axis) -> List<Text> { axis.report().map(line => "{line}") }

pub fn dropped_versions(axis: Axis) -> List<Text> { axis.dropped.map(dropped => dropped.version) }

// Each dropped version, with the release line that dated it and that date.
pub fn dropped_with_dates(axis: Axis) -> List<Text> {
  axis.dropped.map(
    dropped => "{dropped.version} by {dropped.release_line else "no line"} on {dropped.end_of_life}"
  )
}
