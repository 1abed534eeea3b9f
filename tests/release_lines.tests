// Rows for release lines, as a program that imports the package sees them.

import axes
import grants
import time

fn built_in_order(
  name: Str,
  rows: [Str],
  listed: Str,
  run_date: Str,
  is_required: Bool,
) -> axes.Axis {
  date = time.Date.parse(run_date) else panic("not a date")
  table = "axis,version,end_of_life\n{rows.join("\n")}"
  list = listed.replace(" ", "\n")

  var disk = axes.fake_disk("ci", [("{name}.txt", list), ("end-of-life.csv", table)])
  with Fs, Disk, FileInfo, FileControl = edit disk {
    required: List<Text> = if is_required { [name] } else { [] }
    axes.build(grants.readable("ci"), date, required, optional: [name])[0]
  }
}

// Spaces separate the rows, and the listed versions. The rows are tried in reverse too.
fn built(
  name: Str,
  rows: Str,
  listed: Str,
  run_date: Str = "2027-01-07",
  is_required: Bool = true,
) -> axes.Axis {
  axis = built_in_order(name, rows.words().list(), listed, run_date, is_required)
  expect axis == built_in_order(name, rows.words().list().reversed(), listed, run_date, is_required)
  axis
}

fn drops(axis: axes.Axis) -> List<Text> {
  axis.dropped.map(
    dropped => "{dropped.version} by {dropped.release_line else "no line"} on {dropped.end_of_life}"
  )
}

test "a stray star, or a date that's neither a date nor none, is malformed" {
  row = each(
    "python,{each("*", "3.9*", "3.*.1", "v3.*", "pypy3.*", "3..9.*")},2025-10-31",
    "python,3.9.*,None",
    "python,3.9.*,",
  )

  expect built("python", row, "3.9") fails axes.Problem { path: "end-of-life.csv", line: 2, .. }
}

test "a list can't have a release line" {
  expect built("python", "python,3.9.*,none", "3.9.*") fails axes.Problem {
    path: "python.txt",
    line: 1,
    ..,
  }
}

test "two rows for a line have to agree, but a version's row needn't agree with its line's" {
  row = "python,3.9.*,2025-10-31"
  expect built(
    "python",
    "{row} python,3.9.*,{each("none", "2025-10-30")}",
    "3.9",
  ) fails axes.Problem { path: "end-of-life.csv", line: 3, .. }

  axis = built("python", "{row} {row} python,3.9,2030-01-01", "3.9 3.9.0")
  expect axis.versions == ["3.9"] and drops(axis) == ["3.9.0 by 3.9 on 2025-10-31"]
}
