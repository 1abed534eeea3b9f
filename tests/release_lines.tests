// Rows for release lines, as a program that imports the package sees them.

import axes
import grants
import time

fn built_in_order(
  name: Str,
  rows: [Str],
  listed: Str,
  run_date: Str,
  is_required: Bool,
) -> axes.Axis {
  date = time.Date.parse(run_date) else panic("not a date")
  table = "axis,version,end_of_life\n{rows.join("\n")}"
  list = listed.replace(" ", "\n")

  var disk = axes.fake_disk("ci", [("{name}.txt", list), ("end-of-life.csv", table)])
  with Fs, Disk, FileInfo, FileControl = edit disk {
    required: List<Text> = if is_required { [name] } else { [] }
    axes.build(grants.readable("ci"), date, required, optional: [name])[0]
  }
}

// Spaces separate the rows, and the listed versions. The rows are tried in reverse too.
fn built(
  name: Str,
  rows: Str,
  listed: Str,
  run_date: Str = "2027-01-07",
  is_required: Bool = true,
) -> axes.Axis {
  axis = built_in_order(name, rows.words().list(), listed, run_date, is_required)
  expect axis == built_in_order(name, rows.words().list().reversed(), listed, run_date, is_required)
  axis
}

fn drops(axis: axes.Axis) -> List<Text> {
  axis.dropped.map(
    dropped => "{dropped.version} by {dropped.release_line else "no line"} on {dropped.end_of_life}"
  )
}

fn report(axis: axes.Axis) -> List<Text> { axis.report().map(line => "{line}") }

test "one row dates a whole line" {
  rows = "python,3.9.*,2025-10-31 python,3.12.*,2028-10-31"
  axis = built("python", rows, "3.12.4 3.9.18 v3.9.2 3.9-slim 3.9 3.9.0rc1")
  expect axis.versions == ["3.12.4"] and axis.undated.is_empty()
  expect drops(axis) == [
    "3.9.0rc1 by 3.9 on 2025-10-31",
    "3.9 by 3.9 on 2025-10-31",
    "3.9-slim by 3.9 on 2025-10-31",
    "v3.9.2 by 3.9 on 2025-10-31",
    "3.9.18 by 3.9 on 2025-10-31",
  ]

  expect report(axis).last()
    == "dropped python 3.9.18: release line 3.9 reached its end of life on 2025-10-31"
}

test "a version that only looks like a row's is undated" {
  rows = "python,3.9.*,2025-10-31 python,3.12,2020-01-01 node,3.*,2020-01-01"
  axis = built("python", rows, "3.90 3.09.1 3-9 3.12.4 pypy3.9")
  expect axis.versions == ["3-9", "3.09.1", "3.12.4", "3.90", "pypy3.9"]
  expect axis.undated == axis.versions
}

test "the closest row wins, whichever date is earlier" {
  rows =
    "mysql,8.*,2026-04-30 mysql,8.4.*,2032-04-30 mysql,8.4.0,2024-07-01 mysql,8.0.40,2030-01-01"
  axis = built("mysql", rows, "8.0.39 8.0.40 8.4.0 8.4.2")
  expect axis.versions == ["8.0.40", "8.4.2"]
  expect report(axis) == [
    "dropped mysql 8.0.39: release line 8 reached its end of life on 2026-04-30",
    "dropped mysql 8.4.0: it reached its end of life on 2024-07-01",
  ]
}

test "no zero is filled in" {
  axis = built("mysql", "mysql,8.0.*,2026-04-30", "8 8.0 8.0.39 8.4.2")
  expect axis.versions == ["8", "8.4.2"] and axis.undated == axis.versions
  expect drops(axis) == ["8.0 by 8.0 on 2026-04-30", "8.0.39 by 8.0 on 2026-04-30"]
}

test "a row that says none wins or loses like any other" {
  rows = "python,3.*,2026-10-31 python,3.15.*,none python,3.15.0a1,2025-11-19 python,3.10.99,none"
  axis = built("python", rows, "3.10.14 3.10.99 3.15.0a1 3.15.1")
  expect axis.versions == ["3.10.99", "3.15.1"] and axis.undated == axis.versions
  expect drops(axis) == ["3.10.14 by 3 on 2026-10-31", "3.15.0a1 by no line on 2025-11-19"]
  expect report(axis).last() == "kept python 3.15.1: it has no end-of-life date"
}

test "a stray star, or a date that's neither a date nor none, is malformed" {
  row = each(
    "python,{each("*", "3.9*", "3.*.1", "v3.*", "pypy3.*", "3..9.*")},2025-10-31",
    "python,3.9.*,None",
    "python,3.9.*,",
  )

  expect built("python", row, "3.9") fails axes.Problem { path: "end-of-life.csv", line: 2, .. }
}

test "a list can't have a release line" {
  expect built("python", "python,3.9.*,none", "3.9.*") fails axes.Problem {
    path: "python.txt",
    line: 1,
    ..,
  }
}

test "two rows for a line have to agree, but a version's row needn't agree with its line's" {
  row = "python,3.9.*,2025-10-31"
  expect built(
    "python",
    "{row} python,3.9.*,{each("none", "2025-10-30")}",
    "3.9",
  ) fails axes.Problem { path: "end-of-life.csv", line: 3, .. }

  axis = built("python", "{row} {row} python,3.9,2030-01-01", "3.9 3.9.0")
  expect axis.versions == ["3.9"] and drops(axis) == ["3.9.0 by 3.9 on 2025-10-31"]
}
