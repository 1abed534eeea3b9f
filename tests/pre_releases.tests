// Skipping pre-releases, as a program that imports the package sees it.

import axes
import grants
import time

with axes

const run_date = time.Date { year: 2027, month: 1, day: 7 }

const python_rows = "python,3.13.*,2029-10-31 python,3.14.*,2030-10-31 python,3.15.*,none"
const python_list = "3.15.0a1 3.14.0 3.13.1 3.14.0rc2"

// Spaces separate the rows, and the listed versions.
fn write_files(rows: Str, listed: Str) {
  table = "axis,version,end_of_life {rows}"
  Fs.write_file("ci/versions/end-of-life.csv", table.replace(" ", "\n"))
  Fs.write_file("ci/versions/python.txt", listed.replace(" ", "\n"))
}

fn skipping(rows: Str, listed: Str, is_required: Bool = true) -> axes.Axis {
  write_files(rows, listed)
  required: List<Text> = if is_required { ["python"] } else { [] }
  folder = grants.readable("ci/versions")
  axes.build(folder, run_date, required, optional: ["python"], skip_pre_releases: true)[0]
}

fn report(axis: axes.Axis) -> List<Text> { axis.report().map(line => "{line}") }

test "a pre-release is skipped, whether its end of life is to come or it has none" {
  axis = skipping(python_rows, python_list)
  expect axis == axes.Axis {
    name: "python",
    versions: ["3.13.1", "3.14.0"],
    skipped: ["3.14.0rc2", "3.15.0a1"],
  }

  expect report(axis) == [
    "skipped python 3.14.0rc2: it's a pre-release",
    "skipped python 3.15.0a1: it's a pre-release",
  ]
}

test "a caller that doesn't ask has nothing skipped" {
  write_files(python_rows, python_list)
  axis = axes.build(grants.readable("ci/versions"), run_date, ["python"])[0]
  expect axis.versions == ["3.13.1", "3.14.0rc2", "3.14.0", "3.15.0a1"] and axis.skipped.is_empty()
  expect report(axis) == ["kept python 3.15.0a1: it has no end-of-life date"]
}

test "a pre-release that has ended is dropped, and is reported before a skipped one" {
  axis = skipping("python,3.9.*,2025-10-31", "3.15-dev 3.14 3.9.0rc1")
  expect axis.versions == ["3.14"]
  expect report(axis) == [
    "dropped python 3.9.0rc1: release line 3.9 reached its end of life on 2025-10-31",
    "skipped python 3.15-dev: it's a pre-release",
    "kept python 3.14: it has no end-of-life date",
  ]
}

test "a version that only looks like a pre-release is kept" {
  listed = "1.1.1a 2.0-devel 17-alpine 19.0.0-next.1 21+ea 21+b08"
  axis = skipping("", listed)
  expect axis.versions.join(" ") == listed and axis.undated == axis.versions
  expect axis.skipped.is_empty()
}

test "skipped versions run from oldest to newest" {
  axis =
    skipping("", "pypy3.11-nightly 27-ea+5 8u392-b08 3.15-rc-slim 2.0-SNAPSHOT 1.0 1.0-M1 1.0b2")
  expect axis.versions == ["1.0"]
  expect axis.skipped.join(" ")
    == "1.0b2 1.0-M1 2.0-SNAPSHOT 3.15-rc-slim 8u392-b08 27-ea+5 pypy3.11-nightly"
}

test "a list is malformed even if the line at fault would be skipped" {
  expect skipping("", "3.14 3.15rc1 3.15rc1") fails axes.Problem {
    path: "python.txt",
    line: 3,
    reason: :repeated_version("3.15rc1", 2),
  }
}

test "skipping may leave an optional axis empty" {
  expect skipping("", "nightly 3.15.0a1", is_required: false)
    == axes.Axis { name: "python", skipped: ["3.15.0a1", "nightly"] }
}
