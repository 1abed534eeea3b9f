// Skipping pre-releases. What a required axis keeps if nothing else is left is in
// last_resort.tests.

import axes { Axis, Problem }
import grants
import ./helpers { build_axis, date, report, write_list, write_table }

with axes

const python_rows: List<Text> = [
  "python,3.13.*,2029-10-31", "python,3.14.*,2030-10-31", "python,3.15.*,none",
]

const python_list = "3.15.0a1 3.14.0 3.13.1 3.14.0rc2"

test "a pre-release is skipped, whether its end of life is to come or it has none" {
  axis = build_axis("python", python_rows, python_list, skip_pre_releases: true)
  expect axis
    == Axis { name: "python", versions: ["3.13.1", "3.14.0"], skipped: ["3.14.0rc2", "3.15.0a1"] }

  expect report(axis) == [
    "skipped python 3.14.0rc2: it's a pre-release",
    "skipped python 3.15.0a1: it's a pre-release",
  ]
}

// This calls build itself, since the helpers always pass skip_pre_releases.
test "a caller that doesn't ask has nothing skipped" {
  write_table(python_rows)
  write_list("python", python_list)
  axis = axes.build(grants.readable("ci/versions"), date("2027-01-07"), ["python"])[0]
  expect axis.versions == ["3.13.1", "3.14.0rc2", "3.14.0", "3.15.0a1"] and axis.skipped.is_empty()
  expect report(axis) == ["kept python 3.15.0a1: it has no end-of-life date"]
}

test "a pre-release that has ended is dropped, and is reported before a skipped one" {
  rows: List<Text> = ["python,3.9.*,2025-10-31"]
  axis = build_axis("python", rows, "3.15-dev 3.14 3.9.0rc1", skip_pre_releases: true)
  expect axis.versions == ["3.14"]
  expect report(axis) == [
    "dropped python 3.9.0rc1: release line 3.9 reached its end of life on 2025-10-31",
    "skipped python 3.15-dev: it's a pre-release",
    "kept python 3.14: it has no end-of-life date",
  ]
}

test "a version that only looks like a pre-release is kept" {
  listed = "1.1.1a 2.0-devel 17-alpine 19.0.0-next.1 21+ea 21+b08"
  axis = build_axis("python", [], listed, skip_pre_releases: true)
  expect axis.versions.join(" ") == listed and axis.undated == axis.versions
  expect axis.skipped.is_empty()
}

test "skipped versions run from oldest to newest" {
  listed = "pypy3.11-nightly 27-ea+5 8u392-b08 3.15-rc-slim 2.0-SNAPSHOT 1.0 1.0-M1 1.0b2"
  axis = build_axis("python", [], listed, skip_pre_releases: true)
  expect axis.versions == ["1.0"]
  expect axis.skipped.join(" ")
    == "1.0b2 1.0-M1 2.0-SNAPSHOT 3.15-rc-slim 8u392-b08 27-ea+5 pypy3.11-nightly"
}

test "a list is malformed even if the line at fault would be skipped" {
  expect build_axis("python", [], "3.14 3.15rc1 3.15rc1", skip_pre_releases: true) fails Problem {
    path: "python.txt",
    line: 3,
    reason: :repeated_version("3.15rc1", 2),
  }
}

test "skipping may leave an optional axis empty" {
  expect build_axis("python", [], "nightly 3.15.0a1", is_required: false, skip_pre_releases: true)
    == Axis { name: "python", skipped: ["3.15.0a1", "nightly"] }
}
