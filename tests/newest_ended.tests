// Which version a required axis keeps when it has to keep one that has ended.

import axes
import grants
import time

with axes

const run_date = time.Date { year: 2027, month: 1, day: 7 }

const debian_rows = "debian,stretch,2022-06-30 debian,buster,2024-06-30 debian,bullseye,2026-08-31"
const python_rows = "python,3.9.*,2025-10-31 python,3.10.*,2026-10-31"

// Spaces separate the rows, and the listed versions.
fn built(
  name: Str,
  rows: Str,
  listed: Str,
  is_required: Bool = true,
  skip_pre_releases: Bool = false,
) -> axes.Axis {
  table = "axis,version,end_of_life {rows}"
  Fs.write_file("ci/versions/end-of-life.csv", table.replace(" ", "\n"))
  Fs.write_file("ci/versions/{name}.txt", listed.replace(" ", "\n"))
  required: List<Text> = if is_required { [name] } else { [] }
  axes.build(grants.readable("ci/versions"), run_date, required, [name], skip_pre_releases)[0]
}

fn drops(axis: axes.Axis) -> List<Text> { axis.dropped.map(dropped => dropped.version) }

fn report(axis: axes.Axis) -> List<Text> { axis.report().map(line => "{line}") }

test "of several names, the one that ended last is kept" {
  axis = built("debian", debian_rows, "stretch buster bullseye")
  expect axis.versions == ["bullseye"]
  expect report(axis) == [
    "dropped debian buster: it reached its end of life on 2024-06-30",
    "dropped debian stretch: it reached its end of life on 2022-06-30",
    "warning: kept debian bullseye so that the axis isn't empty, but it reached its end of life on 2026-08-31",
  ]
}

test "the same name is kept when a pre-release is skipped" {
  axis = built("debian", debian_rows, "stretch buster bullseye 14-rc1", skip_pre_releases: true)
  expect axis.versions == ["bullseye"] and axis.skipped == ["14-rc1"]
}

test "an optional axis drops its names in alphabetical order, whenever they ended" {
  axis = built("debian", debian_rows, "stretch buster bullseye", is_required: false)
  expect axis.versions.is_empty() and drops(axis) == ["bullseye", "buster", "stretch"]
}

test "a numbered version is kept over a name that ended before it" {
  axis = built("python", "{python_rows} python,pypy3.9,2024-08-28", "pypy3.9 3.10.14 3.9.18")
  expect axis.versions == ["3.10.14"] and axis.warning?.release_line == "3.10"
  expect drops(axis) == ["3.9.18", "pypy3.9"]
}

test "a tie goes to the last in the order" {
  axis = built("python", "{python_rows} python,pypy3.9,2026-10-31", "pypy3.9 3.10.14 3.9.18")
  expect axis.versions == ["pypy3.9"] and drops(axis) == ["3.9.18", "3.10.14"]
}

test "numbered versions go by their numbers, with or without a v" {
  axis = built("node", "node,20.*,2026-04-30 node,21.*,2024-06-01", "v20.19.0 21.7.3")
  expect axis.versions == ["21.7.3"]
}

test "versions with one name go by their numbers, in any case, and only the last one's date counts" {
  rows = "os,ubuntu-20.04,2025-05-31 os,Ubuntu-23.10,2024-07-11 os,centos-7,2024-06-30"
    + " os,debian-11,2024-08-14"

  axis = built("os", rows, "ubuntu-20.04 Ubuntu-23.10 centos-7")
  expect axis.versions == ["Ubuntu-23.10"] and drops(axis) == ["centos-7", "ubuntu-20.04"]

  with_debian = built("os", rows, "ubuntu-20.04 Ubuntu-23.10 centos-7 debian-11")
  expect with_debian.versions == ["debian-11"]
  expect drops(with_debian) == ["centos-7", "ubuntu-20.04", "Ubuntu-23.10"]
}

test "net462 counts as newer than net8.0" {
  rows = "dotnet,net462,2022-04-26 dotnet,net8.0,2026-11-10"
  expect built("dotnet", rows, "net462 net8.0").versions == ["net462"]
}
