// Which version a required axis keeps when it would otherwise be empty.

import axes { Axis, Dropped }
import ./helpers {
  build_axis, build_matrix, date, dropped_versions, dropped_with_dates, report, write_list,
  write_table,
}

with axes

const debian_rows: List<Text> = [
  "debian,stretch,2022-06-30", "debian,buster,2024-06-30", "debian,bullseye,2026-08-31",
]

const python_rows: List<Text> = ["python,3.9.*,2025-10-31", "python,3.10.*,2026-10-31"]

// The newest that has ended.

test "of numbered versions, the last in the order is kept, and not the one that ended last" {
  rows: List<Text> = ["node,8,2019-12-31", "node,18,2025-04-30", "node,19,2023-06-01"]
  axis = build_axis("node", rows, "18 19 8")
  expect axis.versions == ["19"] and axis.undated.is_empty()
  expect dropped_versions(axis) == ["8", "18"]
  expect axis.warning.map(warning => "{warning}")
    == "kept node 19 so that the axis isn't empty, but it reached its end of life on 2023-06-01"
}

test "numbered versions go by their numbers, with or without a v" {
  axis = build_axis("node", ["node,20.*,2026-04-30", "node,21.*,2024-06-01"], "v20.19.0 21.7.3")
  expect axis.versions == ["21.7.3"]
}

test "of four spellings of one number, the last as text is kept" {
  axis = build_axis("pg", ["pg,9.*,2021-11-11"], "9.6.0 v9.6 9.06 9.6")
  expect axis.versions == ["v9.6"] and axis.warning?.release_line == "9"
  expect dropped_versions(axis) == ["9.06", "9.6", "9.6.0"]
}

test "a release line's date earns the warning, as a version's own does" {
  rows: List<Text> = ["java,22.*,2024-09-17", "java,23.*,2027-01-07"]
  listed = "23.0.2 22.0.2+9 23+37"

  axis = build_axis("java", rows, listed)
  expect axis.versions == ["23.0.2"] and axis.warning?.release_line == "23"
  expect dropped_with_dates(axis) == ["22.0.2+9 by 22 on 2024-09-17", "23+37 by 23 on 2027-01-07"]
  expect report(axis).last()
    == "warning: kept java 23.0.2 so that the axis isn't empty, but release line 23 reached its end of life on 2027-01-07"

  optional = build_axis("java", rows, listed, is_required: false)
  expect optional.versions.is_empty() and optional.dropped.size == 3 and optional.warning is none

  day_before = build_axis("java", rows, listed, run_date: "2027-01-06")
  expect day_before.versions == ["23+37", "23.0.2"] and day_before.warning is none
}

test "of several names, the one that ended last is kept" {
  axis = build_axis("debian", debian_rows, "stretch buster bullseye")
  expect axis.versions == ["bullseye"]
  expect report(axis) == [
    "dropped debian buster: it reached its end of life on 2024-06-30",
    "dropped debian stretch: it reached its end of life on 2022-06-30",
    "warning: kept debian bullseye so that the axis isn't empty, but it reached its end of life on 2026-08-31",
  ]
}

test "an optional axis keeps no name, and drops them in alphabetical order, whenever they ended" {
  axis = build_axis("debian", debian_rows, "stretch buster bullseye", is_required: false)
  expect axis.versions.is_empty() and dropped_versions(axis) == ["bullseye", "buster", "stretch"]
}

test "a numbered version is kept over a name that ended before it" {
  axis = build_axis("python", python_rows + ["python,pypy3.9,2024-08-28"], "pypy3.9 3.10.14 3.9.18")
  expect axis.versions == ["3.10.14"] and axis.warning?.release_line == "3.10"
  expect dropped_versions(axis) == ["3.9.18", "pypy3.9"]
}

test "a tie goes to the last in the order" {
  axis = build_axis("python", python_rows + ["python,pypy3.9,2026-10-31"], "pypy3.9 3.10.14 3.9.18")
  expect axis.versions == ["pypy3.9"] and dropped_versions(axis) == ["3.9.18", "3.10.14"]
}

test "versions with one name go by their numbers, in any case, and only the last one's date counts" {
  rows: List<Text> = [
    "os,ubuntu-20.04,2025-05-31",
    "os,Ubuntu-23.10,2024-07-11",
    "os,centos-7,2024-06-30",
    "os,debian-11,2024-08-14",
  ]

  axis = build_axis("os", rows, "ubuntu-20.04 Ubuntu-23.10 centos-7")
  expect axis.versions == ["Ubuntu-23.10"]
  expect dropped_versions(axis) == ["centos-7", "ubuntu-20.04"]

  with_debian = build_axis("os", rows, "ubuntu-20.04 Ubuntu-23.10 centos-7 debian-11")
  expect with_debian.versions == ["debian-11"]
  expect dropped_versions(with_debian) == ["centos-7", "ubuntu-20.04", "Ubuntu-23.10"]
}

test "net462 counts as newer than net8.0" {
  rows: List<Text> = ["dotnet,net462,2022-04-26", "dotnet,net8.0,2026-11-10"]
  expect build_axis("dotnet", rows, "net462 net8.0").versions == ["net462"]
}

// When the caller asks to skip pre-releases.

test "the same name is kept when a pre-release is skipped" {
  axis =
    build_axis("debian", debian_rows, "stretch buster bullseye 14-rc1", skip_pre_releases: true)
  expect axis.versions == ["bullseye"] and axis.skipped == ["14-rc1"]
}

test "a version that has ended is kept sooner than one that can be skipped" {
  rows: List<Text> = ["python,3.8,2024-10-07", "python,3.9.*,2025-10-31"]
  ended = each("3.9", "3.9rc1")
  axis = build_axis("python", rows, "3.15.0a1 {ended} 3.8", skip_pre_releases: true)
  expect axis.versions == [ended]
  expect report(axis) == [
    "dropped python 3.8: it reached its end of life on 2024-10-07",
    "skipped python 3.15.0a1: it's a pre-release",
    "warning: kept python {ended} so that the axis isn't empty, but release line 3.9 reached its end of life on 2025-10-31",
  ]
}

test "a pre-release that has ended can be the newest that has, and gets the usual warning" {
  axis = build_axis("python", python_rows, "3.9.18 3.10.0rc1 3.15.0a1", skip_pre_releases: true)
  expect axis.versions == ["3.10.0rc1"] and axis.skipped == ["3.15.0a1"]
  expect axis.warning?.version == "3.10.0rc1" and axis.kept_pre_release is none
}

test "if none has ended, the last pre-release in the order is kept, with a warning" {
  rows: List<Text> = ["python,3.14.*,2030-10-31", "python,3.15.*,none"]

  dated = build_axis("python", rows, "3.14.0rc2 3.14.0rc1", skip_pre_releases: true)
  expect dated.versions == ["3.14.0rc2"] and dated.skipped == ["3.14.0rc1"]
  expect dated.undated.is_empty() and dated.kept_pre_release == "3.14.0rc2"

  undated = build_axis("python", rows, "3.15.0a1 3.14.0rc2", skip_pre_releases: true)
  expect undated.versions == ["3.15.0a1"] and undated.skipped == ["3.14.0rc2"]
  expect undated.undated == ["3.15.0a1"]
  expect report(undated) == [
    "skipped python 3.14.0rc2: it's a pre-release",
    "kept python 3.15.0a1: it has no end-of-life date",
    "warning: kept python 3.15.0a1 so that the axis isn't empty, but it's a pre-release",
  ]
}

test "the dates of pre-releases that haven't ended don't decide which is kept" {
  rows: List<Text> = ["python,beta,2030-01-01", "python,nightly,2028-01-01"]
  axis = build_axis("python", rows, "nightly beta 3.15.0a1", skip_pre_releases: true)
  expect axis.versions == ["nightly"] and axis.kept_pre_release == "nightly"
}

test "in one call, a required axis keeps a pre-release and an optional one keeps nothing" {
  write_table(["node,18.*,2025-04-30"])
  write_list("python", "3.15.0a1 3.15.0b1")
  write_list("node", "18.20.4 25.0.0-rc.1")

  python = Axis {
    name: "python",
    versions: ["3.15.0b1"],
    skipped: ["3.15.0a1"],
    undated: ["3.15.0b1"],
    kept_pre_release: "3.15.0b1",
  }

  dropped = Dropped {
    axis: "node",
    version: "18.20.4",
    end_of_life: date("2025-04-30"),
    release_line: "18",
  }

  node = Axis { name: "node", dropped: [dropped], skipped: ["25.0.0-rc.1"] }
  expect build_matrix(["python"], optional: ["node"], skip_pre_releases: true) == [python, node]
}
