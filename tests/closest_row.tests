// Which row of the table dates a version.

import axes
import ./helpers { build_axis, dropped_with_dates, end_of_life, report, write_table }

with axes

// A version's own row.

test "a date belongs to one spelling of one version of one axis" {
  write_table(["node,18,2025-04-30", "postgres,18,2030-11-14", "python,3.10,2026-10-31"])
  expect end_of_life("node", "18") == "2025-04-30"
  expect end_of_life("postgres", "18") == "2030-11-14"
  expect end_of_life("python", each("18", "3.1", "3.10.4", "3")) == "undated"
}

test "capitals, a leading v and leading zeros are all part of a spelling" {
  write_table(["Java,2.0-RC1,2020-01-01", "Java,2.0-rc1,2021-01-01", "Java,v08,2022-01-01"])
  expect end_of_life("Java", "2.0-RC1") == "2020-01-01"
  expect end_of_life("Java", "2.0-rc1") == "2021-01-01"
  expect end_of_life("Java", "v08") == "2022-01-01"
  expect end_of_life("Java", each("2.0-Rc1", "2.0.RC1", "V08", "v8", "08")) == "undated"
  expect end_of_life("java", "2.0-rc1") == "undated"
}

test "a row drops a version that's spelled with capitals" {
  expect build_axis("Java", ["Java,2.0-RC1,2020-01-01"], "2.0-RC1 2.0").versions == ["2.0"]
}

test "a version whose row says none is kept, and reported like one that has no row" {
  rows: List<Text> = ["python,3.9,2025-10-31", "python,3.12,2028-10-31"]
  expected = build_axis("python", rows, "3.9 3.12 3.15")
  expect build_axis("python", rows + ["python,3.15,none"], "3.9 3.12 3.15") == expected
  expect expected.undated == ["3.15"]
}

// A release line's row.

test "a release line's row dates the versions that are on it, in its own axis" {
  write_table(["python,3.9.*,2025-10-31"])
  expect end_of_life("python", each("3.9", "3.9.18", "V3.9.2", "3.9rc1", "3.9-2")) == "2025-10-31"
  expect end_of_life("python", each("3", "3.90", "3.09", "3-9", "13.9", "pypy3.9")) == "undated"
  expect end_of_life("node", "3.9.18") == "undated"
}

test "each version that a release line drops is reported with that line" {
  rows: List<Text> = ["python,3.9.*,2025-10-31", "python,3.12.*,2028-10-31"]
  axis = build_axis("python", rows, "3.12.4 3.9.18 v3.9.2 3.9-slim 3.9 3.9.0rc1")
  expect axis.versions == ["3.12.4"] and axis.undated.is_empty()
  expect dropped_with_dates(axis) == [
    "3.9.0rc1 by 3.9 on 2025-10-31",
    "3.9 by 3.9 on 2025-10-31",
    "3.9-slim by 3.9 on 2025-10-31",
    "v3.9.2 by 3.9 on 2025-10-31",
    "3.9.18 by 3.9 on 2025-10-31",
  ]

  expect report(axis).last()
    == "dropped python 3.9.18: release line 3.9 reached its end of life on 2025-10-31"
}

test "a version that only looks like a row's is undated" {
  rows: List<Text> = ["python,3.9.*,2025-10-31", "python,3.12,2020-01-01", "node,3.*,2020-01-01"]
  axis = build_axis("python", rows, "3.90 3.09.1 3-9 3.12.4 pypy3.9")
  expect axis.versions == ["3-9", "3.09.1", "3.12.4", "3.90", "pypy3.9"]
  expect axis.undated == axis.versions
}

test "no zero is filled in" {
  axis = build_axis("mysql", ["mysql,8.0.*,2026-04-30"], "8 8.0 8.0.39 8.4.2")
  expect axis.versions == ["8", "8.4.2"] and axis.undated == axis.versions
  expect dropped_with_dates(axis) == ["8.0 by 8.0 on 2026-04-30", "8.0.39 by 8.0 on 2026-04-30"]
}

// Several rows that cover one version.

test "the closest row wins, whichever date is earlier" {
  rows: List<Text> = [
    "mysql,8.*,2026-04-30",
    "mysql,8.4.*,2032-04-30",
    "mysql,8.4.0,2024-07-01",
    "mysql,8.0.40,2030-01-01",
  ]

  axis = build_axis("mysql", rows, "8.0.39 8.0.40 8.4.0 8.4.2")
  expect axis.versions == ["8.0.40", "8.4.2"]
  expect report(axis) == [
    "dropped mysql 8.0.39: release line 8 reached its end of life on 2026-04-30",
    "dropped mysql 8.4.0: it reached its end of life on 2024-07-01",
  ]
}

test "the closest row wins, even if it has no date" {
  rows: List<Text> = [
    "go,1.*,2021-01-01",
    "go,1.2.*,none",
    "go,1.2.3.*,2023-01-01",
    "go,1.2.3,2020-01-01",
    "go,1.2.3.4,none",
  ]

  write_table(each(copy rows, rows.reversed()))
  expect end_of_life("go", "1.3.3") == "2021-01-01"
  expect end_of_life("go", "1.2.4") == "undated"
  expect end_of_life("go", "1.2.3.5") == "2023-01-01"
  expect end_of_life("go", "1.2.3") == "2020-01-01"
  expect end_of_life("go", "1.2.3.4") == "undated"
}

test "a row that says none wins or loses like any other" {
  rows: List<Text> = [
    "python,3.*,2026-10-31",
    "python,3.15.*,none",
    "python,3.15.0a1,2025-11-19",
    "python,3.10.99,none",
  ]

  axis = build_axis("python", rows, "3.10.14 3.10.99 3.15.0a1 3.15.1")
  expect axis.versions == ["3.10.99", "3.15.1"] and axis.undated == axis.versions
  expect dropped_with_dates(axis)
    == ["3.10.14 by 3 on 2026-10-31", "3.15.0a1 by no line on 2025-11-19"]
  expect report(axis).last() == "kept python 3.15.1: it has no end-of-life date"
}
