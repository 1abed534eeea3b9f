// Which versions are dropped on a run date.

import axes { Axis, Dropped }
import ./helpers { build_axis, date, dropped_versions, report }

with axes

const rows: List<Text> = [
  "node,8,2019-12-31",
  "node,18,2025-04-30",
  "node,19,2023-06-01",
  "node,20,2026-04-30",
  "node,22,2027-04-30",
  "node,99,9999-12-31",
]

test "a version is dropped from the day of its end of life" {
  expect build_axis("node", rows, "20 22", run_date: "2026-04-29")
    == Axis { name: "node", versions: ["20", "22"] }

  dropped = Dropped { axis: "node", version: "20", end_of_life: date("2026-04-30") }
  expect build_axis("node", rows, "20 22", run_date: each("2026-04-30", "2026-05-01"))
    == Axis { name: "node", versions: ["22"], dropped: [dropped] }
  expect "{dropped}" == "dropped node 20: it reached its end of life on 2026-04-30"
}

test "a release line may end on a leap day" {
  go_rows: List<Text> = ["go,1.22.*,2028-02-29"]
  day_before = build_axis("go", go_rows, "1.22.5 1.30", run_date: "2028-02-28")
  expect day_before.versions == ["1.22.5", "1.30"]

  axis = build_axis("go", go_rows, "1.22.5 1.30", run_date: "2028-02-29")
  expect axis.versions == ["1.30"]
  expect report(axis) == [
    "dropped go 1.22.5: release line 1.22 reached its end of life on 2028-02-29",
    "kept go 1.30: it has no end-of-life date",
  ]
}

test "a newer version can end before an older one" {
  axis = build_axis("node", rows, "20 19 8 18", run_date: "2024-01-01")
  expect axis.versions == ["18", "20"] and axis.warning is none
  expect dropped_versions(axis) == ["8", "19"]
}

test "an optional axis may become empty" {
  axis = build_axis("node", rows, "18 19 8", is_required: false)
  expect axis.versions.is_empty() and axis.warning is none and axis.dropped.size == 3
}

test "an undated version is kept, and then nothing past its end of life is" {
  axis = build_axis("node", rows, "18 6 20")
  expect axis.versions == ["6"] and axis.undated == ["6"] and axis.warning is none
}

test "the first and last dates that can be written" {
  expect build_axis("node", rows, "8 99", run_date: "0000-01-01").versions == ["8", "99"]
  expect build_axis("node", rows, "8 99", run_date: "9999-12-30").warning is none
  expect build_axis("node", rows, "8 99", run_date: "9999-12-31").warning?.version == "99"
}
