import ./dates

const rows = """
  axis,version,end_of_life
  node,8,2019-12-31
  node,18,2025-04-30
  node,19,2023-06-01
  node,20,2026-04-30
  node,22,2027-04-30
  node,99,9999-12-31
  """

fn date(text: Str) -> time.Date { time.Date.parse(text) else panic("not a date") }

fn node(listed: Str, run_date: Str, is_required: Bool = true) -> Axis {
  select(
    "node",
    listed.words().map(word => copy word),
    is_required,
    dates.parse(rows),
    date(run_date),
    skip_pre_releases: false,
  )
}

test "a version is dropped from the day of its end of life" {
  expect node("20 22", "2026-04-29") == Axis { name: "node", versions: ["20", "22"] }

  dropped = Dropped { axis: "node", version: "20", end_of_life: date("2026-04-30") }
  expect node("20 22", each("2026-04-30", "2026-05-01"))
    == Axis { name: "node", versions: ["22"], dropped: [dropped] }
  expect "{dropped}" == "dropped node 20: it reached its end of life on 2026-04-30"
}

test "a newer version can end before an older one" {
  axis = node("20 19 8 18", "2024-01-01")
  expect axis.versions == ["18", "20"] and axis.warning is none
  expect axis.dropped.map(dropped => dropped.version) == ["8", "19"]
}

test "a required axis keeps its newest version, and not the one that ended last" {
  axis = node("18 19 8", "2027-01-07")
  expect axis.versions == ["19"] and axis.undated.is_empty()
  expect axis.dropped.map(dropped => dropped.version) == ["8", "18"]
  expect axis.warning.map(warning => "{warning}")
    == "kept node 19 so that the axis isn't empty, but it reached its end of life on 2023-06-01"
}

test "an optional axis may become empty" {
  axis = node("18 19 8", "2027-01-07", is_required: false)
  expect axis.versions.is_empty() and axis.warning is none and axis.dropped.size == 3
}

test "an undated version is kept, and then nothing past its end of life is" {
  axis = node("18 6 20", "2027-01-07")
  expect axis.versions == ["6"] and axis.undated == ["6"] and axis.warning is none
}

test "the first and last dates that can be written" {
  expect node("8 99", "0000-01-01").versions == ["8", "99"]
  expect node("8 99", "9999-12-30").warning is none
  expect node("8 99", "9999-12-31").warning?.version == "99"
}
