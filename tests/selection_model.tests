// Compares what's kept, dropped and skipped with a plain model, which is written from the spec's
// words.

import axes
import ./helpers { build_matrix, write_list, write_table }

with axes

// Sets of versions from oldest to newest, which isn't their order as text. In the second, both the
// oldest and the newest are pre-releases. The last two have names, some of which are shared.
const version_sets: List<List<Text>> = [
  ["3.9", "3.10rc1", "3.10", "3.10.2", "10"],
  ["3.9b1", "3.9", "3.10rc1", "3.10+dev", "nightly"],
  ["v9", "10", "pypy3.9", "PyPy3.10", "stable"],
  ["nightly", "py3.9", "py3.10rc1", "pypy3.9", "vnext"],
]

const pre_releases: List<Text> = ["3.9b1", "3.10rc1", "nightly", "py3.10rc1"]

table name_of(version: Str) -> Str {
  "nightly"               => "nightly"
  "py3.9" or "py3.10rc1"  => "py"
  "pypy3.9" or "PyPy3.10" => "pypy"
  "stable"                => "stable"
  "vnext"                 => "vnext"
  else                    => "numbered"
}

// The run date is the first of a year, so that a comparison of months or days would be wrong.
const run_date = "2027-01-01"

table Status    | end_of_life: Str {
  unlisted      | "2030-01-01"
  undated       | ""
  ended_before  | "2026-12-31"
  ends_today    | "2027-01-01"
  ends_tomorrow | "2027-01-02"
}

// The versions that the files may have, and what the caller asks for.
data Call { known: List<Text>, is_required: Bool, skip_pre_releases: Bool }

// What a caller is told about an axis.
data Outcome {
  versions: List<Text> = [],
  dropped: List<Text> = [],
  skipped: List<Text> = [],
  undated: List<Text> = [],
  warned: List<Text> = [],
  kept_pre_release: Text? = none,
}

fn modeled(statuses: [Status], call: Call) -> Outcome {
  var outcome = Outcome {}, without_date = List<Text>()
  for at, status in statuses {
    version = call.known[at]
    is_unwanted = call.skip_pre_releases and pre_releases.has(version)
    match status {
      :unlisted => {}
      :undated | :ends_tomorrow if is_unwanted => outcome.skipped.push(version)
      :undated | :ends_tomorrow => outcome.versions.push(version)
      :ended_before | :ends_today => outcome.dropped.push("{version} {status.end_of_life}")
    }

    if status is :undated { without_date.push(version) }
  }

  if call.is_required and outcome.versions.is_empty() and not outcome.dropped.is_empty() {
    newest = outcome.dropped.remove(place_of_newest(outcome.dropped))
    outcome.versions.push(newest.cut(' ').0)
    outcome.warned.push(newest)
  }

  if call.is_required and outcome.versions.is_empty() and outcome.skipped.pop() is some(last) {
    outcome.versions.push(last)
    outcome.kept_pre_release = last
  }

  outcome.undated = without_date.filter(version => outcome.versions.has(version))
  outcome
}

// Each of `ended` is a version, a space and its date, and they're in the order of their versions.
fn place_of_newest(ended: [Text]) -> Int {
  var last_places = Map<Text, Int>()
  for at, entry in ended { last_places[name_of(entry.cut(' ').0)] = at }
  last_places.values().max_by(at => (ended[at].last_bytes(10), at)) else panic("none has ended")
}

// The files have the versions in the given order. The table also has long-past dates for the same
// versions of another axis.
fn build_mix(statuses: [Status], call: Call, order: [Int]) -> List<axes.Axis> {
  var listed = List<Text>(), rows = List<Text>()
  for at in order {
    version = call.known[at]
    if statuses[at] is not :unlisted { listed.push(version) }
    if statuses[at] is not :undated { rows.push("lang,{version},{statuses[at].end_of_life}") }
    rows.push("other,{version},1999-01-01")
  }

  write_list("lang", listed.join(" "))
  write_table(rows)
  if call.is_required {
    build_matrix(["lang"], [], run_date, call.skip_pre_releases)
  } else {
    build_matrix([], ["lang"], run_date, call.skip_pre_releases)
  }
}

fn outcome_of(axis: axes.Axis) -> Outcome {
  Outcome {
    versions: axis.versions,
    dropped: axis.dropped.map(dropped => "{dropped.version} {dropped.end_of_life}"),
    skipped: axis.skipped,
    undated: axis.undated,
    warned: if axis.warning is some(warning) {
      ["{warning.version} {warning.end_of_life}"]
    } else {
      []
    },
    kept_pre_release: axis.kept_pre_release,
  }
}

test "every mix of five versions' dates gives the model's axis, however the files are ordered" {
  call = Call {
    known: each(version_sets),
    is_required: each(true, false),
    skip_pre_releases: each(false, true),
  }

  first = each(Status.all)
  for mix in 0..625 {
    statuses = [first] + [1, 5, 25, 125].map(place => Status.all[mix / place % 5])
    if call.is_required and statuses.all(status => status is :unlisted) {
      expect build_mix(statuses, call, [0, 1, 2, 3, 4]) fails axes.Problem {
        reason: :no_versions,
        ..,
      }

      continue
    }

    matrix = build_mix(statuses, call, [4, 1, 0, 3, 2])
    expect matrix.map(outcome_of) == [modeled(statuses, call)]
    expect matrix == build_mix(statuses, call, [2, 3, 0, 1, 4])
  }
}
