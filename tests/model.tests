// Compares the package with a plain model, which is written from the spec's words.

import axes
import grants
import time

// The versions from oldest to newest, which isn't their order as text.
const known: List<Text> = ["3.9", "3.10rc1", "3.10", "3.10.2", "10"]

// The run date is the first of a year, so that a comparison of months or days would be wrong.
const run_date = time.Date { year: 2027, month: 1, day: 1 }

table Status    | end_of_life: Str {
  unlisted      | "2030-01-01"
  undated       | ""
  ended_before  | "2026-12-31"
  ends_today    | "2027-01-01"
  ends_tomorrow | "2027-01-02"
}

// What a caller is told about an axis.
data Outcome {
  versions: List<Text> = [],
  dropped: List<Text> = [],
  undated: List<Text> = [],
  warned: List<Text> = [],
}

fn modeled(statuses: [Status], is_required: Bool) -> Outcome {
  var outcome = Outcome {}
  for at, status in statuses {
    match status {
      :unlisted => {}
      :undated | :ends_tomorrow => outcome.versions.push(known[at])
      :ended_before | :ends_today => outcome.dropped.push("{known[at]} {status.end_of_life}")
    }

    if status is :undated { outcome.undated.push(known[at]) }
  }

  if is_required and outcome.versions.is_empty() and outcome.dropped.pop() is some(newest) {
    outcome.versions.push(newest.cut(' ').0)
    outcome.warned.push(newest)
  }

  outcome
}

// The files have the versions in the given order. The table also has long-past dates for the same
// versions of another axis.
fn built(statuses: [Status], is_required: Bool, order: [Int]) -> List<axes.Axis> {
  var list = "", rows = "axis,version,end_of_life\n"
  for at in order {
    if statuses[at] is not :unlisted { list.add("{known[at]}\n") }
    if statuses[at] is not :undated { rows.add("lang,{known[at]},{statuses[at].end_of_life}\n") }
    rows.add("other,{known[at]},1999-01-01\n")
  }

  var disk = axes.fake_disk("ci", [("lang.txt", list), ("end-of-life.csv", rows)])
  with Fs, Disk, FileInfo, FileControl = edit disk {
    folder = grants.readable("ci")
    if is_required {
      axes.build(folder, run_date, ["lang"])
    } else {
      axes.build(folder, run_date, [], ["lang"])
    }
  }
}

fn outcome_of(axis: axes.Axis) -> Outcome {
  Outcome {
    versions: axis.versions,
    dropped: axis.dropped.map(dropped => "{dropped.version} {dropped.end_of_life}"),
    undated: axis.undated,
    warned: if axis.warning is some(warning) {
      ["{warning.version} {warning.end_of_life}"]
    } else {
      []
    },
  }
}

test "every mix of five versions' dates gives the model's axis, however the files are ordered" {
  is_required = each(true, false)
  first = each(Status.all)
  for mix in 0..625 {
    statuses = [first] + [1, 5, 25, 125].map(place => Status.all[mix / place % 5])
    if is_required and statuses.all(status => status is :unlisted) {
      expect built(statuses, is_required, [0, 1, 2, 3, 4]) fails axes.Problem {
        reason: :no_versions,
        ..,
      }

      continue
    }

    matrix = built(statuses, is_required, [4, 1, 0, 3, 2])
    expect matrix.map(outcome_of) == [modeled(statuses, is_required)]
    expect matrix == built(statuses, is_required, [2, 3, 0, 1, 4])
  }
}
