// Checks the order of versions against what they mean. The claims compare the order with
// version_order.stet, so they can't show that the order itself is the right one.

import axes
import grants
import time

const run_date = time.Date { year: 2027, month: 1, day: 7 }

// These aren't in order as text.
const numbers: List<Int> = [0, 2, 10]

// The stages of one release from the earliest, each with the ways that projects write it.
const stages: List<List<Text>> = [
  [".dev1", "-dev.1"],
  ["-SNAPSHOT", "-nightly", "-canary.3"],
  ["a1", "-a.1", "-alpha.1", ".Alpha1"],
  ["a2", "-a.2", "-alpha.2", ".Alpha2"],
  ["b1", "-b.1", "-beta.1", ".Beta1"],
  ["b2", "-b.2", "-beta.2", ".Beta2"],
  ["-M1", ".M1", "-milestone-1"],
  ["-M2", ".M2", "-milestone-2"],
  [".pre1", "-preview.1"],
  [".pre2", "-preview.2"],
  ["rc2", "-rc.2", ".RC2", ".CR2"],
  ["rc10", "-rc.10", ".CR10"],
  [""],
  [".post1"],
]

// A build of a release is still that release.
const builds: List<Text> = ["", "+1", "+35", "+b08", "+a1b2c3", "+dev", "+ubuntu.22"]

// The ways to write a release's numbers, with and without the zeros at their end.
fn written(major: Int, minor: Int, patch: Int) -> List<Text> {
  var ways: List<Text> = ["{major}.{minor}.{patch}.0", "{major}.{minor}.{patch}"]
  if patch == 0 { ways.push("{major}.{minor}") }
  if patch == 0 and minor == 0 { ways.push("{major}") }
  ways
}

// Each release from the oldest, as a list of its spellings.
fn releases() -> List<List<Text>> {
  var found = List<List<Text>>()
  for major in numbers {
    for minor in numbers {
      for patch in numbers {
        starts = written(major, minor, patch)
        for stage in stages {
          found.push(joined(["", "v"], joined(starts, joined(stage, builds))))
        }
      }
    }
  }

  found
}

fn joined(starts: [Text], ends: [Text]) -> List<Text> {
  starts.flat_map(start => ends.map(end => "{start}{end}"))
}

test "an older release never comes after a newer one, however either is written" with axes {
  var places = Map<Text, Int>()
  for place, spellings in releases() {
    for spelling in spellings { places[spelling] = place }
  }

  Fs.write_file("ci/versions/lang.txt", places.keys().reversed().join("\n"))
  versions = axes.build(grants.readable("ci/versions"), run_date, ["lang"])[0].versions
  expect versions.size == places.size

  var out_of_order = List<Text>()
  for at in 1..versions.size {
    (earlier, later) = (versions[at - 1], versions[at])
    if places[earlier] > places[later] { out_of_order.push("{earlier} before {later}") }
  }

  expect out_of_order == []
}
