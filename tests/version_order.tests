// Checks the order of versions against what they mean. The claims compare the order with
// specs/version_order.stet, so they can't show that the order itself is the right one.

import axes
import ./helpers { build_matrix, write_list }

with axes

// Spaces separate the versions. They're listed newest first, so a tie would leave two out of order.
fn expect_ascending(versions: Str) {
  write_list("lang", versions.words().list().reversed().join(" "))
  expect build_matrix(["lang"])[0].versions.join(" ") == versions
}

test "numbers are compared by value, however long they are" {
  expect_ascending("0 0.1 2.7 3 3.0 3.9 3.9.2 3.9.18 3.10 010 11 2019")
  expect_ascending("1.9 1.99999999999999999999 1.100000000000000000000")
}

test "a pre-release comes before its release" {
  expect_ascending("3.13.9 3.14.0.dev1 3.14.0a2 3.14.0a10 3.14.0b1 3.14.0rc1 3.14.0 3.14.1")
  expect_ascending("2.0-SNAPSHOT 2.0-alpha 2.0-beta.2 2.0-beta.11 2.0-preview.1 2.0-RC1 2.0")
  expect_ascending("24 25-ea 25")
}

test "every pre-release word is at its stage, in any case and after any separator" {
  in_order = each(
    "dev snapshot ea alpha beta milestone preview rc",
    "dev nightly ea a b m pre cr",
    "dev canary ea a beta m preview cr",
  )

  words = each(copy in_order, in_order.upper_ascii()).words().map(word => copy word)
  separator = each("", ".", "-", "_")

  // An earlier stage comes first even if its number is higher.
  pre_releases = words.flat_map(word => ["2.0{separator}{word}1", "2.0{separator}{word}10"])
  expect_ascending("1.9 {pre_releases.join(" ")} 2.0")
}

test "only a lone letter needs a number to mark a pre-release" {
  expect_ascending("2-dev 2-snapshot 2-ea 2-alpha 2-beta 2-pre 2-preview 2-rc 2 2-a 2-b 2-m")

  letter = each("a", "b", "m")
  expect_ascending("2{letter}1 2-{letter}2 2-{letter}.3 2.{letter}.4 2")
  expect_ascending("2 2{letter} 2-{letter}+1 2-{letter}.x 2{letter}-1 2{letter}.2 2-{letter}-3")
}

test "a word that only resembles a pre-release word isn't one" {
  word = each("c", "de", "devel", "e", "mile", "night", "post", "prerelease", "r", "snap")
  expect_ascending("2.0 2.0-{word} 2.0-{word}1 2.0.1")
}

test "any other suffix comes after its release, and before the next" {
  expect_ascending("3.13 3.13t 3.13.1 3.14")
  expect_ascending("1.1.1 1.1.1a 1.1.1b 1.1.1w 3.0")
  expect_ascending("8 8u92 8u392 11")
  expect_ascending("2008 2008R2 2012")
  expect_ascending("17 17.0 17-alpine 17.0-Bookworm 17-slim 17.0.1")
}

test "a pre-release comes before its release, even if just one of them ends in zero" {
  expect_ascending("3.13 3.14.0a1 3.14b1 3.14.0-beta.2 3.14.0rc1 3.14 3.14.1rc1")
  expect_ascending("24 25.0.0-ea 25 25.0.1")
}

test "pre-releases are in order as their own projects write them" {
  expect_ascending(
    each(
      "3.0.0-M1 3.0.0-M3 3.0.0-RC1 3.0.0",
      "6.0.0.Beta3 6.0.0.CR2 6.0.0",
      "1.75.0-nightly 1.75.0-beta.1 1.75.0",
      "15.0.0-canary.9 15.0.0-rc.1 15.0.0",
      "3.14.0-beta.1 3.14.0b2 3.14.0-beta.3",
      "1.0-a.3 1.0-b.2 1.0",
    )
  )
}

test "a build comes right after its release" {
  expect_ascending("21-ea+9 21-ea+35 21 21+9 21+35 21.0.1+12 21.0.2 21.0.2+13 22+36")
  expect_ascending("1.8.0_392-rc1 1.8.0_392 1.8.0_392+b08 1.8.0_402")
}

test "a word in a build doesn't make a pre-release" {
  word = each("dev", "snapshot", "ea", "a", "alpha", "b", "beta", "pre", "preview", "rc")
  expect_ascending("2.0 2.0+{word}1 2.0+{word}10 2.0.1")
}

test "a leading v is ignored" { expect_ascending("v8 9 V10 18 v20") }

test "names come after numbered versions" {
  expect_ascending("3.13 9999 beta nightly pypy3.9 pypy3.10 stable vnext")
}

test "names are in alphabetical order, even those that mark a pre-release after a number" {
  expect_ascending("a1 alpha beta Canary DEV ea latest nightly pre preview rc snapshot stable")
  expect_ascending("pypy3.10 pypy3.11-dev pypy3.11 stable")
}

test "spellings of one number are ordered as text" { expect_ascending("3-9 3.09 3.9 v3.9") }

// Every way to write each of a few hundred releases.

// These aren't in order as text.
const numbers: List<Int> = [0, 2, 10]

// The stages of one release from the earliest, each with the ways that projects write it.
const stages: List<List<Text>> = [
  [".dev1", "-dev.1"],
  ["-SNAPSHOT", "-nightly", "-canary.3"],
  ["a1", "-a.1", "-alpha.1", ".Alpha1"],
  ["a2", "-a.2", "-alpha.2", ".Alpha2"],
  ["b1", "-b.1", "-beta.1", ".Beta1"],
  ["b2", "-b.2", "-beta.2", ".Beta2"],
  ["-M1", ".M1", "-milestone-1"],
  ["-M2", ".M2", "-milestone-2"],
  [".pre1", "-preview.1"],
  [".pre2", "-preview.2"],
  ["rc2", "-rc.2", ".RC2", ".CR2"],
  ["rc10", "-rc.10", ".CR10"],
  [""],
  [".post1"],
]

// A build of a release is still that release.
const builds: List<Text> = ["", "+1", "+35", "+b08", "+a1b2c3", "+dev", "+ubuntu.22"]

// The ways to write a release's numbers, with and without the zeros at their end.
fn written(major: Int, minor: Int, patch: Int) -> List<Text> {
  var ways: List<Text> = ["{major}.{minor}.{patch}.0", "{major}.{minor}.{patch}"]
  if patch == 0 { ways.push("{major}.{minor}") }
  if patch == 0 and minor == 0 { ways.push("{major}") }
  ways
}

// Each release from the oldest, as a list of its spellings.
fn releases() -> List<List<Text>> {
  var found = List<List<Text>>()
  for major in numbers {
    for minor in numbers {
      for patch in numbers {
        starts = written(major, minor, patch)
        for stage in stages {
          found.push(joined(["", "v"], joined(starts, joined(stage, builds))))
        }
      }
    }
  }

  found
}

fn joined(starts: [Text], ends: [Text]) -> List<Text> {
  starts.flat_map(start => ends.map(end => "{start}{end}"))
}

test "an older release never comes after a newer one, however either is written" {
  var places = Map<Text, Int>()
  for place, spellings in releases() {
    for spelling in spellings { places[spelling] = place }
  }

  write_list("lang", places.keys().reversed().join(" "))
  versions = build_matrix(["lang"])[0].versions
  expect versions.size == places.size

  var out_of_order = List<Text>()
  for at in 1..versions.size {
    (earlier, later) = (versions[at - 1], versions[at])
    if places[earlier] > places[later] { out_of_order.push("{earlier} before {later}") }
  }

  expect out_of_order == []
}
