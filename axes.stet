// Builds a test matrix's axes from the version lists and the end-of-life table in a repository.
//
//     folder = grants.readable("ci/versions")
//     for axis in axes.build(folder, run_date, ["python", "postgres"]) {
//       for line in axis.report() { Log.line(line) }
//       Console.print("{axis.name}: {axis.versions.join(" ")}")
//     }
//
// The folder holds end-of-life.csv, and NAME.txt for each axis. The package's entry in package.stet
// needs "may use files.read".

pub module

import grants
import time
import ./dates { Table }
import ./layout { is_axis_name, list_path, table_path }
import ./problems
import ./selection
import ./version_list

pub type Axis = selection.Axis
pub type Dropped = selection.Dropped
pub type Warning = selection.Warning
pub type Problem = problems.Problem
pub type Reason = problems.Reason

// Returns one axis for each name, in the order given, without the versions whose end of life is on
// or before the run date. A required axis is never empty, and an optional one may be. A name that's
// in both lists is required.
pub fn build(
  folder: grants.Readable,
  run_date: time.Date,
  required: [Text],
  optional: [Text] = [],
) -> List<Axis> fails Problem uses files.read {
  table = dates.parse(read_text(folder, table_path))

  var built = List<Axis>()
  for name in required + optional {
    if built.any(axis => axis.name == name) { continue }
    is_required = required.has(name)
    listed = read_versions(folder, name, is_required)
    built.push(selection.select(name, listed, is_required, table, run_date))
  }

  built
}

fn read_versions(folder: grants.Readable, name: Str, is_required: Bool) -> List<Text> {
  path = list_path(name)
  if not is_axis_name(name) {
    fail Problem { path, line: none, reason: :invalid_axis_name(name) }
  }

  listed = version_list.parse(path, read_text(folder, path))
  if is_required and listed.is_empty() { fail Problem { path, line: 1, reason: :no_versions } }
  listed
}

fn read_text(folder: grants.Readable, path: Str) -> Text {
  contents = folder.read(path) catch error {
    reason: Reason = if error.reason is :missing { :missing } else { :unreadable(error.reason) }
    fail Problem { path, line: none, reason }
  }

  contents.utf8() else fail Problem { path, line: first_line_not_utf8(contents), reason: :not_utf8 }
}

fn first_line_not_utf8(contents: [u8]) -> Int {
  at = contents.split('\n').list().find_where(line => line.utf8() is none)
    else panic("lines of UTF-8 are still UTF-8 when they're joined")
  at + 1
}
