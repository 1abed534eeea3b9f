// Builds a test matrix's axes from the version lists and the end-of-life table in a repository.
//
//     folder = grants.readable("ci/versions")
//     for axis in axes.build(folder, run_date, ["python", "postgres"]) {
//       for line in axis.report() { Log.line(line) }
//       Console.print("{axis.name}: {axis.versions.join(" ")}")
//     }
//
// The folder holds end-of-life.csv, and NAME.txt for each axis. The package's entry in package.stet
// needs "may use files.read".

pub module

part specs/axes

must be proved
must only panic explicitly

import grants
import system
import time
import ./dates { Table }
import ./dates_csv
import ./layout { is_axis_name, is_axis_name_spec, list_path, table_path }
import ./problems
import ./results
import ./selection { Criteria }
import ./specs/lists { has_no_repeats }
import ./version_list

pub type Axis = results.Axis
pub type Dropped = results.Dropped
pub type Warning = results.Warning
pub type Problem = problems.Problem
pub type Reason = problems.Reason

// Returns one axis for each name, in the order given, without the versions whose end of life is on
// or before the run date. A required axis is never empty, and an optional one may be. A name that's
// in both lists is required. With `skip_pre_releases`, it also leaves out the pre-releases that
// haven't ended, though a required axis that lists nothing else keeps the last in the order.
pub fn build(
  folder: grants.Readable,
  run_date: time.Date,
  required: [Text],
  optional: [Text] = [],
  skip_pre_releases: Bool = false,
) -> List<Axis> fails Problem uses files.read {
  // It reads only the table and the lists that were asked for.
  claim before grants.Readable.read(_, path, _) {
    path == "end-of-life.csv" or any name in required + optional { path == "{name}.txt" }
  }

  // It has no other way to the folder, so nothing like a file's time can change the result.
  claim never uses files except [grants.Readable.read]

  // It sets no limit of its own, which would make a large file count as unreadable.
  claim before grants.Readable.read(_, _, max_bytes) { max_bytes == system.no_limit }

  // No name leads it into another folder.
  claim before grants.Readable.read(_, path, _) { not path.has('/') and not path.has('\\') }

  // The axes are the ones that were asked for, and no required one is empty.
  claim if succeeds {
    (every name in required + optional {
      any axis in result { axis.name == name }
    })
      and every axis in result {
        if required.has(axis.name) { not axis.versions.is_empty() } else { optional.has(axis.name) }
      }
  }

  // Each name gives just one axis, in the place where it's first given.
  claim if succeeds {
    names_of(result) == without_repeats_spec(required + optional)
  }

  // Each axis follows the rules, for the versions in its own file and the dates in end-of-life.csv.
  claim if succeeds {
    any read_table returned table_read {
      asked = Criteria { table: table_read, run_date, skip_pre_releases }
      matches_table_file(table_read)
        and every axis in result { matches_file(axis, required.has(axis.name), asked) }
    }
  }

  // A caller that doesn't ask has nothing skipped, and so no new line in its report.
  claim if succeeds and not skip_pre_releases {
    every axis in result { axis.skipped.is_empty() and axis.kept_pre_release is none }
  }

  // There's no matrix if a file is missing, unreadable or malformed.
  claim if succeeds { every_file_was_good() }

  // Good files always give a matrix, since a problem is true of the file that it names.
  claim if fails problem {
    is_table_fault(problem)
      or any name in required + optional { is_list_fault(problem, name, required.has(name)) }
  }

  criteria = Criteria { table: read_table(folder), run_date, skip_pre_releases }

  var built = List<Axis>()
  for name in without_repeats(required + optional) {
    built.push(read_axis(folder, name, required.has(name), criteria))
  }

  built
}

fn without_repeats(names: [Text]) -> List<Text> {
  claim result == without_repeats_spec(names)

  var kept = List<Text>()
  for name in names { kept.push_unique(name) }
  kept
}

fn read_table(folder: grants.Readable) -> Table {
  claim if succeeds { matches_table_file(result) and every_file_was_good() }
  claim if fails problem { is_table_fault(problem) }

  dates_csv.parse(read_text(folder, table_path))
}

fn read_axis(folder: grants.Readable, name: Str, is_required: Bool, criteria: Criteria) -> Axis {
  claim if succeeds {
    result.name == name and matches_file(result, is_required, criteria)
  }

  claim if succeeds and not criteria.skip_pre_releases {
    result.skipped.is_empty() and result.kept_pre_release is none
  }

  claim if succeeds and is_required { not result.versions.is_empty() }
  claim if succeeds { every_file_was_good() }
  claim if fails problem { is_list_fault(problem, name, is_required) }

  path = list_path(name)
  if not is_axis_name(name) {
    fail Problem { path, line: none, reason: :invalid_axis_name(name) }
  }

  listed = version_list.parse(path, read_text(folder, path))
  if is_required and listed.is_empty() { fail Problem { path, line: 1, reason: :no_versions } }
  selection.select(name, listed, is_required, criteria)
}

fn read_text(folder: grants.Readable, path: Str) -> Text {
  claim if succeeds {
    any grants.Readable.read(_, name, _) returned bytes { name == path and bytes == result.bytes }
  }

  claim if succeeds { grants.Readable.read never failed }
  claim if fails problem { problem.path == path and is_read_fault(problem) }

  contents = folder.read(path) catch error {
    reason: Reason = if error.reason is :missing { :missing } else { :unreadable(error.reason) }
    fail Problem { path, line: none, reason }
  }

  contents.utf8() else fail Problem { path, line: first_line_not_utf8(contents), reason: :not_utf8 }
}

fn first_line_not_utf8(contents: [u8]) -> Int {
  claim is_first_line_not_utf8(contents, result)

  at = contents.split('\n').list().find_where(line => line.utf8() is none)
    else panic("lines of UTF-8 are still UTF-8 when they're joined")
  at + 1
}
