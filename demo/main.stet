// A pipeline step that uses the package. It prints the matrix as JSON, and logs what it left out.
//
//     matrix demo/versions 2027-01-07 python postgres --optional mysql

import axes
import cli
import grants
import json
import time

// Prints a test matrix as JSON.
data Options {
  folder: cli.File,         // the folder that has the version lists and end-of-life.csv
  run_date: time.Date,      // as in 2027-01-07
  required: List<Text>,     // the axes that mustn't be empty
  optional: List<Text>,     // an axis that may be empty
  skip_pre_releases: Bool,  // leave out release candidates, nightlies and the like
}

Options is cli.Cli {
  folder as "FOLDER", run_date as "RUN_DATE", required as "AXIS", optional as "--optional AXIS"
}

fn main() -> u8 {
  options = cli.read<Options>("matrix") catch error { return cli.report(error) }
  folder = grants.readable(options.folder.path())
  matrix = axes.build(
    folder, options.run_date, options.required, options.optional, options.skip_pre_releases,
  ) catch problem {
    Log.line("in {options.folder.path()}: {problem}")
    return 1
  }

  for axis in matrix {
    for line in axis.report() { Log.line(line) }
  }

  Console.print(json.encode(Map.of(matrix, axis => (axis.name, axis.versions))))
  0
}
