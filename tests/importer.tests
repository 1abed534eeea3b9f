// The fakes, as a program that imports the package sees them.

import axes
import grants
import time

fn versions_on(run_date: Str, name: Str) -> List<Text> {
  date = time.Date.parse(run_date) else panic("not a date")
  axes.build(grants.readable("ci/versions"), date, [name])[0].versions
}

test "the sample files are as their comment says" with axes {
  run_date = each("2026-10-31", "2027-11-10")
  expect versions_on(run_date, "python") == ["3.12", "3.15"]
  expect versions_on(run_date, "postgres") == ["15", "17"]
  expect versions_on(run_date, "mysql") == ["8.0"]
}

test "a test can change a sample file" with axes {
  Fs.write_file("ci/versions/python.txt", "3.13\n3.9\n")
  expect versions_on("2027-01-07", "python") == ["3.13"]
}

test "a test can bring its own files" {
  var disk = axes.fake_disk("ci/versions", [("go.txt", "1.25\n")])
  with Fs, Disk, FileInfo, FileControl = edit disk {
    expect versions_on("2027-01-07", "go") fails axes.Problem {
      path: "end-of-life.csv",
      line: none,
      reason: :missing,
    }
  }
}
