// The fakes, as a program that imports the package sees them.

import axes
import grants
import ./helpers { build_matrix, date }

test "the sample files are as their comment says" with axes {
  run_date = each("2026-10-31", "2027-11-10")
  expect build_matrix(["python"], run_date: run_date)[0].versions == ["3.12", "3.15"]
  expect build_matrix(["postgres"], run_date: run_date)[0].versions == ["15", "17"]
  expect build_matrix(["mysql"], run_date: run_date)[0].versions == ["8.0"]
}

test "a test can change a sample file" with axes {
  Fs.write_file("ci/versions/python.txt", "3.13\n3.9\n")
  expect build_matrix(["python"])[0].versions == ["3.13"]
}

test "a test can bring its own files" {
  var disk = axes.fake_disk("ci/versions", [("go.txt", "1.25\n")])
  with Fs, Disk, FileInfo, FileControl = edit disk {
    expect build_matrix(["go"]) fails axes.Problem {
      path: "end-of-life.csv",
      line: none,
      reason: :missing,
    }
  }
}

test "the sample files can be at the top of the disk" {
  var disk = axes.sample_disk(".")
  with Fs, Disk, FileInfo, FileControl = edit disk {
    matrix = axes.build(grants.fake_folder().readable, date("2027-01-07"), ["python"])
    expect matrix[0].versions == ["3.12", "3.15"]
  }
}
