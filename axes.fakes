// Fake repository files, for testing a matrix without a checkout. A test that says "with axes"
// finds the sample files in ci/versions.

import system { FakeDisk }

with Fs, Disk, FileInfo, FileControl = replaceable(sample_disk("ci/versions"))

// From 2026-10-31 to 2027-11-10, python has two versions dropped and one undated, postgres loses
// none, and every version of mysql is past its end of life.
pub fn sample_disk(folder: Str) -> FakeDisk {
  fake_disk(folder, [
    ("python.txt", "3.10\n3.9\n3.15\n3.12\n"),
    ("postgres.txt", "15\n17\n"),
    ("mysql.txt", "8.0\n5.7\n"),
    ("end-of-life.csv", sample_table),
  ])
}

const sample_table = """
  axis,version,end_of_life
  python,3.9,2025-10-31
  python,3.10,2026-10-31
  python,3.12,2028-10-31
  python,3.13,2029-10-31
  postgres,15,2027-11-11
  postgres,17,2029-11-08
  mysql,5.7,2023-10-31
  mysql,8.0,2026-04-30
  """

// Returns a disk with these names and contents in a folder. To try your repository's own files,
// embed their folder and pass that.
pub fn fake_disk(folder: Str, files: [(Str, [u8])]) -> FakeDisk {
  var disk = FakeDisk.new()
  for (name, contents) in files {
    // The disk keeps a path as it's spelled, and a test will look it up without a leading "./".
    path = "{folder.trim_suffix("/")}/{name}"
    disk.write_file(path.trim_prefix("./"), contents)
  }

  disk
}
