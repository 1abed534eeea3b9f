// Files that are missing or can't be read as text, and which of several problems is reported.

import axes { Problem }
import ./helpers { build_matrix, problem_in, problem_with, table_path, write_file }

with axes

test "a missing list is reported, even for an optional axis" {
  missing = Problem { path: "ruby.txt", line: none, reason: :missing }
  expect problem_with(["python", "ruby"]) == missing
  expect problem_with(["python"], optional: ["ruby"]) == missing
  expect "{missing}" == `"ruby.txt": the file is missing`
}

test "a missing table doesn't make every version undated" {
  _ = Fs.files.swap_remove("ci/versions/{table_path}")
  expect problem_with(["python"]) == Problem { path: table_path, line: none, reason: :missing }
}

test "a file that can't be read isn't called missing" {
  write_file("ruby.txt/3.4", "")
  expect problem_with(["ruby"])
    == Problem { path: "ruby.txt", line: none, reason: :unreadable(:is_folder) }
  expect "{problem_with(["ruby"])}" == `"ruby.txt": the file can't be read: it's a folder`
}

test "bytes that aren't UTF-8 are reported with their line" {
  path = each("python.txt", copy table_path)
  contents = concat(["# caf\u{e9}\n\n# caf", [u8(0xe9)], "\n"])
  expect problem_in(path, contents) == Problem { path, line: 3, reason: :not_utf8 }
}

test "bytes that aren't UTF-8 are reported before a malformed line above them" {
  write_file("node.txt", concat(["18,\n20\n# caf", [u8(0xe9)]]))
  expect "{problem_with(["node"])}" == `"node.txt", line 3: the text isn't UTF-8`
}

test "the first problem is reported: the table's, then a required list's, then an optional one's" {
  expect problem_with(["python", "ruby", "go"], optional: ["ada"]).path == "ruby.txt"

  write_file(table_path, "")
  expect problem_with(["ruby"]).path == table_path
  expect problem_with([]).path == table_path
}

test "a failing disk gives a problem, and never a different matrix" {
  expected = build_matrix(["python", "mysql"])
  simulate(() => {
    matrix = build_matrix(["python", "mysql"]) catch problem {
      expect problem.reason is :unreadable(_) and problem.line is none
      return
    }

    expect matrix == expected
  })
}
