// Which version lists are read, and which are reported as malformed.

import axes { Axis, Problem }
import ./helpers { build_matrix, problem_in, problem_with, write_file, write_table }

with axes

const path = "python.txt"

// The table is left with no rows, so that none of the versions is dropped.
fn versions_in(text: Str) -> List<Text> {
  write_table([])
  write_file(path, text)
  build_matrix([], optional: ["python"])[0].versions
}

test "comments, blank lines and spaces are skipped" {
  expect versions_in("# CPython\n3.12\n\n\t3.9  # for RHEL\n#3.8\n3.10") == ["3.9", "3.10", "3.12"]
  expect versions_in("# none yet\n").is_empty()
}

test "a comment begins at the start of a line, or right after a space or a tab" {
  text = "\u{feff}#ours\n3.12 #old\n3.13\t# see issue#12\n #3.8\n##\n"
  expect versions_in(text) == ["3.12", "3.13"]
}

test "any other # is part of its entry, all of which is quoted" {
  expect "{problem_in(path, "1.2.13\n1.3.1#2\n")}"
    == `"python.txt", line 2: expected a version, but found "1.3.1#2"`
  expect "{problem_in(path, "C# # for Windows\nF#\n")}"
    == `"python.txt", line 1: expected a version, but found "C#"`
}

test "a # after a no-break space begins no comment, and the reason names that character" {
  write_file("node.txt", "18\n20\u{a0}# LTS\n")
  problem = problem_with(["node"])
  expect problem == Problem { path: "node.txt", line: 2, reason: :invalid_version("20\u{a0}# LTS") }
  expect "{problem}".ends_with("which has the character U+00A0")
}

test "a list that was saved on Windows is read" {
  expect versions_in("\u{feff}3.11\r\n3.12\r\n") == ["3.11", "3.12"]
}

test "a line that isn't one version is reported" {
  entry = each("3.9, 3.10", "3.9 3.10", "- 3.9", `"3.9"`, "<<<<<<< HEAD", "3.9.*")
  problem = problem_in(path, "# CPython\n\n3.8\n{entry}\n3.11\n")
  expect problem == Problem { path, line: 4, reason: :invalid_version(entry) }
}

test "a lone CR can't hide a version" {
  expect problem_in(path, each("3.8\n3.9 # old\r3.10\n", "3.8\n# old\r3.10", "3.8\n3.9\r3.10"))
    == Problem { path, line: 2, reason: :lone_carriage_return }
}

test "a repeated version is reported with both of its lines" {
  problem = problem_in(path, "3.10\n3.11\n\n3.11 # new\n")
  expect problem == Problem { path, line: 4, reason: :repeated_version("3.11", 2) }
  expect "{problem}" == `"python.txt", line 4: version 3.11 is already on line 2`
}

test "only the first bad line is reported" {
  expect problem_in(path, "3.9\n3.9\n3.10,\n").line == 2
  expect problem_in(path, "3.9\n3.10,\n3.9\n").line == 2
}

test "a message escapes what it quotes from the file" {
  problem = problem_in(path, "3.9\u{1b}[2J")
  expect "{problem}" == `"python.txt", line 1: expected a version, but found "3.9\x1b[2J"`
}

test "only an optional axis may list no versions" {
  write_file("mysql.txt", each("", "# 8.0\n"))
  expect problem_with(["mysql"]) == Problem { path: "mysql.txt", line: 1, reason: :no_versions }
  expect build_matrix([], optional: ["mysql"]) == [Axis { name: "mysql" }]
}

test "a malformed list is reported, but only if its axis is asked for" {
  write_file("mysql.txt", "8.0\n8.4,\n")
  expect problem_with(["python", "mysql"])
    == Problem { path: "mysql.txt", line: 2, reason: :invalid_version("8.4,") }
  expect build_matrix(["python"]) succeeds
}

test "a malformed list gives no matrix, even for an optional axis" {
  write_file("mysql.txt", "8.0\n8.0\n")
  expect problem_with(["python"], optional: ["mysql"])
    == Problem { path: "mysql.txt", line: 2, reason: :repeated_version("8.0", 1) }
}
