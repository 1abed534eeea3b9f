with Fs, Disk, FileInfo, FileControl = sample_disk(".")

const today = time.Date { year: 2027, month: 1, day: 7 }

fn built(required: [Text], optional: [Text] = []) -> List<Axis> {
  build(grants.fake_folder().readable, today, required, optional)
}

fn problem_with(required: [Text], optional: [Text] = []) -> Problem {
  _ = built(required, optional) catch problem { return problem }
  panic("the axes were built")
}

fn summary(matrix: [Axis]) -> Text {
  matrix.map(axis => "{axis.name}={axis.versions.join(",")}").join(" ")
}

test "axes come back in the order that they were asked for" {
  expect summary(built(["python", "mysql"])) == "python=3.12,3.15 mysql=8.0"
  expect summary(built(["mysql", "python"])) == "mysql=8.0 python=3.12,3.15"
  expect summary(built(["python"], optional: ["mysql"])) == "python=3.12,3.15 mysql="
  expect built([]).is_empty()
}

test "a repeated name gives one axis, which is required if it's required once" {
  expect summary(built(["mysql", "mysql"], optional: ["mysql"])) == "mysql=8.0"
  expect summary(built(["mysql", "python", "mysql"])) == "mysql=8.0 python=3.12,3.15"
  expect summary(built(["python"], optional: ["mysql", "python", "mysql"]))
    == "python=3.12,3.15 mysql="
}

test "the report explains every version that was dropped, is undated or was kept too long" {
  expect built(["python", "mysql"]).flat_map(axis => axis.report()).map(line => "{line}") == [
    "dropped python 3.9: it reached its end of life on 2025-10-31",
    "dropped python 3.10: it reached its end of life on 2026-10-31",
    "kept python 3.15: it has no end-of-life date",
    "dropped mysql 5.7: it reached its end of life on 2023-10-31",
    "warning: kept mysql 8.0 so that the axis isn't empty, but it reached its end of life on 2026-04-30",
  ]
}

test "a missing list is reported, even for an optional axis" {
  missing = Problem { path: "ruby.txt", line: none, reason: :missing }
  expect problem_with(["python", "ruby"]) == missing
  expect problem_with(["python"], optional: ["ruby"]) == missing
  expect "{missing}" == `"ruby.txt": the file is missing`
}

test "a missing table doesn't make every version undated" {
  _ = Fs.files.swap_remove("end-of-life.csv")
  expect problem_with(["python"])
    == Problem { path: "end-of-life.csv", line: none, reason: :missing }
}

test "a file that can't be read isn't called missing" {
  Fs.write_file("ruby.txt/3.4", "")
  expect problem_with(["ruby"])
    == Problem { path: "ruby.txt", line: none, reason: :unreadable(:is_folder) }
  expect "{problem_with(["ruby"])}" == `"ruby.txt": the file can't be read: it's a folder`
}

test "a malformed list is reported, but only if its axis is asked for" {
  Fs.write_file("mysql.txt", "8.0\n8.4,\n")
  expect problem_with(["python", "mysql"])
    == Problem { path: "mysql.txt", line: 2, reason: :invalid_version("8.4,") }
  expect built(["python"]) succeeds
}

test "a malformed list gives no matrix, even for an optional axis" {
  Fs.write_file("mysql.txt", "8.0\n8.0\n")
  expect problem_with(["python"], optional: ["mysql"])
    == Problem { path: "mysql.txt", line: 2, reason: :repeated_version("8.0", 1) }
}

test "the first problem is reported: the table's, then a required list's, then an optional one's" {
  expect problem_with(["python", "ruby", "go"], optional: ["ada"]).path == "ruby.txt"

  Fs.write_file("end-of-life.csv", "")
  expect problem_with(["ruby"]).path == "end-of-life.csv"
  expect problem_with([]).path == "end-of-life.csv"
}

test "a name that no row could have is refused, since a cell's spaces are trimmed" {
  name = each("go ", " go")
  Fs.write_file("{name}.txt", "1.20\n")
  Fs.write_file("end-of-life.csv", "axis,version,end_of_life\n{name},1.20,2024-02-06\n")
  expect problem_with([name]).reason == :invalid_axis_name(name)
}

test "bytes that aren't UTF-8 are reported with their line" {
  path = each("python.txt", "end-of-life.csv")
  Fs.write_file(path, concat(["# caf\u{e9}\n\n# caf", [u8(0xe9)], "\n"]))
  expect problem_with(["python"]) == Problem { path, line: 3, reason: :not_utf8 }
}

test "only an optional axis may list no versions" {
  Fs.write_file("mysql.txt", each("", "# 8.0\n"))
  expect problem_with(["mysql"]) == Problem { path: "mysql.txt", line: 1, reason: :no_versions }
  expect built([], optional: ["mysql"]) == [Axis { name: "mysql" }]
}

test "a name can't lead to another folder" {
  Fs.write_file("private/keys.txt", "1\n")
  name = each("private/keys", "../python", "/etc/hosts", "")
  expect problem_with([name]).reason == :invalid_axis_name(name)
}

test "a failing disk gives a problem, and never a different matrix" {
  expected = built(["python", "mysql"])
  simulate(() => {
    matrix = built(["python", "mysql"]) catch problem {
      expect problem.reason is :unreadable(_) and problem.line is none
      return
    }

    expect matrix == expected
  })
}
