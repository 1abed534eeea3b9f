// Which axes a caller gets for the names that it gives.

import axes { Axis }
import ./helpers { build_matrix, problem_with, write_file, write_list, write_table }

with axes

fn summary(matrix: [Axis]) -> Text {
  matrix.map(axis => "{axis.name}={axis.versions.join(",")}").join(" ")
}

test "axes come back in the order that they were asked for" {
  expect summary(build_matrix(["python", "mysql"])) == "python=3.12,3.15 mysql=8.0"
  expect summary(build_matrix(["mysql", "python"])) == "mysql=8.0 python=3.12,3.15"
  expect summary(build_matrix(["python"], optional: ["mysql"])) == "python=3.12,3.15 mysql="
  expect build_matrix([]).is_empty()
}

test "a repeated name gives one axis, which is required if it's required once" {
  expect summary(build_matrix(["mysql", "mysql"], optional: ["mysql"])) == "mysql=8.0"
  expect summary(build_matrix(["mysql", "python", "mysql"])) == "mysql=8.0 python=3.12,3.15"
  expect summary(build_matrix(["python"], optional: ["mysql", "python", "mysql"]))
    == "python=3.12,3.15 mysql="
}

test "a name that no row could have is refused, since a cell's spaces are trimmed" {
  name = each("go ", " go")
  write_list(name, "1.20")
  write_table(["{name},1.20,2024-02-06"])
  expect problem_with([name]).reason == :invalid_axis_name(name)
}

test "a name can't lead to another folder" {
  write_file("private/keys.txt", "1\n")
  name = each("private/keys", "../python", "/etc/hosts", "")
  expect problem_with([name]).reason == :invalid_axis_name(name)
}
