const path = "python.txt"

fn problem_in(text: Str) -> Problem {
  _ = parse(path, text) catch problem { return problem }
  panic("the list was accepted")
}

test "comments, blank lines and spaces are skipped" {
  expect parse(path, "# CPython\n3.12\n\n\t3.9  # for RHEL\n#3.8\n3.10") == ["3.12", "3.9", "3.10"]
  expect parse(path, "# none yet\n").is_empty()
}

test "a comment begins at the start of a line, or right after a space or a tab" {
  text = "\u{feff}#ours\n3.12 #old\n3.13\t# see issue#12\n #3.8\n##\n"
  expect parse(path, text) == ["3.12", "3.13"]
}

test "any other # is part of its entry, all of which is quoted" {
  expect "{problem_in("1.2.13\n1.3.1#2\n")}"
    == `"python.txt", line 2: expected a version, but found "1.3.1#2"`
  expect "{problem_in("C# # for Windows\nF#\n")}"
    == `"python.txt", line 1: expected a version, but found "C#"`
}

test "a list that was saved on Windows is read" {
  expect parse(path, "\u{feff}3.11\r\n3.12\r\n") == ["3.11", "3.12"]
}

test "a line that isn't one version is reported" {
  entry = each("3.9, 3.10", "3.9 3.10", "- 3.9", `"3.9"`, "<<<<<<< HEAD", "3.9.*")
  problem = problem_in("# CPython\n\n3.8\n{entry}\n3.11\n")
  expect problem == Problem { path, line: 4, reason: :invalid_version(entry) }
}

test "a lone CR can't hide a version" {
  expect problem_in(each("3.8\n3.9 # old\r3.10\n", "3.8\n# old\r3.10", "3.8\n3.9\r3.10"))
    == Problem { path, line: 2, reason: :lone_carriage_return }
}

test "a repeated version is reported with both of its lines" {
  problem = problem_in("3.10\n3.11\n\n3.11 # new\n")
  expect problem == Problem { path, line: 4, reason: :repeated_version("3.11", 2) }
  expect "{problem}" == `"python.txt", line 4: version 3.11 is already on line 2`
}

test "only the first bad line is reported" {
  expect problem_in("3.9\n3.9\n3.10,\n").line == 2
  expect problem_in("3.9\n3.10,\n3.9\n").line == 2
}

test "a message escapes what it quotes from the file" {
  problem = problem_in("3.9\u{1b}[2J")
  expect "{problem}" == `"python.txt", line 1: expected a version, but found "3.9\x1b[2J"`
}
