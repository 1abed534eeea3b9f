// What build's claims say about the files that it read.

part of axes

spec fn names_of(matrix: [Axis]) -> [Text] { matrix.map(axis => axis.name) }

// The names in their order, without any that was given earlier.
spec fn without_repeats_spec(names: [Text]) -> [Text] {
  claim has_no_repeats(result)
  claim (every name in names { result.has(name) }) and every name in result { names.has(name) }

  last = names.last() else return []
  earlier = without_repeats_spec(names[..names.size - 1])
  if earlier.has(last) { earlier } else { earlier + [last] }
}

// end-of-life.csv has been read, and the table has just the dates in it.
spec fn matches_table_file(table: Table) -> Bool {
  any read_text(_, path) returned text {
    path == "end-of-life.csv" and dates_csv.has_dates_of(table, text)
  }
}

// The axis's own file has been read, and the axis follows the rules for the versions in it.
spec fn matches_file(axis: Axis, is_required: Bool, criteria: Criteria) -> Bool {
  any read_text(_, path) returned text {
    path == "{axis.name}.txt"
      and selection.follows_rules(axis, version_list.versions_in(text), is_required, criteria)
  }
}

spec fn every_file_was_good() -> Bool {
  grants.Readable.read never failed
    and read_text never failed
    and every read_text(_, path) returned text {
      if path == "end-of-life.csv" {
        dates_csv.is_well_formed(text)
      } else {
        version_list.is_well_formed(text)
      }
    }
}

spec fn is_table_fault(problem: Problem) -> Bool {
  problem.path == "end-of-life.csv" and (is_read_fault(problem) or is_malformed_table(problem))
}

spec fn is_malformed_table(problem: Problem) -> Bool {
  any read_text(_, path) returned text {
    path == problem.path and problem.line is not none and not dates_csv.is_well_formed(text)
  }
}

spec fn is_list_fault(problem: Problem, name: Str, is_required: Bool) -> Bool {
  problem.path == "{name}.txt"
    and if problem.reason is :invalid_axis_name(found) {
      found == name and problem.line is none and not is_axis_name_spec(name)
    } else {
      is_read_fault(problem) or is_malformed_list(problem, is_required)
    }
}

spec fn is_malformed_list(problem: Problem, is_required: Bool) -> Bool {
  any read_text(_, path) returned text {
    path == problem.path
      and if problem.reason is :no_versions {
        is_required and problem.line == 1 and version_list.versions_in(text).is_empty()
      } else {
        version_list.is_first_fault(problem, text)
      }
  }
}

// Reading the problem's file failed for its reason, or gave bytes that aren't UTF-8 on its line.
spec fn is_read_fault(problem: Problem) -> Bool {
  if problem.line is some(line) {
    problem.reason is :not_utf8 and any grants.Readable.read(_, path, _) returned bytes {
      path == problem.path and is_first_line_not_utf8(bytes, line)
    }
  } else {
    any grants.Readable.read(_, path, _) failed error {
      path == problem.path
        and problem.reason
          == if error.reason is :missing { :missing } else { :unreadable(error.reason) }
    }
  }
}

spec fn is_first_line_not_utf8(contents: [u8], line: Int) -> Bool {
  lines = contents.parts('\n')
  1 <= line <= lines.size
    and not is_utf8(lines[line - 1])
    and every earlier in 0..line - 1 { is_utf8(lines[earlier]) }
}
