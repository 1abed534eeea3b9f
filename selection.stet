// Which of an axis's versions stay in the matrix on a run date.

part proofs/selection

import time
import ./dates { EndOfLife, Table, is_true_of_release_line }
import ./version { in_version_order, is_pre_release, name_in }
import ./version_order { has_pre_release_word, is_ascending, is_no_newer, is_older, name_of }

// Each list runs from the oldest version to the newest. The undated ones are in `versions` too, and
// so is one that a warning is about. The skipped ones are pre-releases that haven't ended.
pub data Axis {
  name: Text,
  versions: List<Text> = [],
  dropped: List<Dropped> = [],
  skipped: List<Text> = [],
  undated: List<Text> = [],
  warning: Warning? = none,

  // A pre-release that would have been skipped, and was kept because a required axis had no other.
  kept_pre_release: Text? = none,
}

// A version that was left out, since its end of life is on or before the run date. If a release
// line gave it that date, `release_line` has the line's numbers, such as 3.9.
pub data Dropped { axis: Text, version: Text, end_of_life: time.Date, release_line: Text? = none }

// A version that's past its end of life, and was kept because a required axis had no other.
pub data Warning { axis: Text, version: Text, end_of_life: time.Date, release_line: Text? = none }

Dropped is Shown {
  fn text(self) -> LogLine {
    "dropped {@axis} {@version}: {why_ended(@end_of_life, @release_line)}"
  }
}

Warning is Shown {
  fn text(self) -> LogLine {
    "kept {@axis} {@version} so that the axis isn't empty, but {why_ended(@end_of_life, @release_line)}"
  }
}

fn why_ended(end_of_life: time.Date, release_line: Text?) -> LogLine {
  match release_line {
    some(numbers) => "release line {numbers} reached its end of life on {end_of_life}"
    none => "it reached its end of life on {end_of_life}"
  }
}

// Returns a line for each version that was dropped, was skipped or is undated, and then any
// warning.
pub fn Axis.report(self) -> List<LogLine> uses nothing {
  spec left_out = @dropped.size + @skipped.size
  spec warnings = Int(@kept_pre_release is not none) + Int(@warning is not none)

  claim result.size == left_out + @undated.size + warnings
  claim every at, dropped in @dropped { result[at] == "{dropped}" }
  claim every at, version in @skipped { result[@dropped.size + at] == skipped_line(@name, version) }
  claim every at, version in @undated { result[left_out + at] == undated_line(@name, version) }
  claim if @kept_pre_release is some(version) {
    result[left_out + @undated.size] == kept_pre_release_line(@name, version)
  }

  claim if @warning is some(warning) { result[result.size - 1] == "warning: {warning}" }

  var lines = List<LogLine>()
  for dropped in @dropped { lines.push("{dropped}") }
  for version in @skipped { lines.push(skipped_line(@name, version)) }
  for version in @undated { lines.push(undated_line(@name, version)) }
  if @kept_pre_release is some(version) { lines.push(kept_pre_release_line(@name, version)) }
  if @warning is some(warning) { lines.push("warning: {warning}") }
  lines
}

fn skipped_line(axis: Str, version: Str) -> LogLine {
  "skipped {axis} {version}: it's a pre-release"
}

fn undated_line(axis: Str, version: Str) -> LogLine {
  "kept {axis} {version}: it has no end-of-life date"
}

fn kept_pre_release_line(axis: Str, version: Str) -> LogLine {
  "warning: kept {axis} {version} so that the axis isn't empty, but it's a pre-release"
}

// `listed` may be in any order.
pub fn select(
  name: Str,
  listed: [Text],
  is_required: Bool,
  table: Table,
  run_date: time.Date,
  skip_pre_releases: Bool,
) -> Axis {
  claim result.name == name
  claim if is_required and not listed.is_empty() { not result.versions.is_empty() }

  // A version that ended later than the kept one is only dropped if its name has a newer version.
  claim if result.warning is some(kept) {
    every dropped in result.dropped {
      dropped.end_of_life <= kept.end_of_life or any newer in listed {
        name_of(newer) == name_of(dropped.version) and is_older(dropped.version, newer)
      }
    }
  }

  // Each rule is proved by itself, and the last claim gathers them for callers.
  claim is_drawn_from(result, listed)
  claim keeps_supported(result, listed, table, run_date)
  claim explains_drops(result, listed, table, run_date)
  claim limits_ended(result, listed, is_required, table, run_date)
  claim explains_skips(result, listed, table, run_date, skip_pre_releases)
  claim limits_pre_releases(result, listed, is_required, table, run_date, skip_pre_releases)
  claim names_true_lines(result, table)
  claim is_in_order(result)
  claim follows_rules(result, listed, is_required, table, run_date, skip_pre_releases)

  var axis = classify(name, listed, table, run_date, skip_pre_releases)
  if is_required and axis.versions.is_empty() { axis.keep_last_resort(table) }
  axis
}

// Returns the axis as it would be if it were optional.
fn classify(
  name: Str,
  listed: [Text],
  table: Table,
  run_date: time.Date,
  skip_pre_releases: Bool,
) -> Axis {
  claim result.name == name
  claim is_drawn_from(result, listed)
  claim keeps_supported(result, listed, table, run_date)
  claim explains_drops(result, listed, table, run_date)
  claim limits_ended(result, listed, false, table, run_date)
  claim explains_skips(result, listed, table, run_date, skip_pre_releases)
  claim limits_pre_releases(result, listed, false, table, run_date, skip_pre_releases)
  claim names_true_lines(result, table)
  claim is_in_order(result)

  oldest_first = in_version_order(listed)

  var axis = Axis { name }
  for at, version in oldest_first {
    invariant axis.versions.size + axis.dropped.size + axis.skipped.size == at
    invariant axis.versions == oldest_first[..at].filter(
      earlier => not has_ended(table.end_of_life(name, earlier), run_date)
        and not (skip_pre_releases and has_pre_release_word(earlier))
    )

    invariant axis.skipped == oldest_first[..at].filter(
      earlier => skip_pre_releases and is_skippable(name, earlier, table, run_date)
    )

    invariant dropped_versions(axis)
      == oldest_first[..at].filter(earlier => has_ended(table.end_of_life(name, earlier), run_date))

    invariant axis.undated == axis.versions.filter(kept => table.end_of_life(name, kept) is none)
    invariant explains_drops(axis, oldest_first[..at], table, run_date)

    end_of_life = table.end_of_life(name, version)
    if end_of_life is some(end) and not is_supported(end.date, run_date) {
      axis.dropped.push(Dropped {
        axis: name,
        version,
        end_of_life: end.date,
        release_line: end.release_line,
      })
    } else if skip_pre_releases and is_pre_release(version) {
      axis.skipped.push(version)
    } else {
      axis.versions.push(version)
      if end_of_life is none { axis.undated.push(version) }
    }
  }

  axis
}

// Takes back one version that was left out, so that a required axis isn't empty. One that has ended
// comes first, since the caller asked for the others to be skipped.
fn Axis.keep_last_resort(edit self, table: Table) {
  proved require are_in_order(@dropped)

  if place_of_newest(@dropped) is some(at) {
    spec ended = @dropped
    newest = @dropped.remove(at)
    @versions.push(newest.version)
    @warning = Warning {
      axis: @name,
      version: newest.version,
      end_of_life: newest.end_of_life,
      release_line: newest.release_line,
    }

    proof taking_newest(ended, at, self)
  } else if @skipped.pop() is some(newest) {
    @versions.push(newest)
    if table.end_of_life(@name, newest) is none { @undated.push(newest) }
    @kept_pre_release = newest
  }
}

// `ended` is in version order. Spelling can't tell which of two names is newer, so the last version
// of each name, and the last numbered one, are compared by their ends of life.
fn place_of_newest(ended: [Dropped]) -> Int? {
  claim match result {
    none => ended.is_empty()
    some(place) => is_newest_from(ended, 0, place)
  }

  var newest: Int? = none, names = Set<List<u8>>()
  for at, dropped in reverse ended {
    invariant every name: List<u8> {
      names.has(name) == any later in at..ended.size { name_of(ended[later].version) == name }
    }

    invariant match newest {
      none => at == ended.size
      some(place) => is_newest_from(ended, at, place)
    }

    is_new_name = names.add(name_in(dropped.version))
    if not is_new_name { continue }

    // On a tie, the one that's later in the order stays.
    if newest is some(later) and dropped.end_of_life <= ended[later].end_of_life { continue }
    newest = at
  }

  newest
}

// A version is no longer supported on the day of its end of life.
fn is_supported(end_of_life: time.Date, run_date: time.Date) -> Bool { run_date < end_of_life }

// The rules, for claims. In each, `listed` is what the axis's version file has.

pub spec fn follows_rules(
  axis: Axis,
  listed: [Text],
  is_required: Bool,
  table: Table,
  run_date: time.Date,
  skip_pre_releases: Bool,
) -> Bool {
  opaque

  is_drawn_from(axis, listed)
    and keeps_supported(axis, listed, table, run_date)
    and explains_drops(axis, listed, table, run_date)
    and limits_ended(axis, listed, is_required, table, run_date)
    and explains_skips(axis, listed, table, run_date, skip_pre_releases)
    and limits_pre_releases(axis, listed, is_required, table, run_date, skip_pre_releases)
    and names_true_lines(axis, table)
    and is_in_order(axis)
}

// The end of life is on or before the run date. This is spelled out so that it shares nothing with
// is_supported.
spec fn has_ended(end_of_life: EndOfLife?, run_date: time.Date) -> Bool {
  end_of_life?.date is some(end)
    and (end.year, end.month, end.day) <= (run_date.year, run_date.month, run_date.day)
}

// No version is made up, and none is counted twice.
spec fn is_drawn_from(axis: Axis, listed: [Text]) -> Bool {
  (every version in axis.versions { listed.has(version) })
    and axis.versions.size + axis.dropped.size + axis.skipped.size == listed.size
}

// Every version that hasn't ended is kept or is listed as skipped. Of those that are kept, just the
// ones without a date are listed as undated.
spec fn keeps_supported(axis: Axis, listed: [Text], table: Table, run_date: time.Date) -> Bool {
  (every version in listed {
    has_ended(table.end_of_life(axis.name, version), run_date)
      or axis.versions.has(version)
      or axis.skipped.has(version)
  })
    and axis.undated
      == axis.versions.filter(version => table.end_of_life(axis.name, version) is none)
}

// Every version that's left out has an explanation, and every explanation is true.
spec fn explains_drops(axis: Axis, listed: [Text], table: Table, run_date: time.Date) -> Bool {
  (every version in listed {
    axis.versions.has(version)
      or axis.skipped.has(version)
      or any dropped in axis.dropped { dropped.version == version }
  })
    and every dropped in axis.dropped {
      dropped.axis == axis.name
        and listed.has(dropped.version)
        and table.end_of_life(axis.name, dropped.version) is some(end)
        and end.date == dropped.end_of_life
        and end.release_line == dropped.release_line
        and has_ended(end, run_date)
    }
}

// Without a warning, no version that has ended is kept. With one, the axis is required, all of its
// versions have ended or are skipped, and only the newest that has ended is kept.
spec fn limits_ended(
  axis: Axis,
  listed: [Text],
  is_required: Bool,
  table: Table,
  run_date: time.Date,
) -> Bool {
  match axis.warning {
    none => every version in axis.versions {
      not has_ended(table.end_of_life(axis.name, version), run_date)
    }
    some(warning) => is_required
      and axis.versions == [warning.version]
      and warning.axis == axis.name
      and table.end_of_life(axis.name, warning.version) is some(end)
      and end.date == warning.end_of_life
      and end.release_line == warning.release_line
      and has_ended(end, run_date)
      and is_newest_ended(warning, axis.dropped)
      and every version in listed {
        has_ended(table.end_of_life(axis.name, version), run_date) or axis.skipped.has(version)
      }
  }
}

// `others` has the rest of the versions that have ended. The kept one is the last with its name, or
// the last numbered one. Of all such, it ended latest, and on a tie it's the last in the order.
spec fn is_newest_ended(kept: Warning, others: [Dropped]) -> Bool {
  every other in others {
    if name_of(other.version) == name_of(kept.version) {
      is_no_newer(other.version, kept.version)
    } else if is_last_with_name(other.version, others) {
      other.end_of_life < kept.end_of_life
        or (other.end_of_life == kept.end_of_life and is_no_newer(other.version, kept.version))
    }
  }
}

spec fn is_last_with_name(version: Str, ended: [Dropped]) -> Bool {
  every other in ended {
    name_of(other.version) != name_of(version) or not is_older(version, other.version)
  }
}

// Nothing is skipped unless the caller asked, and then only a pre-release that hasn't ended.
spec fn explains_skips(
  axis: Axis,
  listed: [Text],
  table: Table,
  run_date: time.Date,
  skip_pre_releases: Bool,
) -> Bool {
  every version in axis.skipped {
    skip_pre_releases and listed.has(version) and is_skippable(axis.name, version, table, run_date)
  }
}

// A caller that asked gets no version that could be skipped, unless it's named as kept. Then the
// axis is required, all of its versions could be skipped, and only the last in the order is kept.
spec fn limits_pre_releases(
  axis: Axis,
  listed: [Text],
  is_required: Bool,
  table: Table,
  run_date: time.Date,
  skip_pre_releases: Bool,
) -> Bool {
  match axis.kept_pre_release {
    none => every version in axis.versions {
      not (skip_pre_releases and is_skippable(axis.name, version, table, run_date))
    }
    some(kept) => skip_pre_releases
      and is_required
      and axis.versions == [kept]
      and every version in listed {
        is_skippable(axis.name, version, table, run_date) and is_no_newer(version, kept)
      }
  }
}

spec fn is_skippable(axis: Str, version: Str, table: Table, run_date: time.Date) -> Bool {
  has_pre_release_word(version) and not has_ended(table.end_of_life(axis, version), run_date)
}

// Nobody is told that a release line has ended unless the version is on it and the table says so.
spec fn names_true_lines(axis: Axis, table: Table) -> Bool {
  (every dropped in axis.dropped {
    is_true_of_release_line(
      table, axis.name, dropped.version, dropped.release_line, dropped.end_of_life,
    )
  })
    and if axis.warning is some(warning) {
      is_true_of_release_line(
        table, axis.name, warning.version, warning.release_line, warning.end_of_life,
      )
    } else {
      true
    }
}

spec fn is_in_order(axis: Axis) -> Bool {
  is_ascending(axis.versions)
    and is_ascending(dropped_versions(axis))
    and is_ascending(axis.skipped)
    and is_ascending(axis.undated)
}

spec fn dropped_versions(axis: Axis) -> [Text] { axis.dropped.map(dropped => dropped.version) }
