// The rules that an axis follows. In each, `listed` is what the axis's version file has.

part of selection

pub spec fn follows_rules(
  axis: Axis,
  listed: [Text],
  is_required: Bool,
  criteria: Criteria,
) -> Bool {
  opaque

  is_drawn_from(axis, listed)
    and keeps_supported(axis, listed, criteria)
    and explains_drops(axis, listed, criteria)
    and limits_ended(axis, listed, criteria)
    and explains_skips(axis, listed, criteria)
    and limits_pre_releases(axis, listed, criteria)
    and (is_required or not has_last_resort(axis))
    and names_true_lines(axis, criteria.table)
    and is_in_order(axis)
}

// The end of life is on or before the run date. This is spelled out so that it shares nothing with
// is_supported.
spec fn has_ended(axis_name: Str, version: Str, criteria: Criteria) -> Bool {
  run_date = criteria.run_date
  criteria.table.end_of_life(axis_name, version)?.date is some(end)
    and (end.year, end.month, end.day) <= (run_date.year, run_date.month, run_date.day)
}

// No version is made up, and none is counted twice.
spec fn is_drawn_from(axis: Axis, listed: [Text]) -> Bool {
  (every version in axis.versions { listed.has(version) })
    and axis.versions.size + axis.dropped.size + axis.skipped.size == listed.size
}

// Every version that hasn't ended is kept or is listed as skipped. Of those that are kept, just the
// ones without a date are listed as undated.
spec fn keeps_supported(axis: Axis, listed: [Text], criteria: Criteria) -> Bool {
  (every version in listed {
    has_ended(axis.name, version, criteria)
      or axis.versions.has(version)
      or axis.skipped.has(version)
  })
    and axis.undated
      == axis.versions.filter(version => criteria.table.end_of_life(axis.name, version) is none)
}

// Every version that's left out has an explanation, and every explanation is true.
spec fn explains_drops(axis: Axis, listed: [Text], criteria: Criteria) -> Bool {
  (every version in listed {
    axis.versions.has(version)
      or axis.skipped.has(version)
      or any dropped in axis.dropped { dropped.version == version }
  })
    and every dropped in axis.dropped {
      listed.has(dropped.version) and ended_as_told(axis.name, dropped, criteria)
    }
}

// The version is this axis's and has ended, on the date and by the release line that the table
// gives it.
spec fn ended_as_told(axis_name: Str, told: Dropped, criteria: Criteria) -> Bool {
  told.axis == axis_name
    and criteria.table.end_of_life(axis_name, told.version) is some(end)
    and end.date == told.end_of_life
    and end.release_line == told.release_line
    and has_ended(axis_name, told.version, criteria)
}

// A warning tells the same things about its version as a drop does.
spec fn as_dropped(warning: Warning) -> Dropped {
  Warning { axis, version, end_of_life, release_line } = warning
  Dropped { axis, version, end_of_life, release_line }
}

// Without a warning, no version that has ended is kept. With one, all of the axis's versions have
// ended or are skipped, and only the newest that has ended is kept.
spec fn limits_ended(axis: Axis, listed: [Text], criteria: Criteria) -> Bool {
  match axis.warning {
    none => every version in axis.versions { not has_ended(axis.name, version, criteria) }
    some(warning) => axis.versions == [warning.version]
      and ended_as_told(axis.name, as_dropped(warning), criteria)
      and is_newest_ended(warning, axis.dropped)
      and every version in listed {
        has_ended(axis.name, version, criteria) or axis.skipped.has(version)
      }
  }
}

// `others` has the rest of the versions that have ended. The kept one is the last with its name, or
// the last numbered one. Of all such, it ended latest, and on a tie it's the last in the order.
spec fn is_newest_ended(kept: Warning, others: [Dropped]) -> Bool {
  every other in others {
    if version_name_spec(other.version) == version_name_spec(kept.version) {
      is_no_newer(other.version, kept.version)
    } else if is_last_with_name(other.version, others) {
      other.end_of_life < kept.end_of_life
        or (other.end_of_life == kept.end_of_life and is_no_newer(other.version, kept.version))
    }
  }
}

spec fn is_last_with_name(version: Str, ended: [Dropped]) -> Bool {
  every other in ended {
    version_name_spec(other.version) != version_name_spec(version)
      or not is_older(version, other.version)
  }
}

// Nothing is skipped unless the caller asked, and then only a pre-release that hasn't ended.
spec fn explains_skips(axis: Axis, listed: [Text], criteria: Criteria) -> Bool {
  every version in axis.skipped {
    listed.has(version) and is_skippable(axis.name, version, criteria)
  }
}

// A caller that asked gets no version that could be skipped, unless it's named as kept. Then all of
// the axis's versions could be skipped, and only the last in the order is kept.
spec fn limits_pre_releases(axis: Axis, listed: [Text], criteria: Criteria) -> Bool {
  match axis.kept_pre_release {
    none => every version in axis.versions { not is_skippable(axis.name, version, criteria) }
    some(kept) => criteria.skip_pre_releases
      and axis.versions == [kept]
      and every version in listed {
        is_skippable(axis.name, version, criteria) and is_no_newer(version, kept)
      }
  }
}

// The caller asked to skip pre-releases, and this is one that hasn't ended.
spec fn is_skippable(axis_name: Str, version: Str, criteria: Criteria) -> Bool {
  criteria.skip_pre_releases
    and is_pre_release_spec(version)
    and not has_ended(axis_name, version, criteria)
}

// A version was kept just so that the axis isn't empty, which only a required axis may do.
spec fn has_last_resort(axis: Axis) -> Bool {
  axis.warning is not none or axis.kept_pre_release is not none
}

// Nobody is told that a release line has ended unless the version is on it and the table says so.
spec fn names_true_lines(axis: Axis, table: Table) -> Bool {
  (every dropped in axis.dropped { names_true_line(axis.name, dropped, table) })
    and if axis.warning is some(warning) { names_true_line(axis.name, as_dropped(warning), table) }
}

spec fn names_true_line(axis_name: Str, told: Dropped, table: Table) -> Bool {
  is_true_of_release_line(table, axis_name, told.version, told.release_line, told.end_of_life)
}

spec fn is_in_order(axis: Axis) -> Bool {
  is_ascending(axis.versions)
    and is_ascending(dropped_versions(axis))
    and is_ascending(axis.skipped)
    and is_ascending(axis.undated)
}

spec fn dropped_versions(axis: Axis) -> [Text] { axis.dropped.map(dropped => dropped.version) }
