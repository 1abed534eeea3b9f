// Which of an axis's versions stay in the matrix on a run date.

part specs/selection, proofs/selection

import time
import ./dates { Table, is_true_of_release_line }
import ./results { Axis, Dropped, Warning, warning_for }
import ./specs/version_order {
  is_ascending, is_no_newer, is_older, is_pre_release_spec, version_name_spec,
}
import ./version { in_version_order, is_pre_release, version_name }

// What one call judges the versions of all its axes by.
pub data Criteria { table: Table, run_date: time.Date, skip_pre_releases: Bool }

// `listed` may be in any order.
pub fn select(axis_name: Str, listed: [Text], is_required: Bool, criteria: Criteria) -> Axis {
  claim result.name == axis_name
  claim if is_required and not listed.is_empty() { not result.versions.is_empty() }

  // A version that ended later than the kept one is only dropped if its name has a newer version.
  claim if result.warning is some(kept) {
    every dropped in result.dropped {
      dropped.end_of_life <= kept.end_of_life or any newer in listed {
        version_name_spec(newer) == version_name_spec(dropped.version)
          and is_older(dropped.version, newer)
      }
    }
  }

  // Each rule is proved by itself, and the last claim gathers them for callers.
  claim is_drawn_from(result, listed)
  claim keeps_supported(result, listed, criteria)
  claim explains_drops(result, listed, criteria)
  claim limits_ended(result, listed, criteria)
  claim explains_skips(result, listed, criteria)
  claim limits_pre_releases(result, listed, criteria)
  claim is_required or not has_last_resort(result)
  claim names_true_lines(result, criteria.table)
  claim is_in_order(result)
  claim follows_rules(result, listed, is_required, criteria)

  var axis = classify(axis_name, listed, criteria)
  if is_required and axis.versions.is_empty() { keep_last_resort(edit axis, criteria.table) }
  axis
}

// Returns the axis as it would be if it were optional.
fn classify(axis_name: Str, listed: [Text], criteria: Criteria) -> Axis {
  claim result.name == axis_name
  claim is_drawn_from(result, listed)
  claim keeps_supported(result, listed, criteria)
  claim explains_drops(result, listed, criteria)
  claim limits_ended(result, listed, criteria)
  claim explains_skips(result, listed, criteria)
  claim limits_pre_releases(result, listed, criteria)
  claim not has_last_resort(result)
  claim names_true_lines(result, criteria.table)
  claim is_in_order(result)

  oldest_first = in_version_order(listed)

  var axis = Axis { name: axis_name }
  for at, version in oldest_first {
    invariant axis.versions.size + axis.dropped.size + axis.skipped.size == at
    invariant axis.versions == oldest_first[..at].filter(
      earlier => not has_ended(axis_name, earlier, criteria)
        and not is_skippable(axis_name, earlier, criteria)
    )

    invariant axis.skipped
      == oldest_first[..at].filter(earlier => is_skippable(axis_name, earlier, criteria))
    invariant dropped_versions(axis)
      == oldest_first[..at].filter(earlier => has_ended(axis_name, earlier, criteria))
    invariant axis.undated
      == axis.versions.filter(kept => criteria.table.end_of_life(axis_name, kept) is none)
    invariant explains_drops(axis, oldest_first[..at], criteria)

    end_of_life = criteria.table.end_of_life(axis_name, version)
    if end_of_life is some(end) and not is_supported(end.date, criteria.run_date) {
      axis.dropped.push(Dropped {
        axis: axis_name,
        version,
        end_of_life: end.date,
        release_line: end.release_line,
      })
    } else if criteria.skip_pre_releases and is_pre_release(version) {
      axis.skipped.push(version)
    } else {
      axis.versions.push(version)
      if end_of_life is none { axis.undated.push(version) }
    }
  }

  axis
}

// Takes back one version that was left out, so that a required axis isn't empty. One that has ended
// comes first, since the caller asked for the others to be skipped.
fn keep_last_resort(edit axis: Axis, table: Table) {
  proved require are_in_order(axis.dropped)

  if place_of_newest(axis.dropped) is some(at) {
    spec ended = axis.dropped
    newest = axis.dropped.remove(at)
    axis.versions.push(newest.version)
    axis.warning = warning_for(newest)
    proof taking_newest(ended, at, axis)
  } else if axis.skipped.pop() is some(last) {
    axis.versions.push(last)
    if table.end_of_life(axis.name, last) is none { axis.undated.push(last) }
    axis.kept_pre_release = last
  }
}

// `ended` is in version order. Spelling can't tell which of two names is newer, so the last version
// of each name, and the last numbered one, are compared by their ends of life.
fn place_of_newest(ended: [Dropped]) -> Int? {
  claim match result {
    none => ended.is_empty()
    some(place) => is_newest_from(ended, 0, place)
  }

  var newest: Int? = none, names = Set<List<u8>>()
  for at, dropped in reverse ended {
    invariant every name: List<u8> {
      names.has(name)
        == any later in at..ended.size { version_name_spec(ended[later].version) == name }
    }

    invariant match newest {
      none => at == ended.size
      some(place) => is_newest_from(ended, at, place)
    }

    is_new_name = names.add(version_name(dropped.version))
    if not is_new_name { continue }

    // On a tie, the one that's later in the order stays.
    if newest is some(later) and dropped.end_of_life <= ended[later].end_of_life { continue }
    newest = at
  }

  newest
}

// A version is no longer supported on the day of its end of life.
fn is_supported(end_of_life: time.Date, run_date: time.Date) -> Bool { run_date < end_of_life }
