// What a caller is told about an axis. axes.stet makes these types public.

part report

import time

// Each list runs from the oldest version to the newest. The undated ones are in `versions` too, and
// so is one that a warning is about. The skipped ones are pre-releases that haven't ended.
pub data Axis {
  name: Text,
  versions: List<Text> = [],
  dropped: List<Dropped> = [],
  skipped: List<Text> = [],
  undated: List<Text> = [],
  warning: Warning? = none,

  // A pre-release that would have been skipped, and was kept because a required axis had no other.
  kept_pre_release: Text? = none,
}

// A version that was left out, since its end of life is on or before the run date. If a release
// line gave it that date, `release_line` has the line's numbers, such as 3.9.
pub data Dropped { axis: Text, version: Text, end_of_life: time.Date, release_line: Text? = none }

// A version that's past its end of life, and was kept because a required axis had no other.
pub data Warning { axis: Text, version: Text, end_of_life: time.Date, release_line: Text? = none }

// This isn't a method, since callers would then see it.
pub fn warning_for(take dropped: Dropped) -> Warning {
  Dropped { axis, version, end_of_life, release_line } = take dropped
  Warning { axis, version, end_of_life, release_line }
}
