// Which of an axis's versions stay in the matrix on a run date.

import time
import ./dates { Table }
import ./version { order_key }

// Each list runs from the oldest version to the newest. The undated ones are in `versions` too, and
// so is the one that the warning is about.
pub data Axis {
  name: Text,
  versions: List<Text> = [],
  dropped: List<Dropped> = [],
  undated: List<Text> = [],
  warning: Warning? = none,
}

// A version that was left out, since its end of life is on or before the run date.
pub data Dropped { axis: Text, version: Text, end_of_life: time.Date }

// A version that's past its end of life, and was kept because a required axis had no other.
pub data Warning { axis: Text, version: Text, end_of_life: time.Date }

Dropped is Shown {
  fn text(self) -> LogLine {
    "dropped {@axis} {@version}: it reached its end of life on {@end_of_life}"
  }
}

Warning is Shown {
  fn text(self) -> LogLine {
    "kept {@axis} {@version} so that the axis isn't empty, but it reached its end of life on {@end_of_life}"
  }
}

// Returns a line for each version that was dropped or is undated, and then the warning, if any.
pub fn Axis.report(self) -> List<LogLine> uses nothing {
  var lines = List<LogLine>()
  for dropped in @dropped { lines.push("{dropped}") }
  for version in @undated {
    lines.push("kept {@name} {version}: it has no end-of-life date")
  }

  if @warning is some(warning) { lines.push("warning: {warning}") }
  lines
}

pub fn select(
  name: Str,
  listed: [Text],
  is_required: Bool,
  table: Table,
  run_date: time.Date,
) -> Axis {
  oldest_first = listed.sorted_by(order_key)

  var axis = Axis { name }
  for at, version in oldest_first {
    is_last_chance = is_required and axis.versions.is_empty() and at == oldest_first.size - 1
    match table.end_of_life(name, version) {
      none => {
        axis.versions.push(version)
        axis.undated.push(version)
      }
      some(end_of_life) if is_supported(end_of_life, run_date) => axis.versions.push(version)
      some(end_of_life) if is_last_chance => {
        axis.versions.push(version)
        axis.warning = Warning { axis: name, version, end_of_life }
      }
      some(end_of_life) => axis.dropped.push(Dropped { axis: name, version, end_of_life })
    }
  }

  axis
}

// A version is no longer supported on the day of its end of life.
fn is_supported(end_of_life: time.Date, run_date: time.Date) -> Bool { run_date < end_of_life }
