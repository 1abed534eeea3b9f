// Compares the row that dates each version with a plain model, which is written from the words of
// the rules, and works on lists of numbers.

import axes
import ./helpers { build_axis, dropped_with_dates }

with axes

// Three lines that nest, a version on all of them, and two lines that look like the second.
const row_versions: List<Text> = ["3.*", "3.1.*", "3.1.0.*", "3.1.0", "3.10.*", "3.01.*"]

const listed: List<Text> = [
  "3", "3.1", "3.1.0", "v3.1.0", "V3.1.0.5", "3.1.00", "3.1.0rc1", "3.1rc1.0", "3.1-0", "3.1+0",
  "3.1_0", "3.1..0", "3.1.x", "3.10", "3.10.0", "3.100", "3.01", "03.1", "31", "3-1", "13.1",
  "pypy3.1", "vv3.1", "v.3",
]

data Row { version: Text, end: Text }

fn leading_numbers(version: Str) -> List<Text> {
  var numbers: List<Text> = [""]
  for at, byte in version.bytes {
    if byte.is_digit() {
      numbers[numbers.size - 1].push_char(Char(byte))
    } else if byte == '.' and numbers.last() != "" {
      numbers.push("")
    } else if at > 0 or byte.lower_ascii() != 'v' {
      break
    }
  }

  numbers.filter(number => not number.is_empty())
}

fn numbers_in(row: Row) -> List<Text> {
  row.version.split('.').map(part => copy part).filter(part => part != "*")
}

fn closest_row(rows: [Row], version: Str) -> Row? {
  if rows.first_where(row => row.version == version) is some(own) { return own }

  leading = leading_numbers(version)
  rows
    .filter(
      row => row.version.has('*') and leading.first_items(numbers_in(row).size) == numbers_in(row)
    )
    .max_by(row => numbers_in(row).size)
}

// Every date has passed, so each version that has one is dropped, and shows where it came from.
fn modeled(rows: [Row]) -> Set<Text> {
  Set.of(listed.map(version => {
    row = closest_row(rows, version) else return "{version} undated"
    if row.end == "none" { return "{version} undated" }
    line = if row.version == version { "no line" } else { numbers_in(row).join(".") }
    "{version} by {line} on {row.end}"
  }))
}

test "every mix of six rows dates each version as the model does, in either order" {
  for mix in 0..729 {
    var rows = List<Row>()
    for at, version in row_versions {
      // Each row is left out, has no date yet, or has a date that no other row has.
      match mix / 3.pow(at) % 3 {
        0 => {}
        1 => rows.push(Row { version, end: "none" })
        else => rows.push(Row { version, end: "{[2022, 2020, 2024, 2021, 2025, 2023][at]}-01-01" })
      }
    }

    written = ["other,3.1.*,1999-01-01"] + rows.map(row => "lang,{row.version},{row.end}")
    axis = build_axis("lang", written, listed.join(" "), is_required: false)
    expect Set.of(dropped_with_dates(axis) + axis.undated.map(version => "{version} undated"))
      == modeled(rows)
  }
}
