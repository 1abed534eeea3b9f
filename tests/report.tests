// The report's lines, and their order.

import axes
import ./helpers { build_axis, build_matrix, report }

with axes

test "the report explains every version that was dropped, is undated or was kept too long" {
  expect build_matrix(["python", "mysql"]).flat_map(report) == [
    "dropped python 3.9: it reached its end of life on 2025-10-31",
    "dropped python 3.10: it reached its end of life on 2026-10-31",
    "kept python 3.15: it has no end-of-life date",
    "dropped mysql 5.7: it reached its end of life on 2023-10-31",
    "warning: kept mysql 8.0 so that the axis isn't empty, but it reached its end of life on 2026-04-30",
  ]
}

test "a name with a space and a version with a + are quoted" {
  axis = build_axis("sql server", ["sql server,2014,2024-07-09"], "2014 2022+cu5")
  expect axis.versions == ["2022+cu5"]
  expect report(axis) == [
    `dropped "sql server" 2014: it reached its end of life on 2024-07-09`,
    `kept "sql server" "2022+cu5": it has no end-of-life date`,
  ]
}
