# axes

This Stet package builds the axes of a test matrix from files in your repository. You keep a list of versions for each runtime or database, and one table of end-of-life dates. The package drops each version whose end of life is on or before the run date, tells you why, and never empties an axis that you require.

## An example
List the versions of Python that you test against in **ci/versions/python.txt**:

    3.9.18
    3.12
    3.15  # no end-of-life date yet

Give their dates in **ci/versions/end-of-life.csv**:

    axis,version,end_of_life
    python,3.9.*,2025-10-31
    python,3.12,2028-10-31
    python,3.15.*,none

Add the package with `stet add PATH/TO/THIS/FOLDER ci/axes`. In your package.stet, write `may use files.read` below its entry, and `may read ci/versions` in your program's limits. Then run this program:

```stet
import ci/axes
import grants
import time

fn main() {
  run_date = time.Date { year: 2027, month: 1, day: 7 }
  for axis in axes.build(grants.readable("ci/versions"), run_date, ["python"]) {
    for line in axis.report() { Log.line(line) }
    Console.print("{axis.name}: {axis.versions.join(" ")}")
  }
}
```

It prints:

    dropped python 3.9.18: release line 3.9 reached its end of life on 2025-10-31
    kept python 3.15: it has no end-of-life date
    python: 3.12 3.15

A real pipeline would pass today's date, which is `time.date(Clock.now())`. [demo/main.stet](demo/main.stet) is a pipeline step that prints a matrix as JSON, and you can run it from this folder:

    stet run demo/main.stet -- demo/versions 2027-01-07 python mysql --optional postgres

## The files
A list is named after its axis, and has one version on each line, in any order. A `#` begins a comment at the start of a line, or right after a space or a tab. Any other `#` is part of the entry, so 1.3.1#2 is refused.

The table's columns may be in any order. Any others are ignored, though no two may share a name. A date is written as YYYY-MM-DD, or as `none` if there's none yet. A row applies only to its own axis:
- A plain row, such as `3.12`, dates that one spelling.
- A release line, such as `3.9.*`, dates each version that begins with those numbers, spelled the same, after any v or V. It covers 3.9, v3.9.2 and 3.9rc1, but not 3, 3.90, 3.09 or pypy3.9.
- The closest row wins, even if it says `none`. That's the version's own row, or else the release line with the most numbers.
- Two rows for one version or one release line have to agree.

## What you get
`build` returns an `Axis` for each name, in the order that you gave them. The names are required, unless you pass them as `optional: ["mysql"]`. Optional axes come last, and may be empty. If you pass `skip_pre_releases: true`, every axis also leaves out its pre-releases that haven't ended.

| Field | What it holds |
|-|-|
| `name` | The axis's name |
| `versions` | The versions to test, oldest first |
| `dropped` | Each version that was left out because it has ended, with its `end_of_life`, and the `release_line` that gave that date, if one did |
| `skipped` | The pre-releases that were left out because you asked |
| `undated` | Those of `versions` that have no date |
| `warning` | A version that has ended, and was kept so that a required axis isn't empty. It has the same fields as a dropped one |
| `kept_pre_release` | A pre-release that would have been skipped, and was kept for the same reason |

`report()` puts the last five into words: the dropped versions, the skipped ones, the undated ones, and then any warning.

Versions are compared a part at a time, and numbers go by their value, so the order is 3.9, 3.10.0rc1, 3.10, 3.10.1, v4, nightly. [NOTES.md](NOTES.md) has the finer rules, for the order and for the files.

If a file is missing or malformed, `build` fails with a `Problem`, which has its `path` within the folder, the `line` and a `reason`. It prints as `"python.txt", line 2: expected a version, but found "3.12,"`.

## The newest that has ended
A required axis that would be empty keeps the newest version that has ended, even if that's a pre-release. Spelling can't tell which of two names is newer, so it's found in two steps:
1. Of the versions that have ended, take the last in the order among the numbered ones, and the last for each name. A name is the run of letters that a version begins with, in any case, so ubuntu-20.04 and Ubuntu-23.10 share one.
2. Of those, keep the one whose end of life is latest. On a tie, keep the last in the order.

So Debian's bullseye, which ended in 2026, is kept over stretch, which ended in 2022. But Node's 21 is kept over 20, though 20 ended later.

If none has ended, and all would be skipped, the axis keeps the last pre-release in the order.

## Limits
- Each row of the table has to be on one line, since a note of two lines can't be told from two stray quotes that hide rows. An LF or a CR in any cell, even in the header or an ignored column, is reported at the line where its row begins.
- A row that only nearly matches isn't reported. With a row for `Python` or `v3.9`, python.txt's 3.9 is kept, and is only listed as undated.
- Versions with one name go by their numbers, so net462 counts as newer than net8.0.
- In the order, names come after numbers and go by the alphabet, whatever their dates. So bullseye comes before stretch.
- What's a pre-release is a guess from the spelling. It has one of these as a whole run of letters, in any case, before any `+`: dev, snapshot, nightly, canary, ea, alpha, beta, milestone, preview, pre, rc or cr, or a, b or m with a number. So 8u392-b08 counts as one, while 19.0.0-next.1 doesn't, and comes after 19.0.0.

## Testing your matrix offline
A test that says `with axes` finds the sample files of [axes.fakes](axes.fakes) in ci/versions, and may change them with `Fs.write_file`. To try your own files, pass them to `axes.fake_disk`:

```stet
import ci/axes
import grants
import time

const our_files = embed "../ci/versions/"

test "we'll still have a supported Python in 2030" {
  run_date = time.Date { year: 2030, month: 1, day: 1 }
  var disk = axes.fake_disk("ci/versions", our_files)
  with Fs, Disk, FileInfo, FileControl = edit disk {
    expect axes.build(grants.readable("ci/versions"), run_date, ["python"])[0].warning is none
  }
}
```

## What's proved
The proofs run from the bytes of the files to what `build` returns. When you get a matrix:
- It has just the axes that you named, once each and in order, and no required one is empty.
- Every version is a whole entry of its axis's file, and has the date of its closest row.
- Every listed version is kept, dropped or skipped as this page says, and the fields of its `Axis` say truly which, and why.
- A version that has ended is kept only by a required axis that would be empty, and it's then the newest that has ended.
- `versions`, `dropped`, `skipped` and `undated` are in version order.
- No file that was read is malformed.

Good files and names are never refused. A `Problem` names a file, or an axis's name, that's really at fault. Its line and reason are proved too, except for a malformed table.

`build` reads only the table and the lists that you name, by paths with no slash or backslash. It sets no limit on their size, and doesn't look at the clock.

The proofs take the order, a name and "pre-release" as [specs/version_order.stet](specs/version_order.stet) defines them. They rely on Stet's libraries for lines, CSV cells, dates, unseen characters and reading a file. They don't rule out running out of memory, or two panics that only a bug here could cause.

## What's only tested
- The order is tried on versions as Python, npm, Maven and Java write them, though it doesn't follow each one's rules exactly. For example, 2.0-SNAPSHOT comes before 2.0-rc1, where Maven has it after.
- Random tables with stray quotes check that each line is blank or is a row of its own. It's only proved that no cell has a line break.
- Two plain models check that the order of the files' lines doesn't change the result.
- Tests check the line and reason for a malformed table, which of several problems is reported, and that a bad name of an axis is refused.
- Tests check the wording of the report and of a `Problem`, including the versions and dates in it. It's only proved that the report has a line for each thing to tell, in order.
- Tests cover the fakes and the demo. The demo is run on lists of 200,000 versions, and on a link that leads out of the folder, which isn't followed.
