# axes

A Stet package that builds a test matrix's axes from files in your repository. It drops each version whose end of life is on or before the run date, says why, and never empties an axis that you require.

## The files
Keep them in one folder, such as ci/versions. Each axis has a list, such as **python.txt**, with one version on each line, in any order:

    3.9.18
    3.12
    3.15  # no end-of-life date yet

A `#` begins a comment only at the start of a line, or right after a space or a tab. Any other `#` before the comment is part of the entry, which is then malformed. So 1.3.1#2 and C# are refused, and the reason quotes all of the entry.

Beside the lists is **end-of-life.csv**. Its columns may be in any order, and any others are ignored, though no two may share a name.

    axis,version,end_of_life
    python,3.9.*,2025-10-31
    python,3.12,2028-10-31
    python,3.15.*,none

- **A plain row,** such as `3.12`, dates that one spelling alone.
- **A release line,** such as `3.9.*`, dates each version that begins with those numbers, spelled the same, after any v or V. So it covers 3.9, 3.9.18, v3.9.2, 3.9rc1 and 3.9-slim, but not 3.90, 3.09 or pypy3.9. No zero is filled in, so 8 isn't on `8.0.*`.
- **The closest row wins.** That's a version's own row, or else that of the line with the most numbers.
- **`none`** says that there's no date yet. Where its row wins, the version is kept and listed as undated, whatever a wider line says.

Two rows for one version or one line of an axis have to agree.

## Using it
Add the package with `stet add PATH/TO/THIS/FOLDER ci/axes`. In your package.stet, write `may use files.read` below its entry, and `may read ci/versions` in your program's limits. It can only read the folder that you pass it.

```stet
import ci/axes
import grants
import time

fn print_matrix(run_date: time.Date) {
  for axis in axes.build(grants.readable("ci/versions"), run_date, ["python"]) {
    for line in axis.report() { Log.line(line) }
    Console.print("{axis.name}: {axis.versions.join(" ")}")
  }
}

fn main() { print_matrix(time.date(Clock.now())) }
```

On 2027-01-07, that prints:

    dropped python 3.9.18: release line 3.9 reached its end of life on 2025-10-31
    kept python 3.15: it has no end-of-life date
    python: 3.12 3.15

`build` returns an `Axis` for each name, in the order that you gave them.

| Field | What it holds |
|-|-|
| `name` | The axis's name |
| `versions` | The versions to test, oldest first |
| `dropped` | Each version that was left out because it has ended, with its `end_of_life`, and the `release_line` that gave that date, such as "3.9", or none if its own row did |
| `skipped` | The pre-releases that were left out because you asked, oldest first |
| `undated` | Those of `versions` that no row covers, or whose closest row says `none` |
| `warning` | If every version of a required axis is past its end of life or is skipped, [the newest that has ended](#the-newest-that-has-ended), which is kept. It has the same fields as a dropped one |
| `kept_pre_release` | If every version of a required axis would be skipped, the last in the order, which is kept |

`report()` puts the last five into words. The names that you pass are required. Pass an axis that may come back empty as `optional: ["mysql"]`.

If a file is missing or malformed, `build` fails with a `Problem`, which has its `path` within the folder, the `line` and a `reason`. It prints as `"python.txt", line 2: expected a version, but found "3.12,"`.

Versions are compared a part at a time, numbers by value, and names come last: 3.9, 3.10.0rc1, 3.10, 3.10+5, 3.10t, 3.10.1, v4, nightly. [NOTES.md](NOTES.md) has the details.

## The newest that has ended
A required axis that would be empty keeps the newest version that has ended. Spelling can't tell which of two names is newer, so it's found in two steps:
1. Of the versions that have ended, take the last in the order among the numbered ones, and the last for each name. A name is a version's first word, in any case, so ubuntu-20.04 and Ubuntu-23.10 share one.
2. Of those, keep the one whose end of life is latest. On a tie, keep the last in the order.

So Debian's bullseye, which ended in 2026, is kept over stretch, which ended in 2022. But Node's 21 is kept over 20, though 20 ended later.

## Skipping pre-releases
A run that publishes can use the same lists as a nightly one, without their pre-releases:

```stet
axes.build(grants.readable("ci/versions"), run_date, ["python"], skip_pre_releases: true)
```

If python.txt lists 3.9.0rc1, 3.12 and 3.15.0a1, the axis then has only 3.12, and its report is:

    dropped python 3.9.0rc1: release line 3.9 reached its end of life on 2025-10-31
    skipped python 3.15.0a1: it's a pre-release

A version is a pre-release if, before any `+`, it has one of the words under [Limits](#limits) as a whole run of letters, in any case. So 2.0-SNAPSHOT, 27-ea+5 and nightly are, but 2.0-devel, 21+ea and 1.1.1a aren't. One that has ended is treated like any other version that has. A skipped one isn't listed as undated.

A required axis still never comes back empty. If nothing else is left, it keeps the newest version that has ended, even a pre-release, with the usual warning. If none has ended, it keeps the last pre-release in the order, and the report ends:

    warning: kept python 3.15.0a1 so that the axis isn't empty, but it's a pre-release

## Limits
- Each row of the table has to be on one line, since a note of two lines can't be told from two stray quotes that hide the rows between them. A cell with an LF or a CR in it is malformed, at the line where its row begins, even in the header, an ignored column or an otherwise blank row.
- A row that only nearly matches isn't reported. With a row for `Python` or `v3.9`, python.txt's 3.9 is kept, and is only listed as undated.
- Versions with one name go by their numbers, so net462 counts as newer than net8.0. If both have ended, a required axis keeps net462.
- In an axis and its report, names come after numbers and go by the alphabet, whatever their dates. So "oldest first" puts bullseye before stretch.
- Only these words mark a pre-release: dev, snapshot, nightly, canary, ea, alpha, beta, milestone, preview, pre, rc and cr, and a, b or m with a number. So 19.0.0-next.1 counts as newer than 19.0.0.
- What's a pre-release is a guess from the spelling. 8u392-b08 counts as one and is skipped if you ask, and 19.0.0-next.1 doesn't and is kept.

## Testing your matrix offline
A test that says `with axes` finds the sample files of [axes.fakes](axes.fakes) in ci/versions, and may change them. To use other files, such as your real ones, pass them to `axes.fake_disk`.

```stet
import ci/axes
import grants
import time

const run_date = time.Date { year: 2030, month: 1, day: 1 }

test "an axis that has ended keeps its newest version" with axes {
  Fs.write_file("ci/versions/python.txt", "3.9\n3.10\n")
  expect axes.build(grants.readable("ci/versions"), run_date, ["python"])[0].versions == ["3.10"]
}

const our_files = embed "../ci/versions/"

test "we'll still have a supported Python in 2030" {
  var disk = axes.fake_disk("ci/versions", our_files)
  with Fs, Disk, FileInfo, FileControl = edit disk {
    expect axes.build(grants.readable("ci/versions"), run_date, ["python"])[0].warning is none
  }
}
```

## The demo
[demo/main.stet](demo/main.stet) is a pipeline step that prints a matrix as JSON.

    stet build demo/main.stet -o tmp/matrix
    tmp/matrix demo/versions 2027-01-07 python mysql --optional postgres

Add `--skip-pre-releases` to have it skip them.

## What's proved
The proofs run from the bytes of the files to what `build` returns. They take the order, a name and "pre-release" from a version's spelling, with the [limits](#limits) above. All three are defined in [version_order.stet](version_order.stet), which shares nothing with the code that sorts and skips.

When you get a matrix:
- Each name that you gave has just one axis, in the order that you first gave them, with the required ones first. There are no others, and no required one is empty.
- Every version in an axis is the whole of a line of that axis's own file, apart from white space around it and any comment.
- A version's end of life is the date in the closest row of end-of-life.csv that covers it in its own axis, wherever that row stands. It has none if that row says `none`, or if no row covers it.
- Every version that isn't past its end of life is kept, or else is in `skipped`. Of those that are kept, the ones with no date, and no others, are listed as undated.
- Every other version that's left out is in `dropped` with its date, which is on or before the run date.
- Nothing is skipped unless you ask, and then only a pre-release from the axis's file that hasn't ended.
- If you ask, every such pre-release is skipped, unless a required axis lists nothing else. That axis keeps just the last in the order, and names it in `kept_pre_release`, which is otherwise none.
- A dropped version or a warning names a release line just when a line gave the date. The version is then on that line, and the table gives that line that date.
- A version past its end of life is kept only if its axis is required and all of its versions have ended or are skipped. It's then [the newest that has ended](#the-newest-that-has-ended), the only one kept, and named in the warning.
- `versions`, `dropped`, `skipped` and `undated` are in version order.
- The table and each list that you named were read, and none was malformed.
- No cell of the table has an LF or a CR, even in the header or a blank row.

When you get a `Problem`, something is really wrong with the file that it names, or with that axis's name. So good names and files are never refused:
- A file that's called missing or unreadable couldn't be read, for that reason.
- For a file that isn't UTF-8, the line is the first that isn't.
- For a malformed list, the line is the first that's at fault, and the reason is true of it.
- For a malformed table, it's only proved that there's a fault somewhere in it. The line and the reason are tested.

`build` reads no files but the table and the lists that you name, and sets no limit on their size. No path that it reads has a slash or a backslash. The compiler checks that `build` looks at nothing else, such as the clock or a file's time.

`report()` has a line for each dropped, skipped or undated version, in that order, and then for any warning. What a line says, including its version and date, is only tested.

The proofs rely on Stet's own libraries for how text splits into lines and CSV cells, what a date is, which characters can't be seen, and reading a file. They're about calls that return, and don't rule out running out of memory, or two panics that only a bug here could cause.

## What's only tested
- That the order in version_order.stet is the one that projects mean. It's tried on releases, pre-releases and builds as Python, npm, Maven and Java write them, but doesn't follow each one's rules exactly. For example, 2.0-SNAPSHOT comes before 2.0-rc1, where Maven has it after.
- That each line of the table is blank or is a row of its own. It's only proved that no cell has a line break, and the rest is tried on random tables with good and stray quotes.
- Which problem is reported when several files have one, and that a name you pass is refused if it's empty, has a space at either end, or has a character that can't be seen.
- That the same files and run date give the same result, whatever the order of their lines. Every mix of five versions' dates is compared with a plain model, in two orders, with and without skipping. Every mix of six rows that nest or look alike is compared with one too, in two orders.
- That files with no release line and no `none` give the same axes and report as they did before those were allowed, and that a call that doesn't ask to skip gives the same as it did before there was skipping. The exceptions are which ended version is kept among names, a line break in a cell, and a `#` in an entry.
- That a link out of the folder isn't followed.
- The fakes, the demo, and the wording of a `Problem`.
- Large files. The demo is run on a list of 200,000 versions, on as many release lines, on as many pre-releases, on as many names, and on a version with a million numbers.
