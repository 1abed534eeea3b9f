# Reviews

## 2027-01-07, after skipping pre-releases was added
**No bug was found.**

### What was tried
- The built demo was compared with a separate model, written in Python, on 4,000 random folders, with and without skipping. They had nested release lines, `none`, dates on either side of the run date, byte-order marks, CR LF and notes of several lines. The axes and reports all matched, apart from quotes, which weren't compared. So did the line that was reported for each of 834 bad rows.
- By hand: odd dates, encodings, line endings and axis names, empty files, a row cut short, a header given twice, links, and a folder or a pipe in a list's place. Also versions as Python, npm, Maven, Java, Go, OpenSSL and Docker write them.
- A million versions took 3 s, with or without skipping. 216,000 spellings of one number took 1 s. 20,000 axes, a table of 100,000 columns and a version of two million parts each took under a second.
- A new program added the package as README.md says. It printed README.md's first example, and passed its two tests. The fakes worked with ten spellings of a folder.

### For the owner to decide
Each of these was seen, and could hurt a user, but is documented or could fairly be wanted. The run date is 2027-01-07, and the axis is required.

1. **Skipping can bring back a version that has ended.** The list has 3.9, which ended on 2025-10-31, and 3.15.0a1. A plain call drops 3.9, but one that skips tests only 3.9, with a warning. This is open question 2 in NOTES.md.
2. **Skipping can leave a pre-release in.** Of 3.14.0rc2, 3.15.0a1, beta and nightly, it keeps nightly, the likeliest to be broken. This is open question 1. The report warns of it, but it's in `kept_pre_release`, so a caller that only checks `warning` misses it.
3. **The guess at a pre-release errs both ways.** It skips the releases 8u392-b08 and 21.0.2-b13, the runner macos-14-m1, and 3.1-g1a2b3c4, for the `a2` in its commit's hash. Each is reported as skipped. It keeps 19.0.0-next.1, 1.0.0-0 and 1.0c1, with no word that they're pre-releases, and puts each after its release.
4. **A row that nearly matches leaves an ended version in the matrix.** With a row for `3.9` in place of `3.9.*`, or with the axis in the wrong case, 3.9.18 is kept, and is only listed as undated.
5. **Two stray quotes in an ignored column hide rows.** With the notes `"` and `"` as ditto marks on the rows for 3.9 and 3.10, CSV reads the second row as part of the first one's note. So 3.10 is kept as undated, though its row says 2020-01-01.
6. **Names count as newer than numbers.** If pypy3.9 ended in 2024 and 3.13 in 2026, it keeps pypy3.9.
7. **Two orders differ from their projects' own.** 2.0-SNAPSHOT comes before 2.0-rc1, where Maven has it after. 1.0.0-alpha.beta comes before 1.0.0-alpha, where SemVer has it after, though the same rule rightly puts Python's 1.0a1.dev1 before 1.0a1. It matters most when a required axis keeps only its newest.

## 2027-01-07, a second look at the same code
**No bug was found.** This review looked where the one above didn't.

### What was tried
- Rules 10 and 12 of NOTES.md, against the old code itself. The demo as it was before skipping gave the same output and exit code as today's on 4,000 random folders. So did the demo from before release lines, on the 2,000 that had no line and no `none`. About three in ten had a file cut short or a stray byte put in.
- An importer made 5,000 calls at once, and they all agreed. With simulated disk faults, each call gave the right matrix or an unreadable file. A cancel, a denied file and a handle with a size limit each gave a `Problem`. The package and the importer both passed `stet release`.
- In 500 runs while a list was being replaced by renaming, each gave the whole old list or the whole new one.
- Links that loop, dangle, go through a linked folder or lead to a sibling folder, and a folder that's itself a link. None led outside. One that leaves the folder and comes back is refused too.
- Unclosed and stray quotes, CR alone, merge conflicts, a Git LFS pointer, and dates in the years 0000 and 9999. Also the quotes in a report, which go around a name or a version such as `c++` or `21+35`.
- 34 lists of versions as other projects write them, such as .NET, Spring, Ruby, SQL Server, Debian and IBM i.
- A million repeats of a row, millions of blank lines, a note of three million lines, and release lines of 1,500 lengths. Each took under a second.

### For the owner to decide
These add to the seven above. Each was seen, but follows from the rules in NOTES.md. The run date is 2027-01-07, and the axis is required.

8. **Skipping can keep a pre-release over a release, without calling it one.** The list has 3.9.18 and 3.10.0rc1, which have both ended, and 3.15.0a1. A call that skips drops 3.9.18 and keeps 3.10.0rc1. The warning only says that it has ended, and `kept_pre_release` is none. Open question 2 allows this, but doesn't offer the choice of keeping 3.9.18.
9. **Among names, the "newest" may be the oldest.** If Debian's buster ended on 2024-06-30 and bullseye on 2026-08-31, it keeps buster, since names go by the alphabet. Of .NET's net462, net48, net6.0 and net8.0, if all have ended, it keeps net462.
10. **A wrong guess can take all but one version from an axis.** IBM i's releases V7R4M0, V7R5M0 and V7R6M0 all count as pre-releases, for their `M0`. A call that skips keeps only the last, and reports the others as skipped. No row can mark them as releases.
11. **More slips leave an ended version in the matrix,** as in case 4, where it's only listed as undated:
    - A row for `3.9.x` is accepted, but doesn't date 3.9.18.
    - A spreadsheet that saves a row's 3.10 as 3.1, or its 8.0 as 8, leaves that version with no date.
    - A row with its axis and version swapped is accepted.
12. **Some wrong lists pass for good ones.** Each of these versions is listed as undated, and nothing else is said:
    - A `#` needs no space before it, so a list of `C#` and `F#` gives C and F.
    - A list that's cut short in 3.13 gives 3.1.
    - Where git checks a link out as plain text, a list that links to python.txt gives the one version `python.txt`.
