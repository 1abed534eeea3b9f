# Reviews

## 2027-01-07, after skipping pre-releases was added
**No bug was found.**

### What was tried
- The built demo was compared with a separate model, written in Python, on 4,000 random folders, with and without skipping. They had nested release lines, `none`, dates on either side of the run date, byte-order marks, CR LF and notes of several lines. The axes and reports all matched, apart from quotes, which weren't compared. So did the line that was reported for each of 834 bad rows.
- By hand: odd dates, encodings, line endings and axis names, empty files, a row cut short, a header given twice, links, and a folder or a pipe in a list's place. Also versions as Python, npm, Maven, Java, Go, OpenSSL and Docker write them.
- A million versions took 3 s, with or without skipping. 216,000 spellings of one number took 1 s. 20,000 axes, a table of 100,000 columns and a version of two million parts each took under a second.
- A new program added the package as README.md says. It printed README.md's first example, and passed its two tests. The fakes worked with ten spellings of a folder.

### For the owner to decide
Each of these was seen, and could hurt a user, but is documented or could fairly be wanted. The run date is 2027-01-07, and the axis is required.

1. **Skipping can bring back a version that has ended.** The list has 3.9, which ended on 2025-10-31, and 3.15.0a1. A plain call drops 3.9, but one that skips tests only 3.9, with a warning. This is open question 2 in NOTES.md.
2. **Skipping can leave a pre-release in.** Of 3.14.0rc2, 3.15.0a1, beta and nightly, it keeps nightly, the likeliest to be broken. This is open question 1. The report warns of it, but it's in `kept_pre_release`, so a caller that only checks `warning` misses it.
3. **The guess at a pre-release errs both ways.** It skips the releases 8u392-b08 and 21.0.2-b13, the runner macos-14-m1, and 3.1-g1a2b3c4, for the `a2` in its commit's hash. Each is reported as skipped. It keeps 19.0.0-next.1, 1.0.0-0 and 1.0c1, with no word that they're pre-releases, and puts each after its release.
4. **A row that nearly matches leaves an ended version in the matrix.** With a row for `3.9` in place of `3.9.*`, or with the axis in the wrong case, 3.9.18 is kept, and is only listed as undated.
5. **Two stray quotes in an ignored column hide rows.** With the notes `"` and `"` as ditto marks on the rows for 3.9 and 3.10, CSV reads the second row as part of the first one's note. So 3.10 is kept as undated, though its row says 2020-01-01.
6. **Names count as newer than numbers.** If pypy3.9 ended in 2024 and 3.13 in 2026, it keeps pypy3.9.
7. **Two orders differ from their projects' own.** 2.0-SNAPSHOT comes before 2.0-rc1, where Maven has it after. 1.0.0-alpha.beta comes before 1.0.0-alpha, where SemVer has it after, though the same rule rightly puts Python's 1.0a1.dev1 before 1.0a1. It matters most when a required axis keeps only its newest.
