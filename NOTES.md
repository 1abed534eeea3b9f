# Notes

## Open questions about the spec
None.

## Rules that must always hold
1. Each version that I test against is a whole entry of its axis's file, and never a piece of one.
2. I never lose a version before its end of life, unless it's a pre-release and I asked to skip those, and then I'm told of each one. A call that doesn't ask skips nothing. A version with no date that isn't skipped is kept, and listed as undated.
3. An axis that I require never comes back empty.
4. A version whose end of life is on or before the run date is dropped, and I'm told why. But a required axis that would otherwise be empty keeps just one version, and I'm warned of it. That's [the newest that has ended](README.md#the-newest-that-has-ended), even if it's a pre-release, and whatever the order of the files' lines. If none has ended, it's the last pre-release in the order.
5. An axis runs from its oldest version to its newest, as far as their spelling tells.
6. The same files and run date always give me the same result.
7. A missing or malformed file is reported with its path and line, and I get no matrix from it.
8. A version's date comes from the closest row that covers it and from no other, whatever the order of the rows.
9. When I'm told that a release line has ended, the version is on that line, and the table gives that line that date.
10. If I get a matrix, each line of the table below its header was blank or was read as a row of its own.

## Other rules

### Versions and their order
- A version is made of ASCII letters, digits and `. - _ +`, and begins and ends with a letter or a digit.
- A release line's numbers are joined by single dots, and so are those of a version that's on it. So 3-9 isn't on `3.9.*`. A `*` is malformed anywhere but in the `.*` that ends a row's release line.
- The stages before a release are, from the earliest: dev; snapshot, nightly or canary; ea; alpha or a; beta or b; milestone or m; preview or pre; and rc or cr. A lone letter is numbered in 1.0b2 and 1.0-b.2, but not in 1.1.1a-2, which comes after 1.1.1.
- A stage's word at the start of a version is a name, so nightly, beta and a1 are ordered as names, though they're skipped as pre-releases. What follows a name is compared as in any version.
- Any other word after a number comes after that release and before the next, and such words are in alphabetical order. So 17-alpine comes after 17.
- In the order, a hyphen between numbers counts as a dot, so 1.2-5 comes after 1.2.1.
- Zeros at the end of a release's numbers don't count, so 3.14.0rc1 comes before 3.14.
- A `+` begins a build, which comes right after its release whatever words it has, so the order is 21, 21+9, 21+35, 21.0.1.
- Two spellings of one number, such as 3.9, 3.09 and 3.9.0, are different versions, and are ordered as text.

### Files
- Files are UTF-8, may begin with a byte-order mark, and end their lines with LF or CR LF. Plain spaces and tabs around a version or a cell are ignored.
- A version that's twice in a list is malformed.
- A required axis whose list has no versions is malformed, at line 1. An optional axis's list may have none, but has to exist.
- The table has to exist, even if it only has its header. All of its rows are checked, including those of other axes.
- The table's blank lines and rows are skipped. Each other row has as many cells as the header, and any number of columns may have no name. The quotes around a cell come right beside its commas.
- A date can't be blank, and `none` has to be in lowercase.
- When two rows disagree, the later one is malformed. `none` agrees only with `none`. Rows for `3.9`, `3.9.*` and `3.*` never conflict.

### Problems
- Only the first problem is reported. The table is read first, and then the lists. A file that isn't UTF-8 is reported as that, even if an earlier line is malformed.
- A file that's missing or can't be read is reported with its path alone, and no line.
- A reason quotes all of a malformed entry, and names the first character in it that can't be seen.
- A cell's line break is reported before anything else that's wrong with its row, unless the row's first line is already invalid CSV. A CR outside quotes that no LF follows is reported as invalid CSV.
- A row's other faults are looked for in this order: its number of cells, its axis, its version and its date.

### Axes
- A name that's given twice makes one axis, which is required if either is.
- An axis's name can't be empty, begin or end with a space, or have a slash, a backslash, an ASCII control character or one that can't be seen, such as a no-break space. That goes for a row's axis too.
- A pre-release that's kept so that a required axis isn't empty isn't listed as skipped. It's listed as undated if it has no date.
