# Notes

## Open questions about the spec
None.

## Rules that must always hold
1. I never test against a version that isn't in that axis's file.
2. I never lose a version before its end of life, unless it's a pre-release and I asked to skip those. One with no date that isn't skipped is kept, and listed as undated.
3. An axis that I require never comes back empty.
4. A version whose end of life is on or before the run date is dropped, and I'm told why. The one exception is the newest such version of a required axis that would otherwise be empty, and I'm warned of it.
5. An axis runs from its oldest version to its newest, as far as their spelling tells.
6. The same files and run date always give me the same result.
7. A missing or malformed file is reported with its path and line, and I get no matrix from it.
8. A version's date comes from the closest row that covers it and from no other, whatever the order of the rows.
9. When I'm told that a release line has ended, the version is on that line, and the table gives that line that date.
10. Files that were accepted before there were release lines give the same axes and the same report, except where rules 13 to 15 say otherwise.
11. Only a pre-release is ever skipped, and I'm told of each one that is.
12. A call that doesn't ask skips nothing, and gives the same axes and report as before there was skipping, with the same exceptions.
13. When a required axis has to keep a version that has ended, it keeps just the newest that has ended, whatever the order of the files' lines. To find it, take the last in the order among its numbered versions that have ended, and the last for each name. Of those, it's the one whose end of life is latest, and on a tie the last in the order.
14. If I get a matrix, each line of the table below its header was blank or was read as a row of its own.
15. Each version in an axis is a whole entry of its list, never a piece of one.
16. When skipping would empty a required axis, it keeps the newest version that has ended, even a pre-release, with the usual warning. If none has ended, it keeps the last pre-release in the order, with its warning.

## Other rules
- A row's version may be a release line, which is one or more numbers joined by single dots, and then `.*`. Any other `*` in a row's version is malformed, and so is one in a list's.
- A version's leading numbers are those at its start, after any v or V, for as long as single dots join them. It's on a line if they begin with all of the line's numbers, each spelled the same. So 3.9rc1 and v3.9.2 are on `3.9.*`, but 3, 3.90, 3.09, 3-9 and pypy3.9 aren't.
- A row covers only versions of its own axis. A plain row covers just that spelling, so a row for 3.9 doesn't date 3.9.18.
- The closest row is the version's own, or else that of the line with the most numbers among those that it's on. If that row's date is `none`, the version is undated.
- Each dropped version, and the warning, gives the numbers of the line that dated it, or says that no line did.
- A row that only nearly matches, as one for `Python` or `v3.9` does python's 3.9, dates nothing and isn't reported.
- A version is made of ASCII letters, digits and `. - _ +`, and begins and ends with a letter or a digit.
- The stages before a release are, from the earliest: dev; snapshot, nightly or canary; ea; alpha or a; beta or b; milestone or m; preview or pre; and rc or cr. They may be in any case. A lone letter only counts if it's numbered, as in 1.0b2 or 1.0-b.2, so 1.1.1a and 1.1.1a-2 come after 1.1.1.
- A version that begins with a name, such as pypy3.10 or stable, comes after every numbered one in the order, and names are in alphabetical order. The name is its first run of letters, in any case, even if that's beta or dev, and what follows is compared as in any version.
- Any other word after a number comes after that release and before the next, and such words are in alphabetical order. So 19.0.0-next.1 comes after 19.0.0, as 17-alpine comes after 17.
- In the order, a hyphen between numbers counts as a dot, so 1.2-5 comes after 1.2.1.
- Zeros at the end of a release's numbers don't count, so 3.14.0rc1 comes before 3.14.
- A `+` begins a build, which comes right after its release, so the order is 21, 21+9, 21+35, 21.0.1. A word in a build doesn't make its release a pre-release.
- For skipping, a version is a pre-release if it has a stage's word before any `+`, as a whole run of letters. The word counts at the start too, so nightly, beta and a1 are pre-releases, though they're ordered as names.
- A caller asks to skip pre-releases for the whole call. Each one that hasn't ended is then left out and listed as skipped, oldest first, and isn't listed as undated. One that has ended is treated like any other version that has.
- A pre-release that's kept so that a required axis isn't empty, though it hasn't ended, isn't listed as skipped. It's listed as undated if it has no date.
- The report has the dropped versions, then the skipped ones, then the undated ones, and then any warning.
- Two spellings of one number, such as 3.9, 3.09 and 3.9.0, are different versions, and are ordered as text.
- A version that's twice in a list is malformed. A version or a release line may have two rows for one axis only if their dates agree, and `none` agrees only with `none`. Otherwise the later row is malformed. Rows for `3.9`, `3.9.*` and `3.*` never conflict.
- A date is written as YYYY-MM-DD, or as `none`, in lowercase, if there's none yet. It can't be blank.
- The table has to exist, even if it only has its header. All of its rows are checked, including those of other axes, but a list is only read if it's asked for.
- The table's blank lines and rows are skipped. Each other row has as many cells as the header, and no two columns have the same name, even if they're ignored, though any number may have none. The quotes around a cell come right beside its commas.
- A cell's line break is reported before anything else that's wrong with its row, unless the row's first line is already invalid CSV. A CR outside quotes that no LF follows is reported as invalid CSV.
- A required axis whose list has no versions is malformed, at line 1. An optional axis's list may have none, but has to exist.
- Files are UTF-8, may begin with a byte-order mark, and end their lines with LF or CR LF. Plain spaces and tabs around a version or a cell are ignored.
- A file that's missing or can't be read is reported with its path alone, and no line.
- Only the first problem is reported. The table is read first, and then the lists.
- The axes that a caller names are required, unless it passes them as `optional`. An optional axis keeps nothing past its end of life, so it may come back empty.
- Required axes come before optional ones. A name that's given twice makes one axis, which is required if either is.
- An axis's name can't be empty, begin or end with a space, or have a slash, a backslash, an ASCII control character or one that can't be seen, such as a no-break space. That goes for a row's axis too. A link that leads out of the folder isn't followed.
