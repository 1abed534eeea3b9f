# Notes

## Open questions about the spec
- **Is every axis that a caller names required?** The spec speaks both of "the axes they need" and of a "required axis". A caller's names are required, unless it passes them as `optional`. An optional axis keeps nothing past its end of life, so it may come back empty.
- **Does a row for 3.9 give 3.9.18 its date?** No. A row is for one spelling of one version, so 3.9.18 is kept and listed as undated. A wrong guess would drop a version that's still supported.
- **What line does a missing file have?** None. A file that's missing or can't be read is reported with its path alone.
- **Should a row that nearly matches be reported?** It isn't. With a row for `Python` or `v3.9`, python.txt's 3.9 is kept past its end of life, and is only listed as undated. Refusing such a row would catch the typo, but also a table that means both spellings.
- **Is pypy3.9 newer than 3.13?** Yes, since names come last. So if both have ended, a required axis keeps pypy3.9. It could keep the newest numbered version instead, but then not `stable`.
- **Does every suffix after a hyphen mark a pre-release, as in SemVer?** No, only the words below. So 19.0.0-next.1 comes after 19.0.0, as 17-alpine comes after 17. A hyphen between numbers counts as a dot, as in R, so 1.2-5 comes after 1.2.1, though Debian has it before.
- **May two ignored columns share a name?** No, the table is refused at its header. It could be accepted, since no date would be in doubt.

## Rules that must always hold
1. I never test against a version that isn't in that axis's file.
2. I never lose a version before its end of life. One with no date is kept, and listed as undated.
3. An axis that I require never comes back empty.
4. A version whose end of life is on or before the run date is dropped, and I'm told why. The one exception is the newest of a required axis that would otherwise be empty, and I'm warned of it.
5. An axis runs from its oldest version to its newest.
6. The same files and run date always give me the same result.
7. A missing or malformed file is reported with its path and line, and I get no matrix from it.

## Other rules
- A version is made of ASCII letters, digits and `. - _ +`, and begins and ends with a letter or a digit.
- The stages before a release are, from the earliest: dev; snapshot, nightly or canary; ea; alpha or a; beta or b; milestone or m; preview or pre; and rc or cr. They may be in any case. A lone letter only counts if it's numbered, as in 1.0b2 or 1.0-b.2, so 1.1.1a and 1.1.1a-2 come after 1.1.1.
- A version that begins with a name, such as pypy3.10 or stable, counts as newer than any numbered one, and names are in alphabetical order. The name is its first word, even if that's beta or dev, and what follows is compared as in any version.
- Any other word after a number comes after that release and before the next, and such words are in alphabetical order.
- Zeros at the end of a release's numbers don't count, so 3.14.0rc1 comes before 3.14.
- A `+` begins a build, which comes right after its release, so the order is 21, 21+9, 21+35, 21.0.1. A word in a build doesn't make its release a pre-release.
- Two spellings of one number, such as 3.9, 3.09 and 3.9.0, are different versions, and are ordered as text.
- A version that's twice in a list is malformed. A version may have two rows in the table only if their dates agree.
- A date is written as YYYY-MM-DD, and can't be blank. A version with no date has no row.
- The table has to exist, even if it only has its header. All of its rows are checked, including those of other axes, but a list is only read if it's asked for.
- The table's blank lines and rows are skipped. Each other row has as many cells as the header, and no two columns have the same name, though any number may have none. The quotes around a cell come right beside its commas.
- A required axis whose list has no versions is malformed, at line 1. An optional axis's list may have none, but has to exist.
- Files are UTF-8, may begin with a byte-order mark, and end their lines with LF or CR LF. Plain spaces and tabs around a version or a cell are ignored.
- Only the first problem is reported. The table is read first, and then the lists.
- Required axes come before optional ones. A name that's given twice makes one axis, which is required if either is.
- An axis's name can't be empty, begin or end with a space, or have a slash, a backslash, an ASCII control character or one that can't be seen, such as a no-break space. That goes for a row's axis too. A link that leads out of the folder isn't followed.
