# Notes

## Open questions about the spec
- **Is every axis that a caller names required?** The spec speaks both of "the axes they need" and of a "required axis". A caller's names are required, unless it passes them as `optional`. An optional axis keeps nothing past its end of life, so it may come back empty.
- **Does a row for 3.9 give 3.9.18 its date?** No. A row is for one spelling of one version, so 3.9.18 is kept and listed as undated. A wrong guess would drop a version that's still supported.
- **What line does a missing file have?** None. A file that's missing or can't be read is reported with its path alone.

## Rules that must always hold
1. I never test against a version that isn't in that axis's file.
2. I never lose a version before its end of life. One with no date is kept, and listed as undated.
3. An axis that I require never comes back empty.
4. A version whose end of life is on or before the run date is dropped, and I'm told why. The one exception is the newest of a required axis that would otherwise be empty, and I'm warned of it.
5. An axis runs from its oldest version to its newest.
6. The same files and run date always give me the same result.
7. A missing or malformed file is reported with its path and line, and I get no matrix from it.
