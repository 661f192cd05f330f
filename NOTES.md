# Notes

## Open questions about the spec
- **Can a key open too far?** The spec gives no upper limit, so there's none. A job that needs more ink than the press can give gets an opening that the press can't reach. So does a blocked key that's measured as 0.0001 and not 0: it opens to 500000 for a strip that needs 50, with no warning. Among alike keys, a feeble one may be opened in place of a strong one. The alternative is a stated full opening, and a warning above it.
- **Is only a pair of neighbors flagged?** The spec's reason for a flag is an arbitrary split. That also comes about between keys that aren't neighbors, and when one key acts like a blend of several, so those are flagged too.
- **Is "0,5" one number or two?** Two, since commas separate numbers. A decimal comma is usually refused, because the rows or the counts then don't fit. But a one-key matrix written that way is read as two keys, and the row "0,8, 0,2" as four, and both get an answer. The alternative is to refuse a comma between two digits, which would also refuse ordinary CSV.
- **Can a measured spread be slightly negative?** Taken as no: a key can't remove ink, so a negative number in either file is refused.

## Rules that must always hold
1. No opening is ever negative.
2. An answer is called optimal only if a separate check finds that opening a shut key, or nudging an open one either way, can't reduce the error.
3. Keys that the data can't tell apart are flagged together, so I never trust an arbitrary split.
4. The error shown for a strip is what the openings really leave there.
5. A mistake in a file is refused with its place, and never turned into an answer.

## Other rules that a user would notice
- Flags depend on the spreading matrix alone, so a group is flagged even if this job leaves some or all of its keys shut.
- Groups that share a key are merged, so the two ends of a long group needn't be like each other.
- A blend doesn't flag a key whose own part in it is under 0.1% of the ink that's moved, taken as the root of the sum of the moves' squares.
- A key that a blend imitates is grouped with enough of the blend's keys to cancel its ink, the larger parts first. What they leave is within the `--alike` share of the ink that's moved, or 0.1% if that's more. So about that little can still move between two groups, or to a key that isn't flagged.
- A key that delivers no ink stays shut, is marked so, and is in no group.
- A key whose ink would be under 10⁻¹² of the job's is reported as shut.
- An answer that fails the check is still printed, with "NOT OPTIMAL" and the keys at fault.
- Numbers are read as 64-bit floats, so digits past about the 15th are rounded, and a positive number under about 10⁻³²⁴ is read as 0. A key whose opening wouldn't fit in one is left shut if the others can do as well. Otherwise an answer that's too large is refused.
- A line ends at LF, CR LF or a lone CR.
