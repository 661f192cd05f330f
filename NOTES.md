# Notes

## Rules that must always hold
1. No opening is ever negative or above `--max`, and no two neighbors differ by more than `--step`. This is exact for the openings that `--full` prints, with `--click` too.
2. An answer is called optimal only if a separate check finds that opening a shut key, or nudging an open one either way, can't reduce the error. With `--max` or `--step`, it has to find that no run of neighbors can move, within the limits, to reduce the error. The check shares no arithmetic with the solvers.
3. Keys that the data can't tell apart are flagged together, so that the operator never trusts an arbitrary split. For a key that a blend imitates, that's whenever (miss / `--alike`)² + (0.1% / part)² ≤ 1, with the miss and the part as README.md defines them.
4. The error shown for a strip is what the openings really leave there. With `--click`, those are the rounded openings.
5. A mistake in a file is refused with its place, and never turned into an answer. Neither a blank cell nor a spreadsheet's error cell ever moves a number to another key. Some mistakes can't be seen, as README.md says.
6. With `--click`, everything goes by whole clicks. Each limit means the whole clicks that fit in it, in every rule here, so limits that hold the same whole clicks give the same report. Each key gets the click nearest to its checked opening, and its opening is then its clicks times the size, to 15 digits.

## Other rules that a user would notice
### Openings
- There's no upper limit on an opening unless `--max` gives one.
- Limits that the answer without them already meets change no opening.
- A key that delivers no ink, or whose ink would be under 10⁻¹² of the job's, gets the least opening that `--step` allows, given the other keys, and is shut without `--step`. `--click` rounds that opening like any other. But a feeble key that only a limit holds back stays at that limit. Only a key with no ink at all is marked `delivers no ink` and kept out of the groups.
- With `--click`, an opening that's just halfway goes up. The 1,000,000 clicks that a key may need are counted after rounding, and more are refused even if the answer fails the check.

### Flags
- Flags depend on the spreading matrix alone, so a group is flagged even if this job leaves some or all of its keys shut, or the limits settle its split.
- Keys that are far apart can be flagged together. Groups that share a key are merged, so the two ends of a long group needn't be like each other.
- A key that a blend imitates, within the limits in rule 3, is grouped with enough of the blend's keys to cancel its ink, the larger parts first. What they leave is within the `--alike` share of the ink that's moved, or 0.1% if that's more. So about that little can still move between two groups, or to a key that isn't flagged.

### The report
- A key's notes come in this order: `shut`, `at max`, `at step limit`, `delivers no ink`, `alike group N`. Only an opening of 0 is `shut`. `at max` and `at step limit` allow for a gap of 10⁻¹² of the opening, or of the higher of the two neighbors.
- With `--click`, `--full` prints every digit of the clicks times the size, even more than a float holds.
- A strip is out of reach however slightly it falls short, and that doesn't change the exit code.
- An answer that fails the check is still printed, with "NOT OPTIMAL" and the keys at fault, and is still rounded to clicks. With limits, those are the keys of one run, which has no shorter run at fault inside it.

### Input
- A negative number in either file is refused.
- A line ends at LF, CR LF or a lone CR.
- Numbers, including the limits and the click, are read as 64-bit floats, so digits past about the 15th are rounded, and a positive number under about 10⁻³²⁴ is read as 0. A key whose opening wouldn't fit in one is left shut if the others can do as well. Otherwise an answer that's too large is refused, as is one that rounding to clicks makes too large.
