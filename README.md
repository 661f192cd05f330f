# inkkeys

Fits an offset press's ink key openings to the coverage that a job needs, by active-set nonnegative least squares. It checks the optimum separately, and flags keys that it can't tell apart.

    stet build -o tmp/inkkeys
    tmp/inkkeys examples/press.txt examples/job.txt

That prints:

    Key  Opening
      1  79.6764
      2        0  shut
      3  11.4276
      4        0  shut, alike group 1
      5  71.8514  alike group 1
      6  32.6576

    Strip   Needed  Delivered     Error
        1  60.0000    56.0021   -3.9979
        2   5.0000    19.4293  +14.4293
        3  20.0000    15.6352   -4.3648
        4  30.0000    30.5885   +0.5885
        5  35.0000    34.7821   -0.2179
        6  30.0000    30.0454   +0.0454

    Optimal: opening a shut key, or nudging an open one either way, can't reduce the error.
    Alike group 1: the data can't tell keys 4 and 5 apart. Don't trust the split between them.

## Using it
`inkkeys [--alike PERCENT] [--full] SPREAD COVERAGE`

- **SPREAD** has a row for each strip and a column for each key: the ink that an opening of 1 delivers there. There needn't be as many keys as strips.
- **COVERAGE** has a number for each strip, in one row or one column. `-` reads standard input.
- A row's numbers are separated by spaces or by commas, and `#` starts a comment. Any units will do, if both files measure ink in the same one.
- A strip's error is the ink that it gets minus the ink that it needs.
- Numbers are rounded to about six digits. The check is made before that, on the openings that `--full` prints.

The exit code is 0 for an optimal answer, with or without flags, 1 for one that failed the check, 2 for bad input and 3 if the output was lost. A closed pipe ends it with 141. A press of 64 keys takes about 10 ms, and 1,000 keys by 1,000 strips take about 3 s.

**Optimal** means that no move of any one key saves more than 10⁻¹⁸ of the squared error that a blank sheet has. The check uses exact arithmetic, and shares none of it with the solver.

**Alike** keys are those whose patterns across the strips, leaving strength aside, differ by 2% or less. A key that a blend of others can imitate that closely is flagged too, with the keys that the blend needs (NOTES.md has the limits). Set `--alike` to how precisely the matrix was measured, from 0.01 to 100.

## What's proved, and what's tested
Proved, for every job that gets an answer:
- The check is made on the job's own numbers and the answer's openings, each taken as the shortest decimal that prints it.
- When the check passes an answer, no move of any one key, of any size and in either direction, reduces the error by more than the tolerance. Every answer goes through that check.
- The check rejects exactly the keys that break the dual conditions by more than the tolerance. The report has a verdict that begins with "Optimal" if there are none, and otherwise with "NOT OPTIMAL".
- The answer has every strip, in order, with what it needs. Its ink and its error are the exact ones for the openings, each rounded once to a float.
- Any two keys whose patterns measure as alike are in one group, under their own numbers. So are any two that the search for blends links.
- No group is larger than those links make it: however it's cut in two, a linked pair is parted. A group has two or more keys, in order, which all deliver ink, and no key is in two groups.
- A run that gets to its end prints just the report on the job that was read, with that job's answer and groups. It chooses exit code 0 if the check passed, and otherwise 1.

Checked on every run:
- No opening is negative. The type that holds an opening has no room for one that is.
- That the solver reached the optimum. The solver itself isn't proved.

Only tested:
- That a valid job gets an answer at all.
- The solver, against trying every choice of open keys, on jobs made from known openings, and on nearly singular and very large presses. The check passes almost any split between two nearly equal keys, so it's only tested that keys which aren't flagged get the right one.
- Working out a key's pattern, measuring how alike two are, and which keys the search for blends links. The groups are compared with a plain version of the rules, a blend that's planted among other keys has to be found exactly, and any key on which two equally good answers disagree has to be flagged.
- The thresholds for flags and for a shut key, each from just above and just below.
- Reading the options and the files, and handing the exit code to the system.
- The report's text, apart from the verdict's first words. Its tables are read back and compared with the answer and the groups, in many units.
- Stet's own conversions between floats and decimal digits, which the proofs take as given. A script checks the built program's output against its input files in exact fractions.
