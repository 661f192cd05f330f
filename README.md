# inkkeys

inkkeys tells the operator of an offset printing press how far to open each ink key for a job.

An ink *key* is one of a row of adjustable gates that meter ink onto the rollers. A *strip* is one of the bands that lie side by side across the sheet, and a job needs a certain amount of ink on each, which is its *coverage*. The rollers smear ink sideways, so one key inks several strips, and the keys can't be set one at a time.

inkkeys finds the openings that come closest to the job, with the least squared error over the strips. It then checks that answer separately, and flags any keys whose effects are so alike that the split between them can't be trusted.

## Fitting a job
The program reads two files. The first is the *spreading matrix*, which describes the press. It has a row for each strip and a column for each key, and each number is the ink that the key delivers to that strip at an opening of 1. This is examples/press.txt:

    # A row for each strip, and a column for each key. Keys 4 and 5 smear into each other.
    0.70  0.20  0.02  0      0      0
    0.20  0.60  0.18  0.02   0.02   0
    0.02  0.18  0.60  0.10   0.10   0
    0     0.02  0.18  0.39   0.388  0.02
    0     0     0.02  0.388  0.39   0.20
    0     0     0     0.10   0.10   0.70

The second has the coverage that each strip needs. This is examples/job.txt:

    # The coverage that each strip needs, in percent.
    60 5 20 30 35 30

From the project's folder, build the program and run it on those files:

    stet build -o tmp/inkkeys
    tmp/inkkeys examples/press.txt examples/job.txt

That prints:

    Key  Opening
      1  79.6764
      2        0  shut
      3  11.4276
      4        0  shut, alike group 1
      5  71.8514  alike group 1
      6  32.6576

    Strip   Needed  Delivered     Error
        1  60.0000    56.0021   -3.9979
        2   5.0000    19.4293  +14.4293
        3  20.0000    15.6352   -4.3648
        4  30.0000    30.5885   +0.5885
        5  35.0000    34.7821   -0.2179
        6  30.0000    30.0454   +0.0454

    Optimal: opening a shut key, or nudging an open one either way, can't reduce the error.
    Alike group 1: the data can't tell keys 4 and 5 apart. Don't trust the split between them.

The first table says what to set. Key 2 stays shut, because key 1 already smears more ink onto strip 2 than it needs. The second table gives each strip's error, which is the ink that it gets minus the ink that it needs. The last lines say that the answer passed the check, and that keys 4 and 5 do nearly the same thing, so another split between them would do about as well.

## Options
`inkkeys [--alike PERCENT] [--max OPENING] [--step OPENING] [--click SIZE] [--full] SPREAD COVERAGE`

### Openings that the press can reach
`--max` says how far a key can open, and `--step` how far two neighbors can differ. Each takes a number above 0, in the units of the openings, and either can be used alone.

    tmp/inkkeys --max 60 --step 50 examples/press.txt examples/job.txt

That prints:

    Key  Opening
      1  60.0000  at max, at step limit
      2  10.0000  at step limit
      3  8.92858
      4  12.1632  alike group 1
      5  60.0000  at max, alike group 1
      6  32.6025

    Strip   Needed  Delivered     Error
        1  60.0000    44.1786  -15.8214
        2   5.0000    21.0504  +16.0504
        3  20.0000    15.5735   -4.4265
        4  30.0000    30.4828   +0.4828
        5  35.0000    34.8184   -0.1816
        6  30.0000    30.0381   +0.0381

    Optimal: within the limits, moving a key or a run of neighboring keys either way can't reduce the error.
    Out of reach: even with every key at max, too little ink gets to strip 1.
    Alike group 1: the data can't tell keys 4 and 5 apart. Don't trust the split between them.

With limits, the answer has the least squared error of all settings within them. A key that delivers no ink gets the least opening that `--step` allows. A strip that's out of reach needs more ink supply.

### Whole clicks of the dial
`--click` gives the opening of one click, and each opening is then rounded to the nearest whole number of them. The keys' notes and the strip table are about the rounded openings.

Each limit counts from the start as the whole clicks that fit in it, so the nearest clicks never break it. `--step 5 --click 3` prints just what `--step 3 --click 3` does, and `--max 100 --click 6` what `--max 96 --click 6` does. That includes the check, the notes and the strips that are out of reach. Three clicks of 0.1 fit in 0.3.

    tmp/inkkeys --click 2 --max 60 --step 50 examples/press.txt examples/job.txt

That prints:

    Key  Opening  Clicks
      1  60.0000      30  at max, at step limit
      2  10.0000       5  at step limit
      3  8.00000       4
      4  12.0000       6  alike group 1
      5  60.0000      30  at max, alike group 1
      6  32.0000      16

    Strip   Needed  Delivered     Error
        1  60.0000    44.1600  -15.8400
        2   5.0000    20.8800  +15.8800
        3  20.0000    15.0000   -5.0000
        4  30.0000    30.2400   +0.2400
        5  35.0000    34.6160   -0.3840
        6  30.0000    29.6000   -0.4000

    Rounded to whole clicks, from openings that the check found optimal.
    Out of reach: even with every key at max, too little ink gets to strip 1.
    Alike group 1: the data can't tell keys 4 and 5 apart. Don't trust the split between them.

With `--click`, the check is made before the rounding to clicks, so a better setting in clicks may exist. `--full` prints the rounded openings, which meet the limits exactly too. A key that would need more than 1,000,000 clicks is refused as bad input. So is a click that's larger than `--max` or `--step`, though it can equal one.

### Every digit
`--full` prints every digit. Without it, numbers are rounded to about six digits. The check is made before that, on the openings that `--full` prints, and those meet the limits exactly.

### Keys that can't be told apart
**Alike** keys are those whose patterns across the strips, leaving strength aside, differ by 2% or less. Set `--alike` to how precisely the matrix was measured, from 0.01 to 100.

**A blend** of other keys, some opened and some closed, can imitate a key. That key is flagged too, with the keys that the blend needs, whenever some blend has

    (miss / alike)² + (0.1% / part)² ≤ 1

- The *miss* is the ink by which the blend differs from the key, as a share of the key's ink, and *alike* is `--alike`.
- The key's *part* is its ink as a share of all the ink that's moved, by it and by the blend's keys. Ink is totaled as the root of a sum of squares, over the strips and over the keys.
- So at 2%, a key whose part is 1% is flagged for a miss of up to 1.98%. With a part of 0.28% that's 1.86%, and with 0.11% it's 0.83%. A part under 0.1% is never enough.
- A key with no such blend is only flagged if it's like another key, or another key's blend needs it.
- A feeble key in a blend can go unflagged though its opening is arbitrary, since its part goes by ink and not by opening.
- Raising `--alike` can drop a key that a blend no longer needs.

## Rules for the files
- SPREAD is the spreading matrix. There needn't be as many keys as strips.
- COVERAGE has a number for each strip, in one row or one column. Give `-` in its place to read standard input.
- A row's numbers are separated by spaces or tabs, or else by commas, and `#` starts a comment. Any units will do, if both files measure ink in the same one.
- A blank cell before a number is refused, so write out the zeros. In a row without commas, that's nothing but spaces before the first tab, or between two tabs. Tabs after the last number are ignored, and so are blank lines.
- A spreadsheet's error cell, such as `#REF!` or `#N/A`, is refused. That's any line whose first `#` is followed at once by a capital from A to Z, and then by another or by `/`. `#Press 2` and `# was #REF!` are comments.
- Every number is taken as ink, so a column of strip numbers is read as a key.
- A file that's cut short inside its last number can be read as it stands.
- Decimals take a point. "0,5" is two numbers.

## What "optimal" means
The openings are found by active-set nonnegative least squares, which holds some keys shut, solves for the rest and revises that choice. A separate check then gives the verdict.

**Optimal** means that no move of any one key saves more than 10⁻¹⁸ of the squared error that a blank sheet has. The check uses exact arithmetic, and shares none of it with the solver.

**Optimal within the limits** means that no run of one or more neighboring keys, moved up or down by one amount that the limits allow, saves more than 10⁻¹² of that error. The tolerance is looser because the error still slopes at a limit, so an opening's last digit counts for more.

## Exit codes and speed
The exit code is 0 for an optimal answer, with or without flags, 1 for one that failed the check, 2 for bad input and 3 if the output was lost. A closed pipe ends it with 141.

A press of 64 keys takes about 10 ms, and 1,000 keys by 1,000 strips take about 3 s. With limits, those take about 15 ms and 6 s. `--click` adds next to nothing.

## What's proved, what's checked and what's only tested
The solvers that find the openings aren't proved. Instead, every run checks their answer, and that check is proved to be right. Reading the files, measuring how alike keys are and laying out the report are only tested.

### Proved
- Every answer is checked, on the job's own numbers and limits. Each number counts as the shortest decimal that prints it, so 0.1 is exactly a tenth. With `--click`, the openings are checked before they're rounded, and the limits for the check and for the strips out of reach are exactly the whole clicks that fit in those given.
- Without limits, the check passes just when every key meets the dual conditions, within the tolerance, and it names the keys that don't. If it passes, no move of any one key, of any size and in either direction, saves more than the tolerance.
- With limits, the check passes just when no run of neighbors has a move, within the limits, that saves more than the tolerance. Otherwise it names a run that has one.
- If the check passes, the verdict begins with "Optimal", or with `--click` "Rounded", and the exit code is 0. If not, they're "NOT OPTIMAL" and 1.
- The strips that are out of reach are exactly those that need more than they'd get with every key at the maximum.
- With `--click`, every key gets the click that's nearest to its checked opening, and the clicks times the size meet both limits, as they were given, exactly. That rests on the openings being within the limits' whole clicks before they're rounded, which is checked on every run.
- A job isn't refused for too many clicks unless an opening is above 1,000,000 of them.
- The answer has every strip, in order, with what it needs. Its ink and its error are exactly what the openings leave, rounded once to a float. With `--click`, those are the rounded openings.
- Two keys are in one group if their patterns measure as alike, or if the search for blends links them. Keys are only grouped by a chain of such pairs.
- A group has two or more keys, in order, which all deliver ink. No key is in two groups.
- When the command prints a report, it prints nothing else. The report is made from the job that was read, the options that were given, and that job's own answer and groups.

### Checked on each run
- No opening is negative, and no key has more than 1,000,000 clicks.
- No opening is above the maximum, and no two neighbors differ by more than the step. That test is proved to be exact, and an answer that failed it would stop the program before anything is printed.
- The answer is optimal, as defined above, or else the report says that it isn't. Neither the solver for jobs with limits nor the one for jobs without is proved.

### Only tested
- A valid job gets an answer at all.
- No other setting has less error. The check doesn't try moving several keys by different amounts.
- The solver is compared with trying every choice of open keys. It's also run on jobs made from known openings, and on nearly singular and very large presses. The check passes almost any split between two nearly equal keys, so it's only tested that keys which aren't flagged get the right one.
- The solver for limits is compared with trying every way that the keys can meet them, and is run with keys of very different strengths. That a key with no ink gets the least opening is only tested too.
- Tests cover working out a key's pattern, measuring how alike two are, and which keys the search for blends links. The groups are compared with a plain version of the rules, a blend that's planted among other keys has to be found exactly, and any key on which two equally good answers disagree has to be flagged.
- The limits for a blend are tried on randomly drawn presses. Keys within them have to be flagged, and a key that's planted outside them mustn't be.
- The thresholds for flags, for a shut key, for `at max` and for `at step limit` are each tried from just above and just below.
- Limits that hold the same whole clicks give the same report.
- Tests cover reading the options and the files, and handing the exit code to the system. That includes refusing a click that's larger than a limit, and blank cells and error cells, which are tried anywhere in drawn spreadsheets.
- The report's text is only tested, apart from the verdict's first words. That includes a key's notes, that its opening is printed as its clicks times the size, and the line about strips that are out of reach. Its tables are read back and compared with the answer and the groups, in many units.
- The proofs take Stet's own conversions between floats and decimal digits as given. A script checks the built program's output against its input files in exact fractions.
