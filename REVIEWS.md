# Reviews

## 2027-01-06, at 00801ac (after `--click`)
**No bug found.**

What I tried, all on the built program:
- 20,000 random jobs of up to 48 keys, with ties, twins, blends, and dead or feeble keys, most with limits, and each with and without `--click`. The limits, clicks, notes and strip errors of the rounded answers were checked in exact fractions. 5,000 small ones were compared with an exact solver of my own, on the error and on each opening that isn't flagged.
- 16,000 more with wide smears, narrow sheets, or strengths and limits from 10⁻¹⁰⁰ to 10¹⁰⁰. All passed the check.
- 8,000 matrices, most with keys that cancel exactly. The flags kept to NOTES.md. In 16, one exact trade spans two or more groups. I measured 9 of those, and each group cancels by itself to within the 2% that's allowed.
- 48 jobs of 1,000 keys by 1,000 strips, four at a time. They took 2 to 5 s, and 2 to 16 s with limits, where README.md says about 6 s. The slowest were flat or smooth jobs with a tight `--step`.
- Odd numbers in a file and in `--click`, the edge of 1,000,000 clicks, a folder as a file, and the report piped back in.

### For the owner to decide
These do what NOTES.md or README.md says, but could hurt an operator. Each exits with 0 and gives no warning. The worst is first.

1. **A `--step` that isn't a whole number of clicks can move keys far from their nearest click.** Take 32 keys that each deliver 0.6 to their own strip and 0.2 to each neighbor's, and a job of 80 on strips 1 to 16 and 0 on the rest. With `--step 5`, key 1 is at 90.7, keys 25 to 32 are shut, and the squared error is 8,609. Add `--click 3`, and key 1 is at 81, those eight keys are open by 6 to 15, and the error is 15,251. With `--click 2`, four of them open. The verdict only says "Rounded to whole clicks", and no key is marked. Should the report mark such keys, or refuse such a step? This is the open question in NOTES.md, whose example is much milder.
2. **In that case, keys that deliver no ink pull down one that does.** Take one row of `1` and 23 zeros, a coverage of `100`, and `--step 5 --click 3`. Key 1 gets 81, and the strip is 19 short. Its nearest click, 99, is within the limits if the idle keys follow at 96, 93 and so on, which costs no ink. Nor do the idle keys get the least opening any more: keys 22 and 23 both get 18. Should idle keys give way to working ones?
3. **A click that's larger than `--step` or `--max` gets an answer, though it's likely a slip in the units.** With the rows `1 0` and `0 1`, a coverage of `100 0` and `--step 5 --click 6`, both keys get 48. With `--max 5 --click 6`, every key is shut. Should these be refused?
4. **A feeble key in a blend isn't flagged, though its opening is arbitrary.** With the rows `1 0 1` and `0 0.0005 0.0005`, and a coverage of `50 0.025`, the openings are 0, 0 and 50. Only keys 1 and 3 are flagged, but 50, 50 and 0 fits exactly too, so key 2 could be anywhere from 0 to 50. Its part of the ink is under the 0.1% in NOTES.md. Is that right for a key that's 2,000 times weaker than the others?
5. **A decimal comma or a column of labels can be read as more numbers.** The rows `0,8` and `0,2` are read as two keys, and a coverage of `44,5` as two strips. A first column of strip numbers is read as key 1, which shifts every key's number by one. Only the size of the tables shows it. Is that enough, given rule 5 in NOTES.md?

## 2027-01-06, at 01cf833 (a second look)
**Two bugs found:** one gives wrong openings with no warning, and the other is minor.

### Bugs
1. **Empty cells in a tab-separated file are dropped, and the numbers after them go to the wrong keys.** This is a press of three keys, as copied from a spreadsheet whose zeros were left blank:

       printf '0.8\t0.2\t\n0.3\t0.7\t\n\t0.7\t0.3\n\t0.2\t0.8\n' > tmp/press.txt
       echo 68 38 29 44 | tmp/main tmp/press.txt -

   - **Right:** a refusal that names the line, with exit code 2, by rule 5 in NOTES.md. The same cells with commas get that. With zeros in the blanks, the openings are 80, 20 and 50, and leave no error.
   - **Seen:** two keys, at 55.1346 and 34.3654, with "Optimal" and exit code 0.
   - It takes the same number of blanks in every row, as in a diagonal matrix, or a band that no edge cuts short. Other files with blanks are refused as uneven. README.md names only spaces and commas as separators, so nothing tells a user that several tabs count as one.
2. **Minor: a key that's inside both of the stated limits for a blend can go unflagged.** Take the rows `1 1 0`, `0 0.004 1` and `0 0 0.019`, and a coverage of `50 50 1`.
   - **Right:** keys 1, 2 and 3 in one group. 250 of key 2 less 250 of key 1 imitates key 3 to 1.9%, which is within README.md's 2%. Key 3's part in that trade is 0.28%, and NOTES.md only excuses a part under 0.1%.
   - **Seen:** only keys 1 and 2 are flagged. With 0.018 in place of 0.019, all three are. With the rows `0 0.0016 1` and `0 0 0.01`, the blend is within 1% and the part is 0.11%, and key 3 is missed too.
   - The harm is small, since the trade hardly moves that key. It's the words and the program that disagree, and either could be the one to change.

### What I tried
All on the built program:
- Files through links, a FIFO and a slow pipe, odd file names, closed or full streams, misused options, and the example's files cut at every byte. Spreadsheet exports with tabs, blanks, quotes, semicolons, error cells or UTF-16, and Unicode spaces and digits.
- 12,000 jobs of 3 to 400 keys, built from a known optimum that rests on or presses against the limits. All passed the check, and no unflagged working key was off by more than 0.014. In 64, an opening that was off by under 0.00001 changed a `shut`, `at max` or `at step limit` note, as when one prints as 9.05e-14.
- 3,000 smeared matrices, each at eight values of `--alike` from 0.01 to 30, against each key's exact distance from its best blend. 34 showed bug 2, with parts of up to 0.43%. Mirroring the press never changed a group.
- Other shapes, three jobs at a time, with and without limits: 100,000 strips by 32 keys (8 s, 600 MB), 3 strips by 2,000 keys, and 1,000 by 1,000 with smears that fade to the smallest floats. None took over 10 s.

### For the owner to decide
These follow from README.md or NOTES.md, exit with 0 and give no warning.

1. **A spreadsheet's error cell, such as `#REF!` or `#N/A`, is read as a comment.** With tabs between the cells, the rows `0.6 #REF! 0`, `0.2 #REF! 0.2` and `0 #REF! 0.6` are read as one key, and a coverage of `20 30 40` gets an "Optimal" opening of 45. A strip whose line starts with such a cell in both files vanishes, and the later strips are renumbered. Should those words be refused?
2. **Raising `--alike` can take a key's flag away.** With the rows `0.6 0.36 0.35`, `0.36 0.6 0.6` and `0.08 0.36 0.38`, keys 1, 2 and 3 are flagged at the default of 2, but only keys 2 and 3 at `--alike 5`, where their trade no longer needs key 1. So an operator who says that the matrix is less precise is told to trust more keys. This happened somewhere in the range for 551 of the 3,000 matrices. Should flags only grow with `--alike`?
3. **A file that's cut short inside its last number gets an answer.** If examples/press.txt ends in `0.` and not `0.70`, key 6 is shut, where it should be at 32.7. Every earlier cut is refused. The only sign is the missing line end, which hand-typed files often lack too. Is that worth a warning?
