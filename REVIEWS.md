# Reviews

## 2027-01-06, at 00801ac (after `--click`)
**No bug found.**

What I tried, all on the built program:
- 20,000 random jobs of up to 48 keys, with ties, twins, blends, and dead or feeble keys, most with limits, and each with and without `--click`. The limits, clicks, notes and strip errors of the rounded answers were checked in exact fractions. 5,000 small ones were compared with an exact solver of my own, on the error and on each opening that isn't flagged.
- 16,000 more with wide smears, narrow sheets, or strengths and limits from 10⁻¹⁰⁰ to 10¹⁰⁰. All passed the check.
- 8,000 matrices, most with keys that cancel exactly. The flags kept to NOTES.md. In 16, one exact trade spans two or more groups. I measured 9 of those, and each group cancels by itself to within the 2% that's allowed.
- 48 jobs of 1,000 keys by 1,000 strips, four at a time. They took 2 to 5 s, and 2 to 16 s with limits, where README.md says about 6 s. The slowest were flat or smooth jobs with a tight `--step`.
- Odd numbers in a file and in `--click`, the edge of 1,000,000 clicks, a folder as a file, and the report piped back in.

### For the owner to decide
These do what NOTES.md or README.md says, but could hurt an operator. Each exits with 0 and gives no warning. The worst is first.

1. **A `--step` that isn't a whole number of clicks can move keys far from their nearest click.** Take 32 keys that each deliver 0.6 to their own strip and 0.2 to each neighbor's, and a job of 80 on strips 1 to 16 and 0 on the rest. With `--step 5`, key 1 is at 90.7, keys 25 to 32 are shut, and the squared error is 8,609. Add `--click 3`, and key 1 is at 81, those eight keys are open by 6 to 15, and the error is 15,251. With `--click 2`, four of them open. The verdict only says "Rounded to whole clicks", and no key is marked. Should the report mark such keys, or refuse such a step? This is the open question in NOTES.md, whose example is much milder.
2. **In that case, keys that deliver no ink pull down one that does.** Take one row of `1` and 23 zeros, a coverage of `100`, and `--step 5 --click 3`. Key 1 gets 81, and the strip is 19 short. Its nearest click, 99, is within the limits if the idle keys follow at 96, 93 and so on, which costs no ink. Nor do the idle keys get the least opening any more: keys 22 and 23 both get 18. Should idle keys give way to working ones?
3. **A click that's larger than `--step` or `--max` gets an answer, though it's likely a slip in the units.** With the rows `1 0` and `0 1`, a coverage of `100 0` and `--step 5 --click 6`, both keys get 48. With `--max 5 --click 6`, every key is shut. Should these be refused?
4. **A feeble key in a blend isn't flagged, though its opening is arbitrary.** With the rows `1 0 1` and `0 0.0005 0.0005`, and a coverage of `50 0.025`, the openings are 0, 0 and 50. Only keys 1 and 3 are flagged, but 50, 50 and 0 fits exactly too, so key 2 could be anywhere from 0 to 50. Its part of the ink is under the 0.1% in NOTES.md. Is that right for a key that's 2,000 times weaker than the others?
5. **A decimal comma or a column of labels can be read as more numbers.** The rows `0,8` and `0,2` are read as two keys, and a coverage of `44,5` as two strips. A first column of strip numbers is read as key 1, which shifts every key's number by one. Only the size of the tables shows it. Is that enough, given rule 5 in NOTES.md?
