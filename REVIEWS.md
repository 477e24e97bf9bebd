# Reviews

## 2027-01-07, at e1f8e8a
Two bugs, and neither is in `A`. I drove the built program on a pseudo-terminal, and tried:
- `A`, its undo, and where the page goes after it, after a correction and after a drop.
- Odd rules files, the edges of `number` and `date`, pasted control characters and wide text.
- One miss, repeat, swap, slip or skipped box in 200 sheets, on nine kinds of form.
- 400 random batches with random keys, on screens down to 12 by 3. Nothing panicked.
- Signals, a closed terminal, two screens at once, files cut short, links, and a replaced folder.
- 10,000 sheets, with up to 200 boxes, or shuffled, or all shifted. Each opened in under 2 s.

### Bug 1. A sheet that both clerks typed once is called "Typed twice" in both passes
**Input.** The form has five boxes, Q1 to Q5, and no name or number. There are 100 sheets. On sheet n, Q1 to Q5 are the lowest five bits of n, lowest first, with Y for 1 and N for 0. Neither clerk makes a slip, but the second has sheets 10 (`N Y N Y N`) and 85 (`Y N Y N Y`) swapped.

**Right answer.** One finding, "Swapped sheets", and 100 records after `y`. SPEC.md says that a swap is recognized, and README.md that it's one finding. The limit that README.md gives for such forms is a stack typed from the back.

**What it did.** It lists three findings: "Typed twice in the first pass?" for the first's 10, "Typed twice in the second pass?" for the second's 85, and "1 sheet out of order". Those two lone sheets are equal in every box. Each is told "This looks like a copy of sheet 42 in the same pass. Drop it unless the paper has both."
- `d d y` says Done, with 99 records and exit 0. A real sheet is lost.
- A supervisor who finds that the paper has both presses `k k y`, and gets 101 records and exit 0.
- Only pairing by hand gives the 100. The list under `p` offers the sheet that differs in all five boxes above the equal one.

With random answers on 200 such sheets, a swap was called "Typed twice" in 6 of 12 batches at 30 sheets apart, and 10 of 12 at 60 apart. With four ratings from 1 to 5, it was 3 of 12 at 150 apart. Forms with a name or a number were right.

A missed bundle does the same. Take 1,000 sheets of five answers, drawn in order by Python's `random.Random(1).choice("YN")`, and leave sheets 21 to 80 out of the second pass. That should be 60 lone sheets in the first pass, and one realignment. It's 270 findings, which begin with "Typed twice in the second pass?", though that pass repeats nothing.

### Bug 2. A screen that's left open overwrites another batch that takes its folder's name
**Input.**
1. `twice new k Name Town`, then `twice first k`. Type Ann, Leeds, and leave the screen open.
2. In another terminal, `mv k k2`, `twice new k Name Town` and `twice first k`. Type Bo, York and Cy, Hull, and leave with Esc.
3. On the first screen, type Di, Bath, and leave with Esc.

**Right answer.** `k` still has Bo and Cy. The first screen saves to its own batch, or warns that it can't. NOTES.md says that typed work isn't lost without a warning (rule 7), and that only one screen can have a batch open.

**What it did.** Both screens exit with 0, and neither warns. `k`'s draft is now Ann and Di, so Bo and Cy are gone, and `k2` lacks Di.
- The same happens if the batch was opened through a link, such as `current`, that's then pointed at the next batch. Ctrl-D and `y` on the old screen finish the other batch's pass, for good, with the wrong sheets.
- One `a` on a supervisor's old page replaces the new batch's review.json. Its decisions are lost, and `records` then says that "the passes have changed".

### For the owner to decide
I saw each of these. They may be deliberate, but could hurt a user.
1. **Pairing forgets a correction.** Correct a lone sheet's Rent from 42 to 53, and then pair it by hand with a sheet that also has 42. The pair is verified at once with 42, and nothing says that the correction was left behind.
2. **Splitting brings back an old drop or keep.** Drop a lone sheet, pair it by hand, and then split the pair. The sheet is dropped again, and isn't on To do. One that had been kept is a record again.
3. **Rejecting a swap invites duplicates.** After `n`, each of the four sheets says that only its pass has it, though the other pass has its equal. Keeping them all gives both records twice, with exit 0.
4. **A shift's direction can be a wrong guess.** The paper is `102 4 1 5 2 3`, and the first clerk types `102 4 5 2 3 3`. The page offers to move the second pass, which was right. After `y`, three wrong values are verified, and only the last box is asked about.
5. **A stack typed from the back**, of 200 sheets with five yes-or-no answers, is 267 findings. Some advise dropping real sheets, as in bug 1.
6. **Rules go by the exact text.** With the demo's two rules for Plot, `14`, `014` and `14.0` all pass as unique. A zero-width space passes `required`.
7. **A clerk resumes after the last value, and not where they left.** Finish a sheet whose last box is blank, go on to the next, and press Esc. The screen reopens on that blank box, so the next sheet's first value can land there.
8. **Ctrl-D and `y` finish a pass for good.** Holding Ctrl in place of Shift for "Dylan" does it.
9. **A value such as `=1+1` is printed as it is**, and a spreadsheet may run it.
10. **The first pass is readable by every account on the machine**, with the usual umask, so the second clerk can read first.json.
