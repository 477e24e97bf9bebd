# Reviews

## 2027-01-07, at e1f8e8a
Two bugs, and neither is in `A`. I drove the built program on a pseudo-terminal, and tried:
- `A`, its undo, and where the page goes after it, after a correction and after a drop.
- Odd rules files, the edges of `number` and `date`, pasted control characters and wide text.
- One miss, repeat, swap, slip or skipped box in 200 sheets, on nine kinds of form.
- 400 random batches with random keys, on screens down to 12 by 3. Nothing panicked.
- Signals, a closed terminal, two screens at once, files cut short, links, and a replaced folder.
- 10,000 sheets, with up to 200 boxes, or shuffled, or all shifted. Each opened in under 2 s.

### Bug 1. A sheet that both clerks typed once is called "Typed twice" in both passes
**Input.** The form has five boxes, Q1 to Q5, and no name or number. There are 100 sheets. On sheet n, Q1 to Q5 are the lowest five bits of n, lowest first, with Y for 1 and N for 0. Neither clerk makes a slip, but the second has sheets 10 (`N Y N Y N`) and 85 (`Y N Y N Y`) swapped.

**Right answer.** One finding, "Swapped sheets", and 100 records after `y`. SPEC.md says that a swap is recognized, and README.md that it's one finding. The limit that README.md gives for such forms is a stack typed from the back.

**What it did.** It lists three findings: "Typed twice in the first pass?" for the first's 10, "Typed twice in the second pass?" for the second's 85, and "1 sheet out of order". Those two lone sheets are equal in every box. Each is told "This looks like a copy of sheet 42 in the same pass. Drop it unless the paper has both."
- `d d y` says Done, with 99 records and exit 0. A real sheet is lost.
- A supervisor who finds that the paper has both presses `k k y`, and gets 101 records and exit 0.
- Only pairing by hand gives the 100. The list under `p` offers the sheet that differs in all five boxes above the equal one.

With random answers on 200 such sheets, a swap was called "Typed twice" in 6 of 12 batches at 30 sheets apart, and 10 of 12 at 60 apart. With four ratings from 1 to 5, it was 3 of 12 at 150 apart. Forms with a name or a number were right.

A missed bundle does the same. Take 1,000 sheets of five answers, drawn in order by Python's `random.Random(1).choice("YN")`, and leave sheets 21 to 80 out of the second pass. That should be 60 lone sheets in the first pass, and one realignment. It's 270 findings, which begin with "Typed twice in the second pass?", though that pass repeats nothing.

### Bug 2. A screen that's left open overwrites another batch that takes its folder's name
**Input.**
1. `twice new k Name Town`, then `twice first k`. Type Ann, Leeds, and leave the screen open.
2. In another terminal, `mv k k2`, `twice new k Name Town` and `twice first k`. Type Bo, York and Cy, Hull, and leave with Esc.
3. On the first screen, type Di, Bath, and leave with Esc.

**Right answer.** `k` still has Bo and Cy. The first screen saves to its own batch, or warns that it can't. NOTES.md says that typed work isn't lost without a warning (rule 7), and that only one screen can have a batch open.

**What it did.** Both screens exit with 0, and neither warns. `k`'s draft is now Ann and Di, so Bo and Cy are gone, and `k2` lacks Di.
- The same happens if the batch was opened through a link, such as `current`, that's then pointed at the next batch. Ctrl-D and `y` on the old screen finish the other batch's pass, for good, with the wrong sheets.
- One `a` on a supervisor's old page replaces the new batch's review.json. Its decisions are lost, and `records` then says that "the passes have changed".

### For the owner to decide
I saw each of these. They may be deliberate, but could hurt a user.
1. **Pairing forgets a correction.** Correct a lone sheet's Rent from 42 to 53, and then pair it by hand with a sheet that also has 42. The pair is verified at once with 42, and nothing says that the correction was left behind.
2. **Splitting brings back an old drop or keep.** Drop a lone sheet, pair it by hand, and then split the pair. The sheet is dropped again, and isn't on To do. One that had been kept is a record again.
3. **Rejecting a swap invites duplicates.** After `n`, each of the four sheets says that only its pass has it, though the other pass has its equal. Keeping them all gives both records twice, with exit 0.
4. **A shift's direction can be a wrong guess.** The paper is `102 4 1 5 2 3`, and the first clerk types `102 4 5 2 3 3`. The page offers to move the second pass, which was right. After `y`, three wrong values are verified, and only the last box is asked about.
5. **A stack typed from the back**, of 200 sheets with five yes-or-no answers, is 267 findings. Some advise dropping real sheets, as in bug 1.
6. **Rules go by the exact text.** With the demo's two rules for Plot, `14`, `014` and `14.0` all pass as unique. A zero-width space passes `required`.
7. **A clerk resumes after the last value, and not where they left.** Finish a sheet whose last box is blank, go on to the next, and press Esc. The screen reopens on that blank box, so the next sheet's first value can land there.
8. **Ctrl-D and `y` finish a pass for good.** Holding Ctrl in place of Shift for "Dylan" does it.
9. **A value such as `=1+1` is printed as it is**, and a spreadsheet may run it.
10. **The first pass is readable by every account on the machine**, with the usual umask, so the second clerk can read first.json.

## 2027-01-07, at 5e2c9d0
Four more bugs, numbered on from those above, which are still open. Three are in pairing sheets that do have a number. I drove the built program on a pseudo-terminal, and tried:
- 360 batches of 300 numbered sheets, on six kinds of form, with and without slips. Bundles were missed, retyped, moved, reversed or shuffled, and two mistakes were put side by side.
- The clerk's keys: editing keys, pastes, joiners, other line endings, and keys typed ahead of a dialog.
- Long values, long field names and a form of 60 boxes, at 80 by 24.
- A kill during steady typing or with a dialog open, finishing while saves fail, and a draft that's replaced or deleted.
- Odd paths, rules from a pipe or with stray quotes, and a report to a full disk.
- The time that each key takes, on 10,000 sheets of up to 200 boxes, and with long lists of choices. Only bug 6 took over 2 s.

### Bug 3. Two slips are called a swap, and accepting it verifies a slip
**Input.** The fields are Subject, Visit, Date, Pulse and Temp, and there are 20 sheets. Counting i from 0, with whole-number division, they hold `S` and 101 + i/4, then 1 + i%4, `2026-11-` and the day 1 + 7(i%4), 60 + i%7, and `36.` and 5 + i%3. Both clerks type them in order. Each leaves out a decimal point once, the first on sheet 2 and the second on sheet 14:

    sheet  first pass                   second pass
    2      S101 2 2026-11-08 61 366     S101 2 2026-11-08 61 36.6
    14     S104 2 2026-11-08 66 36.6    S104 2 2026-11-08 66 366

**Right answer.** "1 box to settle" on sheet 2 and on sheet 14. Each has the same number in both passes and agrees in every other box. SPEC.md says that the program tells a typing slip from a mistake with the sheets.

**What it did.** The only finding is "Swapped sheets. These two sheets changed places." It offers to pair S101 with S104, and they differ in two boxes.
- After `y`, it asks about Subject and Pulse, and never about Temp. `1 1 1 1` says Done, with exit 0, and S101's Temp is verified as 366. The tally blames Subject and Pulse, and has nothing for Temp.
- After `n`, there are four lone sheets, and the right pairs aren't suggested. Keeping them gives 22 records, with exit 0.

It also turned up unplanned, in two of three batches of 300 such visits, in which each clerk made a random slip on one sheet in 20.

### Bug 4. Two different people's sheets are paired without asking, and one record is lost
**Input.** The fields are Id and Q1 to Q40. There are 100 sheets, with Ids from 1001, and answers drawn in order by `choice("YN")` of one Python `random.Random(1)`. The first clerk misses sheet 10, and the second misses sheet 11. Nobody makes a slip.

**Right answer.** One missed sheet in each pass, and 100 records once they're kept. The two sheets have different Ids, and differ in 23 of their 41 boxes, as strangers' would. README.md says that a missed sheet isn't dozens of mismatches, and warns only of papers that are "almost identical". NOTES.md says that only sheets that are alike are paired without asking.

**What it did.** It pairs 1011 with 1010, and no finding says that a sheet was missed. It suggests "22 values 2 boxes too low", then after `n` another shift, and after `n` again "23 boxes to settle". Settling those from paper 1011 says Done, with 99 records and exit 0. 1010 is gone, though it was never dropped, and the tally has 23 slips that nobody made. The 100 come out if the supervisor sees that these are two papers, and presses `s`.

It paired them with each of 20 seeds, and also on numbered forms of 12 answers, 10 ratings or 12 tick boxes. One clerk alone can cause the false pair, by typing sheet 10 again in place of sheet 11. Forms with a surname and a phone number were right.

### Bug 5. After a clerk starts the stack again, sheets that they typed twice are called missed
**Input.** The fields are Id and Code, and there are 200 sheets. Sheet n has the Id 1000 + n, and as its Code the first eight hex digits of the MD5 of n in decimal. The second clerk types sheets 1 to 100, starts again from the top, and types all 200. Nobody makes a slip.

**Right answer.** 100 sheets that are "Typed twice in the second pass?", one realignment, and 200 records. Every sheet of the first pass has its exact equal in the second, and no two papers are alike.

**What it did.** The first pass's sheets 50 to 53 are "Missed by the second pass", and are told "Only the first pass has this sheet", though the second has each of them twice. Dropping each "Typed twice", keeping each "Missed" and accepting the realignment says Done, with 204 records and exit 0. Those four are in the records twice.

With 90 sheets retyped it's right, and with 150 there are 232 records. A form of names, dates and phone numbers has the same false findings, and so does a first pass with 500 of 1,000 sheets retyped.

### Bug 6. After `A`, adding a choice to a long list makes each key take 17 seconds
**Input.** The fields are Id and Code. Both passes have 10,000 sheets, with different Ids and a Code of ND, as in the ticket's last case. The rule is `Code,choice` with 2,000 codes, which are `C` and 773i % 2000 in four digits, for i from 0. Press `A` and quit. Add `C2000` to the list, run `twice rules`, and open the page again.

**Right answer.** The boxes are queried again, and the page is about as quick as it was the first time, when it opened in 0.07 s and an arrow took 0.02 s. The ticket wants such a page to open again within a few seconds, and to say Done within a second of `A`.

**What it did.** It took 15 s to open, 17 s for each press of →, and 15 s for `A`. It used 1.6 GB, and the first `A` had used 0.8 GB.

With ND on one sheet in five, an arrow takes 3 s, or about 1 s if the list is in order. Even after `A` is pressed again, each decision on another field takes 0.46 s in place of 0.07 s. With 250 choices an arrow takes about 0.3 s.

### For the owner to decide
I saw each of these too.
1. **Pairing by hand can skip a finding.** Reject a swap of sheets 2 and 3, with slips waiting on 5, 7 and 9. Pair the first pass's 3 by `p`, and the page goes to 7. The ticket asked to keep the place only after a correction or a drop.
2. **Finishing takes the draft on disk, and not the one on the screen.** Put an older first.draft.json back while the screen is open, as a backup or sync tool might. The dialog says "It has 2 sheets", and `y` finishes the pass for good with one, and exit 0. If the draft was deleted, `y` closes the screen with an error, and nothing is saved.
3. **Alt and a letter count as Esc and that letter.** Alt-B, for a word back, closes a clerk's screen. Alt-D, for deleting a word, cancels the dialog of `e` and drops the lone sheet behind it.
4. **Text that isn't UTF-8 is left out with no warning.** From a Latin-1 terminal, Müller is saved as Mller. If both clerks use one, they'll agree on it.
5. **A line feed isn't Enter.** A scanner or a script that ends each value with one puts them all in one box, as `AnnLeedsBoYork`. A paste of several cells also goes into one box, tabs included.
