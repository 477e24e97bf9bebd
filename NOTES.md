# Notes

## Open questions
None.

## Rules that must always hold
1. A value is verified only when both passes agree on it or the supervisor has settled it, and it isn't queried. So no record has a value that breaks one of the batch's present rules, unless the supervisor allowed that very value there against that rule.
2. Each sheet is paired with at most one sheet of the other pass.
3. A suggestion changes no pair, value or record until it's accepted, and a saved review gives the same records whatever would be suggested now.
4. Both original passes are kept exactly as they were finished.
5. The second clerk can't see the first clerk's work.
6. No sheet goes missing: each is in one record, is still waiting, or was dropped by the supervisor. The printed records, tally and queries, and the page's count of records, all follow from the review.
7. Work that was typed or decided isn't lost without a warning, and a screen never changes any batch but the one that it opened.
8. Where just one sheet of a shifted pair has a blank among the run's boxes, in a box that's usually filled, that sheet is the one suggested for moving, whichever pass it's in.
9. The page never calls a sheet a copy, or advises dropping it, unless every box equals another sheet's in the same pass, and that sheet hasn't been dropped.
10. Before any decision, no sheet is listed as missed or typed twice while a sheet that equals it in every box is listed as either in the other pass.
11. A key makes just the decision that the page shows, and undo gives back the review from before it.
12. Every undo is announced by a notice about the very decision that was taken back. What the notice says of a box or a sheet is true for as long as it's shown.
13. Rules and allowances never change a value, a pass or a pair, or which pairings and shifts are suggested. They only hold a sheet back or let it through.
14. `A` allows exactly the boxes that the list of keys counted, and no other field or value. The records, the queries and the tally are then those that `a` on each of those boxes would give.

## Other rules
**Batches**
- Fields need names that differ by more than case. A batch's form can't be changed.
- Only one screen can have a batch open at a time, and its rules can't be replaced meanwhile. `records`, `tally` and `queries` work at any time once both passes are finished.
- A screen goes on saving to its batch even if the folder is renamed, or a link to it is pointed elsewhere. Saving fails if the folder is deleted or emptied, or its form.json is replaced.
- While saving fails, a warning is shown, and only Ctrl-C or a signal closes the screen.
- If a finished pass is changed or replaced on disk, the decisions made about it are refused until review.json is moved away.
- Every list of keys keeps each key on one line with its words, if the screen or the dialog is wide enough for that key.

**Typing**
- Values agree only if they're exactly equal, case included. Spaces at either end are taken off as a value is typed, and accents are stored in one form (NFC).
- A sheet with every box blank isn't part of a pass, so clearing a sheet deletes it. A pass with no sheets can't be finished.
- What's typed after a sheet's last box isn't kept. The clerk is warned, and the Enter that follows it doesn't turn the sheet.
- A box is marked with the rules that it breaks once the clerk has been beyond it, or has left it with a value in it. If they come back, it stays marked until they change it. Here `unique` looks only at their own pass.
- The dialog for finishing counts each box of the pass that breaks a rule, once, even if the clerk hasn't left or reached it. It numbers the sheet as the clerk's screen does.

**Pairing sheets**
- Two sheets are paired without asking only if they have the same number, look alike, and either share a name or have few differences. Pairing sheets of different numbers is a *realignment*, which has to be accepted. Sheets that aren't alike enough are listed as missed.
  - They *look alike* if they differ in just one box, or about a third of what's written on them lines up.
  - A *name* is a value that no other sheet of its pass has, apart from exact copies, in a field where most sheets have their own.
  - A box that differs is one *difference*, and case is ignored. A shifted run is one, plus the boxes that it's out by. *Few* is three, and one more for every eight boxes that either sheet has filled.
  - A different name is three differences, unless it looks shifted or mistyped. So 1920 for 1020 is one, but 1021 for 1020 is three if the sheets beside them have numbers like those.
- A swap is suggested only if its sheets have fewer differences exchanged than where they are.
- Where many sheets have equals, likeness alone doesn't move a sheet out of order. Two that differ in one box are called swapped only if the passes disagree in at most three places. Two that differ in two boxes are, only if at most eight places differ by two. Otherwise they're boxes to settle, since slips can mirror each other.
- After a clerk starts the stack again, each sheet that they retyped is listed as typed twice, and the rest is one realignment.
- A saved review keeps the pairs that it began with. Sheets that a new review would pair without asking, and that it didn't, are suggested as "to pair".
- Rejecting a realignment leaves its sheets without partners, to be paired by hand, kept or dropped.
- A sheet that was kept or dropped stays so while it's suggested for a partner. If it's kept and queried, it's listed beside the suggestion. A pair isn't suggested once each of its sheets is dropped or has all its values, queried or not.

**Lone sheets**
- A lone sheet that's headed "Typed twice" names the earliest sheet that it equals.
- Any other that has more than three boxes filled, and differs from a sheet of its pass in just one box, is headed "Missed, or typed twice?". The earliest such sheet is named, with the field and both values. The rest are called missed.
- Neither heading goes by a sheet that has been dropped, so the last of several copies is called missed.

**Shifts**
- A shift is looked for up to three boxes either way. Its run may have slips in it, but two values that are alike aren't taken for a slip if either has its equal within three boxes on the other sheet.
- The sheet that's suggested for moving is the one with more *telling blanks*, as it was typed. Those are the blanks from the highest box to the lowest that the run occupies on either sheet, leaving out any box that's blank on more than half of all the sheets of both passes. If the counts are equal, it's the sheet whose values look less like what those boxes usually hold, and then the second pass's.
- A box that a shift empties has to be settled, even if the other pass left it blank.
- The values that a suggested shift marks are shown as they were typed, even where an accepted shift has landed on their boxes.

**Deciding**
- The supervisor may overrule a value that both clerks agree on. What's settled for one pair of sheets doesn't apply if they get other partners.
- `1` and `2` do nothing while `t` shows the sheet as it was typed.
- After a box is settled or allowed, or a sheet is dropped, the page stays on that sheet if it's still listed, even as the first pair of a suggestion. Otherwise it goes to the next finding after that sheet, or to the last if none follows.
- An undo's notice names the decision and its sheets, and says what the box or the lone sheet is now. It stays until the next undo or decision, or until the page is closed.
- The notice calls a lone sheet kept whenever it's in the records, even if that's because each of its boxes was settled. A kept sheet that has a queried box is called waiting.
- The notice is shown on the tally too. It takes its lines from the list of findings, and never from the boxes, the keys or the warning that saving has failed. So on a screen too small for that list to have room, the notice is cut.
- At 80 by 24 the notice takes three lines at most, and only field names and values are shortened. Their line breaks and tabs are shown as spaces.

**The rules file**
- It's UTF-8, and the batch keeps its own copy. A field's name may be in any case, and a rule's is in lower case. A field can have one rule of each kind.
- A byte order mark, blank lines, spaces around a cell and empty cells that end a line are ignored. A choice can't be blank, and is stored as a typed value is (NFC).
- A bad line is named by its number in an editor, counting blank ones.
- A number or a limit is an optional minus, digits, and optionally a point and more digits. Numbers are compared exactly. Digits in a number or a date are 0 to 9, `-0` is zero, and there's no year 0000.

**Queries and allowances**
- Rules judge the value that a box ends up with, whether agreed, kept or settled. Boxes that have none yet, and dropped sheets, don't count. A value under "If accepted" is marked if it would be queried.
- What a rule wants is cut after three lines beside a box. The supervisor's `v` shows all of it.
- For `unique`, the page names the earliest other sheet with the value, by its number in the first pass if it has one. A value that was allowed still counts against other sheets.
- An allowance covers one value, in one box of one pair or lone sheet, against all the rules that it broke then. It applies again whenever that value, pair or rule comes back.
- A rule with other limits or choices is another rule. One that's only written differently, as `30.0` for `30`, or `N,Y` for `Y,N`, is the same, so its allowances stand.
- `a` and `A` do nothing while the page shows a suggestion.
- `A` works only if another sheet is queried with exactly the same value in that field, and asks no question. It reaches sheets that have boxes to settle or a suggestion waiting. It doesn't count a box that's already allowed, or a value that's only under "If accepted". A box that gets the value later is queried as usual.
- `A` is one decision, so one undo takes it back on every sheet, and returns to the box where it was pressed. The notice counts the sheets.

**Reports**
- Records are in the first pass's order. A sheet that only the second has follows the one typed before it.
- A shift counts in the tally against the field at the top of its run. Missed sheets, unsettled differences and allowances don't count, and fields that tie are in the form's order.
- `queries` has a line for each rule that a value breaks, whose State is `open` or `allowed`.
