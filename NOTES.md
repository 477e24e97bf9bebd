# Notes

## Open questions
None.

## Rules that must always hold
1. A value is verified only when both passes agree on it or the supervisor has settled it, and it isn't queried. So no record has a value that breaks one of the batch's present rules, unless the supervisor allowed that very value there against that rule.
2. Each sheet is paired with at most one sheet of the other pass.
3. A suggestion changes no pair, value or record until it's accepted, and a saved review gives the same records whatever would be suggested now.
4. Both original passes are kept exactly as they were finished.
5. The second clerk can't see the first clerk's work.
6. No sheet goes missing: each is in one record, is still waiting, or was dropped by the supervisor. The printed records, tally and queries, and the page's count of records, all follow from the review.
7. Work that was typed or decided isn't lost without a warning, and a screen never changes any batch but the one that it opened.
8. Where just one sheet of a shifted pair has a blank among the run's boxes, in a box that's usually filled, that sheet is the one suggested for moving, whichever pass it's in.
9. The page never calls a sheet a copy, or advises dropping it, unless every box equals another sheet's in the same pass, and that sheet hasn't been dropped.
10. Before any decision, no sheet is listed as missed or typed twice while a sheet that equals it in every box is listed as either in the other pass.
11. A key makes just the decision that the page shows, and undo gives back the review from before it.
12. Every undo is announced by a notice about the very decision that was taken back. What the notice says of a box or a sheet is true for as long as it's shown.
13. Rules and allowances never change a value, a pass or a pair, or which pairings and shifts are suggested. They only hold a sheet back or let it through.
14. `A` allows exactly the boxes that the list of keys counted, and no other field or value. The records, the queries and the tally are then those that `a` on each of those boxes would give.

## Other rules
- Pairing sheets of different numbers is a realignment, so it has to be accepted. README.md gives the rule for which sheets are paired without asking.
- A swap is suggested only if its sheets have fewer differences exchanged than where they are. A shifted run counts as one difference, plus the boxes that it's out by, and case is ignored.
- Where many sheets have equals, likeness alone doesn't move a sheet out of order. Two that differ in one box are called swapped only if the passes disagree in at most three places. Two that differ in two boxes are, only if at most eight places differ by two. Otherwise they're boxes to settle, since slips can mirror each other.
- A saved review keeps the pairs that it began with. Sheets that a new review would pair without asking, and that it didn't, are suggested as "to pair".
- The passes are typed one after the other. The second begins when the first is finished, which is what lets the program keep the first out of sight.
- There are no accounts. Whoever opens the comparison page is the supervisor, and it opens only when both passes are finished. Anyone who can read the batch's folder with another program can read the passes.
- Values agree only if they're exactly equal, case included. Spaces at either end are taken off as a value is typed, and accents are stored in one form (NFC).
- A sheet with every box blank isn't part of a pass, so clearing a sheet deletes it. A pass with no sheets can't be finished.
- What's typed after a sheet's last box isn't kept. The clerk is warned, and the Enter that follows it doesn't turn the sheet.
- Fields need names that differ by more than case. A batch's form can't be changed.
- Only one screen can have a batch open at a time. `records`, `tally` and `queries` work meanwhile, but only once both passes are finished.
- A batch's folder may be reached through a link, but the files in it can't be links.
- Every list of keys keeps each key on one line with its words, if the screen, or the dialog that lists it, is wide enough for that key.
- While saving fails, a warning is shown, and only Ctrl-C or a signal closes the screen.
- A shift is looked for up to three boxes either way. README.md says how blanks choose the sheet that's suggested for moving. Where they don't, it's the one whose values look less like what those boxes usually hold, and in a tie it's the second pass's.
- A shifted run may have slips in it. Two values that are alike aren't taken for a slip if either has its equal within three boxes on the other sheet.
- A box that a shift empties has to be settled, even if the other pass left it blank.
- The values that a suggested shift marks are shown as they were typed, even where an accepted shift has landed on their boxes.
- Rejecting a realignment leaves its sheets without partners, to be paired by hand, kept or dropped.
- A sheet that was kept or dropped stays so while it's suggested for a partner. If it's kept and queried, it's listed beside the suggestion. A pair isn't suggested once each of its sheets is dropped or has all its values, queried or not.
- A lone sheet that equals another in its pass is headed "Typed twice", and the earliest such sheet is named.
- Any other lone sheet that has more than three boxes filled, and differs from a sheet of its pass in just one box, is headed "Missed, or typed twice?". The earliest such sheet is named, with the field and both values.
- Neither of those headings goes by a sheet that has been dropped.
- The supervisor may overrule a value that both clerks agree on. What's settled for one pair of sheets doesn't apply if they get other partners.
- An undo's notice calls a lone sheet kept whenever it's in the records, even if that's because each of its boxes was settled. A kept sheet that has a queried box is called waiting.
- The notice is shown on the tally too. It takes its lines from the list of findings, and never from the boxes, the keys or the warning that saving has failed. So on a screen too small for that list to have room, the notice is cut.
- At 80 by 24 the notice takes three lines at most, and only field names and values are shortened. Their line breaks and tabs are shown as spaces.
- Records are in the first pass's order. A sheet that only the second has follows the one typed before it.
- A field's trouble is the number of typed values that the supervisor overruled, plus the accepted shifts that began there. Missed sheets and unsettled differences don't count.
- If a finished pass is changed or replaced on disk, the decisions made about it are refused until review.json is moved away.
- A rules file is UTF-8. A rule's name is in lower case, and a choice can't be blank. Choices are trimmed and stored as typed values are (NFC). Lines are numbered as in an editor, blank ones included.
- Digits in a number or a date are 0 to 9. `-0` is zero, and there's no year 0000.
- A clerk has moved past a box once they've been beyond it, or have left it with a value in it. If they come back, it stays marked until they change it.
- The dialog for finishing counts every box of the pass, even one that the clerk hasn't left or reached, and counts it once however many rules it breaks. It numbers the sheet as the clerk's screen does.
- For `unique`, the page names the earliest other sheet with the value, by its number in the first pass if it has one. A value that was allowed still counts against other sheets.
- `a` allows a value against all the rules that it breaks. The allowance applies again whenever that value, pair or rule comes back.
- A rule that's only written differently, as `30.0` for `30`, or `N,Y` for `Y,N`, is the same rule, so its allowances stand.
- `a` and `A` do nothing while the page shows a suggestion.
- `A` is one decision, so one undo takes it back on every sheet, and returns to the box where it was pressed. The notice counts the sheets, and says what that box is now.
- `A` doesn't count a box that's already allowed, or a value that's only under "If accepted".
- After a box is settled or allowed, or a sheet is dropped, the page stays on that sheet if it's still listed, even as the first pair of a suggestion. Otherwise it goes to the next finding after that sheet, or to the last if none follows.
- What a rule wants is cut after three lines beside a box. The supervisor's `v` shows all of it.
