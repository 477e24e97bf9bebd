# Notes

## Open questions
- **Is pairing sheets of different numbers a "realignment"?** We take it to be. Only sheets that are alike and have the same number in both passes are paired without asking.
- **May both clerks type at the same time?** We take it that they don't. The second pass begins when the first is finished, which is what lets the program keep the first out of sight.
- **Who is the supervisor?** There are no accounts. Whoever opens the comparison page is, and it opens only when both passes are finished. Anyone who can read the batch's folder with another program can read the passes.

## Rules that must always hold
1. A value is verified only when both passes agree on it or the supervisor has settled it.
2. Each sheet is paired with at most one sheet of the other pass.
3. A suggested realignment changes nothing until it's accepted.
4. Both original passes are kept exactly as they were finished.
5. The second clerk can't see the first clerk's work.
6. No sheet goes missing: each is in one record, is still waiting, or was dropped by the supervisor.
7. Work that was typed or decided isn't lost without a warning.
