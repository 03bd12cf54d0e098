# Reviews

## 2027-01-08, at 8599c98

**No bug found.** Some gaps could hurt a user, and they're listed below for the owner to decide.

### What I tried, on the built program
- **400 generated experiments,** with uneven splits, margins, blank `before` cells and amounts scaled from 1e-9 to 1e12. Group sizes, counts of absent users, standard errors and z scores matched a separate model, apart from that model's own rounding where `before` fits perfectly. Leaving out rows of zeros changed no figure, and `history` repeated what `check` had printed.
- **Boundaries,** against 400,000 random walks each, with idle weeks, weeks that add two users, and 30 checkpoints. The rate of false wins was the plan's, within sampling error.
- **A yes-or-no margin,** worked out exactly from the printed boundaries for a rare event and a very uneven split, with 1 to 52 checkpoints and rates from 0.1% to 40%. Wrong wins came to at most 99.4% of what's allowed.
- **Odd input:** byte-order marks, line endings, stray quotes, repeated rows and headings, odd ids, numbers, dates and folder names, and misspelled, repeated or extreme plan fields. Each was read rightly or refused.
- **Files:** a record or an export cut short, links, eight runs at once, a full output device, and the output appended to an export. No checkpoint was lost or repeated.
- **Size:** ten million users with 36-character ids took 17 s and 3.3 GB, which is above README.md's 2.7 GB. Previewing 365 checkpoints took 10 s.

### For the owner to decide, worst first
README.md or NOTES.md names each of these, except the last.

1. **With `absent_as_zero`, an incomplete export can turn harm into a win.** Take 4,000 users, a primary that improves, and complaints that rise from 5% to 9% with a margin of 0.02. The whole export gives "stop for harm". Its first 500 rows, in random order, give "stop for benefit", which is final. The only sign is the "Counted as 0" line.
   - The 5% limit doesn't catch it at a later checkpoint if few users are active. With 20 active users in each group of 1,000, losing the control's rows moved z from 0 to 4.494, and gave "stop for benefit".
   - A file with only its headings is recorded as all zeros, and the mended one is then refused ("200 of 200 sampled users' values have changed"), so the experiment can't go on.
   - Should a run have to be told how many rows to expect, or at least refuse a file with none?
2. **An unmarked rare harm doesn't stop a win.** With 4 frauds among 30 treated users and none among 270 controls, it says "stop for benefit". Should it warn when an unmarked guardrail has only 0s and 1s?
3. **An assignments.csv that's cut short can end an experiment.** At a final checkpoint, its first 40 of 200 users gave "end inconclusively", and the whole file was then refused, since the experiment had ended.
4. **The 5% limit counts users, and not amounts.** Adding 900 to the outcomes of 10 treated users, out of 200 in all, moved z from -0.732 to 3.188. The report doesn't say that anything was corrected. Should it?
5. **Erasing one counted customer blocks an experiment.** With one of 200 users taken out of both exports, the next run is refused until they're put back. A bank may have to erase someone.
6. **Leaving out a row of zeros can get a run refused,** against the ticket's first "must hold". That's NOTES.md's open question, but it also happens to a user who did nothing. With `absent_as_zero`, a blank placeholder from before they finished, `u0,2026-11-05,,`, and a final `u0,2026-11-16,0,0` give a result. Without the final row, it exits with 2.
7. **Deleting record.json gives fresh looks,** starting again from checkpoint 1, with no warning.
8. **A file that's a link out of the experiment's folder is refused.** With `outcomes.csv -> ../shared.csv`, it exits with 2, and tells the user to edit package.stet. A linked record.json is refused too. Nothing is lost, and a link to the folder, or within it, works. Should squads be able to link a shared export?
