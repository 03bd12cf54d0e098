# Reviews

## 2027-01-08, at 8599c98

**No bug found.** Some gaps could hurt a user, and they're listed below for the owner to decide.

### What I tried, on the built program
- **400 generated experiments,** with uneven splits, margins, blank `before` cells and amounts scaled from 1e-9 to 1e12. Group sizes, counts of absent users, standard errors and z scores matched a separate model, apart from that model's own rounding where `before` fits perfectly. Leaving out rows of zeros changed no figure, and `history` repeated what `check` had printed.
- **Boundaries,** against 400,000 random walks each, with idle weeks, weeks that add two users, and 30 checkpoints. The rate of false wins was the plan's, within sampling error.
- **A yes-or-no margin,** worked out exactly from the printed boundaries for a rare event and a very uneven split, with 1 to 52 checkpoints and rates from 0.1% to 40%. Wrong wins came to at most 99.4% of what's allowed.
- **Odd input:** byte-order marks, line endings, stray quotes, repeated rows and headings, odd ids, numbers, dates and folder names, and misspelled, repeated or extreme plan fields. Each was read rightly or refused.
- **Files:** a record or an export cut short, links, eight runs at once, a full output device, and the output appended to an export. No checkpoint was lost or repeated.
- **Size:** ten million users with 36-character ids took 17 s and 3.3 GB, which is above README.md's 2.7 GB. Previewing 365 checkpoints took 10 s.

### For the owner to decide, worst first
README.md or NOTES.md names each of these, except the last.

1. **With `absent_as_zero`, an incomplete export can turn harm into a win.** Take 4,000 users, a primary that improves, and complaints that rise from 5% to 9% with a margin of 0.02. The whole export gives "stop for harm". Its first 500 rows, in random order, give "stop for benefit", which is final. The only sign is the "Counted as 0" line.
   - The 5% limit doesn't catch it at a later checkpoint if few users are active. With 20 active users in each group of 1,000, losing the control's rows moved z from 0 to 4.494, and gave "stop for benefit".
   - A file with only its headings is recorded as all zeros, and the mended one is then refused ("200 of 200 sampled users' values have changed"), so the experiment can't go on.
   - Should a run have to be told how many rows to expect, or at least refuse a file with none?
2. **An unmarked rare harm doesn't stop a win.** With 4 frauds among 30 treated users and none among 270 controls, it says "stop for benefit". Should it warn when an unmarked guardrail has only 0s and 1s?
3. **An assignments.csv that's cut short can end an experiment.** At a final checkpoint, its first 40 of 200 users gave "end inconclusively", and the whole file was then refused, since the experiment had ended.
4. **The 5% limit counts users, and not amounts.** Adding 900 to the outcomes of 10 treated users, out of 200 in all, moved z from -0.732 to 3.188. The report doesn't say that anything was corrected. Should it?
5. **Erasing one counted customer blocks an experiment.** With one of 200 users taken out of both exports, the next run is refused until they're put back. A bank may have to erase someone.
6. **Leaving out a row of zeros can get a run refused,** against the ticket's first "must hold". That's NOTES.md's open question, but it also happens to a user who did nothing. With `absent_as_zero`, a blank placeholder from before they finished, `u0,2026-11-05,,`, and a final `u0,2026-11-16,0,0` give a result. Without the final row, it exits with 2.
7. **Deleting record.json gives fresh looks,** starting again from checkpoint 1, with no warning.
8. **A file that's a link out of the experiment's folder is refused.** With `outcomes.csv -> ../shared.csv`, it exits with 2, and tells the user to edit package.stet. A linked record.json is refused too. Nothing is lost, and a link to the folder, or within it, works. Should squads be able to link a shared export?

## 2027-01-08, at eda7a7c

A second review, of what the first didn't try. **It found one bug,** which is rare but loses a record.

### Bug: a run can overwrite another experiment's record
**Input.** Switch a link such as `current` to another experiment while `check` is running through it. Here `big` is a valid experiment with a checkpoint due and no record. It has two million users, so a run takes about 1.5 s.

    cp -r example done
    seqmon check done; seqmon check done    # two checkpoints, and "stop for benefit"
    ln -s big current
    seqmon check current &
    sleep 1; ln -sfn done current; wait     # while it's still running
    seqmon history done

**The right answer.** `done` keeps both of its checkpoints, and the new one is either recorded in `big` or refused. NOTES.md's rule 5 says that a recorded checkpoint is never changed or lost, and README.md says that a run leaves earlier checkpoints as they were.

**What it did,** three times out of three: it printed `big`'s result and exited with 0, with no warning.
- `done`'s checkpoints and its decision are gone. `history done` shows "big: checkpoint 1 of 2", and `check done` says "plan.json has changed: restore the plan that's in record.json", which is now the wrong plan.
- `big` has no record, so its result was shown without using up a look, and it's given checkpoint 1 again.

It needs no link: `mv big big.old; mv done big` during `check big` does the same. And if a record.json with two checkpoints is copied into the folder during a first run, as a sync might do, it's replaced by one with a single checkpoint, so an experiment that had ended is open again.

### What else I tried, on the built program
- **Upgrades:** 300 generated experiments, handed on between five earlier versions and this one. No recorded checkpoint changed, and each decision was the one that this version gives alone. `history` was the same, except for percentages from before a16f2da mended how they print. With `absent_as_zero` off, the output matched the version before that ticket.
- **Yes-or-no false alarms,** worked out exactly from the printed boundaries for a very uneven split, with 5 to 180 checkpoints and 3 to 500 cases expected. They came to at most 97% of what's allowed.
- **Yes-or-no margins,** worked out exactly from README.md's formula, for common events, wide margins and groups of 30 to 5,000 at one checkpoint, and for rare events at two to five. Wrong wins came to at most 98.7% of what's allowed.
- **Files and the clock:** 300 runs killed at random moments, broken and looping links as record.json, a private record, one experiment inside another, and far time zones. Nothing was lost, shown unsaved or evaluated early.
- **Plans** with the largest whole numbers, the years 0000 and 9999, extreme margins, and disguised or repeated `absent_as_zero` fields. Each ran or was refused, with no panic.
- **Long experiments:** by the 147th daily checkpoint, a run took under 3 s and the record was 10 MB.
- The 24 given cases pass.

### For the owner to decide, worst first
Neither README.md nor NOTES.md warns of these.

1. **Two exports that are joined with their columns in different orders can turn harm into a win.** Take 2,000 users, where the treatment leaves `saved` alone and adds 1 to `fees`. The first 20 rows are under `user,measured_on,saved,fees`, and the rest follow a second line of headings, `user,measured_on,fees,saved`. That line is ignored as an unassigned user's row, so the columns are swapped. "Stop for harm" became "stop for benefit", which is final. Should a second, different line of headings be refused?
2. **An outcomes.csv that's cut inside its last number is accepted,** even without `absent_as_zero`, if no counted user's row is missing. With the last of 200 users' fees cut from 100 to 1, z moved from 0 to 0.983. Should a file have to end with a line break?
