# seqmon

Evaluates an app experiment at its planned checkpoints, and records whether to continue, stop for benefit, stop for harm or end inconclusively. It spreads one false alarm rate over all the checkpoints (Lan-DeMets spending), and reduces noise with each user's earlier behavior (CUPED).

    stet build -o tmp/seqmon
    cp -r example tmp/demo
    tmp/seqmon boundaries tmp/demo   # previews the boundaries, supposing that users arrive evenly
    tmp/seqmon check tmp/demo        # records checkpoint 1: continue
    tmp/seqmon check tmp/demo        # records checkpoint 2, and prints what's below
    tmp/seqmon history tmp/demo      # shows both again, as they were recorded

```
round-ups: checkpoint 2 of 3, 2026-11-23
Users: 61 in control, 79 in treatment
Boundaries: benefit if saved has z >= 2.511, harm if any z <= -2.564
False alarm rate spent: 2.51% of 5.00%

measure        control  treatment  difference  std error  variance cut      z
saved          38.6375    43.8097      5.1722     1.5269        78.94%  3.387
support_calls   0.2623     0.1266     -0.1357     0.0681         0.00%  1.992

Intervals for the difference, allowing for repeated looks:
saved: 1.3375 to 9.0068
support_calls: none

Decision: stop for benefit
```

The means are adjusted, and a positive z always means "better". A difference that caused an early stop tends to overstate the true one.

## An experiment's folder

**plan.json** can't change once a checkpoint has been recorded. See [the example](example/plan.json).

| Field | Meaning | Default |
|-|-|-|
| `name` | The experiment's name | |
| `checkpoints` | Their dates, in order. Each is due from the start of its day, in UTC | |
| `planned_users` | The size of both groups together. A checkpoint that reaches it is the final one | |
| `observation_days` | Whole days after the day of assignment. With 7, a user from the 1st counts from the 9th | |
| `primary` | The measure to improve: its column's `name`, whether `higher` or `lower` is `better`, and optionally either `before`, a column of behavior from before assignment, or [`"yes_no": true`](#yes-or-no-measures) | |
| `guardrails` | Measures that mustn't get worse, in the same form, each with an optional [`margin`](#margins) | none |
| `treatment_share` | The share of users who should get the treatment | 0.5 |
| `false_alarm_rate` | The chance of any stop for benefit or harm if the treatment does nothing. Half is for benefit, and half is shared evenly among all the measures for harm | 0.05 |
| `benefit_spending` | `obrien_fleming` saves most of that for the end, and `pocock` spends it more evenly | `obrien_fleming` |
| `harm_spending` | The same choice, for harm | `pocock` |
| `absent_as_zero` | Whether a finished user with no row in the outcomes [counts as 0](#users-with-no-row). Only for an export that leaves out nothing but rows of zeros | `false` |

**assignments.csv** has everyone so far, in the columns `user` (an anonymous id), `group` (`control` or `treatment`) and `assigned_on` (a date such as 2026-11-02). A file with no users is refused. One that's cut short can't always be recognized: if its last row is whole, its split is plausible and it has those who counted before, it uses up a checkpoint with the users that it has. So make sure that the export has finished.

**outcomes.csv** has `user`, `measured_on` (the date when the row was computed), and the columns that the plan names. Each measure is one number for the user's whole observation period. Every user who has finished needs a row that was measured after they finished, so write 0 for one who did nothing, or set [`absent_as_zero`](#users-with-no-row). A counted user's row that's dated later than tomorrow, in UTC, is refused. A `before` cell may be blank.

Exports of outcomes may be joined end to end. A later line is one of headings if it has both `user` and `measured_on` among its cells, ignoring spaces around them and a leading byte-order mark. It's skipped if it has the first line's headings in the same order, and otherwise the file is refused. **An export that's cut inside its last number, or joined without its headings, can't be recognized.**

**record.json** is written by `check`, which adds one checkpoint on each run. Each checkpoint has a fingerprint of its users, which is a digest and a sample of up to about 1,000 ids, each with a digest of that user's outcomes. It lists no amounts, but someone who has the file could find a sampled user's by trying likely values, which is easy for a yes or a no. Keep the file safe: the command can't stop someone from deleting it, or its last checkpoint, and looking again.

| Exit code | Meaning |
|-|-|
| 0 | Done, whatever the decision |
| 1 | No checkpoint is due, the experiment has ended, or there's no history to show |
| 2 | The arguments or files are invalid |
| 3 | The split is implausible (exact binomial p < 0.001), so there's no verdict, and nothing is recorded |
| 4 | The record or the output couldn't be written, or [the folder or its record changed](#changes-during-a-run) during the run. `history` shows what was recorded |

A checkpoint of ten million users took 13 to 17 seconds and up to 2.7 GB.

A file may be a link to another one in the folder, and the folder may be reached by a link. A link out of the folder is refused.

## Changes during a run

`check` holds the folder open, and saves only in the one that it read. If its path has come to mean another folder, because a link was switched or folders were renamed, or if record.json has been changed, added or removed, the run shows no result, changes no record and exits with 4. A move during the save itself may come too late for that, and then the checkpoint is recorded in the folder that was read. Runs of `check` on one folder take turns. The plan and the exports are each read once, and changing them later in the run isn't noticed.

Other programs don't wait for a run, so **these moments can't be guarded:**
- **The instant between a run's last look at record.json and replacing it.** A record that's copied in just then is overwritten, and one that's removed comes back. A first checkpoint has no such moment, unless record.json is a link, or the disk has neither hard links nor a rename that refuses to replace. So don't restore or sync a record while `check` is running.
- **While a file that's a link or a pipe is being read or saved.** That has to go by the folder's path, which is checked before and after. A path that's switched to another folder and back in between isn't noticed.

## Users with no row

With `"absent_as_zero": true` in the plan, a finished user who has no row in outcomes.csv counts as 0 in every column that the plan names, including each `before` and each yes or no. Any estimates, intervals and decision are the same as if those rows of zeros had been written out. Set it before the first checkpoint, since the plan can't change after that. Each checkpoint that tests anything records how many such users it counted:

```
Users: 100 in control, 100 in treatment
Counted as 0, with no row: 31 in control, 24 in treatment
```

**The export has to show that it's recent enough.** A user with no row counts as 0 only if some counted user has a row whose `measured_on` would be late enough for the absent user too. Any such row will do, even one of zeros, so write one if nobody did anything. Otherwise the run is refused, and names the earliest date that would do for every absent user. That stops last week's export, and one with only its headings or no id that matches. A checkpoint that tests nothing needs no such row.

**It's only for an export that leaves out nothing but rows of zeros.** A user who did nothing during the experiment still needs a row if they did something before it. A row that's missing for any other reason looks just the same. So once an export has one recent row, the rest can be counted as zeros if it's cut short, was only partly refreshed or spells some ids differently. That uses up the checkpoint and can give a wrong decision, and the next one is refused if the real values differ for over 5% of the sample. So make sure that the export is whole before you run `check`.

- Rows that are there are read as usual. A blank outcome is refused, and a blank `before` isn't 0.
- A user whose only rows were measured before they finished isn't absent, and the run is refused as it is without the field, even if those rows are blank. Early rows of zeros are the exception, and are the same as no row.
- For [corrected outcomes](#corrected-outcomes), no row is the same as a row of zeros. So a user who loses or gains any other row has changed.

## Yes-or-no measures

Give a measure `"yes_no": true` if it's 0 or 1 for each user, above all if it's a rare harm such as fraud, or the split is uneven. Do that before the first checkpoint, since the plan can't change after it.

An unmarked measure can miss a rare harm in the smaller group, however large the experiment is. With 4 frauds among 30 treated users and none among 270 controls, its z is -2.112, which doesn't prevent a stop for benefit. Marked, its z is -3.766, which is a stop for harm.

A marked measure's z is the normal score whose tail is Fisher's exact one-sided p, so it isn't the difference divided by the standard error. It's 0 if p is 0.5 or more, and at most 10 in size. A counted value other than 0 or 1 is refused. The measure can't have a `before`, so a common outcome that earlier behavior predicts well may be better left unmarked.

## Intervals

A checkpoint that tests anything records an interval for each measure's difference, treatment minus control. Checkpoints from before intervals were kept show none. With b as the checkpoint's benefit boundary:
- **An unmarked measure** has its adjusted difference plus or minus b standard errors. It has none if fewer than 30 counted users differ from its most common value, before adjustment, or if it doesn't vary once adjusted.
- **A yes-or-no measure** always has Newcombe's interval, from each group's Wilson limits at b. Each limit is moved out by (b + 1)/(2n) for a group of n, to allow for rare events, and the ends are cut at -1 and 1.

**What they promise.** At the default rate, there's about a 95% chance that a measure's true difference is inside every one of its intervals, over the whole experiment. Each end has half the false alarm rate. So an interval holds wherever you stop, and early ones are wide. That's for each measure by itself, and not for all of them at once. It rests on [the same things as the false alarm rate](#what-the-false-alarm-rate-rests-on), and corrected outcomes and [skewed amounts](#skewed-amounts) weaken it. Harm has its own boundary, so an interval can leave out 0 without a stop for harm, or include 0 despite one.

## Margins

A guardrail's `margin` is the most that it may worsen, in its own units, as in `{"name": "complaints", "better": "lower", "yes_no": true, "margin": 0.01}`. It's a number above 0. For a yes-or-no measure it's a difference in rates, so 0.01 is one percentage point, and it must be below 1. The primary measure can't have one. Set it before the first checkpoint, since the plan can't change after that.

A guardrail is within its margin if its interval's worse end, unrounded, is worse than zero by no more than the margin. One with no interval isn't. A stop for benefit needs every guardrail that has a margin to be within it at that same checkpoint. Otherwise the experiment continues, or ends inconclusively if the checkpoint is its final one, and if nothing else prevented the stop, the report says `Benefit is held back by:` and names them. Nothing carries over, so the primary has to reach the later boundary too. Harm stops an experiment even within a margin.

If a yes-or-no guardrail is really worse by its margin or more, the chance of ever being told to stop for benefit is at most half the false alarm rate. At rates below 0.1% or above 40%, the usual interval is too narrow for that. So there the guardrail also has to be within its margin with (b² + 2)/(2n) in place of (b + 1)/(2n). If only the usual interval is within it, the wider one is recorded and shown.

### Choosing a margin

Start from the largest harm that you'd accept, and then see whether you have the users to rule it out. For a harmless treatment to clear it four times in five at the final checkpoint, the margin has to be about (b + 0.84) standard errors. `boundaries` shows b, which is about 2 by default. With an even split of N users, a standard error is 2s/√N, where s is the measure's standard deviation once adjusted, or √(p(1 - p)) for a rate of p. So the margin has to be about **5.7s/√N**, and halving it takes four times the users. A rare event needs more, as these exact figures for a b of 2.03 show:

| Smallest attainable margin for a yes or no | 2,000 users | 20,000 | 200,000 |
|-|-|-|-|
| that 5% have | 0.030 | 0.0091 | 0.0028 |
| that 0.1% have | 0.0085 | 0.0016 | 0.00043 |

An uneven split, several margins or a treatment that's slightly worse all need more users still. If the margin that you need is out of reach, plan for more users rather than loosen it. An unmarked measure that under 30 users will have holds every win back, so mark it if it's a yes or no.

### Skewed amounts

An unmarked measure's interval only knows the amounts that it has seen. A group that happens to miss its few largest ones looks both better and steadier than it is, so a margin is cleared too often. The table has the chance of a wrong win, which should be 2.5%, for a cost that's worse by exactly an attainable margin. It's from one-off simulations of five checkpoints, with a primary that always wins.

| The cost | 2,000 users | 20,000 | 2,000, with 10% treated | 20,000, with 10% treated |
|-|-|-|-|-|
| is normal | 2.5% | 2.4% | 2.3% | 2.4% |
| is log-normal with σ = 1, so the top 1% of users have 9% of it | 2.7% | 2.5% | 4.4% | 3.0% |
| is log-normal with σ = 2, so they have 37% | 6.7% | 3.1% | 20% | 5.7% |
| is 0 for 95% of users, and otherwise log-normal with σ = 1.5 | 16% | 4.3% | 38% | 12% |

In the skewed rows, the treatment raises every amount in proportion. It's worse if the whole harm is a rare, huge amount: if only one treated user is expected to have it, it's missed about 37% of the time, however large the experiment is. So cap such an amount in the export, and watch whether a user reached the cap as a yes-or-no guardrail.

## What's proved

The proofs cover what's done with the input once it has been read, and with the figures once they've been worked out. **Reading the files and the clock, writing the record as JSON, and all the statistics are [only tested](#whats-only-tested).** The statistics are the split test, boundaries, estimates, z scores (including their signs) and intervals.

**The record**
- A run saves at most once. What it saves is the record that it loaded with one more checkpoint, and with its plan and earlier checkpoints as they were. It writes nothing else, and shows no result that hasn't been saved. That the save goes to the folder that was read, and only replaces the record that was loaded, is only tested.
- A record has only the planned checkpoints, in order. None is recorded before its date, or after a decision to stop or end.
- No checkpoint is saved if plan.json differs from the record's plan, or if the assignments have no users.

**Who counts**
- A checkpoint's group sizes count exactly the users who had finished by its date, once each.
- No checkpoint is saved unless the split test passes, both for those users and for all who were assigned before its date.
- No checkpoint is saved if either group of the last one has shrunk, or if anyone in its sample is gone or has changed groups. Up to 1,000 users, a new checkpoint's sample is everyone. Noticing changes outside the sample is only tested.
- After a checkpoint that tested anything, the next isn't saved while over 5% of its sample are found to have different outcomes. Finding them is only tested.

**Decisions**
- A checkpoint has a result for every measure if both groups have at least 30 users, and otherwise for none.
- It stops for harm exactly if some measure's z reaches the harm boundary, whatever the margins are.
- It stops for benefit exactly if the primary's z reaches the benefit boundary, nothing shows harm, and every guardrail with a margin has an interval whose worse end is within it.
- Otherwise it continues, or ends inconclusively if it's the final one.
- The statistics for each measure are given one value for each user, that measure's settings from the plan and, for its interval, the checkpoint's benefit boundary. That those values come from the right users, rows and columns, and that the figures are saved unchanged, are only tested.

**Users with no row**
- Missing rows are filled in only if the plan has `absent_as_zero`, and only for counted users. That never replaces an outcome that was read, and skips anyone who was found to have a row from before they finished. Finding those rows, and that everyone else with no row ends up as 0, are only tested.
- A checkpoint that tests anything fills in no row unless the latest `measured_on` that was found is after every such user's period. That it's the latest in a counted user's row, and the date that a refusal names, are only tested.
- A checkpoint records how many users had no row exactly if the plan has `absent_as_zero` and it tested anything. That those numbers are right is only tested.

## What's only tested

- The false alarm rate. Boundaries are compared with published tables and a million random walks. Experiments with generated plans and uneven checkpoints are compared with a plain model of the chance of each false alarm. Others are simulated with skewed amounts, rare events and uneven splits. For a yes-or-no measure, it's worked out exactly over three checkpoints, with 0.1% to 99.9% treated and up to 20 cases expected.
- The adjusted effects and z scores, against cases that were worked by hand. A yes-or-no measure's z is compared with a plain model, on generated counts.
- The intervals, against cases that were worked out separately, and a yes-or-no measure's against a plain model too. How often an unmarked measure's holds the true difference was only simulated once, for the table above.
- The chance of a wrong win past a yes-or-no margin. It's worked out exactly over three checkpoints, with 0.1% to 99.9% treated, up to 20 cases expected in each group and rates from 1% to 50%, and for one checkpoint with up to 3,000 cases and rates from 1e-9 to 50%.
- That leaving out rows of zeros changes no estimate, interval or decision, on generated exports.
- That a margin or an `absent_as_zero` which isn't allowed makes the plan invalid.
- That a row from the future, a yes or no that isn't 0 or 1, or a later line of different headings is refused.
- That sound input gets a verdict, and that the preview is what `check` records if users arrive evenly.
- What's printed, and that the record survives crashes, a full disk and two runs at once.
- [Changes during a run](#changes-during-a-run), by switching a link, renaming folders, and copying in or removing a record before each of a run's file operations.

## What's checked when a record is read

A record is refused if its checkpoints aren't the planned ones, one follows a stop, a group shrinks, a split is implausible, a measure is missing, a count of users with no row is missing, unexpected or larger than its group, a figure isn't a finite number, an interval's ends aren't finite and in order, or a decision doesn't agree with its own z scores, boundaries, intervals, margins and group sizes. Those figures aren't worked out again, so an edit that keeps them consistent isn't noticed. Restore a damaged record from a copy, and don't delete it, since starting again gives extra looks. A new checkpoint's figures are also checked to be finite, and its intervals' ends to be in order, before it's saved.

## What the false alarm rate rests on

Users have to be independent, group means about normal, and late users about as varied as early ones, since the boundaries follow the number of users and not each measure's variance. For a yes-or-no measure, the means needn't be normal, but the event should stay about as common. Nothing checks those. In 4,000 simulated experiments with five checkpoints and a planned rate of 5%, a spread that doubled with each checkpoint's new users gave 6.4%.

Each checkpoint also has to build on the data of the one before:
- **Its users are checked.** If the assignments still give the last checkpoint as many users, a 64-bit digest shows whether they're the same ones, in the same groups. If they give it more, because some were logged late, only the sample is checked. Beyond 1,000 users, that can miss a few who were replaced or regrouped: 100 of 100,000 go unnoticed about a third of the time. It misses the loss of 1% of them about once in a thousand times, or less. This guards against a faulty export, and not against someone who sets out to cheat.
- **A checkpoint that was recorded before fingerprints were kept** is only compared by its group sizes.
- **Its outcomes are checked,** as the next section says.

## Corrected outcomes

`check` compares the users in the last checkpoint's sample (everyone, up to 1,000) with the values that it counted for them. A user has changed if any column that the plan names differs, including a `before`. 1 equals 1.0 and -0 equals 0, but a blank isn't 0. If more than 5% have changed, the run is refused until their values are restored. Otherwise the corrections are used. That has limits:
- **Allowed corrections still add false alarms.** The table has the rates for a planned 5%, from 400,000 simulated experiments with one guardrail. Corrections that favor one group, or are chosen after seeing the results, can add any amount.
- **It counts users, and not how much they changed.** A few large amounts can decide a result. If nearly everyone has 0 in every column, as with a rare event, even replacing all the outcomes may change under 5%.
- **Only the last checkpoint is compared,** so another 5% can change each time.
- **Beyond 1,000 users, the sample only estimates the share,** to within about two percentage points.
- **Nothing is compared** with a checkpoint that tested nothing, or one that was recorded before outcomes had digests.

| Users whose outcomes are drawn afresh at each checkpoint | 5 checkpoints | 12 | 52 |
|-|-|-|-|
| none | 5.0% | 5.0% | 5.0% |
| a random 5% | 5.3% | 6.1% | 10.6% |
| all, if that goes unnoticed | 7.1% | 11.2% | 29.1% |

## Other limits

- **A guardrail without a margin only has to show no harm.** It isn't shown to be safe, so a drop that's too small to detect doesn't prevent a stop for benefit.
- **An earlier version can't read a record that has intervals or `absent_as_zero`,** so upgrade everyone who runs an experiment's checks.
- **Reaching the planned users is final,** even if later dates were planned, since the whole false alarm rate has been spent.
- **A blocked run records nothing** and uses up no checkpoint, so a faulty export can be mended. If the split really is off, the experiment stays blocked and has to start again. Chance alone does that at up to 0.2% of checkpoints.
