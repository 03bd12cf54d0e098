# seqmon

Evaluates an app experiment at its planned checkpoints, and records whether to continue, stop for benefit, stop for harm or end inconclusively. It spreads one false alarm rate over all the checkpoints (Lan-DeMets spending), and reduces noise with each user's earlier behavior (CUPED).

    stet build -o tmp/seqmon
    cp -r example tmp/demo
    tmp/seqmon boundaries tmp/demo   # previews the boundaries, supposing that users arrive evenly
    tmp/seqmon check tmp/demo        # records checkpoint 1: continue
    tmp/seqmon check tmp/demo        # records checkpoint 2, and prints what's below
    tmp/seqmon history tmp/demo      # shows both again, as they were recorded

```
round-ups: checkpoint 2 of 3, 2026-11-23
Users: 61 in control, 79 in treatment
Boundaries: benefit if saved has z >= 2.511, harm if any z <= -2.564
False alarm rate spent: 2.51% of 5.00%

measure        control  treatment  difference  std error  variance cut      z
saved          38.6375    43.8097      5.1722     1.5269        78.94%  3.387
support_calls   0.2623     0.1266     -0.1357     0.0681         0.00%  1.992

Decision: stop for benefit
```

The means are adjusted, and a positive z always means "better". A difference that caused an early stop tends to overstate the true one.

## An experiment's folder

**plan.json** can't change once a checkpoint has been recorded. See [the example](example/plan.json).

| Field | Meaning | Default |
|-|-|-|
| `name` | The experiment's name | |
| `checkpoints` | Their dates, in order. Each is due from the start of its day, in UTC | |
| `planned_users` | The size of both groups together. A checkpoint that reaches it is the final one | |
| `observation_days` | Whole days after the day of assignment. With 7, a user from the 1st counts from the 9th | |
| `primary` | The measure to improve: its column's `name`, whether `higher` or `lower` is `better`, and optionally either `before`, a column of behavior from before assignment, or [`"yes_no": true`](#yes-or-no-measures) | |
| `guardrails` | Measures that mustn't get worse, in the same form | none |
| `treatment_share` | The share of users who should get the treatment | 0.5 |
| `false_alarm_rate` | The chance of any stop for benefit or harm if the treatment does nothing. Half is for benefit, and half is shared evenly among all the measures for harm | 0.05 |
| `benefit_spending` | `obrien_fleming` saves most of that for the end, and `pocock` spends it more evenly | `obrien_fleming` |
| `harm_spending` | The same choice, for harm | `pocock` |

**assignments.csv** has everyone so far, in the columns `user` (an anonymous id), `group` (`control` or `treatment`) and `assigned_on` (a date such as 2026-11-02). A file with no users is refused. One that's cut short can't always be recognized: if its last row is whole, its split is plausible and it has those who counted before, it uses up a checkpoint with the users that it has. So make sure that the export has finished.

**outcomes.csv** has `user`, `measured_on` (the date when the row was computed), and the columns that the plan names. Each measure is one number for the user's whole observation period. Every user who has finished needs a row that was measured after they finished, so write 0 for one who did nothing. A counted user's row that's dated later than tomorrow, in UTC, is refused. A `before` cell may be blank.

**record.json** is written by `check`, which adds one checkpoint on each run. Each checkpoint has a fingerprint of its users, which is a digest and a sample of up to about 1,000 ids, each with a digest of that user's outcomes. It lists no amounts, but someone who has the file could find a sampled user's by trying likely values, which is easy for a yes or a no. Keep the file safe: the command can't stop someone from deleting it, or its last checkpoint, and looking again.

| Exit code | Meaning |
|-|-|
| 0 | Done, whatever the decision |
| 1 | No checkpoint is due, the experiment has ended, or there's no history to show |
| 2 | The arguments or files are invalid |
| 3 | The split is implausible (exact binomial p < 0.001), so there's no verdict, and nothing is recorded |
| 4 | The record or the output couldn't be written. `history` shows what was recorded |

A checkpoint of ten million users took 13 to 17 seconds and up to 2.7 GB.

## Yes-or-no measures

Give a measure `"yes_no": true` if it's 0 or 1 for each user, above all if it's a rare harm such as fraud, or the split is uneven. Do that before the first checkpoint, since the plan can't change after it.

An unmarked measure can miss a rare harm in the smaller group, however large the experiment is. With 4 frauds among 30 treated users and none among 270 controls, its z is -2.112, which doesn't prevent a stop for benefit. Marked, its z is -3.766, which is a stop for harm.

A marked measure's z is the normal score whose tail is Fisher's exact one-sided p, so it isn't the difference divided by the standard error. It's 0 if p is 0.5 or more, and at most 10 in size. A counted value other than 0 or 1 is refused. The measure can't have a `before`, so a common outcome that earlier behavior predicts well may be better left unmarked.

## What's proved

- A run saves at most once. That adds one checkpoint to the record that was loaded, and leaves its plan and its earlier checkpoints as they were. Nothing else writes to a file, and a report is built only from a record that was just saved or loaded. Turning a record into JSON and back is only tested.
- No checkpoint is saved unless the record's plan is the one that was read from plan.json, and at least one user was read from assignments.csv.
- A record has only the planned checkpoints, in order, with none after a decision to stop or end, and none whose recording date is before its planned one. Reading the clock is only tested.
- No checkpoint is saved unless both its finished users and all who were assigned before its date pass the split test, at the plan's share. That test's arithmetic is only tested.
- Every decision in a record agrees with the z scores and boundaries that are saved with it. Harm on any measure means a stop for harm, and the final checkpoint never says to continue. A checkpoint has a result for each of the plan's measures if both groups have 30 users, and otherwise it has none.
- A saved checkpoint's group sizes count exactly the users who had finished the plan's period by its date, once each. Reading the CSV files is only tested.
- The analysis estimates each measure from its own readings, one for each of the users that it's given, in its own direction, and as yes or no exactly if the plan marks it. That it's given the counted users, with the right columns and rows of outcomes.csv, is only tested.
- Every new checkpoint has a fingerprint. After one of up to 1,000 users, no other is saved unless the assignments still have every one of them, in the same group. After a larger one, that holds for the sample that was saved. In both cases, neither group may have shrunk. The digest, and how well the sample stands for the rest, are only tested.
- That fingerprint has a digest of the outcomes that were read for each sampled user. If the checkpoint tested anything, the next isn't saved while over 5% of them are found to have changed, and an export with the same digests has none. Finding every changed user, and that a digest differs exactly when the numbers do, are only tested.

## What's only tested

- The false alarm rate. Boundaries are compared with published tables and a million random walks. Experiments with generated plans and uneven checkpoints are compared with a plain model of the chance of each false alarm. Others are simulated with skewed amounts, rare events and uneven splits. For a yes-or-no measure, it's worked out exactly over three checkpoints, with 0.1% to 99.9% treated and up to 20 cases expected.
- The adjusted effects and z scores, against cases that were worked by hand. A yes-or-no measure's z is compared with a plain model, on generated counts.
- That a row from the future, or a yes or no that isn't 0 or 1, is refused.
- That sound input gets a verdict, and that the preview is what `check` records if users arrive evenly.
- What's printed, and that the record survives crashes, a full disk and two runs at once.

## What's checked when a record is read

A record is refused if its checkpoints aren't the planned ones, one follows a stop, a group shrinks, a split is implausible, a measure is missing, a figure isn't a finite number, or a decision doesn't agree with its own z scores, boundaries and group sizes. Those figures aren't worked out again, so an edit that keeps them consistent isn't noticed. A new checkpoint's figures are also checked to be finite before it's saved.

## What the false alarm rate rests on

Users have to be independent, group means about normal, and late users about as varied as early ones, since the boundaries follow the number of users and not each measure's variance. For a yes-or-no measure, the means needn't be normal, but the event should stay about as common. Nothing checks those. In 4,000 simulated experiments with five checkpoints and a planned rate of 5%, a spread that doubled with each checkpoint's new users gave 6.4%.

Each checkpoint also has to build on the data of the one before:
- **Its users are checked.** If the assignments still give the last checkpoint as many users, a 64-bit digest shows whether they're the same ones, in the same groups. If they give it more, because some were logged late, only the sample is checked. Beyond 1,000 users, that can miss a few who were replaced or regrouped: 100 of 100,000 go unnoticed about a third of the time. It misses the loss of 1% of them about once in a thousand times, or less. This guards against a faulty export, and not against someone who sets out to cheat.
- **A checkpoint that was recorded before fingerprints were kept** is only compared by its group sizes.
- **Its outcomes are checked,** as the next section says.

## Corrected outcomes

`check` compares the users in the last checkpoint's sample (everyone, up to 1,000) with the values that it counted for them. A user has changed if any column that the plan names differs, including a `before`. 1 equals 1.0 and -0 equals 0, but a blank isn't 0. If more than 5% have changed, the run is refused until their values are restored. Otherwise the corrections are used. That has limits:
- **Allowed corrections still add false alarms.** The table has the rates for a planned 5%, from 400,000 simulated experiments with one guardrail. Corrections that favor one group, or are chosen after seeing the results, can add any amount.
- **It counts users, and not how much they changed.** A few large amounts can decide a result. If nearly everyone has 0 in every column, as with a rare event, even replacing all the outcomes may change under 5%.
- **Only the last checkpoint is compared,** so another 5% can change each time.
- **Beyond 1,000 users, the sample only estimates the share,** to within about two percentage points.
- **Nothing is compared** with a checkpoint that tested nothing, or one that was recorded before outcomes had digests.

| Users whose outcomes are drawn afresh at each checkpoint | 5 checkpoints | 12 | 52 |
|-|-|-|-|
| none | 5.0% | 5.0% | 5.0% |
| a random 5% | 5.3% | 6.1% | 10.6% |
| all, if that goes unnoticed | 7.1% | 11.2% | 29.1% |

## Other limits

- **A guardrail only has to show no harm.** It isn't shown to be safe, so a drop that's too small to detect doesn't prevent a stop for benefit.
- **Reaching the planned users is final,** even if later dates were planned, since the whole false alarm rate has been spent.
- **A blocked run records nothing** and uses up no checkpoint, so a faulty export can be mended. If the split really is off, the experiment stays blocked and has to start again. Chance alone does that at up to 0.2% of checkpoints.
