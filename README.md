# seqmon

seqmon is a command that tells you when to stop an app experiment. If you test an experiment's results every week and stop as soon as they look good, you'll often find a winner that isn't one. With seqmon, you plan the dates on which you'll look, called checkpoints, and it shares one false alarm rate among them. At each checkpoint it records one of four decisions: continue, stop for benefit, stop for harm or end inconclusively.

It also watches measures that mustn't get worse, called guardrails, and uses each user's earlier behavior to reduce noise.

## Running an experiment

An experiment is a folder. To follow these steps, build the command and copy the example, which tests whether rounding up payments helps people to save.

    stet build -o tmp/seqmon
    cp -r example tmp/demo

**1. Write the plan,** in plan.json. It can't change once a checkpoint has been recorded, so first read about [its other fields](#the-plan), above all if a guardrail is a rare event.

```json
{
  "name": "round-ups",
  "checkpoints": ["2026-11-16", "2026-11-23", "2026-11-30"],
  "planned_users": 210,
  "observation_days": 7,
  "primary": {"name": "saved", "better": "higher", "before": "saved_before"},
  "guardrails": [{"name": "support_calls", "better": "lower"}]
}
```

**2. Preview the boundaries.** A measure's z is roughly how far apart the two groups are, in standard errors, and a positive z always means that the treatment is better. A boundary is the z that stops the experiment. The preview supposes that users arrive evenly, and `spent` is how much of the false alarm rate will have been used.

    tmp/seqmon boundaries tmp/demo

```
checkpoint  date        users  benefit z  harm z  spent
1           2026-11-16     70      3.710  -2.533  1.14%
2           2026-11-23    140      2.511  -2.564  2.51%
3           2026-11-30    210      1.993  -2.575  5.00%
```

**3. Export your users** into the folder before each checkpoint. [assignments.csv](#the-exports) says who is in which group, and outcomes.csv says what they did. The example's begin like this:

```
user,group,assigned_on
3c6da5d7,treatment,2026-11-02
fd724452,control,2026-11-02
```
```
user,measured_on,saved,saved_before,support_calls
3c6da5d7,2026-11-16,51.48,47.66,0
fd724452,2026-11-16,23.69,19.79,1
```

**4. Run `check` on or after each checkpoint's date.** Each run records one checkpoint in record.json. It counts the users whose observation period had finished by that date. The example's first run says to continue, and its second prints the report below.

    tmp/seqmon check tmp/demo
    tmp/seqmon check tmp/demo

```
round-ups: checkpoint 2 of 3, 2026-11-23
Users: 61 in control, 79 in treatment
Boundaries: benefit if saved has z >= 2.511, harm if any z <= -2.564
False alarm rate spent: 2.51% of 5.00%

measure        control  treatment  difference  std error  variance cut      z
saved          38.6375    43.8097      5.1722     1.5269        78.94%  3.387
support_calls   0.2623     0.1266     -0.1357     0.0681         0.00%  1.992

Intervals for the difference, allowing for repeated looks:
saved: 1.3375 to 9.0068
support_calls: none

Decision: stop for benefit
```

**5. Act on the decision.** Here the z of `saved` has passed its boundary and nothing shows harm, so the experiment is over. The means are adjusted for earlier behavior, and `variance cut` is the share of the noise that this removed. A difference that caused an early stop tends to overstate the true one, so go by its [interval](#intervals). `history` shows the recorded checkpoints again:

    tmp/seqmon history tmp/demo

## What's proved

The compiler proves the rules below. They cover what's done with the input once it has been read, and with the figures once they've been worked out.

**The record**
- A run saves at most once. It saves the record that it loaded, with one more checkpoint and nothing else changed. It writes no other file, and shows no result that hasn't been saved.
- A record has only the planned checkpoints, in order. None is recorded before its date, or after a decision to stop or end.
- No checkpoint is saved if plan.json differs from the record's plan, or if the assignments have no users.

**Who counts**
- A checkpoint's group sizes count exactly the users who had finished by its date, once each.
- No checkpoint is saved unless the split between the groups passes its test, both for those users and for all who were assigned before its date.
- No checkpoint is saved if either group of the last one has shrunk, or if anyone in [its sample](#each-checkpoint-builds-on-the-last) is gone or has changed groups. Up to 1,000 users, a new checkpoint's sample is everyone. Noticing changes outside the sample is only tested.
- After a checkpoint that tested anything, the next isn't saved while over 5% of its sample are found to have different outcomes. Finding them is only tested.

**Decisions**
- A checkpoint has a result for every measure if both groups have at least 30 users, and otherwise it tests nothing.
- It stops for harm exactly if some measure's z reaches the harm boundary, whatever the [margins](#margins) are.
- It stops for benefit exactly if the primary measure's z reaches the benefit boundary, nothing shows harm, and every guardrail with a margin has an interval whose worse end is within it.
- Otherwise it continues, or ends inconclusively if it's the final one.
- The statistics for each measure are given one value for each user, that measure's settings from the plan and, for its interval, the checkpoint's benefit boundary. That those values come from the right users, rows and columns, and that the figures are saved unchanged, are only tested.

**[Users with no row](#users-with-no-row)**
- Missing rows are filled in only if the plan has `absent_as_zero`, and only for counted users. That never replaces an outcome that was read, and skips anyone who was found to have a row from before they finished. Finding those rows, and that everyone else with no row ends up as 0, are only tested.
- A checkpoint that tests anything fills in no row unless the latest `measured_on` that was found is after every such user's period. That it's the latest in a counted user's row, and the date that a refusal names, are only tested.
- A checkpoint records how many users had no row exactly if the plan has `absent_as_zero` and it tested anything. That those numbers are right is only tested.

## What's only tested

**All the statistics are only tested.** They are the split test, the boundaries, the estimates, the z scores (including their signs) and the intervals.
- The false alarm rate is tested by comparing boundaries with published tables and a million random walks, and generated plans with a plain model. Other experiments are simulated with skewed amounts, rare events and uneven splits. For a yes-or-no measure, the rate is worked out exactly over three checkpoints, with 0.1% to 99.9% treated and up to 20 cases expected. It rests on [assumptions that nothing checks](#what-the-false-alarm-rate-rests-on).
- Estimates, z scores and intervals are compared with cases that were worked out separately, and a yes-or-no measure's with plain models too. How often any other measure's interval holds the true difference was only [simulated once](#skewed-amounts).
- The chance of a wrong win past a yes-or-no margin is worked out exactly over the same three checkpoints, with up to 20 cases expected in each group and false alarm rates from 1% to 50%. It's also worked out for one checkpoint, with up to 3,000 cases and rates from 1e-9 to 50%.

**So is all reading, writing and printing,** including the clock and the record's JSON. The tests check that:
- Sound input gets a verdict, and the preview is what `check` records if users arrive evenly.
- An invalid plan, a row from the future, a yes or no that isn't 0 or 1, or a later line of different headings is refused.
- With `absent_as_zero`, leaving out rows of zeros changes no estimate, interval or decision.
- The record survives crashes, a full disk and two runs at once.
- A save goes to the folder that was read, and replaces only the record that was loaded, whichever file operation [a change](#changes-during-a-run) comes before.

## Reference

| Exit code | Meaning |
|-|-|
| 0 | The command worked, whatever the decision |
| 1 | No checkpoint is due, the experiment has ended, or there's no history to show |
| 2 | The arguments or files are invalid |
| 3 | The split is implausible (exact binomial p < 0.001), so there's no verdict |
| 4 | The record or the output couldn't be written, or [something changed during the run](#changes-during-a-run). `history` shows what was recorded |

A run that's refused or blocked uses up no checkpoint, so you can mend a faulty export and run it again. If the split really is off, the experiment stays blocked and has to start again. Chance alone does that at up to 0.2% of checkpoints.

A checkpoint of ten million users took 13 to 17 seconds and up to 2.7 GB, or 3.3 GB with ids of 36 characters.

### The plan

| Field | Meaning | Default |
|-|-|-|
| `name` | The experiment's name | |
| `checkpoints` | Their dates, in order. Each is due from the start of its day, in UTC | |
| `planned_users` | The size of both groups together. A checkpoint that reaches it spends the whole false alarm rate, so **it's the final one even if later dates were planned** | |
| `observation_days` | Whole days after the day of assignment. With 7, a user from the 1st counts from the 9th | |
| `primary` | The measure to improve: its column's `name`, whether `higher` or `lower` is `better`, and optionally either `before`, a column of behavior from before assignment, or [`"yes_no": true`](#yes-or-no-measures) | |
| `guardrails` | Measures that mustn't get worse, in the same form, each with an optional [`margin`](#margins) | none |
| `treatment_share` | The share of users who should get the treatment | 0.5 |
| `false_alarm_rate` | The chance of any stop for benefit or harm if the treatment does nothing. Half is for benefit, and half is shared evenly among all the measures for harm | 0.05 |
| `benefit_spending` | `obrien_fleming` saves most of that for the end, and `pocock` spends it more evenly | `obrien_fleming` |
| `harm_spending` | The same choice, for harm | `pocock` |
| `absent_as_zero` | Whether a finished user with no row in the outcomes [counts as 0](#users-with-no-row) | `false` |

The spending is known as Lan-DeMets, and the adjustment by `before` as CUPED.

### The exports

**assignments.csv** has everyone so far, in the columns `user` (an anonymous id), `group` (`control` or `treatment`) and `assigned_on`.

**outcomes.csv** has `user`, `measured_on` (the date when the row was computed), and the columns that the plan names. Each measure is one number for the user's whole observation period, and only a `before` cell may be blank. Every user who has finished needs a row that was measured after they finished, so write 0 for one who did nothing, or set `absent_as_zero`. A counted user's row that's dated later than tomorrow, in UTC, is refused.

Exports of outcomes may be joined end to end. A later line is one of headings if it has both `user` and `measured_on` among its cells, ignoring spaces around them and a leading byte-order mark. It's skipped if it has the first line's headings in the same order, and otherwise the file is refused.

**Make sure that both exports are whole before you run `check`,** since some faults can't be recognized:
- Assignments that are cut short use up a checkpoint with the users that they have, if their last row is whole, their split is plausible and they have those who counted before.
- Outcomes that are cut inside their last number, or joined without their headings, are read as they are.

The folder may be reached by a link, and a file may be a link to another one in the folder. A link out of the folder is refused.

### Users with no row

With `"absent_as_zero": true`, a finished user who has no row in outcomes.csv counts as 0 in every column that the plan names, including each `before` and each yes or no. The report says how many were `Counted as 0`.

**The export has to show that it's recent enough.** Some counted user needs a row whose `measured_on` would be late enough for every absent user too. Any such row will do, even one of zeros, so write one if nobody did anything. Otherwise the run is refused, and names the earliest date that would do. That stops last week's export, and one with only its headings or no id that matches. A checkpoint that tests nothing needs no such row.

**Use it only for an export that leaves out nothing but rows of zeros.** A user who did nothing during the experiment still needs a row if they did something before it. Once an export has one recent row, the rest can be counted as zeros if it's cut short, was only partly refreshed or spells some ids differently. That uses up the checkpoint and can give a wrong decision, and the real values then count as [corrections](#corrected-outcomes) at the next one.

A blank outcome is still refused, and a blank `before` isn't 0. A user whose only rows were measured before they finished isn't absent, and the run is refused even if those rows are blank. Early rows of zeros are the exception, and are the same as no row.

### Yes-or-no measures

Mark a measure with `"yes_no": true` if it's 0 or 1 for each user. Any other counted value is then refused. **An unmarked measure can miss a rare harm in the smaller group of an uneven split,** however large the experiment is. With 4 frauds among 30 treated users and none among 270 controls, its z is -2.112, which doesn't prevent a stop for benefit. Marked, its z is -3.766, which is a stop for harm.

A marked measure's z is the normal score whose tail is Fisher's exact one-sided p, so it isn't the difference divided by the standard error. It's 0 if p is 0.5 or more, and at most 10 in size. The measure can't have a `before`, so a common outcome that earlier behavior predicts well may be better left unmarked.

### Intervals

Each interval is for a measure's difference, which is the treatment minus the control. Below, b is the checkpoint's benefit boundary.
- **An unmarked measure** has its adjusted difference plus or minus b standard errors. It has none if fewer than 30 counted users differ from its most common value, before adjustment, or if it doesn't vary once adjusted.
- **A yes-or-no measure** always has Newcombe's interval, from each group's Wilson limits at b. Each limit is moved out by (b + 1)/(2n) for a group of n, to allow for rare events, and the ends are cut at -1 and 1.

Each end has half the false alarm rate. So at the default rate, there's about a 95% chance that a measure's true difference is inside every one of its intervals, wherever you stop, and early ones are wide. That's for each measure by itself, and not for all of them at once. It rests on [the same things as the false alarm rate](#what-the-false-alarm-rate-rests-on), and corrected outcomes and [skewed amounts](#skewed-amounts) weaken it. Harm has its own boundary, so an interval can leave out 0 without a stop for harm, or include 0 despite one.

### Margins

**A guardrail without a margin only has to show no harm.** It isn't shown to be safe, so a drop that's too small to detect doesn't prevent a stop for benefit.

A guardrail's `margin` is the most that it may worsen, in its own units, as in `{"name": "complaints", "better": "lower", "yes_no": true, "margin": 0.01}`. It's a number above 0. For a yes-or-no measure it's a difference in rates, so 0.01 is one percentage point, and it must be below 1. The primary measure can't have one.

A guardrail is within its margin if its interval's worse end, unrounded, is worse than zero by no more than the margin. One with no interval isn't. If margins are all that prevents a stop for benefit, the report says `Benefit is held back by:` and names the guardrails. Nothing carries over, so the primary measure has to reach the later boundary too.

If a yes-or-no guardrail is really worse by its margin or more, the chance of ever being told to stop for benefit is at most half the false alarm rate. At false alarm rates below 0.1% or above 40%, the usual interval is too narrow for that. So there the guardrail also has to be within its margin with (b² + 2)/(2n) in place of (b + 1)/(2n). If only the usual interval is within it, the wider one is recorded and shown.

#### Choosing a margin

Start from the largest harm that you'd accept, and then see whether you have the users to rule it out. For a harmless treatment to clear it four times in five at the final checkpoint, the margin has to be about (b + 0.84) standard errors. `boundaries` shows b, which is about 2 by default. With an even split of N users, a standard error is 2s/√N, where s is the measure's standard deviation once adjusted, or √(p(1 - p)) for a rate of p. So the margin has to be about **5.7s/√N**, and halving it takes four times the users. A rare event needs more, as these exact figures for a b of 2.03 show:

| Smallest attainable margin for a yes or no | 2,000 users | 20,000 | 200,000 |
|-|-|-|-|
| that 5% have | 0.030 | 0.0091 | 0.0028 |
| that 0.1% have | 0.0085 | 0.0016 | 0.00043 |

An uneven split, several margins or a slightly worse treatment need more users still. If the margin that you need is out of reach, plan for more users rather than loosen it. An unmarked measure that under 30 users will have holds every win back, so mark it if it's a yes or no.

#### Skewed amounts

An unmarked measure's interval only knows the amounts that it has seen. A group that happens to miss its few largest ones looks both better and steadier than it is, so a margin is cleared too often. The table has the chance of a wrong win, which should be 2.5%, for a cost that's worse by exactly an attainable margin. It's from one-off simulations of five checkpoints, with a primary that always wins.

| The cost | 2,000 users | 20,000 | 2,000, with 10% treated | 20,000, with 10% treated |
|-|-|-|-|-|
| is normal | 2.5% | 2.4% | 2.3% | 2.4% |
| is log-normal with σ = 1, so the top 1% of users have 9% of it | 2.7% | 2.5% | 4.4% | 3.0% |
| is log-normal with σ = 2, so they have 37% | 6.7% | 3.1% | 20% | 5.7% |
| is 0 for 95% of users, and otherwise log-normal with σ = 1.5 | 16% | 4.3% | 38% | 12% |

In the skewed rows, the treatment raises every amount in proportion. It's worse if the whole harm is a rare, huge amount: if only one treated user is expected to have it, it's missed about 37% of the time, however large the experiment is. So cap such an amount in the export, and watch whether a user reached the cap as a yes-or-no guardrail.

### What the false alarm rate rests on

Users have to be independent, and group means about normal. Late users have to be about as varied as early ones, since the boundaries follow the number of users and not each measure's variance. For a yes-or-no measure, the means needn't be normal, but the event should stay about as common. In 4,000 simulated experiments with five checkpoints and a planned rate of 5%, a spread that doubled with each checkpoint's new users gave 6.4%.

#### Each checkpoint builds on the last

The boundaries also assume that counted users and their outcomes stay the same. So each checkpoint records a 64-bit digest of its users, and a sample of up to about 1,000 ids, each with a digest of that user's outcomes.

If the assignments still give the last checkpoint as many users, the digest shows whether they're the same ones, in the same groups. If they give it more, because some were logged late, only the sample is checked. Beyond 1,000 users, that can miss a few who were replaced or regrouped: 100 of 100,000 go unnoticed about a third of the time. It misses the loss of 1% of them about once in a thousand times, or less. This guards against a faulty export, and not against someone who sets out to cheat. Erasing a counted user from the exports can get every run refused until they're put back.

#### Corrected outcomes

A sampled user has changed if any column that the plan names differs, including a `before`. 1 equals 1.0 and -0 equals 0, but a blank isn't 0. With `absent_as_zero`, no row is the same as a row of zeros, so a user who loses or gains any other row has changed. If more than 5% have changed, the run is refused until their values are restored. Otherwise the corrections are used, and the report doesn't mention them. That has limits:
- **Allowed corrections still add false alarms.** The table has the rates for a planned 5%, from 400,000 simulated experiments with one guardrail. Corrections that favor one group, or are chosen after seeing the results, can add any amount.
- **It counts users, and not how much they changed.** A few large amounts can decide a result. If nearly everyone has 0 in every column, as with a rare event, even replacing all the outcomes may change under 5%.
- **Only the last checkpoint is compared,** so another 5% can change each time. If that one tested nothing, nothing is compared.
- **Beyond 1,000 users, the sample only estimates the share,** to within about two percentage points.

| Users whose outcomes are drawn afresh at each checkpoint | 5 checkpoints | 12 | 52 |
|-|-|-|-|
| none | 5.0% | 5.0% | 5.0% |
| a random 5% | 5.3% | 6.1% | 10.6% |
| all, if that goes unnoticed | 7.1% | 11.2% | 29.1% |

### The record

**Keep record.json safe.** The command can't stop someone from deleting it, or its last checkpoint, and looking again. It lists no user's amounts, but someone who has the file could find a sampled user's by trying likely values, which is easy for a yes or a no.

A record is checked each time that it's read. It's refused as damaged if:
- its checkpoints aren't the planned ones, or one follows a stop
- a group shrinks, a split is implausible or a measure is missing
- a count of users with no row is missing, unexpected or larger than its group
- a figure isn't a finite number, or an interval's ends aren't finite and in order, which is also checked before a new checkpoint is saved
- a decision doesn't agree with its own z scores, boundaries, intervals, margins and group sizes

Those figures aren't worked out again, so an edit that keeps them consistent isn't noticed. Restore a damaged record from a copy, and don't delete it.

#### Records from other versions

A record from an earlier version still opens. A checkpoint from before intervals shows none. One from before the users' digest is compared only by its group sizes, and one from before the outcomes' digests has no outcomes compared. **An earlier version can't read a record that has intervals or `absent_as_zero`,** so upgrade everyone who runs an experiment's checks.

#### Changes during a run

Runs of `check` on one folder take turns. If a run's path has come to mean another folder, because a link was switched or folders were renamed, or if record.json has been changed, added or removed, the run shows no result, changes no record and exits with 4. A move during the save itself may come too late for that, and then the checkpoint is recorded in the folder that was read. The plan and the exports are each read once, and changing them later in the run isn't noticed.

Other programs don't wait for a run, so **two moments can't be guarded:**
- The first is the instant between a run's last look at record.json and replacing it. A record that's copied in just then is overwritten, and one that's removed comes back. A first checkpoint has no such moment, unless record.json is a link, or the disk has neither hard links nor a rename that refuses to replace. So don't restore or sync a record while `check` is running.
- The second is while a file that's a link or a pipe is being read or saved. That has to go by the folder's path, which is checked before and after. A path that's switched to another folder and back in between isn't noticed.
