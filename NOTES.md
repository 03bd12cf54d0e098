# Notes

## Open questions
None.

## Rules that must always hold
1. If my change does nothing, the chance that I'm ever told to stop for benefit or harm is no more than the plan's false alarm rate, however many checkpoints there are. For yes-or-no measures, that holds however rare the event or uneven the split. README.md says what it rests on, and what allowed corrections add.
2. Each user counts once, and only after their observation period has finished.
3. A split between the groups that's implausibly far from the plan gets no verdict.
4. I'm never told that I have a winner while a watched measure shows harm, and a margin never hides harm.
5. I'm never told to stop for benefit unless every guardrail with a margin is within it at that checkpoint. If a yes-or-no guardrail is really worse by its margin or more, my chance of ever being told so is at most half the false alarm rate, however rare the event or uneven the split.
6. A recorded checkpoint is never recomputed, changed or lost, in any experiment. A run saves only in the experiment that it read, and only if the record there is as it found it. A refused run leaves my record as it was, and the mended export gets that same checkpoint. README.md names the moments that can't be guarded.
7. I get no extra looks: none before its date, none beyond the plan, none after the experiment has ended, and none if over 5% of the last checkpoint's sample have changed.
8. A record from an earlier version still opens and shows the figures that were recorded, and its experiment goes on with its plan unchanged.
9. A user with no row counts as 0 only if the plan has `absent_as_zero` and the outcomes show a measurement from after they finished. With that field on, leaving out rows of zeros can get a run refused, but never changes an estimate, interval or decision that I'm given.

## Other rules

### Checkpoints
- A late run evaluates the earliest checkpoint that hasn't been recorded. None can be skipped.
- The false alarm rate is spent by the share of the planned users who have counted. The final checkpoint spends what's left, even if fewer came.
- With under 30 users in either group, a checkpoint is used up but spends nothing. The preview marks such checkpoints.
- A record that's rewritten with the same bytes during a run hasn't changed.
- `history` exits with 2 for a folder that has neither a record nor a valid plan.

### The plan
- A `margin` or an `absent_as_zero` of `null` is invalid, and doesn't mean that there's none.
- Writing `"absent_as_zero": false` and leaving it out are the same plan, and neither the report nor the record then mentions it.

### The exports
- A user who's assigned again to the same group counts from the earlier date. A user in both groups is an error.
- A user who was logged late, with an earlier date, counts from the next checkpoint.
- Outcome rows are ignored if their user is unassigned or unfinished, even with no date, or if they were measured too early. The rest may repeat, but must agree.
- In the outcomes, a byte-order mark before a line's opening quote is ignored. A line of headings with too many or too few cells is refused as any such row is.
- Without `absent_as_zero`, a sampled user who has lost their outcome row is reported as missing, and doesn't count as changed.
- An export that's out of date is reported as that, even if it also has changed outcomes, or users with only early rows.

### The figures
- A user with no earlier behavior counts, with an unadjusted outcome.
- The standard error is the larger of Welch's and the pooled one. That keeps rare events from raising false alarms, but costs power when the split is uneven.
- A measure that doesn't vary has a z of 0.
- An interval's ends get their decimals from its width, as the table's figures do from the standard error. A margin prints in its shortest form.
- A figure that rounds to zero prints with no sign. The record keeps it as it was worked out.
