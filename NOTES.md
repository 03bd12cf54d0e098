# Notes

## Open questions
None.

## Rules that must always hold
1. If my change does nothing, the chance that I'm ever told to stop for benefit or harm is no more than the plan's false alarm rate, however many checkpoints there are. README.md says what that rests on, and what allowed corrections add.
2. Each user counts once, and only after their observation period has finished.
3. A split between the groups that's implausibly far from the plan gets no verdict.
4. I'm never told that I have a winner while a watched measure shows harm.
5. A recorded checkpoint is never recomputed, changed or lost, in any experiment. A run saves only in the experiment that it read, and only if the record there is as it found it. README.md names the moments that can't be guarded.
6. I get no extra looks: none before its date, none beyond the plan, none after the experiment has ended, and none if over 5% of the last checkpoint's sample have changed.
7. Marking measures as yes or no never takes my false alarm rate above the plan's, however rare the event or uneven the split.
8. A refused run leaves my record as it was, and the mended export gets that same checkpoint.
9. An experiment that an earlier version began shows the same history, apart from the sign of a zero, and goes on with its plan unchanged.
10. I'm never told to stop for benefit unless every guardrail with a margin is within it at that checkpoint.
11. If a yes-or-no guardrail is really worse by its margin or more, my chance of ever being told to stop for benefit is at most half the false alarm rate, however rare the event or uneven the split.
12. A margin never hides harm.
13. With `absent_as_zero` on, leaving out rows of zeros never changes an estimate, interval or decision that I'm given. It can get the run refused.
14. With `absent_as_zero` off, nobody is counted as 0 for having no row, and neither the report nor the record mentions it.
15. Nobody counts as 0 unless the outcomes show a measurement from after they finished.

## Other rules
- A late run evaluates the earliest checkpoint that hasn't been recorded, with the users who had finished by its planned date. None can be skipped.
- No result is shown until it has been saved.
- A record that's rewritten with the same bytes during a run hasn't changed.
- The false alarm rate is spent by the share of the planned users who have counted. The final checkpoint spends what's left, even if fewer came.
- With under 30 users in either group, a checkpoint is used up but tests and spends nothing. It continues, or ends inconclusively if it's the final one. The preview marks such checkpoints.
- The split is tested among the users who have finished, and among all who were assigned before the checkpoint's date. Either can block a verdict.
- A user who's assigned again to the same group counts from the earlier date. A user in both groups is an error.
- Outcome rows are ignored if their user is unassigned or unfinished, even with no date, or if they were measured too early. The rest may repeat, but must agree.
- In the outcomes, a byte-order mark before a line's opening quote is ignored. A line of headings with too many or too few cells is refused as any such row is.
- If the assignments now give either group fewer users at the last recorded checkpoint than it counted, or are found to have replaced or regrouped any of them, that's an error. A user who was logged late, with an earlier date, counts from the next checkpoint.
- A sampled user who has lost their outcome row is reported as missing, and doesn't count as changed. But with `absent_as_zero`, no row is the same as a row of zeros, so losing or gaining any other row is a change.
- An export that's out of date is reported as that, even if it also has changed outcomes, or users with only early rows.
- A user with no earlier behavior counts, with an unadjusted outcome.
- The standard error is the larger of Welch's and the pooled one. That keeps rare events from raising false alarms, but costs power when the split is uneven.
- A measure that doesn't vary has a z of 0.
- A margin of `null` is invalid, and doesn't mean that there's none.
- An `absent_as_zero` of `null` is invalid. Writing `false` and leaving it out are the same plan.
- An interval's ends get their decimals from its width, as the table's figures do from the standard error. A margin prints in its shortest form.
- A figure that rounds to zero prints with no sign. The record keeps it as it was worked out.
- `history` exits with 2 for a folder that has neither a record nor a valid plan.
