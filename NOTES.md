# Notes

## Rules that must always hold
1. If my change does nothing, the chance that I'm ever told to stop for benefit or harm is no more than the plan's false alarm rate, however many checkpoints there are.
2. Each user counts once, and only after their observation period has finished.
3. A split between the groups that's implausibly far from the plan gets no verdict.
4. I'm never told that I have a winner while a watched measure shows harm.
5. A recorded checkpoint is never recomputed, changed or lost.
6. I get no extra looks: none before its date, none beyond the plan, and none after the experiment has ended.
