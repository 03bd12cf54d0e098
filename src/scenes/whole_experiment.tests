// One experiment goes from its preview to its end, past the mistakes that a squad might make.
import server/scenarios { CommandResult, run_command }
import ../cohort { Group }
import ../main { append_to, expect_refusal, go_to, with_experiment }
import ../plan { Plan }
import ../samples { date }
import ./experiments { Experiment }
import ./worked

const preview = """
  checkpoint  date        users  benefit z  harm z   spent
  1           2026-04-10     40          -       -   0.00%  too few users to test
  2           2026-04-17     80      1.866  -2.963   3.41%
  3           2026-04-24    120      2.004  -2.359   6.07%
  4           2026-05-01    160      2.009  -2.014  10.00%

  """

const first_report = """
  reminders: checkpoint 1 of 4, 2026-04-10
  Users: 20 in control, 20 in treatment
  Nothing was tested, since each group needs 30 users.
  Decision: continue
  Next checkpoint: 2026-04-17

  """

const last_report = """
  reminders: checkpoint 2 of 4, 2026-04-17
  Users: 82 in control, 82 in treatment
  Boundaries: benefit if late_fees has z >= 1.645, harm if any z <= -1.960
  False alarm rate spent: 10.00% of 10.00%

  measure    control  treatment  difference  std error  variance cut       z
  late_fees  15.6587    14.8291     -0.8296     0.8647        67.45%   0.959
  opted_out   0.0366     0.0976      0.0610     0.0392         0.00%  -1.252

  Intervals for the difference, allowing for repeated looks:
  late_fees: -2.2520 to 0.5927
  opted_out: -0.0280 to 0.1528

  Decision: end inconclusively

  """

// The second export is joined to the first. Both files also have rows that mustn't count.
fn write_second_week(experiment: Experiment) {
  experiment.keeping_rows((number, _) => number < 40).write()
  append_to("assignments.csv", "u0,control,2026-04-15\nu41,treatment,2026-04-12\n")
  append_to(
    "outcomes.csv",
    "\u{feff}"
      + experiment.keeping_rows((number, _) => number >= 40).outcomes()
      + "u40,2026-04-16,900,1,1\n"     // This was measured a day early.
      + "u5,2026-04-17,0,,0\n"         // This repeats the first export.
      + "u164,2026-04-17,900,1,1\n"    // This user hasn't finished.
      + "staff,2026-04-17,900,1,1\n",  // This one was never assigned.
  )
}

test "an experiment survives each refused run, and ends once it has its planned users"
    with scenarios {
  experiment = worked.reminders()
  first_week = Experiment { ..experiment, users: experiment.users[..40] }
  var lopsided = copy first_week, regrouped = copy experiment
  for edit user in lopsided.users[10..] { user.group = Group.control }
  (regrouped.users[2].group, regrouped.users[3].group) = (Group.treatment, Group.control)

  with_experiment(lopsided, () => {
    expect run_command("boundaries trial") == CommandResult { stdout: preview }
    expect_refusal(
      3,
      "no verdict: the split of finished users is implausible for a treatment share of 50.00%:"
        + " 35 in control, 5 in treatment",
    )
    first_week.write()
    expect run_command("check trial") == CommandResult { stdout: first_report }
    expect_refusal(1, "the next checkpoint isn't due until 2026-04-17")

    go_to(date("2026-04-17"))
    write_second_week(regrouped)
    expect_refusal(
      2,
      "assignments.csv has replaced or regrouped users who were counted at the checkpoint on"
        + " 2026-04-10",
    )
    write_second_week(experiment.with_plan(Plan { ..experiment.plan, planned_users: 320 }))
    expect_refusal(2, "plan.json has changed: restore the plan that's in record.json")
    write_second_week(experiment)
    expect run_command("check trial") == CommandResult { stdout: last_report }

    go_to(date("2026-05-01"))
    expect_refusal(1, "the experiment has ended, and allows no more checkpoints")
  })
}
