// What `check` decides and prints.
import server/scenarios { CommandResult, run_command, write_file }
import ../main { existing, expect_refusal, go_to, replace_in, with_experiment }
import ../plan { Plan }
import ../record { Record }
import ../samples { day, sample_plan }
import ./experiments { rare_fraud, round_ups }
import ./worked

test "check stops for harm to a guardrail, despite a benefit" with scenarios {
  with_experiment(round_ups(saved: 1, calls: 1), () => {
    expect run_command("check trial") == CommandResult {
      stdout: """
        round-ups: checkpoint 1 of 3, 2020-01-10
        Users: 100 in control, 100 in treatment
        Boundaries: benefit if saved has z >= 3.710, harm if any z <= -2.533
        False alarm rate spent: 1.14% of 5.00%

        measure  control  treatment  difference  std error  variance cut       z
        saved     6.5000     7.5000      1.0000     0.2127        78.57%   4.702
        calls     0.5000     1.5000      1.0000     0.1003         0.00%  -9.975  harm

        Intervals for the difference, allowing for repeated looks:
        saved: 0.2110 to 1.7890
        calls: 0.6280 to 1.3720

        Decision: stop for harm

        """,
    }

    round_ups(saved: 1).write()
    go_to(day(20))
    expect_refusal(1, "the experiment has ended, and allows no more checkpoints")
  })
}

test "check stops for a rare harm in a small treatment group" with scenarios {
  with_experiment(rare_fraud(), () => {
    replace_in("outcomes.csv", "u5,2020-01-10,8,0", "u5,2020-01-10,8,2")
    expect_refusal(2, "outcomes.csv: line 7: fraud must be 0 or 1")

    rare_fraud().write()
    expect run_command("check trial") == CommandResult {
      stdout: """
        limits: checkpoint 1 of 1, 2020-01-10
        Users: 270 in control, 30 in treatment
        Boundaries: benefit if spend has z >= 1.960, harm if any z <= -2.241
        False alarm rate spent: 5.00% of 5.00%

        measure  control  treatment  difference  std error  variance cut       z
        spend     4.5000     7.5000      3.0000     0.5802         0.00%   5.170
        fraud     0.0000     0.1333      0.1333     0.0631         0.00%  -3.766  harm

        Intervals for the difference, allowing for repeated looks:
        spend: 1.8628 to 4.1372
        fraud: 0.0023 to 0.3462

        Decision: stop for harm

        """,
    }
  })
}

// The figures were worked out separately from this program.
test "every setting in the plan reaches what's printed" with scenarios {
  with_experiment(round_ups(saved: 1, calls: -1), () => {
    write_file(
      "trial/plan.json",
      """
        \{"name": "tips", "checkpoints": ["2020-01-09", "2020-01-30"], "planned_users": 800,
         "observation_days": 2, "treatment_share": 0.45, "false_alarm_rate": 0.2,
         "benefit_spending": "pocock", "harm_spending": "obrien_fleming",
         "primary": \{"name": "calls", "better": "lower"},
         "guardrails": [\{"name": "saved", "better": "higher"}, \{"name": "saved_before", "better": "lower"}]}
        """,
    )
    replace_in("assignments.csv", "2020-01-01", "2020-01-06")
    expect run_command("check trial").stdout == """
      tips: checkpoint 1 of 2, 2020-01-09
      Users: 100 in control, 100 in treatment
      Boundaries: benefit if calls has z >= 1.802, harm if any z <= -4.098
      False alarm rate spent: 3.58% of 20.00%

      measure       control  treatment  difference  std error  variance cut      z
      calls          0.5000    -0.5000     -1.0000     0.1003         0.00%  9.975
      saved          6.5000     7.5000      1.0000     0.4594         0.00%  2.177
      saved_before   4.5000     4.5000      0.0000     0.4082         0.00%  0.000

      Intervals for the difference, allowing for repeated looks:
      calls: -1.1807 to -0.8193
      saved: 0.1719 to 1.8281
      saved_before: -0.7358 to 0.7358

      Decision: stop for benefit

      """
    expect run_command("boundaries trial").stdout == """
      checkpoint  date        users  benefit z  harm z   spent
      1           2020-01-09    400      1.538  -2.792   6.99%
      2           2020-01-30    800      1.516  -1.845  20.00%

      """
  })
}

test "a strict false alarm rate isn't printed as zero" with scenarios {
  plan = Plan { ..sample_plan(), false_alarm_rate: 0.00001 }
  with_experiment(round_ups().with_plan(plan), () => {
    expect run_command("check trial").stdout.contains("spent: 0.00023% of 0.00100%\n")
  })
}

test "a z that rounds to zero has no sign, though it's recorded as it was worked out"
    with scenarios {
  stdout = """
    overdraft: checkpoint 1 of 1, 2026-03-10
    Users: 100 in control, 100 in treatment
    Boundaries: benefit if saved has z >= 1.960, harm if any z <= -2.394
    False alarm rate spent: 5.00% of 5.00%

    measure  control  treatment  difference  std error  variance cut       z
    saved     2.0100     1.7000     -0.3100     0.2052         0.00%  -1.511
    fees      1.8500     3.0200      1.1700     0.2185         0.00%  -5.354  harm
    calls     0.2300     0.2300      0.0000     0.0598         0.00%   0.000

    Intervals for the difference, allowing for repeated looks:
    saved: -0.7121 to 0.0921
    fees: 0.7417 to 1.5983
    calls: -0.1172 to 0.1172

    Decision: stop for harm

    """
  with_experiment(worked.higher_fees(), () => {
    expect run_command("check trial") == CommandResult { stdout }
    expect run_command("history trial") == CommandResult { stdout }
    expect Record.parse(existing("record.json")).checkpoints[0].analysis is some(found)
      and found.guardrails[1].effect.z < 0.0
  })
}
