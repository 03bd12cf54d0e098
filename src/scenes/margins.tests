// A stop for benefit needs each guardrail to be within its margin, if it has one.
import server/scenarios { CommandResult, run_command }
import ../main { go_to, with_experiment }
import ../plan { Measure, Plan }
import ../samples { date, day }
import ./experiments { Experiment, round_ups }
import ./worked

test "a win is held back until a later checkpoint shows that it's safe" with scenarios {
  with_experiment(worked.slow_to_clear(), () => {
    expect run_command("check trial") == CommandResult {
      stdout: """
        offers: checkpoint 1 of 3, 2024-01-10
        Users: 50 in control, 50 in treatment
        Boundaries: benefit if spend has z >= 3.710, harm if any z <= -2.672
        False alarm rate spent: 1.14% of 5.00%

        measure  control  treatment  difference  std error  variance cut       z
        spend    29.2800    39.3800     10.1000     1.5133         0.00%   6.674
        logins   14.5332    14.3468     -0.1864     0.4166        87.59%  -0.447
        calls     0.9200     0.6400     -0.2800     0.1466         0.00%   1.911

        Intervals for the difference, allowing for repeated looks:
        spend: 4.4851 to 15.7149
        logins: -1.7322 to 1.3593, not shown to be within its margin of 1
        calls: -0.8238 to 0.2638, within its margin of 0.45

        Benefit is held back by: logins
        Decision: continue
        Next checkpoint: 2024-01-17

        """,
    }

    go_to(date("2024-01-17"))
    expect run_command("check trial") == CommandResult {
      stdout: """
        offers: checkpoint 2 of 3, 2024-01-17
        Users: 100 in control, 100 in treatment
        Boundaries: benefit if spend has z >= 2.511, harm if any z <= -2.710
        False alarm rate spent: 2.51% of 5.00%

        measure  control  treatment  difference  std error  variance cut       z
        spend    29.1200    38.2500      9.1300     1.0288         0.00%   8.875
        logins   14.4898    14.4302     -0.0596     0.2960        88.75%  -0.202
        calls     0.8300     0.8000     -0.0300     0.1055         0.00%   0.284

        Intervals for the difference, allowing for repeated looks:
        spend: 6.5463 to 11.7137
        logins: -0.8030 to 0.6837, within its margin of 1
        calls: -0.2949 to 0.2349, within its margin of 0.45

        Decision: stop for benefit

        """,
    }
  })
}

test "a win that's held back at the final checkpoint ends inconclusively" with scenarios {
  with_experiment(worked.rare_events(), () => {
    expect run_command("check trial") == CommandResult {
      stdout: """
        offers: checkpoint 1 of 1, 2024-01-10
        Users: 60 in control, 60 in treatment
        Boundaries: benefit if spend has z >= 1.960, harm if any z <= -2.576
        False alarm rate spent: 5.00% of 5.00%

        measure  control  treatment  difference  std error  variance cut      z
        spend    29.4333    36.4333      7.0000     1.2807         0.00%  5.466
        fraud     0.0000     0.0000      0.0000     0.0000         0.00%  0.000
        active    0.9833     0.9667     -0.0167     0.0287         0.00%  0.000
        losses    1.2500     1.1667     -0.0833     0.3940         0.00%  0.211
        cards     1.5000     1.5000      0.0000     0.1763         0.00%  0.000

        Intervals for the difference, allowing for repeated looks:
        spend: 4.4899 to 9.5101
        fraud: -0.0884 to 0.0884, not shown to be within its margin of 0.01
        active: -0.1284 to 0.0915, within its margin of 0.15
        losses: none, not shown to be within its margin of 100
        cards: -0.3455 to 0.3455, within its margin of 0.5

        Benefit is held back by: fraud, losses
        Decision: end inconclusively

        """,
    }
  })
}

test "harm stops an experiment even within a margin" with scenarios {
  with_experiment(worked.longer_waits(), () => {
    expect run_command("check trial") == CommandResult {
      stdout: """
        offers: checkpoint 1 of 3, 2024-01-10
        Users: 40 in control, 40 in treatment
        Boundaries: benefit if joined has z >= 2.963, harm if any z <= -2.420
        False alarm rate spent: 1.70% of 5.00%

        measure  control  treatment  difference  std error  variance cut       z
        joined    0.0000     1.0000      1.0000     0.1125         0.00%   9.980
        wait     15.3500    19.5750      4.2250     0.8328         0.00%  -5.073  harm

        Intervals for the difference, allowing for repeated looks:
        joined: 0.6755 to 1.0000
        wait: 1.7577 to 6.6923, within its margin of 10

        Decision: stop for harm

        """,
    }
  })
}

// If the treatment adds no calls, their interval reaches 0.2637 at the first checkpoint, and 0.1259
// at the second.
fn with_margin_on_calls(experiment: Experiment) -> Experiment {
  calls = Measure { ..experiment.plan.guardrails[0], margin: 0.2 }
  experiment.with_plan(Plan { ..experiment.plan, guardrails: [calls] })
}

test "a win is only said to be held back if margins alone prevented it" with scenarios {
  (saved, calls, decision) =
    each((0, 0, "continue"), (-1, 0, "stop for harm"), (1, 1, "stop for harm"))
  with_experiment(with_margin_on_calls(round_ups(saved, calls)), () => {
    expect run_command("check trial").stdout
      .contains(", not shown to be within its margin of 0.2\n\nDecision: {decision}\n")
  })
}

test "a win that was held back doesn't carry over" with scenarios {
  // The second checkpoint's users undo the gain.
  users = round_ups(saved: 1).users[..200] + round_ups(saved: -1).users[200..]
  with_experiment(with_margin_on_calls(Experiment { ..round_ups(), users }), () => {
    first = run_command("check trial").stdout
    expect first.contains("\n\nBenefit is held back by: calls\nDecision: continue\n")

    go_to(day(20))
    second = run_command("check trial").stdout
    expect second.contains(", within its margin of 0.2\n\nDecision: continue\n")
    expect run_command("history trial").stdout
      == first.replace("Next checkpoint: 2020-01-20", "") + second
  })
}

test "the plan's own rate decides whether a yes-or-no margin needs the wider interval"
    with scenarios {
  (rate, ending) = each(
    (0.4, "within its margin of 0.032\n\nDecision: stop for benefit\n"),
    (
      0.5,
      "not shown to be within its margin of 0.032\n\nBenefit is held back by: fraud\nDecision: end inconclusively\n",
    ),
  )
  experiment = worked.rare_events()
  fraud = Measure { ..experiment.plan.guardrails[0], margin: 0.032 }
  plan = Plan { ..experiment.plan, guardrails: [fraud], false_alarm_rate: rate }
  with_experiment(experiment.with_plan(plan), () => {
    expect run_command("check trial").stdout.ends_with(", {ending}")
  })
}
