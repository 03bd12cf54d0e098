// The assignments need a plausible split, and the users whom the last checkpoint counted.
import server/scenarios { run_command, write_file }
import ../main { expect_refusal, go_to, replace_in, with_experiment }
import ../plan { Plan }
import ../samples { day, sample_plan }
import ./experiments { round_ups }

test "a blocked checkpoint shows no results, and can be run with mended exports" with scenarios {
  with_experiment(round_ups(), () => {
    replace_in("assignments.csv", "1,treatment", "1,control")
    replace_in("assignments.csv", "3,treatment", "3,control")
    expect_refusal(
      3,
      "no verdict: the split of finished users is implausible for a treatment"
        + " share of 50.00%: 140 in control, 60 in treatment",
    )

    round_ups(saved: 1).write()
    expect run_command("check trial").stdout.ends_with("Decision: stop for benefit\n")
  })
}

test "a blocked run names the plan's own share" with scenarios {
  plan = Plan { ..sample_plan(), treatment_share: 0.2 }
  with_experiment(round_ups().with_plan(plan), () => {
    expect_refusal(
      3,
      "no verdict: the split of finished users is implausible for a treatment"
        + " share of 20.00%: 100 in control, 100 in treatment",
    )
  })
}

test "an export with no users is refused, and the mended one gets its checkpoint" with scenarios {
  ending = each("\n", "", "\r\n\r\n")
  with_experiment(round_ups(), () => {
    for number in 1..=2 {
      go_to(day(number * 10))
      write_file("trial/assignments.csv", "user,group,assigned_on{ending}")
      expect_refusal(2, "assignments.csv has no users")
      round_ups().write()
      expect run_command("check trial").stdout.starts_with("round-ups: checkpoint {number} of 3")
    }
  })
}

test "a checkpoint needs the very users whom the last one counted" with scenarios {
  edits: List<(Text, Text)> = each(
    [("\nu", "\nnew")],
    [("u8,", "new8,")],
    [(",control", ",other"), (",treatment", ",control"), (",other", ",treatment")],
    [("u0,control", "u0,treatment"), ("u1,treatment", "u1,control")],
  )
  with_experiment(round_ups(), () => {
    expect run_command("check trial").exit_code == 0
    go_to(day(20))
    round_ups(saved: 1).write()
    for (original, replacement) in edits {
      replace_in("assignments.csv", original, replacement)
      replace_in("outcomes.csv", original, replacement)
    }

    expect_refusal(
      2,
      "assignments.csv has replaced or regrouped users who were counted at the checkpoint on"
        + " 2020-01-10",
    )
  })
}
