// A plan has to be valid, can be previewed, and can't change once a checkpoint is recorded.
import json
import server/scenarios { CommandResult, run_command, write_file }
import ../main { expect_refusal, go_to, replace_in, with_experiment }
import ../plan { Measure, Plan }
import ../samples { day, sample_plan, with_absent_as_zero }
import ./experiments { round_ups }
import ./worked

test "boundaries previews the plan" with scenarios {
  plan = each(sample_plan(), with_absent_as_zero(sample_plan()))
  with_experiment(round_ups().with_plan(plan), () => {
    expect run_command("boundaries trial") == CommandResult {
      stdout: """
        checkpoint  date        users  benefit z  harm z  spent
        1           2020-01-10    200      3.710  -2.533  1.14%
        2           2020-01-20    400      2.511  -2.564  2.51%
        3           2020-01-30    600      1.993  -2.575  5.00%

        """,
    }
  })
}

test "boundaries shows none for a checkpoint that will have too few users" with scenarios {
  plan = Plan { ..sample_plan(), planned_users: 150, benefit_spending: :pocock, guardrails: [] }
  with_experiment(round_ups().with_plan(plan), () => {
    expect run_command("boundaries trial").stdout == """
      checkpoint  date        users  benefit z  harm z  spent
      1           2020-01-10     50          -       -  0.00%  too few users to test
      2           2020-01-20    100      2.073  -2.073  3.82%
      3           2020-01-30    150      2.246  -2.246  5.00%

      """
  })
}

test "a missing or invalid plan is reported" with scenarios {
  with_experiment(round_ups(), () => {
    expect run_command("boundaries other")
      == CommandResult { exit_code: 2, stderr: "seqmon: other/plan.json: no such file or folder\n" }
    write_file("trial/plan.json", `{"name": " "}`)
    expect run_command("boundaries trial")
      == CommandResult { exit_code: 2, stderr: "seqmon: plan.json: \"name\": can't be blank\n" }
  })
}

test "a plan with a margin that isn't allowed is invalid" with scenarios {
  (measures, message) = each(
    (
      `"primary": {"name": "spend", "better": "higher", "margin": 1}`,
      "the primary measure can't have a `margin`",
    ),
    (
      `"primary": {"name": "spend", "better": "higher"},`
        + `"guardrails": [{"name": "fraud", "better": "lower", "yes_no": true, "margin": 1}]`,
      `"guardrails[0]": ` + "a `yes_no` measure's `margin` must be below 1",
    ),
  )
  with_experiment(round_ups(), () => {
    write_file(
      "trial/plan.json",
      `{"name": "offers", "checkpoints": ["2020-01-10"], "planned_users": 300,`
        + `"observation_days": 7, `
        + "{measures}}",
    )
    expect run_command("boundaries trial")
      == CommandResult { exit_code: 2, stderr: "seqmon: plan.json: {message}\n" }
    expect_refusal(2, "plan.json: {message}")
  })
}

test "a plan whose absent_as_zero isn't true or false is invalid" with scenarios {
  with_experiment(worked.summed_from_transactions(), () => {
    replace_in("plan.json", `"absent_as_zero":true`, `"absent_as_zero":"yes"`)
    expect run_command("boundaries trial") == CommandResult {
      exit_code: 2,
      stderr: "seqmon: plan.json: \"absent_as_zero\": must be true or false\n",
    }
  })
}

test "no part of the plan can change after a checkpoint" with scenarios {
  plan = sample_plan()
  changed = each(
    Plan { ..plan, name: "other" },
    Plan { ..plan, checkpoints: [day(10), day(20), day(30), day(40)] },
    Plan { ..plan, observation_days: 6 },
    Plan { ..plan, treatment_share: 0.51 },
    Plan { ..plan, false_alarm_rate: 0.1 },
    Plan { ..plan, benefit_spending: :pocock },
    Plan { ..plan, harm_spending: :obrien_fleming },
    Plan { ..plan, primary: Measure { ..plan.primary, better: :lower } },
    Plan { ..plan, guardrails: [] },
    Plan { ..plan, guardrails: [Measure { ..plan.guardrails[0], yes_no: true }] },
    Plan { ..plan, guardrails: [Measure { ..plan.guardrails[0], margin: 1.0 }] },
    with_absent_as_zero(plan),
  )
  with_experiment(round_ups(), () => {
    expect run_command("check trial").exit_code == 0
    go_to(day(20))
    write_file("trial/plan.json", json.encode(changed))
    expect_refusal(2, "plan.json has changed: restore the plan that's in record.json")
  })
}
