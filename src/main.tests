// These tests run the real main on a simulated machine.
import json
import server/scenarios { CommandResult, run_command, write_file }
import ./samples { sample_plan }

fn with_experiment(scene: fn()) {
  plan = json.encode(sample_plan())
  scenarios.run(main, autostart: false, files: [("trial/plan.json", plan.bytes)], scene)
}

test "boundaries previews the plan" with scenarios {
  with_experiment(() => {
    expect run_command("boundaries trial") == CommandResult {
      stdout: """
        checkpoint  date        users  benefit z  harm z  spent
        1           2020-01-10    200      3.710  -2.533  1.14%
        2           2020-01-20    400      2.511  -2.564  2.51%
        3           2020-01-30    600      1.993  -2.575  5.00%

        """,
    }
  })
}

test "a missing or invalid plan is reported" with scenarios {
  with_experiment(() => {
    expect run_command("boundaries other")
      == CommandResult { exit_code: 2, stderr: "seqmon: other/plan.json: no such file or folder\n" }
    write_file("trial/plan.json", `{"name": " "}`)
    expect run_command("boundaries trial")
      == CommandResult { exit_code: 2, stderr: "seqmon: plan.json: \"name\": can't be blank\n" }
  })
}
