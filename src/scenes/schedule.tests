// Each checkpoint is evaluated once, in order, and no earlier than its date.
import server/scenarios { run_command, write_file }
import ../main { copy_folder, existing, expect_refusal, go_to, with_experiment }
import ../plan { Plan }
import ../samples { date, day, sample_plan }
import ./experiments { round_ups }

test "each checkpoint is evaluated once, from its date, and there are no extras" with scenarios {
  with_experiment(round_ups(), () => {
    for (number, ending) in [
      (10, "Decision: continue\nNext checkpoint: 2020-01-20\n"),
      (20, "Decision: continue\nNext checkpoint: 2020-01-30\n"),
      (30, "Decision: end inconclusively\n"),
    ] {
      go_to(day(number - 1))
      expect_refusal(1, "the next checkpoint isn't due until {day(number)}")
      go_to(day(number))
      expect run_command("check trial").stdout.ends_with(ending)
    }

    expect_refusal(1, "the experiment has ended, and allows no more checkpoints")
  })
}

test "a checkpoint is due from midnight in UTC, and records the day that it was run"
    with scenarios {
  with_experiment(round_ups(), () => {
    scenarios.move_clock(-1m)
    expect_refusal(1, "the next checkpoint isn't due until 2020-01-10")
    go_to(day(15))
    expect run_command("check trial").exit_code == 0
    expect existing("record.json").contains(`"recorded_on": "2020-01-15"`)
  })
}

test "a plan that's still years off has no checkpoint due" with scenarios {
  plan = Plan { ..sample_plan(), checkpoints: [date("2099-04-10"), date("2099-04-17")] }
  with_experiment(round_ups().with_plan(plan), () => {
    go_to(day(10))
    expect_refusal(1, "the next checkpoint isn't due until 2099-04-10")
  })
}

test "a late run gives the same result as one on time" with scenarios {
  with_experiment(round_ups(), () => {
    copy_folder("trial", "late")
    on_time = run_command("check trial")
    go_to(day(99))
    expect run_command("check late") == on_time
  })
}

test "an export whose users haven't finished still uses up a checkpoint" with scenarios {
  joined = each(5, 11)
  with_experiment(round_ups(), () => {
    write_file("trial/assignments.csv", "user,group,assigned_on\nu0,control,{day(joined)}\n")
    expect run_command("check trial").stdout.ends_with("continue\nNext checkpoint: 2020-01-20\n")
  })
}
