// `history` shows the checkpoints as they were recorded, even by an earlier version.
import server/scenarios { CommandResult, run_command, write_file }
import ../main { go_to, with_experiment }
import ../samples { date, day }
import ./experiments { round_ups }
import ./worked

test "history repeats what each check printed, whatever the data says now" with scenarios {
  with_experiment(round_ups(), () => {
    expect run_command("history trial") == CommandResult {
      exit_code: 1,
      stderr: "seqmon: no checkpoint has been recorded in that folder\n",
    }

    first = run_command("check trial")
    round_ups(saved: 1).write()
    expect run_command("history trial") == first

    go_to(day(20))
    round_ups(saved: 1, from_user: 200).write()
    second = run_command("check trial").stdout
    expect second.ends_with("Decision: stop for benefit\n")
    expect run_command("history trial").stdout
      == first.stdout.replace("Next checkpoint: 2020-01-20", "") + second
  })
}

test "history doesn't take a mistyped folder for an experiment that hasn't begun" with scenarios {
  with_experiment(round_ups(), () => {
    expect run_command("check trial").exit_code == 0
    expect run_command("history trail")
      == CommandResult { exit_code: 2, stderr: "seqmon: trail/plan.json: no such file or folder\n" }
  })
}

const before_intervals: [u8] = embed "../golden/before_intervals.json"

test "an experiment that's under way gains intervals, and its history has none" with scenarios {
  with_experiment(worked.under_way(), () => {
    write_file("trial/record.json", before_intervals)
    go_to(date("2024-01-17"))
    first = """
      offers: checkpoint 1 of 3, 2024-01-10
      Users: 30 in control, 30 in treatment
      Boundaries: benefit if spend has z >= 3.710, harm if any z <= -2.533
      False alarm rate spent: 1.14% of 5.00%

      measure  control  treatment  difference  std error  variance cut       z
      spend    30.7000    33.7000      3.0000     1.5337         0.00%   1.956
      calls     0.7333     1.0000      0.2667     0.2097         0.00%  -1.271

      Decision: continue


      """
    second = """
      offers: checkpoint 2 of 3, 2024-01-17
      Users: 60 in control, 60 in treatment
      Boundaries: benefit if spend has z >= 2.511, harm if any z <= -2.564
      False alarm rate spent: 2.51% of 5.00%

      measure  control  treatment  difference  std error  variance cut       z
      spend    31.5500    34.1333      2.5833     1.0358         0.00%   2.494
      calls     0.8500     0.9500      0.1000     0.1411         0.00%  -0.709

      Intervals for the difference, allowing for repeated looks:
      spend: -0.0179 to 5.1846
      calls: -0.2544 to 0.4544

      Decision: continue
      Next checkpoint: 2024-01-24

      """
    expect run_command("check trial") == CommandResult { stdout: second }
    expect run_command("history trial") == CommandResult { stdout: first + second }
  })
}
