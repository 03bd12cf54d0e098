// With `absent_as_zero`, a user who has no row in the outcomes counts as 0.
import random
import time
import server/scenarios { CommandResult, read_file, run_command }
import ../decision { Analysis, Decision }
import ../fingerprint { Fingerprint }
import ../main { append_to, copy_folder, expect_refusal, go_to, replace_in, with_experiment }
import ../plan { Measure, Plan }
import ../record { Record }
import ../samples { date, day, sample_plan, with_absent_as_zero }
import ./corrections { expect_too_many_changes }
import ./experiments { Experiment, Participant, in_waves, round_ups }
import ./stale_exports { stale_message }
import ./worked

const first_of_transactions = """
  round-ups: checkpoint 1 of 2, 2026-03-10
  Users: 100 in control, 100 in treatment
  Counted as 0, with no row: 31 in control, 24 in treatment
  Boundaries: benefit if saved has z >= 2.963, harm if any z <= -2.420
  False alarm rate spent: 1.70% of 5.00%

  measure    control  treatment  difference  std error  variance cut       z
  saved      21.3135    26.2065      4.8931     2.1339        58.75%   2.293
  complaint   0.0400     0.0700      0.0300     0.0323         0.00%  -0.617

  Intervals for the difference, allowing for repeated looks:
  saved: -1.4289 to 11.2151
  complaint: -0.1101 to 0.1737, not shown to be within its margin of 0.1

  Decision: continue
  Next checkpoint: 2026-03-17

  """

// The export has only the first week's users, and leaves out their rows of zeros.
fn first_week_of_transactions() -> Experiment {
  worked.summed_from_transactions()
    .keeping_rows((number, cells) => number < 200 and cells != "0,0,0")
}

test "an export that's summed from transactions runs to a win" with scenarios {
  second = """
    round-ups: checkpoint 2 of 2, 2026-03-17
    Users: 200 in control, 200 in treatment
    Counted as 0, with no row: 41 in control, 33 in treatment
    Boundaries: benefit if saved has z >= 1.969, harm if any z <= -2.481
    False alarm rate spent: 5.00% of 5.00%

    measure    control  treatment  difference  std error  variance cut       z
    saved      22.3924    26.3976      4.0051     1.4196        64.43%   2.821
    complaint   0.0450     0.0750      0.0300     0.0238         0.00%  -1.053

    Intervals for the difference, allowing for repeated looks:
    saved: 1.2105 to 6.7998
    complaint: -0.0287 to 0.0900, within its margin of 0.1

    Decision: stop for benefit

    """
  with_experiment(first_week_of_transactions(), () => {
    expect run_command("check trial") == CommandResult { stdout: first_of_transactions }

    // 19 of those who had no row now have a row of zeros.
    go_to(date("2026-03-17"))
    worked.summed_from_transactions().measured_on(date("2026-03-17")).write()
    expect run_command("check trial") == CommandResult { stdout: second }
    expect run_command("history trial") == CommandResult {
      stdout: first_of_transactions.replace("Next checkpoint: 2026-03-17", "") + second,
    }
  })
}

test "writing an export's zeros out changes only the count of users with no row" with scenarios {
  var experiment = first_week_of_transactions()
  for edit user in experiment.users[..200] {
    if user.cells is none { user.cells = "0,0,0" }
  }

  with_experiment(experiment, () => {
    expect run_command("check trial") == CommandResult {
      stdout: first_of_transactions.replace("31 in control, 24 in", "0 in control, 0 in"),
    }
  })
}

test "with absent_as_zero set to false, a user with no row is reported" with scenarios {
  with_experiment(first_week_of_transactions(), () => {
    replace_in("plan.json", `"absent_as_zero":true`, `"absent_as_zero":false`)
    expect_refusal(2, "outcomes.csv has no row for user u1 measured after their observation period")
  })
}

test "with absent_as_zero, a blank outcome is still refused" with scenarios {
  with_experiment(first_week_of_transactions(), () => {
    replace_in("outcomes.csv", "u0,2026-03-10,20,", "u0,2026-03-10,,")
    expect_refusal(2, "outcomes.csv: line 2: saved must be a number from -1e100 to 1e100")
  })
}

test "a checkpoint that tests nothing doesn't say who had no row" with scenarios {
  experiment = first_week_of_transactions()
  with_experiment(Experiment { ..experiment, users: experiment.users[..40] }, () => {
    expect run_command("check trial") == CommandResult {
      stdout: """
        round-ups: checkpoint 1 of 2, 2026-03-10
        Users: 20 in control, 20 in treatment
        Nothing was tested, since each group needs 30 users.
        Decision: continue
        Next checkpoint: 2026-03-17

        """,
    }
  })
}

// The plan counts absent users as 0, and the first `count` users all have this row, or none.
fn with_first_rows(count: Size, cells: Str?, measured_on: time.Date = day(9)) -> Experiment {
  var experiment = round_ups().with_plan(with_absent_as_zero(sample_plan()))
  for edit user in experiment.users[..count] { user = Participant { ..user, measured_on, cells } }
  experiment
}

test "check and history say how many users had no row, even if none did" with scenarios {
  (missing, counts) = each((0, "0 in control, 0 in treatment"), (5, "3 in control, 2 in treatment"))
  with_experiment(with_first_rows(missing, none), () => {
    result = run_command("check trial")
    expect result.stdout.lines()[1..3]
      == ["Users: 100 in control, 100 in treatment", "Counted as 0, with no row: {counts}"]
    expect run_command("history trial") == result
  })
}

test "with absent_as_zero, losing or gaining a row is a change, unless it's of zeros"
    with scenarios {
  (cells, is_change) =
    each(("0,0,0", false), ("-0,0.0,0", false), ("1,0,0", true), ("0,,0", true), ("0,0,1", true))
  (was, now): (Str?, Str?) = each((some(cells), none), (none, some(cells)))
  with_experiment(with_first_rows(11, was), () => {
    expect run_command("check trial").exit_code == 0

    go_to(day(20))
    with_first_rows(11, now).write()
    if is_change {
      expect_too_many_changes(11, 200)
      with_first_rows(11, was).write()
    }

    expect run_command("check trial").stdout.starts_with("round-ups: checkpoint 2 of 3")
  })
}

test "with absent_as_zero, a user who only has an early row isn't taken for 0" with scenarios {
  cells = each("5,0,0", "0,5,0", "0,0,1", "0,,0", ",,", "n/a,0,0")
  with_experiment(with_first_rows(1, cells, day(8)), () => {
    expect_refusal(2, "outcomes.csv has no row for user u0 measured after their observation period")

    append_to("outcomes.csv", "u0,{day(9)},0,0,0")
    expect run_command("check trial").exit_code == 0
  })
}

test "with absent_as_zero, an early row of zeros is the same as no row" with scenarios {
  with_experiment(with_first_rows(20, none), () => {
    copy_folder("trial", "other")
    with_first_rows(20, "0,0.0,-0", day(8)).write()
    expect run_command("check trial") == CommandResult { stdout: run_command("check other").stdout }
  })
}

type Percent = Int where 0 <= it <= 100

// Runs the same users through "trial", which has every row and the field off, and "sparse". About
// `idle` percent of them have only zeros, and each export leaves out `dropped` percent of those.
fn expect_same_without_zeros(seed: u8, idle: Percent, dropped: Percent) {
  plan = Plan {
    ..sample_plan(),
    checkpoints: [day(10), day(20)],
    guardrails: [
      Measure { name: "calls", better: :lower, before: "saved_before", margin: 2.0 },
      Measure { name: "fraud", better: :lower, yes_no: true, margin: 0.3 },
    ],
  }

  var rng = random.new(seed)
  everyone: List<Text?> = List.filled_by(160, number => {
    before = ["", "0", "3", "7"][rng.below(4)]
    cells = "{rng.below(3) * (1 + number % 2)},{before},{rng.below(3)},{rng.below(2)}"
    if rng.below(100) < idle { "0,0,0,0" } else { cells }
  })

  users = in_waves(everyone, 80, day(1), days_apart: 10)
  full = Experiment { plan, columns: "saved,saved_before,calls,fraud", users }.measured_on(day(20))
  with_experiment(full, () => {
    go_to(day(20))
    for weeks in 1..=2 {
      var sparse = full.with_plan(with_absent_as_zero(plan))
        .keeping_rows((_, cells) => cells != "0,0,0,0" or rng.below(100) >= dropped)
      sparse.write("sparse")
      exit_code = run_command("check trial").exit_code

      // With no counted user's row left, it's refused until one is put back.
      if exit_code == 0 and sparse.users[..weeks * 80].all(user => user.cells is none) {
        expect run_command("check sparse") == CommandResult {
          exit_code: 2,
          stderr: "seqmon: {stale_message("{day(weeks * 10 - 1)}")}\n",
        }

        sparse.users[0] = full.users[0]
        sparse.write("sparse")
      }

      expect run_command("check sparse").exit_code == exit_code
    }

    expect recorded_results("sparse") == recorded_results("trial")
  })
}

fn recorded_results(folder: Str) -> List<(Analysis?, Decision, Fingerprint?)> {
  saved = read_file("{folder}/record.json") else panic("a checkpoint was recorded")
  Record.parse(saved).checkpoints.map(done => (done.analysis, done.decision, done.fingerprint))
}

test "leaving out rows of zeros changes no figure, even if only one row is left" with scenarios {
  expect_same_without_zeros(1, idle: each(0, 40, 100), dropped: each(50, 100))
}

test "any export gives the same results without its rows of zeros" (
  seed: u8,
  idle: Percent,
  dropped: Percent,
) with scenarios {
  set_time_limit(120s)
  expect_same_without_zeros(seed, idle, dropped)
}
