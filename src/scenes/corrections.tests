// Up to 5% of the users whom the last checkpoint sampled may have had their outcomes corrected.
import server/scenarios { CommandResult, run_command, write_file }
import ../main { existing, expect_refusal, go_to, with_experiment }
import ../samples { day }
import ./experiments { round_ups, weekly_limits }

pub fn expect_too_many_changes(changed: Int, compared: Int) {
  expect_refusal(
    2,
    "outcomes.csv: {changed} of {compared} sampled users' values have changed since checkpoint 1,"
      + " on 2020-01-10, and at most 5% may",
  )
}

test "rewritten outcomes are refused, and a few corrections are used" with scenarios {
  rewritten = each(4, 30)
  with_experiment(weekly_limits(1), () => {
    expect run_command("check trial").exit_code == 0
    go_to(day(17))
    weekly_limits(2, rewritten).write()
    expect_too_many_changes(rewritten, 60)

    weekly_limits(2, corrected: 3).write()
    expect run_command("check trial") == CommandResult {
      stdout: """
        limits: checkpoint 2 of 3, 2020-01-17
        Users: 60 in control, 60 in treatment
        Boundaries: benefit if spend has z >= 2.511, harm if any z <= -2.564
        False alarm rate spent: 2.51% of 5.00%

        measure  control  treatment  difference  std error  variance cut      z
        spend     3.0000     3.2000      0.2000     0.3969         0.00%  0.504
        fraud     0.1000     0.1000      0.0000     0.0552         0.00%  0.000

        Intervals for the difference, allowing for repeated looks:
        spend: -0.7967 to 1.1967
        fraud: none

        Decision: continue
        Next checkpoint: 2020-01-24

        """,
    }
  })
}

// What an export may do to a row of the sample plan's outcomes. Columns count from 0.
table Rewrite      | column: Size | was: Str     | now: Str             | is_change: Bool {
  primary          | 2            | "1"          | "2"                  | true
  last_digit       | 2            | "1"          | "1.0000000000000002" | true
  sign             | 2            | "1"          | "-1"                 | true
  earlier_behavior | 3            | "1"          | "2"                  | true
  filled_in        | 3            | ""           | "0"                  | true
  blanked          | 3            | "0"          | ""                   | true
  guardrail        | 4            | "0"          | "1"                  | true
  later_date       | 1            | "2020-01-09" | "2020-01-20"         | false
  decimal_point    | 2            | "1"          | "1.0"                | false
  negative_zero    | 4            | "0"          | "-0"                 | false
  earlier_zero     | 3            | "-0.0"       | "0"                  | false
  wider_blank      | 3            | ""           | " "                  | false
}

fn write_cells(cells: [(Int, Size, Str)]) {
  var rows = existing("outcomes.csv").lines().map(line => line.split(',').map(cell => "{cell}"))
  for (user, column, text) in cells { rows[user + 1][column] = text }
  write_file("trial/outcomes.csv", rows.map(row => row.join(",")).join("\n"))
}

// Each rewrite is made to a different one of the 200 users whom the first checkpoint counted.
fn expect_changes_to_be_counted(rewrites: [Rewrite]) {
  users = List.filled_by(rewrites.size, index => (index * 37 % 200, rewrites[index]))
  write_cells(users.map(((user, rewrite)) => (user, rewrite.column, rewrite.was)))
  counted = existing("outcomes.csv")
  expect run_command("check trial").exit_code == 0

  go_to(day(20))
  write_cells(users.map(((user, rewrite)) => (user, rewrite.column, rewrite.now)))
  changed = rewrites.count(rewrite => rewrite.is_change)
  if changed > 10 {
    expect_too_many_changes(changed, 200)
    write_file("trial/outcomes.csv", counted)
  }

  expect run_command("check trial").stdout.starts_with("round-ups: checkpoint 2 of 3")
}

test "each way of changing a number counts, and no way of respelling one does" with scenarios {
  rewrites = List.filled(each(10, 11), each(Rewrite.all))
  with_experiment(round_ups(), () => expect_changes_to_be_counted(rewrites))
}

test "any export is refused exactly if over 5% of the counted users have changed" (
  rewrites: [Rewrite; 18],
) with scenarios {
  set_time_limit(120s)
  with_experiment(round_ups(), () => expect_changes_to_be_counted(rewrites))
}
