// The outcomes can't be dated in the future, or joined under different headings.
import server/scenarios { CommandResult, run_command, write_file }
import ../main { append_to, expect_refusal, replace_in, with_experiment }
import ../samples { day }
import ./experiments { Experiment, round_ups, weekly_limits }
import ./worked

test "an outcome from 2099 is refused, unless it's a stranger's" with scenarios {
  with_experiment(weekly_limits(1), () => {
    replace_in("outcomes.csv", "u5,2020-01-10", "u5,2099-01-10")
    expect_refusal(2, "outcomes.csv: line 7: measured_on must be no later than tomorrow in UTC")

    weekly_limits(1).write()
    append_to("outcomes.csv", "stranger,2099-01-10,1,0\n")
    expect run_command("check trial") == CommandResult {
      stdout: """
        limits: checkpoint 1 of 3, 2020-01-10
        Users: 30 in control, 30 in treatment
        Boundaries: benefit if spend has z >= 3.710, harm if any z <= -2.533
        False alarm rate spent: 1.14% of 5.00%

        measure  control  treatment  difference  std error  variance cut      z
        spend     2.8667     2.9333      0.0667     0.5223         0.00%  0.128
        fraud     0.1000     0.1000      0.0000     0.0788         0.00%  0.000

        Intervals for the difference, allowing for repeated looks:
        spend: -1.8712 to 2.0046
        fraud: none

        Decision: continue
        Next checkpoint: 2020-01-17

        """,
    }
  })
}

// Runs the first checkpoint this long after it was due, with a second row for one user that's dated
// `ahead` days after the run. Only u0 counts.
fn expect_only_real_dates(user: Str, minutes_late: Int, ahead: Int) {
  with_experiment(round_ups(), () => {
    scenarios.move_clock(1m * minutes_late)
    measured_on = day(10 + minutes_late / (24 * 60) + ahead)
    append_to("outcomes.csv", "{user},{measured_on},0,0,0\n")
    if user == "u0" and ahead > 1 {
      expect_refusal(2, "outcomes.csv: line 602: measured_on must be no later than tomorrow in UTC")
    } else {
      expect run_command("check trial").exit_code == 0
    }
  })
}

test "a counted user's row may be dated up to tomorrow, at either end of the day" with scenarios {
  expect_only_real_dates(each("u0", "u200", "stranger"), each(0, 24 * 60 - 1), each(1, 2))
}

test "a row from after tomorrow is refused, whenever the run is" (minutes_late: u16, ahead: i16)
    with scenarios {
  set_time_limit(120s)
  expect_only_real_dates("u0", minutes_late, ahead)
}

// Swaps the first two of three cells or headings.
fn reordered(line: Str) -> Text {
  [first, second, third] = line.split(',').list() else panic("there are three")
  "{second},{first},{third}"
}

test "exports that are joined with their columns in different orders are refused" with scenarios {
  whole = worked.higher_fees()
  start = whole.keeping_rows((number, _) => number < 20)
  rest = whole.keeping_rows((number, _) => number >= 20)
  var swapped = Experiment { ..rest, columns: reordered(rest.columns) }
  for edit user in swapped.users { user.cells = user.cells.map(cells => reordered(cells)) }

  with_experiment(whole, () => {
    write_file("trial/outcomes.csv", start.outcomes() + swapped.outcomes())
    expect_refusal(2, "outcomes.csv: line 22: these headings differ from the first line's")

    write_file("trial/outcomes.csv", start.outcomes() + rest.outcomes())
    expect run_command("check trial").stdout.ends_with("Decision: stop for harm\n")
  })
}
