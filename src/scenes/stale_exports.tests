// A user with no row counts as 0 only if the outcomes were measured after they finished.
import server/scenarios { CommandResult, run_command, write_file }
import ../cohort { Group }
import ../main { append_to, expect_refusal, go_to, with_experiment }
import ../plan { Plan }
import ../samples { date, day, sample_plan, with_absent_as_zero }
import ./experiments { Experiment, Participant, round_ups }
import ./worked

pub fn stale_message(needed: Str) -> Text {
  "outcomes.csv may be out of date: users with no row count as 0 only if some counted user has a"
    + " row whose measured_on is {needed} or later"
}

fn expect_stale(needed: Str) { expect_refusal(2, stale_message(needed)) }

test "an empty, mismatched or stale export is refused, and the fresh one finds the harm"
    with scenarios {
  first = """
    round-ups: checkpoint 1 of 3, 2026-03-10
    Users: 100 in control, 100 in treatment
    Counted as 0, with no row: 24 in control, 22 in treatment
    Boundaries: benefit if saved has z >= 3.710, harm if any z <= -2.533
    False alarm rate spent: 1.14% of 5.00%

    measure     control  treatment  difference  std error  variance cut       z
    saved       21.2800    40.8500     19.5700     3.3175         0.00%   5.899
    complained   0.0500     0.1400      0.0900     0.0416         0.00%  -1.949

    Intervals for the difference, allowing for repeated looks:
    saved: 7.2612 to 31.8788
    complained: -0.1127 to 0.2952, not shown to be within its margin of 0.15

    Benefit is held back by: complained
    Decision: continue
    Next checkpoint: 2026-03-17

    """
  second = """
    round-ups: checkpoint 2 of 3, 2026-03-17
    Users: 200 in control, 200 in treatment
    Counted as 0, with no row: 48 in control, 44 in treatment
    Boundaries: benefit if saved has z >= 2.511, harm if any z <= -2.564
    False alarm rate spent: 2.51% of 5.00%

    measure     control  treatment  difference  std error  variance cut       z
    saved       21.5950    41.1300     19.5350     2.3561         0.00%   8.291
    complained   0.0500     0.1400      0.0900     0.0294         0.00%  -2.940  harm

    Intervals for the difference, allowing for repeated looks:
    saved: 13.6178 to 25.4522
    complained: 0.0034 to 0.1789, not shown to be within its margin of 0.15

    Decision: stop for harm

    """
  fresh = worked.growing_complaints()
  (empty, first_week) =
    (fresh.keeping_rows((_, _) => false), fresh.keeping_rows((number, _) => number < 200))
  with_experiment(empty, () => {
    go_to(date("2026-03-17"))
    expect_stale("2026-03-10")
    write_file("trial/outcomes.csv", first_week.outcomes().replace("\nu", "\nid-u"))
    expect_stale("2026-03-10")
    first_week.write()
    expect run_command("check trial") == CommandResult { stdout: first }

    expect_stale("2026-03-17")
    empty.write()
    expect_stale("2026-03-17")
    fresh.write()
    expect run_command("check trial") == CommandResult { stdout: second }
  })
}

type Joined = Int where 1 <= it <= 14
type Measured = Int where 8 <= it <= 21
type Row = absent | zeros(Measured) | amounts(Measured)
data Customer { joined: Joined, row: Row }

fn Customer.measured(self) -> Int {
  match @row {
    :absent => 0
    :zeros(number) | :amounts(number) => number
  }
}

fn Customer.participant(self, group: Group) -> Participant {
  cells: Text? = match @row {
    :absent => none
    :zeros(_) => "0,0,0"
    :amounts(_) => "5,0,0"
  }

  Participant { group, joined: day(@joined), measured_on: day(@measured()), cells }
}

// Checks these users on day 20, and compares that with a plain model of who may count as 0.
fn expect_zeros_only_once_measured(everyone: [Customer]) {
  var sizes = [0, 0], latest = 0, needed = 0, has_only_early_amounts = false
  for index, user in everyone {
    finished = user.joined + 8
    if finished > 20 { continue }
    sizes[index % 2] += 1
    latest = max(latest, user.measured())
    if user.measured() >= finished { continue }
    if user.row is :amounts(_) {
      has_only_early_amounts = true
    } else {
      needed = max(needed, finished)
    }
  }

  plan = with_absent_as_zero(Plan { ..sample_plan(), checkpoints: [day(20)] })
  users = List.filled_by(everyone.size, index => everyone[index].participant(Group.all[index % 2]))
  with_experiment(Experiment { ..round_ups(), plan, users }, () => {
    append_to("outcomes.csv", "stranger,{day(20)},1,1,1\n")
    if min(sizes[0], sizes[1]) < 30 {
      expect run_command("check trial").stdout.contains("Nothing was tested")
    } else if latest < needed {
      expect_stale("{day(needed)}")
    } else if has_only_early_amounts {
      expect run_command("check trial").stderr
        .ends_with("measured after their observation period\n")
    } else {
      expect run_command("check trial").exit_code == 0
    }
  })
}

test "in any export, nobody counts as 0 without a measurement from after they finished" (
  others: [Customer; 4],
  have_rows: Bool,
) with scenarios {
  set_time_limit(120s)
  usual = Customer { joined: 1, row: if have_rows { :amounts(9) } else { :absent } }
  expect_zeros_only_once_measured(List.filled(58, usual) + others[..])
}

test "one counted user's row will do, from the day that the last absent user finishes"
    with scenarios {
  (joined, measured) = (Joined(each(1, 12, 13)), Measured(each(17, 18, 21)))
  witness = Customer { joined, row: each(:zeros(measured), :amounts(measured)) }
  absent = [3, 10, 5].map(number => Customer { joined: Joined(number), row: :absent })
  usual = Customer { joined: 1, row: :amounts(9) }
  expect_zeros_only_once_measured([witness] + absent[..] + List.filled(each(55, 58), usual))
}
