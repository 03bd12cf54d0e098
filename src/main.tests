// These tests run the real main on a simulated machine.
import file_details
import io
import random
import server/scenarios {
  CommandResult, check_all_or_nothing, check_concurrent, read_file, run_command, write_file,
}
import sim
import time
import ./cohort { Group }
import ./decision { Analysis, Decision }
import ./plan { Measure }
import ./samples { date, day, sample_plan, with_absent_as_zero }
import ./scenes/corrections { expect_too_many_changes }
import ./scenes/experiments {
  Experiment, Participant, in_waves, rare_fraud, round_ups, weekly_limits,
}
import ./scenes/worked

// Writes `experiment` in the folder "trial", and starts on the day of its first checkpoint.
pub fn with_experiment(experiment: Experiment, scene: fn()) {
  scenarios.run(main, autostart: false, () => {
    experiment.write()
    go_to(experiment.plan.checkpoints[0])
    scene()
  })
}

pub fn go_to(today: time.Date) { scenarios.move_clock(today.start_of_day() - Clock.now()) }

pub fn existing(name: Str) -> Text { read_file("trial/{name}") else panic("the file exists") }

pub fn replace_in(name: Str, original: Str, replacement: Str) {
  write_file("trial/{name}", existing(name).replace(original, replacement))
}

pub fn append_to(name: Str, text: Str) { write_file("trial/{name}", existing(name) + text) }

pub fn copy_folder(from: Str, to: Str) {
  for name in ["plan.json", "assignments.csv", "outcomes.csv", "record.json"] {
    if read_file("{from}/{name}") is some(text) { write_file("{to}/{name}", text) }
  }
}

// Expects `check` to print only this message, and to leave the record as it was.
pub fn expect_refusal(exit_code: Int, message: Str) {
  saved = read_file("trial/record.json")
  expect run_command("check trial") == CommandResult { exit_code, stderr: "seqmon: {message}\n" }
  expect read_file("trial/record.json") == saved
}

test "every command refuses a path that isn't an experiment's folder" with scenarios {
  command = each("boundaries", "check", "history")
  path = each("missing", "missing/trial", "trial/missing", "trial/plan.json", "photos")
  with_experiment(round_ups(), () => {
    write_file("photos/cat.jpg", "")
    result = run_command("{command} {path}")
    expect (result.exit_code, result.stdout) == (2, "")
    expect result.stderr.starts_with("seqmon: {path}/")
  })
}

test "bad input leaves the record as it was" with scenarios {
  (name, original, replacement, message) = each(
    ("plan.json", "600", "400", "plan.json has changed: restore the plan that's in record.json"),
    ("assignments.csv", "u1,", "u0,", "assignments.csv: line 3: user u0 is in both groups"),
    (
      "assignments.csv",
      "u0,control,2020-01-01",
      "",
      "assignments.csv lacks users who were counted at the checkpoint on 2020-01-10",
    ),
    (
      "outcomes.csv",
      "u7,2020-01-09",
      "u7,2020-01-08",
      "outcomes.csv has no row for user u7 measured after their observation period",
    ),
  )
  with_experiment(round_ups(), () => {
    expect run_command("check trial").exit_code == 0
    go_to(day(20))
    replace_in(name, original, replacement)
    expect_refusal(2, message)
  })
}

test "two commands at once act as if one ran after the other" with scenarios {
  other = each("check trial", "history trial")
  today = each(10, 20)
  with_experiment(round_ups(), () => {
    go_to(day(today))
    check_concurrent("check trial", other)
  })
}

test "whatever fails, a checkpoint is recorded whole or not at all" with scenarios {
  with_experiment(round_ups(), () => {
    expect run_command("check trial").exit_code == 0
    go_to(day(20))
    check_all_or_nothing("check trial", reads: ["history trial"])
  })
}

test "a result that can't be recorded isn't shown" with scenarios {
  with_experiment(round_ups(), () => {
    scenarios.set_disk_fault(:full)
    result = run_command("check trial")
    expect (result.exit_code, result.stdout) == (4, "")
    expect result.stderr.starts_with("seqmon: the checkpoint may not have been recorded")
  })
}

// The plan counts absent users as 0, and the first `count` users all have this row, or none.
fn with_first_rows(count: Size, cells: Str?, measured_on: time.Date = day(9)) -> Experiment {
  var experiment = round_ups().with_plan(with_absent_as_zero(sample_plan()))
  for edit user in experiment.users[..count] { user = Participant { ..user, measured_on, cells } }
  experiment
}

test "with absent_as_zero, losing or gaining a row is a change, unless it's of zeros"
    with scenarios {
  (cells, is_change) =
    each(("0,0,0", false), ("-0,0.0,0", false), ("1,0,0", true), ("0,,0", true), ("0,0,1", true))
  (was, now): (Str?, Str?) = each((some(cells), none), (none, some(cells)))
  with_experiment(with_first_rows(11, was), () => {
    expect run_command("check trial").exit_code == 0

    go_to(day(20))
    with_first_rows(11, now).write()
    if is_change {
      expect_too_many_changes(11, 200)
      with_first_rows(11, was).write()
    }

    expect run_command("check trial").stdout.starts_with("round-ups: checkpoint 2 of 3")
  })
}

test "with absent_as_zero, a user who only has an early row isn't taken for 0" with scenarios {
  cells = each("5,0,0", "0,5,0", "0,0,1", "0,,0", ",,", "n/a,0,0")
  with_experiment(with_first_rows(1, cells, day(8)), () => {
    expect_refusal(2, "outcomes.csv has no row for user u0 measured after their observation period")

    append_to("outcomes.csv", "u0,{day(9)},0,0,0")
    expect run_command("check trial").exit_code == 0
  })
}

test "with absent_as_zero, an early row of zeros is the same as no row" with scenarios {
  with_experiment(with_first_rows(20, none), () => {
    copy_folder("trial", "other")
    with_first_rows(20, "0,0.0,-0", day(8)).write()
    expect run_command("check trial") == CommandResult { stdout: run_command("check other").stdout }
  })
}

test "check and history say how many users had no row, even if none did" with scenarios {
  (missing, counts) = each((0, "0 in control, 0 in treatment"), (5, "3 in control, 2 in treatment"))
  with_experiment(with_first_rows(missing, none), () => {
    result = run_command("check trial")
    expect result.stdout.lines()[1..3]
      == ["Users: 100 in control, 100 in treatment", "Counted as 0, with no row: {counts}"]
    expect run_command("history trial") == result
  })
}

type Percent = Int where 0 <= it <= 100

// Runs the same users through "trial", which has every row and the field off, and "sparse". About
// `idle` percent of them have only zeros, and each export leaves out `dropped` percent of those.
fn expect_same_without_zeros(seed: u8, idle: Percent, dropped: Percent) {
  plan = Plan {
    ..sample_plan(),
    checkpoints: [day(10), day(20)],
    guardrails: [
      Measure { name: "calls", better: :lower, before: "saved_before", margin: 2.0 },
      Measure { name: "fraud", better: :lower, yes_no: true, margin: 0.3 },
    ],
  }

  var rng = random.new(seed)
  everyone: List<Text?> = List.filled_by(160, number => {
    before = ["", "0", "3", "7"][rng.below(4)]
    cells = "{rng.below(3) * (1 + number % 2)},{before},{rng.below(3)},{rng.below(2)}"
    if rng.below(100) < idle { "0,0,0,0" } else { cells }
  })

  users = in_waves(everyone, 80, day(1), days_apart: 10)
  full = Experiment { plan, columns: "saved,saved_before,calls,fraud", users }.measured_on(day(20))
  with_experiment(full, () => {
    go_to(day(20))
    for weeks in 1..=2 {
      var sparse = full.with_plan(with_absent_as_zero(plan))
        .keeping_rows((_, cells) => cells != "0,0,0,0" or rng.below(100) >= dropped)
      sparse.write("sparse")
      exit_code = run_command("check trial").exit_code

      // With no counted user's row left, it's refused until one is put back.
      if exit_code == 0 and sparse.users[..weeks * 80].all(user => user.cells is none) {
        expect run_command("check sparse") == CommandResult {
          exit_code: 2,
          stderr: "seqmon: {stale_message("{day(weeks * 10 - 1)}")}\n",
        }

        sparse.users[0] = full.users[0]
        sparse.write("sparse")
      }

      expect run_command("check sparse").exit_code == exit_code
    }

    expect recorded_results("sparse") == recorded_results("trial")
  })
}

fn recorded_results(folder: Str) -> List<(Analysis?, Decision, Fingerprint?)> {
  saved = read_file("{folder}/record.json") else panic("a checkpoint was recorded")
  Record.parse(saved).checkpoints.map(done => (done.analysis, done.decision, done.fingerprint))
}

test "leaving out rows of zeros changes no figure, even if only one row is left" with scenarios {
  expect_same_without_zeros(1, idle: each(0, 40, 100), dropped: each(50, 100))
}

test "any export gives the same results without its rows of zeros" (
  seed: u8,
  idle: Percent,
  dropped: Percent,
) with scenarios {
  set_time_limit(120s)
  expect_same_without_zeros(seed, idle, dropped)
}

const first_of_transactions = """
  round-ups: checkpoint 1 of 2, 2026-03-10
  Users: 100 in control, 100 in treatment
  Counted as 0, with no row: 31 in control, 24 in treatment
  Boundaries: benefit if saved has z >= 2.963, harm if any z <= -2.420
  False alarm rate spent: 1.70% of 5.00%

  measure    control  treatment  difference  std error  variance cut       z
  saved      21.3135    26.2065      4.8931     2.1339        58.75%   2.293
  complaint   0.0400     0.0700      0.0300     0.0323         0.00%  -0.617

  Intervals for the difference, allowing for repeated looks:
  saved: -1.4289 to 11.2151
  complaint: -0.1101 to 0.1737, not shown to be within its margin of 0.1

  Decision: continue
  Next checkpoint: 2026-03-17

  """

// The export has only the first week's users, and leaves out their rows of zeros.
fn first_week_of_transactions() -> Experiment {
  worked.summed_from_transactions()
    .keeping_rows((number, cells) => number < 200 and cells != "0,0,0")
}

test "an export that's summed from transactions runs to a win" with scenarios {
  second = """
    round-ups: checkpoint 2 of 2, 2026-03-17
    Users: 200 in control, 200 in treatment
    Counted as 0, with no row: 41 in control, 33 in treatment
    Boundaries: benefit if saved has z >= 1.969, harm if any z <= -2.481
    False alarm rate spent: 5.00% of 5.00%

    measure    control  treatment  difference  std error  variance cut       z
    saved      22.3924    26.3976      4.0051     1.4196        64.43%   2.821
    complaint   0.0450     0.0750      0.0300     0.0238         0.00%  -1.053

    Intervals for the difference, allowing for repeated looks:
    saved: 1.2105 to 6.7998
    complaint: -0.0287 to 0.0900, within its margin of 0.1

    Decision: stop for benefit

    """
  with_experiment(first_week_of_transactions(), () => {
    expect run_command("check trial") == CommandResult { stdout: first_of_transactions }

    // 19 of those who had no row now have a row of zeros.
    go_to(date("2026-03-17"))
    worked.summed_from_transactions().measured_on(date("2026-03-17")).write()
    expect run_command("check trial") == CommandResult { stdout: second }
    expect run_command("history trial") == CommandResult {
      stdout: first_of_transactions.replace("Next checkpoint: 2026-03-17", "") + second,
    }
  })
}

test "writing its zeros out changes only the count of users with no row" with scenarios {
  var experiment = first_week_of_transactions()
  for edit user in experiment.users[..200] {
    if user.cells is none { user.cells = "0,0,0" }
  }

  with_experiment(experiment, () => {
    expect run_command("check trial") == CommandResult {
      stdout: first_of_transactions.replace("31 in control, 24 in", "0 in control, 0 in"),
    }
  })
}

test "with absent_as_zero set to false, a user with no row is reported" with scenarios {
  with_experiment(first_week_of_transactions(), () => {
    replace_in("plan.json", `"absent_as_zero":true`, `"absent_as_zero":false`)
    expect_refusal(2, "outcomes.csv has no row for user u1 measured after their observation period")
  })
}

test "with absent_as_zero, a blank outcome is still refused" with scenarios {
  with_experiment(first_week_of_transactions(), () => {
    replace_in("outcomes.csv", "u0,2026-03-10,20,", "u0,2026-03-10,,")
    expect_refusal(2, "outcomes.csv: line 2: saved must be a number from -1e100 to 1e100")
  })
}

test "a checkpoint that tests nothing doesn't say who had no row" with scenarios {
  experiment = first_week_of_transactions()
  with_experiment(Experiment { ..experiment, users: experiment.users[..40] }, () => {
    expect run_command("check trial") == CommandResult {
      stdout: """
        round-ups: checkpoint 1 of 2, 2026-03-10
        Users: 20 in control, 20 in treatment
        Nothing was tested, since each group needs 30 users.
        Decision: continue
        Next checkpoint: 2026-03-17

        """,
    }
  })
}

fn stale_message(needed: Str) -> Text {
  "outcomes.csv may be out of date: users with no row count as 0 only if some counted user has a"
    + " row whose measured_on is {needed} or later"
}

fn expect_stale(needed: Str) { expect_refusal(2, stale_message(needed)) }

test "an empty, mismatched or stale export is refused, and the fresh one finds the harm"
    with scenarios {
  first = """
    round-ups: checkpoint 1 of 3, 2026-03-10
    Users: 100 in control, 100 in treatment
    Counted as 0, with no row: 24 in control, 22 in treatment
    Boundaries: benefit if saved has z >= 3.710, harm if any z <= -2.533
    False alarm rate spent: 1.14% of 5.00%

    measure     control  treatment  difference  std error  variance cut       z
    saved       21.2800    40.8500     19.5700     3.3175         0.00%   5.899
    complained   0.0500     0.1400      0.0900     0.0416         0.00%  -1.949

    Intervals for the difference, allowing for repeated looks:
    saved: 7.2612 to 31.8788
    complained: -0.1127 to 0.2952, not shown to be within its margin of 0.15

    Benefit is held back by: complained
    Decision: continue
    Next checkpoint: 2026-03-17

    """
  second = """
    round-ups: checkpoint 2 of 3, 2026-03-17
    Users: 200 in control, 200 in treatment
    Counted as 0, with no row: 48 in control, 44 in treatment
    Boundaries: benefit if saved has z >= 2.511, harm if any z <= -2.564
    False alarm rate spent: 2.51% of 5.00%

    measure     control  treatment  difference  std error  variance cut       z
    saved       21.5950    41.1300     19.5350     2.3561         0.00%   8.291
    complained   0.0500     0.1400      0.0900     0.0294         0.00%  -2.940  harm

    Intervals for the difference, allowing for repeated looks:
    saved: 13.6178 to 25.4522
    complained: 0.0034 to 0.1789, not shown to be within its margin of 0.15

    Decision: stop for harm

    """
  fresh = worked.growing_complaints()
  (empty, first_week) =
    (fresh.keeping_rows((_, _) => false), fresh.keeping_rows((number, _) => number < 200))
  with_experiment(empty, () => {
    go_to(date("2026-03-17"))
    expect_stale("2026-03-10")
    write_file("trial/outcomes.csv", first_week.outcomes().replace("\nu", "\nid-u"))
    expect_stale("2026-03-10")
    first_week.write()
    expect run_command("check trial") == CommandResult { stdout: first }

    expect_stale("2026-03-17")
    empty.write()
    expect_stale("2026-03-17")
    fresh.write()
    expect run_command("check trial") == CommandResult { stdout: second }
  })
}

type Joined = Int where 1 <= it <= 14
type Measured = Int where 8 <= it <= 21
type Row = absent | zeros(Measured) | amounts(Measured)
data Customer { joined: Joined, row: Row }

fn Customer.measured(self) -> Int {
  match @row {
    :absent => 0
    :zeros(number) | :amounts(number) => number
  }
}

fn Customer.participant(self, group: Group) -> Participant {
  cells: Text? = match @row {
    :absent => none
    :zeros(_) => "0,0,0"
    :amounts(_) => "5,0,0"
  }

  Participant { group, joined: day(@joined), measured_on: day(@measured()), cells }
}

// Checks these users on day 20, and compares that with a plain model of who may count as 0.
fn expect_zeros_only_once_measured(everyone: [Customer]) {
  var sizes = [0, 0], latest = 0, needed = 0, has_only_early_amounts = false
  for index, user in everyone {
    finished = user.joined + 8
    if finished > 20 { continue }
    sizes[index % 2] += 1
    latest = max(latest, user.measured())
    if user.measured() >= finished { continue }
    if user.row is :amounts(_) {
      has_only_early_amounts = true
    } else {
      needed = max(needed, finished)
    }
  }

  plan = with_absent_as_zero(Plan { ..sample_plan(), checkpoints: [day(20)] })
  users = List.filled_by(everyone.size, index => everyone[index].participant(Group.all[index % 2]))
  with_experiment(Experiment { ..round_ups(), plan, users }, () => {
    append_to("outcomes.csv", "stranger,{day(20)},1,1,1\n")
    if min(sizes[0], sizes[1]) < 30 {
      expect run_command("check trial").stdout.contains("Nothing was tested")
    } else if latest < needed {
      expect_stale("{day(needed)}")
    } else if has_only_early_amounts {
      expect run_command("check trial").stderr
        .ends_with("measured after their observation period\n")
    } else {
      expect run_command("check trial").exit_code == 0
    }
  })
}

test "in any export, nobody counts as 0 without a measurement from after they finished" (
  others: [Customer; 4],
  have_rows: Bool,
) with scenarios {
  set_time_limit(120s)
  usual = Customer { joined: 1, row: if have_rows { :amounts(9) } else { :absent } }
  expect_zeros_only_once_measured(List.filled(58, usual) + others[..])
}

test "one counted user's row will do, from the day that the last absent user finishes"
    with scenarios {
  (joined, measured) = (Joined(each(1, 12, 13)), Measured(each(17, 18, 21)))
  witness = Customer { joined, row: each(:zeros(measured), :amounts(measured)) }
  absent = [3, 10, 5].map(number => Customer { joined: Joined(number), row: :absent })
  usual = Customer { joined: 1, row: :amounts(9) }
  expect_zeros_only_once_measured([witness] + absent[..] + List.filled(each(55, 58), usual))
}

// Runs `check current`, and calls `intrude` just before that file operation. Returns none if the
// run has fewer.
fn check_with_intrusion(operation: Int, intrude: concurrent fn()) -> CommandResult? {
  (result, intrusion) =
    sim.pause_at_file_operation(operation, 1m, () => run_command("check current"), _ => intrude())
  intrusion.map(_ => result)
}

fn point_current_at(folder: Path) {
  io.remove("current")
  file_details.make_symlink(folder, "current")
}

test "a link that's switched during a run costs an ended experiment nothing" with scenarios {
  operation = each(1..=12)
  with_experiment(round_ups(), () => {
    copy_folder("trial", "large")
    expect run_command("check trial").exit_code == 0
    go_to(day(20))
    round_ups(saved: 1, from_user: 200).write()
    expect run_command("check trial").stdout.ends_with("Decision: stop for benefit\n")
    ended = existing("record.json")

    point_current_at("large")
    result = check_with_intrusion(operation, () => point_current_at("trial"))
      else panic("a run has that many")
    expect existing("record.json") == ended
    expect result.stdout.is_empty() == (read_file("large/record.json") is none)
  })
}

// Gives "trial" the second checkpoint's exports, and a first checkpoint if it `has_begun`.
fn prepare_weekly_trial(has_begun: Bool) {
  weekly_limits(2).write()
  go_to(day(17))
  if has_begun { expect run_command("check trial").exit_code == 0 }
}

// Makes each of a folder's files a link to one that's below it, which needn't exist.
fn link_files(folder: Path) {
  io.make_folders("{folder}/kept")
  for name in ["plan.json", "assignments.csv", "outcomes.csv", "record.json"] {
    if io.exists("{folder}/{name}") { io.rename("{folder}/{name}", "{folder}/kept/{name}") }
    file_details.make_symlink_below(io.Folder.open_to_edit(folder), name, "kept/{name}")
  }
}

fn record_in(folder: Path) -> Text? {
  io.read_text("{folder}/record.json") catch io.Error { reason: :missing, .. } { none }
}

// What a run printed, and the records that two experiments had afterward.
data Aftermath { result: CommandResult, mine: Text?, theirs: Text? }

type Move = switch_link | rename_folders

// The other experiment has the same plan and record, so only its outcomes tell them apart.
test "whenever its path moves, a run saves what it read where it read it, or exits with 4"
    with scenarios {
  set_time_limit(120s)
  (move, has_begun, has_links) = (each(Move.all), each(false, true), each(false, true))
  with_experiment(round_ups(), () => {
    prepare_weekly_trial(has_begun)
    found = record_in("trial")
    copy_folder("trial", "original")
    weekly_limits(2, corrected: 3).write()
    copy_folder("trial", "other")

    for folder in ["original", "other"] { copy_folder(folder, "{folder}-alone") }
    (first, second) = (run_command("check original-alone"), run_command("check other-alone"))
    expect first != second
    moved = "seqmon: nothing was recorded, since the folder was moved or replaced during the run\n"
    allowed = [
      Aftermath { result: first, mine: record_in("original-alone"), theirs: found },
      Aftermath { result: second, mine: found, theirs: record_in("other-alone") },
      Aftermath {
        result: CommandResult { exit_code: 4, stderr: moved },
        mine: found,
        theirs: found,
      },
    ]

    for operation in 1..1000 {
      (mine, theirs, spare): (Path, Path, Path) = ("mine", "theirs", "spare")
      for folder in [mine, theirs, spare] { io.remove_tree(folder) }
      copy_folder("original", "mine")
      copy_folder("other", "theirs")
      if has_links {
        for folder in [mine, theirs] { link_files(folder) }
      }

      point_current_at(mine)
      result = check_with_intrusion(operation, () => match move {
        :switch_link => point_current_at(theirs)
        :rename_folders => {
          io.rename(mine, spare)
          io.rename(theirs, mine)
        }
      }) else return

      now = if move is :switch_link { (mine, theirs) } else { (spare, mine) }
      expect allowed.has(Aftermath { result, mine: record_in(now.0), theirs: record_in(now.1) })
    }

    panic("a run has fewer file operations than that")
  })
}

test "a result that was shown survives a power cut" with scenarios {
  with_experiment(round_ups(), () => {
    prepare_weekly_trial(has_begun: each(false, true))
    copy_folder("trial", "mine")
    io.sync_tree("mine")
    io.sync_parent("mine")
    shown = run_command("check mine").stdout
    scenarios.main_host().edit_disk(disk => disk.restart(each(0..10)))
    expect not shown.is_empty() and run_command("history mine").stdout.ends_with(shown)
  })
}

test "a disk that can't sync folders still takes a checkpoint" with scenarios {
  with_experiment(round_ups(), () => {
    scenarios.main_host().edit_disk(disk => { disk.can_sync_folders = false })
    expect run_command("check trial").exit_code == 0
  })
}

test "a record or a folder that's read-only isn't saved to" with scenarios {
  with_experiment(round_ups(), () => {
    prepare_weekly_trial(has_begun: true)
    if each(false, true) {
      file_details.chmod("trial", 0o555)
    } else {
      file_details.chmod("trial/record.json", 0o444)
    }

    expect_refusal(
      4,
      "the checkpoint may not have been recorded: trial/record.json: access is denied",
    )
  })
}

// The file operations from the start of a run's last look at the record up to its rename are
// `unguarded`. A first record needs no such look, unless it's saved through a link.
table Race        | has_begun: Bool | is_removed: Bool | has_links: Bool | unguarded: Size {
  first           | false           | false            | false           | 0
  copied          | true            | false            | false           | 3
  removed         | true            | true             | false           | 3
  first_by_link   | false           | false            | true            | 4
  copied_by_link  | true            | false            | true            | 5
  removed_by_link | true            | true             | true            | 4
}

test "a record that's copied in or removed during a run stays that way" with scenarios {
  set_time_limit(120s)
  race = each(Race.all)
  (has_begun, is_removed, has_links) = (race.has_begun, race.is_removed, race.has_links)
  with_experiment(round_ups(), () => {
    prepare_weekly_trial(has_begun)
    copy_folder("trial", "original")
    go_to(day(24))
    while run_command("check trial").exit_code == 0 {}
    ended = existing("record.json")

    changed = "seqmon: nothing was recorded, since record.json was changed during the run\n"
    file: Path = if has_links { "mine/kept/record.json" } else { "mine/record.json" }
    var last_refusal = 0, overwritten = List<Int>()
    for operation in 1..1000 {
      io.remove_tree("mine")
      copy_folder("original", "mine")
      if has_links { link_files("mine") }

      point_current_at("mine")
      result = check_with_intrusion(operation, () => {
        if is_removed { io.remove(file) } else { write_file("{file}", ended) }
      }) else break

      if result.exit_code == 4 {
        expect result == CommandResult { exit_code: 4, stderr: changed }
        last_refusal = operation
      }

      // If it was removed before it was read, the experiment begins again.
      is_kept = match record_in("mine") {
        some(text) if is_removed =>
          result.exit_code == 0 and Record.parse(text).checkpoints.size == 1
        some(text) => text == ended
        none => is_removed
      }

      if not is_kept { overwritten.push(operation) }
    }

    expect last_refusal > 0
    expect overwritten == List.filled_by(race.unguarded, index => last_refusal + 1 + index)
  })
}
