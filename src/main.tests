// These tests run the real main on a simulated machine.
import file_details
import io
import server/scenarios {
  CommandResult, check_all_or_nothing, check_concurrent, read_file, run_command, write_file,
}
import sim
import time
import ./samples { date, day, sample_plan, with_absent_as_zero }
import ./scenes/experiments {
  Experiment, Participant, in_waves, rare_fraud, round_ups, weekly_limits,
}

// Writes `experiment` in the folder "trial", and starts on the day of its first checkpoint.
pub fn with_experiment(experiment: Experiment, scene: fn()) {
  scenarios.run(main, autostart: false, () => {
    experiment.write()
    go_to(experiment.plan.checkpoints[0])
    scene()
  })
}

pub fn go_to(today: time.Date) { scenarios.move_clock(today.start_of_day() - Clock.now()) }

pub fn existing(name: Str) -> Text { read_file("trial/{name}") else panic("the file exists") }

pub fn replace_in(name: Str, original: Str, replacement: Str) {
  write_file("trial/{name}", existing(name).replace(original, replacement))
}

pub fn append_to(name: Str, text: Str) { write_file("trial/{name}", existing(name) + text) }

pub fn copy_folder(from: Str, to: Str) {
  for name in ["plan.json", "assignments.csv", "outcomes.csv", "record.json"] {
    if read_file("{from}/{name}") is some(text) { write_file("{to}/{name}", text) }
  }
}

// Expects `check` to print only this message, and to leave the record as it was.
pub fn expect_refusal(exit_code: Int, message: Str) {
  saved = read_file("trial/record.json")
  expect run_command("check trial") == CommandResult { exit_code, stderr: "seqmon: {message}\n" }
  expect read_file("trial/record.json") == saved
}

test "every command refuses a path that isn't an experiment's folder" with scenarios {
  command = each("boundaries", "check", "history")
  path = each("missing", "missing/trial", "trial/missing", "trial/plan.json", "photos")
  with_experiment(round_ups(), () => {
    write_file("photos/cat.jpg", "")
    result = run_command("{command} {path}")
    expect (result.exit_code, result.stdout) == (2, "")
    expect result.stderr.starts_with("seqmon: {path}/")
  })
}

test "bad input leaves the record as it was" with scenarios {
  (name, original, replacement, message) = each(
    ("plan.json", "600", "400", "plan.json has changed: restore the plan that's in record.json"),
    ("assignments.csv", "u1,", "u0,", "assignments.csv: line 3: user u0 is in both groups"),
    (
      "assignments.csv",
      "u0,control,2020-01-01",
      "",
      "assignments.csv lacks users who were counted at the checkpoint on 2020-01-10",
    ),
    (
      "outcomes.csv",
      "u7,2020-01-09",
      "u7,2020-01-08",
      "outcomes.csv has no row for user u7 measured after their observation period",
    ),
  )
  with_experiment(round_ups(), () => {
    expect run_command("check trial").exit_code == 0
    go_to(day(20))
    replace_in(name, original, replacement)
    expect_refusal(2, message)
  })
}

test "two commands at once act as if one ran after the other" with scenarios {
  other = each("check trial", "history trial")
  today = each(10, 20)
  with_experiment(round_ups(), () => {
    go_to(day(today))
    check_concurrent("check trial", other)
  })
}

test "whatever fails, a checkpoint is recorded whole or not at all" with scenarios {
  with_experiment(round_ups(), () => {
    expect run_command("check trial").exit_code == 0
    go_to(day(20))
    check_all_or_nothing("check trial", reads: ["history trial"])
  })
}

test "a result that can't be recorded isn't shown" with scenarios {
  with_experiment(round_ups(), () => {
    scenarios.set_disk_fault(:full)
    result = run_command("check trial")
    expect (result.exit_code, result.stdout) == (4, "")
    expect result.stderr.starts_with("seqmon: the checkpoint may not have been recorded")
  })
}

// Runs `check current`, and calls `intrude` just before that file operation. Returns none if the
// run has fewer.
fn check_with_intrusion(operation: Int, intrude: concurrent fn()) -> CommandResult? {
  (result, intrusion) =
    sim.pause_at_file_operation(operation, 1m, () => run_command("check current"), _ => intrude())
  intrusion.map(_ => result)
}

fn point_current_at(folder: Path) {
  io.remove("current")
  file_details.make_symlink(folder, "current")
}

test "a link that's switched during a run costs an ended experiment nothing" with scenarios {
  operation = each(1..=12)
  with_experiment(round_ups(), () => {
    copy_folder("trial", "large")
    expect run_command("check trial").exit_code == 0
    go_to(day(20))
    round_ups(saved: 1, from_user: 200).write()
    expect run_command("check trial").stdout.ends_with("Decision: stop for benefit\n")
    ended = existing("record.json")

    point_current_at("large")
    result = check_with_intrusion(operation, () => point_current_at("trial"))
      else panic("a run has that many")
    expect existing("record.json") == ended
    expect result.stdout.is_empty() == (read_file("large/record.json") is none)
  })
}

// Gives "trial" the second checkpoint's exports, and a first checkpoint if it `has_begun`.
fn prepare_weekly_trial(has_begun: Bool) {
  weekly_limits(2).write()
  go_to(day(17))
  if has_begun { expect run_command("check trial").exit_code == 0 }
}

// Makes each of a folder's files a link to one that's below it, which needn't exist.
fn link_files(folder: Path) {
  io.make_folders("{folder}/kept")
  for name in ["plan.json", "assignments.csv", "outcomes.csv", "record.json"] {
    if io.exists("{folder}/{name}") { io.rename("{folder}/{name}", "{folder}/kept/{name}") }
    file_details.make_symlink_below(io.Folder.open_to_edit(folder), name, "kept/{name}")
  }
}

fn record_in(folder: Path) -> Text? {
  io.read_text("{folder}/record.json") catch io.Error { reason: :missing, .. } { none }
}

// What a run printed, and the records that two experiments had afterward.
data Aftermath { result: CommandResult, mine: Text?, theirs: Text? }

type Move = switch_link | rename_folders

// The other experiment has the same plan and record, so only its outcomes tell them apart.
test "whenever its path moves, a run saves what it read where it read it, or exits with 4"
    with scenarios {
  set_time_limit(120s)
  (move, has_begun, has_links) = (each(Move.all), each(false, true), each(false, true))
  with_experiment(round_ups(), () => {
    prepare_weekly_trial(has_begun)
    found = record_in("trial")
    copy_folder("trial", "original")
    weekly_limits(2, corrected: 3).write()
    copy_folder("trial", "other")

    for folder in ["original", "other"] { copy_folder(folder, "{folder}-alone") }
    (first, second) = (run_command("check original-alone"), run_command("check other-alone"))
    expect first != second
    moved = "seqmon: nothing was recorded, since the folder was moved or replaced during the run\n"
    allowed = [
      Aftermath { result: first, mine: record_in("original-alone"), theirs: found },
      Aftermath { result: second, mine: found, theirs: record_in("other-alone") },
      Aftermath {
        result: CommandResult { exit_code: 4, stderr: moved },
        mine: found,
        theirs: found,
      },
    ]

    for operation in 1..1000 {
      (mine, theirs, spare): (Path, Path, Path) = ("mine", "theirs", "spare")
      for folder in [mine, theirs, spare] { io.remove_tree(folder) }
      copy_folder("original", "mine")
      copy_folder("other", "theirs")
      if has_links {
        for folder in [mine, theirs] { link_files(folder) }
      }

      point_current_at(mine)
      result = check_with_intrusion(operation, () => match move {
        :switch_link => point_current_at(theirs)
        :rename_folders => {
          io.rename(mine, spare)
          io.rename(theirs, mine)
        }
      }) else return

      now = if move is :switch_link { (mine, theirs) } else { (spare, mine) }
      expect allowed.has(Aftermath { result, mine: record_in(now.0), theirs: record_in(now.1) })
    }

    panic("a run has fewer file operations than that")
  })
}

test "a result that was shown survives a power cut" with scenarios {
  with_experiment(round_ups(), () => {
    prepare_weekly_trial(has_begun: each(false, true))
    copy_folder("trial", "mine")
    io.sync_tree("mine")
    io.sync_parent("mine")
    shown = run_command("check mine").stdout
    scenarios.main_host().edit_disk(disk => disk.restart(each(0..10)))
    expect not shown.is_empty() and run_command("history mine").stdout.ends_with(shown)
  })
}

test "a disk that can't sync folders still takes a checkpoint" with scenarios {
  with_experiment(round_ups(), () => {
    scenarios.main_host().edit_disk(disk => { disk.can_sync_folders = false })
    expect run_command("check trial").exit_code == 0
  })
}

test "a record or a folder that's read-only isn't saved to" with scenarios {
  with_experiment(round_ups(), () => {
    prepare_weekly_trial(has_begun: true)
    if each(false, true) {
      file_details.chmod("trial", 0o555)
    } else {
      file_details.chmod("trial/record.json", 0o444)
    }

    expect_refusal(
      4,
      "the checkpoint may not have been recorded: trial/record.json: access is denied",
    )
  })
}

// The file operations from the start of a run's last look at the record up to its rename are
// `unguarded`. A first record needs no such look, unless it's saved through a link.
table Race        | has_begun: Bool | is_removed: Bool | has_links: Bool | unguarded: Size {
  first           | false           | false            | false           | 0
  copied          | true            | false            | false           | 3
  removed         | true            | true             | false           | 3
  first_by_link   | false           | false            | true            | 4
  copied_by_link  | true            | false            | true            | 5
  removed_by_link | true            | true             | true            | 4
}

test "a record that's copied in or removed during a run stays that way" with scenarios {
  set_time_limit(120s)
  race = each(Race.all)
  (has_begun, is_removed, has_links) = (race.has_begun, race.is_removed, race.has_links)
  with_experiment(round_ups(), () => {
    prepare_weekly_trial(has_begun)
    copy_folder("trial", "original")
    go_to(day(24))
    while run_command("check trial").exit_code == 0 {}
    ended = existing("record.json")

    changed = "seqmon: nothing was recorded, since record.json was changed during the run\n"
    file: Path = if has_links { "mine/kept/record.json" } else { "mine/record.json" }
    var last_refusal = 0, overwritten = List<Int>()
    for operation in 1..1000 {
      io.remove_tree("mine")
      copy_folder("original", "mine")
      if has_links { link_files("mine") }

      point_current_at("mine")
      result = check_with_intrusion(operation, () => {
        if is_removed { io.remove(file) } else { write_file("{file}", ended) }
      }) else break

      if result.exit_code == 4 {
        expect result == CommandResult { exit_code: 4, stderr: changed }
        last_refusal = operation
      }

      // If it was removed before it was read, the experiment begins again.
      is_kept = match record_in("mine") {
        some(text) if is_removed =>
          result.exit_code == 0 and Record.parse(text).checkpoints.size == 1
        some(text) => text == ended
        none => is_removed
      }

      if not is_kept { overwritten.push(operation) }
    }

    expect last_refusal > 0
    expect overwritten == List.filled_by(race.unguarded, index => last_refusal + 1 + index)
  })
}
