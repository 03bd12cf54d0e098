// No record is lost if another program moves the folder or changes record.json during a run.
import file_details
import io
import sim
import server/scenarios { CommandResult, read_file, run_command, write_file }
import ../main { copy_folder, existing, go_to, with_experiment, with_second_week }
import ../record { Record }
import ../samples { day }
import ./experiments { round_ups, weekly_limits }

// Runs `check current`, and calls `intrude` just before that file operation. Returns none if the
// run has fewer.
fn check_with_intrusion(operation: Int, intrude: concurrent fn()) -> CommandResult? {
  (result, intrusion) =
    sim.pause_at_file_operation(operation, 1m, () => run_command("check current"), _ => intrude())
  intrusion.map(_ => result)
}

fn point_current_at(folder: Path) {
  io.remove("current")
  file_details.make_symlink(folder, "current")
}

// Makes each of a folder's files a link to one that's below it, which needn't exist.
fn link_files(folder: Path) {
  io.make_folders("{folder}/kept")
  for name in ["plan.json", "assignments.csv", "outcomes.csv", "record.json"] {
    if io.exists("{folder}/{name}") { io.rename("{folder}/{name}", "{folder}/kept/{name}") }
    file_details.make_symlink_below(io.Folder.open_to_edit(folder), name, "kept/{name}")
  }
}

fn record_in(folder: Path) -> Text? {
  io.read_text("{folder}/record.json") catch io.Error { reason: :missing, .. } { none }
}

test "a link that's switched during a run costs an ended experiment nothing" with scenarios {
  operation = each(1..=12)
  with_experiment(round_ups(), () => {
    copy_folder("trial", "large")
    expect run_command("check trial").exit_code == 0
    go_to(day(20))
    round_ups(saved: 1, from_user: 200).write()
    expect run_command("check trial").stdout.ends_with("Decision: stop for benefit\n")
    ended = existing("record.json")

    point_current_at("large")
    result = check_with_intrusion(operation, () => point_current_at("trial"))
      else panic("a run has that many")
    expect existing("record.json") == ended
    expect result.stdout.is_empty() == (read_file("large/record.json") is none)
  })
}

// What a run printed, and the records that two experiments had afterward.
data Aftermath { result: CommandResult, mine: Text?, theirs: Text? }

type Move = switch_link | rename_folders

// The other experiment has the same plan and record, so only its outcomes tell them apart.
test "whenever its path moves, a run saves what it read where it read it, or exits with 4"
    with scenarios {
  set_time_limit(120s)
  (move, has_begun, has_links) = (each(Move.all), each(false, true), each(false, true))
  with_second_week(has_begun, () => {
    found = record_in("trial")
    copy_folder("trial", "original")
    weekly_limits(2, corrected: 3).write()
    copy_folder("trial", "other")

    for folder in ["original", "other"] { copy_folder(folder, "{folder}-alone") }
    (first, second) = (run_command("check original-alone"), run_command("check other-alone"))
    expect first != second
    moved = "seqmon: nothing was recorded, since the folder was moved or replaced during the run\n"
    allowed = [
      Aftermath { result: first, mine: record_in("original-alone"), theirs: found },
      Aftermath { result: second, mine: found, theirs: record_in("other-alone") },
      Aftermath {
        result: CommandResult { exit_code: 4, stderr: moved },
        mine: found,
        theirs: found,
      },
    ]

    for operation in 1..1000 {
      (mine, theirs, spare): (Path, Path, Path) = ("mine", "theirs", "spare")
      for folder in [mine, theirs, spare] { io.remove_tree(folder) }
      copy_folder("original", "mine")
      copy_folder("other", "theirs")
      if has_links {
        for folder in [mine, theirs] { link_files(folder) }
      }

      point_current_at(mine)
      result = check_with_intrusion(operation, () => match move {
        :switch_link => point_current_at(theirs)
        :rename_folders => {
          io.rename(mine, spare)
          io.rename(theirs, mine)
        }
      }) else return

      now = if move is :switch_link { (mine, theirs) } else { (spare, mine) }
      expect allowed.has(Aftermath { result, mine: record_in(now.0), theirs: record_in(now.1) })
    }

    panic("a run has fewer file operations than that")
  })
}

// The file operations from the start of a run's last look at the record up to its rename are
// `unguarded`. A first record needs no such look, unless it's saved through a link.
table Race        | has_begun: Bool | is_removed: Bool | has_links: Bool | unguarded: Size {
  first           | false           | false            | false           | 0
  copied          | true            | false            | false           | 3
  removed         | true            | true             | false           | 3
  first_by_link   | false           | false            | true            | 4
  copied_by_link  | true            | false            | true            | 5
  removed_by_link | true            | true             | true            | 4
}

test "a record that's copied in or removed during a run stays that way" with scenarios {
  set_time_limit(120s)
  race = each(Race.all)
  (has_begun, is_removed, has_links) = (race.has_begun, race.is_removed, race.has_links)
  with_second_week(has_begun, () => {
    copy_folder("trial", "original")
    go_to(day(24))
    while run_command("check trial").exit_code == 0 {}
    ended = existing("record.json")

    changed = "seqmon: nothing was recorded, since record.json was changed during the run\n"
    file: Path = if has_links { "mine/kept/record.json" } else { "mine/record.json" }
    var last_refusal = 0, overwritten = List<Int>()
    for operation in 1..1000 {
      io.remove_tree("mine")
      copy_folder("original", "mine")
      if has_links { link_files("mine") }

      point_current_at("mine")
      result = check_with_intrusion(operation, () => {
        if is_removed { io.remove(file) } else { write_file("{file}", ended) }
      }) else break

      if result.exit_code == 4 {
        expect result == CommandResult { exit_code: 4, stderr: changed }
        last_refusal = operation
      }

      // If it was removed before it was read, the experiment begins again.
      is_kept = match record_in("mine") {
        some(text) if is_removed =>
          result.exit_code == 0 and Record.parse(text).checkpoints.size == 1
        some(text) => text == ended
        none => is_removed
      }

      if not is_kept { overwritten.push(operation) }
    }

    expect last_refusal > 0
    expect overwritten == List.filled_by(race.unguarded, index => last_refusal + 1 + index)
  })
}
