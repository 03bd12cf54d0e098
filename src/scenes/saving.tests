// A checkpoint is recorded whole or not at all, and isn't shown until it has been saved.
import file_details
import io
import server/scenarios { check_all_or_nothing, check_concurrent, run_command }
import ../main { copy_folder, expect_refusal, go_to, with_experiment, with_second_week }
import ../samples { day }
import ./experiments { round_ups }

test "two commands at once act as if one ran after the other" with scenarios {
  other = each("check trial", "history trial")
  today = each(10, 20)
  with_experiment(round_ups(), () => {
    go_to(day(today))
    check_concurrent("check trial", other)
  })
}

test "whatever fails, a checkpoint is recorded whole or not at all" with scenarios {
  with_experiment(round_ups(), () => {
    expect run_command("check trial").exit_code == 0
    go_to(day(20))
    check_all_or_nothing("check trial", reads: ["history trial"])
  })
}

test "a result that can't be recorded isn't shown" with scenarios {
  with_experiment(round_ups(), () => {
    scenarios.set_disk_fault(:full)
    result = run_command("check trial")
    expect (result.exit_code, result.stdout) == (4, "")
    expect result.stderr.starts_with("seqmon: the checkpoint may not have been recorded")
  })
}

test "a result that was shown survives a power cut" with scenarios {
  with_second_week(has_begun: each(false, true), () => {
    copy_folder("trial", "mine")
    io.sync_tree("mine")
    io.sync_parent("mine")
    shown = run_command("check mine").stdout
    scenarios.main_host().edit_disk(disk => disk.restart(each(0..10)))
    expect not shown.is_empty() and run_command("history mine").stdout.ends_with(shown)
  })
}

test "a disk that can't sync folders still takes a checkpoint" with scenarios {
  with_experiment(round_ups(), () => {
    scenarios.main_host().edit_disk(disk => { disk.can_sync_folders = false })
    expect run_command("check trial").exit_code == 0
  })
}

test "a record or a folder that's read-only isn't saved to" with scenarios {
  with_second_week(has_begun: true, () => {
    if each(false, true) {
      file_details.chmod("trial", 0o555)
    } else {
      file_details.chmod("trial/record.json", 0o444)
    }

    expect_refusal(
      4,
      "the checkpoint may not have been recorded: trial/record.json: access is denied",
    )
  })
}
