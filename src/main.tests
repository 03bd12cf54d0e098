// A scene runs the real main on a simulated machine. This file has what the scenes share, and the
// two rules that cover every input. The others are in scenes/, with a file for each subject.
import sim
import time
import server/scenarios { CommandResult, read_file, run_command, write_file }
import ./samples { day }
import ./scenes/experiments { Experiment, round_ups, weekly_limits }

// Writes `experiment` in the folder "trial", and starts on the day of its first checkpoint.
pub fn with_experiment(experiment: Experiment, scene: fn()) {
  scenarios.run(main, autostart: false, () => {
    experiment.write()
    go_to(experiment.plan.checkpoints[0])
    scene()
  })
}

// Starts with two checkpoints due, of which the first has been recorded if the trial `has_begun`.
pub fn with_second_week(has_begun: Bool, scene: fn()) {
  with_experiment(weekly_limits(2), () => {
    go_to(day(17))
    if has_begun { expect run_command("check trial").exit_code == 0 }
    scene()
  })
}

pub fn go_to(today: time.Date) { scenarios.move_clock(today.start_of_day() - Clock.now()) }

pub fn existing(name: Str) -> Text { read_file("trial/{name}") else panic("the file exists") }

pub fn replace_in(name: Str, original: Str, replacement: Str) {
  write_file("trial/{name}", existing(name).replace(original, replacement))
}

pub fn append_to(name: Str, text: Str) { write_file("trial/{name}", existing(name) + text) }

pub fn copy_folder(from: Str, to: Str) {
  for name in ["plan.json", "assignments.csv", "outcomes.csv", "record.json"] {
    if read_file("{from}/{name}") is some(text) { write_file("{to}/{name}", text) }
  }
}

// Expects `check` to print only this message, and to leave the record as it was.
pub fn expect_refusal(exit_code: Int, message: Str) {
  saved = read_file("trial/record.json")
  expect run_command("check trial") == CommandResult { exit_code, stderr: "seqmon: {message}\n" }
  expect read_file("trial/record.json") == saved
}

test "every command refuses a path that isn't an experiment's folder" with scenarios {
  command = each("boundaries", "check", "history")
  path = each("missing", "missing/trial", "trial/missing", "trial/plan.json", "photos")
  with_experiment(round_ups(), () => {
    write_file("photos/cat.jpg", "")
    result = run_command("{command} {path}")
    expect (result.exit_code, result.stdout) == (2, "")
    expect result.stderr.starts_with("seqmon: {path}/")
  })
}

test "bad input leaves the record as it was" with scenarios {
  (name, original, replacement, message) = each(
    ("plan.json", "600", "400", "plan.json has changed: restore the plan that's in record.json"),
    ("assignments.csv", "u1,", "u0,", "assignments.csv: line 3: user u0 is in both groups"),
    (
      "assignments.csv",
      "u0,control,2020-01-01",
      "",
      "assignments.csv lacks users who were counted at the checkpoint on 2020-01-10",
    ),
    (
      "outcomes.csv",
      "u7,2020-01-09",
      "u7,2020-01-08",
      "outcomes.csv has no row for user u7 measured after their observation period",
    ),
  )
  with_experiment(round_ups(), () => {
    expect run_command("check trial").exit_code == 0
    go_to(day(20))
    replace_in(name, original, replacement)
    expect_refusal(2, message)
  })
}
