// seqmon COMMAND FOLDER
//
// Monitors the experiment whose files are in FOLDER. This module has the steps of a run, and
// failure.stet has the words for each way that they can fail. Only this module reads the clock.
import cli
import io
import time
import ./cohort { Attendance, Cohort, Roster }
import ./exports
import ./failure { Problem }
import ./fingerprint { Fingerprint }
import ./folder { Folder, HeldFolder, Readable, read_text }
import ./monitor
import ./plan { Plan }
import ./record { Record }
import ./report
import ./split

// A save adds one checkpoint to the record that was loaded, and changes nothing else in it.
claim before save_record(_, _, now) {
  last load_record returned loaded
    and if loaded is some(was) { now.follows(was.history) } else { now.checkpoints.size == 1 }
}

// The save is given what was loaded, to tell whether the file has changed since.
claim before save_record(_, found, _) {
  last load_record returned loaded and identical(found, loaded)
}

// A run saves once, so it can't replace its own checkpoint either.
claim before save_record(_, _, _) { save_record never called }

// The record's plan is the one in plan.json, so a changed plan gets no checkpoint.
claim before save_record(_, _, now) {
  last read_plan returned planned and (identical(now.plan, planned) or now.plan == planned)
}

// The new checkpoint counts the users who were read and had finished the plan's period by its date.
claim before save_record(_, _, now) {
  last read_assignments returned roster
    and now.checkpoints.last() is some(done)
    and done.users.is_count_of(roster, now.plan.observation_days, done.date)
    and split.is_plausible(roster.count_finished(0, done.date), now.plan.treatment_share)
}

// No checkpoint is used up on an export that has nobody in it.
claim before save_record(_, _, _) {
  last read_assignments returned roster and roster.users.size > 0
}

// It has a fingerprint, which names every one of those users if there are up to 1,000.
claim before save_record(_, _, now) {
  last read_assignments returned roster
    and now.checkpoints.last() is some(done)
    and done.fingerprint is some(counted)
    and if done.users.total() <= 1000 {
      every user, known in roster.users {
        if known.ends_before(now.plan.observation_days, done.date) {
          counted.sample.get(user) == known.group
        }
      }
    }
}

// It builds on the users of the one before.
claim before save_record(_, _, _) {
  last read_assignments returned roster
    and last load_record returned loaded
    and if loaded is some(was) { monitor.keeps_counted_users(was.history, roster) }
}

// It builds on their outcomes too, and keeps digests of its own for the next one to compare.
claim before save_record(_, _, now) {
  last Fingerprint.of(counted) returned _
    and now.checkpoints.last() is some(done)
    and done.fingerprint is some(saved)
    and saved.has_outcomes_of(counted)
    and last load_record returned loaded
    and if loaded is some(was) { monitor.keeps_counted_outcomes(was.history, counted) }
}

// No result is shown until it has been saved.
claim before report.latest(shown) {
  last save_record(_, _, saved) returned _ and identical(saved, shown)
}

claim before report.all(shown) {
  last load_record returned loaded and loaded is some(was) and identical(was.history, shown)
}

claim never uses files except [files.read, io.Folder.open_to_edit, io.Folder.lock, save_record]

// Monitors an experiment at its planned checkpoints. FOLDER has its plan.json, assignments.csv and
// outcomes.csv, and decisions are kept there in record.json.
type Command =
  | boundaries(folder: cli.File)  // preview the plan's stopping boundaries
  | check(folder: cli.File)       // evaluate the next checkpoint and record a decision
  | history(folder: cli.File)     // show the recorded checkpoints

Command is cli.Cli

fn main() -> u8 {
  command = cli.read<Command>("seqmon") catch e { return cli.report(e) }
  failure.exit_code_of(() => run(command))
}

fn run(command: Command) {
  output = match command {
    :boundaries(folder) => report.preview(read_plan(Folder { path: folder.path() }))
    :check(folder) => report.latest(record_checkpoint(folder.path()))
    :history(folder) => report.all(existing_record(Folder { path: folder.path() }))
  }

  io.with_stdout(add => add(output)) catch e { fail Problem.lost_output(e) }
}

// No result is shown until it has been saved, so nobody gets a look that isn't on the record.
fn record_checkpoint(path: Path) -> Record {
  folder = Folder { path }.hold()
  plan = read_plan(folder)
  found = load_record(folder)
  var history = found?.history else Record.new(plan)
  if history.plan != plan { fail Problem.changed_plan }

  today = time.date(Clock.now())
  monitor.evaluate(
    edit history,
    today,
    () => read_assignments(folder),
    (edit counted) => read_outcomes(folder, plan, today, edit counted),
  )

  save_record(folder, found, history)
  history
}

fn existing_record(folder: Folder) -> Record {
  if load_record(folder) is some(found) { return found.history }

  _ = read_plan(folder)  // A folder with no plan isn't an experiment, and may have been mistyped.
  fail Problem.no_history
}

fn read_plan(folder: any Readable) -> Plan {
  text = read_text(folder, :plan)
  Plan.parse(text) catch e { fail Problem.invalid(:plan, "{e}") }
}

fn read_assignments(folder: HeldFolder) -> Roster {
  text = read_text(folder, :assignments)
  roster = exports.read_assignments(text) catch e { fail Problem.invalid(:assignments, "{e}") }
  if roster.users.is_empty() { fail Problem.no_users }
  roster
}

fn read_outcomes(
  folder: HeldFolder,
  plan: Plan,
  today: time.Date,
  edit counted: Cohort,
) -> Attendance {
  text = read_text(folder, :outcomes)
  exports.read_outcomes(text, plan, today, edit counted) catch e {
    fail Problem.invalid(:outcomes, "{e}")
  }
}

// The bytes are kept so that the save can tell whether the file has changed since it was read.
// Encoding `history` again wouldn't do, since the file may have been laid out differently.
data Saved { bytes: List<u8>, history: Record }

// Returns none before the first checkpoint.
fn load_record(folder: any Readable) -> Saved? {
  bytes = folder.read(:record) catch io.Error { reason: :missing, .. } { return none }
  history = Record.parse(bytes) catch e { fail Problem.damaged_record(e) }
  Saved { bytes, history }
}

fn save_record(folder: HeldFolder, found: Saved?, history: Record) {
  folder.replace_record(found?.bytes, history.to_json()) catch io.Error(e) {
    fail Problem.unsaved(e)
  }
}
