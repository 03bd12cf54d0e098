// seqmon COMMAND FOLDER
//
// Monitors the experiment whose files are in FOLDER. Only this module reads the clock.
import cli
import io
import system
import time
import ./cohort { Attendance, Cohort, MissingOutcome, Roster, StaleOutcomes }
import ./exports
import ./fingerprint { Fingerprint }
import ./folder { File, Folder, HeldFolder, Intrusion, Readable, read_text }
import ./monitor { ChangedOutcomes, ChangedUsers, ImplausibleSplit, LostUsers }
import ./plan { Plan }
import ./record { Record, Refusal }
import ./report
import ./split

// A save adds one checkpoint to the record that was loaded, and changes nothing else in it.
claim before save_record(_, _, now) {
  last load_record returned loaded
    and if loaded is some(was) { now.follows(was.history) } else { now.checkpoints.size == 1 }
}

// The save is given what was loaded, to tell whether the file has changed since.
claim before save_record(_, found, _) {
  last load_record returned loaded and identical(found, loaded)
}

// A run saves once, so it can't replace its own checkpoint either.
claim before save_record(_, _, _) { save_record never called }

// The record's plan is the one in plan.json, so a changed plan gets no checkpoint.
claim before save_record(_, _, now) {
  last read_plan returned planned and (identical(now.plan, planned) or now.plan == planned)
}

// The new checkpoint counts the users who were read and had finished the plan's period by its date.
claim before save_record(_, _, now) {
  last read_assignments returned roster
    and now.checkpoints.last() is some(done)
    and done.users.is_count_of(roster, now.plan.observation_days, done.date)
    and split.is_plausible(roster.count_finished(0, done.date), now.plan.treatment_share)
}

// No checkpoint is used up on an export that has nobody in it.
claim before save_record(_, _, _) {
  last read_assignments returned roster and roster.users.size > 0
}

// It has a fingerprint, which names every one of those users if there are up to 1,000.
claim before save_record(_, _, now) {
  last read_assignments returned roster
    and now.checkpoints.last() is some(done)
    and done.fingerprint is some(counted)
    and if done.users.total() <= 1000 {
      every user, known in roster.users {
        if known.ends_before(now.plan.observation_days, done.date) {
          counted.sample.get(user) == known.group
        }
      }
    }
}

// It builds on the users of the one before.
claim before save_record(_, _, _) {
  last read_assignments returned roster
    and last load_record returned loaded
    and if loaded is some(was) { monitor.keeps_counted_users(was.history, roster) }
}

// It builds on their outcomes too, and keeps digests of its own for the next one to compare.
claim before save_record(_, _, now) {
  last Fingerprint.of(counted) returned _
    and now.checkpoints.last() is some(done)
    and done.fingerprint is some(saved)
    and saved.has_outcomes_of(counted)
    and last load_record returned loaded
    and if loaded is some(was) { monitor.keeps_counted_outcomes(was.history, counted) }
}

// No result is shown until it has been saved.
claim before report.latest(shown) {
  last save_record(_, _, saved) returned _ and identical(saved, shown)
}

claim before report.all(shown) {
  last load_record returned loaded and loaded is some(was) and identical(was.history, shown)
}

claim never uses files except [files.read, io.Folder.open_to_edit, io.Folder.lock, save_record]

// Monitors an experiment at its planned checkpoints. FOLDER has its plan.json, assignments.csv and
// outcomes.csv, and decisions are kept there in record.json.
type Command =
  | boundaries(folder: cli.File)  // preview the plan's stopping boundaries
  | check(folder: cli.File)       // evaluate the next checkpoint and record a decision
  | history(folder: cli.File)     // show the recorded checkpoints

Command is cli.Cli

// The ways that a run can fail. Each one holds the message for the user.
type Failure = refused(Text) | bad_input(Text) | blocked(Text) | write_failed(Text)

table exit_code(failure: Failure) -> u8 {
  :refused(_)      => 1
  :bad_input(_)    => 2
  :blocked(_)      => 3
  :write_failed(_) => 4
}

fn text_of(folder: any Readable, file: File) -> Text {
  read_text(folder, file) catch io.Error(e) { fail Failure.bad_input("{e.unquoted()}") }
}

fn read_plan(folder: any Readable) -> Plan {
  text = text_of(folder, :plan)
  Plan.parse(text) catch e { fail Failure.bad_input("plan.json: {e}") }
}

fn read_assignments(folder: HeldFolder) -> Roster {
  text = text_of(folder, :assignments)
  roster = exports.read_assignments(text) catch e { fail Failure.bad_input("assignments.csv: {e}") }
  if roster.users.is_empty() { fail Failure.bad_input("assignments.csv has no users") }
  roster
}

fn read_outcomes(
  folder: HeldFolder,
  plan: Plan,
  today: time.Date,
  edit counted: Cohort,
) -> Attendance {
  text = text_of(folder, :outcomes)
  exports.read_outcomes(text, plan, today, edit counted) catch e {
    fail Failure.bad_input("outcomes.csv: {e}")
  }
}

data Saved { bytes: List<u8>, history: Record }

// Returns none before the first checkpoint.
fn load_record(folder: any Readable) -> Saved? {
  bytes = folder.read(:record) catch io.Error(e) {
    if e.reason is :missing { return none }
    fail Failure.bad_input("{e.unquoted()}")
  }

  history = Record.parse(bytes) catch e {
    fail Failure.bad_input(
      "record.json is damaged: {record.describe_damage(e)}. Please restore it from a copy, and do"
        + " not delete it, since starting again would give extra looks"
    )
  }

  Saved { bytes, history }
}

fn existing_record(folder: Folder) -> Record {
  if load_record(folder) is some(found) { return found.history }

  _ = read_plan(folder)  // A folder with no plan isn't an experiment, and may have been mistyped.
  fail Failure.refused("no checkpoint has been recorded in that folder")
}

fn save_record(folder: HeldFolder, found: Saved?, history: Record) {
  folder.replace_record(found?.bytes, history.to_json()) catch io.Error(e) {
    fail Failure.write_failed("the checkpoint may not have been recorded: {e.unquoted()}")
  }
}

// No result is shown until it has been saved, so nobody gets a look that isn't on the record.
fn record_checkpoint(path: Path) -> Record {
  folder = Folder { path }.hold() catch e { fail Failure.bad_input("{e.unquoted()}") }
  plan = read_plan(folder)
  found = load_record(folder)
  var history = found?.history else Record.new(plan)
  if history.plan != plan {
    fail Failure.bad_input("plan.json has changed: restore the plan that's in record.json")
  }

  evaluate(folder, plan, edit history)
  save_record(folder, found, history)
  history
}

fn evaluate(folder: HeldFolder, plan: Plan, edit history: Record) {
  today = time.date(Clock.now())
  monitor.evaluate(
    edit history,
    today,
    () => read_assignments(folder),
    (edit counted) => read_outcomes(folder, plan, today, edit counted),
  ) catch e {
    fail match e {
      Failure(failure) => failure
      Intrusion(intrusion) => fail intrusion
      Refusal(:ended) => Failure.refused("the experiment has ended, and allows no more checkpoints")
      Refusal(:not_due(date)) => Failure.refused("the next checkpoint isn't due until {date}")
      ImplausibleSplit(found) => Failure.blocked(
        "no verdict: the split of {found.population.name} users is implausible for a treatment"
          + " share of {report.percent(plan.treatment_share, plan.treatment_share)}:"
          + " {report.group_sizes(found.users)}"
      )
      LostUsers(lost) => Failure.bad_input(
        "assignments.csv lacks users who were counted at the checkpoint on {lost.date}"
      )
      ChangedUsers(changed) => Failure.bad_input(
        "assignments.csv has replaced or regrouped users who were counted at the checkpoint on"
          + " {changed.date}"
      )
      ChangedOutcomes(found) => Failure.bad_input(
        "outcomes.csv: {found.changed} of {found.sampled} sampled users' values have changed since"
          + " checkpoint {found.number}, on {found.date}, and at most"
          + " {monitor.max_changed_percent}% may"
      )
      MissingOutcome(missing) => Failure.bad_input(
        "outcomes.csv has no row for user {missing.user} measured after their observation period"
      )
      StaleOutcomes(stale) => Failure.bad_input(
        "outcomes.csv may be out of date: users with no row count as 0 only if some counted user"
          + " has a row whose measured_on is {stale.needed} or later"
      )
    }
  }
}

fn run(command: Command) {
  output = match command {
    :boundaries(folder) => report.preview(read_plan(Folder { path: folder.path() }))
    :check(folder) => report.latest(record_checkpoint(folder.path()))
    :history(folder) => report.all(existing_record(Folder { path: folder.path() }))
  } catch Intrusion(intrusion) {
    reason = match intrusion {
      :moved => "the folder was moved or replaced"
      :changed => "record.json was changed"
    }

    fail Failure.write_failed("nothing was recorded, since {reason} during the run")
  }

  io.with_stdout(add => add(output)) catch e {
    fail Failure.write_failed("the output is incomplete: {e}")
  }
}

fn main() -> u8 {
  command = cli.read<Command>("seqmon") catch e { return cli.report(e) }
  run(command) catch failure {
    message = match failure {
      :refused(text) | :bad_input(text) | :blocked(text) | :write_failed(text) => text
    }

    return io.report(exit_code(failure), "seqmon: {system.unquoted_line(message)}")
  }

  0
}
