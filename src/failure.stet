// The ways that a run can fail, each with its exit code and its words.
import io
import json
import system
import ./cohort { MissingOutcome, StaleOutcomes }
import ./folder { File, Intrusion }
import ./monitor { ChangedOutcomes, ChangedUsers, ImplausibleSplit, LostUsers }
import ./record { Refusal }
import ./report

// What the steps in main.stet find wrong. The other modules have failures of their own.
pub type Problem =
  | invalid(File, Text)  // The text is what the file's reader said.
  | no_users
  | damaged_record(json.Error)
  | changed_plan
  | no_history
  | unsaved(io.Error)
  | lost_output(io.Error)

table Exit     | code: u8 {
  refused      | 1
  bad_input    | 2
  blocked      | 3
  write_failed | 4
}

// Calls `run` and returns the exit code, after telling the user why if it failed.
pub fn exit_code_of(
  run: fn() fails Problem | Refusal | io.Error | Intrusion  // The rest are faults in the exports.
    | ImplausibleSplit | LostUsers | ChangedUsers  // These are in the assignments.
      | ChangedOutcomes | MissingOutcome | StaleOutcomes,  // These are in the outcomes.
) -> u8 {
  run() catch e {
    return match e {
      Problem(:no_history) => say(:refused, "no checkpoint has been recorded in that folder")
      Refusal(:ended) => say(:refused, "the experiment has ended, and allows no more checkpoints")
      Refusal(:not_due(date)) => say(:refused, "the next checkpoint isn't due until {date}")

      // A write that fails becomes a Problem, so this is from opening the folder or reading a file.
      io.Error(unreadable) => say(:bad_input, "{unreadable.unquoted()}")
      Problem(:invalid(file, reason)) => say(:bad_input, "{file.file_name}: {reason}")
      Problem(:changed_plan) =>
        say(:bad_input, "plan.json has changed: restore the plan that's in record.json")
      Problem(:damaged_record(error)) => say(
        :bad_input,
        "record.json is damaged: {describe_damage(error)}. Please restore it from a copy, and do"
          + " not delete it, since starting again would give extra looks",
      )
      Problem(:no_users) => say(:bad_input, "assignments.csv has no users")
      LostUsers(lost) => say(
        :bad_input,
        "assignments.csv lacks users who were counted at the checkpoint on {lost.date}",
      )
      ChangedUsers(changed) => say(
        :bad_input,
        "assignments.csv has replaced or regrouped users who were counted at the checkpoint on"
          + " {changed.date}",
      )
      ChangedOutcomes(found) => say(
        :bad_input,
        "outcomes.csv: {found.changed} of {found.sampled} sampled users' values have changed since"
          + " checkpoint {found.number}, on {found.date}, and at most"
          + " {monitor.max_changed_percent}% may",
      )
      MissingOutcome(missing) => say(
        :bad_input,
        "outcomes.csv has no row for user {missing.user} measured after their observation period",
      )
      StaleOutcomes(stale) => say(
        :bad_input,
        "outcomes.csv may be out of date: users with no row count as 0 only if some counted user"
          + " has a row whose measured_on is {stale.needed} or later",
      )

      ImplausibleSplit(found) => say(
        :blocked,
        "no verdict: the split of {found.population.name} users is implausible for a treatment"
          + " share of {report.percent(found.treatment_share, found.treatment_share)}:"
          + " {report.group_sizes(found.users)}",
      )

      Intrusion(:moved) => say(
        :write_failed,
        "nothing was recorded, since the folder was moved or replaced during the run",
      )
      Intrusion(:changed) =>
        say(:write_failed, "nothing was recorded, since record.json was changed during the run")
      Problem(:unsaved(error)) =>
        say(:write_failed, "the checkpoint may not have been recorded: {error.unquoted()}")
      Problem(:lost_output(error)) => say(:write_failed, "the output is incomplete: {error}")
    }
  }

  0
}

fn say(exit: Exit, message: Str) -> u8 {
  io.report(exit.code, "seqmon: {system.unquoted_line(message)}")
}

// Says why a record can't be read. For a rule with no message, the reader only names fields.
// Record's claims can't be given messages, since stet then fails to compare it with its saved
// layouts.
fn describe_damage(error: json.Error) -> Text {
  if "{error.reason}".starts_with("breaks a rule") {
    "it has a decision, a figure or a date that can't be right"
  } else {
    "{error}"
  }
}
