// The checkpoints that an experiment has been through, with the plan that they followed.
import json { Json }
import time
import ./cohort { Counts }
import ./decision { Analysis, Decision }
import ./plan { Plan }

// `analysis` is none if there were too few users to analyze.
pub data Checkpoint {
  date: time.Date,
  recorded_on: time.Date,
  users: Counts,
  analysis: Analysis?,
  decision: Decision,
}

pub type Record { pub readonly plan: Plan, pub readonly checkpoints: List<Checkpoint> }
  // There are no more checkpoints than were planned.
  claim @checkpoints.size <= @plan.checkpoints.size

  // They're the planned ones, in order, and none was recorded early.
  claim every index in 0..@checkpoints.size {
    @checkpoints[index].date == @plan.checkpoints[index]
      and @checkpoints[index].date <= @checkpoints[index].recorded_on
  }

  // Only a decision to continue is followed by another, and neither group ever shrinks.
  claim every index in 1..@checkpoints.size {
    @checkpoints[index - 1].decision is :keep_going
      and @checkpoints[index].users.covers(@checkpoints[index - 1].users)
  }

Record is Json { is_saved = true }

pub type Refusal = ended | not_due(time.Date)

pub fn Record.new(plan: Plan) -> Record { Record { plan, checkpoints: [] } }

pub fn Record.parse(source: [u8]) -> Record { json.decode_saved<Record>(source) }

pub fn Record.to_json(self) -> Text { json.pretty(json.encode(self)) + "\n" }

// Returns none once the experiment has ended.
pub fn Record.next_date(self) -> time.Date? {
  if @checkpoints.last() is some(last) and last.decision is not :keep_going { return none }
  @plan.checkpoints.get(@checkpoints.size)
}

// Returns the date of the next checkpoint, if it may be evaluated today.
pub fn Record.due_date(self, today: time.Date) -> time.Date {
  date = @next_date() else fail Refusal.ended
  if today < date { fail Refusal.not_due(date) }
  date
}

pub fn Record.add(edit self, take checkpoint: Checkpoint) {
  proved require @next_date() == checkpoint.date and checkpoint.date <= checkpoint.recorded_on
  require if @checkpoints.last() is some(last) { checkpoint.users.covers(last.users) }

  @checkpoints.push(checkpoint)
}

// Says that this is `earlier` with one more checkpoint, and nothing else changed.
pub spec fn Record.follows(self, earlier: Record) -> Bool {
  identical(@plan, earlier.plan)
    and @checkpoints.size == earlier.checkpoints.size + 1
    and identical(@checkpoints[..earlier.checkpoints.size], earlier.checkpoints[..])
}
