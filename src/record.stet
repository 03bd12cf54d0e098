// The checkpoints that an experiment has been through, with the plan that they followed.
import json { Json }
import time
import ./cohort { Counts }
import ./decision { Analysis, Decision }
import ./fingerprint { Fingerprint }
import ./plan { Plan }
import ./split

// `analysis` is none if there were too few users to analyze, and `fingerprint` if the checkpoint
// was recorded before those were kept. `absent` counts the users who had no row, if the plan takes
// them as 0 and there's an analysis.
pub data Checkpoint {
  date: time.Date,
  recorded_on: time.Date,
  users: Counts,
  absent: Counts? = none,
  analysis: Analysis?,
  decision: Decision,
  fingerprint: Fingerprint? = none,
}

fn Checkpoint.is_finite(self) -> Bool {
  found = @analysis else return true
  [found.boundaries.benefit, found.boundaries.harm, found.false_alarm_spent].all(
    figure => figure.is_finite()
  )
    and found.primary.effect.is_finite()
    and found.guardrails.all(finding => finding.effect.is_finite())
}

fn Checkpoint.accounts_for_absent(self, plan: Plan) -> Bool {
  is_expected = plan.absent_as_zero() and @analysis is not none
  if @absent is some(absent) { is_expected and @users.covers(absent) } else { not is_expected }
}

pub type Record { pub readonly plan: Plan, pub readonly checkpoints: List<Checkpoint> }
  // There are no more checkpoints than were planned.
  claim @checkpoints.size <= @plan.checkpoints.size

  // They're the planned ones, in order, and none was recorded early.
  claim every index in 0..@checkpoints.size {
    @checkpoints[index].date == @plan.checkpoints[index]
      and @checkpoints[index].date <= @checkpoints[index].recorded_on
  }

  // Only a decision to continue is followed by another, and neither group ever shrinks.
  claim every index in 1..@checkpoints.size {
    @checkpoints[index - 1].decision is :keep_going
      and @checkpoints[index].users.covers(@checkpoints[index - 1].users)
  }

  // Each one has a plausible split, and the decision that its own figures call for.
  claim every index in 0..@checkpoints.size { is_justified(@checkpoints[index], @plan, index + 1) }

  // Every figure is a finite number. NaN crosses no boundary, so it would pass for "no harm".
  claim every done in @checkpoints { done.is_finite() }

  // Exactly those that should say how many of their users had no row do so.
  claim every done in @checkpoints { done.accounts_for_absent(@plan) }

Record is Json { is_saved = true }

// This checks a decision and doesn't make one, so it shares no code with `decide`. It's also run on
// each record that's read. `number` counts from 1.
pub fn is_justified(done: Checkpoint, plan: Plan, number: Int) -> Bool {
  has_enough = done.users.control >= 30 and done.users.treatment >= 30
  has_more = number < plan.checkpoints.size and done.users.total() < plan.planned_users
  is_gain = done.analysis is some(found)
    and found.primary.effect.z >= found.boundaries.benefit
    and keeps_margins(found, plan)
  is_harm = done.analysis is some(found)
    and (found.primary.effect.z <= found.boundaries.harm
      or found.guardrails.any(finding => finding.effect.z <= found.boundaries.harm))
  is_complete = match done.analysis {
    some(found) => has_enough and has_every_measure(found, plan)
    none => not has_enough
  }

  is_complete and split.is_plausible(done.users, plan.treatment_share) and match done.decision {
    :stop_for_harm => is_harm
    :stop_for_benefit => is_gain and not is_harm
    :keep_going => not is_gain and not is_harm and has_more
    :inconclusive => not is_gain and not is_harm and not has_more
  }
}

fn keeps_margins(analysis: Analysis, plan: Plan) -> Bool {
  every index, measure in plan.guardrails {
    match measure.margin {
      some(margin) => analysis.guardrails.get(index)?.interval is some(plausible)
        and if measure.better is :higher {
          plausible.low >= -margin
        } else {
          plausible.high <= margin
        }
      none => true
    }
  }
}

pub fn has_every_measure(analysis: Analysis, plan: Plan) -> Bool {
  analysis.primary.measure == plan.primary.name
    and analysis.guardrails.size == plan.guardrails.size
    and every index in 0..plan.guardrails.size {
      analysis.guardrails[index].measure == plan.guardrails[index].name
    }
}

pub type Refusal = ended | not_due(time.Date)

pub fn Record.new(plan: Plan) -> Record { Record { plan, checkpoints: [] } }

pub fn Record.parse(source: [u8]) -> Record { json.decode_saved<Record>(source) }

pub fn Record.to_json(self) -> Text { json.pretty(json.encode(self)) + "\n" }

// Returns none once the experiment has ended.
pub fn Record.next_date(self) -> time.Date? {
  if @checkpoints.last() is some(last) and last.decision is not :keep_going { return none }
  @plan.checkpoints.get(@checkpoints.size)
}

// Returns the date of the next checkpoint, if it may be evaluated today.
pub fn Record.due_date(self, today: time.Date) -> time.Date {
  date = @next_date() else fail Refusal.ended
  if today < date { fail Refusal.not_due(date) }
  date
}

pub fn Record.add(edit self, take checkpoint: Checkpoint) {
  proved require @next_date() == checkpoint.date and checkpoint.date <= checkpoint.recorded_on
  proved require is_justified(checkpoint, @plan, @checkpoints.size + 1)
  proved require checkpoint.accounts_for_absent(@plan)
  require checkpoint.is_finite()
  require if @checkpoints.last() is some(last) { checkpoint.users.covers(last.users) }

  @checkpoints.push(checkpoint)
}

// Says that this is `earlier` with one more checkpoint, and nothing else changed.
pub spec fn Record.follows(self, earlier: Record) -> Bool {
  identical(@plan, earlier.plan)
    and @checkpoints.size == earlier.checkpoints.size + 1
    and identical(@checkpoints[..earlier.checkpoints.size], earlier.checkpoints[..])
}
