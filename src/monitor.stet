// Evaluates an experiment's next checkpoint.
import time
import ./cohort { Attendance, Cohort, Counts, Roster }
import ./decision { Analysis, Finding, decide }
import ./design { Design, is_final }
import ./effect
import ./fingerprint { Fingerprint }
import ./interval
import ./record { Checkpoint, Record, has_every_measure }
import ./split

// With fewer, a z score is too far from normal for the boundaries to apply.
pub const min_group_size = 30

// The share of the last checkpoint's sample whose outcomes may have been corrected since.
pub const max_changed_percent = 5

pub fn can_test(control: Int, treatment: Int) -> Bool { min(control, treatment) >= min_group_size }

// Everyone who was assigned before the checkpoint, or just those who have finished.
pub type Population = assigned | finished

pub data ImplausibleSplit { population: Population, users: Counts, treatment_share: F64 }

// The assignments now give the checkpoint on `date` fewer users than it counted.
pub data LostUsers { date: time.Date }

// They give it enough, but some of those it counted have been replaced or have changed groups.
pub data ChangedUsers { date: time.Date }

// Too many of the users in the sample of checkpoint `number` have other outcomes than it counted.
pub data ChangedOutcomes { number: Int, date: time.Date, changed: Int, sampled: Int }

// Adds the next checkpoint to `history`. Its cutoff is its planned date and not `today`, so waiting
// for a luckier day gains nothing. Each export is read only once it's needed.
pub fn evaluate<E>(
  edit history: Record,
  today: time.Date,
  read_assignments: fn() -> Roster fails E,
  read_outcomes: fn(edit Cohort) -> Attendance fails E,
) {
  claim if fails { identical(history, old history) } else { history.follows(old history) }

  // Nobody is counted as 0 unless the plan says so.
  claim if not (old history).plan.absent_as_zero() { Cohort.fill_absent never called }

  // Nor, at a checkpoint that tests anything, unless something was measured after they finished.
  claim before Cohort.fill_absent(filled, seen) {
    filled.is_fresh(seen) or filled.counts().control < 30 or filled.counts().treatment < 30
  }

  plan = history.plan
  date = history.due_date(today)
  var counted = select_users(history, read_assignments(), date)
  users = counted.counts()
  has_enough = can_test(users.control, users.treatment)
  attendance = read_outcomes(edit counted)

  // Any zeros go in before outcomes are compared, so a row that has been lost is a change.
  absent = counted.settle_absent(plan, attendance, is_tested: has_enough)
  check_outcomes_kept(history, counted)

  analysis: Analysis? = if has_enough { analyze(history, counted) } else { none }
  decision =
    decide(analysis, plan.guardrails, is_final(plan, history.checkpoints.size + 1, users.total()))
  fingerprint = Fingerprint.of(counted)

  // allow(slow-guard): It runs once, and stops a figure that isn't finite from being saved.
  history.add(Checkpoint {
    date,
    recorded_on: today,
    users,
    absent,
    analysis,
    decision,
    fingerprint,
  })
}

// Returns the users who count on `date`, if the assignments are fit for a verdict.
fn select_users(history: Record, roster: Roster, date: time.Date) -> Cohort {
  claim if succeeds {
    identical(result, roster.cohort(history.plan.observation_days, date))
  }

  claim succeeds == is_fit_for_verdict(history, roster, date)

  plan = history.plan
  check_nobody_lost(history, roster)
  counted = roster.cohort(plan.observation_days, date)
  check_split(:finished, counted.counts(), plan.treatment_share)
  check_split(:assigned, roster.count_finished(0, date), plan.treatment_share)
  counted
}

spec fn is_fit_for_verdict(history: Record, roster: Roster, date: time.Date) -> Bool {
  plan = history.plan
  keeps_counted_users(history, roster)
    and split.is_plausible(roster.count_finished(plan.observation_days, date), plan.treatment_share)
    and split.is_plausible(roster.count_finished(0, date), plan.treatment_share)
}

// At the last checkpoint's date, the roster gives each group at least as many users as were
// counted, and matches their fingerprint.
pub spec fn keeps_counted_users(history: Record, roster: Roster) -> Bool {
  last = history.checkpoints.last() else return true
  days = history.plan.observation_days
  users = roster.count_finished(days, last.date)
  users.covers(last.users)
    and if last.fingerprint is some(counted) {
      counted.is_sample_in(roster, days, last.date)
        and if users == last.users { counted.is_digest_of(roster, days, last.date) }
    }
}

// The boundaries assume that each checkpoint includes the users of the one before.
fn check_nobody_lost(history: Record, roster: Roster) {
  last = history.checkpoints.last() else return
  days = history.plan.observation_days
  users = roster.count_finished(days, last.date)
  if not users.covers(last.users) { fail LostUsers { date: last.date } }

  counted = last.fingerprint else return
  has_late_users = users != last.users
  is_intact = counted.is_sample_in(roster, days, last.date)
    and (has_late_users or counted.is_digest_of(roster, days, last.date))
  if not is_intact { fail ChangedUsers { date: last.date } }
}

// If the last checkpoint tested anything, at most one in 20 of its sample has changed since.
pub spec fn keeps_counted_outcomes(history: Record, counted: Cohort) -> Bool {
  last = history.checkpoints.last() else return true
  if last.analysis is not none and last.fingerprint is some(earlier) {
    earlier.count_changed(counted) * 20 <= earlier.sample.size
  }
}

// The boundaries also assume that those users' outcomes stay the same.
fn check_outcomes_kept(history: Record, counted: Cohort) {
  claim succeeds == keeps_counted_outcomes(history, counted)

  last = history.checkpoints.last() else return
  if last.analysis is none { return }

  earlier = last.fingerprint else return
  (changed, sampled) = (earlier.count_changed(counted), earlier.sample.size)
  if changed * 100 > sampled * max_changed_percent {
    fail ChangedOutcomes { number: history.checkpoints.size, date: last.date, changed, sampled }
  }
}

fn check_split(population: Population, users: Counts, treatment_share: F64) {
  if split.is_plausible(users, treatment_share) { return }
  fail ImplausibleSplit { population, users, treatment_share }
}

fn analyze(history: Record, counted: Cohort) -> Analysis {
  claim if succeeds { has_every_measure(result, history.plan) }

  // Each measure is estimated from its own readings, in its own direction, by its own kind of test.
  claim if succeeds {
    identical(
      result.primary.effect,
      effect.estimate(counted.sample(0), history.plan.primary.better, history.plan.primary.yes_no),
    )
      and every index, guardrail in history.plan.guardrails {
        identical(
          result.guardrails[index].effect,
          effect.estimate(counted.sample(index + 1), guardrail.better, guardrail.yes_no),
        )
      }
  }

  // Its interval comes from those readings and that estimate, at this checkpoint's benefit
  // boundary.
  claim if succeeds {
    result.has_intervals
      and identical(
        result.primary.interval,
        interval.of(
          history.plan.primary,
          counted.sample(0),
          result.primary.effect,
          result.boundaries.benefit,
          history.plan.false_alarm_rate,
        ),
      )
      and every index, guardrail in history.plan.guardrails {
        identical(
          result.guardrails[index].interval,
          interval.of(
            guardrail,
            counted.sample(index + 1),
            result.guardrails[index].effect,
            result.boundaries.benefit,
            history.plan.false_alarm_rate,
          ),
        )
      }
  }

  plan = history.plan
  users = counted.members.size

  // Earlier looks are charged for the boundaries that were recorded, which aren't worked out again.
  var looks = Design.new()
  for earlier in history.checkpoints {
    if earlier.analysis is some(analysis) {
      looks.spend(earlier.users.total(), analysis.boundaries)
    }
  }

  boundaries = looks.next(plan, history.checkpoints.size + 1, users)
  looks.spend(users, boundaries)

  var findings = List<Finding>()
  for index, measure in plan.measures() {
    sample = counted.sample(index)
    found = effect.estimate(sample, measure.better, measure.yes_no)
    plausible = interval.of(measure, sample, found, boundaries.benefit, plan.false_alarm_rate)
    findings.push(Finding { measure: measure.name, effect: found, interval: plausible })
  }

  primary = findings.remove(0)
  Analysis {
    boundaries,
    false_alarm_spent: looks.spent(plan),
    primary,
    guardrails: findings,
    has_intervals: true,
  }
}
