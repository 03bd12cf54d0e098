// Values that several modules' tests share.
import format
import time
import ./cohort { Assignment, Attendance, Group, Observation, Reading, Roster }
import ./decision { Analysis, Finding }
import ./design { Boundaries }
import ./effect { Effect }
import ./interval { Interval }
import ./monitor
import ./plan { Measure, Options, Plan }
import ./record { Checkpoint, Record }

// Day 1 is 2020-01-01.
pub fn day(number: Int) -> time.Date {
  time.Date { year: 2020, month: 1, day: 1 }.plus_days(number - 1) else panic("the day is near")
}

pub fn date(text: Str) -> time.Date { time.Date.parse(text) else panic("it's a date") }

pub fn sample_plan() -> Plan {
  Plan {
    name: "round-ups",
    checkpoints: [day(10), day(20), day(30)],
    planned_users: 600,
    observation_days: 7,
    primary: Measure { name: "saved", better: :higher, before: "saved_before" },
    guardrails: [Measure { name: "calls", better: :lower }],
  }
}

pub fn with_absent_as_zero(plan: Plan) -> Plan {
  Plan { ..plan, options: format.Flat(Options { absent_as_zero: true }) }
}

// Each row has a user's id, their group and the day that they joined.
pub fn roster_of(rows: [(Text, Group, Int)]) -> Roster {
  var roster = Roster.new()
  for (user, group, joined) in rows { roster.assign(user, Assignment { group, date: day(joined) }) }
  roster
}

// `readings` has one item for each of the plan's measures.
pub data User { id: Text, group: Group, joined: Int, readings: List<Reading> }

// Evaluates the next checkpoint on day 99, from exports that have these users, and returns it.
pub fn look_at(edit history: Record, users: [User]) -> Checkpoint {
  plan = history.plan
  monitor.evaluate(
    edit history,
    day(99),
    () => roster_of(users.map(user => (user.id, user.group, user.joined))),
    (edit counted) => {
      for user in users {
        if counted.accepts(user.id, day(99)) { counted.observe(user.id, user.readings) }
      }

      Attendance.new(plan)
    },
  )

  history.checkpoints[history.checkpoints.size - 1]
}

// The first `controls` users are the control group. Users past the end of `before` have no earlier
// behavior.
pub fn sample_of(controls: Int, values: [F64], before: [F64] = []) -> List<Observation> {
  List.filled_by(values.size, index => Observation {
    group: if index < controls { :control } else { :treatment },
    reading: Reading { value: values[index], before: before.get(index) },
  })
}

// The measures have these z scores, against boundaries of 3.5 and -2.5. Each standard error is 1,
// so each interval reaches 3.5 on either side of its z.
pub fn analysis_with(primary: F64, guardrails: [F64]) -> Analysis {
  Analysis {
    boundaries: Boundaries { benefit: 3.5, harm: -2.5 },
    false_alarm_spent: 0.01,
    primary: finding_with("saved", primary),
    guardrails: guardrails.map(z => finding_with("calls", z)),
    has_intervals: true,
  }
}

fn finding_with(measure: Str, z: F64) -> Finding {
  effect = Effect {
    control_mean: 0.0,
    treatment_mean: z,
    standard_error: 1.0,
    z,
    variance_removed: 0.0,
  }

  Finding { measure, effect, interval: Interval { low: z - 3.5, high: z + 3.5 } }
}
