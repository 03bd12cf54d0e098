// What a squad commits to before it sees any results.
import format
import json { Json }
import time
import ./boundaries { Spending }

pub type Direction = higher | lower

type Name = Text where not it.is_blank(), "can't be blank"
type Share = F64 where 0.0 < it < 1.0, "must be between 0 and 1"
type Margin = F64 where it > 0.0 and it.is_finite(), "must be a number above 0"
type Positive = Int where it >= 1

// The boundaries aren't accurate for a rate far below this range.
type Rate = F64 where 1e-9 <= it <= 0.5, "must be from 1e-9 to 0.5"

// `name` and `before` are columns of the outcomes. `before` has behavior from before assignment.
// A `yes_no` measure is 0 or 1 for each user. `margin` is the most that a guardrail may worsen.
pub data Measure {
  name: Name,
  better: Direction,
  before: Name? = none,
  yes_no: Bool = false,
  margin: Margin? = none,
}
  where not yes_no or before is none, "a `yes_no` measure can't have a `before` column",
    if yes_no and margin is some(limit) { limit < 1.0 },
    "a `yes_no` measure's `margin` must be below 1"

pub Measure is Json { omits_defaults = true }

pub data Plan {
  name: Name,
  checkpoints: Schedule,
  planned_users: Positive,
  observation_days: Positive,
  treatment_share: Share = 0.5,
  false_alarm_rate: Rate = 0.05,
  benefit_spending: Spending = :obrien_fleming,
  harm_spending: Spending = :pocock,
  primary: Measure,
  guardrails: List<Measure> = [],
  options: format.Flat<Options> = format.Flat(Options {}),
}
  where has_own_columns(primary, guardrails),
    "a measure's column can't also be another measure or a `before` column",
    primary.margin is none, "the primary measure can't have a `margin`"

pub Plan is Json

// These are written among the plan's own fields, but only if they're on. So a plan that doesn't use
// them is recorded as it always was.
pub data Options { absent_as_zero: Bool = false }

pub Options is Json { omits_defaults = true }

type Schedule = List<time.Date>
  where is_schedule(it), "must have one or more dates, each later than the one before"

fn is_schedule(dates: [time.Date]) -> Bool {
  dates.size > 0 and every index in 1..dates.size { dates[index - 1] < dates[index] }
}

// Adjusting by something that the treatment can change would hide or invent an effect.
fn has_own_columns(primary: Measure, guardrails: [Measure]) -> Bool {
  measures = [primary] + guardrails
  measures.all(measure => {
    measures.count(other => other.name == measure.name) == 1
      and measures.all(other => other.before != measure.name)
  })
}

// A misspelled field is an error, since its default would otherwise apply unnoticed.
pub fn Plan.parse(source: [u8]) -> Plan {
  plan = json.decode_strict<Plan>(source)
  _ = json.decode<StatedMargins>(source)
  plan
}

// A Measure reads null as none, as a `before` may be. These refuse it for a margin, since a script
// that failed to work one out would otherwise leave its guardrail without one.
data StatedMargins { primary: StatedMargin, guardrails: List<StatedMargin> = [] }
data StatedMargin { margin: F64? }

StatedMargins is Json
StatedMargin is Json { null_is_none = false }

// The primary measure comes first.
pub fn Plan.measures(self) -> List<Measure> { [@primary] + @guardrails }

pub fn Plan.absent_as_zero(self) -> Bool { @options.value.absent_as_zero }
