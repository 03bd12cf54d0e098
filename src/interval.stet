// The differences between the groups that are still plausible at a checkpoint.
import ./cohort { Observation }
import ./effect { Answers, Effect }
import ./plan { Direction, Measure }

// Each end is a difference: the treatment's mean minus the control's.
pub data Interval { low: F64, high: F64 }
  where low.is_finite() and high.is_finite() and low <= high, "its ends must be finite and in order"

// Says whether the worse end is worse than zero by no more than the margin.
pub fn Interval.is_within(self, margin: F64, better: Direction) -> Bool {
  match better {
    :higher => @low >= -margin
    :lower => @high <= margin
  }
}

// A standard error that rests on fewer users can miss a rare, large amount altogether.
const min_unusual_users = 30

// `found` is the sample's estimate, and `boundary` is the checkpoint's benefit boundary.
pub fn of(
  measure: Measure,
  sample: [Observation],
  found: Effect,
  boundary: F64,
  false_alarm_rate: F64,
) -> Interval? {
  if not measure.yes_no { return for_amounts(sample, found, boundary) }
  for_rates(measure, effect.count_answers(sample), boundary, false_alarm_rate)
}

fn for_amounts(sample: [Observation], found: Effect, boundary: F64) -> Interval? {
  if found.standard_error == 0.0 or not has_enough_unusual(sample) { return none }

  // Only a measure that varies has a z other than 0, so few samples have to be adjusted again.
  if found.z == 0.0 and not effect.varies_once_adjusted(sample) { return none }

  difference = found.treatment_mean - found.control_mean
  reach = boundary * found.standard_error
  Interval { low: difference - reach, high: difference + reach }
}

// Says whether enough users differ from the most common value. If too few do, it's also the most
// common among the first 59, so the rest needn't be tallied.
fn has_enough_unusual(sample: [Observation]) -> Bool {
  first = sample.first_items(2 * min_unusual_users - 1).map(user => user.reading.value)
  usual = first.max_by(value => first.count(other => other == value)) else return false
  sample.count(user => user.reading.value != usual) >= min_unusual_users
}

fn for_rates(measure: Measure, answers: Answers, boundary: F64, false_alarm_rate: F64) -> Interval {
  usual = newcombe(answers, boundary, (boundary + 1.0) / 2.0)
  margin = measure.margin else return usual
  if 0.001 <= false_alarm_rate <= 0.4 { return usual }

  // At other rates, the usual interval clears a margin too often when it shouldn't. So a wider one
  // takes its place if they disagree.
  wider = newcombe(answers, boundary, (boundary * boundary + 2.0) / 2.0)
  is_doubtful =
    usual.is_within(margin, measure.better) and not wider.is_within(margin, measure.better)
  if is_doubtful { wider } else { usual }
}

// Newcombe's interval, with each arm widened for rare events by `extra_cases`.
fn newcombe(answers: Answers, boundary: F64, extra_cases: F64) -> Interval {
  control = wilson(answers.yes.control, answers.no.control, boundary, extra_cases)
  treatment = wilson(answers.yes.treatment, answers.no.treatment, boundary, extra_cases)
  difference = treatment.rate - control.rate
  Interval {
    low: max(difference - treatment.down.hypot(control.up), -1.0),
    high: min(difference + treatment.up.hypot(control.down), 1.0),
  }
}

// A group's rate, and how far it may be from the true one in each direction.
type Arms { rate: F64, down: F64, up: F64 }

fn wilson(yes: Int, no: Int, boundary: F64, extra_cases: F64) -> Arms {
  users = F64(yes + no)
  rate = F64(yes) / users
  square = boundary * boundary
  shift = square * (0.5 - rate) / (users + square)
  reach = boundary * (rate * F64(no) + square / 4.0).sqrt() / (users + square)
  widening = extra_cases / users
  Arms { rate, down: reach - shift + widening, up: reach + shift + widening }
}
