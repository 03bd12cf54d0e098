import random
import ./boundaries { Spending }
import ./chances { chance_of_stopping_on_counts }
import ./cohort { Counts }
import ./design { Design }
import ./plan { Plan }
import ./samples { sample_of, sample_plan }
import ./three_looks { RatePercent, TenthsOfCases, TreatedPerMille }

// The first half of the users are the control group.
fn interval_of(values: [F64], before: [F64] = []) -> Interval? {
  sample = sample_of(values.size / 2, values, before)
  for_amounts(sample, effect.estimate(sample), 2.5)
}

fn expect_ends(interval: Interval?, low: F64, high: F64) {
  expect interval is some(found) and found.low.is_near(low, 1e-9) and found.high.is_near(high, 1e-9)
}

test "an interval reaches the boundary's number of standard errors each way" {
  // The control has 0, 1 and 2, and the treatment has `lift` more. The variances were worked by
  // hand.
  (lift, variance) = each((-3.0, 35.0 / 177.0), (0.0, 4.0 / 87.0), (1.0, 11.0 / 177.0))
  values = List.filled_by(60, index => F64(index % 3) + F64(index / 30) * lift)
  expect_ends(interval_of(values), lift - 2.5 * variance.sqrt(), lift + 2.5 * variance.sqrt())
}

type Users = Int where 60 <= it <= 200
type Unusual = Int where 20 <= it <= 40
type Levels = Int where 1 <= it <= 40

test "there's an interval exactly if 30 users differ from the most common value" (
  users: Users,
  unusual: Unusual,
  levels: Levels,
  usual: i8,
  seed: u8,
) {
  var values =
    List.filled_by(users, index => F64(if index < unusual { index % levels } else { usual }))
  var rng = random.new(seed)
  rng.shuffle(edit values)
  most = values.map(value => values.count(other => other == value)).max() else 0
  expect (interval_of(values) is not none) == (users - most >= 30)
}

test "29 unusual users are too few, wherever they are and however they're adjusted" {
  (users, unusual) = (each(60, 1000), each(29, 30))
  var values = List.filled_by(users, index => if index < unusual { 5.0 } else { 0.0 })
  if each(false, true) { values.reverse() }
  before = List.filled_by(each(0, users), index => F64(index % 7))
  expect (interval_of(values, before) is none) == (unusual == 29)
}

test "-0 isn't an unusual value among zeros" {
  expect interval_of(List.filled_by(90, index => if index < 29 {
    5.0
  } else {
    [0.0, -0.0][index % 2]
  })) is none
}

test "there's no interval if earlier behavior predicts every value" {
  before = List.filled_by(100, index => F64(index) / 7.0)
  expect interval_of(before.map(amount => amount * 0.3 + 0.1), before) is none
}

test "there's no interval if the spread is too small for a float" {
  expect interval_of(List.filled_by(60, index => F64(index % 3) * 4e-162)) is none
}

type Exponent = Int where -330 <= it <= 97

test "numbers of any accepted size give ends that are finite and apart, or none" (
  digits: [(i8, i8); 60],
  value_exponent: Exponent,
  before_exponent: Exponent,
) {
  values = digits.map(pair => F64.from_decimal(pair.0, value_exponent))
  before = digits.map(pair => F64.from_decimal(pair.1, before_exponent))
  if interval_of(values, before) is some(found) {
    expect (found.high - found.low).is_finite() and found.low < found.high
  }
}

const fraud = Measure { name: "fraud", better: :lower, yes_no: true }

fn rates_interval(
  users: Counts,
  cases: Counts,
  boundary: F64,
  measure: Measure = fraud,
  false_alarm_rate: F64 = 0.05,
) -> Interval {
  others = Counts {
    control: users.control - cases.control,
    treatment: users.treatment - cases.treatment,
  }

  for_rates(measure, Answers { yes: cases, no: others }, boundary, false_alarm_rate)
}

// A plain model of one arm. It searches from the group's rate toward `end`, for the true rate whose
// score is the boundary.
fn model_arm(cases: Int, users: Int, end: F64, boundary: F64) -> F64 {
  rate = F64(cases) / F64(users)
  var near = rate, far = end
  for _ in 0..60 {
    middle = (near + far) / 2.0
    error = (middle * (1.0 - middle) / F64(users)).sqrt()
    if (middle - rate).abs() <= boundary * error { near = middle } else { far = middle }
  }

  (near - rate).abs() + (boundary + 1.0) / F64(2 * users)
}

fn expect_modeled_interval(users: Counts, cases: Counts, boundary: F64) {
  [low, high] = [0.0, 1.0].map(end => {
    treated = model_arm(cases.treatment, users.treatment, end, boundary)
    others = model_arm(cases.control, users.control, 1.0 - end, boundary)
    difference =
      F64(cases.treatment) / F64(users.treatment) - F64(cases.control) / F64(users.control)
    (difference + (2.0 * end - 1.0) * (treated * treated + others * others).sqrt()).clamp(-1.0, 1.0)
  }) else panic("there are two ends")

  expect_ends(rates_interval(users, cases, boundary), low, high)
}

type GroupSize = Int where 30 <= it <= 10_000_000
type Hundredths = Int where 60 <= it <= 800

test "any yes-or-no measure's interval agrees with the model" (
  control: GroupSize,
  treatment: GroupSize,
  control_cases: u32,
  treatment_cases: u32,
  boundary: Hundredths,
) {
  cases = Counts {
    control: Int(control_cases) % (control + 1),
    treatment: Int(treatment_cases) % (treatment + 1),
  }

  expect_modeled_interval(Counts { control, treatment }, cases, F64(boundary) / 100.0)
}

test "an interval agrees with the model if nobody or everybody is a case, where an end may be cut" {
  users = Counts { control: each(30, 5_000_000), treatment: each(30, 5_000_000) }
  cases = Counts { control: each(0, 1, users.control), treatment: each(0, 1, users.treatment) }
  expect_modeled_interval(users, cases, each(1.96, 8.0))
}

test "an interval is only widened further if an extreme rate leaves its margin in doubt" {
  // With no cases, the usual interval reaches 0.0111, and the wider one 0.0154.
  (users, cases) = (Counts { control: 1000, treatment: 1000 }, Counts { control: 0, treatment: 0 })
  (rate, is_extreme) = each((0.00099, true), (0.001, false), (0.4, false), (0.41, true))
  margin: F64? = each(none, some(0.01), some(0.012), some(0.02))
  widening = if is_extreme and margin == 0.012 { 0.0055 } else { 0.002 }
  reach = (9.0 / 1009.0 + widening).hypot(widening)
  found = rates_interval(users, cases, 3.0, Measure { ..fraud, margin }, rate)
  expect_ends(found, -reach, reach)
}

// The rest works out the chance that a guardrail which is worse by exactly its margin is ever shown
// to be within it. A wrong win needs that, and is rarer still for one that's worse by more.
fn clears(
  users: Counts,
  cases: Counts,
  rates: (F64, F64),
  boundary: F64,
  false_alarm_rate: F64,
) -> Bool {
  better: Direction = if rates.1 > rates.0 { :lower } else { :higher }
  margin = (rates.1 - rates.0).abs()
  measure = Measure { ..fraud, better, margin }
  rates_interval(users, cases, boundary, measure, false_alarm_rate).is_within(margin, better)
}

// Of 90,000 users, `treated` in 1,000 are treated. `cases` are expected in each group, and the
// event is one to avoid if it's more common in the treatment, and otherwise one to hope for.
fn expect_few_wrong_wins(
  treated: TreatedPerMille,
  cases: (F64, F64),
  false_alarm_rate: F64,
  spending: Spending,
) {
  (wave, limits) = (three_looks.wave(treated), three_looks.limits(false_alarm_rate, spending))
  rates = (cases.0 / F64(wave.control * 3), cases.1 / F64(wave.treatment * 3))
  if rates.0 == rates.1 { return }  // A margin is above 0.

  chance = chance_of_stopping_on_counts(wave, rates, 3, (index, users, found) => {
    clears(users, found, rates, limits[index].benefit, false_alarm_rate)
  })

  expect chance <= false_alarm_rate / 2.0
}

test "wrong wins stay within half the rate for the rarest events and most uneven splits" {
  set_time_limit(120s)
  cases = (each(0.0, 1.3, 20.0), each(0.1, 4.0, 20.0))
  expect_few_wrong_wins(each(1, 10, 500, 999), cases, 0.05, each(Spending.all))
}

test "wrong wins stay within half of any plan's rate" (
  treated: TreatedPerMille,
  control_cases: TenthsOfCases,
  treatment_cases: TenthsOfCases,
  rate: RatePercent,
  spending: Spending,
) {
  set_time_limit(120s)
  cases = (F64(control_cases) / 10.0, F64(treatment_cases) / 10.0)
  expect_few_wrong_wins(treated, cases, F64(rate) / 100.0, spending)
}

// Returns each count of cases that's at all likely, with its chance.
fn likely_counts(users: Int, rate: F64) -> List<(Int, F64)> {
  var counts = List<(Int, F64)>(), ln_chance = F64(users) * (-rate).log1p()
  for cases in 0..=users {
    if ln_chance > -45.0 { counts.push((cases, ln_chance.exp())) }
    ln_chance += (F64(users - cases) / F64(cases + 1) * rate / (1.0 - rate)).ln()
  }

  counts
}

// With a single checkpoint, the chance can be worked out for many more cases.
fn expect_few_wrong_wins_at_once(users: Counts, rates: (F64, F64), false_alarm_rate: F64) {
  var looks = Design.new(), chance = 0.0
  boundary = looks.next(Plan { ..sample_plan(), false_alarm_rate }, 3, users.total()).benefit
  treatment_counts = likely_counts(users.treatment, rates.1)
  for (control, control_chance) in likely_counts(users.control, rates.0) {
    for (treatment, treatment_chance) in treatment_counts {
      if clears(users, Counts { control, treatment }, rates, boundary, false_alarm_rate) {
        chance += control_chance * treatment_chance
      }
    }
  }

  expect chance <= false_alarm_rate / 2.0
}

test "wrong wins stay within half of the strictest and the loosest rates" {
  (users, rates) = each(
    (Counts { control: 10_000, treatment: 500_000 }, (0.005, 0.0055)),
    (Counts { control: 100, treatment: 10_000 }, (0.013, 0.0001)),
  )
  expect_few_wrong_wins_at_once(users, rates, each(1e-9, 1e-5, 0.001, 0.05, 0.4, 0.5))
}

type Thousandths = Int where 1 <= it <= 100
type RatePower = Int where -30 <= it <= -1

test "wrong wins stay within half of any rate, whichever group is the small one" (
  rate: RatePower,
  control: Thousandths,
  treatment: Thousandths,
  is_control_small: Bool,
) {
  set_time_limit(120s)
  users = if is_control_small {
    Counts { control: 1000, treatment: 30_000 }
  } else {
    Counts { control: 30_000, treatment: 1000 }
  }

  rates = (F64(control) / 1000.0, F64(treatment) / 1000.0 + 0.0001)
  expect_few_wrong_wins_at_once(users, rates, max(F64(2).powi(rate), 1e-9))
}
