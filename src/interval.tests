import random
import ./samples { sample_of }

// The first half of the users are the control group.
fn interval_of(values: [F64], history: [F64] = []) -> Interval? {
  sample = sample_of(values.size / 2, values, history)
  for_amounts(sample, effect.estimate(sample), 2.5)
}

fn expect_ends(interval: Interval?, low: F64, high: F64) {
  expect interval is some(found) and found.low.is_near(low, 1e-9) and found.high.is_near(high, 1e-9)
}

test "an interval reaches the boundary's number of standard errors each way" {
  // The control has 0, 1 and 2, and the treatment has `lift` more. The variances were worked by
  // hand.
  (lift, variance) = each((-3.0, 35.0 / 177.0), (0.0, 4.0 / 87.0), (1.0, 11.0 / 177.0))
  values = List.filled_by(60, index => F64(index % 3) + F64(index / 30) * lift)
  expect_ends(interval_of(values), lift - 2.5 * variance.sqrt(), lift + 2.5 * variance.sqrt())
}

type Users = Int where 60 <= it <= 200
type Unusual = Int where 20 <= it <= 40
type Levels = Int where 1 <= it <= 40

test "there's an interval exactly if 30 users differ from the most common value" (
  users: Users,
  unusual: Unusual,
  levels: Levels,
  usual: i8,
  seed: u8,
) {
  var values =
    List.filled_by(users, index => F64(if index < unusual { index % levels } else { usual }))
  var rng = random.new(seed)
  rng.shuffle(edit values)
  most = values.map(value => values.count(other => other == value)).max() else 0
  expect (interval_of(values) is not none) == (users - most >= 30)
}

test "29 unusual users are too few, wherever they are and however they're adjusted" {
  (users, unusual) = (each(60, 1000), each(29, 30))
  var values = List.filled_by(users, index => if index < unusual { 5.0 } else { 0.0 })
  if each(false, true) { values.reverse() }
  history = List.filled_by(each(0, users), index => F64(index % 7))
  expect (interval_of(values, history) is none) == (unusual == 29)
}

test "-0 is the same value as 0" {
  expect interval_of(List.filled_by(90, index => if index < 29 {
    5.0
  } else {
    [0.0, -0.0][index % 2]
  })) is none
}

test "there's none if earlier behavior predicts every value" {
  history = List.filled_by(100, index => F64(index) / 7.0)
  expect interval_of(history.map(before => before * 0.3 + 0.1), history) is none
}

test "there's none if the spread is too small for a float" {
  expect interval_of(List.filled_by(60, index => F64(index % 3) * 4e-162)) is none
}

type Exponent = Int where -330 <= it <= 97

test "numbers of any accepted size give ends that are finite and apart, or none" (
  digits: [(i8, i8); 60],
  value_exponent: Exponent,
  history_exponent: Exponent,
) {
  values = digits.map(pair => F64.from_decimal(pair.0, value_exponent))
  history = digits.map(pair => F64.from_decimal(pair.1, history_exponent))
  if interval_of(values, history) is some(found) {
    expect (found.high - found.low).is_finite() and found.low < found.high
  }
}

fn rates_interval(users: Counts, cases: Counts, boundary: F64) -> Interval {
  others = Counts {
    control: users.control - cases.control,
    treatment: users.treatment - cases.treatment,
  }

  for_rates(cases, others, boundary)
}

// A plain model of one arm. It searches from the group's rate toward `end`, for the true rate whose
// score is the boundary.
fn model_arm(cases: Int, users: Int, end: F64, boundary: F64) -> F64 {
  rate = F64(cases) / F64(users)
  var near = rate, far = end
  for _ in 0..60 {
    middle = (near + far) / 2.0
    error = (middle * (1.0 - middle) / F64(users)).sqrt()
    if (middle - rate).abs() <= boundary * error { near = middle } else { far = middle }
  }

  (near - rate).abs() + (boundary + 1.0) / F64(2 * users)
}

fn expect_modeled_interval(users: Counts, cases: Counts, boundary: F64) {
  [low, high] = [0.0, 1.0].map(end => {
    treated = model_arm(cases.treatment, users.treatment, end, boundary)
    others = model_arm(cases.control, users.control, 1.0 - end, boundary)
    difference =
      F64(cases.treatment) / F64(users.treatment) - F64(cases.control) / F64(users.control)
    (difference + (2.0 * end - 1.0) * (treated * treated + others * others).sqrt()).clamp(-1.0, 1.0)
  }) else panic("there are two ends")

  expect_ends(rates_interval(users, cases, boundary), low, high)
}

type GroupSize = Int where 30 <= it <= 10_000_000
type Hundredths = Int where 60 <= it <= 800

test "any yes-or-no measure's interval agrees with the model" (
  control: GroupSize,
  treatment: GroupSize,
  control_cases: u32,
  treatment_cases: u32,
  boundary: Hundredths,
) {
  cases = Counts {
    control: Int(control_cases) % (control + 1),
    treatment: Int(treatment_cases) % (treatment + 1),
  }

  expect_modeled_interval(Counts { control, treatment }, cases, F64(boundary) / 100.0)
}

test "it does so with no cases or nothing else, where an end may be cut" {
  users = Counts { control: each(30, 5_000_000), treatment: each(30, 5_000_000) }
  cases = Counts { control: each(0, 1, users.control), treatment: each(0, 1, users.treatment) }
  expect_modeled_interval(users, cases, each(1.96, 8.0))
}
