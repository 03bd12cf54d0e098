import random
import ./samples { sample_of }

// The first half of the users are the control group.
fn interval_of(values: [F64], history: [F64] = []) -> Interval? {
  sample = sample_of(values.size / 2, values, history)
  for_amounts(sample, effect.estimate(sample), 2.5)
}

fn expect_ends(interval: Interval?, low: F64, high: F64) {
  expect interval is some(found) and found.low.is_near(low, 1e-9) and found.high.is_near(high, 1e-9)
}

test "an interval reaches the boundary's number of standard errors each way" {
  // The control has 0, 1 and 2, and the treatment has `lift` more. The variances were worked by
  // hand.
  (lift, variance) = each((-3.0, 35.0 / 177.0), (0.0, 4.0 / 87.0), (1.0, 11.0 / 177.0))
  values = List.filled_by(60, index => F64(index % 3) + F64(index / 30) * lift)
  expect_ends(interval_of(values), lift - 2.5 * variance.sqrt(), lift + 2.5 * variance.sqrt())
}

type Users = Int where 60 <= it <= 200
type Unusual = Int where 20 <= it <= 40
type Levels = Int where 1 <= it <= 40

test "there's an interval exactly if 30 users differ from the most common value" (
  users: Users,
  unusual: Unusual,
  levels: Levels,
  usual: i8,
  seed: u8,
) {
  var values =
    List.filled_by(users, index => F64(if index < unusual { index % levels } else { usual }))
  var rng = random.new(seed)
  rng.shuffle(edit values)
  most = values.map(value => values.count(other => other == value)).max() else 0
  expect (interval_of(values) is not none) == (users - most >= 30)
}

test "29 unusual users are too few, wherever they are and however they're adjusted" {
  (users, unusual) = (each(60, 1000), each(29, 30))
  var values = List.filled_by(users, index => if index < unusual { 5.0 } else { 0.0 })
  if each(false, true) { values.reverse() }
  history = List.filled_by(each(0, users), index => F64(index % 7))
  expect (interval_of(values, history) is none) == (unusual == 29)
}

test "-0 is the same value as 0" {
  expect interval_of(List.filled_by(90, index => if index < 29 {
    5.0
  } else {
    [0.0, -0.0][index % 2]
  })) is none
}

test "there's none if earlier behavior predicts every value" {
  history = List.filled_by(100, index => F64(index) / 7.0)
  expect interval_of(history.map(before => before * 0.3 + 0.1), history) is none
}

test "there's none if the spread is too small for a float" {
  expect interval_of(List.filled_by(60, index => F64(index % 3) * 4e-162)) is none
}

type Exponent = Int where -330 <= it <= 97

test "numbers of any accepted size give ends that are finite and apart, or none" (
  digits: [(i8, i8); 60],
  value_exponent: Exponent,
  history_exponent: Exponent,
) {
  values = digits.map(pair => F64.from_decimal(pair.0, value_exponent))
  history = digits.map(pair => F64.from_decimal(pair.1, history_exponent))
  if interval_of(values, history) is some(found) {
    expect (found.high - found.low).is_finite() and found.low < found.high
  }
}
