import random
import ./samples { sample_of }

test "without useful earlier behavior, plain means are compared" {
  effect = estimate(sample_of(3, [1.0, 2.0, 3.0, 3.0, 4.0, 5.0], List.filled(each(0, 1, 6), 0.1)))
  expect (effect.control_mean, effect.treatment_mean, effect.variance_removed) == (2.0, 4.0, 0.0)

  // All six have a variance of 2, so the difference's is 2/3 + 2/3.
  expect effect.standard_error.is_near(1.154701, 1e-6)
  expect effect.z.is_near(1.732051, 1e-6)
}

test "a rise is negative evidence where lower is better" {
  sample = sample_of(3, [1.0, 2.0, 3.0, 3.0, 4.0, 5.0])
  higher = estimate(sample, :higher)
  expect estimate(sample, :lower) == Effect { ..higher, z: -higher.z }
}

test "an adjustment worked by hand" {
  // The slope is 11/5, which leaves residuals of 0.3, 0.1, -1.1 and 0.7 around a mean of 4.
  effect = estimate(sample_of(2, [1.0, 3.0, 4.0, 8.0], [0.0, 1.0, 2.0, 3.0]))
  expect effect.control_mean.is_near(4.2, 1e-12)
  expect effect.treatment_mean.is_near(3.8, 1e-12)
  expect effect.standard_error.is_near(F64(0.82).sqrt(), 1e-12)
  expect effect.variance_removed.is_near(1.0 - 1.8 / 26.0, 1e-12)
}

test "a user with no earlier behavior counts, unadjusted" {
  // The slope is 1, so the control users are both adjusted to 2.
  effect = estimate(sample_of(2, [1.0, 3.0, 4.0, 8.0], [10.0, 12.0]))
  expect (effect.control_mean, effect.treatment_mean) == (2.0, 6.0)
  expect effect.variance_removed.is_near(2.0 / 26.0, 1e-12)
}

test "earlier behavior that's the same for all who have any adjusts nothing" {
  // 108 users paid the same fee before, and 92 are new.
  values = List.filled_by(200, index => if index < 108 { 10.0 } else { F64(index % 3) })
  expect estimate(sample_of(120, values, List.filled(108, 4.99)))
    == estimate(sample_of(120, values))
}

type Known = Int where 0 <= it <= 200
type Levels = Int where 1 <= it <= 3
type Cents = Int where 1 <= it <= 100_000

test "the unit and the zero of earlier behavior make no difference" (
  known: Known,
  levels: Levels,
  unit: Cents,
  zero: Cents,
) {
  var rng = random.new(5)
  values = List.filled_by(200, index => F64(index / 50) + rng.normal())
  steps = List.filled_by(known, index => index % levels)
  plain = estimate(sample_of(120, values, steps.map(step => F64(step))))
  priced = estimate(sample_of(120, values, steps.map(step => F64(zero + step * unit) / 100.0)))
  expect priced.control_mean.is_near(plain.control_mean, 1e-9)
  expect priced.treatment_mean.is_near(plain.treatment_mean, 1e-9)
  expect priced.z.is_near(plain.z, 1e-8)
}

test "earlier behavior removes noise and keeps the effect" {
  var rng = random.new(2)
  before = List.filled_by(20_000, _ => 100.0 + 3.0 * rng.normal())
  values = List.filled_by(20_000, index => before[index] + rng.normal() + F64(index / 10_000) * 0.2)
  plain = estimate(sample_of(10_000, values))
  adjusted = estimate(sample_of(10_000, values, before))
  expect adjusted.variance_removed.is_near(0.9, 0.01)
  expect adjusted.standard_error < plain.standard_error / 3.0
  expect (adjusted.treatment_mean - adjusted.control_mean).is_near(0.2, 0.04)
}

test "rounding isn't evidence" {
  expect estimate(sample_of(33, List.filled(100, each(0.0, 0.1, 1e100)))).z == 0.0

  before = List.filled_by(100, index => F64(index) / 7.0)
  expect estimate(sample_of(50, before.map(amount => amount * 0.3 + 0.1), before)).z == 0.0
}

test "groups that don't overlap at all are strong evidence" {
  expect estimate(sample_of(50, List.filled_by(100, index => F64(index / 50)))).z > 9.0
}

test "a small group that misses a rare event isn't evidence" {
  // Welch's test alone gives -3.0 here, for something that happens by chance a third of the time.
  values = List.filled_by(1000, index => if index < 9 { 1.0 } else { 0.0 })
  expect estimate(sample_of(900, values)).z.is_near(-1.0, 0.01)
}

test "a small group that varies more has its own variance counted" {
  // The four have a variance of 2/3 and the two of 32, so the difference's is 1/6 + 16.
  sample =
    each(sample_of(4, [1.0, 2.0, 2.0, 3.0, 0.0, 8.0]), sample_of(2, [0.0, 8.0, 1.0, 2.0, 2.0, 3.0]))
  expect estimate(sample).standard_error.is_near((F64(97) / 6.0).sqrt(), 1e-12)
}

type Exponent = Int where -330 <= it <= 97

test "numbers of any accepted size give a finite result" (
  digits: [(i8, i8); 5],
  value_exponent: Exponent,
  before_exponent: Exponent,
) {
  values = digits.map(pair => F64.from_decimal(pair.0, value_exponent))
  before = digits.map(pair => F64.from_decimal(pair.1, before_exponent))
  effect = estimate(sample_of(2, values, before))
  expect effect.control_mean.is_finite() and effect.treatment_mean.is_finite()
  expect effect.standard_error.is_finite() and effect.z.is_finite()
  expect effect.variance_removed.is_finite()
}
