// Estimates the treatment's effect on one measure, with less noise, by taking out what each user's
// earlier behavior predicts. The method is known as CUPED.
import math
import ./cohort { Counts, Observation }
import ./fisher
import ./plan { Direction }

// The means are adjusted for earlier behavior. `z` is positive if the treatment's is better.
pub data Effect {
  control_mean: F64,
  treatment_mean: F64,
  standard_error: F64,
  z: F64,
  variance_removed: F64,
}

pub fn Effect.is_finite(self) -> Bool {
  [@control_mean, @treatment_mean, @standard_error, @z, @variance_removed].all(
    figure => figure.is_finite()
  )
}

// A spread that's less than this share of the values themselves is only rounding.
const rounding_noise = 1e-13

// Each group needs at least two users.
pub fn estimate(
  sample: [Observation],
  better: Direction = :higher,
  is_yes_no: Bool = false,
) -> Effect {
  (raw, residuals) = residuals_of(sample)

  var control_residuals = List<F64>(), treatment_residuals = List<F64>()
  for index, user in sample {
    match user.group {
      :control => control_residuals.push(residuals[index])
      :treatment => treatment_residuals.push(residuals[index])
    }
  }

  control = summarize(control_residuals)
  treatment = summarize(treatment_residuals)
  pooled = summarize(residuals)
  noise = raw.noise()
  error = standard_error(control, treatment, pooled)
  gain = match better {
    :higher => treatment.mean - control.mean
    :lower => control.mean - treatment.mean
  }

  z = if is_yes_no {
    exact_z(sample, better)
  } else if pooled.variance.sqrt() > noise and error > 0.0 {
    gain / error
  } else {
    0.0
  }

  Effect {
    control_mean: raw.mean + control.mean,
    treatment_mean: raw.mean + treatment.mean,
    standard_error: error,
    z,
    variance_removed: if raw.variance.sqrt() > noise {
      1.0 - pooled.variance / raw.variance
    } else {
      0.0
    },
  }
}

pub fn varies_once_adjusted(sample: [Observation]) -> Bool {
  (raw, residuals) = residuals_of(sample)
  summarize(residuals).variance.sqrt() > raw.noise()
}

// Returns a summary of the values as they were read, and what's left of each once it's adjusted.
fn residuals_of(sample: [Observation]) -> (Summary, List<F64>) {
  values = sample.map(user => user.reading.value)
  raw = summarize(values)
  (raw, adjust(values.map(value => value - raw.mean), centered_before(sample)))
}

fn exact_z(sample: [Observation], better: Direction) -> F64 {
  answers = count_answers(sample)
  match better {
    :higher => fisher.z_score(answers.yes, answers.no)
    :lower => fisher.z_score(answers.no, answers.yes)
  }
}

// How many users in each group have a 1 and a 0 for a yes-or-no measure.
pub data Answers { yes: Counts, no: Counts }

pub fn count_answers(sample: [Observation]) -> Answers {
  Answers { yes: count_with(sample, 1.0), no: count_with(sample, 0.0) }
}

fn count_with(sample: [Observation], value: F64) -> Counts {
  Counts {
    control: sample.count(user => user.group is :control and user.reading.value == value),
    treatment: sample.count(user => user.group is :treatment and user.reading.value == value),
  }
}

// Returns how far each user's earlier behavior was from the average. A user who has none is taken
// to be average, so their outcome isn't adjusted.
fn centered_before(sample: [Observation]) -> List<F64> {
  known = sample.filter_map(user => user.reading.before)
  if known.is_empty() { return List.filled(sample.size, 0.0) }

  average = mean_of(known)
  sample.map(user => (user.reading.before else average) - average)
}

// Subtracts the least-squares line. Both lists are centered. The line is fitted without knowing the
// groups, so it can't favor either.
fn adjust(values: [F64], before: [F64]) -> List<F64> {
  spread = math.exact_dot(before, before)
  slope = if spread > 0.0 { math.exact_dot(before, values) / spread } else { 0.0 }
  List.filled_by(values.size, index => values[index] - slope * before[index])
}

// With an uneven split, Welch's error is too small when the smaller group happens to miss a rare
// event, and the pooled one when it happens to get several. The larger one is safe against both.
fn standard_error(control: Summary, treatment: Summary, pooled: Summary) -> F64 {
  welch = control.variance / control.size + treatment.variance / treatment.size
  max(welch, pooled.variance / control.size + pooled.variance / treatment.size).sqrt()
}

type Summary { size: F64, mean: F64, variance: F64 }

fn Summary.noise(self) -> F64 { rounding_noise * (@mean.abs() + @variance.sqrt()) }

fn summarize(values: [F64]) -> Summary {
  require values.size >= 2

  mean = mean_of(values)
  squares = math.sum_of(values, value => (value - mean) * (value - mean))
  Summary { size: F64(values.size), mean, variance: squares / F64(values.size - 1) }
}

// The second pass takes out the first one's rounding, so equal values have exactly their own mean.
// Otherwise they'd all seem to differ from it, and `adjust` would fit a line to that.
fn mean_of(values: [F64]) -> F64 {
  rough = math.exact_sum(values) / F64(values.size)
  rough + math.sum_of(values, value => value - rough) / F64(values.size)
}
