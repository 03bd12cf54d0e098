// Slow, plain models of a sequential test's false alarms and of Fisher's exact test, which share no
// code with the real ones.
import math { tau }
import ./boundaries { Spending }
import ./cohort { Counts }

// A look at this many users in all, which stops the experiment if z is at least `boundary`.
pub data Look { users: Int, boundary: F64 }

// The chance that the sum of the users' noise is `score`, in an experiment that's still going.
type Point { score: F64, chance: F64 }

const intervals = 400

// Returns the chance that noise alone stops the experiment, by Simpson's rule on a fixed grid. To
// suit that grid, each look has to add at least 1% to the users.
pub fn chance_of_stopping(looks: [Look]) -> F64 {
  var points: List<Point> = [Point { score: 0.0, chance: 1.0 }]
  var stopped = 0.0, seen = 0
  for look in looks {
    if look.users * 100 < seen * 101 { panic("the look adds too few users for the grid") }
    spread = F64(look.users - seen).sqrt()
    (low, high) = (-7.0 * F64(look.users).sqrt(), look.boundary * F64(look.users).sqrt())
    stopped += points.sum(point => point.chance * tail((high - point.score) / spread))

    step = (high - low) / F64(intervals)
    points = List.filled_by(intervals + 1, index => {
      score = low + step * F64(index)
      weight = if index == 0 or index == intervals { 1.0 } else { F64(2 + index % 2 * 2) }
      height = points.sum(point => point.chance * bell((score - point.score) / spread)) / spread
      Point { score, chance: height * weight * step / 3.0 }
    })

    seen = look.users
  }

  stopped
}

// Lan and DeMets's formulas for how much of `rate` is spent once `share` of the users have counted.
pub fn planned_chance(spending: Spending, rate: F64, share: F64) -> F64 {
  match spending {
    :obrien_fleming => 2.0 * tail(z_with_tail(rate / 2.0) / share.sqrt())
    :pocock => rate * (1.0 + (F64(1).exp() - 1.0) * share).ln()
  }
}

// Allows an error of 0.1%, and the chance of reaching a z of 8, where boundaries are capped.
pub fn is_close(chance: F64, expected: F64) -> Bool {
  chance.is_near(expected, expected * 1e-3 + 1e-14)
}

// Returns the z of a yes-or-no measure for which higher is better.
pub fn exact_z(users: Counts, cases: Counts) -> F64 {
  chances = treated_case_chances(users, cases.total())
  is_rise = cases.treatment * users.control > cases.control * users.treatment
  p = if is_rise { chances[cases.treatment..].sum() } else { chances[..cases.treatment + 1].sum() }
  size = if p >= 0.5 { 0.0 } else { min(z_with_tail(p), 10.0) }
  if is_rise { size } else { -size }
}

// Returns the chance of each number of treated cases, by giving one case at a time to a user who
// has none.
fn treated_case_chances(users: Counts, cases: Int) -> List<F64> {
  var chances: List<F64> = [1.0]
  for given in 0..cases {
    var next = List.filled(chances.size + 1, 0.0)
    for treated, chance in chances {
      share = F64(users.treatment - treated) / F64(users.total() - given)
      next[treated] += chance * (1.0 - share)
      next[treated + 1] += chance * share
    }

    chances = next
  }

  chances
}

// A count of cases that reaches this one is taken for a stop.
const case_limit = 60

// Returns the chance that a yes-or-no measure ever stops an experiment, by following every count of
// cases in each group. `wave` joins for each look, and `rates` are the control's and the
// treatment's. `stops` is given a look's index, its users and their cases.
pub fn chance_of_stopping_on_counts(
  wave: Counts,
  rates: (F64, F64),
  looks: Size,
  stops: fn(Int, Counts, Counts) -> Bool,
) -> F64 {
  // This is indexed by the control's cases, and then the treatment's.
  var quiet = List.filled(case_limit, List.filled(case_limit, 0.0))
  quiet[0][0] = 1.0
  for index in 0..looks {
    for (joining, rate) in [(wave.control, rates.0), (wave.treatment, rates.1)] {
      quiet = List.filled_by(
        case_limit,
        column => after_joining(quiet.map(row => row[column]), joining, rate),
      )
    }

    users = Counts { control: wave.control * (index + 1), treatment: wave.treatment * (index + 1) }
    for control in 0..min(case_limit, users.control + 1) {
      for treatment in 0..min(case_limit, users.treatment + 1) {
        if stops(index, users, Counts { control, treatment }) { quiet[control][treatment] = 0.0 }
      }
    }
  }

  1.0 - quiet.sum(row => row.sum())
}

// Returns the chance of each count of cases, once `users` more have joined.
fn after_joining(chances: [F64], users: Int, rate: F64) -> List<F64> {
  var next = List.filled(case_limit, 0.0), binomial = (1.0 - rate).pow(F64(users))
  for added in 0..case_limit {
    for count in added..case_limit { next[count] += chances[count - added] * binomial }
    binomial *= F64(users - added) / F64(added + 1) * rate / (1.0 - rate)
  }

  next
}

// Newton's method, which approaches the answer from below.
fn z_with_tail(chance: F64) -> F64 {
  var z = 0.0
  for _ in 0..100 { z += (tail(z) - chance) / bell(z) }
  z
}

fn tail(z: F64) -> F64 { (z * F64(0.5).sqrt()).erfc() * 0.5 }

fn bell(z: F64) -> F64 { (-0.5 * z * z).exp() / F64(tau).sqrt() }

test "the model agrees with Pocock's published boundary for five looks" {
  looks = List.filled_by(5, index => Look { users: index + 1, boundary: 2.413 })
  expect chance_of_stopping(looks).is_near(0.025, 2e-5)
}
