// Tests whether the groups' sizes fit the planned split. If they don't, assignment or logging is
// probably broken, and the groups can't be compared.
import ./cohort { Counts }

pub fn is_plausible(users: Counts, treatment_share: F64) -> Bool {
  p_value(users, treatment_share) >= 0.001
}

// An exact two-sided binomial test, which unlike chi-squared also suits a very small group.
fn p_value(users: Counts, treatment_share: F64) -> F64 {
  total = users.total()
  tail = if F64(users.treatment) <= F64(total) * treatment_share {
    chance_of_at_most(users.treatment, total, treatment_share)
  } else {
    chance_of_at_most(users.control, total, 1.0 - treatment_share)
  }

  min(2.0 * tail, 1.0)
}

// `count` is at most the mean, so the terms shrink from the first.
fn chance_of_at_most(count: Int, total: Int, share: F64) -> F64 {
  ln_ways = ln_factorial(total) - ln_factorial(count) - ln_factorial(total - count)
  var term = (ln_ways + F64(count) * share.ln() + F64(total - count) * (-share).log1p()).exp()
  var sum = term
  for above in reverse 1..=count {
    term *= F64(above) * (1.0 - share) / (F64(total - above + 1) * share)
    if sum + term == sum { break }
    sum += term
  }

  sum
}

fn ln_factorial(number: Int) -> F64 { F64(number + 1).ln_gamma() }
