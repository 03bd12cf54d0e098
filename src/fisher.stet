// Fisher's exact test of a yes-or-no measure. It holds for a handful of cases in a small group,
// where means are far from normal.
import ./boundaries { z_with_tail }
import ./cohort { Counts }

const largest_z = 10.0

// A p of exactly a half is common, as with one case in an even split, and may be rounded below it.
const rounding_noise = 1e-12

// Returns the normal score whose tail is the one-sided p. It's positive if the treatment has the
// larger share of users whose outcome was good.
pub fn z_score(good: Counts, bad: Counts) -> F64 {
  is_better = i128(good.treatment) * bad.control > i128(good.control) * bad.treatment
  p = if is_better { chance_of_as_many(good, bad) } else { chance_of_as_many(bad, good) }
  if p >= 0.5 - rounding_noise { return 0.0 }

  size = z_with_tail(p, largest_z)
  if is_better { size } else { -size }
}

// Returns the chance that the treatment would get at least this many of the cases at random.
fn chance_of_as_many(cases: Counts, others: Counts) -> F64 {
  as_many = 1.0 + weight_of_more(cases, others)
  fewer = weight_of_more(others, cases)
  as_many / (as_many + fewer)
}

// Returns how likely the treatment is to get more of the cases, as a multiple of the chance that it
// gets exactly this many. That's infinite if this many is too unlikely for a float.
fn weight_of_more(cases: Counts, others: Counts) -> F64 {
  var term = 1.0, sum = 0.0
  for moved in 0..min(cases.control, others.treatment) {
    term *= F64(cases.control - moved) / F64(cases.treatment + moved + 1)
    term *= F64(others.treatment - moved) / F64(others.control + moved + 1)
    if sum + term == sum { break }
    sum += term
  }

  sum
}
