// Stopping boundaries for a one-sided sequential test, by Lan and DeMets's error spending.
//
// If the treatment does nothing, the z scores at m users and at n users are standard normal, with
// correlation sqrt(m / n). A Budget follows the chance that no earlier boundary has been crossed,
// as a function of the current z. That function is kept as straight segments, which are integrated
// exactly. Unlike a fixed grid, this stays accurate when a checkpoint adds only a few users.
import math { tau }

// No boundary is higher than this. Chance alone gets there less than once in 10^15 looks.
const highest_z = 8.0

// How far a segment may be from the curve that it stands for.
const tolerance = 1e-5

// How a false alarm rate is spread. O'Brien-Fleming saves most of it for the end, and Pocock spends
// it more evenly.
pub type Spending = obrien_fleming | pocock

// Returns how much of `rate` may have been spent at `progress`, which runs from 0 to 1.
pub fn Spending.allowance(self, rate: F64, progress: F64) -> F64 {
  if progress >= 1.0 { return rate }

  match self {
    :obrien_fleming => 2.0 * upper_tail(z_with_tail(rate / 2.0, highest_z) / progress.sqrt())
    :pocock => rate * (F64(1).expm1() * progress).log1p()
  }
}

// `chance` is the chance that an experiment whose score is now `z` hasn't been stopped.
type Knot { z: F64, chance: F64 }

// What the looks so far have used up. The knots rise in z. The chance is level below the first of
// them, and 0 above the last.
pub type Budget { users: Int, pub readonly spent: F64, knots: List<Knot> }

pub fn Budget.new() -> Budget {
  knots: List<Knot> = [Knot { z: -highest_z, chance: 1.0 }, Knot { z: highest_z, chance: 1.0 }]
  Budget { users: 0, spent: 0.0, knots }
}

// Moves on to a look at this many users in all.
pub fn Budget.advance(edit self, users: Int) {
  require users >= @users

  if users == @users { return }

  // Given the new z, the earlier one is normal around `correlation * z`.
  correlation = (F64(@users) / F64(users)).sqrt()
  deviation = (F64(users - @users) / F64(users)).sqrt()
  @knots = fit_knots(z => integrate(@knots, -F64.infinity(), correlation * z, deviation))
  @users = users
}

// Returns the lowest boundary for this look that keeps the total spent within `allowance`.
pub fn Budget.boundary(self, allowance: F64) -> F64 {
  lowest_z_where(highest_z, z => @spent + @chance_of_crossing(z) <= allowance)
}

// Charges for this look, at which an experiment stops if its z is at least `boundary`.
pub fn Budget.spend(edit self, boundary: F64) {
  require boundary >= 0.0

  @spent += @chance_of_crossing(boundary)
  above = @knots.find_where(knot => knot.z >= boundary) else return
  edge = knot_between(@knots[above - 1], @knots[above], boundary)
  @knots.truncate(above)
  @knots.push(edge)
}

fn Budget.chance_of_crossing(self, boundary: F64) -> F64 { integrate(@knots, boundary, 0.0, 1.0) }

// Integrates the knots' curve times a normal density, from `start` upward.
fn integrate(knots: [Knot], start: F64, mean: F64, deviation: F64) -> F64 {
  var total = 0.0
  if start < knots[0].z {
    total =
      knots[0].chance * normal_mass((start - mean) / deviation, (knots[0].z - mean) / deviation)
  }

  for index in 1..knots.size {
    right = knots[index]
    if right.z <= start { continue }
    left = knot_between(knots[index - 1], right, max(start, knots[index - 1].z))
    (low, high) = ((left.z - mean) / deviation, (right.z - mean) / deviation)
    if low > highest_z or high < -highest_z { continue }

    slope = (right.chance - left.chance) / (right.z - left.z) * deviation
    mass = normal_mass(low, high)
    total += left.chance * mass + slope * (density(low) - density(high) - low * mass)
  }

  total
}

fn knot_between(left: Knot, right: Knot, z: F64) -> Knot {
  Knot { z, chance: left.chance + (right.chance - left.chance) * (z - left.z) / (right.z - left.z) }
}

// Approximates a falling curve, by halving each segment until it fits.
fn fit_knots(curve: fn(F64) -> F64) -> List<Knot> {
  var knots: List<Knot> = [Knot { z: -highest_z, chance: curve(-highest_z) }]
  var pending: List<Knot> = [Knot { z: highest_z, chance: curve(highest_z) }]
  while pending.pop() is some(right) {
    left = knots[knots.size - 1]
    z = (left.z + right.z) / 2.0
    middle = Knot { z, chance: curve(z) }
    if is_straight(left, middle, right) {
      knots.push(right)
    } else {
      pending.extend([right, middle])
    }
  }

  knots
}

// A long drop never counts as straight, since an S shape also passes through its own midpoint.
fn is_straight(left: Knot, middle: Knot, right: Knot) -> Bool {
  left.chance - right.chance <= 0.02
    and (middle.chance - (left.chance + right.chance) / 2.0).abs() <= tolerance
}

// Returns the z from 0 to `limit` that a normal score exceeds with this chance.
pub fn z_with_tail(chance: F64, limit: F64) -> F64 {
  lowest_z_where(limit, z => upper_tail(z) <= chance)
}

// Bisects for the lowest z from 0 that passes, or returns `limit` if no lower one does.
fn lowest_z_where(limit: F64, passes: fn(F64) -> Bool) -> F64 {
  var low = 0.0, high = limit
  while high - low > 1e-10 {
    middle = (low + high) / 2.0
    if passes(middle) { high = middle } else { low = middle }
  }

  high
}

fn density(z: F64) -> F64 { (-z * z / 2.0).exp() / F64(tau).sqrt() }

fn upper_tail(z: F64) -> F64 { (z / F64(2).sqrt()).erfc() / 2.0 }

fn normal_mass(low: F64, high: F64) -> F64 { upper_tail(low) - upper_tail(high) }
