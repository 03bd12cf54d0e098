import random

// Returns the boundaries for looks at these numbers of users, of which the last is the whole plan.
fn boundaries_at(looks: [Int], spending: Spending, rate: F64 = 0.025) -> List<F64> {
  var budget = Budget.new(), found = List<F64>()
  for users in looks {
    budget.advance(users)
    boundary = budget.boundary(spending.allowance(rate, F64(users) / F64(looks[looks.size - 1])))
    budget.spend(boundary)
    found.push(boundary)
  }

  found
}

fn rounded(values: [F64]) -> Text { values.map(value => value.to_fixed(3)).join(" ") }

test "one look is an ordinary z test" {
  expect rounded(boundaries_at([500], each(Spending.all))) == "1.960"
}

test "evenly spaced looks match the published Lan-DeMets tables" {
  expect rounded(boundaries_at([1, 2, 3], :obrien_fleming)) == "3.710 2.511 1.993"
  expect rounded(boundaries_at([1, 2, 3, 4], :obrien_fleming)) == "4.333 2.963 2.359 2.014"
  expect rounded(boundaries_at([1, 2, 3, 4, 5], :obrien_fleming)) == "4.877 3.357 2.680 2.290 2.031"
  expect rounded(boundaries_at([1, 2, 3, 4, 5], :pocock)) == "2.438 2.427 2.410 2.397 2.386"
}

test "a look that adds no users, or one in a billion, changes nothing" {
  spending = each(Spending.all)
  plain = boundaries_at([1, 2], spending)
  repeated = boundaries_at([1_000_000_000, 1_000_000_000 + each(0, 1), 2_000_000_000], spending)
  expect repeated[1].is_near(plain[0], 1e-3)
  expect repeated[2].is_near(plain[1], 1e-5)
}

test "a very early look spends nothing" {
  expect rounded(boundaries_at([1, 1_000_000], :obrien_fleming)) == "8.000 1.960"
}

test "any looks spend the whole rate and no more" (steps: [u16; 3], spending: Spending) {
  total = steps.sum(step => Int(step)) + 1
  var budget = Budget.new(), users = 1
  for step in steps {
    users += step
    allowance = spending.allowance(0.025, F64(users) / F64(total))
    budget.advance(users)
    budget.spend(budget.boundary(allowance))
    expect budget.spent <= allowance
  }

  expect budget.spent.is_near(0.025, 1e-9)
}

test "random walks cross uneven boundaries at the planned rate" {
  looks = [300, 310, 311, 2000, 2000, 4500, 9000, 9001, 10_000]
  limits = boundaries_at(looks, each(Spending.all))
  walks = 1_000_000
  var rng = random.new(1), crossings = 0
  for _ in 0..walks {
    var sum = 0.0, seen = 0
    for index, users in looks {
      sum += rng.normal() * F64(users - seen).sqrt()
      seen = users
      if sum / F64(users).sqrt() >= limits[index] {
        crossings += 1
        break
      }
    }
  }

  // The tolerance is three standard errors of the simulation.
  expect (F64(crossings) / F64(walks)).is_near(0.025, 0.00047)
}
