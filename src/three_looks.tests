// Three even looks at 90,000 users, over which fisher.tests and interval.tests work out the exact
// chance of a wrong stop on a yes-or-no measure.
import ./boundaries { Spending }
import ./cohort { Counts }
import ./design { Boundaries, Design }
import ./plan { Plan }
import ./samples { sample_plan }

pub const planned_users = 90_000
const users_per_look = planned_users / 3

pub type TreatedPerMille = Int where 1 <= it <= 999
pub type RatePercent = Int where 1 <= it <= 50

// The cases that are expected over the whole experiment, up to 20.
pub type TenthsOfCases = Int where 0 <= it <= 200

// Returns the users who join for each look.
pub fn wave(treated: TreatedPerMille) -> Counts {
  treatment = users_per_look * treated / 1000
  Counts { control: users_per_look - treatment, treatment }
}

// Returns each look's boundaries, for a plan with one guardrail.
pub fn limits(false_alarm_rate: F64, spending: Spending) -> List<Boundaries> {
  plan = Plan {
    ..sample_plan(),
    planned_users,
    false_alarm_rate,
    benefit_spending: spending,
    harm_spending: spending,
  }

  var looks = Design.new(), found = List<Boundaries>()
  for number in 1..=3 {
    next = looks.next(plan, number, number * users_per_look)
    looks.spend(number * users_per_look, next)
    found.push(next)
  }

  found
}
