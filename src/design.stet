// Shares out a plan's false alarm rate. Half is for benefit, and the other half is split evenly
// among the measures, any of which can show harm. So the chances of all the false alarms add up to
// the plan's rate, however the measures are correlated.
import ./boundaries { Budget }
import ./plan { Plan }

// A z score shows benefit at or above `benefit`, and harm at or below `harm`.
pub data Boundaries { benefit: F64, harm: F64 } where harm < 0.0 < benefit

pub type Design { benefit: Budget, harm: Budget }

pub fn Design.new() -> Design { Design { benefit: Budget.new(), harm: Budget.new() } }

// The final checkpoint spends all that's left. `number` counts from 1.
pub fn is_final(plan: Plan, number: Int, users: Int) -> Bool {
  number >= plan.checkpoints.size or users >= plan.planned_users
}

// Works out the boundaries for a new look.
pub fn Design.next(edit self, plan: Plan, number: Int, users: Int) -> Boundaries {
  progress = if is_final(plan, number, users) { 1.0 } else { F64(users) / F64(plan.planned_users) }
  benefit_rate = plan.false_alarm_rate / 2.0
  harm_rate = benefit_rate / F64(plan.guardrails.size + 1)

  @advance(users)
  Boundaries {
    benefit: @benefit.boundary(plan.benefit_spending.allowance(benefit_rate, progress)),
    harm: -@harm.boundary(plan.harm_spending.allowance(harm_rate, progress)),
  }
}

// Charges for a look that was taken with these boundaries.
pub fn Design.spend(edit self, users: Int, boundaries: Boundaries) {
  @advance(users)
  @benefit.spend(boundaries.benefit)
  @harm.spend(-boundaries.harm)
}

// Returns how much of the plan's false alarm rate the looks so far have used.
pub fn Design.spent(self, plan: Plan) -> F64 {
  @benefit.spent + @harm.spent * F64(plan.guardrails.size + 1)
}

fn Design.advance(edit self, users: Int) {
  @benefit.advance(users)
  @harm.advance(users)
}
