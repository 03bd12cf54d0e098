import random
import ./boundaries { Spending }
import ./chances { Look, chance_of_stopping, is_close, planned_chance }
import ./cohort { Group, Observation, Reading }
import ./decision { Analysis, Decision, Finding, decide }
import ./effect { estimate }
import ./plan { Measure }
import ./samples { sample_plan }

// Takes three looks, and compares the chance of each kind of false alarm so far with the plan's.
fn expect_planned_spending(plan: Plan, sizes: [Int; 3]) {
  measures = F64(plan.guardrails.size + 1)
  var design = Design.new(), benefit = List<Look>(), harm = List<Look>()
  for index, users in sizes {
    limits = design.next(plan, index + 1, users)
    design.spend(users, limits)
    benefit.push(Look { users, boundary: limits.benefit })
    harm.push(Look { users, boundary: -limits.harm })

    share = if index == 2 { 1.0 } else { F64(users) / F64(plan.planned_users) }
    for_benefit = planned_chance(plan.benefit_spending, plan.false_alarm_rate / 2.0, share)
    for_harm = planned_chance(plan.harm_spending, plan.false_alarm_rate / 2.0 / measures, share)
    expect is_close(chance_of_stopping(benefit), for_benefit)
    expect is_close(chance_of_stopping(harm), for_harm)
    expect is_close(design.spent(plan), for_benefit + for_harm * measures)
  }

  // Even if no two alarms ever came together, they'd add up to the plan's rate.
  total = chance_of_stopping(benefit) + chance_of_stopping(harm) * measures
  expect is_close(total, plan.false_alarm_rate)
}

fn guardrails_of(count: Size) -> List<Measure> {
  List.filled_by(count, index => Measure { name: "guardrail_{index}", better: :lower })
}

test "the plan's own rate, spending and guardrails set the boundaries" {
  plan = Plan {
    ..sample_plan(),
    planned_users: 1000,
    false_alarm_rate: each(1e-9, 0.01, 0.5),
    benefit_spending: each(Spending.all),
    harm_spending: each(Spending.all),
    guardrails: guardrails_of(each(0, 3)),
  }

  expect_planned_spending(plan, [150, 700, 900])
}

type Arrivals = Int where 20 <= it <= 1000
type RatePerMille = Int where 1 <= it <= 500
type GuardrailCount = Int where 0 <= it <= 20

test "any plan's false alarms are spent as it says, however its users arrive" (
  arrivals: [Arrivals; 3],
  planned_for_last: Arrivals,
  rate: RatePerMille,
  benefit_spending: Spending,
  harm_spending: Spending,
  guardrails: GuardrailCount,
) {
  set_time_limit(120s)
  second = arrivals[0] + arrivals[1]
  plan = Plan {
    ..sample_plan(),
    planned_users: second + planned_for_last,
    false_alarm_rate: F64(rate) / 1000.0,
    benefit_spending,
    harm_spending,
    guardrails: guardrails_of(guardrails),
  }

  expect_planned_spending(plan, [arrivals[0], second, second + arrivals[2]])
}

// The rest simulates experiments in which the treatment does nothing, through the real estimates,
// boundaries and decisions. The boundaries are worked out once, since they depend only on the
// users' number.
const looks = [250, 400, 600]

// Savings are skewed, a fifth of the users are new, and calls are rare.
fn simulate_experiment(
  edit rng: random.Rng,
  limits: [Boundaries],
  treatment_share: F64,
) -> Decision {
  guardrails = sample_plan().guardrails
  var saved = List<Observation>(), calls = List<Observation>()
  for index, users in looks {
    while saved.size < users {
      group: Group = if rng.chance(treatment_share) { :treatment } else { :control }
      habit = rng.normal().exp()
      value = habit * (0.5 * rng.normal()).exp()
      before: F64? = if rng.chance(0.2) { none } else { habit }
      saved.push(Observation { group, reading: Reading { value, before } })

      call_count = if rng.chance(0.05) { 1.0 } else { 0.0 }
      calls.push(Observation { group, reading: Reading { value: call_count, before: none } })
    }

    analysis = Analysis {
      boundaries: limits[index],
      false_alarm_spent: 0.0,
      primary: Finding { measure: "saved", effect: estimate(saved, :higher) },
      guardrails: [Finding { measure: "calls", effect: estimate(calls, :lower) }],
    }

    decision = decide(analysis, guardrails, is_final: false)
    if decision is not :keep_going { return decision }
  }

  :inconclusive
}

fn false_alarm_rate(limits: [Boundaries], treatment_share: F64, experiments: Size) -> F64 {
  var rng = random.new(3)
  decisions =
    List.filled_by(experiments, _ => simulate_experiment(edit rng, limits, treatment_share))
  F64(decisions.count(decision => decision is not :inconclusive)) / F64(experiments)
}

test "false alarms stay within the plan's rate" {
  set_time_limit(120s)
  var design = Design.new(), limits = List<Boundaries>()
  for index, users in looks {
    limits.push(design.next(sample_plan(), index + 1, users))
    design.spend(users, limits[index])
  }

  expect design.spent(sample_plan()).is_near(0.05, 1e-9)
  expect 0.035 <= false_alarm_rate(limits, 0.5, 20_000) <= 0.05
  for share in [0.2, 0.8] { expect false_alarm_rate(limits, share, 20_000) <= 0.05 }
}

test "peeking with an ordinary test would more than double the false alarms" {
  limits = List.filled(3, Boundaries { benefit: 1.96, harm: -1.96 })
  expect false_alarm_rate(limits, 0.5, 2000) > 0.1
}
