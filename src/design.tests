// Simulates experiments in which the treatment does nothing, through the real estimates, boundaries
// and decisions. The boundaries are worked out once, since they depend only on the users' number.
import random
import ./cohort { Group, Observation, Reading }
import ./decision { Analysis, Decision, Finding, decide }
import ./effect { estimate }
import ./samples { sample_plan }

const looks = [250, 400, 600]

// Savings are skewed, a fifth of the users are new, and calls are rare.
fn simulate_experiment(
  edit rng: random.Rng,
  limits: [Boundaries],
  treatment_share: F64,
) -> Decision {
  var saved = List<Observation>(), calls = List<Observation>()
  for index, users in looks {
    while saved.size < users {
      group: Group = if rng.chance(treatment_share) { :treatment } else { :control }
      habit = rng.normal().exp()
      value = habit * (0.5 * rng.normal()).exp()
      before: F64? = if rng.chance(0.2) { none } else { habit }
      saved.push(Observation { group, reading: Reading { value, before } })

      call_count = if rng.chance(0.05) { 1.0 } else { 0.0 }
      calls.push(Observation { group, reading: Reading { value: call_count, before: none } })
    }

    analysis = Analysis {
      boundaries: limits[index],
      false_alarm_spent: 0.0,
      primary: Finding { measure: "saved", effect: estimate(saved, :higher) },
      guardrails: [Finding { measure: "calls", effect: estimate(calls, :lower) }],
    }

    decision = decide(analysis, is_final: false)
    if decision is not :keep_going { return decision }
  }

  :inconclusive
}

fn false_alarm_rate(limits: [Boundaries], treatment_share: F64, experiments: Size) -> F64 {
  var rng = random.new(3)
  decisions =
    List.filled_by(experiments, _ => simulate_experiment(edit rng, limits, treatment_share))
  F64(decisions.count(decision => decision is not :inconclusive)) / F64(experiments)
}

test "false alarms stay within the plan's rate" {
  set_time_limit(120s)
  var design = Design.new(), limits = List<Boundaries>()
  for index, users in looks {
    limits.push(design.next(sample_plan(), index + 1, users))
    design.spend(users, limits[index])
  }

  expect design.spent(sample_plan()).is_near(0.05, 1e-9)
  expect 0.035 <= false_alarm_rate(limits, 0.5, 20_000) <= 0.05
  for share in [0.2, 0.8] { expect false_alarm_rate(limits, share, 20_000) <= 0.05 }
}

test "peeking with an ordinary test would more than double them" {
  limits = List.filled(3, Boundaries { benefit: 1.96, harm: -1.96 })
  expect false_alarm_rate(limits, 0.5, 2000) > 0.1
}
