fn finding_with(z: F64) -> Finding {
  effect = Effect {
    control_mean: 0.0,
    treatment_mean: z,
    standard_error: 1.0,
    z,
    variance_removed: 0.0,
  }

  Finding { measure: "any", effect }
}

fn analysis_with(primary: F64, guardrails: [F64]) -> Analysis {
  Analysis {
    boundaries: Boundaries { benefit: 3.0, harm: -2.0 },
    false_alarm_spent: 0.01,
    primary: finding_with(primary),
    guardrails: guardrails.map(finding_with),
  }
}

test "reaching a boundary stops the experiment at any checkpoint" {
  is_final = each(false, true)
  expect decide(analysis_with(3.0, [-1.99]), is_final) == :stop_for_benefit
  expect decide(analysis_with(-2.0, []), is_final) == :stop_for_harm
}

test "harm to any guardrail outweighs benefit" {
  expect decide(analysis_with(9.0, [5.0, -2.0]), each(false, true)) == :stop_for_harm
}

test "otherwise it continues until the final checkpoint, even if a guardrail has improved" {
  analysis: Analysis? = each(some(analysis_with(2.99, [9.0])), none)
  expect decide(analysis, false) == :keep_going
  expect decide(analysis, true) == :inconclusive
}
