import ./plan { Direction }
import ./samples { analysis_with }

fn guardrail_with(margin: F64?, better: Direction = :lower) -> Measure {
  Measure { name: "calls", better, margin }
}

test "reaching a boundary stops the experiment at any checkpoint" {
  is_final = each(false, true)
  expect decide(analysis_with(3.5, [-2.49]), [guardrail_with(none)], is_final) == :stop_for_benefit
  expect decide(analysis_with(-2.5, []), [], is_final) == :stop_for_harm
}

test "harm to any guardrail outweighs benefit" {
  guardrails = List.filled(2, guardrail_with(each(none, some(0.1), some(100.0))))
  expect decide(analysis_with(9.0, [5.0, -2.5]), guardrails, each(false, true)) == :stop_for_harm
}

test "short of both boundaries, an experiment runs to its end, even if a guardrail improved" {
  analysis: Analysis? = each(some(analysis_with(3.49, [9.0])), none)
  expect decide(analysis, [guardrail_with(none)], false) == :keep_going
  expect decide(analysis, [guardrail_with(none)], true) == :inconclusive
}

test "a win needs the worse end to be within the margin, unrounded" {
  // The guardrail's interval is from -2.5 to 4.5.
  analysis = analysis_with(9.0, [1.0])
  (better, worst) = each((Direction.higher, 2.5), (Direction.lower, 4.5))
  expect decide(analysis, [guardrail_with(worst, better)], each(false, true)) == :stop_for_benefit

  too_tight = [guardrail_with(worst.nextafter(0.0), better)]
  expect decide(analysis, too_tight, false) == :keep_going
  expect decide(analysis, too_tight, true) == :inconclusive
}

test "a guardrail with no interval holds a win back, but only if it has a margin" {
  var analysis = analysis_with(9.0, [0.0, 0.0])
  missing = each(0, 1)
  analysis.guardrails[missing].interval = none
  var guardrails = List.filled(2, guardrail_with(1e300))
  expect decide(analysis, guardrails, false) == :keep_going
  guardrails[missing] = guardrail_with(none)
  expect decide(analysis, guardrails, false) == :stop_for_benefit
}
