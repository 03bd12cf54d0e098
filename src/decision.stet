// Turns a checkpoint's analysis into a decision.
import json { Json }
import ./design { Boundaries }
import ./effect { Effect }
import ./interval { Interval }

pub table Decision | words: Str {
  keep_going       | "continue"
  stop_for_benefit | "stop for benefit"
  stop_for_harm    | "stop for harm"
  inconclusive     | "end inconclusively"
}

pub Decision is Json { keep_going as "continue" }

pub data Finding { measure: Text, effect: Effect, interval: Interval? = none }

// `has_intervals` is false if the checkpoint was recorded before intervals were kept.
pub data Analysis {
  boundaries: Boundaries,
  false_alarm_spent: F64,
  primary: Finding,
  guardrails: List<Finding>,
  has_intervals: Bool = false,
}

pub Analysis is Json { omits_defaults = true }

pub fn Analysis.shows_harm(self, finding: Finding) -> Bool { finding.effect.z <= @boundaries.harm }

// `analysis` is none if there were too few users to analyze.
pub fn decide(analysis: Analysis?, is_final: Bool) -> Decision {
  claim (result is :stop_for_harm) == (analysis is some(found) and is_harmful(found))
  claim (result is :stop_for_benefit)
    == (analysis is some(found)
      and found.primary.effect.z >= found.boundaries.benefit
      and not is_harmful(found))
  claim if is_final { result is not :keep_going } else { result is not :inconclusive }

  // Whatever the boundaries are, a treatment that did no better than the control never wins.
  claim if result is :stop_for_benefit { analysis is some(found) and found.primary.effect.z > 0.0 }

  if analysis is some(found) {
    if found.shows_harm(found.primary)
        or found.guardrails.any(finding => found.shows_harm(finding)) {
      return :stop_for_harm
    }

    if found.primary.effect.z >= found.boundaries.benefit { return :stop_for_benefit }
  }

  if is_final { :inconclusive } else { :keep_going }
}

pub spec fn is_harmful(analysis: Analysis) -> Bool {
  analysis.primary.effect.z <= analysis.boundaries.harm
    or any finding in analysis.guardrails { finding.effect.z <= analysis.boundaries.harm }
}
