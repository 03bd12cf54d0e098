// Turns a checkpoint's analysis into a decision.
import json { Json }
import ./design { Boundaries }
import ./effect { Effect }
import ./interval { Interval }
import ./plan { Measure }

pub table Decision | words: Str {
  keep_going       | "continue"
  stop_for_benefit | "stop for benefit"
  stop_for_harm    | "stop for harm"
  inconclusive     | "end inconclusively"
}

pub Decision is Json { keep_going as "continue" }

pub data Finding { measure: Text, effect: Effect, interval: Interval? = none }

// `has_intervals` is false if the checkpoint was recorded before intervals were kept.
pub data Analysis {
  boundaries: Boundaries,
  false_alarm_spent: F64,
  primary: Finding,
  guardrails: List<Finding>,
  has_intervals: Bool = false,
}

pub Analysis is Json { omits_defaults = true }

pub fn Analysis.shows_harm(self, finding: Finding) -> Bool { finding.effect.z <= @boundaries.harm }

// Says whether the measure has a margin that it isn't shown to be within.
pub fn Finding.misses_margin(self, measure: Measure) -> Bool {
  margin = measure.margin else return false
  plausible = @interval else return true
  not plausible.is_within(margin, measure.better)
}

// Says whether the z scores call for a stop for benefit, which only a margin can then hold back.
pub fn Analysis.shows_benefit(self) -> Bool {
  @primary.effect.z >= @boundaries.benefit and not @shows_any_harm()
}

fn Analysis.shows_any_harm(self) -> Bool {
  @shows_harm(@primary) or @guardrails.any(finding => @shows_harm(finding))
}

// `analysis` is none if there were too few users to analyze. `guardrails` are the plan's.
pub fn decide(analysis: Analysis?, guardrails: [Measure], is_final: Bool) -> Decision {
  require if analysis is some(found) { found.guardrails.size == guardrails.size }

  // Harm doesn't depend on the margins.
  claim (result is :stop_for_harm) == (analysis is some(found) and is_harmful(found))
  claim (result is :stop_for_benefit)
    == (analysis is some(found)
      and found.primary.effect.z >= found.boundaries.benefit
      and not is_harmful(found)
      and is_within_margins(found, guardrails))
  claim if is_final { result is not :keep_going } else { result is not :inconclusive }

  // Whatever the boundaries are, a treatment that did no better than the control never wins.
  claim if result is :stop_for_benefit { analysis is some(found) and found.primary.effect.z > 0.0 }

  // After a win, no difference that's still plausible is worse than its guardrail's margin.
  claim if result is :stop_for_benefit and analysis is some(found) {
    every index, measure in guardrails {
      every difference: F64 {
        if measure.margin is some(margin) and found.guardrails[index].allows(difference) {
          (if measure.better is :lower { difference } else { -difference }) <= margin
        }
      }
    }
  }

  if analysis is some(found) {
    if found.shows_any_harm() { return :stop_for_harm }

    is_held_back = any index, measure in guardrails {
      found.guardrails[index].misses_margin(measure)
    }

    if found.shows_benefit() and not is_held_back { return :stop_for_benefit }
  }

  if is_final { :inconclusive } else { :keep_going }
}

pub spec fn is_harmful(analysis: Analysis) -> Bool {
  analysis.primary.effect.z <= analysis.boundaries.harm
    or any finding in analysis.guardrails { finding.effect.z <= analysis.boundaries.harm }
}

spec fn is_within_margins(analysis: Analysis, guardrails: [Measure]) -> Bool {
  every index, measure in guardrails {
    if measure.margin is some(margin) {
      analysis.guardrails.get(index)?.interval is some(plausible)
        and if measure.better is :higher {
          -plausible.low <= margin
        } else {
          plausible.high <= margin
        }
    }
  }
}

// Without an interval, nothing has been ruled out.
spec fn Finding.allows(self, difference: F64) -> Bool {
  if @interval is some(plausible) { plausible.low <= difference <= plausible.high }
}
