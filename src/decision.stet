// Turns a checkpoint's analysis into a decision.
import json { Json }
import ./design { Boundaries }
import ./effect { Effect }
import ./interval { Interval }
import ./plan { Measure }

pub table Decision | words: Str {
  keep_going       | "continue"
  stop_for_benefit | "stop for benefit"
  stop_for_harm    | "stop for harm"
  inconclusive     | "end inconclusively"
}

pub Decision is Json { keep_going as "continue" }

pub data Finding { measure: Text, effect: Effect, interval: Interval? = none }

// `has_intervals` is false if the checkpoint was recorded before intervals were kept.
pub data Analysis {
  boundaries: Boundaries,
  false_alarm_spent: F64,
  primary: Finding,
  guardrails: List<Finding>,
  has_intervals: Bool = false,
}

pub Analysis is Json { omits_defaults = true }

// The primary measure's comes first, as in the plan.
pub fn Analysis.findings(self) -> List<Finding> { [@primary] + @guardrails }

pub fn Analysis.shows_harm(self, finding: Finding) -> Bool { finding.effect.z <= @boundaries.harm }

// One of the plan's measures, with what was found for it.
pub data Assessment { measure: Measure, finding: Finding }

// An analysis has a finding for each of its plan's measures, in the same order.
pub fn assess(measures: [Measure], findings: [Finding]) -> List<Assessment> {
  require findings.size == measures.size

  List.filled_by(measures.size, at => Assessment { measure: measures[at], finding: findings[at] })
}

// Says whether the measure has a margin that it isn't shown to be within.
pub fn Assessment.misses_margin(self) -> Bool {
  margin = @measure.margin else return false
  plausible = @finding.interval else return true
  not plausible.is_within(margin, @measure.better)
}

// Says whether the z scores call for a stop for benefit, which only a margin can then hold back.
fn Analysis.shows_benefit(self) -> Bool {
  @primary.effect.z >= @boundaries.benefit and not @shows_any_harm()
}

// Returns the names of the plan's `guardrails` whose margins are all that prevents a win.
pub fn Analysis.held_back_by(self, guardrails: [Measure]) -> List<Text> {
  require @guardrails.size == guardrails.size

  claim result.is_empty() == (not @shows_benefit() or is_within_margins(self, guardrails))

  if not @shows_benefit() { return [] }
  assess(guardrails, @guardrails)
    .filter(guardrail => guardrail.misses_margin())
    .map(guardrail => guardrail.measure.name)
}

fn Analysis.shows_any_harm(self) -> Bool {
  @shows_harm(@primary) or @guardrails.any(finding => @shows_harm(finding))
}

// `analysis` is none if there were too few users to analyze. `guardrails` are the plan's.
pub fn decide(analysis: Analysis?, guardrails: [Measure], is_final: Bool) -> Decision {
  require if analysis is some(found) { found.guardrails.size == guardrails.size }

  // Harm doesn't depend on the margins.
  claim (result is :stop_for_harm) == (analysis is some(found) and is_harmful(found))
  claim (result is :stop_for_benefit)
    == (analysis is some(found)
      and found.primary.effect.z >= found.boundaries.benefit
      and not is_harmful(found)
      and is_within_margins(found, guardrails))
  claim if is_final { result is not :keep_going } else { result is not :inconclusive }

  // Whatever the boundaries are, a treatment that did no better than the control never wins.
  claim if result is :stop_for_benefit { analysis is some(found) and found.primary.effect.z > 0.0 }

  // After a win, no difference that's still plausible is worse than its guardrail's margin.
  claim if result is :stop_for_benefit and analysis is some(found) {
    every index, measure in guardrails {
      every difference: F64 {
        if measure.margin is some(margin) and found.guardrails[index].allows(difference) {
          (if measure.better is :lower { difference } else { -difference }) <= margin
        }
      }
    }
  }

  if analysis is some(found) {
    if found.shows_any_harm() { return :stop_for_harm }
    if found.shows_benefit() and found.held_back_by(guardrails).is_empty() {
      return :stop_for_benefit
    }
  }

  if is_final { :inconclusive } else { :keep_going }
}

pub spec fn is_harmful(analysis: Analysis) -> Bool {
  analysis.primary.effect.z <= analysis.boundaries.harm
    or any finding in analysis.guardrails { finding.effect.z <= analysis.boundaries.harm }
}

spec fn is_within_margins(analysis: Analysis, guardrails: [Measure]) -> Bool {
  every index, measure in guardrails {
    if measure.margin is some(margin) {
      analysis.guardrails.get(index)?.interval is some(plausible)
        and if measure.better is :higher {
          -plausible.low <= margin
        } else {
          plausible.high <= margin
        }
    }
  }
}

// Without an interval, nothing has been ruled out.
spec fn Finding.allows(self, difference: F64) -> Bool {
  if @interval is some(plausible) { plausible.low <= difference <= plausible.high }
}
