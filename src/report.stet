// What the commands print.
import unicode
import ./cohort { Counts }
import ./decision { Analysis, assess }
import ./design { Design, is_final }
import ./interval { Interval }
import ./monitor { can_test, min_group_size }
import ./plan { Plan }
import ./record { Record }

// Shows the boundaries that the plan would have if its users arrived evenly, split as planned.
pub fn preview(plan: Plan) -> Text {
  var rows: List<List<Text>> = [["checkpoint", "date", "users", "benefit z", "harm z", "spent"]]
  var looks = Design.new()
  for index, date in plan.checkpoints {
    number = index + 1
    users = plan.planned_users.mul_div(number, plan.checkpoints.size, :up)
      else panic("a share of the users is no more than all of them")
    treatment = (F64(users) * plan.treatment_share).round().to_int_clamped(0, users)

    var row: List<Text> = ["{number}", "{date}", "{users}"]
    if can_test(users - treatment, treatment) {
      boundaries = looks.next(plan, number, users)
      looks.spend(users, boundaries)
      row += [
        fixed(boundaries.benefit, 3),
        fixed(boundaries.harm, 3),
        percent(looks.spent(plan), plan.false_alarm_rate),
      ]
    } else {
      row += ["-", "-", percent(looks.spent(plan), plan.false_alarm_rate), "too few users to test"]
    }

    rows.push(row)
    if is_final(plan, number, users) { break }
  }

  unicode.format_table(rows, [:left, :left, :right, :right, :right, :right])
}

// Shows the checkpoint that has just been recorded.
pub fn latest(history: Record) -> Text {
  checkpoint(history, history.checkpoints.size - 1) + next_step(history)
}

pub fn all(history: Record) -> Text {
  List.filled_by(history.checkpoints.size, index => checkpoint(history, index)).join("\n")
    + next_step(history)
}

fn checkpoint(history: Record, index: Int) -> Text {
  plan = history.plan
  done = history.checkpoints[index]
  details = if done.analysis is some(analysis) {
    results(analysis, plan) + intervals(analysis, plan) + held_back(analysis, plan)
  } else {
    "Nothing was tested, since each group needs {min_group_size} users.\n"
  }

  "{plan.name}: checkpoint {index + 1} of {plan.checkpoints.size}, {done.date}\n"
    + "Users: {group_sizes(done.users)}\n"
    + absent_users(done.absent)
    + details
    + "Decision: {done.decision.words}\n"
}

fn absent_users(absent: Counts?) -> Text {
  users = absent else return ""
  "Counted as 0, with no row: {group_sizes(users)}\n"
}

fn results(analysis: Analysis, plan: Plan) -> Text {
  var rows: List<List<Text>> = [
    ["measure", "control", "treatment", "difference", "std error", "variance cut", "z"],
  ]
  for finding in analysis.findings() {
    effect = finding.effect
    places = decimal_places(effect.standard_error)
    var row: List<Text> = [
      finding.measure,
      fixed(effect.control_mean, places),
      fixed(effect.treatment_mean, places),
      fixed(effect.treatment_mean - effect.control_mean, places),
      fixed(effect.standard_error, places),
      percent(effect.variance_removed),
      fixed(effect.z, 3),
    ]
    if analysis.shows_harm(finding) { row.push("harm") }
    rows.push(row)
  }

  benefit = fixed(analysis.boundaries.benefit, 3)
  harm = fixed(analysis.boundaries.harm, 3)
  "Boundaries: benefit if {plan.primary.name} has z >= {benefit}, harm if any z <= {harm}\n"
    + "False alarm rate spent: {percent(analysis.false_alarm_spent, plan.false_alarm_rate)}"
    + " of {percent(plan.false_alarm_rate, plan.false_alarm_rate)}\n\n"
    + unicode.format_table(rows, [:left, :right, :right, :right, :right, :right, :right])
    + "\n"
}

fn intervals(analysis: Analysis, plan: Plan) -> Text {
  if not analysis.has_intervals { return "" }

  var text = "Intervals for the difference, allowing for repeated looks:\n"
  for assessed in assess(plan.measures(), analysis.findings()) {
    text += "{assessed.measure.name}: {ends(assessed.finding.interval)}"
    if assessed.measure.margin is some(margin) {
      verdict = if assessed.misses_margin() { "not shown to be within" } else { "within" }
      text += ", {verdict} its margin of {margin}"
    }

    text += "\n"
  }

  text + "\n"
}

fn held_back(analysis: Analysis, plan: Plan) -> Text {
  names = analysis.held_back_by(plan.guardrails)
  if names.is_empty() { "" } else { "Benefit is held back by: {names.join(", ")}\n" }
}

fn ends(plausible: Interval?) -> Text {
  found = plausible else return "none"
  places = decimal_places(found.high - found.low)
  "{fixed(found.low, places)} to {fixed(found.high, places)}"
}

// A figure that rounds to zero has no sign, which would read as "worse".
fn fixed(figure: F64, places: Int) -> Text {
  text = figure.to_fixed(places)
  if text.to_float() == 0.0 { text.trim_prefix("-") } else { text }
}

// Shows two digits of a standard error or a width, so that a rare event's rate doesn't print as
// zero.
fn decimal_places(spread: F64) -> Int {
  for places in 4..=12 {
    if spread * F64(10).powi(places) >= 10.0 { return places }
  }

  4
}

expect [250.0, 0.002, 0.0002, 0.000003, 0.0].map(decimal_places) == [4, 4, 5, 7, 4]

fn next_step(history: Record) -> Text {
  if history.next_date() is some(date) { "Next checkpoint: {date}\n" } else { "" }
}

pub fn group_sizes(users: Counts) -> Text {
  "{users.control} in control, {users.treatment} in treatment"
}

// Has two decimal places, or enough to show three digits of a share as small as `scale`.
pub fn percent(share: F64, scale: F64 = 1.0) -> Text {
  var places = 2
  while places < 15 and (scale * 100.0 * F64(10).powi(places)).round() < 100.0 { places += 1 }

  // The float for a tie such as 2.675 may be just below it, so `fixed` alone would print 2.67.
  // Rounding first gives the 2.68 that the plan's author would expect.
  "{fixed((share * 100.0).round_to(places), places)}%"
}
