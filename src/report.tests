import ./cohort { Group, Reading }
import ./record { Checkpoint }
import ./samples { User, analysis_with, day, look_at, sample_plan }

type PlannedUsers = Int where 1 <= it <= 400
type Sixteenths = Int where 1 <= it <= 15
type CheckpointCount = Int where 1 <= it <= 5

// Users arrive as evenly as they can, and are split as closely to the plan as they can be. Nobody's
// outcome varies, so the experiment doesn't stop early.
fn even_arrivals(plan: Plan) -> List<User> {
  readings = plan.measures().map(_ => Reading { value: 0.0, before: none })
  var users = List<User>(), treated = 0
  for number in 0..plan.planned_users {
    is_treated = F64(treated) + 0.5 <= F64(number + 1) * plan.treatment_share
    if is_treated { treated += 1 }
    group: Group = if is_treated { :treatment } else { :control }
    wave = number * plan.checkpoints.size / plan.planned_users
    users.push(User { id: "u{number}", group, joined: 1 + wave * 10, readings })
  }

  users
}

// Runs the experiment to its end.
fn even_experiment(plan: Plan) -> Record {
  users = even_arrivals(plan)
  var history = Record.new(plan)
  while history.next_date() is not none { _ = look_at(edit history, users) }
  history
}

fn expect_preview_to_come_true(plan: Plan) {
  expected = even_experiment(plan).checkpoints.map(done => {
    limits = match done.analysis {
      some(found) => "{found.boundaries.benefit.to_fixed(3)} {found.boundaries.harm.to_fixed(3)}"
      none => "- -"
    }

    "{done.date} {done.users.total()} {limits}"
  })

  expect preview(plan).lines()[1..].map(row => row.words().list()[1..5].join(" ")) == expected
}

fn plan_for(planned_users: Int, treatment_share: F64, checkpoints: Size) -> Plan {
  dates = List.filled_by(checkpoints, index => day(10 + index * 10))
  Plan { ..sample_plan(), checkpoints: dates, planned_users, treatment_share }
}

test "any preview is what check records if users arrive evenly" (
  planned_users: PlannedUsers,
  treated: Sixteenths,
  checkpoints: CheckpointCount,
) {
  set_time_limit(120s)
  expect_preview_to_come_true(plan_for(planned_users, F64(treated) / 16.0, checkpoints))
}

test "a preview is right on both sides of 30 users in either group" {
  expect_preview_to_come_true(plan_for(each(290, 300), each(0.1, 0.9), 1))
}

// Rounding can leave a measure that wasn't adjusted with a variance cut like this.
expect percent(-2e-16) == "0.00%"

// A tie is rounded up, even if its float is just below it.
expect percent(0.02675) == "2.68%" and fixed(0.02675 * 100.0, 2) == "2.67"

type Digits = Int where 100 <= it <= 500
type Exponent = Int where -11 <= it <= -3

test "any false alarm rate is printed to three digits" (digits: Digits, exponent: Exponent) {
  rate = F64.from_decimal(digits, exponent)
  plan = Plan { ..plan_for(60, 0.5, 1), false_alarm_rate: rate }
  words = (preview(plan) + latest(even_experiment(plan))).words().list()

  // The only checkpoint spends it all. The percentages after these three are variance cuts.
  for printed in words.filter_map(word => word.strip_suffix("%"))[..3] {
    expect printed.to_float() is some(number) and number.is_near(rate * 100.0, rate * 1e-6)
  }
}

expect ends(Interval { low: -0.00012341, high: 0.00012341 }) == "-0.00012 to 0.00012"
expect ends(Interval { low: 0.00001, high: 0.00003 }) == "0.000010 to 0.000030"

test "a new checkpoint says so if no measure has an interval" {
  expect latest(even_experiment(plan_for(60, 0.5, 1)))
    .ends_with("repeated looks:\nsaved: none\ncalls: none\n\nDecision: end inconclusively\n")
}

type Scale = Int where -16 <= it <= -3

// Gives every figure of a measure that can be negative the same value.
fn expect_signs_only_on_digits(figure: F64) {
  var analysis = analysis_with(figure, [])
  analysis.primary.effect.control_mean = figure
  analysis.primary.effect.treatment_mean = figure * 2.0
  analysis.primary.effect.variance_removed = figure
  analysis.primary.interval = Interval { low: figure, high: figure }

  var history = Record.new(Plan { ..sample_plan(), guardrails: [] })
  history.add(Checkpoint {
    date: day(10),
    recorded_on: day(10),
    users: Counts { control: 50, treatment: 50 },
    analysis,
    decision: :keep_going,
  })

  // Those are the two means, the difference, the variance cut, z and the interval's ends.
  lines = all(history).lines().filter(line => line.starts_with("saved"))
  words = lines.join(" ").words().map(word => "{word.trim_suffix("%")}")
  for at in [1, 2, 3, 5, 6, 8, 10] {
    number = words[at].to_float() else panic("it's a figure")
    expect words[at].starts_with("-") == (figure < 0.0 and number != 0.0)
  }
}

test "any figure has a minus sign exactly if it's negative and doesn't round to zero" (
  digits: i8,
  scale: Scale,
) {
  expect_signs_only_on_digits(F64(digits) * F64(10).powi(scale))
}

test "a figure keeps its sign from the first digit that shows" {
  expect_signs_only_on_digits(each(-0.0, -1e-300, -0.000049, -0.000051, -0.00049, -0.00051, -1.0))
}
