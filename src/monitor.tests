import random
import ./boundaries { Spending }
import ./chances { Look, chance_of_stopping, exact_z, is_close, planned_chance }
import ./cohort { Group, Observation, Reading }
import ./decision { Decision }
import ./interval { Interval }
import ./plan { Direction, Measure, Plan }
import ./samples { User, day, look_at, sample_plan }

// Each wave is a day, and how many users joined the control and the treatment on it. They alternate
// between 0 and 1 on both measures, to which the treatment adds `saved` and `calls`.
fn arrivals(waves: [(Int, Int, Int)], saved: F64 = 0.0, calls: F64 = 0.0) -> List<User> {
  var users = List<User>()
  for (joined, control, treatment) in waves {
    for index in 0..control + treatment {
      (group, dose) = if index < control { (Group.control, 0.0) } else { (Group.treatment, 1.0) }
      base = F64(users.size % 2)
      readings = [saved, calls].map(lift => Reading { value: base + dose * lift, before: none })
      users.push(User { id: "{joined}-{index}", group, joined, readings })
    }
  }

  users
}

fn Checkpoint.benefit_boundary(self) -> Text? {
  @analysis.map(analysis => analysis.boundaries.benefit.to_fixed(3))
}

const even_waves = [(1, 100, 100), (11, 100, 100), (21, 100, 100)]

test "an experiment with no effect follows the planned boundaries and ends inconclusively" {
  var history = Record.new(sample_plan())
  for _ in 0..3 { _ = look_at(edit history, arrivals(even_waves)) }
  expect history.checkpoints.map(done => done.decision) == [:keep_going, :keep_going, :inconclusive]
  expect history.checkpoints.filter_map(done => done.benefit_boundary())
    == ["3.710", "2.511", "1.993"]
  expect look_at(edit history, arrivals(even_waves)) fails :ended
}

test "an effect stops an experiment early" {
  (saved, calls, expected) = each(
    (0.5, -0.5, Decision.stop_for_benefit),
    (-0.5, 0.0, Decision.stop_for_harm),
    (0.5, 0.5, Decision.stop_for_harm),
  )
  var history = Record.new(sample_plan())
  expect look_at(edit history, arrivals(even_waves, saved, calls)).decision == expected
  expect look_at(edit history, arrivals(even_waves)) fails :ended
}

test "an implausible split blocks any verdict, and uses up no checkpoint" {
  saved = each(-5.0, 0.0, 5.0)
  var history = Record.new(sample_plan())
  expect look_at(
    edit history,
    arrivals([(1, 100, 200), (5, 200, 100)], saved),
  ) fails ImplausibleSplit { population: :finished, .. }

  expect look_at(
    edit history,
    arrivals([(1, 100, 100), (9, 100, 0)], saved),
  ) fails ImplausibleSplit { population: :assigned, .. }

  expect look_at(edit history, arrivals([(1, 100, 100), (10, 100, 0)], saved)).date == day(10)
}

test "checkpoints with too few users test nothing and spend nothing" {
  waves = [(11, 29, 31), (21, 1, 0)]
  var history = Record.new(sample_plan())
  for _ in 0..2 {
    expect look_at(edit history, arrivals(waves, saved: 5.0)).analysis is none
  }

  expect look_at(edit history, arrivals(waves)).benefit_boundary() == "1.960"
}

test "each group needs 30 users of its own" {
  (control, treatment) = (each(29, 30, 45), each(29, 30, 45))
  var history = Record.new(sample_plan())
  done = look_at(edit history, arrivals([(1, control, treatment)], saved: 5.0))
  expect done.decision
    == if control == 29 or treatment == 29 { :keep_going } else { :stop_for_benefit }
}

test "both splits are tested against the plan's own share" {
  var history = Record.new(Plan { ..sample_plan(), treatment_share: 0.2 })
  expect look_at(edit history, arrivals([(1, 100, 100), (5, 300, 0)])) fails ImplausibleSplit {
    population: :finished,
    ..,
  }

  expect look_at(edit history, arrivals([(1, 160, 40), (5, 40, 160)])) fails ImplausibleSplit {
    population: :assigned,
    ..,
  }

  expect look_at(edit history, arrivals([(1, 160, 40), (5, 160, 40)])).users
    == Counts { control: 160, treatment: 40 }
}

test "an earlier look is charged for its recorded boundaries, which aren't worked out again" {
  var history = Record.new(sample_plan())
  _ = look_at(edit history, arrivals([(1, 60, 60)]))
  recorded = history.checkpoints[0].analysis else panic("there were enough users")
  history = Record.parse(history.to_json().replace("{recorded.boundaries.benefit}", "2.2"))

  last = look_at(edit history, arrivals([(1, 60, 60), (11, 250, 250)])).analysis
    else panic("there were enough users")
  looks = [
    Look { users: 120, boundary: 2.2 },
    Look { users: 620, boundary: last.boundaries.benefit },
  ]
  expect is_close(chance_of_stopping(looks), 0.025)
}

test "reaching the planned users makes a checkpoint the final one" {
  var history = Record.new(sample_plan())
  done = look_at(edit history, arrivals([(1, 300, each(300, 340))]))
  expect (done.decision, done.benefit_boundary()) == (:inconclusive, "1.960")
}

test "if nobody else joins, the final checkpoint is an ordinary test" {
  var history = Record.new(sample_plan())
  for _ in 0..3 { _ = look_at(edit history, arrivals([(1, 100, 100)])) }
  expect history.checkpoints.filter_map(done => done.benefit_boundary())
    == ["3.710", "3.710", "1.960"]
}

test "an export of only the latest users is refused" {
  var history = Record.new(sample_plan())
  _ = look_at(edit history, arrivals(even_waves))
  expect look_at(edit history, arrivals([(11, 150, 150)])) fails LostUsers { .. }
}

test "users who hadn't finished by the last checkpoint don't make up for lost ones" {
  (control, treatment) = each((99, 100), (100, 99))
  var history = Record.new(Plan { ..sample_plan(), observation_days: 3 })
  _ = look_at(edit history, arrivals([(1, 100, 100)]))
  expect look_at(edit history, arrivals([
    (1, control, treatment),
    (each(7, 9), 50, 50),
  ])) fails LostUsers { .. }
}

test "users who were logged late are welcome, but can't stand in for those who counted" {
  size = each(100, 2000)
  var history = Record.new(Plan { ..sample_plan(), planned_users: 9000 })
  _ = look_at(edit history, arrivals([(1, size, size)]))
  expect look_at(edit history, arrivals([(1, size, size - 40), (2, 50, 50)])) fails ChangedUsers {
    ..,
  }

  expect look_at(edit history, arrivals([(1, size, size), (2, 1, 0)])).users.total() == 2 * size + 1
}

test "one replaced user is noticed, even if they aren't in the sample" {
  var history = Record.new(Plan { ..sample_plan(), planned_users: 9000 })
  done = look_at(edit history, arrivals([(1, 2000, 2000)]))
  expect done.fingerprint is some(counted) and not counted.sample.has("1-3999")
  expect look_at(edit history, arrivals([(1, 2000, 1999), (2, 0, 1)])) fails ChangedUsers { .. }
}

test "users are compared with the latest checkpoint, and not just the first" {
  var history = Record.new(sample_plan())
  for _ in 0..2 { _ = look_at(edit history, arrivals(even_waves)) }
  expect look_at(edit history, arrivals([(1, 100, 100), (12, 100, 100)])) fails ChangedUsers { .. }
}

test "an experiment that began without fingerprints goes on, and gains one" {
  var other = Record.new(sample_plan()), history = Record.new(sample_plan())
  history.add(Checkpoint { ..look_at(edit other, arrivals(even_waves)), fingerprint: none })
  expect look_at(edit history, arrivals([(1, 99, 100)])) fails LostUsers { .. }
  expect look_at(edit history, arrivals(even_waves)).fingerprint is not none
}

test "outcomes aren't compared with a checkpoint that kept none, but are with the next" {
  var other = Record.new(sample_plan()), history = Record.new(sample_plan())
  first = look_at(edit other, arrivals(even_waves))
  fingerprint = each(none, first.fingerprint.map(kept => Fingerprint { ..kept, outcomes: Map() }))
  history.add(Checkpoint { ..first, fingerprint })
  expect not history.to_json().contains("outcomes")

  history = Record.parse(history.to_json())
  expect look_at(edit history, arrivals(even_waves, saved: 0.01)).decision == :keep_going
  expect look_at(edit history, arrivals(even_waves)) fails ChangedOutcomes {
    number: 2,
    changed: 200,
    sampled: 400,
    ..,
  }
}

test "outcomes aren't compared with a checkpoint that tested nothing" {
  waves = [(1, 40, 29), (11, 100, 100)]
  var history = Record.new(sample_plan())
  expect look_at(edit history, arrivals(waves)).analysis is none
  expect look_at(edit history, arrivals(waves, saved: 5.0)).decision == :stop_for_benefit
}

test "a large checkpoint's limit is 5% of its sample, whoever else has changed" {
  readings = List.filled(2, Reading { value: 0.0, before: none })
  var users = List.filled_by(4000, index => User {
    id: "u{index}",
    group: Group.all[index % 2],
    joined: 1,
    readings,
  })

  var history = Record.new(Plan { ..sample_plan(), planned_users: 9000 })
  sample = look_at(edit history, users).fingerprint?.sample else panic("it has a fingerprint")

  excess = each(0, 1)
  kept = Set.of(sample.keys()[sample.size / 20 + excess..])
  for edit user in users {
    if not kept.has(user.id) { user.readings[1].value = 1.0 }
  }

  if excess == 0 {
    expect look_at(edit history, users) succeeds
  } else {
    expect look_at(edit history, users) fails ChangedOutcomes { .. }
  }
}

// Records one checkpoint, at which both measures are yes or no, and have the same answers.
fn expect_exact_scores(users: Counts, cases: Counts) {
  var history = Record.new(Plan {
    ..sample_plan(),
    treatment_share: F64(users.treatment) / F64(users.total()),
    primary: Measure { name: "signed_up", better: :higher, yes_no: true },
    guardrails: [Measure { name: "fraud", better: :lower, yes_no: true }],
  })

  var everyone = List<User>()
  for (group, size, yeses) in [
    (Group.control, users.control, cases.control),
    (Group.treatment, users.treatment, cases.treatment),
  ] {
    for index in 0..size {
      reading = Reading { value: if index < yeses { 1.0 } else { 0.0 }, before: none }
      everyone.push(User { id: "u{everyone.size}", group, joined: 1, readings: [reading, reading] })
    }
  }

  found = look_at(edit history, everyone).analysis else panic("there were enough users")
  expect found.primary.effect.z.is_near(exact_z(users, cases), 1e-9)
  expect found.guardrails[0].effect.z.is_near(-exact_z(users, cases), 1e-9)
}

type GroupSize = Int where 30 <= it <= 400

test "any yes-or-no measure's z says exactly how rarely chance would do that" (
  control: GroupSize,
  treatment: GroupSize,
  control_cases: u16,
  treatment_cases: u16,
) {
  cases = Counts {
    control: Int(control_cases) % (control + 1),
    treatment: Int(treatment_cases) % (treatment + 1),
  }

  expect_exact_scores(Counts { control, treatment }, cases)
}

test "a yes-or-no measure's z is exact for few cases or many, in either group" {
  (control, treatment) = each((1900, 100), (100, 1900), (100, 100))
  cases = Counts { control: each(0, 1, 4, 100), treatment: each(0, 1, 4, 100) }
  expect_exact_scores(Counts { control, treatment }, cases)
}

// The rest runs whole experiments with generated plans, and compares them with a plain model.
type Day = Int where 1 <= it <= 30
type Period = Int where 1 <= it <= 12
type Tens = Int where 1 <= it <= 15
type TreatedInTen = Int where 1 <= it <= 9
type PlannedUsers = Int where 200 <= it <= 900
type ModestRatePercent = Int where 1 <= it <= 20
type Directions = List<Direction> where 1 <= it.size <= 4

data Settings {
  planned_users: PlannedUsers,
  period: Period,
  treated: TreatedInTen,
  rate: ModestRatePercent,
  benefit_spending: Spending,
  harm_spending: Spending,
  directions: Directions,
}

fn plan_with(settings: Settings) -> Plan {
  measures = List.filled_by(settings.directions.size, index => Measure {
    name: "measure_{index}",
    better: settings.directions[index],
  })

  Plan {
    name: "generated",
    checkpoints: [day(12), day(18), day(25), day(33)],
    planned_users: settings.planned_users,
    observation_days: settings.period,
    treatment_share: F64(settings.treated) / 10.0,
    false_alarm_rate: F64(settings.rate) / 100.0,
    benefit_spending: settings.benefit_spending,
    harm_spending: settings.harm_spending,
    primary: measures[0],
    guardrails: measures[1..],
  }
}

// Users join in tens, which are split exactly as planned. Their readings are only noise.
fn users_of(settings: Settings, waves: [(Day, Tens)]) -> List<User> {
  var rng = random.new(4), users = List<User>()
  for (joined, tens) in waves {
    for index in 0..tens * 10 {
      group: Group = if index % 10 < settings.treated { :treatment } else { :control }
      readings = settings.directions.map(_ => Reading { value: rng.normal(), before: rng.normal() })
      users.push(User { id: "u{users.size}", group, joined, readings })
    }
  }

  users
}

// A second look at the very same users only matters if its boundary is lower.
fn add_look(edit looks: List<Look>, users: Int, boundary: F64) {
  if edit looks.last() is some(last) and last.users == users {
    last.boundary = min(last.boundary, boundary)
  } else {
    looks.push(Look { users, boundary })
  }
}

fn expect_findings(analysis: Analysis, settings: Settings, finished: [User]) {
  findings = [analysis.primary] + analysis.guardrails
  expect findings.size == settings.directions.size
  for index, better in settings.directions {
    sample = finished.map(user => Observation { group: user.group, reading: user.readings[index] })
    found = effect.estimate(sample, better)
    difference = found.treatment_mean - found.control_mean
    reach = analysis.boundaries.benefit * found.standard_error
    expect findings[index] == Finding {
      measure: "measure_{index}",
      effect: found,
      interval: Interval { low: difference - reach, high: difference + reach },
    }
  }
}

fn expect_to_follow_plan(settings: Settings, waves: [(Day, Tens)]) {
  plan = plan_with(settings)
  users = users_of(settings, waves)
  measures = F64(settings.directions.size)
  var history = Record.new(plan), benefit = List<Look>(), harm = List<Look>()
  for cutoff in [12, 18, 25, 33] {
    finished = users.filter(user => user.joined + settings.period < cutoff)
    treatment = finished.count(user => user.group is :treatment)
    control = finished.size - treatment
    is_last = cutoff == 33 or finished.size >= settings.planned_users

    done = look_at(edit history, users)
    expect (done.date, done.users) == (day(cutoff), Counts { control, treatment })
    expect (done.analysis is none) == (control < 30 or treatment < 30)
    if done.analysis is some(analysis) {
      expect_findings(analysis, settings, finished)
      add_look(edit benefit, finished.size, analysis.boundaries.benefit)
      add_look(edit harm, finished.size, -analysis.boundaries.harm)

      share = if is_last { 1.0 } else { F64(finished.size) / F64(settings.planned_users) }
      for_benefit = planned_chance(plan.benefit_spending, plan.false_alarm_rate / 2.0, share)
      for_harm = planned_chance(plan.harm_spending, plan.false_alarm_rate / 2.0 / measures, share)
      expect is_close(chance_of_stopping(benefit), for_benefit)
      expect is_close(chance_of_stopping(harm), for_harm)
      expect is_close(analysis.false_alarm_spent, for_benefit + for_harm * measures)
    }

    if is_last { expect done.decision is not :keep_going }
    if done.decision is not :keep_going { break }
  }

  expect look_at(edit history, users) fails :ended
}

test "uneven checkpoints follow a plan that has none of the defaults" {
  settings = Settings {
    planned_users: 900,
    period: each(2, 9),
    treated: 3,
    rate: 1,
    benefit_spending: :pocock,
    harm_spending: :obrien_fleming,
    directions: [:lower, :higher, :lower, :higher],
  }

  expect_to_follow_plan(settings, [(2, 13), (8, 4), (15, 15), (22, 9), (30, 7)])
}

test "any experiment follows its plan" (settings: Settings, waves: [(Day, Tens); 6]) {
  set_time_limit(120s)
  expect_to_follow_plan(settings, waves)
}
