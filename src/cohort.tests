import ./samples { day, roster_of, sample_plan, with_absent_as_zero }

type User = ann | bo | cy
type Day = Int where 1 <= it <= 12

fn readings_of(value: F64) -> List<Reading> { [Reading { value, before: none }] }

test "a user who is assigned on the 1st for 7 days counts from the 9th" {
  roster = roster_of([("ann", :control, 1)])
  expect roster.count_finished(7, day(8)).total() == 0
  expect roster.count_finished(7, day(9)) == Counts { control: 1, treatment: 0 }
  expect roster.count_finished(Int.max_value(), day(9)).total() == 0
}

test "each user counts once, from their first assignment" (rows: List<(User, Day)>, today: Day) {
  roster = roster_of(rows.map(((user, number)) => ("{user.name}", Group.treatment, Int(number))))
  expected = User.all.count(user => rows.any(row => row.0 == user and row.1 + 3 < today))
  expect roster.count_finished(3, day(today)) == Counts { control: 0, treatment: expected }
  expect roster.cohort(3, day(today)).members.size == expected
}

expect roster_of([("ann", :control, 1), ("ann", :treatment, 2)]) fails :both_groups

test "an outcome has to be a member's, and measured after their period" {
  cohort = roster_of([("ann", :control, 1), ("bo", :control, 19)]).cohort(7, day(20))
  expect cohort.accepts("ann", day(9))
  expect not cohort.accepts("ann", day(8))
  expect not cohort.accepts(each("bo", "cy"), day(40))
}

test "a member needs exactly one outcome, though it may be repeated" {
  var cohort = roster_of([("ann", :control, 1)]).cohort(7, day(20))
  expect cohort.sample(0) fails MissingOutcome { user: "ann" }

  cohort.observe("ann", readings_of(5.0))
  cohort.observe("ann", readings_of(5.0))
  expect cohort.sample(0) == [Observation { group: :control, reading: readings_of(5.0)[0] }]
  expect cohort.observe("ann", readings_of(6.0)) fails :different_outcomes
}

test "only members who have no outcome are given zeros" {
  roster = roster_of([
    ("ann", :control, 1),
    ("bo", :treatment, 1),
    ("cy", :treatment, 1),
    ("di", :control, 19),
  ])
  var cohort = roster.cohort(7, day(20))
  cohort.observe("ann", readings_of(5.0))
  plan = with_absent_as_zero(sample_plan())
  var attendance = Attendance.new(plan)
  attendance.note_row("ann", day(9), is_early: false, read: () => readings_of(5.0))

  expect cohort.settle_absent(plan, attendance, is_tested: true)
    == Counts { control: 0, treatment: 2 }
  expect cohort.sample(0).map(user => user.reading.value) == [5.0, 0.0, 0.0]
  expect cohort.outcomes.size == 3
}
