import ./boundaries { Spending }
import ./chances { chance_of_stopping_on_counts }
import ./three_looks { RatePercent, TenthsOfCases, TreatedPerMille }

// monitor.tests compares the recorded z scores with a plain model. These are the edges.
fn z_of(control: Size, treatment: Size, bad_control: Size, bad_treatment: Size) -> F64 {
  good = Counts { control: control - bad_control, treatment: treatment - bad_treatment }
  z_score(good, Counts { control: bad_control, treatment: bad_treatment })
}

test "a p of exactly a half gives a z of 0, with no sign" (cases: u16) {
  size = Int(cases) + each(30, 1000, 5_000_000)
  expect z_of(size, size, cases, Int(cases) + 1).bits() == 0
  expect z_of(size, size, Int(cases) + 1, cases).bits() == 0
}

test "z stops at 10, even if p is too small for a float" {
  size = each(50, 5_000_000)
  expect (z_of(size, size, size, 0), z_of(size, size, 0, size)) == (10.0, -10.0)
}

test "z is accurate for ten million users" {
  // With 5% treated, four cases are all theirs about 0.05^4 of the time.
  expect z_of(9_500_000, 500_000, 0, 4).is_near(-4.36868, 1e-5)

  // The treatment has 2,000 cases too many, and the count is all but normal, with this variance.
  expect z_of(5_000_000, 5_000_000, 2_498_000, 2_502_000)
    .is_near(-1999.5 / F64(625_000).sqrt(), 1e-5)
}

// The rest works out the chance of a false alarm exactly. `wave` joins for each checkpoint, and an
// alarm is a z that's at or beyond that checkpoint's boundary.
fn chance_of_alarm(wave: Counts, rate: F64, limits: [F64]) -> F64 {
  chance_of_stopping_on_counts(wave, (rate, rate), limits.size, (index, users, cases) => {
    z_of(users.control, users.treatment, cases.control, cases.treatment) / limits[index] >= 1.0
  })
}

// Of 90,000 users, `treated` in 1,000 are treated, and `cases` are expected to have the event.
fn expect_planned_alarms(
  treated: TreatedPerMille,
  cases: F64,
  false_alarm_rate: F64,
  spending: Spending,
) {
  (wave, limits) = (three_looks.wave(treated), three_looks.limits(false_alarm_rate, spending))
  rate = cases / F64(three_looks.planned_users)

  // The event may be one to avoid or one to hope for.
  for sign in [1.0, -1.0] {
    (benefit, harm) = (limits.map(at => sign * at.benefit), limits.map(at => sign * at.harm))
    expect chance_of_alarm(wave, rate, benefit) <= false_alarm_rate / 2.0
    expect chance_of_alarm(wave, rate, harm) <= false_alarm_rate / 4.0
  }
}

test "false alarms stay within the plan's rate for the rarest events and most uneven splits" {
  set_time_limit(120s)
  expect_planned_alarms(each(1, 10, 500, 999), each(0.1, 4.0, 20.0), 0.05, each(Spending.all))
}

test "false alarms stay within any plan's rate" (
  treated: TreatedPerMille,
  cases: TenthsOfCases,
  rate: RatePercent,
  spending: Spending,
) {
  set_time_limit(120s)
  expect_planned_alarms(treated, F64(cases) / 10.0, F64(rate) / 100.0, spending)
}

test "the model finds the chance of an alarm that was worked by hand" {
  // Only two treated cases with none in the control, whose p is 1/6, have a z below -0.9.
  chance = chance_of_alarm(Counts { control: 2, treatment: 2 }, 0.1, [-0.9])
  expect chance.is_near(0.1 * 0.1 * 0.9 * 0.9, 1e-12)
}
