// The rule for users who have no row in the outcomes. If the plan has `absent_as_zero`, they count
// as 0, so long as the export is recent enough to have had their rows.
part of cohort

// Nothing was measured on or after `needed`, when the last of the users with no row finished.
pub data StaleOutcomes { needed: time.Date }

// What an export shows about a cohort's members, apart from their outcomes. It's only worth keeping
// for a plan that has `absent_as_zero`.
pub type Attendance {
  is_kept: Bool,
  zeros: List<Reading>,              // These are what an absent member is given.
  early_users: Set<Text> = Set(),    // These members aren't absent, even if they have no outcome.
  last_measured: time.Date? = none,  // This is the latest date in any member's row.
}

pub fn Attendance.new(plan: Plan) -> Attendance {
  Attendance { is_kept: plan.absent_as_zero(), zeros: zero_readings(plan.measures()) }
}

// What's read from a row that has 0 in every column of `measures`.
fn zero_readings(measures: [Measure]) -> List<Reading> {
  claim result.size == measures.size
  claim every index, measure in measures {
    result[index].value == 0.0
      and result[index].before == if measure.before is none { none } else { some(0.0) }
  }

  measures.map(measure => Reading { value: 0.0, before: measure.before.map(_ => 0.0) })
}

// Takes note of a member's row, which `is_early` if it was measured before they finished. `read`
// returns the row's readings, or none if they aren't valid.
pub fn Attendance.note_row(
  edit self,
  user: Str,
  measured_on: time.Date,
  is_early: Bool,
  read: fn() -> List<Reading>?,
) {
  if not @is_kept { return }
  @last_measured = max(measured_on, @last_measured else measured_on)

  // An early row of zeros could have been left out. Any other may be of a user who did something,
  // which a stale export mustn't turn into zeros.
  if is_early and read() != @zeros { _ = @early_users.add(user) }
}

// Applies the rule, once the whole export has been read. Returns how many members were given zeros,
// if the checkpoint `is_tested`. One that isn't gives no verdict, so its export may be of any age.
pub fn Cohort.settle_absent(edit self, plan: Plan, seen: Attendance, is_tested: Bool) -> Counts? {
  if not plan.absent_as_zero() { return none }
  if is_tested { @check_fresh(seen) }

  // They have to be counted first, since nobody is absent once the zeros are in.
  absent: Counts? = if is_tested { @count_absent(seen) } else { none }
  @fill_absent(seen)
  absent
}

fn Cohort.is_absent(self, user: Str, seen: Attendance) -> Bool {
  not @outcomes.has(user) and not seen.early_users.has(user)
}

// Something was measured after the period of every member who has no row.
pub spec fn Cohort.is_fresh(self, seen: Attendance) -> Bool {
  every user, member in @members {
    @outcomes.has(user)
      or seen.early_users.has(user)
      or (seen.last_measured is some(date) and member.ends_before(@days, date))
  }
}

// An export from before a user finished may have no row for them, whatever they did.
fn Cohort.check_fresh(self, seen: Attendance) {
  claim succeeds == @is_fresh(seen)

  var last_joined: time.Date? = none
  for user, member in @members {
    if seen.last_measured is some(date) and member.is_finished(@days, date) { continue }
    if @is_absent(user, seen) { last_joined = max(member.date, last_joined else member.date) }
  }

  joined = last_joined else return
  needed = joined.plus_days(@days + 1) else panic("a member finished by the checkpoint's date")
  fail StaleOutcomes { needed }
}

fn Cohort.count_absent(self, seen: Attendance) -> Counts {
  claim @counts().covers(result)

  Counts {
    control: @members.count((id, member) => member.group is :control and @is_absent(id, seen)),
    treatment: @members.count((id, member) => member.group is :treatment and @is_absent(id, seen)),
  }
}

fn Cohort.fill_absent(edit self, seen: Attendance) {
  // Each absent member gets zeros. Nobody else does, and no outcome that was read is replaced.
  claim every user: Text {
    if @members.has(user) and not (old @outcomes).has(user) and not seen.early_users.has(user) {
      identical(@outcomes.get(user), some(seen.zeros))
    } else {
      identical(@outcomes.get(user), (old @outcomes).get(user))
    }
  }

  claim @days == old @days and identical(@members, old @members)

  for user, _ in @members {
    if @is_absent(user, seen) { @outcomes[user] = seen.zeros }
  }
}
