// Decides which users count at a checkpoint.
part absent

import time
import ./plan { Measure, Plan }

pub type Group = control | treatment

pub data Counts { control: Size, treatment: Size }

pub fn Counts.total(self) -> Int { @control + @treatment }

pub fn Counts.covers(self, earlier: Counts) -> Bool {
  @control >= earlier.control and @treatment >= earlier.treatment
}

pub data Assignment { group: Group, date: time.Date }

// One user's value for one measure. `before` is none for a user with no earlier behavior.
pub data Reading { value: F64, before: F64? }

pub data Observation { group: Group, reading: Reading }

pub table Conflict   | message: Str {
  both_groups        | "is in both groups"
  different_outcomes | "already has a different outcome"
}

pub data MissingOutcome { user: Text }

// The period is the day of assignment and `days` whole days after it, so even a user who was
// assigned just before midnight has been observed for long enough when `date` begins.
pub fn Assignment.is_finished(self, days: Int, date: time.Date) -> Bool {
  time.days_between(@date, date) > days
}

// The last day of the user's period is before `date`.
pub spec fn Assignment.ends_before(self, days: Int, date: time.Date) -> Bool {
  @date.day_number() + days < date.day_number()
}

// Everyone who has been assigned, by their anonymous id.
pub type Roster { pub readonly users: Map<Text, Assignment> }

pub fn Roster.new() -> Roster { Roster { users: Map() } }

pub fn Roster.assign(edit self, user: Str, assignment: Assignment) {
  // A repeated assignment adds nobody, and keeps the earlier date. Nobody changes groups.
  claim match (old @users).get(user) {
    some(known) => @users.size == old @users.size
      and if known.group == assignment.group {
        succeeds
          and @users.get(user) == if assignment.date < known.date { assignment } else { known }
      } else {
        fails and @users.get(user) == known
      }
    none => succeeds and @users.get(user) == assignment
  }

  claim every other: Text {
    other == user or @users.get(other) == (old @users).get(other)
  }

  edit known = @users.get_or_insert(user, assignment)
  if known.group != assignment.group { fail Conflict.both_groups }
  if assignment.date < known.date { known = assignment }
}

// These are the numbers of users in each group whose period ends before `date`.
pub spec fn Counts.is_count_of(self, roster: Roster, days: Int, date: time.Date) -> Bool {
  @control
      == roster.users.count((_, user) => user.group is :control and user.ends_before(days, date))
    and @treatment
      == roster.users.count((_, user) => user.group is :treatment and user.ends_before(days, date))
}

// Counts the users who have finished a period of `days` by the start of `date`.
pub fn Roster.count_finished(self, days: Int, date: time.Date) -> Counts {
  claim result.is_count_of(self, days, date)

  Counts {
    control: @users.count((_, user) => user.group is :control and user.is_finished(days, date)),
    treatment: @users.count((_, user) => user.group is :treatment and user.is_finished(days, date)),
  }
}

// The users who count at one checkpoint, and the outcomes that have been read for them.
pub type Cohort {
  pub readonly days: Int,
  pub readonly members: Map<Text, Assignment>,
  pub readonly outcomes: Map<Text, List<Reading>>,
}

pub fn Roster.cohort(self, days: Int, date: time.Date) -> Cohort {
  // A user counts exactly if the last day of their period is before the checkpoint's date.
  claim every user: Text {
    result.members.get(user) == match @users.get(user) {
      some(known) if known.date.day_number() + days < date.day_number() => some(known)
      else => none
    }
  }

  claim result.days == days and result.outcomes.is_empty()
  claim result.counts().is_count_of(self, days, date)

  var members = copy @users
  members.retain((_, user) => user.is_finished(days, date))
  Cohort { days, members, outcomes: Map() }
}

pub fn Cohort.counts(self) -> Counts {
  claim result.control + result.treatment == @members.size
  claim result.control == @members.count((_, member) => member.group is :control)
  claim result.treatment == @members.count((_, member) => member.group is :treatment)

  control = @members.count((_, member) => member.group is :control)
  Counts { control, treatment: @members.size - control }
}

// An outcome that was measured during the period is incomplete, even if the period is over by now.
pub fn Cohort.accepts(self, user: Str, measured_on: time.Date) -> Bool {
  claim result
    == (@members.get(user) is some(known)
      and known.date.day_number() + @days < measured_on.day_number())

  @members.get(user) is some(member) and member.is_finished(@days, measured_on)
}

// `readings` has one item for each of the plan's measures.
pub fn Cohort.observe(edit self, user: Str, readings: List<Reading>) {
  proved require @members.has(user)

  // A user's first outcome is kept. It may be repeated, but not contradicted.
  claim match (old @outcomes).get(user) {
    some(known) => identical(@outcomes, old @outcomes) and fails == (known != readings)
    none => identical(@outcomes.get(user), some(readings))
  }

  claim every other: Text {
    other == user or identical(@outcomes.get(other), (old @outcomes).get(other))
  }

  claim @days == old @days and identical(@members, old @members)

  if @outcomes.get_or_insert(user, readings) != readings { fail Conflict.different_outcomes }
}

// Returns every member's reading of one measure. Leaving out a member who has none could bias the
// result, so that fails.
pub fn Cohort.sample(self, measure: Int) -> List<Observation> {
  claim fails == any user, _ in @members { not @outcomes.has(user) }
  claim if succeeds { result.size == @members.size }
  claim if succeeds {
    every index, member in @members.entry_list() {
      result[index].group == member.value.group
        and identical(result[index].reading, @outcomes[member.key][measure])
    }
  }

  var sample = List<Observation>()
  for user, member in @members {
    readings = @outcomes.get(user) else fail MissingOutcome { user }
    sample.push(Observation { group: member.group, reading: readings[measure] })
  }

  sample
}
