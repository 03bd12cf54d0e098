// Describes an experiment's files as a value, which a scene can change and then write.
import json
import time
import server/scenarios { write_file }
import ../cohort { Group }
import ../plan { Measure, Plan }
import ../samples { day, sample_plan }

// `cells` follow the id and the date in the user's row of outcomes. With none, they have no row.
pub data Participant { group: Group, joined: time.Date, measured_on: time.Date, cells: Text? }

// `columns` has the headings of the users' cells. Their ids are u0, u1 and so on.
pub data Experiment { plan: Plan, columns: Text, users: List<Participant> }

// Returns a user for each of `cells`, in the control and the treatment by turns. They join in waves
// of `size`, and are measured as soon as they've been observed for 7 days.
pub fn in_waves(
  cells: [Text?],
  size: Size,
  first_day: time.Date,
  days_apart: Int = 7,
) -> List<Participant> {
  List.filled_by(cells.size, number => {
    joined = first_day.plus_days(number / size * days_apart) else panic("the day is near")
    measured_on = joined.plus_days(8) else panic("the day is near")
    Participant { group: Group.all[number % 2], joined, measured_on, cells: cells[number] }
  })
}

pub fn Experiment.with_plan(self, plan: Plan) -> Experiment { Experiment { ..self, plan } }

// The outcomes leave out each user for whom `is_kept` is false, given their number and their cells.
pub fn Experiment.keeping_rows(self, is_kept: fn(Int, Str) -> Bool) -> Experiment {
  var users = copy @users
  for number, user in @users {
    if user.cells is some(cells) and not is_kept(number, cells) { users[number].cells = none }
  }

  Experiment { ..self, users }
}

pub fn Experiment.measured_on(self, date: time.Date) -> Experiment {
  Experiment { ..self, users: @users.map(user => Participant { ..user, measured_on: date }) }
}

pub fn Experiment.assignments(self) -> Text {
  var text = "user,group,assigned_on\n"
  for number, user in @users { text += "u{number},{user.group.name},{user.joined}\n" }
  text
}

pub fn Experiment.outcomes(self) -> Text {
  var text = "user,measured_on,{@columns}\n"
  for number, user in @users {
    if user.cells is some(cells) { text += "u{number},{user.measured_on},{cells}\n" }
  }

  text
}

// Writes the plan and both exports, and leaves any record as it is.
pub fn Experiment.write(self, folder: Str = "trial") {
  write_file("{folder}/plan.json", json.encode(@plan))
  write_file("{folder}/assignments.csv", @assignments())
  write_file("{folder}/outcomes.csv", @outcomes())
}

// 200 users join for each checkpoint, in pairs that differ only by what the treatment adds to
// `saved` and `calls`. It adds nothing for the users who are numbered below `from_user`.
pub fn round_ups(saved: Int = 0, calls: Int = 0, from_user: Int = 0) -> Experiment {
  cells: List<Text?> = List.filled_by(600, number => {
    (pair, dose) = (number / 2, if number >= from_user { number % 2 } else { 0 })
    before = pair % 10
    "{before + pair / 10 % 5 + dose * saved},{before},{pair % 2 + dose * calls}"
  })

  users = in_waves(cells, 200, day(1), days_apart: 10)
  Experiment { plan: sample_plan(), columns: "saved,saved_before,calls", users }
}

// 60 users join in each of the first `weeks`. The first `corrected` who are treated spend 5 more.
pub fn weekly_limits(weeks: Size, corrected: Int = 0) -> Experiment {
  plan = Plan {
    name: "limits",
    checkpoints: [day(10), day(17), day(24)],
    planned_users: 180,
    observation_days: 7,
    primary: Measure { name: "spend", better: :higher },
    guardrails: [Measure { name: "fraud", better: :lower }],
  }

  cells: List<Text?> = List.filled_by(weeks * 60, number => {
    spend = number % 7 + if number < corrected * 2 { number % 2 * 5 } else { 0 }
    "{spend},{if number % 20 < 2 { 1 } else { 0 }}"
  })

  Experiment { plan, columns: "spend,fraud", users: in_waves(cells, 60, day(1)) }.measured_on(
    plan.checkpoints[weeks - 1]
  )
}

// Of 300 users, the first 30 are treated and spend 3 more. The first 4 are the only ones defrauded.
pub fn rare_fraud() -> Experiment {
  plan = Plan {
    name: "limits",
    checkpoints: [day(10)],
    planned_users: 300,
    observation_days: 7,
    treatment_share: 0.1,
    primary: Measure { name: "spend", better: :higher },
    guardrails: [Measure { name: "fraud", better: :lower, yes_no: true }],
  }

  users = List.filled_by(300, number => {
    (group, lift) = if number < 30 { (Group.treatment, 3) } else { (Group.control, 0) }
    cells = "{number % 10 + lift},{if number < 4 { 1 } else { 0 }}"
    Participant { group, joined: day(1), measured_on: day(10), cells }
  })

  Experiment { plan, columns: "spend,fraud", users }
}
