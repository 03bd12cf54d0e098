import ./plan { Measure }
import ./samples { day, sample_plan }

const assignments = "user,group,assigned_on\nann,control,2020-01-01\nbo,treatment,2020-01-05\n"
const outcomes = "user,measured_on,saved,saved_before,calls\nann,2020-01-09,12.5,10,0\n"

fn load(assignment_text: Str, outcome_text: Str, plan: Plan = sample_plan()) -> Cohort {
  var counted = read_assignments(assignment_text).cohort(7, day(10))
  _ = read_outcomes(outcome_text, plan, day(16), edit counted)
  counted
}

fn problem(assignment_text: Str, outcome_text: Str) -> Text {
  _ = load(assignment_text, outcome_text) catch e { return "{e}" }
  "none"
}

test "columns are found by name, and earlier behavior may be blank" {
  text = "calls,region,saved_before,saved,measured_on,user\r\n2,north,, 1e2 ,2020-01-09,ann \r\n"
  expect load(assignments, text).outcomes["ann"]
    == [Reading { value: 100.0, before: none }, Reading { value: 2.0, before: none }]
}

test "each measure is read with its own earlier behavior" {
  measures = ["a", "b", "c"].map(name => Measure { name, better: :higher, before: "old_{name}" })
  plan = Plan { ..sample_plan(), primary: measures[0], guardrails: measures[1..] }
  text = "user,measured_on,c,old_b,a,old_c,b,old_a\nann,2020-01-09,3,20,1,30,2,10"
  expect load(assignments, text, plan).outcomes["ann"]
    == [1.0, 2.0, 3.0].map(value => Reading { value, before: value * 10.0 })
}

test "outcomes that are repeated, early, unfinished or unassigned change nothing" {
  row = each(
    "ann,2020-01-16,12.50,10,0",
    "ann,2020-01-08,3,10,0",
    "bo,2020-01-16,,,",
    "cy,2020-01-09,1,1,1",
  )
  expect load(assignments, outcomes + row).outcomes == load(assignments, outcomes).outcomes
}

test "a user who hasn't finished may have a row with no date yet" {
  expect problem(assignments, outcomes + "bo,,,,") == "none"
}

fn expect_ignored_unless_headings(cells: [Text]) {
  quoted = cells.map(text => `"` + text.replace(`"`, `""`) + `"`)
  row = each("bo,", "cy,") + quoted.join(",")
  if ["user", "measured_on"].all(name => cells.any(text => text.trim() == name)) {
    expect problem(assignments, outcomes + row)
      == "line 3: these headings differ from the first line's"
  } else {
    expect load(assignments, outcomes + row).outcomes == load(assignments, outcomes).outcomes
  }
}

test "the row of an unfinished or unassigned user is ignored, whatever else it holds" (
  cells: [Text; 4],
) {
  expect_ignored_unless_headings(cells)
}

test "a stranger's row that has both user and measured_on is taken for headings" {
  expect_ignored_unless_headings(["", "user", "1", " measured_on"])
}

test "a bad assignment is reported with its line" {
  (row, expected) = each(
    ("cy,beta,2020-01-01", "group must be control or treatment"),
    ("cy,control,2020-02-30", "assigned_on must be a date such as 2027-01-31"),
    (" ,control,2020-01-01", "user must be filled in"),
    (" ann,treatment,2020-01-02", "user ann is in both groups"),
  )
  expect problem(assignments + row, outcomes) == "line 4: {expected}"
}

test "a bad outcome is reported with its line" {
  expect problem(assignments, outcomes.replace("12.5", each("", "NaN", "inf", "1e101", "$5")))
    == "line 2: saved must be a number from -1e100 to 1e100"
  expect problem(assignments, outcomes + "ann,,12.5,10,0")
    == "line 3: measured_on must be a date such as 2027-01-31"
  expect problem(assignments, outcomes + "ann,2020-01-09,13,10,0")
    == "line 3: user ann already has a different outcome"
}

fn load_yes_no(rows: Str) -> Cohort {
  primary = Measure { name: "fraud", better: :lower, yes_no: true }
  plan = Plan { ..sample_plan(), primary, guardrails: [] }
  load(assignments, "user,measured_on,fraud\n" + rows, plan)
}

test "a yes or a no may be written as any number that equals 1 or 0" {
  (text, value) = each(("1", 1.0), ("1.0", 1.0), ("0", 0.0), ("-0", 0.0))
  expect load_yes_no("ann,2020-01-09,{text}").outcomes["ann"] == [Reading { value, before: none }]
}

test "a yes or a no that isn't 1 or 0 is refused, but only in a row that counts" {
  text = each("2", "-1", "0.5", "", "yes", "NaN")
  expect load_yes_no("ann,2020-01-09,{text}") fails BadRow {
    line: 2,
    problem: "fraud must be 0 or 1",
  }

  expect load_yes_no("ann,2020-01-08,{text}\nbo,2020-01-09,{text}\ncy,2020-01-09,{text}") succeeds
}

test "a missing column is reported" {
  expect problem("", outcomes) == "line 1: there's no column named user"
  expect problem(assignments, outcomes.replace("saved_before", "prior"))
    == "line 1: there's no column named saved_before"
}

test "damaged text is read or refused, without a panic" (position: u8, replacement: Text) {
  at = Int(position) % min(assignments.size, outcomes.size)
  _ = problem(assignments[..at] + replacement + assignments[at + 1..], outcomes)
  _ = problem(assignments, outcomes[..at] + replacement + outcomes[at + 1..])
}

type Position = Int where 0 <= it <= 5
type Difference = swapped(Position, Position) | renamed | added | dropped
type Spelling = plain | spaced | quoted

// Joins ann's export to cy's, which has the same columns until `differences` are made.
fn expect_join(differences: [Difference], spelling: Spelling, has_mark: Bool) {
  first: List<(Text, Text)> = [
    ("saved", "1"),
    ("user", "cy"),
    ("calls", "2"),
    ("measured_on", "2020-01-09"),
    ("saved_before", "3"),
    ("region", ""),
  ]
  var second = copy first
  for difference in differences {
    if difference is :swapped(a, b) { second.swap(a, b) }
  }

  if differences.has(:renamed) {
    for edit column in second {
      if column.0 == "calls" { column.0 = "fees" }
    }
  }

  if differences.has(:added) { second.push(("age", "4")) }
  if differences.has(:dropped) { second.retain(column => column.0 != "region") }

  headings = second.map(((name, _)) => match spelling {
    :plain => name
    :spaced => " {name}  "
    :quoted => `"` + name + `"`
  })

  text = "saved,user,calls,measured_on,saved_before,region\n7,ann,8,2020-01-09,9,\n"
    + "{if has_mark { "\u{feff}" } else { "" }}{headings.join(",")}\r\n"
    + second.map(column => column.1).join(",")
  roster = assignments + "cy,control,2020-01-01\n"
  if second == first {
    expect load(roster, text).outcomes["cy"]
      == [Reading { value: 1.0, before: 3.0 }, Reading { value: 2.0, before: none }]
  } else if second.size == first.size {
    expect problem(roster, text) == "line 3: these headings differ from the first line's"
  } else {
    expect problem(roster, text)
      == "a row has a different number of cells than the header, on line 3"
  }
}

test "any joined export is read by its own headings, or refused at their line" (
  differences: List<Difference>,
  spelling: Spelling,
  has_mark: Bool,
) {
  expect_join(differences, spelling, has_mark)
}

test "headings are recognized in every position and spelling" {
  difference = Difference.swapped(Position(each(0..6)), Position(each(0..6)))
  expect_join([difference], each(Spelling.all), each(false, true))
}

test "a line with only one of user and measured_on isn't headings" {
  expect problem(assignments, outcomes + each("user,,1,2,3", "cy,measured_on,1,2,3")) == "none"
}
