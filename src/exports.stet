// Reads the assignments and outcomes that a squad exports as CSV.
import csv
import system
import time
import ./cohort { Assignment, Attendance, Cohort, Group, Reading, Roster }
import ./plan { Plan }

pub data BadRow { line: Int, problem: Text }

BadRow is Shown {
  fn text(self) -> LogLine { "line {@line}: {system.unquoted_line(@problem)}" }
}

const byte_order_mark = "\u{feff}"

pub fn read_assignments(text: Str) -> Roster {
  var rows = csv.named_reader(text, ','), roster = Roster.new()
  user_column = find_column(rows, "user")
  group_column = find_column(rows, "group")
  date_column = find_column(rows, "assigned_on")
  while rows.next() {
    user = read_user(rows, user_column)
    group = Group.from_name(cell(rows, group_column))
      else fail bad_cell(rows, group_column, "control or treatment")
    assignment = Assignment { group, date: read_date(rows, date_column) }
    roster.assign(user, assignment) catch conflict {
      fail BadRow { line: rows.line, problem: "user {user} {conflict.message}" }
    }
  }

  roster
}

// Gives `counted` its members' outcomes. The rest of a row that doesn't count needn't be valid,
// since it may not have been filled in yet.
pub fn read_outcomes(text: Str, plan: Plan, today: time.Date, edit counted: Cohort) -> Attendance {
  mended = without_marks_before_quotes(text)
  var rows = csv.named_reader(mended else text, ','), attendance = Attendance.new(plan)
  user_column = find_column(rows, "user")
  date_column = find_column(rows, "measured_on")
  columns = plan.measures().map(measure => MeasureColumns {
    value: find_column(rows, measure.name),
    before: if measure.before is some(name) { find_column(rows, name) } else { none },
    is_yes_no: measure.yes_no,
  })

  while rows.next() {
    if repeats_headings(rows) { continue }
    user = read_user(rows, user_column)
    if not counted.members.has(user) { continue }

    measured_on = read_measured_on(rows, date_column, today)
    is_early = not counted.accepts(user, measured_on)
    attendance.note_row(user, measured_on, is_early, () => readings_if_valid(rows, columns))
    if is_early { continue }

    readings = read_readings(rows, columns)
    counted.observe(user, readings) catch conflict {
      fail BadRow { line: rows.line, problem: "user {user} {conflict.message}" }
    }
  }

  attendance
}

// A joined export may begin with a byte-order mark and a quoted heading, which is only valid CSV at
// the start of a file. Returns none if there's no such line, to save copying the text.
fn without_marks_before_quotes(text: Str) -> Text? {
  marked = "\n{byte_order_mark}\""
  if text.contains(marked) { text.replace(marked, "\n\"") } else { none }
}

// Exports may be joined end to end, but only if their columns are the same and in the same order.
fn repeats_headings(rows: csv.Reader) -> Bool {
  if not (has_heading(rows, "measured_on") and has_heading(rows, "user")) { return false }
  if rows.row.map(name => bare(name)) == rows.names.map(name => bare(name)) { return true }
  fail BadRow { line: rows.line, problem: "these headings differ from the first line's" }
}

fn has_heading(rows: csv.Reader, name: Str) -> Bool {
  rows.row.any(text => text.size >= name.size and bare(text) == name)
}

fn bare(heading: Str) -> Str { heading.trim().trim_prefix(byte_order_mark).trim() }

type MeasureColumns { value: Int, before: Int?, is_yes_no: Bool }

fn read_readings(rows: csv.Reader, columns: [MeasureColumns]) -> List<Reading> {
  columns.map(pair => read_reading(rows, pair))
}

fn readings_if_valid(rows: csv.Reader, columns: [MeasureColumns]) -> List<Reading>? {
  read_readings(rows, columns) catch BadRow(_) { none }
}

fn read_reading(rows: csv.Reader, columns: MeasureColumns) -> Reading {
  if columns.is_yes_no {
    return Reading { value: read_yes_no(rows, columns.value), before: none }
  }

  value = read_number(rows, columns.value)
  if columns.before is some(column) and not cell(rows, column).is_empty() {
    Reading { value, before: read_number(rows, column) }
  } else {
    Reading { value, before: none }
  }
}

fn find_column(rows: csv.Reader, name: Str) -> Int {
  rows.names.find_where(heading => heading == name)
    else fail BadRow { line: rows.line, problem: "there's no column named {name}" }
}

fn cell(rows: csv.Reader, column: Int) -> Str { rows.row[column].trim() }

fn read_user(rows: csv.Reader, column: Int) -> Str {
  user = cell(rows, column)
  if user.is_empty() { fail bad_cell(rows, column, "filled in") }
  user
}

fn read_date(rows: csv.Reader, column: Int) -> time.Date {
  time.Date.parse(cell(rows, column)) else fail bad_cell(rows, column, "a date such as 2027-01-31")
}

// It may already be tomorrow where the export was made.
fn read_measured_on(rows: csv.Reader, column: Int, today: time.Date) -> time.Date {
  date = read_date(rows, column)
  if time.days_between(today, date) <= 1 { return date }
  fail bad_cell(rows, column, "no later than tomorrow in UTC")
}

// The limit keeps sums of squares from overflowing.
fn read_number(rows: csv.Reader, column: Int) -> F64 {
  if cell(rows, column).to_float() is some(number) and number.abs() <= 1e100 { return number }
  fail bad_cell(rows, column, "a number from -1e100 to 1e100")
}

fn read_yes_no(rows: csv.Reader, column: Int) -> F64 {
  if cell(rows, column).to_float() is some(number) and (number == 0.0 or number == 1.0) {
    return number
  }

  fail bad_cell(rows, column, "0 or 1")
}

fn bad_cell(rows: csv.Reader, column: Int, expected: Str) -> BadRow {
  BadRow { line: rows.line, problem: "{rows.names[column]} must be {expected}" }
}
