import ./samples { analysis_with, day, sample_plan }

// Each checkpoint has figures that call for its decision. One that stops for harm also has a gain.
fn record_after(decisions: [Decision]) -> Record {
  var record = Record.new(sample_plan())
  for index, decision in decisions {
    size = if decision is :inconclusive { 300 } else { 50 }
    saved = if decision is :stop_for_benefit | :stop_for_harm { 3.5 } else { 1.5 }
    calls = if decision is :stop_for_harm { -2.5 } else { 0.5 }
    record.add(Checkpoint {
      date: record.due_date(day(31)),
      recorded_on: day(31),
      users: Counts { control: size + index, treatment: size },
      analysis: analysis_with(saved, [calls]),
      decision,
    })
  }

  record
}

test "checkpoints come in order, each from its own date" {
  expect record_after([]).due_date(day(9)) fails :not_due(_)
  expect record_after([]).due_date(day(each(10, 25, 9999))) == day(10)
  expect record_after([:keep_going]).due_date(day(19)) fails :not_due(_)
  expect record_after([:keep_going]).due_date(day(20)) == day(20)
}

test "nothing follows a stop, or the last planned checkpoint" {
  ending = each(Decision.stop_for_benefit, :stop_for_harm, :inconclusive)
  expect record_after([ending]).due_date(day(99)) fails :ended
  expect record_after([:keep_going, :keep_going, ending]).due_date(day(99)) fails :ended
}

test "a record reads back as it was saved" {
  record = record_after([:keep_going, each(Decision.all)])
  expect record.to_json().contains(`"decision": "continue"`)
  expect Record.parse(record.to_json()) == record
}

const first_layout: [u8] = embed "golden/first_layout.json"

test "a record that the first version saved is still read, and is saved unchanged" {
  record = Record.parse(first_layout)
  expect record.checkpoints.map(done => done.decision) == [:keep_going, :stop_for_benefit]
  expect record.to_json().bytes == first_layout
}

test "a record that's cut short or breaks the rules can't be read" {
  saved = record_after([:keep_going, :inconclusive]).to_json()
  damaged = each(
    "",
    saved.replace("]\n}", ""),
    saved.replace("continue", "stop_for_harm"),
    record_after([:keep_going, :keep_going]).to_json().replace(`"control": 51`, `"control": 49`),
    record_after([:keep_going, :stop_for_benefit])
      .to_json()
      .replace(`"z": 1.5`, `"z": 3.5`)
      .replace("continue", "stop_for_benefit"),
    saved.replace(`"date": "2020-01-20"`, `"date": "2020-01-21"`),
    saved.replace("2020-01-31", "2020-01-15"),
  )
  expect Record.parse(damaged) fails json.Error { .. }
}

test "every number in a record has to be finite" {
  var lines =
    record_after([:keep_going, each(Decision.all)]).to_json().lines().map(line => "{line}")
  index = each(0..lines.size)
  (name, some(rest)) = lines[index].cut_text(": ") else return
  number = rest.trim_suffix(",")
  if number.to_float() is none { return }

  damage = each(`"NaN"`, `"Infinity"`, `"-Infinity"`, "1e999", "-1e999", "null")
  lines[index] = "{name}: {rest.replace(number, damage)}"
  expect Record.parse(lines.join("\n")) fails json.Error { .. }
}

test "an interval's ends have to be in order" {
  (original, replacement) = each((`"low":-2,`, `"low":5.01,`), (`"high":4}`, `"high":-3.01}`))
  saved = json.encode(record_after([:keep_going]))
  expect Record.parse(saved.replace(original, replacement)) fails json.Error {
    reason: "its ends must be finite and in order",
    ..,
  }
}

fn expect_broken_rule(saved: Str) {
  expect Record.parse(saved) fails json.Error {
    reason: `breaks a rule on "plan" and "checkpoints"`,
    ..,
  }
}

test "a decision can't be changed to any other" {
  (was, now) = (each(Decision.all), each(Decision.all))
  earlier = List.filled(each(0, 1), Decision.keep_going)
  saved = json.encode(record_after(earlier + [was]))
  changed = saved.replace("{json.encode(was)}}]", "{json.encode(now)}}]")
  if was != now { expect_broken_rule(changed) }
}

test "the last planned checkpoint can't say to continue" {
  saved = record_after([:keep_going, :keep_going, :stop_for_benefit]).to_json()
  quiet = saved.replace(`"z": 3.5`, `"z": 1.5`)
  expect Record.parse(quiet.replace("stop_for_benefit", "inconclusive")) succeeds
  expect_broken_rule(quiet.replace("stop_for_benefit", "continue"))
}

test "figures that don't fit their decision or their plan can't be read" {
  (original, replacement) = each(
    (`"z":1.5`, `"z":3.5`),
    (`"z":1.5`, `"z":-2.5`),
    (`"z":0.5`, `"z":-2.5`),
    (`"control":50`, `"control":150`),
    (`"control":50`, `"control":29`),
    (`"treatment":50`, `"treatment":29`),
    (`"measure":"saved"`, `"measure":"calls"`),
    (`"measure":"calls"`, `"measure":"saved"`),
  )
  saved = json.encode(record_after([:keep_going]))
  expect_broken_rule(saved.replace(original, replacement))
}

test "a guardrail's figures, or the whole analysis, can't be cut out" {
  (start, end) = each((`{"measure":"calls"`, `],"has_intervals"`), (`"analysis":`, `"decision"`))
  saved = json.encode(record_after([:keep_going]))
  expect_broken_rule(saved.cut_text(start).0 + end + (saved.cut_text(end).1 else ""))
}

// The interval for `calls` is from -3 to 4.
fn saved_with_margin(decision: Decision, better: Str, margin: F64) -> Text {
  json.encode(record_after([:stop_for_benefit]))
    .replace(`"better":"lower"`, `"better":` + "{json.quote(better)},\"margin\":{margin}")
    .replace(`"stop_for_benefit"`, json.encode(decision))
}

test "a decision has to agree with its intervals and margins" {
  (better, worst) = each(("lower", 4.0), ("higher", 3.0))
  expect Record.parse(saved_with_margin(:stop_for_benefit, better, worst)) succeeds
  expect_broken_rule(saved_with_margin(:keep_going, better, worst))
  expect Record.parse(saved_with_margin(:keep_going, better, worst - 0.01)) succeeds
  expect_broken_rule(saved_with_margin(:stop_for_benefit, better, worst - 0.01))
}

test "a win's intervals can't be cut out, if there's a margin" {
  saved = saved_with_margin(:stop_for_benefit, "lower", 4.0)
    .replace(`,"interval":{"low":-3,"high":4}`, "")
  expect_broken_rule(each(saved, saved.replace(`,"has_intervals":true`, "")))
}
