import ./samples { sample_plan }

const source = `{"name": "round-ups", "checkpoints": ["2020-01-10", "2020-01-20", "2020-01-30"],`
  + `"planned_users": 600, "observation_days": 7,`
  + `"primary": {"name": "saved", "better": "higher", "before": "saved_before"},`
  + `"guardrails": [{"name": "calls", "better": "lower"}]}`

fn problem_after(original: Str, replacement: Str) -> Text {
  _ = Plan.parse(source.replace(original, replacement)) catch e { return "{e}" }
  "none"
}

expect Plan.parse(source) == sample_plan()

test "checkpoints have to rise" {
  expect problem_after("2020-01-20", each("2020-01-10", "2020-01-09")).contains("each later than")
  expect problem_after(`"2020-01-10", "2020-01-20", "2020-01-30"`, "").contains("one or more")
}

test "numbers have to be in range" {
  expect problem_after("600", "0").contains("planned_users")
  expect problem_after(": 7", ": 0").contains("observation_days")
  expect problem_after("600", `600, "treatment_share": ` + each("0", "1", "50")).contains("0 and 1")
  expect problem_after("600", `600, "false_alarm_rate": ` + each("0", "5")).contains("to 0.5")
}

test "a misspelled field is refused" {
  expect problem_after("guardrails", "guard_rails").contains("guard_rails")
}

test "an outcome can't be listed twice, or be used as earlier behavior" {
  expect problem_after("calls", "saved").contains("can't also be")
  expect problem_after("saved_before", each("saved", "calls")).contains("can't also be")
}

test "a measure isn't yes or no unless the plan says so" {
  yes_no = each(false, true)
  plan = Plan.parse(source.replace(`"lower"`, `"lower", "yes_no": ` + "{yes_no}"))
  expect plan.measures().map(measure => measure.yes_no) == [false, yes_no]
  expect (plan == sample_plan()) == not yes_no
}

test "a yes-or-no measure can't have earlier behavior" {
  message = "a `yes_no` measure can't have a `before` column"
  expect problem_after(`"higher"`, `"higher", "yes_no": true`) == `"primary": ` + message
  expect problem_after(`"lower"`, `"lower", "yes_no": true, "before": "old_calls"`)
    == `"guardrails[0]": ` + message
  expect problem_after(`"higher"`, `"higher", "yes_no": false`) == "none"
}

test "a guardrail may have a margin" {
  (fields, margin) = each(
    (`"margin": 250`, 250.0),
    (`"margin": 1e-9, "before": null`, 1e-9),
    (`"margin": 0.999, "yes_no": true`, 0.999),
  )
  plan = Plan.parse(source.replace(`"lower"`, `"lower", ` + fields))
  expect plan.measures().map(measure => measure.margin) == [none, some(margin)]
}

test "a margin has to be a number above 0" {
  margin = each("0", "-0.0", "-1", "1e999", `"Infinity"`, `"NaN"`, `"1"`, "true", "null")
  expect problem_after(`"lower"`, `"lower", "margin": ` + margin).contains("margin")
}

test "a yes-or-no measure's margin has to be below 1" {
  expect problem_after(`"lower"`, `"lower", "yes_no": true, "margin": ` + each("1", "5"))
    == `"guardrails[0]": ` + "a `yes_no` measure's `margin` must be below 1"
}

test "the primary measure can't have a margin" {
  expect problem_after(`"higher"`, `"higher", "margin": ` + each("1", "0", "null"))
    .contains("margin")
}

test "absent users aren't 0 unless the plan says so" {
  is_on = each(false, true)
  plan = Plan.parse(source.replace("600", `600, "absent_as_zero": ` + "{is_on}"))
  expect plan.absent_as_zero() == is_on
  expect (plan == sample_plan()) == not is_on
  expect json.encode(plan).contains("absent_as_zero") == is_on
}

test "absent_as_zero has to be true or false" {
  value = each(`"yes"`, `"true"`, "1", "0", "null", "[]", `{}`)
  expect problem_after("600", `600, "absent_as_zero": ` + value).contains("absent_as_zero")
}
