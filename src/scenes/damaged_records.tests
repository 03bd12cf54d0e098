// A record that has been damaged or edited is neither shown nor continued.
import server/scenarios { CommandResult, run_command, write_file }
import ../main { existing, expect_refusal, go_to, replace_in, with_experiment }
import ../record { Record }
import ../samples { day, sample_plan, with_absent_as_zero }
import ./experiments { rare_fraud, round_ups, weekly_limits }

fn damaged(problem: Str) -> Text {
  "record.json is damaged: {problem}. Please restore it from a copy, and do not delete it, since"
    + " starting again would give extra looks"
}

const impossible = "it has a decision, a figure or a date that can't be right"

fn expect_damage(problem: Str) {
  expect_refusal(2, damaged(problem))
  expect run_command("history trial")
    == CommandResult { exit_code: 2, stderr: "seqmon: {damaged(problem)}\n" }
}

test "a record that can't be read isn't taken for a new experiment" with scenarios {
  with_experiment(round_ups(), () => {
    write_file("trial/record.json/inside", "")
    expect_refusal(2, "trial/record.json: it's a folder")
  })
}

test "a record whose plan is invalid is refused with the field's own rule" with scenarios {
  with_experiment(round_ups(), () => {
    expect run_command("check trial").exit_code == 0
    go_to(day(20))
    replace_in("record.json", "600", "0")
    expect_damage(`"plan.planned_users": must be at least 1`)
  })
}

test "a record whose decision was edited is neither shown nor continued" with scenarios {
  decision = each("stop_for_benefit", "continue", "inconclusive")
  with_experiment(round_ups(saved: 1, calls: 1), () => {
    expect run_command("check trial").stdout.ends_with("Decision: stop for harm\n")
    replace_in("record.json", "stop_for_harm", decision)
    go_to(day(20))
    expect_damage(impossible)
  })
}

test "a record whose guardrail's z is NaN isn't shown as a stop for benefit" with scenarios {
  with_experiment(rare_fraud(), () => {
    expect run_command("check trial").stdout.ends_with("Decision: stop for harm\n")
    found =
      Record.parse(existing("record.json")).checkpoints[0].analysis else panic("it was tested")
    replace_in("record.json", "{found.guardrails[0].effect.z}", `"NaN"`)
    replace_in("record.json", "stop_for_harm", "stop_for_benefit")
    expect_damage(impossible)
  })
}

test "a record's count of absent users has to fit its plan and its users" with scenarios {
  (original, replacement) = each(
    (`"absent":{"control":3,"treatment":2},`, ""),
    (`"absent":{"control":3,`, `"absent":{"control":101,`),
    (`"treatment":2}`, `"treatment":101}`),
    (`,"absent_as_zero":true`, ""),
  )
  sparse = round_ups().with_plan(with_absent_as_zero(sample_plan()))
  with_experiment(sparse.keeping_rows((number, _) => number >= 5), () => {
    expect run_command("check trial").exit_code == 0
    saved = existing("record.json").words().list().join("")
    write_file("trial/record.json", saved.replace(original, replacement))
    expect_damage(impossible)
  })
}

fn expect_advice(record: Str) {
  write_file("trial/record.json", record)
  for command in ["check", "history"] {
    result = run_command("{command} trial")
    (start, some(advice)) = damaged("|").cut('|') else panic("it has a bar")
    expect (result.exit_code, result.stdout) == (2, "")
    expect not result.stderr.contains("breaks a rule")
    expect result.stderr.starts_with("seqmon: {start}") and result.stderr.ends_with("{advice}\n")
  }

  expect existing("record.json") == record
}

// Each value in turn is replaced, and each line dropped or made the last.
test "however a record is damaged, the refusal is plain and says to restore it" with scenarios {
  set_time_limit(120s)
  experiment = weekly_limits(2)
  with_experiment(experiment.with_plan(with_absent_as_zero(experiment.plan)), () => {
    go_to(day(17))
    for _ in 0..2 { expect run_command("check trial").exit_code == 0 }

    // The sampled users' lines are all alike.
    lines = existing("record.json").lines().map(line => "{line}")
    var problems = Set<Text>()
    for index, line in lines {
      (name, some(rest)) = line.cut_text(": ") else continue
      if name.trim().starts_with(`"u`) and not name.contains("users") { continue }

      (above, below) = (lines[..index].join("\n"), lines[index + 1..].join("\n"))
      comma = if rest.ends_with(",") { "," } else { "" }
      values = ["-1", "29", "1000", `"NaN"`, `"2020-01-11"`, `"stop_for_harm"`, "null"]
      for text in [above, above + below]
          + values.map(value => "{above}{name}: {value}{comma}{below}") {
        _ = Record.parse(text) catch e {
          if problems.add("{e.reason}") { expect_advice(text) }
          continue
        }
      }
    }

    for text in ["", "[]", `{"` + "x".repeat(5000) + `": 1}`] { expect_advice(text) }
    expect problems.size > 10
  })
}
