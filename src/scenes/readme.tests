// README.md walks through the experiment in example/.
import server/scenarios { run_command, write_file }
import ../main { go_to, with_experiment }
import ../samples { date }
import ./experiments { round_ups }

const readme: [u8] = embed "../../README.md"
const example = embed "../../example/"

test "the example runs as README.md shows it" with scenarios {
  with_experiment(round_ups(), () => {
    for (name, contents) in example { write_file("demo/{name}", contents) }
    go_to(date("2026-11-23"))
    preview = run_command("boundaries demo").stdout
    expect run_command("check demo").stdout.contains("Decision: continue\n")
    report = run_command("check demo").stdout
    for shown in [preview, report] { expect readme.contains("```\n{shown}```\n") }
    expect report.ends_with("Decision: stop for benefit\n")
    expect run_command("history demo").stdout.ends_with(report)
  })
}
