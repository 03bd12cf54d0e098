// seqmon COMMAND FOLDER
//
// Monitors the experiment whose files are in FOLDER. Only this module reads files or the clock.
import cli
import io
import system
import ./plan { Plan }
import ./report

// Monitors an experiment at its planned checkpoints. FOLDER has its plan.json.
type Command =
  | boundaries(folder: cli.File)  // preview the plan's stopping boundaries

Command is cli.Cli

// The ways that a run can fail. Each one holds the message for the user.
type Failure = bad_input(Text) | write_failed(Text)

table exit_code(failure: Failure) -> u8 {
  :bad_input(_)    => 2
  :write_failed(_) => 4
}

fn read_plan(folder: Path) -> Plan {
  source = io.read("{folder}/plan.json") catch e { fail Failure.bad_input("{e.unquoted()}") }
  Plan.parse(source) catch e { fail Failure.bad_input("plan.json: {e}") }
}

fn run(command: Command) {
  output = match command {
    :boundaries(folder) => report.preview(read_plan(folder.path()))
  }

  io.with_stdout(add => add(output)) catch e {
    fail Failure.write_failed("the output is incomplete: {e}")
  }
}

fn main() -> u8 {
  command = cli.read<Command>("seqmon") catch e { return cli.report(e) }
  run(command) catch failure {
    message = match failure {
      :bad_input(text) | :write_failed(text) => text
    }

    return io.report(exit_code(failure), "seqmon: {system.unquoted_line(message)}")
  }

  0
}
