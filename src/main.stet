// The command line, and the exit codes.
import cli
import io
import system
import ./plan { Plan }

// Pauses services, snapshots their volumes, resumes them, and copies the snapshots.
data Options { command: Command }

type Command =
  | check(plan: cli.File)  // check a plan, and print the order of its pauses

Options is cli.Cli { command as "COMMAND" }

// The command can't do what it was asked to, and has started no backup.
data CannotStart { message: Text }

fn read_plan(file: cli.File) -> Plan {
  source = io.read(file.path()) catch e { fail CannotStart { message: "can't read the plan: {e}" } }
  plan.parse(source) catch e {
    fail CannotStart { message: "the plan is wrong: {e.message}" }
  }
}

fn check(file: cli.File) -> u8 {
  for service in read_plan(file).pause_order { Console.print(service.name) }
  0
}

fn main() -> u8 {
  options = cli.read<Options>("backup-window") catch e { return cli.report(e) }
  match options.command {
    :check(file) => check(file)
  } catch e {
    io.report(2, "backup-window: {system.unquoted_line(e.message)}")
  }
}
