// The command. It reads the closet's file and prints a report. Nothing else uses a port.
import cli
import io
import system
import ./check_report
import ./closet { Closet }
import ./closet_file

// Checks and simulates a small home cluster.
type Command =
  | check(file: cli.File)  // show the plan for losing each machine, and what's protected

Command is cli.Cli

table Exit     | code: u8 {
  all_well     | 0
  some_exposed | 1
  bad_input    | 2
}

data BadInput { message: Text }

fn read_closet(file: cli.File) -> Closet {
  text = io.read_text(file.path()) catch e { fail BadInput { message: "{e.unquoted()}" } }
  closet_file.parse(text) catch e { fail BadInput { message: "line {e.line}: {e.message}" } }
}

fn perform(command: Command) -> (Text, Exit) {
  match command {
    :check(file) => {
      report = check_report.report(read_closet(file))
      (report.text, if report.is_all_protected { :all_well } else { :some_exposed })
    }
  }
}

fn main() -> u8 {
  command = cli.read<Command>("closet") catch e { return cli.report(e) }
  (text, exit) = perform(command) catch e {
    return io.report(Exit.bad_input.code, "closet: {system.unquoted_line(e.message)}")
  }

  Console.print(text.trim_end())
  exit.code
}
