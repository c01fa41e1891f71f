// The command. It reads the closet's file and prints a report. Nothing else uses a port.
import cli
import io
import system
import ./check_report
import ./closet { Closet }
import ./closet_file
import ./event
import ./run_report
import ./simulation
import ./storm

// Checks and simulates a small home cluster.
type Command =
  | check(file: cli.File)  // show the plan for losing each machine, and what's protected
  | run(file: cli.File, events: List<Text>, Run)  // simulate events, such as '10m crash nuc'
  | storm(file: cli.File, Storm)  // try random failures, and look for a broken rule

data Run {
  until: Text?,   // when to stop (default: a few minutes after the last event)
  seed: Int = 1,  // decides when heartbeats fall, and which messages are lost
}

type Count = Int where it >= 1

data Storm {
  count: Count = 100,  // how many storms to try
  seed: Int = 1,       // decides which storms they are
}

Command is cli.Cli
Storm is cli.Cli
Run is cli.Cli { until as "--until TIME" }

table Exit     | code: u8 {
  all_well     | 0
  some_exposed | 1
  bad_input    | 2
  rule_broken  | 3
  report_lost  | 101
}

data BadInput { message: Text }

fn read_closet(file: cli.File) -> Closet {
  text = io.read_text(file.path()) catch e { fail BadInput { message: "{e.unquoted()}" } }
  closet_file.parse(text) catch e { fail BadInput { message: "line {e.line}: {e.message}" } }
}

fn run_events(closet: Closet, texts: [Text], options: Run) -> (Text, Exit) {
  events = texts.map(text => {
    event.parse(closet, text) catch e { fail BadInput { message: "'{text}': {e.message}" } }
  })

  last = events.map(planned => planned.at).max() else 0
  var end = simulation.settled_after(closet, last)
  if options.until is some(text) {
    end = event.parse_time(text) catch e { fail BadInput { message: "--until: {e.message}" } }
    if end < last {
      fail BadInput { message: "--until is before the last event" }
    }
  }

  world = simulation.run(closet, events, end, options.seed)
  (
    run_report.report(world),
    if world.referee.violations.is_empty() { :all_well } else { :rule_broken },
  )
}

fn perform(command: Command) -> (Text, Exit) {
  match command {
    :check(file) => {
      report = check_report.report(read_closet(file))
      (report.text, if report.is_all_protected { :all_well } else { :some_exposed })
    }
    :run(file, events, options) => run_events(read_closet(file), events, options)
    :storm(file, options) => {
      report = storm.report(read_closet(file), options.count, options.seed)
      (report.text, if report.is_rule_broken { :rule_broken } else { :all_well })
    }
  }
}

fn main() -> u8 {
  command = cli.read<Command>("closet") catch e { return cli.report(e) }
  (text, exit) = perform(command) catch e {
    return io.report(Exit.bad_input.code, "closet: {system.unquoted_line(e.message)}")
  }

  Console.print(text.trim_end())
  if Stdout.flush() is :failed(_) {
    return io.report(Exit.report_lost.code, "closet: couldn't write the report")
  }

  exit.code
}
