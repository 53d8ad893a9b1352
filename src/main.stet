import cli
import io
import system
import ./audit
import ./invent
import ./network { Conditions, DropPercent, RepeatPercent }
import ./orders { TryNumber }
import ./plan { Plan }
import ./report
import ./simulator { Run }
import ./timeline

// Simulates tile orders that are validated along chains of servers.
data Options { command: Command }

type Command =
  | run(plan: cli.FileOrDash, RunOptions)  // simulate a plan, and print how it ends
  | invent(invent.Shape)                   // print a random plan

data RunOptions {
  seed: Int = 1,              // decides what the network does
  drop: DropPercent = 10,     // the percentage of messages that are lost
  repeat: RepeatPercent = 5,  // the percentage of the others that arrive twice
  tries: TryNumber = 1,       // how many tries an order gets, unless it gives its own
  trace: Bool,                // first print every message and failure
}

Options is cli.Cli { command as "COMMAND" }
RunOptions is cli.Cli

// A report is made only of a run that has passed the audit, with the sequence that the audit found.
claim before report.describe(plan, ended, sequence) {
  any audit.one_at_a_time(opening, outcomes, copies) returned audited {
    opening == plan.lots.map(lot => lot.opening)
      and outcomes == ended.outcomes
      and copies == ended.copies
      and audited == sequence
  }
}

fn main() -> u8 {
  options = cli.read<Options>("tiles") catch e { return cli.report(e) }
  match options.command {
    :run(file, run_options) => run(file, run_options)
    :invent(shape) => {
      invent.write_plan(shape, line => Console.print(line))
      0
    }
  }
}

fn run(file: cli.FileOrDash, options: RunOptions) -> u8 {
  bytes = io.reader_or_stdin(file.path()).read_all() catch e { return refuse("{e}") }
  text = bytes.utf8() else return refuse("the plan isn't UTF-8")
  parsed = plan.parse(text, options.tries) catch mistake {
    return refuse("line {mistake.line_number}: {mistake.message}")
  }

  conclude(parsed, simulate_plan(parsed, options))
}

fn simulate_plan(plan: Plan, options: RunOptions) -> Run {
  conditions = Conditions { seed: options.seed, drop: options.drop, repeat: options.repeat }
  ended = simulator.run(plan, conditions, (time, event) => {
    if options.trace { Console.print(timeline.describe(plan, time, event)) }
  })

  if options.trace { Console.print("") }

  ended
}

// Audits the run and prints its report. Returns the exit code.
fn conclude(plan: Plan, ended: Run) -> u8 {
  opening = plan.lots.map(lot => lot.opening)
  sequence = audit.one_at_a_time(opening, ended.outcomes, ended.copies) catch violation {
    return io.report(1, "tiles: a bug has broken the rules: {system.unquoted_line("{violation}")}")
  }

  Console.print(report.describe(plan, ended, sequence))
  0
}

fn refuse(message: Str) -> u8 { io.report(2, "tiles: {system.unquoted_line(message)}") }
