// cycletable PLAN [--keep OLD] [--pin | --runs] [--effort N]
import cli
import io
import system
import ./effort { Effort }
import ./parse
import ./plan { Plan }
import ./report
import ./runs { max_runs }
import ./solve { Answer }

// Gives each task and message in PLAN a fixed offset in a repeating cycle, so that every chain
// meets its deadline. PLAN is a file, or - for standard input, with lines like these:
//
//   controller NAME
//   task NAME on CONTROLLER every 1ms takes 80us [at 0us]
//   message NAME every 1ms takes 40us [at 0us]
//   chain NAME within 2ms: TASK -> MESSAGE -> TASK
//
// Exits with 0 for a table, 1 if there's none, 2 for an error, and 3 if the search gave up.
data Options {
  plan: cli.FileOrDash,
  keep: cli.FileOrDash?,  // move as little as possible from OLD, which --pin printed
  pin: Bool,              // print the table as a plan with every offset fixed, to add to later
  runs: Bool,             // print every run of one cycle in place of the table, with tabs
  effort: Effort = 10,    // how long to search, in units of roughly a second
}

Options is cli.Cli { plan as "PLAN", keep as "--keep OLD", effort as "--effort N" }

table exit_code(answer: Answer) -> u8 {
  :table(_) or :changed(_, _, _)            => 0
  :conflict(_)                              => 1
  :undecided(_) or :too_many_readings(_, _) => 3
}

// Prints the message on standard error, and returns the exit code.
fn report_error(message: Str) -> u8 { io.report(2, "cycletable: {system.unquoted_line(message)}") }

// No table is made for a plan in which two controllers send one message.
claim before solve.solve(plan, _, _) { plan.has_one_sender_each() }

type Unusable { message: Text }

// Reads PLAN, or OLD if `is_running`. A mistake in OLD comes with the name of its file.
fn read_plan(file: cli.FileOrDash, is_running: Bool) -> Plan {
  claim if succeeds and not is_running { result.has_one_sender_each() }

  name = if file.file() is none { "standard input" } else { file.text() }
  source = if is_running { "{name}: " } else { "" }
  input = io.reader_or_stdin(file.path()).read_all() catch e { fail Unusable { message: "{e}" } }
  text = input.utf8() else fail Unusable { message: "{source}the plan has to be saved as UTF-8" }
  plan = (if is_running { parse.parse_pinned(text) } else { parse.parse(text) }) catch e {
    fail Unusable { message: "{source}line {e.line}: {e.message}" }
  }

  if plan.jobs.is_empty() {
    fail Unusable { message: "{source}the plan has no tasks or messages" }
  }

  plan
}

fn main() -> u8 {
  options = cli.read<Options>("cycletable") catch e { return cli.report(e) }
  if options.runs and options.pin { return report_error("--runs can't be used with --pin") }
  if options.keep is some(file) and file.file() is none and options.plan.file() is none {
    return report_error("PLAN and OLD can't both be standard input")
  }

  plan = read_plan(options.plan, is_running: false) catch e { return report_error(e.message) }
  running = options.keep.map(file => read_plan(file, is_running: true)) catch e {
    return report_error(e.message)
  }

  answer = solve.solve(plan, options.effort, running)
  output = if options.runs {
    report.describe_runs(answer) catch report.TooManyRuns(_) {
      return report_error("too many runs: the cycle has over {max_runs} of them")
    }
  } else if options.pin {
    report.describe_pinned(answer)
  } else {
    report.describe(answer)
  }

  io.write_stdout(output) catch e { return report_error("the output is incomplete: {e}") }

  // The list of runs has no place for this, and silence would mean that no table moves fewer.
  if options.runs and answer is :changed(_, _, false) { io.print_error(report.fewer_moves_warning) }

  exit_code(answer)
}
