// cycletable PLAN [--pin] [--effort N]
import cli
import io
import system
import ./parse
import ./report
import ./solve { Answer, Effort }

// Gives each task and message in PLAN a fixed offset in a repeating cycle, so that every chain
// meets its deadline. PLAN is a file, or - for standard input, with lines like these:
//
//   controller NAME
//   task NAME on CONTROLLER every 1ms takes 80us [at 0us]
//   message NAME every 1ms takes 40us [at 0us]
//   chain NAME within 2ms: TASK -> MESSAGE -> TASK
//
// Exits with 0 for a table, 1 if there's none, 2 for an error, and 3 if the search gave up.
data Options {
  plan: cli.FileOrDash,
  pin: Bool,            // print the table as a plan with every offset fixed, to add to later
  effort: Effort = 10,  // how long to search, in units of roughly a second
}

Options is cli.Cli { plan as "PLAN", effort as "--effort N" }

table exit_code(answer: Answer) -> u8 {
  :table(_)                                 => 0
  :conflict(_)                              => 1
  :undecided(_) or :too_many_readings(_, _) => 3
}

// Prints the message on standard error, and returns the exit code.
fn report_error(message: Str) -> u8 { io.report(2, "cycletable: {system.unquoted_line(message)}") }

// No table is made for a plan in which two controllers send one message.
claim before solve.solve(plan, _) { plan.has_one_sender_each() }

fn main() -> u8 {
  options = cli.read<Options>("cycletable") catch e { return cli.report(e) }
  input = io.reader_or_stdin(options.plan.path()).read_all() catch e { return report_error("{e}") }
  text = input.utf8() else return report_error("the plan has to be saved as UTF-8")
  plan = parse.parse(text) catch e { return report_error("line {e.line}: {e.message}") }
  if plan.jobs.is_empty() { return report_error("the plan has no tasks or messages") }

  answer = solve.solve(plan, options.effort)
  output = if options.pin and answer is :table(table) {
    report.pinned_plan(table)
  } else {
    report.describe(answer)
  }

  io.write_stdout(output) catch e { return report_error("the output is incomplete: {e}") }

  exit_code(answer)
}
