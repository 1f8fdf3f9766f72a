// How the tests in command/ run the real main, on a simulated machine, and what it often prints.
import server/scenarios { CommandResult, run_command }

// Runs the command once, in a folder that has `plan` as machine.plan and `running` as running.plan.
pub fn cycletable(
  arguments: Str,
  plan: [u8] = [],
  running: [u8] = [],
  input: [u8] = [],
) -> CommandResult {
  var result = CommandResult {}
  scenarios.run(
    main,
    autostart: false,
    files: [("machine.plan", plan), ("running.plan", running)],
    () => { result = run_command(arguments, input) },
  )
  result
}

// What's printed for a conflict of these lines.
pub fn no_table(lines: Str, reason: Str) -> CommandResult {
  listing = lines.lines().map(line => "  {line}\n").join("")
  CommandResult {
    exit_code: 1,
    stdout: "No table exists. These don't fit together:\n\n{listing}\n{reason}"
      + "The rest of the plan may have other conflicts.\n",
  }
}

pub fn error(message: Str) -> CommandResult {
  CommandResult { exit_code: 2, stderr: "cycletable: {message}\n" }
}
