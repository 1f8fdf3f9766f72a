// These tests run the real main on a simulated machine.
import tasks
import server/scenarios { CommandResult, run_command }

const small_plan = """
  controller infeed
  controller sealer
  controller idle
  task read_mark on infeed every 1ms takes 100us at 900us
  message mark every 1ms takes 50us at 0us
  task move_jaw on sealer every 2ms takes 301us
  chain cut within 1451us: read_mark -> mark -> move_jaw

  """

// Runs the command once, in a folder that has `plan` as machine.plan and `running` as running.plan.
fn cycletable(
  arguments: Str,
  plan: [u8] = [],
  running: [u8] = [],
  input: [u8] = [],
) -> CommandResult {
  var result = CommandResult {}
  scenarios.run(
    main,
    autostart: false,
    files: [("machine.plan", plan), ("running.plan", running)],
    () => { result = run_command(arguments, input) },
  )
  result
}

// What's printed for a conflict of these lines.
fn no_table(lines: Str, reason: Str) -> CommandResult {
  listing = lines.lines().map(line => "  {line}\n").join("")
  CommandResult {
    exit_code: 1,
    stdout: "No table exists. These don't fit together:\n\n{listing}\n{reason}"
      + "The rest of the plan may have other conflicts.\n",
  }
}

fn latin1_plan() -> List<u8> { concat(["controller F", [u8(0xfc)], "ller"]) }

fn error(message: Str) -> CommandResult {
  CommandResult { exit_code: 2, stderr: "cycletable: {message}\n" }
}

test "prints the table and each chain's worst delay" with scenarios {
  expect cycletable("machine.plan", small_plan) == CommandResult {
    stdout: """
      The cycle is 2000 us long. All times are in microseconds.

      Controller infeed, 10% busy
        offset  duration  period  name
             0       900    1000  (spare)
           900       100    1000  read_mark

      Controller sealer, 16% busy
        offset  duration  period  name
            50       301    2000  move_jaw
           351      1699    2000  (spare)

      Controller idle, unused

      Network, 5% busy
        offset  duration  period  name
             0        50    1000  mark
            50       950    1000  (spare)

      Chains
        worst delay  deadline  margin  chain
               1451      1451       0  cut

      """,
  }
}

test "pins a table, and a task can then be added in a spare slot" with scenarios {
  pinned = cycletable("machine.plan --pin", small_plan).stdout
  expect pinned == """
    controller infeed
    controller sealer
    controller idle
    task read_mark on infeed every 1000us takes 100us at 900us
    message mark every 1000us takes 50us at 0us
    task move_jaw on sealer every 2000us takes 301us at 50us
    # spare on network every 1000us takes 950us at 50us
    # spare on infeed every 1000us takes 900us at 0us
    # spare on sealer every 2000us takes 1699us at 351us
    chain cut within 1451us: read_mark -> mark -> move_jaw

    """

  added = cycletable("- --pin", input: pinned + "task heat on sealer every 2ms takes 1699us").stdout
  expect added.contains("move_jaw on sealer every 2000us takes 301us at 50us")
  expect added.contains("heat on sealer every 2000us takes 1699us at 351us")
  expect cycletable(
    "- --pin",
    input: pinned + "task heat on sealer every 2ms takes 1700us",
  ).exit_code == 1
}

test "prints what doesn't fit together" with scenarios {
  expect cycletable("-", input: small_plan.replace("1451us", "1450us")) == CommandResult {
    exit_code: 1,
    stdout: """
      No table exists. These don't fit together:

        controller infeed
        controller sealer
        task read_mark on infeed every 1000us takes 100us at 900us
        message mark every 1000us takes 50us at 0us
        task move_jaw on sealer every 2000us takes 301us
        chain cut within 1450us: read_mark -> mark -> move_jaw

      With no other change, chain cut would need a deadline of at least 1451 us.
      The rest of the plan may have other conflicts.

      """,
  }
}

fn for_each_axis(count: Int, lines: fn(Int) -> Text) -> Text {
  List.filled_by(count, index => lines(index + 1)).join("")
}

// The reason for a conflict of chains whose names end with their numbers.
fn too_short(chain: Str, count: Int, needed: fn(Int) -> Int) -> Text {
  for_each_axis(
    count,
    n => "With no other change, chain {chain}{n} would need a deadline of at least {needed(n)} us.\n",
  )
}

test "twelve axes behind one encoder are told the deadline that they need" with scenarios {
  plan = "controller main\ntask encoder on main every 4000us takes 100us\n"
    + for_each_axis(12, n => "task axis{n} on main every 4000us takes 100us\n")
    + for_each_axis(12, n => "chain follow{n} within 1200us: encoder -> axis{n}\n")
  expect cycletable("-", input: plan) == no_table(plan, too_short("follow", 12, _ => 1300))
}

fn drives(count: Int, other_work: Str) -> Text {
  "controller main\n"
    + for_each_axis(count, n => "controller drive{n}\n")
    + "task encoder on main every 4000us takes 100us\n{other_work}"
    + for_each_axis(count, n => """
      message set{n} every 4000us takes 50us
      task axis{n} on drive{n} every 4000us takes {40 + 5 * n}us

      """)
    + for_each_axis(9, n => "chain follow{n} within 590us: encoder -> set{n} -> axis{n}\n")
}

test "nine drives that wait for the network are named without the easy work" with scenarios {
  plan = drives(10, "task count_packs on main every 4000us takes 300us\n")
    + "chain follow10 within 2000us: encoder -> set10 -> axis10\n"
  expect cycletable("-", input: plan)
    == no_table(drives(9, ""), too_short("follow", 9, n => 590 + 5 * n))
}

test "nine sensors ahead of one brake are told the deadline that they need" with scenarios {
  plan = "controller main\n"
    + for_each_axis(9, n => "controller lane{n}\n")
    + "task brake on main every 2000us takes 200us\n"
    + for_each_axis(9, n => """
      task eye{n} on lane{n} every 2000us takes 40us
      message jam{n} every 2000us takes {30 + 5 * n}us

      """)
    + for_each_axis(9, n => "chain stop{n} within 730us: eye{n} -> jam{n} -> brake\n")
  expect cycletable("-", input: plan) == no_table(plan, too_short("stop", 9, _ => 735))
}

test "nine axes that fit in just one order get their table" with scenarios {
  plan = "controller main\ntask encoder on main every 4ms takes 100us at 0us\n"
    + for_each_axis(9, n => "task axis{n} on main every 4ms takes 100us\n")
    + for_each_axis(9, n => "chain follow{n} within {1100 - 100 * n}us: encoder -> axis{n}\n")
  expect cycletable("-", input: plan) == CommandResult {
    stdout: """
      The cycle is 4000 us long. All times are in microseconds.

      Controller main, 25% busy
        offset  duration  period  name
             0       100    4000  encoder
           100       100    4000  axis9
           200       100    4000  axis8
           300       100    4000  axis7
           400       100    4000  axis6
           500       100    4000  axis5
           600       100    4000  axis4
           700       100    4000  axis3
           800       100    4000  axis2
           900       100    4000  axis1
          1000      3000    4000  (spare)

      Network, unused

      Chains
        worst delay  deadline  margin  chain
               1000      1000       0  follow1
                900       900       0  follow2
                800       800       0  follow3
                700       700       0  follow4
                600       600       0  follow5
                500       500       0  follow6
                400       400       0  follow7
                300       300       0  follow8
                200       200       0  follow9

      """,
  }
}

test "slow sensors can take turns at the runs of a fast brake" with scenarios {
  offsets = [600, 700, 800, 1600, 1700, 1800, 2600, 2700, 2800]
  plan = "controller main\ntask brake on main every 1ms takes 100us at 900us\n"
    + for_each_axis(9, n => "task eye{n} on main every 3ms takes 100us at {offsets[n - 1]}us\n")
    + for_each_axis(9, n => "chain stop{n} within 400us: eye{n} -> brake\n")
  expect cycletable("-", input: plan) == CommandResult {
    stdout: """
      The cycle is 3000 us long. All times are in microseconds.

      Controller main, 40% busy
        offset  duration  period  name
             0       600    1000  (spare)
           600       100    3000  eye1
           700       100    3000  eye2
           800       100    3000  eye3
           900       100    1000  brake
          1600       100    3000  eye4
          1700       100    3000  eye5
          1800       100    3000  eye6
          2600       100    3000  eye7
          2700       100    3000  eye8
          2800       100    3000  eye9

      Network, unused

      Chains
        worst delay  deadline  margin  chain
                400       400       0  stop1
                300       400     100  stop2
                200       400     200  stop3
                400       400       0  stop4
                300       400     100  stop5
                200       400     200  stop6
                400       400       0  stop7
                300       400     100  stop8
                200       400     200  stop9

      """,
  }
}

test "says why tasks are too crowded" with scenarios {
  expect cycletable("-", input: small_plan + "task heat on sealer every 5ms takes 700us")
    == CommandResult {
      exit_code: 1,
      stdout: """
        No table exists. These don't fit together:

          controller sealer
          task move_jaw on sealer every 2000us takes 301us
          task heat on sealer every 5000us takes 700us

        With these periods they have to share 1000 us, but they need 1001 us.
        The rest of the plan may have other conflicts.

        """,
    }

  expect cycletable("-", input: "message m every 1ms takes 2ms").stdout
    .contains("m takes longer than its period")
}

test "says so if a chain would take too long to check, unless its periods clash" with scenarios {
  plan = """
    controller a
    task fast on a every 2us takes 1us
    task slow on a every 1000000s takes 1us
    chain c within 2000000s: fast -> slow
    """
  result = cycletable("-", input: plan)
  expect result.exit_code == 3 and result.stdout.contains("Chain c has 500000000000 readings")
  expect cycletable("-", input: plan.replace("1000000s", "999999999999us")).exit_code == 1
}

test "reports input that it can't use" with scenarios {
  expect cycletable("x") == error("\"x\": no such file or folder")
  expect cycletable("-", input: "# Nothing\n") == error("the plan has no tasks or messages")
  expect cycletable("-", input: "\ncontroller") == error("line 2: expected: controller NAME")
  expect cycletable("machine.plan", latin1_plan()) == error("the plan has to be saved as UTF-8")
  expect cycletable("machine.plan --effort 0", small_plan).exit_code == 2
  expect cycletable("--help").stdout.contains("message NAME every")
}

test "refuses a message that two controllers send, in two chains or in one" with scenarios {
  command = each("-", "- --pin")
  expect cycletable(command, input: """
    controller infeed
    controller sealer
    controller drive
    task read_mark on infeed every 1ms takes 100us
    task read_heat on sealer every 1ms takes 100us
    message status every 1ms takes 50us
    task move_jaw on drive every 1ms takes 300us
    chain cut within 450us: read_mark -> status -> move_jaw
    chain seal within 450us: read_heat -> status -> move_jaw
    """)
    == error("line 9: infeed and sealer both send status: each needs a message of its own")

  expect cycletable(command, input: """
    controller main
    controller drive
    task ask on main every 1ms takes 100us
    message frame every 1ms takes 50us
    task answer on drive every 1ms takes 100us
    task steer on main every 1ms takes 100us
    chain loop within 3ms: ask -> frame -> answer -> frame -> steer
    """)
    == error("line 7: main and drive both send frame: each needs a message of its own")
}

test "a message may have several tasks that feed it, several readers or no chain" with scenarios {
  plan = """
    controller infeed
    controller sealer
    controller drive
    task read_mark on infeed every 1ms takes 100us at 0us
    task read_speed on infeed every 1ms takes 100us at 100us
    message status every 1ms takes 50us at 200us
    message unused every 1ms takes 50us at 250us
    task heat on sealer every 1ms takes 200us at 250us
    task move_jaw on drive every 1ms takes 300us at 250us
    chain cut within 550us: read_mark -> status -> move_jaw
    chain seal within 550us: read_speed -> status -> heat
    """
  expect cycletable("-", input: plan) == CommandResult {
    stdout: """
      The cycle is 1000 us long. All times are in microseconds.

      Controller infeed, 20% busy
        offset  duration  period  name
             0       100    1000  read_mark
           100       100    1000  read_speed
           200       800    1000  (spare)

      Controller sealer, 20% busy
        offset  duration  period  name
           250       200    1000  heat
           450       800    1000  (spare)

      Controller drive, 30% busy
        offset  duration  period  name
           250       300    1000  move_jaw
           550       700    1000  (spare)

      Network, 10% busy
        offset  duration  period  name
           200        50    1000  status
           250        50    1000  unused
           300       900    1000  (spare)

      Chains
        worst delay  deadline  margin  chain
                550       550       0  cut
                350       550     200  seal

      """,
  }
}

// Changes one byte of a valid plan, or cuts the plan off there.
test "a damaged plan gets an error or an answer" (position: u16, new_byte: u8?) {
  var input = copy small_plan.bytes
  index = Int(position) % input.size
  if new_byte is some(byte) { input[index] = byte } else { input.truncate(index) }
  plan = parse.parse(input.utf8_lossy()) catch _ { return }
  _ = tasks.isolated(
    limits: tasks.Limits { cpu: :total(10s), memory: 1 << 28 },
    () => report.describe(solve.solve(plan, 1)).size,
  )
}

const running_plan = """
  controller infeed
  controller sealer
  task read_mark on infeed every 1000us takes 100us at 0us
  task read_tension on infeed every 1000us takes 100us at 400us
  message mark every 1000us takes 50us at 100us
  task move_jaw on sealer every 1000us takes 300us at 150us
  task log_jaw on sealer every 1000us takes 100us at 450us
  # spare on network every 1000us takes 950us at 150us
  # spare on infeed every 1000us takes 500us at 500us
  # spare on sealer every 1000us takes 600us at 550us
  chain cut within 450us: read_mark -> mark -> move_jaw

  """

test "lists what's added and removed, and keeps the rest" with scenarios {
  plan = """
    controller infeed
    controller sealer
    task read_mark on infeed every 1ms takes 100us
    task read_tension on infeed every 1ms takes 100us
    message mark every 1ms takes 50us
    task move_jaw on sealer every 1ms takes 300us
    task count_packs on sealer every 1ms takes 200us
    chain cut within 450us: read_mark -> mark -> move_jaw
    chain count within 500us: move_jaw -> count_packs

    """
  expect cycletable("machine.plan --keep running.plan", plan, running_plan) == CommandResult {
    stdout: """
      The cycle is 1000 us long. All times are in microseconds.

      Controller infeed, 20% busy
        offset  duration  period  name
             0       100    1000  read_mark
           400       100    1000  read_tension
           500       500    1000  (spare)

      Controller sealer, 50% busy
        offset  duration  period  name
           150       300    1000  move_jaw
           450       200    1000  count_packs
           650       500    1000  (spare)

      Network, 5% busy
        offset  duration  period  name
           100        50    1000  mark
           150       950    1000  (spare)

      Chains
        worst delay  deadline  margin  chain
                450       450       0  cut
                500       500       0  count

      Changes: 0 moved, 1 added, 1 removed, 4 kept
        added count_packs on sealer at 450
        removed log_jaw on sealer

      """,
  }
}

test "a new period or controller makes a job both added and removed" with scenarios {
  plan = """
    controller winder
    controller sealer
    controller infeed
    task read_mark on infeed every 1ms takes 100us
    message mark every 500us takes 50us
    task read_tension on winder every 1ms takes 100us at 400us
    task move_jaw on sealer every 1ms takes 300us
    task log_jaw on sealer every 1ms takes 80us
    chain cut within 450us: read_mark -> mark -> move_jaw

    """
  expect cycletable("machine.plan --keep running.plan", plan, running_plan) == CommandResult {
    stdout: """
      The cycle is 1000 us long. All times are in microseconds.

      Controller winder, 10% busy
        offset  duration  period  name
           400       100    1000  read_tension
           500       900    1000  (spare)

      Controller sealer, 38% busy
        offset  duration  period  name
           150       300    1000  move_jaw
           450        80    1000  log_jaw
           530       620    1000  (spare)

      Controller infeed, 10% busy
        offset  duration  period  name
             0       100    1000  read_mark
           100       900    1000  (spare)

      Network, 10% busy
        offset  duration  period  name
           100        50     500  mark
           150       450     500  (spare)

      Chains
        worst delay  deadline  margin  chain
                450       450       0  cut

      Changes: 0 moved, 2 added, 2 removed, 3 kept
        added mark on network at 100
        added read_tension on winder at 400
        removed read_tension on infeed
        removed mark on network

      """,
  }
}

test "a message with a new sender is both added and removed" with scenarios {
  old_plan = """
    controller infeed
    controller sealer
    task check_film on infeed every 1000us takes 100us at 0us
    message status every 1000us takes 50us at 100us
    task check_jaw on sealer every 1000us takes 100us at 150us
    chain watch within 3000us: check_film -> status -> check_jaw

    """
  plan = """
    controller infeed
    controller sealer
    task check_film on infeed every 1ms takes 100us
    message status every 1ms takes 50us at 100us
    task check_jaw on sealer every 1ms takes 100us
    chain watch within 3ms: check_jaw -> status -> check_film

    """
  expect cycletable("machine.plan --keep running.plan", plan, old_plan) == CommandResult {
    stdout: """
      The cycle is 1000 us long. All times are in microseconds.

      Controller infeed, 10% busy
        offset  duration  period  name
             0       100    1000  check_film
           100       900    1000  (spare)

      Controller sealer, 10% busy
        offset  duration  period  name
           150       100    1000  check_jaw
           250       900    1000  (spare)

      Network, 5% busy
        offset  duration  period  name
           100        50    1000  status
           150       950    1000  (spare)

      Chains
        worst delay  deadline  margin  chain
               1950      3000    1050  watch

      Changes: 0 moved, 1 added, 1 removed, 2 kept
        added status on network at 100
        removed status on network

      """,
  }
}

test "a message with a new sender may go anywhere, and that's no move" with scenarios {
  old_plan = """
    controller infeed
    controller sealer
    task read_mark on infeed every 1000us takes 100us at 200us
    message mark every 1000us takes 50us at 300us
    task move_jaw on sealer every 1000us takes 300us at 400us
    chain cut within 500us: read_mark -> mark -> move_jaw

    """
  plan = """
    controller infeed
    controller winder
    controller sealer
    task read_mark on winder every 1ms takes 100us
    message mark every 1ms takes 50us
    task move_jaw on sealer every 1ms takes 300us
    chain cut within 450us: read_mark -> mark -> move_jaw

    """
  expect cycletable("machine.plan --keep running.plan", plan, old_plan) == CommandResult {
    stdout: """
      The cycle is 1000 us long. All times are in microseconds.

      Controller infeed, unused

      Controller winder, 10% busy
        offset  duration  period  name
           250       100    1000  read_mark
           350       900    1000  (spare)

      Controller sealer, 30% busy
        offset  duration  period  name
           400       300    1000  move_jaw
           700       700    1000  (spare)

      Network, 5% busy
        offset  duration  period  name
           350        50    1000  mark
           400       950    1000  (spare)

      Chains
        worst delay  deadline  margin  chain
                450       450       0  cut

      Changes: 0 moved, 2 added, 2 removed, 1 kept
        added read_mark on winder at 250
        added mark on network at 350
        removed read_mark on infeed
        removed mark on network

      """,
  }
}

test "a message is kept with another feeding task, or if one plan has it in no chain"
    with scenarios {
  old_plan = """
    controller infeed
    controller sealer
    task read_mark on infeed every 1000us takes 100us at 0us
    task read_tension on infeed every 1000us takes 100us at 100us
    task move_jaw on sealer every 1000us takes 300us at 350us
    message mark every 1000us takes 50us at 200us
    message status every 1000us takes 50us at 250us
    message alarm every 1000us takes 50us at 300us
    chain cut within 1000us: read_mark -> mark -> move_jaw
    chain film within 1000us: read_tension -> status -> move_jaw

    """
  plan = """
    controller sealer
    controller infeed
    task read_mark on infeed every 1ms takes 100us
    task read_tension on infeed every 1ms takes 100us
    task move_jaw on sealer every 1ms takes 300us
    message mark every 1ms takes 50us
    message status every 1ms takes 50us
    message alarm every 1ms takes 50us
    chain cut within 1ms: read_tension -> mark -> move_jaw
    chain watch within 2ms: move_jaw -> alarm -> read_mark

    """
  expect cycletable("machine.plan --keep running.plan", plan, old_plan) == CommandResult {
    stdout: """
      The cycle is 1000 us long. All times are in microseconds.

      Controller sealer, 30% busy
        offset  duration  period  name
           350       300    1000  move_jaw
           650       700    1000  (spare)

      Controller infeed, 20% busy
        offset  duration  period  name
             0       100    1000  read_mark
           100       100    1000  read_tension
           200       800    1000  (spare)

      Network, 15% busy
        offset  duration  period  name
           200        50    1000  mark
           250        50    1000  status
           300        50    1000  alarm
           350       850    1000  (spare)

      Chains
        worst delay  deadline  margin  chain
                550      1000     450  cut
               1750      2000     250  watch

      Changes: 0 moved, 0 added, 0 removed, 6 kept

      """,
  }
}

test "a conflict is the same with --keep" with scenarios {
  plan = """
    controller infeed
    controller sealer
    task read_mark on infeed every 1ms takes 110us
    task read_tension on infeed every 1ms takes 100us
    message mark every 1ms takes 50us
    task move_jaw on sealer every 1ms takes 300us
    task log_jaw on sealer every 1ms takes 100us
    chain cut within 450us: read_mark -> mark -> move_jaw

    """
  expect cycletable("machine.plan --keep running.plan", plan, running_plan) == CommandResult {
    exit_code: 1,
    stdout: """
      No table exists. These don't fit together:

        controller infeed
        controller sealer
        task read_mark on infeed every 1000us takes 110us
        message mark every 1000us takes 50us
        task move_jaw on sealer every 1000us takes 300us
        chain cut within 450us: read_mark -> mark -> move_jaw

      With no other change, chain cut would need a deadline of at least 460 us.
      The rest of the plan may have other conflicts.

      """,
  }
}

test "a mistake in OLD names its file, and comes after one in PLAN" with scenarios {
  unpinned = running_plan.replace("50us at 100us", "50us")
  no_offset = "line 5: mark needs an at, as in the plan that --pin prints"
  expect cycletable("machine.plan --keep running.plan", small_plan, unpinned)
    == error("running.plan: {no_offset}")
  expect cycletable(
    "- --keep running.plan",
    running: unpinned,
    input: small_plan.replace("1451us", "1us"),
  ) == error("running.plan: {no_offset}")
  expect cycletable("- --keep running.plan", running: unpinned, input: "controller")
    == error("line 1: expected: controller NAME")
  expect cycletable("- --keep x", input: "") == error("the plan has no tasks or messages")

  expect cycletable("machine.plan --keep x", small_plan) == error("\"x\": no such file or folder")
  expect cycletable("machine.plan --keep -", small_plan, input: "")
    == error("standard input: the plan has no tasks or messages")
  expect cycletable("machine.plan --keep running.plan", small_plan, latin1_plan())
    == error("running.plan: the plan has to be saved as UTF-8")
  expect cycletable("- --keep -", input: running_plan)
    == error("PLAN and OLD can't both be standard input")
}

test "what's pinned with --keep can be the next OLD" with scenarios {
  pinned = cycletable("machine.plan --pin", small_plan).stdout
  unchanged = pinned + "# Changes: 0 moved, 0 added, 0 removed, 3 kept\n"
  expect cycletable("machine.plan --keep - --pin", small_plan, input: pinned).stdout == unchanged
  expect cycletable("machine.plan --keep - --pin", small_plan, input: unchanged).stdout == unchanged
}

test "a longer sensor task starts sooner, and the rest of its chain stays" with scenarios {
  plan = """
    controller infeed
    controller sealer
    task read_mark on infeed every 1ms takes 110us
    task read_tension on infeed every 1ms takes 100us
    message mark every 1ms takes 50us
    task move_jaw on sealer every 1ms takes 300us
    task log_jaw on sealer every 1ms takes 100us
    chain cut within 460us: read_mark -> mark -> move_jaw

    """
  expect cycletable("machine.plan --keep running.plan", plan, running_plan) == CommandResult {
    stdout: """
      The cycle is 1000 us long. All times are in microseconds.

      Controller infeed, 21% busy
        offset  duration  period  name
           400       100    1000  read_tension
           500       490    1000  (spare)
           990       110    1000  read_mark

      Controller sealer, 40% busy
        offset  duration  period  name
           150       300    1000  move_jaw
           450       100    1000  log_jaw
           550       600    1000  (spare)

      Network, 5% busy
        offset  duration  period  name
           100        50    1000  mark
           150       950    1000  (spare)

      Chains
        worst delay  deadline  margin  chain
                460       460       0  cut

      Changes: 1 moved, 0 added, 0 removed, 4 kept
        moved read_mark on infeed from 0 to 990

      """,
  }
}

test "an at that differs from OLD is a move, and moves are listed in PLAN's order" with scenarios {
  plan = """
    controller infeed
    controller sealer
    task log_jaw on sealer every 1ms takes 100us
    task read_mark on infeed every 1ms takes 110us at 0us
    task read_tension on infeed every 1ms takes 100us at 700us
    message mark every 1ms takes 50us
    task move_jaw on sealer every 1ms takes 300us
    chain cut within 460us: read_mark -> mark -> move_jaw
    chain log within 400us: move_jaw -> log_jaw

    """
  expect cycletable("machine.plan --keep running.plan", plan, running_plan) == CommandResult {
    stdout: """
      The cycle is 1000 us long. All times are in microseconds.

      Controller infeed, 21% busy
        offset  duration  period  name
             0       110    1000  read_mark
           110       590    1000  (spare)
           700       100    1000  read_tension

      Controller sealer, 40% busy
        offset  duration  period  name
           160       300    1000  move_jaw
           460       100    1000  log_jaw
           560       600    1000  (spare)

      Network, 5% busy
        offset  duration  period  name
           110        50    1000  mark
           160       950    1000  (spare)

      Chains
        worst delay  deadline  margin  chain
                460       460       0  cut
                400       400       0  log

      Changes: 4 moved, 0 added, 0 removed, 1 kept
        moved log_jaw on sealer from 450 to 460
        moved read_tension on infeed from 400 to 700
        moved mark on network from 100 to 110
        moved move_jaw on sealer from 150 to 160

      """,
  }
}

test "one small task moves to make way for a new one" with scenarios {
  old_plan = """
    controller motion
    task follow_cam on motion every 1000us takes 300us at 0us
    task watch_door on motion every 1000us takes 100us at 400us
    task hold_tension on motion every 1000us takes 200us at 700us

    """
  plan = """
    controller motion
    task follow_cam on motion every 1ms takes 300us
    task watch_door on motion every 1ms takes 100us
    task hold_tension on motion every 1ms takes 200us
    task fold_flaps on motion every 1ms takes 400us

    """
  expect cycletable("machine.plan --keep running.plan", plan, old_plan) == CommandResult {
    stdout: """
      The cycle is 1000 us long. All times are in microseconds.

      Controller motion, 100% busy
        offset  duration  period  name
             0       300    1000  follow_cam
           300       400    1000  fold_flaps
           700       200    1000  hold_tension
           900       100    1000  watch_door

      Network, unused

      Changes: 1 moved, 1 added, 0 removed, 2 kept
        moved watch_door on motion from 400 to 900
        added fold_flaps on motion at 300

      """,
  }
}

test "with --pin, the changes follow the plan as comments" with scenarios {
  plan = """
    controller infeed
    controller sealer
    task read_mark on infeed every 1ms takes 110us
    task read_tension on infeed every 1ms takes 100us
    message mark every 1ms takes 50us
    task move_jaw on sealer every 1ms takes 300us
    task count_packs on sealer every 1ms takes 200us
    chain cut within 460us: read_mark -> mark -> move_jaw
    chain count within 500us: move_jaw -> count_packs

    """
  expect cycletable("machine.plan --keep running.plan --pin", plan, running_plan) == CommandResult {
    stdout: """
      controller infeed
      controller sealer
      task read_mark on infeed every 1000us takes 110us at 990us
      task read_tension on infeed every 1000us takes 100us at 400us
      message mark every 1000us takes 50us at 100us
      task move_jaw on sealer every 1000us takes 300us at 150us
      task count_packs on sealer every 1000us takes 200us at 450us
      # spare on network every 1000us takes 950us at 150us
      # spare on infeed every 1000us takes 490us at 500us
      # spare on sealer every 1000us takes 500us at 650us
      chain cut within 460us: read_mark -> mark -> move_jaw
      chain count within 500us: move_jaw -> count_packs
      # Changes: 1 moved, 1 added, 1 removed, 3 kept
      #   moved read_mark on infeed from 0 to 990
      #   added count_packs on sealer at 450
      #   removed log_jaw on sealer

      """,
  }
}

// Has a tab for each space.
fn run_list(rows: Str) -> CommandResult { CommandResult { stdout: rows.replace(" ", "\t") } }

// The result, which has to be the same for a plan in a file and on standard input.
fn from_file_and_pipe(options: Str, plan: Str) -> CommandResult {
  result = cycletable("machine.plan {options}", plan)
  expect cycletable("- {options}", input: plan) == result
  result
}

test "lists every run of the cycle, and the spare time around them" with scenarios {
  plan = """
    controller infeed
    controller sealer
    task read_mark on infeed every 1ms takes 100us at 0us
    message mark every 1ms takes 50us
    task move_jaw on sealer every 1ms takes 300us
    task heat_jaws on sealer every 2ms takes 400us at 1500us
    chain cut within 450us: read_mark -> mark -> move_jaw

    """
  expect from_file_and_pipe("--runs", plan) == run_list("""
    cycle 2000
    place start duration name
    infeed 0 100 read_mark
    infeed 100 900 (spare)
    infeed 1000 100 read_mark
    infeed 1100 900 (spare)
    sealer 0 150 (spare)
    sealer 150 300 move_jaw
    sealer 450 700 (spare)
    sealer 1150 300 move_jaw
    sealer 1450 50 (spare)
    sealer 1500 400 heat_jaws
    sealer 1900 100 (spare)
    network 0 100 (spare)
    network 100 50 mark
    network 150 950 (spare)
    network 1100 50 mark
    network 1150 850 (spare)

    """)
}

test "lists controllers in the plan's order, with no row that takes no time" with scenarios {
  plan = """
    controller sealer
    controller infeed
    task log_jaw on sealer every 1ms takes 200us at 800us
    task heat_jaws on sealer every 1ms takes 200us at 300us
    task move_jaw on sealer every 500us takes 300us at 0us
    task read_mark on infeed every 500us takes 500us at 0us
    message mark every 1ms takes 1us at 999us

    """
  expect from_file_and_pipe("--runs", plan) == run_list("""
    cycle 1000
    place start duration name
    sealer 0 300 move_jaw
    sealer 300 200 heat_jaws
    sealer 500 300 move_jaw
    sealer 800 200 log_jaw
    infeed 0 500 read_mark
    infeed 500 500 read_mark
    network 0 999 (spare)
    network 999 1 mark

    """)
}

test "an unused controller or network is one spare row" with scenarios {
  plan = """
    controller reserve
    controller zuführung
    task wiegen on zuführung every 3ms takes 250us at 600us
    task prüfen on zuführung every 2ms takes 400us at 100us

    """
  expect from_file_and_pipe("--runs", plan) == run_list("""
    cycle 6000
    place start duration name
    reserve 0 6000 (spare)
    zuführung 0 100 (spare)
    zuführung 100 400 prüfen
    zuführung 500 100 (spare)
    zuführung 600 250 wiegen
    zuführung 850 1250 (spare)
    zuführung 2100 400 prüfen
    zuführung 2500 1100 (spare)
    zuführung 3600 250 wiegen
    zuführung 3850 250 (spare)
    zuführung 4100 400 prüfen
    zuführung 4500 1500 (spare)
    network 0 6000 (spare)

    """)
}

test "with --keep, lists the runs of the table that it gives" with scenarios {
  old_plan = """
    controller infeed
    controller sealer
    task read_mark on infeed every 1000us takes 100us at 200us
    message mark every 1000us takes 50us at 300us
    task move_jaw on sealer every 1000us takes 300us at 360us
    task count_packs on sealer every 2000us takes 200us at 1730us
    task log_jaw on sealer every 2000us takes 100us at 20us
    chain cut within 460us: read_mark -> mark -> move_jaw

    """
  plan = """
    controller infeed
    controller sealer
    task read_mark on infeed every 1ms takes 100us
    message mark every 1ms takes 50us
    task move_jaw on sealer every 1ms takes 320us
    task count_packs on sealer every 2ms takes 200us
    chain cut within 470us: read_mark -> mark -> move_jaw

    """
  expected = run_list("""
    cycle 2000
    place start duration name
    infeed 0 200 (spare)
    infeed 200 100 read_mark
    infeed 300 900 (spare)
    infeed 1200 100 read_mark
    infeed 1300 700 (spare)
    sealer 0 350 (spare)
    sealer 350 320 move_jaw
    sealer 670 680 (spare)
    sealer 1350 320 move_jaw
    sealer 1670 60 (spare)
    sealer 1730 200 count_packs
    sealer 1930 70 (spare)
    network 0 300 (spare)
    network 300 50 mark
    network 350 950 (spare)
    network 1300 50 mark
    network 1350 650 (spare)

    """)
  expect cycletable("machine.plan --keep running.plan --runs", plan, old_plan) == expected
}

test "without a table, --runs changes nothing" with scenarios {
  plan = """
    controller sealer
    task move_jaw on sealer every 1ms takes 600us
    task heat_jaws on sealer every 2ms takes 500us

    """
  expect from_file_and_pipe("--runs", plan) == CommandResult {
    exit_code: 1,
    stdout: """
      No table exists. These don't fit together:

        controller sealer
        task move_jaw on sealer every 1000us takes 600us
        task heat_jaws on sealer every 2000us takes 500us

      With these periods they have to share 1000 us, but they need 1100 us.
      The rest of the plan may have other conflicts.

      """,
  }
}

test "refuses to list too many runs" with scenarios {
  plan = """
    controller drive
    controller panel
    task current_loop on drive every 50us takes 20us at 0us
    task save_counts on panel every 50s takes 5ms at 0us

    """
  expect from_file_and_pipe("--runs", plan)
    == error("too many runs: the cycle has over 1000000 of them")
}

test "a plan with too many runs and no table gets its usual answer" with scenarios {
  (more, exit_code) =
    each(("task clash on a every 2us takes 2us", 1), ("chain c within 2000000s: fast -> slow", 3))
  plan = """
    controller a
    task fast on a every 2us takes 1us
    task slow on a every 1000000s takes 1us
    {more}
    """
  usual = cycletable("-", input: plan)
  expect usual.exit_code == exit_code and cycletable("- --runs", input: plan) == usual
}

test "refuses --runs with --pin, whether or not there's a table" with scenarios {
  duration = each("300us", "2ms")
  plan = "controller sealer\ntask move_jaw on sealer every 1ms takes {duration} at 0us\n"
  expect from_file_and_pipe("--runs --pin", plan) == error("--runs can't be used with --pin")
}

const pinned_packaging = """
  controller infeed
  controller motion
  controller sealer
  task read_mark on infeed every 1000us takes 80us at 861us
  task read_tension on infeed every 2000us takes 120us at 1341us
  task drive_unwinder on infeed every 2000us takes 150us at 191us
  task weigh_pack on infeed every 10000us takes 400us at 6941us
  task correct_cut on motion every 1000us takes 220us at 61us
  task hold_tension on motion every 2000us takes 300us at 1556us
  task judge_weight on motion every 10000us takes 450us at 8556us
  task drive_knife on sealer every 1000us takes 140us at 321us
  task heat_jaws on sealer every 5000us takes 350us at 461us
  task drive_rejector on sealer every 10000us takes 200us at 9461us
  message mark every 1000us takes 40us at 21us
  message knife_angle every 1000us takes 40us at 281us
  message tension every 2000us takes 60us at 1461us
  message torque every 2000us takes 60us at 61us
  message weight every 10000us takes 120us at 7341us
  message verdict every 10000us takes 40us at 9321us
  # spare on network every 1000us takes 500us at 521us
  # spare on infeed every 1000us takes 400us at 461us
  # spare on motion every 1000us takes 275us at 281us
  # spare on sealer every 1000us takes 510us at 811us
  # spare on network every 2000us takes 220us at 1061us
  # spare on infeed every 2000us takes 250us at 1941us
  # spare on motion every 2000us takes 205us at 1856us
  # spare on sealer every 5000us takes 350us at 2461us
  # spare on network every 10000us takes 200us at 321us
  # spare on infeed every 10000us takes 400us at 8941us
  # spare on motion every 10000us takes 505us at 556us
  # spare on sealer every 10000us takes 350us at 4461us
  chain cut within 600us: read_mark -> mark -> correct_cut -> knife_angle -> drive_knife
  chain film within 1000us: read_tension -> tension -> hold_tension -> torque -> drive_unwinder
  chain reject within 3000us: weigh_pack -> weight -> judge_weight -> verdict -> drive_rejector

  """

const overlap = "Every choice of offsets makes two of them overlap.\n"

test "nine tasks don't fit where a pinned plan has gaps for eight" with scenarios {
  logs = List.filled_by(9, n => "task log{n + 1} on motion every 20000us takes 400us\n")
  fixed = """
    controller motion
    task correct_cut on motion every 1000us takes 220us at 61us
    task hold_tension on motion every 2000us takes 300us at 1556us
    task judge_weight on motion every 10000us takes 450us at 8556us

    """
  expect cycletable("-", input: pinned_packaging + logs[..8].join("")).exit_code == 0
  expect cycletable("-", input: pinned_packaging + logs.join(""))
    == no_table(fixed + logs.join(""), overlap)
}

test "eleven tasks don't fit in ten gaps that hold one each" with scenarios {
  fixed = """
    controller a
    task f on a every 2000us takes 50us at 0us
    task g on a every 2000us takes 50us at 1000us

    """
  plan = fixed + List.filled_by(11, n => "task t{n} on a every 10000us takes 500us\n").join("")
  expect cycletable("-", input: plan) == no_table(plan, overlap)
}

test "a slower fixed message takes its gap from every period of faster ones" with scenarios {
  fixed = """
    message sync every 5000us takes 50us at 0us
    message status every 10000us takes 100us at 7300us

    """
  images = List.filled_by(12, n => "message image{n + 1} every 5000us takes 400us\n").join("")
  plan = "controller camera\ntask look on camera every 5ms takes 1ms at 0us\n" + fixed + images
  expect cycletable("-", input: plan) == no_table(fixed + images, overlap)
}

const with_slow_log = """
  controller infeed
  controller motion
  controller sealer
  task read_tension on infeed every 2000us takes 120us at 394us
  task weigh_pack on infeed every 10000us takes 400us at 1994us
  task correct_cut on motion every 1000us takes 220us at 61us
  task hold_tension on motion every 2000us takes 300us at 591us
  task judge_weight on motion every 10000us takes 450us at 3591us
  task drive_knife on sealer every 1000us takes 140us at 321us
  message mark every 1000us takes 40us at 21us
  message knife_angle every 1000us takes 40us at 281us
  message tension every 2000us takes 60us at 514us
  message torque every 2000us takes 60us at 1061us
  message weight every 10000us takes 120us at 2394us
  task log on sealer every 60000000us takes 100us at 520us

  """

const slow_chain = """
  task s on motion every 60000000us takes 100us
  message m every 60000000us takes 200us
  task c on sealer every 60000000us takes 400us
  message n every 60000000us takes 200us
  task d on infeed every 60000000us takes 200us
  chain new within 1200us: s -> m -> c -> n -> d

  """

test "a slow chain is told its deadline, without the slow task that plays no part" with scenarios {
  expect cycletable("-", input: with_slow_log + slow_chain) == CommandResult {
    exit_code: 1,
    stdout: """
      No table exists. These don't fit together:

        controller infeed
        controller motion
        controller sealer
        task read_tension on infeed every 2000us takes 120us at 394us
        task hold_tension on motion every 2000us takes 300us at 591us
        task drive_knife on sealer every 1000us takes 140us at 321us
        message mark every 1000us takes 40us at 21us
        message knife_angle every 1000us takes 40us at 281us
        message tension every 2000us takes 60us at 514us
        task s on motion every 60000000us takes 100us
        message m every 60000000us takes 200us
        task c on sealer every 60000000us takes 400us
        message n every 60000000us takes 200us
        task d on infeed every 60000000us takes 200us
        chain new within 1200us: s -> m -> c -> n -> d

      With no other change, chain new would need a deadline of at least 1230 us.
      The rest of the plan may have other conflicts.

      """,
  }
}

test "one move for a slow chain is known to be the fewest" with scenarios {
  unpinned = with_slow_log.lines().map(line => "{line.cut_text(" at ").0}\n").join("")
  result = cycletable("- --keep running.plan", running: with_slow_log, input: unpinned + slow_chain)
  expect result.exit_code == 0 and result.stdout.contains("\nChanges: 1 moved, 5 added, 0 removed")
  expect not result.stdout.contains("Fewer moves")
}

test "a spare row fills its gap, in the table and in the pinned plan" with scenarios {
  plan = """
    controller a
    task t0 on a every 2ms takes 200us at 600us
    task t1 on a every 10ms takes 50us at 1750us
    task t2 on a every 1ms takes 50us at 950us
    """
  expect cycletable("-", input: plan).stdout.contains("7600       350   10000  (spare)")
  expect cycletable("- --pin", input: plan).stdout.contains("10000us takes 350us at 7600us")
}

test "a slower spare row fills what the faster one leaves" with scenarios {
  plan = """
    controller sealer
    task move_jaw on sealer every 1ms takes 200us at 100us
    task heat_jaws on sealer every 2ms takes 160us at 340us
    task count_packs on sealer every 2ms takes 50us at 1330us

    """
  expect cycletable("-", input: plan) == CommandResult {
    stdout: """
      The cycle is 2000 us long. All times are in microseconds.

      Controller sealer, 31% busy
        offset  duration  period  name
           100       200    1000  move_jaw
           340       160    2000  heat_jaws
           500       600    1000  (spare)
          1330        50    2000  count_packs
          1380       120    2000  (spare)

      Network, unused

      """,
  }
}
