// Changing a running machine with --keep.
import server/scenarios { CommandResult }
import ../main { cycletable, error }
import ./plans { latin1_plan, slow_chain, small_plan, with_slow_log }

const running_plan = """
  controller infeed
  controller sealer
  task read_mark on infeed every 1000us takes 100us at 0us
  task read_tension on infeed every 1000us takes 100us at 400us
  message mark every 1000us takes 50us at 100us
  task move_jaw on sealer every 1000us takes 300us at 150us
  task log_jaw on sealer every 1000us takes 100us at 450us
  # spare on network every 1000us takes 950us at 150us
  # spare on infeed every 1000us takes 500us at 500us
  # spare on sealer every 1000us takes 600us at 550us
  chain cut within 450us: read_mark -> mark -> move_jaw

  """

test "lists what's added and removed, and keeps the rest" with scenarios {
  plan = """
    controller infeed
    controller sealer
    task read_mark on infeed every 1ms takes 100us
    task read_tension on infeed every 1ms takes 100us
    message mark every 1ms takes 50us
    task move_jaw on sealer every 1ms takes 300us
    task count_packs on sealer every 1ms takes 200us
    chain cut within 450us: read_mark -> mark -> move_jaw
    chain count within 500us: move_jaw -> count_packs

    """
  expect cycletable("machine.plan --keep running.plan", plan, running_plan) == CommandResult {
    stdout: """
      The cycle is 1000 us long. All times are in microseconds.

      Controller infeed, 20% busy
        offset  duration  period  name
             0       100    1000  read_mark
           400       100    1000  read_tension
           500       500    1000  (spare)

      Controller sealer, 50% busy
        offset  duration  period  name
           150       300    1000  move_jaw
           450       200    1000  count_packs
           650       500    1000  (spare)

      Network, 5% busy
        offset  duration  period  name
           100        50    1000  mark
           150       950    1000  (spare)

      Chains
        worst delay  deadline  margin  chain
                450       450       0  cut
                500       500       0  count

      Changes: 0 moved, 1 added, 1 removed, 4 kept
        added count_packs on sealer at 450
        removed log_jaw on sealer

      """,
  }
}

test "a new period or controller makes a job both added and removed" with scenarios {
  plan = """
    controller winder
    controller sealer
    controller infeed
    task read_mark on infeed every 1ms takes 100us
    message mark every 500us takes 50us
    task read_tension on winder every 1ms takes 100us at 400us
    task move_jaw on sealer every 1ms takes 300us
    task log_jaw on sealer every 1ms takes 80us
    chain cut within 450us: read_mark -> mark -> move_jaw

    """
  expect cycletable("machine.plan --keep running.plan", plan, running_plan) == CommandResult {
    stdout: """
      The cycle is 1000 us long. All times are in microseconds.

      Controller winder, 10% busy
        offset  duration  period  name
           400       100    1000  read_tension
           500       900    1000  (spare)

      Controller sealer, 38% busy
        offset  duration  period  name
           150       300    1000  move_jaw
           450        80    1000  log_jaw
           530       620    1000  (spare)

      Controller infeed, 10% busy
        offset  duration  period  name
             0       100    1000  read_mark
           100       900    1000  (spare)

      Network, 10% busy
        offset  duration  period  name
           100        50     500  mark
           150       450     500  (spare)

      Chains
        worst delay  deadline  margin  chain
                450       450       0  cut

      Changes: 0 moved, 2 added, 2 removed, 3 kept
        added mark on network at 100
        added read_tension on winder at 400
        removed read_tension on infeed
        removed mark on network

      """,
  }
}

test "a message with a new sender is both added and removed" with scenarios {
  old_plan = """
    controller infeed
    controller sealer
    task check_film on infeed every 1000us takes 100us at 0us
    message status every 1000us takes 50us at 100us
    task check_jaw on sealer every 1000us takes 100us at 150us
    chain watch within 3000us: check_film -> status -> check_jaw

    """
  plan = """
    controller infeed
    controller sealer
    task check_film on infeed every 1ms takes 100us
    message status every 1ms takes 50us at 100us
    task check_jaw on sealer every 1ms takes 100us
    chain watch within 3ms: check_jaw -> status -> check_film

    """
  expect cycletable("machine.plan --keep running.plan", plan, old_plan) == CommandResult {
    stdout: """
      The cycle is 1000 us long. All times are in microseconds.

      Controller infeed, 10% busy
        offset  duration  period  name
             0       100    1000  check_film
           100       900    1000  (spare)

      Controller sealer, 10% busy
        offset  duration  period  name
           150       100    1000  check_jaw
           250       900    1000  (spare)

      Network, 5% busy
        offset  duration  period  name
           100        50    1000  status
           150       950    1000  (spare)

      Chains
        worst delay  deadline  margin  chain
               1950      3000    1050  watch

      Changes: 0 moved, 1 added, 1 removed, 2 kept
        added status on network at 100
        removed status on network

      """,
  }
}

test "a message with a new sender may go anywhere, and that's no move" with scenarios {
  old_plan = """
    controller infeed
    controller sealer
    task read_mark on infeed every 1000us takes 100us at 200us
    message mark every 1000us takes 50us at 300us
    task move_jaw on sealer every 1000us takes 300us at 400us
    chain cut within 500us: read_mark -> mark -> move_jaw

    """
  plan = """
    controller infeed
    controller winder
    controller sealer
    task read_mark on winder every 1ms takes 100us
    message mark every 1ms takes 50us
    task move_jaw on sealer every 1ms takes 300us
    chain cut within 450us: read_mark -> mark -> move_jaw

    """
  expect cycletable("machine.plan --keep running.plan", plan, old_plan) == CommandResult {
    stdout: """
      The cycle is 1000 us long. All times are in microseconds.

      Controller infeed, unused

      Controller winder, 10% busy
        offset  duration  period  name
           250       100    1000  read_mark
           350       900    1000  (spare)

      Controller sealer, 30% busy
        offset  duration  period  name
           400       300    1000  move_jaw
           700       700    1000  (spare)

      Network, 5% busy
        offset  duration  period  name
           350        50    1000  mark
           400       950    1000  (spare)

      Chains
        worst delay  deadline  margin  chain
                450       450       0  cut

      Changes: 0 moved, 2 added, 2 removed, 1 kept
        added read_mark on winder at 250
        added mark on network at 350
        removed read_mark on infeed
        removed mark on network

      """,
  }
}

test "a message is kept with another feeding task, or if one plan has it in no chain"
    with scenarios {
  old_plan = """
    controller infeed
    controller sealer
    task read_mark on infeed every 1000us takes 100us at 0us
    task read_tension on infeed every 1000us takes 100us at 100us
    task move_jaw on sealer every 1000us takes 300us at 350us
    message mark every 1000us takes 50us at 200us
    message status every 1000us takes 50us at 250us
    message alarm every 1000us takes 50us at 300us
    chain cut within 1000us: read_mark -> mark -> move_jaw
    chain film within 1000us: read_tension -> status -> move_jaw

    """
  plan = """
    controller sealer
    controller infeed
    task read_mark on infeed every 1ms takes 100us
    task read_tension on infeed every 1ms takes 100us
    task move_jaw on sealer every 1ms takes 300us
    message mark every 1ms takes 50us
    message status every 1ms takes 50us
    message alarm every 1ms takes 50us
    chain cut within 1ms: read_tension -> mark -> move_jaw
    chain watch within 2ms: move_jaw -> alarm -> read_mark

    """
  expect cycletable("machine.plan --keep running.plan", plan, old_plan) == CommandResult {
    stdout: """
      The cycle is 1000 us long. All times are in microseconds.

      Controller sealer, 30% busy
        offset  duration  period  name
           350       300    1000  move_jaw
           650       700    1000  (spare)

      Controller infeed, 20% busy
        offset  duration  period  name
             0       100    1000  read_mark
           100       100    1000  read_tension
           200       800    1000  (spare)

      Network, 15% busy
        offset  duration  period  name
           200        50    1000  mark
           250        50    1000  status
           300        50    1000  alarm
           350       850    1000  (spare)

      Chains
        worst delay  deadline  margin  chain
                550      1000     450  cut
               1750      2000     250  watch

      Changes: 0 moved, 0 added, 0 removed, 6 kept

      """,
  }
}

test "accents match however they're typed, and what's removed is spelled as in OLD" with scenarios {
  old_plan = """
    controller zufu\u{308}hrung
    task pru\u{308}fen on zufu\u{308}hrung every 1000us takes 100us at 400us
    task wiegen on zufu\u{308}hrung every 1000us takes 100us at 450us

    """
  plan = """
    controller zuführung
    task prüfen on zuführung every 1ms takes 150us

    """
  expect cycletable("machine.plan --keep -", plan, input: old_plan) == CommandResult {
    stdout: """
      The cycle is 1000 us long. All times are in microseconds.

      Controller zuführung, 15% busy
        offset  duration  period  name
           400       150    1000  prüfen
           550       850    1000  (spare)

      Network, unused

      Changes: 0 moved, 0 added, 1 removed, 1 kept
        removed wiegen on zufu\u{308}hrung

      """,
  }
}

test "a longer sensor task starts sooner, and the rest of its chain stays" with scenarios {
  plan = """
    controller infeed
    controller sealer
    task read_mark on infeed every 1ms takes 110us
    task read_tension on infeed every 1ms takes 100us
    message mark every 1ms takes 50us
    task move_jaw on sealer every 1ms takes 300us
    task log_jaw on sealer every 1ms takes 100us
    chain cut within 460us: read_mark -> mark -> move_jaw

    """
  expect cycletable("machine.plan --keep running.plan", plan, running_plan) == CommandResult {
    stdout: """
      The cycle is 1000 us long. All times are in microseconds.

      Controller infeed, 21% busy
        offset  duration  period  name
           400       100    1000  read_tension
           500       490    1000  (spare)
           990       110    1000  read_mark

      Controller sealer, 40% busy
        offset  duration  period  name
           150       300    1000  move_jaw
           450       100    1000  log_jaw
           550       600    1000  (spare)

      Network, 5% busy
        offset  duration  period  name
           100        50    1000  mark
           150       950    1000  (spare)

      Chains
        worst delay  deadline  margin  chain
                460       460       0  cut

      Changes: 1 moved, 0 added, 0 removed, 4 kept
        moved read_mark on infeed from 0 to 990

      """,
  }
}

test "an at that differs from OLD is a move, and moves are listed in PLAN's order" with scenarios {
  plan = """
    controller infeed
    controller sealer
    task log_jaw on sealer every 1ms takes 100us
    task read_mark on infeed every 1ms takes 110us at 0us
    task read_tension on infeed every 1ms takes 100us at 700us
    message mark every 1ms takes 50us
    task move_jaw on sealer every 1ms takes 300us
    chain cut within 460us: read_mark -> mark -> move_jaw
    chain log within 400us: move_jaw -> log_jaw

    """
  expect cycletable("machine.plan --keep running.plan", plan, running_plan) == CommandResult {
    stdout: """
      The cycle is 1000 us long. All times are in microseconds.

      Controller infeed, 21% busy
        offset  duration  period  name
             0       110    1000  read_mark
           110       590    1000  (spare)
           700       100    1000  read_tension

      Controller sealer, 40% busy
        offset  duration  period  name
           160       300    1000  move_jaw
           460       100    1000  log_jaw
           560       600    1000  (spare)

      Network, 5% busy
        offset  duration  period  name
           110        50    1000  mark
           160       950    1000  (spare)

      Chains
        worst delay  deadline  margin  chain
                460       460       0  cut
                400       400       0  log

      Changes: 4 moved, 0 added, 0 removed, 1 kept
        moved log_jaw on sealer from 450 to 460
        moved read_tension on infeed from 400 to 700
        moved mark on network from 100 to 110
        moved move_jaw on sealer from 150 to 160

      """,
  }
}

test "one small task moves to make way for a new one" with scenarios {
  old_plan = """
    controller motion
    task follow_cam on motion every 1000us takes 300us at 0us
    task watch_door on motion every 1000us takes 100us at 400us
    task hold_tension on motion every 1000us takes 200us at 700us

    """
  plan = """
    controller motion
    task follow_cam on motion every 1ms takes 300us
    task watch_door on motion every 1ms takes 100us
    task hold_tension on motion every 1ms takes 200us
    task fold_flaps on motion every 1ms takes 400us

    """
  expect cycletable("machine.plan --keep running.plan", plan, old_plan) == CommandResult {
    stdout: """
      The cycle is 1000 us long. All times are in microseconds.

      Controller motion, 100% busy
        offset  duration  period  name
             0       300    1000  follow_cam
           300       400    1000  fold_flaps
           700       200    1000  hold_tension
           900       100    1000  watch_door

      Network, unused

      Changes: 1 moved, 1 added, 0 removed, 2 kept
        moved watch_door on motion from 400 to 900
        added fold_flaps on motion at 300

      """,
  }
}

test "one move for a slow chain is known to be the fewest" with scenarios {
  unpinned = with_slow_log.lines().map(line => "{line.cut_text(" at ").0}\n").join("")
  result = cycletable("- --keep running.plan", running: with_slow_log, input: unpinned + slow_chain)
  expect result.exit_code == 0 and result.stdout.contains("\nChanges: 1 moved, 5 added, 0 removed")
  expect not result.stdout.contains("Fewer moves")
}

test "with --pin, the changes follow the plan as comments" with scenarios {
  plan = """
    controller infeed
    controller sealer
    task read_mark on infeed every 1ms takes 110us
    task read_tension on infeed every 1ms takes 100us
    message mark every 1ms takes 50us
    task move_jaw on sealer every 1ms takes 300us
    task count_packs on sealer every 1ms takes 200us
    chain cut within 460us: read_mark -> mark -> move_jaw
    chain count within 500us: move_jaw -> count_packs

    """
  expect cycletable("machine.plan --keep running.plan --pin", plan, running_plan) == CommandResult {
    stdout: """
      controller infeed
      controller sealer
      task read_mark on infeed every 1000us takes 110us at 990us
      task read_tension on infeed every 1000us takes 100us at 400us
      message mark every 1000us takes 50us at 100us
      task move_jaw on sealer every 1000us takes 300us at 150us
      task count_packs on sealer every 1000us takes 200us at 450us
      # spare on network every 1000us takes 950us at 150us
      # spare on infeed every 1000us takes 490us at 500us
      # spare on sealer every 1000us takes 500us at 650us
      chain cut within 460us: read_mark -> mark -> move_jaw
      chain count within 500us: move_jaw -> count_packs
      # Changes: 1 moved, 1 added, 1 removed, 3 kept
      #   moved read_mark on infeed from 0 to 990
      #   added count_packs on sealer at 450
      #   removed log_jaw on sealer

      """,
  }
}

test "what's pinned with --keep can be the next OLD" with scenarios {
  pinned = cycletable("machine.plan --pin", small_plan).stdout
  unchanged = pinned + "# Changes: 0 moved, 0 added, 0 removed, 3 kept\n"
  expect cycletable("machine.plan --keep - --pin", small_plan, input: pinned).stdout == unchanged
  expect cycletable("machine.plan --keep - --pin", small_plan, input: unchanged).stdout == unchanged
}

test "a conflict is the same with --keep" with scenarios {
  plan = """
    controller infeed
    controller sealer
    task read_mark on infeed every 1ms takes 110us
    task read_tension on infeed every 1ms takes 100us
    message mark every 1ms takes 50us
    task move_jaw on sealer every 1ms takes 300us
    task log_jaw on sealer every 1ms takes 100us
    chain cut within 450us: read_mark -> mark -> move_jaw

    """
  expect cycletable("machine.plan --keep running.plan", plan, running_plan) == CommandResult {
    exit_code: 1,
    stdout: """
      No table exists. These don't fit together:

        controller infeed
        controller sealer
        task read_mark on infeed every 1000us takes 110us
        message mark every 1000us takes 50us
        task move_jaw on sealer every 1000us takes 300us
        chain cut within 450us: read_mark -> mark -> move_jaw

      With no other change, chain cut would need a deadline of at least 460 us.
      The rest of the plan may have other conflicts.

      """,
  }
}

test "a mistake in OLD names its file, and comes after one in PLAN" with scenarios {
  unpinned = running_plan.replace("50us at 100us", "50us")
  no_offset = "line 5: mark needs an at, as in the plan that --pin prints"
  expect cycletable("machine.plan --keep running.plan", small_plan, unpinned)
    == error("running.plan: {no_offset}")
  expect cycletable(
    "- --keep running.plan",
    running: unpinned,
    input: small_plan.replace("1451us", "1us"),
  ) == error("running.plan: {no_offset}")
  expect cycletable("- --keep running.plan", running: unpinned, input: "controller")
    == error("line 1: expected: controller NAME")
  expect cycletable("- --keep x", input: "") == error("the plan has no tasks or messages")

  expect cycletable("machine.plan --keep x", small_plan) == error("\"x\": no such file or folder")
  expect cycletable("machine.plan --keep -", small_plan, input: "")
    == error("standard input: the plan has no tasks or messages")
  expect cycletable("machine.plan --keep running.plan", small_plan, latin1_plan())
    == error("running.plan: the plan has to be saved as UTF-8")
  expect cycletable("- --keep -", input: running_plan)
    == error("PLAN and OLD can't both be standard input")
}
