// The list that --runs prints.
import server/scenarios { CommandResult }
import ../main { cycletable, error }

// Has a tab for each space.
fn run_list(rows: Str) -> CommandResult { CommandResult { stdout: rows.replace(" ", "\t") } }

// The result, which has to be the same for a plan in a file and on standard input.
fn from_file_and_pipe(options: Str, plan: Str) -> CommandResult {
  result = cycletable("machine.plan {options}", plan)
  expect cycletable("- {options}", input: plan) == result
  result
}

test "lists every run of the cycle, and the spare time around them" with scenarios {
  plan = """
    controller infeed
    controller sealer
    task read_mark on infeed every 1ms takes 100us at 0us
    message mark every 1ms takes 50us
    task move_jaw on sealer every 1ms takes 300us
    task heat_jaws on sealer every 2ms takes 400us at 1500us
    chain cut within 450us: read_mark -> mark -> move_jaw

    """
  expect from_file_and_pipe("--runs", plan) == run_list("""
    cycle 2000
    place start duration name
    infeed 0 100 read_mark
    infeed 100 900 (spare)
    infeed 1000 100 read_mark
    infeed 1100 900 (spare)
    sealer 0 150 (spare)
    sealer 150 300 move_jaw
    sealer 450 700 (spare)
    sealer 1150 300 move_jaw
    sealer 1450 50 (spare)
    sealer 1500 400 heat_jaws
    sealer 1900 100 (spare)
    network 0 100 (spare)
    network 100 50 mark
    network 150 950 (spare)
    network 1100 50 mark
    network 1150 850 (spare)

    """)
}

test "a place's rows begin where its run from the cycle before ends" with scenarios {
  plan = """
    controller sealer
    task move_jaw on sealer every 1ms takes 300us at 900us
    task heat_jaws on sealer every 2ms takes 100us at 200us
    message mark every 2ms takes 50us at 1980us

    """
  expect from_file_and_pipe("--runs", plan) == run_list("""
    cycle 2000
    place start duration name
    sealer 200 100 heat_jaws
    sealer 300 600 (spare)
    sealer 900 300 move_jaw
    sealer 1200 700 (spare)
    sealer 1900 300 move_jaw
    network 30 1950 (spare)
    network 1980 50 mark

    """)
}

test "lists controllers in the plan's order, with no row that takes no time" with scenarios {
  plan = """
    controller sealer
    controller infeed
    task log_jaw on sealer every 1ms takes 200us at 800us
    task heat_jaws on sealer every 1ms takes 200us at 300us
    task move_jaw on sealer every 500us takes 300us at 0us
    task read_mark on infeed every 500us takes 500us at 0us
    message mark every 1ms takes 1us at 999us

    """
  expect from_file_and_pipe("--runs", plan) == run_list("""
    cycle 1000
    place start duration name
    sealer 0 300 move_jaw
    sealer 300 200 heat_jaws
    sealer 500 300 move_jaw
    sealer 800 200 log_jaw
    infeed 0 500 read_mark
    infeed 500 500 read_mark
    network 0 999 (spare)
    network 999 1 mark

    """)
}

test "an unused controller or network is one spare row" with scenarios {
  plan = """
    controller reserve
    controller zuführung
    task wiegen on zuführung every 3ms takes 250us at 600us
    task prüfen on zuführung every 2ms takes 400us at 100us

    """
  expect from_file_and_pipe("--runs", plan) == run_list("""
    cycle 6000
    place start duration name
    reserve 0 6000 (spare)
    zuführung 0 100 (spare)
    zuführung 100 400 prüfen
    zuführung 500 100 (spare)
    zuführung 600 250 wiegen
    zuführung 850 1250 (spare)
    zuführung 2100 400 prüfen
    zuführung 2500 1100 (spare)
    zuführung 3600 250 wiegen
    zuführung 3850 250 (spare)
    zuführung 4100 400 prüfen
    zuführung 4500 1500 (spare)
    network 0 6000 (spare)

    """)
}

test "with --keep, lists the runs of the table that it gives" with scenarios {
  old_plan = """
    controller infeed
    controller sealer
    task read_mark on infeed every 1000us takes 100us at 200us
    message mark every 1000us takes 50us at 300us
    task move_jaw on sealer every 1000us takes 300us at 360us
    task count_packs on sealer every 2000us takes 200us at 1730us
    task log_jaw on sealer every 2000us takes 100us at 20us
    chain cut within 460us: read_mark -> mark -> move_jaw

    """
  plan = """
    controller infeed
    controller sealer
    task read_mark on infeed every 1ms takes 100us
    message mark every 1ms takes 50us
    task move_jaw on sealer every 1ms takes 320us
    task count_packs on sealer every 2ms takes 200us
    chain cut within 470us: read_mark -> mark -> move_jaw

    """
  expected = run_list("""
    cycle 2000
    place start duration name
    infeed 0 200 (spare)
    infeed 200 100 read_mark
    infeed 300 900 (spare)
    infeed 1200 100 read_mark
    infeed 1300 700 (spare)
    sealer 0 350 (spare)
    sealer 350 320 move_jaw
    sealer 670 680 (spare)
    sealer 1350 320 move_jaw
    sealer 1670 60 (spare)
    sealer 1730 200 count_packs
    sealer 1930 70 (spare)
    network 0 300 (spare)
    network 300 50 mark
    network 350 950 (spare)
    network 1300 50 mark
    network 1350 650 (spare)

    """)
  expect cycletable("machine.plan --keep running.plan --runs", plan, old_plan) == expected
}

test "without a table, --runs changes nothing" with scenarios {
  plan = """
    controller sealer
    task move_jaw on sealer every 1ms takes 600us
    task heat_jaws on sealer every 2ms takes 500us

    """
  expect from_file_and_pipe("--runs", plan) == CommandResult {
    exit_code: 1,
    stdout: """
      No table exists. These don't fit together:

        controller sealer
        task move_jaw on sealer every 1000us takes 600us
        task heat_jaws on sealer every 2000us takes 500us

      With these periods they have to share 1000 us, but they need 1100 us.
      The rest of the plan may have other conflicts.

      """,
  }
}

test "a plan with too many runs and no table gets its usual answer" with scenarios {
  (more, exit_code) =
    each(("task clash on a every 2us takes 2us", 1), ("chain c within 2000000s: fast -> slow", 3))
  plan = """
    controller a
    task fast on a every 2us takes 1us
    task slow on a every 1000000s takes 1us
    {more}
    """
  usual = cycletable("-", input: plan)
  expect usual.exit_code == exit_code and cycletable("- --runs", input: plan) == usual
}

test "refuses to list too many runs" with scenarios {
  plan = """
    controller drive
    controller panel
    task current_loop on drive every 50us takes 20us at 0us
    task save_counts on panel every 50s takes 5ms at 0us

    """
  expect from_file_and_pipe("--runs", plan)
    == error("too many runs: the cycle has over 1000000 of them")
}

test "refuses --runs with --pin, whether or not there's a table" with scenarios {
  duration = each("300us", "2ms")
  plan = "controller sealer\ntask move_jaw on sealer every 1ms takes {duration} at 0us\n"
  expect from_file_and_pipe("--runs --pin", plan) == error("--runs can't be used with --pin")
}
