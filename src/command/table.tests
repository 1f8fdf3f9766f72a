// The table and its spare rows, as usual and with --pin.
import server/scenarios { CommandResult }
import ../main { cycletable }
import ./plans { for_each_axis, small_plan }

test "prints the table and each chain's worst delay" with scenarios {
  expect cycletable("machine.plan", small_plan) == CommandResult {
    stdout: """
      The cycle is 2000 us long. All times are in microseconds.

      Controller infeed, 10% busy
        offset  duration  period  name
             0       900    1000  (spare)
           900       100    1000  read_mark

      Controller sealer, 16% busy
        offset  duration  period  name
            50       301    2000  move_jaw
           351      1699    2000  (spare)

      Controller idle, unused

      Network, 5% busy
        offset  duration  period  name
             0        50    1000  mark
            50       950    1000  (spare)

      Chains
        worst delay  deadline  margin  chain
               1451      1451       0  cut

      """,
  }
}

test "a message may have several tasks that feed it, several readers or no chain" with scenarios {
  plan = """
    controller infeed
    controller sealer
    controller drive
    task read_mark on infeed every 1ms takes 100us at 0us
    task read_speed on infeed every 1ms takes 100us at 100us
    message status every 1ms takes 50us at 200us
    message unused every 1ms takes 50us at 250us
    task heat on sealer every 1ms takes 200us at 250us
    task move_jaw on drive every 1ms takes 300us at 250us
    chain cut within 550us: read_mark -> status -> move_jaw
    chain seal within 550us: read_speed -> status -> heat
    """
  expect cycletable("-", input: plan) == CommandResult {
    stdout: """
      The cycle is 1000 us long. All times are in microseconds.

      Controller infeed, 20% busy
        offset  duration  period  name
             0       100    1000  read_mark
           100       100    1000  read_speed
           200       800    1000  (spare)

      Controller sealer, 20% busy
        offset  duration  period  name
           250       200    1000  heat
           450       800    1000  (spare)

      Controller drive, 30% busy
        offset  duration  period  name
           250       300    1000  move_jaw
           550       700    1000  (spare)

      Network, 10% busy
        offset  duration  period  name
           200        50    1000  status
           250        50    1000  unused
           300       900    1000  (spare)

      Chains
        worst delay  deadline  margin  chain
                550       550       0  cut
                350       550     200  seal

      """,
  }
}

test "a chain may return to its first task, and how busy a place is rounds up" with scenarios {
  plan = """
    controller motion
    controller reserve
    task follow_cam on motion every 1ms takes 101us at 0us
    task correct_cut on motion every 2ms takes 200us at 101us
    chain loop within 3ms: follow_cam -> correct_cut -> follow_cam

    """
  expect cycletable("machine.plan", plan) == CommandResult {
    stdout: """
      The cycle is 2000 us long. All times are in microseconds.

      Controller motion, 21% busy
        offset  duration  period  name
             0       101    1000  follow_cam
           101       200    2000  correct_cut
           301       699    1000  (spare)
          1101       200    2000  (spare)

      Controller reserve, unused

      Network, unused

      Chains
        worst delay  deadline  margin  chain
               2101      3000     899  loop

      """,
  }
}

test "nine axes that fit in just one order get their table" with scenarios {
  plan = "controller main\ntask encoder on main every 4ms takes 100us at 0us\n"
    + for_each_axis(9, n => "task axis{n} on main every 4ms takes 100us\n")
    + for_each_axis(9, n => "chain follow{n} within {1100 - 100 * n}us: encoder -> axis{n}\n")
  expect cycletable("-", input: plan) == CommandResult {
    stdout: """
      The cycle is 4000 us long. All times are in microseconds.

      Controller main, 25% busy
        offset  duration  period  name
             0       100    4000  encoder
           100       100    4000  axis9
           200       100    4000  axis8
           300       100    4000  axis7
           400       100    4000  axis6
           500       100    4000  axis5
           600       100    4000  axis4
           700       100    4000  axis3
           800       100    4000  axis2
           900       100    4000  axis1
          1000      3000    4000  (spare)

      Network, unused

      Chains
        worst delay  deadline  margin  chain
               1000      1000       0  follow1
                900       900       0  follow2
                800       800       0  follow3
                700       700       0  follow4
                600       600       0  follow5
                500       500       0  follow6
                400       400       0  follow7
                300       300       0  follow8
                200       200       0  follow9

      """,
  }
}

test "slow sensors can take turns at the runs of a fast brake" with scenarios {
  offsets = [600, 700, 800, 1600, 1700, 1800, 2600, 2700, 2800]
  plan = "controller main\ntask brake on main every 1ms takes 100us at 900us\n"
    + for_each_axis(9, n => "task eye{n} on main every 3ms takes 100us at {offsets[n - 1]}us\n")
    + for_each_axis(9, n => "chain stop{n} within 400us: eye{n} -> brake\n")
  expect cycletable("-", input: plan) == CommandResult {
    stdout: """
      The cycle is 3000 us long. All times are in microseconds.

      Controller main, 40% busy
        offset  duration  period  name
             0       600    1000  (spare)
           600       100    3000  eye1
           700       100    3000  eye2
           800       100    3000  eye3
           900       100    1000  brake
          1600       100    3000  eye4
          1700       100    3000  eye5
          1800       100    3000  eye6
          2600       100    3000  eye7
          2700       100    3000  eye8
          2800       100    3000  eye9

      Network, unused

      Chains
        worst delay  deadline  margin  chain
                400       400       0  stop1
                300       400     100  stop2
                200       400     200  stop3
                400       400       0  stop4
                300       400     100  stop5
                200       400     200  stop6
                400       400       0  stop7
                300       400     100  stop8
                200       400     200  stop9

      """,
  }
}

test "a spare row fills its gap, in the table and in the pinned plan" with scenarios {
  plan = """
    controller a
    task t0 on a every 2ms takes 200us at 600us
    task t1 on a every 10ms takes 50us at 1750us
    task t2 on a every 1ms takes 50us at 950us
    """
  expect cycletable("-", input: plan).stdout.contains("7600       350   10000  (spare)")
  expect cycletable("- --pin", input: plan).stdout.contains("10000us takes 350us at 7600us")
}

test "a slower spare row fills what the faster one leaves" with scenarios {
  plan = """
    controller sealer
    task move_jaw on sealer every 1ms takes 200us at 100us
    task heat_jaws on sealer every 2ms takes 160us at 340us
    task count_packs on sealer every 2ms takes 50us at 1330us

    """
  expect cycletable("-", input: plan) == CommandResult {
    stdout: """
      The cycle is 2000 us long. All times are in microseconds.

      Controller sealer, 31% busy
        offset  duration  period  name
           100       200    1000  move_jaw
           340       160    2000  heat_jaws
           500       600    1000  (spare)
          1330        50    2000  count_packs
          1380       120    2000  (spare)

      Network, unused

      """,
  }
}

test "pins a table, and a task can then be added in a spare slot" with scenarios {
  pinned = cycletable("machine.plan --pin", small_plan).stdout
  expect pinned == """
    controller infeed
    controller sealer
    controller idle
    task read_mark on infeed every 1000us takes 100us at 900us
    message mark every 1000us takes 50us at 0us
    task move_jaw on sealer every 2000us takes 301us at 50us
    # spare on network every 1000us takes 950us at 50us
    # spare on infeed every 1000us takes 900us at 0us
    # spare on sealer every 2000us takes 1699us at 351us
    chain cut within 1451us: read_mark -> mark -> move_jaw

    """

  added = cycletable("- --pin", input: pinned + "task heat on sealer every 2ms takes 1699us").stdout
  expect added.contains("move_jaw on sealer every 2000us takes 301us at 50us")
  expect added.contains("heat on sealer every 2000us takes 1699us at 351us")
  expect cycletable(
    "- --pin",
    input: pinned + "task heat on sealer every 2ms takes 1700us",
  ).exit_code == 1
}

test "a pinned plan keeps an unused controller, but no comment or CR LF" with scenarios {
  plan = """
    # The jaws follow their sensor at once.
    controller reserve
    controller sealer
    task read_heat on sealer every 1ms takes 100µs at 950us  # ends in the next cycle
    task heat_jaws on sealer every 1ms takes 250us
    chain heat within 350us: read_heat->heat_jaws

    """
  expect cycletable("machine.plan --pin", plan.replace("\n", "\r\n")) == CommandResult {
    stdout: """
      controller reserve
      controller sealer
      task read_heat on sealer every 1000us takes 100us at 950us
      task heat_jaws on sealer every 1000us takes 250us at 50us
      # spare on sealer every 1000us takes 650us at 300us
      chain heat within 350us: read_heat -> heat_jaws

      """,
  }
}
