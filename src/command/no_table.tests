// What's printed in place of a table: a conflict, or why none was tried.
import server/scenarios { CommandResult }
import ../main { cycletable, no_table }
import ./plans { for_each_axis, slow_chain, small_plan, with_slow_log }

test "says why tasks are too crowded" with scenarios {
  expect cycletable("-", input: small_plan + "task heat on sealer every 5ms takes 700us")
    == CommandResult {
      exit_code: 1,
      stdout: """
        No table exists. These don't fit together:

          controller sealer
          task move_jaw on sealer every 2000us takes 301us
          task heat on sealer every 5000us takes 700us

        With these periods they have to share 1000 us, but they need 1001 us.
        The rest of the plan may have other conflicts.

        """,
    }

  expect cycletable("-", input: "message m every 1ms takes 2ms").stdout
    .contains("m takes longer than its period")
}

test "says how many runs the gaps between faster tasks hold" with scenarios {
  plan = """
    controller infeed
    controller sealer
    task read_mark on infeed every 1ms takes 100us
    task move_jaw on sealer every 1ms takes 100us
    task heat1 on sealer every 3ms takes 500us
    task heat2 on sealer every 3ms takes 500us
    task heat3 on sealer every 3ms takes 500us
    task heat4 on sealer every 3ms takes 500us

    """
  lines = """
    controller sealer
    task move_jaw on sealer every 1000us takes 100us
    task heat1 on sealer every 3000us takes 500us
    task heat2 on sealer every 3000us takes 500us
    task heat3 on sealer every 3000us takes 500us
    task heat4 on sealer every 3000us takes 500us

    """
  reason = "The slower ones run 4 times in 3000 us, "
    + "but the gaps between the faster ones only hold 3 of those runs.\n"
  expect cycletable("machine.plan", plan) == no_table(lines, reason)
}

test "a job that's longer than its period is a conflict, also with --pin" with scenarios {
  plan = """
    controller camera
    task look on camera every 1ms takes 1ms
    message image every 1ms takes 1001us

    """
  expect cycletable("machine.plan --pin", plan)
    == no_table("message image every 1000us takes 1001us", "image takes longer than its period.\n")
}

test "prints what doesn't fit together" with scenarios {
  expect cycletable("-", input: small_plan.replace("1451us", "1450us")) == CommandResult {
    exit_code: 1,
    stdout: """
      No table exists. These don't fit together:

        controller infeed
        controller sealer
        task read_mark on infeed every 1000us takes 100us at 900us
        message mark every 1000us takes 50us at 0us
        task move_jaw on sealer every 2000us takes 301us
        chain cut within 1450us: read_mark -> mark -> move_jaw

      With no other change, chain cut would need a deadline of at least 1451 us.
      The rest of the plan may have other conflicts.

      """,
  }
}

// The reason for a conflict of chains whose names end with their numbers.
fn too_short(chain: Str, count: Int, needed: fn(Int) -> Int) -> Text {
  for_each_axis(
    count,
    n => "With no other change, chain {chain}{n} would need a deadline of at least {needed(n)} us.\n",
  )
}

test "twelve axes behind one encoder are told the deadline that they need" with scenarios {
  plan = "controller main\ntask encoder on main every 4000us takes 100us\n"
    + for_each_axis(12, n => "task axis{n} on main every 4000us takes 100us\n")
    + for_each_axis(12, n => "chain follow{n} within 1200us: encoder -> axis{n}\n")
  expect cycletable("-", input: plan) == no_table(plan, too_short("follow", 12, _ => 1300))
}

fn drives(count: Int, other_work: Str) -> Text {
  "controller main\n"
    + for_each_axis(count, n => "controller drive{n}\n")
    + "task encoder on main every 4000us takes 100us\n{other_work}"
    + for_each_axis(count, n => """
      message set{n} every 4000us takes 50us
      task axis{n} on drive{n} every 4000us takes {40 + 5 * n}us

      """)
    + for_each_axis(9, n => "chain follow{n} within 590us: encoder -> set{n} -> axis{n}\n")
}

test "nine drives that wait for the network are named without the easy work" with scenarios {
  plan = drives(10, "task count_packs on main every 4000us takes 300us\n")
    + "chain follow10 within 2000us: encoder -> set10 -> axis10\n"
  expect cycletable("-", input: plan)
    == no_table(drives(9, ""), too_short("follow", 9, n => 590 + 5 * n))
}

test "nine sensors ahead of one brake are told the deadline that they need" with scenarios {
  plan = "controller main\n"
    + for_each_axis(9, n => "controller lane{n}\n")
    + "task brake on main every 2000us takes 200us\n"
    + for_each_axis(9, n => """
      task eye{n} on lane{n} every 2000us takes 40us
      message jam{n} every 2000us takes {30 + 5 * n}us

      """)
    + for_each_axis(9, n => "chain stop{n} within 730us: eye{n} -> jam{n} -> brake\n")
  expect cycletable("-", input: plan) == no_table(plan, too_short("stop", 9, _ => 735))
}

test "a slow chain is told its deadline, without the slow task that plays no part" with scenarios {
  expect cycletable("-", input: with_slow_log + slow_chain) == CommandResult {
    exit_code: 1,
    stdout: """
      No table exists. These don't fit together:

        controller infeed
        controller motion
        controller sealer
        task read_tension on infeed every 2000us takes 120us at 394us
        task hold_tension on motion every 2000us takes 300us at 591us
        task drive_knife on sealer every 1000us takes 140us at 321us
        message mark every 1000us takes 40us at 21us
        message knife_angle every 1000us takes 40us at 281us
        message tension every 2000us takes 60us at 514us
        task s on motion every 60000000us takes 100us
        message m every 60000000us takes 200us
        task c on sealer every 60000000us takes 400us
        message n every 60000000us takes 200us
        task d on infeed every 60000000us takes 200us
        chain new within 1200us: s -> m -> c -> n -> d

      With no other change, chain new would need a deadline of at least 1230 us.
      The rest of the plan may have other conflicts.

      """,
  }
}

const overlap = "Every choice of offsets makes two of them overlap.\n"

const pinned_packaging = """
  controller infeed
  controller motion
  controller sealer
  task read_mark on infeed every 1000us takes 80us at 861us
  task read_tension on infeed every 2000us takes 120us at 1341us
  task drive_unwinder on infeed every 2000us takes 150us at 191us
  task weigh_pack on infeed every 10000us takes 400us at 6941us
  task correct_cut on motion every 1000us takes 220us at 61us
  task hold_tension on motion every 2000us takes 300us at 1556us
  task judge_weight on motion every 10000us takes 450us at 8556us
  task drive_knife on sealer every 1000us takes 140us at 321us
  task heat_jaws on sealer every 5000us takes 350us at 461us
  task drive_rejector on sealer every 10000us takes 200us at 9461us
  message mark every 1000us takes 40us at 21us
  message knife_angle every 1000us takes 40us at 281us
  message tension every 2000us takes 60us at 1461us
  message torque every 2000us takes 60us at 61us
  message weight every 10000us takes 120us at 7341us
  message verdict every 10000us takes 40us at 9321us
  # spare on network every 1000us takes 500us at 521us
  # spare on infeed every 1000us takes 400us at 461us
  # spare on motion every 1000us takes 275us at 281us
  # spare on sealer every 1000us takes 510us at 811us
  # spare on network every 2000us takes 220us at 1061us
  # spare on infeed every 2000us takes 250us at 1941us
  # spare on motion every 2000us takes 205us at 1856us
  # spare on sealer every 5000us takes 350us at 2461us
  # spare on network every 10000us takes 200us at 321us
  # spare on infeed every 10000us takes 400us at 8941us
  # spare on motion every 10000us takes 505us at 556us
  # spare on sealer every 10000us takes 350us at 4461us
  chain cut within 600us: read_mark -> mark -> correct_cut -> knife_angle -> drive_knife
  chain film within 1000us: read_tension -> tension -> hold_tension -> torque -> drive_unwinder
  chain reject within 3000us: weigh_pack -> weight -> judge_weight -> verdict -> drive_rejector

  """

test "nine tasks don't fit where a pinned plan has gaps for eight" with scenarios {
  logs = List.filled_by(9, n => "task log{n + 1} on motion every 20000us takes 400us\n")
  fixed = """
    controller motion
    task correct_cut on motion every 1000us takes 220us at 61us
    task hold_tension on motion every 2000us takes 300us at 1556us
    task judge_weight on motion every 10000us takes 450us at 8556us

    """
  expect cycletable("-", input: pinned_packaging + logs[..8].join("")).exit_code == 0
  expect cycletable("-", input: pinned_packaging + logs.join(""))
    == no_table(fixed + logs.join(""), overlap)
}

test "eleven tasks don't fit in ten gaps that hold one each" with scenarios {
  fixed = """
    controller a
    task f on a every 2000us takes 50us at 0us
    task g on a every 2000us takes 50us at 1000us

    """
  plan = fixed + List.filled_by(11, n => "task t{n} on a every 10000us takes 500us\n").join("")
  expect cycletable("-", input: plan) == no_table(plan, overlap)
}

test "a slower fixed message takes its gap from every period of faster ones" with scenarios {
  fixed = """
    message sync every 5000us takes 50us at 0us
    message status every 10000us takes 100us at 7300us

    """
  images = List.filled_by(12, n => "message image{n + 1} every 5000us takes 400us\n").join("")
  plan = "controller camera\ntask look on camera every 5ms takes 1ms at 0us\n" + fixed + images
  expect cycletable("-", input: plan) == no_table(fixed + images, overlap)
}

test "says so if a chain would take too long to check, unless its periods clash" with scenarios {
  plan = """
    controller a
    task fast on a every 2us takes 1us
    task slow on a every 1000000s takes 1us
    chain c within 2000000s: fast -> slow
    """
  result = cycletable("-", input: plan)
  expect result.exit_code == 3 and result.stdout.contains("Chain c has 500000000000 readings")
  expect cycletable("-", input: plan.replace("1000000s", "999999999999us")).exit_code == 1
}

test "names the chain that has too many readings, and says what to do" with scenarios {
  plan = """
    controller infeed
    controller panel
    task count_packs on infeed every 1ms takes 20us
    message total every 99991us takes 20us
    task show_total on panel every 99989us takes 50us
    chain display within 1s: count_packs -> total -> show_total

    """
  expect cycletable("machine.plan", plan) == CommandResult {
    exit_code: 3,
    stdout: """
      No table was tried. Chain display has 9998000099 readings to check before it repeats.
      Choose periods that divide each other, or a higher --effort.

      """,
  }
}
