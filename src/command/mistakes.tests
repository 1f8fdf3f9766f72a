// Input that's refused.
import tasks
import server/scenarios
import ../main { cycletable, error }
import ../parse
import ../report
import ../solve
import ./plans { latin1_plan, small_plan }

test "reports input that it can't use" with scenarios {
  expect cycletable("x") == error("\"x\": no such file or folder")
  expect cycletable("-", input: "# Nothing\n") == error("the plan has no tasks or messages")
  expect cycletable("-", input: "\ncontroller") == error("line 2: expected: controller NAME")
  expect cycletable("machine.plan", latin1_plan()) == error("the plan has to be saved as UTF-8")
  expect cycletable("machine.plan --effort 0", small_plan).exit_code == 2
  expect cycletable("--help").stdout.contains("message NAME every")
}

test "refuses a time with a point in it" with scenarios {
  plan = "controller sealer\ntask move_jaw on sealer every 2ms takes 1.500ms\n"
  expect cycletable("machine.plan", plan)
    == error("line 2: 1.500ms isn't a time: write a whole number and a unit, as in 250us or 2ms")
}

test "refuses a message that two controllers send, in two chains or in one" with scenarios {
  command = each("-", "- --pin")
  expect cycletable(command, input: """
    controller infeed
    controller sealer
    controller drive
    task read_mark on infeed every 1ms takes 100us
    task read_heat on sealer every 1ms takes 100us
    message status every 1ms takes 50us
    task move_jaw on drive every 1ms takes 300us
    chain cut within 450us: read_mark -> status -> move_jaw
    chain seal within 450us: read_heat -> status -> move_jaw
    """)
    == error("line 9: infeed and sealer both send status: each needs a message of its own")

  expect cycletable(command, input: """
    controller main
    controller drive
    task ask on main every 1ms takes 100us
    message frame every 1ms takes 50us
    task answer on drive every 1ms takes 100us
    task steer on main every 1ms takes 100us
    chain loop within 3ms: ask -> frame -> answer -> frame -> steer
    """)
    == error("line 7: main and drive both send frame: each needs a message of its own")
}

// Changes one byte of a valid plan, or cuts the plan off there.
test "a damaged plan gets an error or an answer" (position: u16, new_byte: u8?) {
  var input = copy small_plan.bytes
  index = Int(position) % input.size
  if new_byte is some(byte) { input[index] = byte } else { input.truncate(index) }
  plan = parse.parse(input.utf8_lossy()) catch _ { return }
  _ = tasks.isolated(
    limits: tasks.Limits { cpu: :total(10s), memory: 1 << 28 },
    () => report.describe(solve.solve(plan, 1)).size,
  )
}
