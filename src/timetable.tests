import ./parse { parse }
import ./plan { spare_name }

fn machine(deadline: Str) -> Plan {
  parse("""
    controller a
    controller b
    task sense on a every 200us takes 10us
    task other on a every 400us takes 50us
    message value every 200us takes 10us
    task drive on b every 300us takes 20us at 20us
    chain cut within {deadline}: sense -> value -> drive
    """)
}

test "accepts a table whose slowest reading is just in time" {
  expect check(machine("240us"), [0, 10, 10, 20]).delays == [240]
}

test "refuses a table whose first reading is in time, but whose slowest is late" {
  expect check(machine("239us"), [0, 10, 10, 20]) fails :late(0)
}

test "refuses an overlap at the start, with a later run and across the end of the cycle" {
  expect check(machine("1ms"), [0, each(9, 151, 209, 351), 10, 20]) fails :overlap(0, 1)
}

test "refuses a missing offset, one past its period and a fixed one that has moved" {
  expect check(machine("1ms"), [0, 10, 10]) fails :wrong_count
  expect check(machine("1ms"), [200, 10, 10, 20]) fails :misplaced(0)
  expect check(machine("1ms"), [0, 10, 10, 21]) fails :misplaced(3)
}

test "refuses a job that runs into its own next run" {
  expect check(parse("message m every 10us takes 10us"), [3]).slots.size == 1
  expect check(parse("message m every 10us takes 11us"), [0]) fails :misplaced(0)
}

test "refuses a spare slot that could begin earlier or end later, even if a slower one is there" {
  var plan = parse("message m every 100us takes 10us")
  plan.jobs.push(Job { ..plan.jobs[0], name: spare_name, kind: :spare, duration: 90 })
  expect check(plan, [0, 10]).slots.size == 2

  plan.jobs[1].duration = 89
  expect check(plan, [0, each(10, 11)]) fails :short_spare(1)

  plan.jobs.push(Job { ..plan.jobs[1], period: 200, duration: 1 })
  expect check(plan, [0, 10, 99]) fails :short_spare(1)
}
