import ./parse { parse }

const whole = """
  controller a
  task sense on a every 1ms takes 10us at 5us
  task idle on a every 1ms takes 10us
  task drive on a every 2ms takes 20us
  chain cut within 3ms: sense -> drive
  """

test "a plan includes some of its lines, in any order" {
  plan = parse(whole)
  expect includes(plan, plan)
    and includes(plan, plan.only([2, 0]))
    and includes(plan, plan.only([]))
  expect not includes(plan.only([2, 0]), plan)
}

test "a plan doesn't include a line twice, or one that has changed" {
  plan = parse(whole)
  (from, to) = each(
    ("20us", "21us"),
    (" at 5us", ""),
    ("idle", "busy"),
    ("3ms", "2ms"),
    ("sense -> drive", "idle -> drive"),
  )
  expect not includes(plan, parse(whole.replace(from, to)))
  expect not includes(plan, plan.only([1, 1]))
}
