import ./parse { parse }

test "two chains that want the same moment don't displace each other forever" {
  var budget = Budget { left: 100_000 }
  var repair = Repair(parse("""
    controller a
    controller b
    task sense1 on a every 10ms takes 108us
    message value1 every 10ms takes 18us
    task drive1 on b every 10ms takes 221us
    task sense2 on a every 20ms takes 102us
    message value2 every 20ms takes 24us
    task drive2 on b every 20ms takes 143us
    chain first within 360us: sense1 -> value1 -> drive1
    chain second within 280us: sense2 -> value2 -> drive2
    """))
  expect repair.run(edit budget) is not none
}
