import ./parse { parse }

test "a job goes back once the one in its way has" {
  plan = parse("""
    message a every 100us takes 10us
    message b every 100us takes 10us
    message c every 100us takes 10us
    """)
  expect put_back(plan, [0, 10, 20], [50, 0, 10]) == [0, 10, 20]
}

test "a job stays away if it's fixed, its home is taken or its chain would be late" {
  plan = parse("""
    controller a
    task fixed on a every 100us takes 10us at 90us
    task added on a every 100us takes 10us
    task displaced on a every 100us takes 10us
    task follower on a every 100us takes 10us
    chain c within 20us: displaced -> follower
    """)
  expect put_back(plan, [70, none, 0, 10], [90, 0, 30, 40]) == [90, 0, 30, 40]
  expect forced(plan, [70, none, 0, 10]) == [0] and forced(plan, [90, none, 0, 10]).is_empty()
}
