import ./parse { parse }

test "a move is only forced by an at that isn't the job's home" {
  plan = parse("""
    message elsewhere every 100us takes 10us at 90us
    message same every 100us takes 10us at 20us
    message added every 100us takes 10us at 50us
    message loose every 100us takes 10us
    """)
  expect forced(plan, [70, 20, none, 10]) == Set.of([Size(0)])
}
