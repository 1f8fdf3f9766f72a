import ./parse { parse }
import ./samples
import ./search
import ./timetable

test "two chains that want the same moment don't displace each other forever" {
  var budget = Budget { left: 100_000 }
  var repair = Repair(parse("""
    controller a
    controller b
    task sense1 on a every 10ms takes 108us
    message value1 every 10ms takes 18us
    task drive1 on b every 10ms takes 221us
    task sense2 on a every 20ms takes 102us
    message value2 every 20ms takes 24us
    task drive2 on b every 20ms takes 143us
    chain first within 360us: sense1 -> value1 -> drive1
    chain second within 280us: sense2 -> value2 -> drive2
    """))
  expect repair.run(edit budget) is not none
}

fn put_back(plan: Plan, homes: [Offset?], table: [Offset]) -> List<Offset> {
  var repair = Repair.with_homes(plan, homes), budget = Budget { left: 0 }
  repair.put_back(table, edit budget)
}

test "a job goes back once the one in its way has" {
  plan = parse("""
    message a every 100us takes 10us
    message b every 100us takes 10us
    message c every 100us takes 10us
    """)
  expect put_back(plan, [0, 10, 20], [50, 0, 10]) == [0, 10, 20]
}

test "a job stays away if it's fixed, its home is taken or its chain would be late" {
  plan = parse("""
    controller a
    task fixed on a every 100us takes 10us at 90us
    task added on a every 100us takes 10us
    task displaced on a every 100us takes 10us
    task follower on a every 100us takes 10us
    chain c within 20us: displaced -> follower
    """)
  expect put_back(plan, [70, none, 0, 10], [90, 0, 30, 40]) == [90, 0, 30, 40]
}

test "a large machine whose tasks were disturbed is mended with about as many moves" {
  var rng = random.new(each(0..4)), budget = Budget { left: 100_000_000 }
  plan = samples.planted_plan(edit rng, controllers: 8, chains: 50)
  :fits(table) = search.decide(plan, edit budget) else panic("there's a table")
  var homes = table.map(offset => some(offset))
  for _ in 0..20 {
    job = rng.below(plan.jobs.size)
    homes[job] = Offset(rng.below(plan.jobs[job].period))
  }

  var repair = Repair.with_homes(plan, homes), best: List<Offset>? = none
  budget.left = 10_000_000
  repair.improve(edit best, edit budget)
  expect best is some(offsets) and timetable.check(plan, offsets).plan == plan
  expect moves.count_or_worst(homes, best) <= 25
}

test "a long row of jobs goes back without each being tried after every return" {
  homes: List<Offset?> = List.filled_by(500, job => some(Offset(4 * job + 2)))
  var repair = Repair.with_homes(samples.messages(List.filled(500, (4000, 4))), homes)
  var budget = Budget { left: 5_000_000 }
  table = repair.put_back(List.filled_by(500, job => Offset(4 * job)), edit budget)
  expect moves.moved(homes, table).is_empty() and not budget.is_spent()
}

test "a job goes back once a later step of its chain has" {
  plan = parse("""
    controller a
    controller b
    task sense on a every 100us takes 10us
    message value every 100us takes 10us
    task drive on b every 100us takes 10us
    chain c within 60us: sense -> value -> drive
    """)
  expect put_back(plan, [10, 30, 50], [0, 10, 20]) == [10, 30, 50]
}
