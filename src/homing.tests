import random
import ./parse { parse }
import ./samples
import ./search
import ./timetable

fn put_back(plan: Plan, homes: [Offset?], table: [Offset]) -> List<Offset> {
  var homing = Homing(plan, homes), budget = Budget { left: 0 }
  homing.put_back(table, edit budget)
}

test "a job goes back once the one in its way has" {
  plan = parse("""
    message a every 100us takes 10us
    message b every 100us takes 10us
    message c every 100us takes 10us
    """)
  expect put_back(plan, [0, 10, 20], [50, 0, 10]) == [0, 10, 20]
}

test "a job stays away if it's fixed, its home is taken or its chain would be late" {
  plan = parse("""
    controller a
    task fixed on a every 100us takes 10us at 90us
    task added on a every 100us takes 10us
    task displaced on a every 100us takes 10us
    task follower on a every 100us takes 10us
    chain c within 20us: displaced -> follower
    """)
  expect put_back(plan, [70, none, 0, 10], [90, 0, 30, 40]) == [90, 0, 30, 40]
}

test "a large machine whose tasks were disturbed is mended with about as many moves" {
  var rng = random.new(each(0..4)), budget = Budget { left: 100_000_000 }
  plan = samples.planted_plan(edit rng, controllers: 8, chains: 50)
  :fits(table) = search.decide(plan, edit budget) else panic("there's a table")
  var homes = table.map(offset => some(offset))
  for _ in 0..20 {
    job = rng.below(plan.jobs.size)
    homes[job] = Offset(rng.below(plan.jobs[job].period))
  }

  var homing = Homing(plan, homes), best: List<Offset>? = none
  budget.left = 10_000_000
  homing.improve(edit best, edit budget)
  expect best is some(offsets) and timetable.check(plan, offsets).plan == plan
  expect moves.count_or_worst(homes, best) <= 25
}

test "a long row of jobs goes back without each being tried after every return" {
  homes: List<Offset?> = List.filled_by(500, job => some(Offset(4 * job + 2)))
  var homing = Homing(samples.messages(List.filled(500, (4000, 4))), homes)
  var budget = Budget { left: 5_000_000 }
  table = homing.put_back(List.filled_by(500, job => Offset(4 * job)), edit budget)
  expect moves.moved(homes, table).is_empty() and not budget.is_spent()
}

test "a job goes back once a later step of its chain has" {
  plan = parse("""
    controller a
    controller b
    task sense on a every 100us takes 10us
    message value every 100us takes 10us
    task drive on b every 100us takes 10us
    chain c within 60us: sense -> value -> drive
    """)
  expect put_back(plan, [10, 30, 50], [0, 10, 20]) == [10, 30, 50]
}
