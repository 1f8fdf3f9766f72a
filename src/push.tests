import random
import ./model
import ./timing { Slot }

test "clearing a job skips no offset that's free" {
  other = Slot { offset: 5, period: 12, duration: each(1..=3) }
  duration = each(1..=3)
  for offset in 0..18 {
    by = to_clear(offset - other.offset, duration, other.duration, 6)
    for later in 0..=by {
      expect model.collide(Slot { offset: offset + later, period: 18, duration }, other)
        == (later < by)
    }
  }
}

// A chain of up to four steps, which may visit a job twice.
fn random_chain(edit rng: random.Rng) -> Plan {
  jobs = List.filled_by(4, _ => Job {
    name: "job",
    kind: :task,
    resource: 1,
    period: rng.between(1, 12),
    duration: rng.between(1, 3),
  })

  steps = List.filled_by(rng.between(1, 4), _ => Size(rng.below(4)))
  Plan { jobs, chains: [Chain { name: "chain", deadline: 1, steps }] }
}

fn slowest_reading(plan: Plan, offsets: [Int]) -> Int {
  model.slowest_reading(plan.chains[0].steps.map(step => plan.jobs[step].slot(offsets[step])))
}

fn pushes_for(plan: Plan, offsets: [Int], deadline: Int) -> List<Push> {
  var budget = Budget { left: 0 }
  Route(plan, Chain { ..plan.chains[0], deadline }).pushes(job => offsets[job], edit budget)
}

test "a route is late exactly when the model's slowest reading is" {
  var rng = random.new(1)
  for _ in 0..2000 {
    plan = random_chain(edit rng)
    offsets = List.filled_by(4, _ => rng.below(12))
    slowest = slowest_reading(plan, offsets)
    expect pushes_for(plan, offsets, slowest).is_empty()
    if slowest > 1 { expect not pushes_for(plan, offsets, slowest - 1).is_empty() }
  }
}

// Follows every reading. A step with no offset causes no wait.
fn slowest_on(route: Route, offsets: [Int?]) -> Int {
  sensor = route.legs[0]
  first_start = offsets[sensor.job] else return 0
  var slowest = 0
  for reading in 0..route.readings {
    start = first_start + reading * sensor.period
    var time = start
    for leg in route.legs {
      while offsets[leg.job] is some(offset) and (time - offset) % leg.period != 0 { time += 1 }
      time += leg.duration
    }

    slowest = max(slowest, time - start)
  }

  slowest
}

test "no late reading is skipped, even while some steps have no offset" {
  var rng = random.new(3), budget = Budget { left: 0 }
  for _ in 0..5000 {
    plan = random_chain(edit rng)
    offsets: List<Int?> =
      List.filled_by(4, _ => if rng.below(4) == 0 { none } else { rng.below(12) })
    slowest = slowest_on(Route(plan, plan.chains[0]), offsets)
    deadline = max(slowest - rng.below(2), 1)
    route = Route(plan, Chain { ..plan.chains[0], deadline })
    expect route.pushes(job => offsets[job], edit budget).is_empty() == (slowest <= deadline)
  }
}

test "offsets that are in time have taken one of the ways out" {
  var rng = random.new(2)
  for _ in 0..2000 {
    plan = random_chain(edit rng)
    late = List.filled_by(4, _ => rng.below(12))
    good = List.filled_by(4, _ => rng.below(12))
    pushes = pushes_for(plan, late, slowest_reading(plan, good))
    expect pushes.all(push => push.gap == late[push.job] - late[push.past] + push.by)
    expect pushes.is_empty()
      or pushes.any(
        push => good[push.job] - good[push.past] >= late[push.job] - late[push.past] + push.by
      )
  }
}
