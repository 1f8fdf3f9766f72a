import random
import ./conflict { Need }
import ./model
import ./parse { parse }
import ./plan { Job }
import ./samples

fn stretched(plan: Plan, factor: Int) -> Plan {
  jobs = plan.jobs.map(job => Job {
    ..job,
    period: job.period * factor,
    duration: job.duration * factor,
    fixed: job.fixed.map(offset => Offset(offset * factor)),
  })

  chains = plan.chains.map(chain => Chain { ..chain, deadline: chain.deadline * factor })
  Plan { ..plan, jobs, chains }
}

// A finer unit of time gives no new tables, since rounding their offsets down keeps every rule.
test "a tiny plan has the same answer in milliseconds, and in weeks" {
  factor = each(1000, 604_800_000_000)
  var rng = random.new(each(60..63)), deadlines = 0
  for _ in 0..100 {
    plan = samples.tiny_plan(edit rng)
    answer = solve(stretched(plan, factor), 1)
    expect if model.has_table(plan) { answer is :table(_) } else { answer is :conflict(_) }
    :conflict(found) = answer else continue
    :conflict(tiny) = solve(plan, 1) else panic("expected a conflict")
    if found.part == stretched(tiny.part, factor) and tiny.reason is :deadlines(needed) {
      expect found.reason
        == :deadlines(needed.map(need => Need { ..need, deadline: need.deadline * factor }))
      deadlines += 1
    }
  }

  expect deadlines > 10
}

test "a fast sensor that feeds an hourly step gets an answer" {
  plan = parse("""
    controller a
    controller b
    task sense on a every 125us takes 20us
    message total every 3600s takes 20us
    task log on b every 3600s takes 50us
    chain c within 1ms: sense -> total -> log
    """)

  // A reading that just misses the message waits an hour, less one of the sensor's periods.
  least = 3_600_000_000 - 125 + 20 + 20 + 50
  expect solve(plan, 1) is :conflict(found)
    and found.reason == :deadlines([Need { deadline: least, is_enough: true }])
  expect solve(model.with_deadline(plan, 0, least), 1) is :table(_)
}

test "a late chain is told just what it needs, however far apart its periods are" {
  periods = List.filled_by(3, _ => each("125us", "1ms", "1s", "3600s"))
  plan = parse("""
    controller a
    controller b
    task sense on a every {periods[0]} takes 20us
    message value every {periods[1]} takes 20us
    task drive on b every {periods[2]} takes 50us
    chain c within 89us: sense -> value -> drive
    """)

  // The steps can follow each other at once. Then a reading only waits for the slowest of them.
  longest_wait = (plan.jobs.map(job => job.period).max() else 0) - plan.jobs[0].period
  expect solve(plan, 1) is :conflict(found)
    and found.reason == :deadlines([Need { deadline: longest_wait + 90, is_enough: true }])
}

fn has_checked_table(plan: Plan) -> Bool {
  var budget = Budget { left: 100_000_000 }
  search.decide(plan, edit budget) is :fits(offsets) and timetable.check(plan, offsets).plan == plan
}

test "on a real machine, each job of a conflict is needed, and the suggested deadlines are enough" {
  var rng = random.new(each(63..66)), searched = 0
  for _ in 0..10 {
    // Two chains share a sensor, and have less time than they did.
    var plan = samples.planted_plan(edit rng, controllers: 3, chains: 6)
    plan.chains[1].steps[0] = plan.chains[0].steps[0]
    for edit chain in plan.chains[..2] { chain.deadline -= chain.deadline / rng.between(2, 10) }

    :conflict(found) = solve(plan, 1) else continue
    part = found.part
    expect found.is_minimal
    for gone in part.all_jobs() {
      expect has_checked_table(part.only(part.all_jobs().filter(job => job != gone)))
    }

    :deadlines(needed) = found.reason else continue
    for chain, need in needed {
      expect need.is_enough and has_checked_table(model.with_deadline(part, chain, need.deadline))
    }

    searched += 1
  }

  expect searched > 3
}
