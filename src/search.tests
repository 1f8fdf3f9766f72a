import random
import ./checks { Tally }
import ./plan { Chain, Job }
import ./samples
import ./timetable

fn decide_within(plan: Plan, steps: Int) -> Verdict {
  var budget = Budget { left: steps }
  decide(plan, edit budget)
}

test "agrees with trying every table" {
  var rng = random.new(each(10..20)), tally = Tally {}
  for _ in 0..300 {
    plan = samples.tiny_plan(edit rng)
    tally.compare_with_model(plan, decide_within(plan, 10_000_000))
  }

  expect tally.unknown == 0
}

test "finds a table for a busy machine that's known to have one" {
  var rng = random.new(each(0..50))
  plan = samples.planted_plan(edit rng, controllers: 8, chains: 50)
  expect plan.jobs.size > 150 and plan.chains.size > 25
  expect decide_within(plan, 100_000_000) is :fits(offsets)
    and timetable.check(plan, offsets).plan == plan
}

test "finds a small conflict in a large plan" {
  var rng = random.new(each(0..5))
  var plan = samples.planted_plan(edit rng, controllers: 8, chains: 50)

  // Two messages can't both be sent the moment that one task ends.
  first = plan.jobs.size
  for resource in [1, 0, 0, 2, 3] {
    plan.jobs.push(Job { ..plan.jobs[0], name: "added", resource, period: 20_000, duration: 10 })
  }

  plan.chains.push(Chain { name: "left", deadline: 39, steps: [first, first + 1, first + 3] })
  plan.chains.push(Chain { name: "right", deadline: 39, steps: [first, first + 2, first + 4] })
  expect decide_within(plan, 100_000_000) is :impossible(part) and part.jobs.size < 20
}

test "packs thousands of like messages, though its turns end in the middle of placing one" {
  message = Job { name: "message", kind: :message, resource: 0, period: 10_000, duration: 4 }
  expect decide_within(Plan { jobs: List.filled(2500, message) }, 100_000_000) is :fits(_)
}

test "wherever the budget runs out, a job is only called hard if it competes with another" {
  var rng = random.new(each(190..194)), named = 0, unnamed = 0
  for _ in 0..20 {
    var plan = samples.busy_machine(edit rng).with_next_chain
    lone = plan.jobs.size
    plan.jobs.push(Job { name: "lone", kind: :task, resource: 5, period: 500, duration: 1 })
    plan.resources.push("aside")

    // With no chains and one period, each job fits in the first gap that it's tried in.
    is_easy = rng.below(2) == 0
    if is_easy {
      plan.chains.clear()
      for edit job in plan.jobs { job.period = 8000 }
    }

    :unknown(hardest) = decide_within(plan, rng.below(40_000)) else continue
    expect not hardest.has(lone) and (hardest.is_empty() or not is_easy)
    if hardest.is_empty() { unnamed += 1 } else { named += 1 }
  }

  expect named > 0 and unnamed > 0
}
