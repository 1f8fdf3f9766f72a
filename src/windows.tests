import random
import ./checks { Tally }
import ./parse { parse }
import ./samples
import ./timetable
import ./timing { Offset }

test "agrees with trying every table, however short the first window is" {
  var rng = random.new(each(170..175)), tally = Tally {}
  for _ in 0..300 {
    var plan = samples.tiny_plan(edit rng)
    if rng.below(2) == 0 { plan.jobs[0].fixed = Offset(rng.below(plan.jobs[0].period)) }
    var order = plan.all_jobs(), budget = Budget { left: 10_000_000 }
    rng.shuffle(edit order)
    lengths: List<Length> = [rng.between(1, 6), plan.cycle()]
    tally.compare_with_model(plan, search_in(lengths, plan, order, edit budget))
  }

  expect tally.tables > 80 and tally.conflicts > 80 and tally.unknown == 0
}

test "the first window is the longest cycle that's still short" {
  expect window_lengths(samples.messages([(64, 1), (1, 1), (32, 1), (96, 1)])) == [32, 64, 192]
  expect window_lengths(samples.messages([(10, 1), (330, 1)])) == [10, 330]
}

fn search_briefly(text: Str) -> Verdict {
  plan = parse(text)
  var budget = Budget { left: 100_000 }
  verdict = search(plan, plan.all_jobs(), edit budget)
  if verdict is :fits(offsets) { expect timetable.check(plan, offsets).plan == plan }
  verdict
}

const machine = """
  controller a
  task fast on a every 1ms takes 500us at 0us
  message beat every 1ms takes 500us at 0us
  task sense on a every 60s takes 300us
  message value every 60s takes 300us

  """

test "a late chain is ruled out without trying it in every millisecond of a minute" {
  expect search_briefly(
    machine + """
      task drive on a every 60s takes 100us
      task log on a every 60s takes 100us at 500us
      chain c within 900us: sense -> value -> drive
      """
  ) is :impossible(part) and part.jobs.all(job => job.name != "log")
}

test "so is one whose last step is tied to a fixed one by another chain" {
  expect search_briefly(
    machine + """
      task drive on a every 60s takes 100us
      task log on a every 60s takes 100us at 50000900us
      chain c within 900us: sense -> value -> drive
      chain logging within 2ms: drive -> log
      """
  ) is :impossible(_)
}

test "so is one that comes back to a task, and so takes a whole minute" {
  expect search_briefly(
    machine + """
      task drive on a every 60s takes 100us
      message back every 60s takes 100us
      task log on a every 60s takes 100us at 500us
      chain c within 60001000us: sense -> value -> drive -> back -> drive
      """
  ) is :impossible(part) and part.jobs.all(job => job.name != "log")
}

test "a step between two fixed ones is held there, however long the deadline" {
  // `report` can only be at 500, so `tick` can't be at 400. Nor can it be after 800, since the
  // fixed `last` is there. Anywhere else, it splits the gap that `value` needs.
  expect search_briefly("""
    controller a
    message beat every 1ms takes 400us at 0us
    task count on a every 60s takes 100us at 400us
    message report every 60s takes 100us
    task log on a every 60s takes 100us at 600us
    message last every 60s takes 50us at 950us
    message tick every 1ms takes 150us
    message value every 60s takes 450us
    chain logging within 30s: count -> report -> log
    """)
    is :impossible(_)
}

test "a chain slides on if a slow job has its place in the first window" {
  expect search_briefly(
    machine + """
      task drive on a every 60s takes 100us
      task log on a every 60s takes 500us at 500us
      chain c within 2ms: sense -> value -> drive
      """
  ) is :fits(_)
}

test "a slow step isn't pushed past a fast sensor's readings one at a time" {
  expect search_briefly("""
    controller a
    task sense on a every 1ms takes 100us at 0us
    message value every 60s takes 100us
    task log on a every 60s takes 100us at 50000200us
    chain c within 60s: sense -> value -> log
    """)
    is :fits(_)
}

test "a step that has no gap is ruled out, though fixed steps leave it most of a minute" {
  expect search_briefly("""
    controller a
    message beat every 1ms takes 400us at 0us
    message echo every 1ms takes 100us at 600us
    task count on a every 60s takes 100us at 0us
    message report every 60s takes 301us
    task log on a every 60s takes 100us at 50s
    chain logging within 51s: count -> report -> log
    """)
      is :impossible(part)
    and part.chains.is_empty()
}

test "no steps are taken from a budget that couldn't compare all of the jobs" {
  var plan = samples.messages([(1000, 1)] + List.filled(200, (1_000_000, 1)))
  for job in 0..200 { plan.jobs[job].fixed = job }
  var budget = Budget { left: 30_000 }
  expect search(plan, plan.all_jobs(), edit budget) == :unknown([]) and budget.left == 30_000
}
