import random
import ./checks { expect_each_job_needed }
import ./conflict { Need }
import ./model
import ./parse { parse }
import ./plan { Job, network }
import ./samples

fn stretched(plan: Plan, factor: Int) -> Plan {
  jobs = plan.jobs.map(job => Job {
    ..job,
    period: job.period * factor,
    duration: job.duration * factor,
    fixed: job.fixed.map(offset => Offset(offset * factor)),
  })

  chains = plan.chains.map(chain => Chain { ..chain, deadline: chain.deadline * factor })
  Plan { ..plan, jobs, chains }
}

// A finer unit of time gives no new tables, since rounding their offsets down keeps every rule.
test "a tiny plan has the same answer in milliseconds, and in weeks" {
  factor = each(1000, 604_800_000_000)
  var rng = random.new(each(60..63)), deadlines = 0
  for _ in 0..100 {
    plan = samples.tiny_plan(edit rng)
    answer = solve(stretched(plan, factor), 1)
    expect if model.has_table(plan) { answer is :table(_) } else { answer is :conflict(_) }
    :conflict(found) = answer else continue
    :conflict(tiny) = solve(plan, 1) else panic("expected a conflict")
    if found.part == stretched(tiny.part, factor) and tiny.reason is :deadlines(needed) {
      expect found.reason
        == :deadlines(needed.map(need => Need { ..need, deadline: need.deadline * factor }))
      deadlines += 1
    }
  }

  expect deadlines > 10
}

test "a fast sensor that feeds an hourly step gets an answer" {
  plan = parse("""
    controller a
    controller b
    task sense on a every 125us takes 20us
    message total every 3600s takes 20us
    task log on b every 3600s takes 50us
    chain c within 1ms: sense -> total -> log
    """)

  // A reading that just misses the message waits an hour, less one of the sensor's periods.
  least = 3_600_000_000 - 125 + 20 + 20 + 50
  expect solve(plan, 1) is :conflict(found)
    and found.reason == :deadlines([Need { deadline: least, is_enough: true }])
  expect solve(model.with_deadline(plan, 0, least), 1) is :table(_)
}

test "a late chain is told just what it needs, however far apart its periods are" {
  periods = List.filled_by(3, _ => each("125us", "1ms", "1s", "3600s"))
  plan = parse("""
    controller a
    controller b
    task sense on a every {periods[0]} takes 20us
    message value every {periods[1]} takes 20us
    task drive on b every {periods[2]} takes 50us
    chain c within 89us: sense -> value -> drive
    """)

  // The steps can follow each other at once. Then a reading only waits for the slowest of them.
  longest_wait = (plan.jobs.map(job => job.period).max() else 0) - plan.jobs[0].period
  expect solve(plan, 1) is :conflict(found)
    and found.reason == :deadlines([Need { deadline: longest_wait + 90, is_enough: true }])
}

fn has_checked_table(plan: Plan) -> Bool {
  var budget = Budget { left: 100_000_000 }
  search.decide(plan, edit budget) is :fits(offsets) and timetable.check(plan, offsets).plan == plan
}

test "on a real machine, each job of a conflict is needed, and the suggested deadlines are enough" {
  var rng = random.new(each(63..66)), searched = 0
  for _ in 0..10 {
    // Two chains share a sensor, and have less time than they did.
    var plan = samples.planted_plan(edit rng, controllers: 3, chains: 6)
    plan.chains[1].steps[0] = plan.chains[0].steps[0]
    for edit chain in plan.chains[..2] { chain.deadline -= chain.deadline / rng.between(2, 10) }

    :conflict(found) = solve(plan, 1) else continue
    part = found.part
    expect found.is_minimal
    expect_each_job_needed(part, has_checked_table)

    :deadlines(needed) = found.reason else continue
    for chain, need in needed {
      expect need.is_enough and has_checked_table(model.with_deadline(part, chain, need.deadline))
    }

    searched += 1
  }

  expect searched > 3
}

// One or two axes get a little less time than they did.
fn hurried(edit rng: random.Rng, axes: Plan) -> Plan {
  var plan = axes
  for _ in 0..rng.between(1, 2) {
    chain = rng.below(plan.chains.size)
    plan.chains[chain].deadline = max(plan.chains[chain].deadline - rng.between(1, 20), 1)
  }

  plan
}

// Every chain gets the longest of the deadlines, less a little.
fn with_one_deadline(edit rng: random.Rng, axes: Plan) -> Plan {
  longest = axes.chains.map(chain => chain.deadline).max() else panic("there are axes")
  deadline = max(longest - rng.between(1, 20), 1)
  Plan { ..axes, chains: axes.chains.map(chain => Chain { ..chain, deadline }) }
}

test "the model of many axes agrees with trying every table" {
  var rng = random.new(each(70..74)), tables = 0, conflicts = 0
  for _ in 0..100 {
    var plan = samples.axes(edit rng, count: rng.between(1, 3), period: rng.between(4, 6))
    for edit job in plan.jobs { job.duration += rng.below(3) / 2 }
    for edit chain in plan.chains { chain.deadline += rng.below(4) }

    has_table = model.has_table(plan)
    expect model.axes_have_table(plan) == has_table
    if has_table { tables += 1 } else { conflicts += 1 }
  }

  expect tables > 20 and conflicts > 10
}

// Expects a table if the axes have one, and otherwise just the lines and deadlines that are needed.
// Returns how many chains were named.
fn expect_answer_for(axes: Plan, plan: Plan) -> Size {
  answer = solve(plan, 10)
  if model.axes_have_table(axes) {
    expect answer is :table(_)
    return 0
  }

  :conflict(found) = answer else panic("expected a conflict")
  part = found.part
  expect includes(Plan { ..axes, resources: plan.resources }, part)
  expect found.is_minimal and not model.axes_have_table(part)
  expect part.all_jobs().all(job => part.chains.any(chain => chain.steps.has(job)))

  :deadlines(needed) = found.reason else panic("expected deadlines")
  for index, need in needed {
    others = part.chains.filter(chain => chain != part.chains[index])
    expect model.axes_have_table(Plan { ..part, chains: others })
    expect need.is_enough and model.axes_have_table(model.with_deadline(part, index, need.deadline))
    expect not model.axes_have_table(model.with_deadline(part, index, need.deadline - 1))
  }

  part.chains.size
}

test "up to 32 axes get a table or an exact conflict, with or without easy work" {
  count = each(2, 5, 9, 20, 32)
  has_easy_work = each(false, true)
  var rng = random.new(count), most_named = 0
  for _ in 0..5 {
    in_time = samples.axes(edit rng, count, period: [4000, 1_000_000][rng.below(2)])
    for axes in [in_time, hurried(edit rng, in_time), with_one_deadline(edit rng, in_time)] {
      plan = if has_easy_work { samples.with_easy_work(edit rng, axes) } else { axes }
      most_named = max(most_named, expect_answer_for(axes, plan))
    }
  }

  expect most_named > count / 2
}

test "all of 32 axes are named if none can go last, even with the longest period" {
  var rng = random.new(each(0..4))
  var plan = samples.axes(edit rng, count: 32, period: each(4000, timing.max_time))
  everyone = plan.chains.sum(chain => model.time_waited_for(plan, chain))
  plan.chains = plan.chains.map(chain => {
    others = everyone - model.time_waited_for(plan, chain)
    Chain { ..chain, deadline: others + chain.steps.sum(step => plan.jobs[step].duration) - 1 }
  })

  expect expect_answer_for(plan, plan) == 32
}

test "32 axes get their table, though often just one order fits" {
  var rng = random.new(each(0..4))
  for _ in 0..25 {
    plan = samples.axes(edit rng, count: 32, period: 4000)
    expect has_checked_table(plan) and has_checked_table(samples.with_easy_work(edit rng, plan))
  }
}

test "with no effort to spare, nothing is moved that could go back, even after making room" {
  var rng = random.new(each(90..95)), unsure = 0
  for _ in 0..200 {
    plan = samples.tiny_plan(edit rng)
    running = samples.running_before(edit rng, plan)
    var budget = Budget { left: 10_000_000 }
    :fits(known) = search.decide(plan, edit budget) else continue

    shares = Shares { search: 0, moves: 0, conflict: 0, room: 1_000_000 }
    some(:changed(table, found, is_fewest)) =
      change_over(running, plan, known, shares, left_over: 0) else panic("a table was known")
    homes = model.homes(plan, running)
    expect not model.has_needless_move(plan, homes, table.slots[..plan.jobs.size])
    if is_fewest {
      expect model.fewest_moves(plan, homes) == found.moved_count()
    } else {
      unsure += 1
    }
  }

  expect unsure > 10
}

test "the old offsets give a table for a plan that the search gives up on" {
  // Each gap between the fast message's runs is filled exactly by three others.
  var rng = random.new(1), text = "message fast every 1000us takes 10us at 0us\n"
  for gap in 0..20 {
    (first, second) = (rng.between(250, 370), rng.between(250, 370))
    var offset = 1000 * gap + 10
    for duration in [first, second, 990 - first - second] {
      text += "message m{offset} every 20ms takes {duration}us at {offset}us\n"
      offset += duration
    }
  }

  running = parse(text)
  plan = Plan { ..running, jobs: running.jobs.map(job => Job { ..job, fixed: none }) }
  expect solve(plan, 1) is :undecided(_)
  expect solve(plan, 1, running) is :changed(_, found, true) and found.moved_count() == 0
}

fn with_additions(pinned: Plan, count: Int, resource: Size, period: Int, duration: Int) -> Plan {
  kind: plan.Kind = if resource == network { :message } else { :task }
  added = List.filled_by(count, n => Job { name: "added{n}", kind, resource, period, duration })
  Plan { ..pinned, jobs: pinned.jobs + added }
}

test "the model of like additions agrees with trying every table" {
  var rng = random.new(each(130..133)), tables = 0, conflicts = 0
  for _ in 0..200 {
    var pinned = Plan { ..samples.tiny_plan(edit rng), chains: [] }
    for edit job in pinned.jobs { job.fixed = Offset(rng.below(job.period)) }
    if not model.has_table(pinned) { continue }

    period = [4, 6, 8, 12][rng.below(4)]
    plan = with_additions(pinned, rng.between(1, 3), rng.below(3), period, rng.between(1, 4))
    has_table = model.has_table(plan)
    expect model.additions_fit(plan) == has_table
    if has_table { tables += 1 } else { conflicts += 1 }
  }

  expect tables > 20 and conflicts > 20
}

// The answer at the default effort, without the time that making room takes.
fn conflict_in(plan: Plan) -> Conflict? {
  if has_checked_table(plan) { return none }

  :conflict(found) = solve(plan, 10) else panic("expected a conflict")
  expect found.is_minimal
  found
}

test "like additions that just fill a pinned machine's gaps fit, and one more is a conflict" {
  var rng = random.new(each(133..137)), overlaps = 0
  for _ in 0..20 {
    pinned = samples.pinned_machine(edit rng)
    (resource, period) = (rng.below(5), [1000, 5000, 20_000, 30_000][rng.below(4)])
    gaps = model.gaps(pinned, resource, period)
    duration = rng.choice(gaps) else continue
    count = min(gaps.sum(gap => gap / duration), 32)
    expect conflict_in(with_additions(pinned, count, resource, period, duration)) is none

    plan = with_additions(pinned, count + 1, resource, period, duration)
    if model.additions_fit(plan) { continue }

    found = conflict_in(plan) else panic("there's no table")
    part = found.part
    expect part.chains.is_empty() and not model.additions_fit(part)
    expect_each_job_needed(part, model.additions_fit)

    if found.reason is :no_offsets { overlaps += 1 }
  }

  expect overlaps > 2
}

test "like additions find the last gaps in a minute, and one more is a conflict" {
  (factors, count) =
    each(([2, 5, 2, 5, 2, 5, 2, 5, 2, 3], 1), ([4, 5, 10, 10], 30), ([5, 5, 5, 5, 3], 32))
  var rng = random.new(count)
  pinned = samples.one_gap_left(edit rng, factors)
  expect conflict_in(with_additions(pinned, count, network, 60_000_000, 500)) is none

  plan = with_additions(pinned, count + 1, network, 60_000_000, 500)
  expect conflict_in(plan)?.part == plan
}

// Expects a table, or else just the lines and the deadline that are needed. Returns whether a
// deadline was.
fn expect_sure_answer(plan: Plan) -> Bool {
  found = conflict_in(plan) else return false
  part = found.part
  expect_each_job_needed(part, has_checked_table)

  :deadlines([need]) = found.reason else return false
  expect need.is_enough and has_checked_table(model.with_deadline(part, 0, need.deadline))
  true
}

test "a chain that's added to a pinned machine gets a sure answer, however slow it is" {
  var rng = random.new(each(150..154)), late = 0
  for _ in 0..3 {
    pinned = samples.pinned_machine(edit rng)
    for period in [2000, 100_000, 1_000_000, 60_000_000] {
      if expect_sure_answer(samples.with_new_chain(edit rng, pinned, period)) { late += 1 }
    }
  }

  expect late > 0
}

test "slow jobs are named if they take the gaps that a slow chain could use" {
  var rng = random.new(each(0..2))
  gaps = samples.one_gap_left(edit rng, [4, 5, 5])
  added = parse("""
    controller a
    task sense on a every 60s takes 10us
    message out every 60s takes 500us
    task steer on a every 60s takes 10us
    message back every 60s takes 500us
    task drive on a every 60s takes 10us
    chain loop within 50ms: sense -> out -> steer -> back -> drive
    """)

  // Each gap holds one of the two messages, and the next is 100 ms away.
  plan = Plan { ..added, jobs: added.jobs + gaps.jobs }
  found = conflict_in(plan) else panic("there's no table")
  expect found.reason is :deadlines([need]) and need.is_enough
  expect found.part.jobs.any(job => job.period == 100_000)
  expect expect_sure_answer(plan)
}
