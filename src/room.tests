import random
import ./model
import ./parse { parse }
import ./samples
import ./search

// The period and duration of each spare slot.
fn spares_in(placed: [Placed]) -> List<(Int, Int)> {
  placed
    .filter(each => each.job.kind == :spare)
    .map(spare => (Int(spare.job.period), Int(spare.job.duration)))
}

fn room_in(text: Str, offsets: [Offset]) -> List<(Int, Int)> {
  var budget = Budget { left: 100_000_000 }
  spares_in(make(parse(text), offsets, edit budget))
}

const slow_pair = """
  message fast every 100us takes 20us
  message a every 200us takes 30us
  message b every 200us takes 30us
  """

test "slow jobs are spread out, to leave the longest slot at the fastest rate" {
  expect room_in(slow_pair, [0, 20, 50]) == [(100, 50)]
}

test "fixed jobs stay, and the time around them becomes slower slots" {
  fixed = """
    message fast every 100us takes 20us at 0us
    message a every 200us takes 30us at 20us
    message b every 200us takes 30us at 50us
    """
  expect room_in(fixed, [0, 20, 50]) == [(100, 20), (200, 60)]
}

test "a full resource gets no spare slot" {
  expect room_in("message all every 100us takes 100us", [0]).is_empty()
}

test "a table with its spare slots still keeps every rule" {
  var rng = random.new(each(30..35)), spares_found = 0
  for _ in 0..100 {
    plan = samples.tiny_plan(edit rng)
    var budget = Budget { left: 10_000_000 }
    :fits(offsets) = search.decide(plan, edit budget) else continue

    // The budget can run out at any point.
    budget.left = [0, 300, 3000, 10_000_000][rng.below(4)]
    placed = make(plan, offsets, edit budget)
    spares = placed[plan.jobs.size..].map(spare => spare.job)
    roomy = Plan { ..plan, jobs: plan.jobs + spares }
    expect model.is_table(roomy, placed.map(each => each.job.slot(each.offset)))
    spares_found += spares.size
  }

  expect spares_found > 30
}

test "a slower spare slot gives way to a faster one, and takes the longest gap that's left" {
  (duration, left) = each((10, [(200, 30)]), (40, []))
  var jobs = parse("""
    message fast every 100us takes 20us
    message a every 200us takes 40us
    message b every 200us takes {duration}us
    """).jobs
  for period in [100, 200] {
    jobs.push(Job { ..jobs[0], kind: :spare, period, duration: 5 })
  }

  offsets: List<Offset> = [0, 20, 120, 70, 80]
  before = List.filled_by(jobs.size, job => Placed { job: jobs[job], offset: offsets[job] })
  after = grow_spares(before, resources: 1)
  expect spares_in(after) == [(100, 40)] + left
  expect after[..4].map(each => each.offset) == [0, 20, 120, 60]
}
