import random
import ./checks { Tally }
import ./samples

test "agrees with trying every table, or says that it doesn't know" {
  var rng = random.new(each(143..146)), tally = Tally {}
  for _ in 0..500 {
    // Unlike in a pinned plan, the fixed jobs may overlap, and the added ones may be in chains.
    var plan = samples.tiny_plan(edit rng)
    like = plan.jobs[0]
    for edit job in plan.jobs[1..] {
      job = Job { ..job, resource: like.resource, fixed: rng.below(job.period) }
      if rng.below(2) == 0 { job = Job { ..like, name: job.name } }
    }

    // The budget can run out at any point.
    var budget = Budget { left: [0, 100, 1_000_000][rng.below(3)] }
    tally.compare_with_model(plan, search(plan, edit budget))
  }

  expect tally.tables > 2 and tally.conflicts > 20
}
