import random
import ./model
import ./samples

test "agrees with trying every table, or says that it doesn't know" {
  var rng = random.new(each(143..146)), tables = 0, conflicts = 0
  for _ in 0..500 {
    // Unlike in a pinned plan, the fixed jobs may overlap, and the added ones may be in chains.
    var plan = samples.tiny_plan(edit rng)
    like = plan.jobs[0]
    for edit job in plan.jobs[1..] {
      job = Job { ..job, resource: like.resource, fixed: rng.below(job.period) }
      if rng.below(2) == 0 { job = Job { ..like, name: job.name } }
    }

    // The budget can run out at any point.
    var budget = Budget { left: [0, 100, 1_000_000][rng.below(3)] }
    match search(plan, edit budget) {
      :fits(offsets) => {
        expect model.is_table(plan, plan.all_jobs().map(job => plan.jobs[job].slot(offsets[job])))
        tables += 1
      }
      :impossible(part) => {
        expect not model.has_table(plan) and not model.has_table(part)
        conflicts += 1
      }
      :unknown(_) => {}
    }
  }

  expect tables > 2 and conflicts > 20
}
