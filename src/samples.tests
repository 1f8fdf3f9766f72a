// Random plans for the tests.
import random
import ./plan { Chain, Job, Plan }

// A plan that's small enough to try every table. About half of them have one.
pub fn tiny_plan(edit rng: random.Rng) -> Plan {
  periods = [[4, 8, 8, 8], [6, 6, 12, 12], [4, 6, 8, 12], [3, 5, 9, 10], [7, 7, 7, 7]][rng.below(5)]
  var plan = Plan { resources: ["network", "a", "b"] }
  for index in 0..rng.between(1, 5) {
    period = periods[rng.below(4)]
    resource = rng.below(3)
    plan.jobs.push(Job {
      name: "job{index}",
      kind: if resource == 0 { :message } else { :task },
      resource,
      period,
      duration: if rng.below(60) == 0 { period + rng.below(2) } else { [1, 1, 2, 3][rng.below(4)] },
      fixed: if rng.below(6) == 0 { rng.below(period) } else { none },
    })
  }

  for index in 0..rng.below(4) {
    steps = List.filled_by(rng.between(1, 4), _ => Size(rng.below(plan.jobs.size)))
    deadline = steps.sum(step => plan.jobs[step].duration) + rng.below(6 * steps.size)
    plan.chains.push(Chain { name: "chain{index}", deadline, steps })
  }

  plan
}
