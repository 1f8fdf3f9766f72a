// A search for a few jobs among fixed ones, when some are far slower than others.
//
// The exhaustive search would try a slow job in every one of thousands of fast cycles. Here it's
// tried in just one window, which grows only if slower jobs turn out to be in the way.
import ./budget { Budget }
import ./exhaustive
import ./plan { Chain, Plan }
import ./sliding { is_slow }
import ./timetable { has_no_table }
import ./timing { Length }
import ./verdict { Verdict }

// With more jobs to place, it isn't the slow ones that make a search long.
const most_unfixed = 16

// A search soon goes through this many of the shortest period.
const short_cycle = 32

// For any other kind of plan, the result is unknown. `order` is as for the exhaustive search.
pub fn search(plan: Plan, order: [Size], edit budget: Budget) -> Verdict {
  claim if result is :impossible(part) { has_no_table(part) }

  unfixed = plan.jobs.filter(job => job.fixed is none)
  if unfixed.size > most_unfixed or unfixed.size == plan.jobs.size { return :unknown([]) }

  lengths = window_lengths(plan)
  if not unfixed.any(job => is_slow(job, lengths[0])) { return :unknown([]) }

  // Each window compares every pair of jobs. Steps that are too few for that are left to others.
  if budget.left < lengths.size * plan.jobs.size * plan.jobs.size { return :unknown([]) }

  search_in(lengths, plan, order, edit budget)
}

// Nothing is slow in the last of these windows, so it has an answer if the budget lasts.
fn search_in(lengths: [Length], plan: Plan, order: [Size], edit budget: Budget) -> Verdict {
  claim if result is :impossible(part) { has_no_table(part) }

  linked = in_linked_order(plan, order, lengths[0])
  for window in lengths {
    var trial = plan
    trial.chains.retain(chain => not is_loose(chain, plan, window))
    if conflict_if_untied(trial, linked, window, edit budget) is some(part) {
      return :impossible(part)
    }

    offsets = match exhaustive.search(trial, linked, edit budget, window) {
      :fits(offsets) => offsets
      :impossible(part) => return :impossible(part)
      :unknown(_) => return :unknown([])
    }

    // With the fast jobs where they are, the slow ones usually fit in one of the next few windows.
    trial.chains = plan.chains
    for index, job in plan.jobs {
      if not is_slow(job, window) { trial.jobs[index].fixed = offsets[index] }
    }

    verdict = budget.lend(
      budget.left / (2 * lengths.size),
      (edit share) => exhaustive.search(trial, linked, edit share),
    )
    if verdict is :fits(_) { return verdict }
  }

  :unknown([])
}

// A chain with a fixed slow step keeps its other steps from sliding, and they may still have a long
// way to go. So this first looks for a conflict that doesn't need such chains.
fn conflict_if_untied(plan: Plan, order: [Size], window: Length, edit budget: Budget) -> Plan? {
  claim if result is some(part) { has_no_table(part) }

  if not plan.chains.any(chain => is_tied(chain, plan, window)) { return none }

  untied = Plan { ..plan, chains: plan.chains.filter(chain => not is_tied(chain, plan, window)) }
  if exhaustive.search(untied, order, edit budget, window) is :impossible(part) {
    part
  } else {
    none
  }
}

fn is_tied(chain: Chain, plan: Plan, window: Length) -> Bool {
  slow = chain.steps.map(step => plan.jobs[step]).filter(job => is_slow(job, window))
  slow.any(job => job.fixed is none) and slow.any(job => job.fixed is not none)
}

// The times after which more and more of the jobs repeat, from the longest that's still short.
fn window_lengths(plan: Plan) -> List<Length> {
  cycles = timing.growing_cycles(Set.of(plan.jobs.map(job => job.period)).keys().sorted())
  short = cycles.count(cycle => cycle / cycles[0] <= short_cycle)
  cycles[short - 1..]
}

// Its slow steps could be many windows apart. Without it, each is tried in just one.
fn is_loose(chain: Chain, plan: Plan, window: Length) -> Bool {
  [first, .., last] =
    chain.steps.map(step => plan.jobs[step]).filter(job => is_slow(job, window)) else return false

  // Steps between two fixed ones only gain from slack if it lets them wait for a later run.
  is_enclosed = first.fixed is not none and last.fixed is not none
  slack(chain, plan) >= if is_enclosed { last.period } else { window * chain.steps.size }
}

// Roughly how much longer the deadline is than the chain's least delay.
fn slack(chain: Chain, plan: Plan) -> Int {
  steps = chain.steps.map(step => plan.jobs[step])
  slowest = steps.map(step => step.period).max() else panic("a chain has steps")

  // A reading that comes back to a step waits for its next run.
  returns =
    steps.sum(step => step.period) - Set.of(chain.steps).keys().sum(step => plan.jobs[step].period)
  chain.deadline - (slowest - steps[0].period) - returns - steps.sum(step => step.duration)
}

// A deadline only limits where a slow step is tried once the chain's sensor and one of its slow
// steps have offsets. So a chain's steps follow as soon as one of its slow steps has come.
fn in_linked_order(plan: Plan, order: [Size], window: Length) -> List<Size> {
  var jobs = Set.of(order.filter(job => plan.jobs[job].fixed is not none))
  open = plan.chains
    .filter(chain => chain.steps.any(step => not jobs.has(step)))
    .sorted_by(chain => slack(chain, plan))
  while order.first_where(job => not jobs.has(job)) is some(next) {
    linked = open.first_where(
      chain => chain.steps.any(step => not jobs.has(step))
        and chain.steps.any(step => jobs.has(step) and is_slow(plan.jobs[step], window))
    )
    if linked is some(chain) { jobs.extend(chain.steps) } else { jobs.add(next) }
  }

  jobs.keys()
}
