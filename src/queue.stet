// Chains that begin with one task, or end with it, and whose steps next to it share a resource.
//
// Those steps have to take turns, and a search would try every order of them. But if any order
// meets the deadlines, then so does the one with the most urgent step nearest to the shared task.
part proofs/queue

import ./budget { Budget }
import ./delay { arrival, next_start }
import ./plan { Chain, Job, Plan }
import ./push { to_clear }
import ./timetable { has_no_table, is_table }
import ./timing { Offset, Slot }
import ./work { never_run_at_once, total_work_by, work_by }

// Whether the steps run after the shared task or before it.
type Side = after | before

// `job` is the step next to `shared`. For the chain to be in time, it has to run in the `span`
// microseconds just after that task, or just before it.
type Turn { shared: Size, job: Size, span: Int }

// The turns are for different jobs, and the most urgent is first. Each comes with its chain.
pub type Queue { pub readonly shared: Size, side: Side, turns: List<(Size, Turn)> }

// Returns none if the chain has just one step, or several periods.
fn turn_in(chain: Chain, jobs: [Job], side: Side) -> Turn? {
  claim if result is some(turn) { is_turn_in(turn, chain, jobs, side) }

  steps = chain.steps
  if steps.size < 2 or steps.any(step => jobs[step].period != jobs[steps[0]].period) { return none }

  (shared, job) = match side {
    :after => (steps[0], steps[1])
    :before => (steps[steps.size - 1], steps[steps.size - 2])
  }

  slack = chain.deadline - steps.sum(step => jobs[step].duration)
  Turn { shared, job, span: jobs[job].duration + slack }
}

pub fn all_in(plan: Plan) -> List<Queue> {
  var queues = List<Queue>()
  for side in Side.all {
    var groups = Map<(Size, Size), List<(Size, Turn)>>()
    for index, chain in plan.chains {
      turn = turn_in(chain, plan.jobs, side) else continue
      if turn.job == turn.shared { continue }
      groups.get_or_insert((turn.shared, plan.jobs[turn.job].resource), []).push((index, turn))
    }

    for (shared, _), group in groups {
      var turns = Map<Size, (Size, Turn)>()
      for (chain, turn) in group.sorted_by(((_, turn)) => turn.span) {
        _ = turns.get_or_insert(turn.job, (chain, turn))
      }

      if turns.size > 1 { queues.push(Queue { shared, side, turns: turns.values() }) }
    }
  }

  queues
}

// If some turn comes too late, returns a plan of its chain and the more urgent ones.
pub fn Queue.overdue_part(self, plan: Plan) -> Plan? {
  claim if result is some(part) { has_no_table(part) }

  var chains = List<Chain>(), needed = 0
  for (chain, turn) in @turns {
    chains.push(plan.chains[chain])
    needed += plan.jobs[turn.job].duration
    if needed <= turn.span { continue }

    part = Plan { ..plan, chains }.only(Set.of(chains.flat_map(each => each.steps)).keys())
    if not is_overdue(part, @side) { panic("a queue was miscounted") }
    return part
  }

  none
}

// Works it out again: the chains are one queue, and their steps don't fit in the longest span.
fn is_overdue(plan: Plan, side: Side) -> Bool {
  claim if result { has_no_table(plan) }

  var turns = List<Turn>()
  for chain in plan.chains {
    // Each chain so far has a turn, and they all compete with each other.
    invariant are_one_queue(turns, plan, side)

    turn = turn_in(chain, plan.jobs, side) else return false
    if not turns.all(other => is_rival(other, turn, plan.jobs)) { return false }
    turns.push(turn)
  }

  span = turns.map(turn => turn.span).max() else return false
  needed = turns.sum(turn => plan.jobs[turn.job].duration)
  prove every slots: List<Slot> {
    if is_table(plan, slots) { needed <= span }
  } by {
    all_fit_in_span(plan, slots, turns, side, span)
  }

  needed > span
}

fn is_rival(a: Turn, b: Turn, jobs: [Job]) -> Bool {
  a.shared == b.shared and a.job != b.job and jobs[a.job].resource == jobs[b.job].resource
}

// A search soon tries every order of a shorter one, and may need its freedom to fit other work in.
pub fn Queue.is_long(self) -> Bool { @turns.size > 4 }

// Fixes the shared task's offset, and its steps back to back beside it. It starts at `from`, or as
// soon after as the jobs that are already fixed allow. If they never do, the plan stays as it is.
pub fn Queue.line_up(self, edit plan: Plan, from: Offset, edit budget: Budget) {
  period = plan.jobs[@shared].period
  leads = @leads(plan.jobs)
  var start = Int(from)
  while start < from + period and not budget.is_spent() {
    budget.spend(leads.size * plan.jobs.size)
    var by = 0
    for (job, lead) in leads { by = max(by, to_suit_fixed(plan.jobs, job, start + lead)) }
    if by == 0 {
      for (job, lead) in leads {
        plan.jobs[job].fixed = Offset((start + lead).floor_mod(period))
      }

      return
    }

    start += by
  }
}

// Each job, with its offset minus the shared task's.
fn Queue.leads(self, jobs: [Job]) -> List<(Size, Int)> {
  var leads: List<(Size, Int)> = [(@shared, 0)], taken = 0
  for (_, turn) in @turns {
    duration = jobs[turn.job].duration
    lead = match @side {
      :after => jobs[@shared].duration + taken
      :before => -taken - duration
    }

    leads.push((turn.job, lead))
    taken += duration
  }

  leads
}

// How much later than `offset` the job has to start, at least, to keep its own fixed offset or to
// clear a fixed job.
fn to_suit_fixed(jobs: [Job], index: Size, offset: Int) -> Int {
  job = jobs[index]
  if job.fixed is some(fixed) { return (fixed - offset).floor_mod(job.period) }

  for other in jobs {
    if other.resource != job.resource { continue }

    fixed = other.fixed else continue
    by = to_clear(offset - fixed, job.duration, other.duration, job.period.gcd(other.period))
    if by > 0 { return by }
  }

  0
}
