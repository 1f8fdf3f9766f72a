// Narrows a conflict down to what the engineer has to look at, and says why it's one.
import ./budget { Budget }
import ./crowding { Crowding }
import ./inclusion { includes }
import ./plan { Chain, Plan }
import ./search
import ./timetable { has_no_table }
import ./timing { Length, max_time }

pub type Conflict {
  pub readonly part: Plan,
  pub readonly is_minimal: Bool,  // Without any one of its jobs or chains, the rest had a table.
  pub readonly reason: Reason,
}
  claim has_no_table(@part)
  claim if @reason is :deadlines(needed) { are_needed(needed, @part) }

pub type Reason =
  | crowded(Crowding)
  | deadlines(needed: List<Need>)  // One for each chain.
  | no_offsets

pub data Need {
  deadline: Int,    // Nothing shorter gives a table.
  is_enough: Bool,  // A table was found with it.
}

pub spec fn are_needed(needs: [Need], part: Plan) -> Bool {
  needs.size == part.chains.size
    and every chain, need in needs { is_needed(need.deadline, part, chain) }
}

// With no other change, no shorter deadline for this chain gives a table.
pub spec fn is_needed(deadline: Int, part: Plan, chain: Int) -> Bool {
  opaque
  every shorter: Length {
    if shorter < deadline { has_no_table(if_due_in(shorter, part, chain)) }
  }
}

pub spec fn if_due_in(deadline: Length, part: Plan, chain: Int) -> Plan {
  original = part.chains.get(chain) else return part
  Plan { ..part, chains: part.chains.with_item_at(chain, Chain { ..original, deadline }) }
}

// `found` is a part of `plan`.
pub fn explain(plan: Plan, found: Plan, edit budget: Budget) -> Conflict {
  proved require has_no_table(found)
  claim includes(plan, result.part) and has_no_table(plan)

  var part = in_order_of(plan, found), is_minimal = true
  var untried =
    part.jobs.map(job => Line.job(job.name)) + part.chains.map(chain => Line.chain(chain.name))
  while not budget.is_spent() and untried.pop() is some(line) {
    // A line is only dropped once the rest has been shown to conflict without it.
    invariant has_no_table(part)

    rest = without(part, line) else continue
    match budget.lend(
      budget.left / (untried.size + 2),
      (edit share) => search.decide(rest, edit share),
    ) {
      :impossible(smaller) => part = in_order_of(plan, smaller)
      :fits(_) => {}
      :unknown(_) => is_minimal = false
    }
  }

  if not includes(plan, part) { panic("a conflict has a line that isn't the plan's") }

  Conflict {
    part,
    is_minimal: is_minimal and untried.is_empty(),
    reason: reason_for(part, edit budget),
  }
}

// A search reorders what it returns, so jobs and chains are known by their names here.
type Line = job(Text) | chain(Text)

// Returns none if the line has gone already. A job takes its chains with it.
fn without(part: Plan, line: Line) -> Plan? {
  match line {
    :job(name) => {
      gone = try part.jobs.find_where(job => job.name == name)
      part.only(part.all_jobs().filter(job => job != gone))
    }
    :chain(name) => {
      var rest = part
      _ = rest.chains.remove(try part.chains.find_where(chain => chain.name == name))
      rest
    }
  }
}

fn in_order_of(plan: Plan, part: Plan) -> Plan {
  claim if has_no_table(part) { has_no_table(result) }

  job_names = Set.of(part.jobs.map(job => job.name))
  chain_names = Set.of(part.chains.map(chain => chain.name))
  chains = plan.chains.filter(chain => chain_names.has(chain.name))
  jobs = plan.all_jobs().filter(job => job_names.has(plan.jobs[job].name))
  ordered = Plan { ..plan, chains }.only(jobs)
  if not includes(ordered, part) { panic("a conflict lost a line as it was put in order") }
  ordered
}

fn reason_for(part: Plan, edit budget: Budget) -> Reason {
  proved require has_no_table(part)
  claim if result is :deadlines(needed) { are_needed(needed, part) }
  claim if result is :crowded(crowded) { crowded.shortage.is_true_of(part.only(crowded.jobs)) }
  claim if result is :no_offsets { part.chains.is_empty() }

  if crowding.find(part) is some(crowded) { return :crowded(crowded) }
  if part.chains.is_empty() { return :no_offsets }

  steps = budget.left / part.chains.size
  :deadlines(
    List.filled_by(
      part.chains.size,
      chain => budget.lend(steps, (edit share) => least_deadline(part, chain, edit share)),
    )
  )
}

fn least_deadline(part: Plan, chain: Size, edit budget: Budget) -> Need {
  proved require has_no_table(part)
  claim is_needed(result.deadline, part, chain)

  // No reading waits a whole period at any step, so any table meets this deadline.
  always_met =
    part.chains[chain].steps.sum(step => part.jobs[step].period + part.jobs[step].duration)

  var trial = part
  var too_short = part.chains[chain].deadline
  var highest = min(always_met, max_time + 1), is_enough = false
  while highest - too_short > 1 {
    invariant has_no_table(if_due_in(too_short, part, chain))
    invariant trial == if_due_in(trial.chains[chain].deadline, part, chain)

    if budget.is_spent() { return Need { deadline: too_short + 1, is_enough: false } }

    middle = (too_short + highest) / 2
    trial.chains[chain].deadline = middle
    verdict = budget.lend(budget.left / 4, (edit share) => search.decide(trial, edit share))
    if verdict is :impossible(found) {
      if not includes(trial, found) { panic("a conflict has a line that isn't the plan's") }
      too_short = middle
    } else {
      highest = middle
      is_enough = verdict is :fits(_)
    }
  }

  Need { deadline: too_short + 1, is_enough }
}
