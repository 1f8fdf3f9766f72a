// Narrows a conflict down to what the engineer has to look at, and says why it's one.
import ./budget { Budget }
import ./crowding { Crowding }
import ./plan { Plan }
import ./search
import ./timing { max_time }

pub data Conflict {
  part: Plan,
  is_minimal: Bool,  // Without any one of its jobs or chains, a table was found for the rest.
  reason: Reason,
}

pub type Reason =
  | crowded(Crowding)
  | deadlines(needed: List<Int>)  // For each chain, a deadline that nothing shorter could replace.
  | no_offsets

// `found` is a part of `plan` that has no table.
pub fn explain(plan: Plan, found: Plan, edit budget: Budget) -> Conflict {
  var part = in_order_of(plan, found), is_minimal = true
  var untried =
    part.jobs.map(job => Line.job(job.name)) + part.chains.map(chain => Line.chain(chain.name))
  while not budget.is_spent() and untried.pop() is some(line) {
    rest = without(part, line) else continue
    match budget.lend(
      budget.left / (untried.size + 2),
      (edit share) => search.decide(rest, edit share),
    ) {
      :impossible(smaller) => part = in_order_of(plan, smaller)
      :fits(_) => {}
      :unknown(_) => is_minimal = false
    }
  }

  Conflict {
    part,
    is_minimal: is_minimal and untried.is_empty(),
    reason: reason_for(part, edit budget),
  }
}

// A search reorders what it returns, so jobs and chains are known by their names here.
type Line = job(Text) | chain(Text)

// Returns none if the line has gone already. A job takes its chains with it.
fn without(part: Plan, line: Line) -> Plan? {
  match line {
    :job(name) => {
      gone = try part.jobs.find_where(job => job.name == name)
      part.only(part.all_jobs().filter(job => job != gone))
    }
    :chain(name) => {
      var rest = part
      _ = rest.chains.remove(try part.chains.find_where(chain => chain.name == name))
      rest
    }
  }
}

fn in_order_of(plan: Plan, part: Plan) -> Plan {
  job_names = Set.of(part.jobs.map(job => job.name))
  chain_names = Set.of(part.chains.map(chain => chain.name))
  Plan { ..plan, chains: plan.chains.filter(chain => chain_names.has(chain.name)) }.only(
    plan.all_jobs().filter(job => job_names.has(plan.jobs[job].name))
  )
}

fn reason_for(part: Plan, edit budget: Budget) -> Reason {
  if crowding.find(part) is some(crowded) { return :crowded(crowded) }
  if part.chains.is_empty() { return :no_offsets }

  steps = budget.left / part.chains.size
  :deadlines(
    List.filled_by(
      part.chains.size,
      chain => budget.lend(steps, (edit share) => least_deadline(part, chain, edit share)),
    )
  )
}

// Every deadline below the result was shown to leave the conflict as it is.
fn least_deadline(part: Plan, chain: Size, edit budget: Budget) -> Int {
  // No reading waits a whole period at any step, so any table meets this deadline.
  always_met =
    part.chains[chain].steps.sum(step => part.jobs[step].period + part.jobs[step].duration)

  var trial = part
  var too_short = Int(part.chains[chain].deadline)
  var enough = min(always_met, max_time + 1)
  while enough - too_short > 1 {
    middle = (too_short + enough) / 2
    trial.chains[chain].deadline = middle
    verdict = budget.lend(budget.left / 4, (edit share) => search.decide(trial, edit share))
    if verdict is :impossible(_) { too_short = middle } else { enough = middle }
  }

  too_short + 1
}
