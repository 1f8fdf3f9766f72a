// A quick search that finds most tables, but can't show that there is none.
//
// It places one job at a time, at the first offset that breaks no rule. If there's no such offset,
// it picks the cheapest, and sends the jobs in the way back to wait. Whatever has caused trouble
// costs more to disturb the next time, so the hard parts of a plan end up being placed first.
// A job that has a home goes there if it can, and costs more to disturb there.
import random
import ./budget { Budget }
import ./plan { Job, Plan }
import ./push { Route, to_clear }
import ./timing { Length, Offset }

// Disturbing a job at its home costs as much more as this many setbacks.
const home_cost = 20

// Forcing a job to an offset counts as this many setbacks, so that the others go round it.
const force_cost = 3

pub type Repair {
  pub readonly plan: Plan,
  pub readonly homes: List<Offset?>,    // Where each job would rather be, if anywhere.
  pub readonly offsets: List<Offset?>,  // Where each job is, if it has been placed.
  pub rng: random.Rng,
  routes: List<Route>,
  chains_of: List<List<Size>>,
  jobs_on: List<List<Size>>,
  waiting: List<Size>,  // The last one is placed next.
  job_trouble: List<Int>,
  chain_trouble: List<Int>,
}

pub fn Repair.new(plan: Plan) -> Repair {
  Repair.with_homes(plan, List.filled(plan.jobs.size, none))
}

pub fn Repair.with_homes(plan: Plan, homes: [Offset?]) -> Repair {
  Repair {
    plan,
    homes,
    offsets: List.filled(plan.jobs.size, none),
    rng: random.new(1),
    routes: plan.chains.map(chain => Route(plan, chain)),
    chains_of: plan.chains_by_job(),
    jobs_on: List.filled_by(plan.resources.size, resource => plan.jobs_on(resource)),
    waiting: first_order(plan).reversed(),
    job_trouble: List.filled(plan.jobs.size, 1),
    chain_trouble: List.filled(plan.chains.size, 1),
  }
}

// Fixed jobs come first, then chains with the tightest deadlines, then fast and long jobs.
pub fn first_order(plan: Plan) -> List<Size> {
  var order = Set.of(plan.all_jobs().filter(job => plan.jobs[job].fixed is not none))
  for chain in plan.chains.sorted_by(chain => chain.deadline) { order.extend(chain.steps) }
  order.extend(plan.all_jobs().sorted_by(job => (plan.jobs[job].period, -plan.jobs[job].duration)))
  order.keys()
}

pub fn Repair.is_done(self) -> Bool { @waiting.is_empty() }

// Returns the offsets once no job is waiting. If the budget runs out, a later call carries on.
pub fn Repair.run(edit self, edit budget: Budget) -> List<Offset>? {
  while not budget.is_spent() and @waiting.pop() is some(job) { @place(job, edit budget) }
  if @is_done() { @offsets.filter_map(offset => offset) } else { none }
}

// All of the jobs, with the ones that were hardest to place first.
pub fn Repair.hardest_first(self) -> List<Size> {
  first_order(@plan).sorted_by(job => -@setbacks(job))
}

// The same, of just the jobs that have proved hard.
pub fn Repair.hard_jobs(self) -> List<Size> { @hardest_first().filter(job => @setbacks(job) > 0) }

// How often the job has had to displace others, or one of its chains has been late.
fn Repair.setbacks(self, job: Size) -> Int {
  @job_trouble[job] - 1 + @chains_of[job].sum(chain => @chain_trouble[chain] - 1)
}

pub fn Repair.share_a_chain(self, job: Size, other: Size) -> Bool {
  @chains_of[job].any(chain => @chains_of[other].has(chain))
}

// Goes on from these offsets, which break no rule. A job that has none is left out.
pub fn Repair.start_from(edit self, take offsets: List<Offset?>) {
  @offsets = offsets
  @waiting.clear()
}

// Leaves every job out, and forgets all trouble.
pub fn Repair.clear(edit self) {
  @start_from(List.filled(@plan.jobs.size, none))
  @job_trouble = List.filled(@plan.jobs.size, 1)
  @chain_trouble = List.filled(@plan.chains.size, 1)
}

// Makes a job that isn't waiting the next to be placed.
pub fn Repair.place_next(edit self, job: Size) {
  @offsets[job] = none
  @waiting.push(job)
}

// Puts the job at this offset, and sends back whatever is in the way.
pub fn Repair.force(edit self, job: Size, offset: Offset, edit budget: Budget) {
  @offsets[job] = none
  @job_trouble[job] += force_cost
  @put(job, offset, @neighbors_of(job), edit budget)
}

// Puts the job at its home, unless it's fixed or that would break a rule.
pub fn Repair.try_home(edit self, job: Size, edit budget: Budget) -> Bool {
  if @plan.jobs[job].fixed is not none { return false }

  offset = @offsets[job].take()
  neighbors = @neighbors_of(job)
  budget.spend(20 + 4 * neighbors.size)
  home = @free_home(job, neighbors, edit budget)
  @offsets[job] = home else offset
  home is not none
}

// Adds a job that's in no chain, and returns its position. It's left out until `place_next`.
pub fn Repair.add_job(edit self, job: Job) -> Size {
  index = @plan.jobs.size
  @plan.jobs.push(job)
  @chains_of.push([])
  @jobs_on[job.resource].push(index)
  @homes.push(none)
  @offsets.push(none)
  @job_trouble.push(1)
  index
}

// The job isn't moved to suit its new duration.
pub fn Repair.set_duration(edit self, job: Size, duration: Length) {
  @plan.jobs[job].duration = duration
}

// A placed job on the same resource as the one that's being placed.
type Neighbor { job: Size, offset: Offset, duration: Length, beat: Length, cost: Int }

fn Repair.neighbors_of(self, index: Size) -> List<Neighbor> {
  job = @plan.jobs[index]
  @jobs_on[job.resource].filter_map(other => Neighbor {
    job: other,
    offset: try @offsets[other],
    duration: @plan.jobs[other].duration,
    beat: job.period.gcd(@plan.jobs[other].period),
    cost: @job_trouble[other] + @reluctance(other),
  })
}

// What it costs to disturb the job, besides the trouble that it has caused.
fn Repair.reluctance(self, job: Size) -> Int {
  if @homes[job] is some(home) and @offsets[job] == home { home_cost } else { 0 }
}

// What it costs to make the chain late. Its steps are then all placed again, but some of them will
// get their homes back.
fn Repair.cost_if_late(self, chain: Size) -> Int {
  @chain_trouble[chain] + @plan.chains[chain].steps.sum(step => @reluctance(step)) / 2
}

fn Repair.place(edit self, index: Size, edit budget: Budget) {
  job = @plan.jobs[index]
  neighbors = @neighbors_of(index)
  budget.spend(20 + 4 * neighbors.size)
  offset = job.fixed
    else @free_home(index, neighbors, edit budget)
    else @cheapest_offset(index, neighbors, @first_try(index, neighbors), edit budget)

  // A look that was cut short may have missed a free offset, so it disturbs nothing.
  if budget.is_spent() {
    @waiting.push(index)
    return
  }

  @put(index, offset, neighbors, edit budget)
}

// Returns the job's home, unless it would break a rule there.
fn Repair.free_home(self, job: Size, neighbors: [Neighbor], edit budget: Budget) -> Offset? {
  home = try @homes[job]
  duration = @plan.jobs[job].duration
  for other in neighbors {
    if to_clear(home - other.offset, duration, other.duration, other.beat) > 0 { return none }
  }

  for chain in @chains_of[job] {
    pushes =
      @routes[chain].pushes(each => if each == job { home } else { @offsets[each] }, edit budget)
    if not pushes.is_empty() { return none }
  }

  home
}

// Sends back whatever is in the way.
fn Repair.put(edit self, index: Size, offset: Offset, neighbors: [Neighbor], edit budget: Budget) {
  job = @plan.jobs[index]
  @offsets[index] = offset
  waiting_before = @waiting.size
  for other in neighbors {
    if to_clear(offset - other.offset, job.duration, other.duration, other.beat) > 0 {
      @send_back(other.job)
    }
  }

  for chain in copy @chains_of[index] { @clear_chain(chain, index, edit budget) }
  if @waiting.size > waiting_before { @job_trouble[index] += 1 }
}

fn Repair.send_back(edit self, job: Size) {
  if @offsets[job].take() is not none { @waiting.push(job) }
}

// If the chain is late, sends its other steps back, to be placed again in the chain's order.
fn Repair.clear_chain(edit self, chain: Size, keep: Size, edit budget: Budget) {
  if not @is_late(chain, edit budget) { return }

  @chain_trouble[chain] += 1
  for step in @plan.chains[chain].steps.reversed() {
    if step != keep { @send_back(step) }
  }

  if @is_late(chain, edit budget) { @send_back(keep) }
}

fn Repair.is_late(self, chain: Size, edit budget: Budget) -> Bool {
  not @routes[chain].pushes(job => @offsets[job], edit budget).is_empty()
}

// Where to start looking: as its input becomes ready, or else packed against the other jobs.
fn Repair.first_try(edit self, index: Size, neighbors: [Neighbor]) -> Int {
  for chain in @chains_of[index] {
    steps = @plan.chains[chain].steps
    position = steps.find(index) else panic("chains_of lists the job's chains")
    if position > 0 and @offsets[steps[position - 1]] is some(offset) {
      return offset + @plan.jobs[steps[position - 1]].duration
    }
  }

  if @setbacks(index) == 0 { return 0 }

  // Starting at the same place again could repeat the same setback forever. Most tries start
  // at the end of some other job, since starting anywhere else splits up the free time.
  period = @plan.jobs[index].period
  if neighbors.is_empty() or @rng.below(20) == 0 { return @rng.below(period) }

  other = neighbors[@rng.below(neighbors.size)]
  other.offset + other.duration + other.beat * @rng.below(period / other.beat)
}

// Goes once around the period, and stops only where some rule is no longer broken. A very long
// period is only looked at in part, and the next try starts somewhere else.
fn Repair.cheapest_offset(
  self,
  index: Size,
  neighbors: [Neighbor],
  start: Int,
  edit budget: Budget,
) -> Offset {
  job = @plan.jobs[index]
  chains = @chains_of[index].map(chain => (chain, @cost_if_late(chain)))
  var best = start, best_cost = Int.max_value(), time = start, next = 0
  for _ in 0..100 + 20 * neighbors.size {
    var cost = 0, step = job.period
    for _ in 0..neighbors.size {
      if cost >= best_cost { break }

      budget.spend(1)
      other = neighbors[next]
      next = if next + 1 == neighbors.size { 0 } else { next + 1 }
      by = to_clear(time - other.offset, job.duration, other.duration, other.beat)
      if by > 0 {
        cost += other.cost
        step = min(step, by)
      }
    }

    for (chain, cost_if_late) in chains {
      if cost >= best_cost { break }

      pushes = @routes[chain].pushes(
        each => if each == index { time } else { @offsets[each] },
        edit budget,
      )
      if not pushes.is_empty() { cost += cost_if_late }

      for push in pushes {
        if push.job == index and push.past != index { step = min(step, push.by) }
      }
    }

    if cost < best_cost {
      best = time
      best_cost = cost
    }

    time += step
    if cost == 0 or time >= start + job.period or budget.is_spent() { break }
  }

  best % job.period
}
