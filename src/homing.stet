// The quick search, for jobs that would rather stay at their homes. It finds tables that move few
// of them, but can't show that none moves fewer.
part of repair

// Disturbing a job at its home costs as much more as this many setbacks.
const home_cost = 20

// Jobs drift from their homes as a search goes on, so many short ones do better than a long one.
const steps_per_job = 2000

// A table is left as it is once this many tries in a row haven't improved it.
const patience = 10

pub fn Repair.with_homes(plan: Plan, homes: [Offset?]) -> Repair {
  Repair { ..Repair(plan), homes }
}

// Replaces `best` with any table that it finds which moves no more jobs.
pub fn Repair.improve(edit self, edit best: List<Offset>?, edit budget: Budget) {
  claim if old best is not none { best is not none }

  while not budget.is_spent() {
    @start_at_home(edit budget)
    steps = steps_per_job * @homes.size * (1 << @rng.below(4))
    table = @finish(steps, edit budget) else copy best else continue

    // A table that's far behind seldom catches up.
    to_beat = moves.count_or_worst(@homes, best)
    if moves.moved(@homes, table).size > 3 * to_beat { continue }

    trimmed = @trim(table, edit budget)
    if moves.moved(@homes, trimmed).size <= to_beat { best = trimmed }
  }
}

// Forgets all trouble, and places just the jobs whose homes are free.
fn Repair.start_at_home(edit self, edit budget: Budget) {
  @job_trouble = List.filled(@plan.jobs.size, 1)
  @chain_trouble = List.filled(@plan.chains.size, 1)
  @offsets = List.filled(@plan.jobs.size, none)
  @waiting.clear()
  for job in first_order(@plan) {
    if not @go_home(job, edit budget) { @waiting.push(job) }
  }

  @waiting.reverse()
}

// Forces one moved job after another home, and places whatever that disturbs.
fn Repair.trim(edit self, take start: List<Offset>, edit budget: Budget) -> List<Offset> {
  var table = start, failures = 0
  while failures < patience and not budget.is_spent() {
    budget.spend(4 * table.size)
    away = moves.moved(@homes, table)
    job = @rng.choice(away.filter(each => @plan.jobs[each].fixed is none)) else break
    @start_from(table)
    @offsets[job] = none
    @job_trouble[job] += 3
    @put(job, @homes[job] else panic("it moved"), @neighbors_of(job), edit budget)

    failures += 1
    next = @finish(steps_per_job * table.size, edit budget) else continue
    count = moves.moved(@homes, next).size
    if count < away.size { failures = 0 }
    if count <= away.size { table = next }
  }

  table
}

fn Repair.start_from(edit self, table: [Offset]) {
  @offsets = table.map(offset => some(offset))
  @waiting.clear()
}

fn Repair.finish(edit self, steps: Int, edit budget: Budget) -> List<Offset>? {
  table = try budget.lend(steps, (edit part) => @run(edit part))
  @put_back(table, edit budget)
}

// Sends jobs home one at a time, until none can go without breaking a rule. `table` breaks none.
// It carries on if the budget runs out.
pub fn Repair.put_back(edit self, table: [Offset], edit budget: Budget) -> List<Offset> {
  @start_from(table)
  var untried = moves.moved(@homes, table).reversed(), stuck = List<Size>()
  while untried.pop() is some(job) {
    if not @go_home(job, edit budget) {
      stuck.push(job)
      continue
    }

    budget.spend(4 * stuck.size)
    stuck.retain(other => {
      is_freed = @may_have_blocked(job, table[job], other)
      if is_freed { untried.push(other) }
      not is_freed
    })
  }

  @placed().1
}

// Whether `job` may have kept `other` from its home, while it was at `offset`.
fn Repair.may_have_blocked(self, job: Size, offset: Offset, other: Size) -> Bool {
  if @chains_of[job].any(chain => @chains_of[other].has(chain)) { return true }

  home = @homes[other] else panic("it moved")
  @plan.jobs[job].resource == @plan.jobs[other].resource
    and not timing.are_apart(@plan.jobs[job].slot(offset), @plan.jobs[other].slot(home))
}

// Moves the job to its home, unless it's fixed or that would break a rule.
fn Repair.go_home(edit self, job: Size, edit budget: Budget) -> Bool {
  if @plan.jobs[job].fixed is not none { return false }

  offset = @offsets[job].take()
  neighbors = @neighbors_of(job)
  budget.spend(20 + 4 * neighbors.size)
  home = @free_home(job, neighbors, edit budget)
  @offsets[job] = home else offset
  home is not none
}

// Returns the job's home, unless it would break a rule there.
fn Repair.free_home(self, job: Size, neighbors: [Neighbor], edit budget: Budget) -> Offset? {
  if @homes.is_empty() { return none }

  home = try @homes[job]
  duration = @plan.jobs[job].duration
  for other in neighbors {
    if to_clear(home - other.offset, duration, other.duration, other.beat) > 0 { return none }
  }

  for chain in @chains_of[job] {
    pushes =
      @routes[chain].pushes(each => if each == job { home } else { @offsets[each] }, edit budget)
    if not pushes.is_empty() { return none }
  }

  home
}

// What it costs to disturb the job, besides the trouble that it has caused.
fn Repair.reluctance(self, job: Size) -> Int {
  if @homes.is_empty() { return 0 }
  if @homes[job] is some(home) and @offsets[job] == home { home_cost } else { 0 }
}

// A late chain's steps are all placed again, but some of them will get their homes back.
fn Repair.chain_reluctance(self, chain: Size) -> Int {
  if @homes.is_empty() { return 0 }
  @plan.chains[chain].steps.sum(step => @reluctance(step)) / 2
}
