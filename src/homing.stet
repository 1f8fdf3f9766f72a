// Sends jobs back to their homes, and has the quick search place what that disturbs. It finds
// tables that move few jobs, but can't show that none moves fewer.
import ./budget { Budget }
import ./moves
import ./plan { Plan }
import ./repair { Repair, first_order }
import ./timing { Offset }

// Jobs drift from their homes as a search goes on, so many short ones do better than a long one.
const repair_steps_per_job = 2000

// A table is left as it is once this many tries in a row haven't improved it.
const patience = 10

pub type Homing { repair: Repair }

pub fn Homing.new(plan: Plan, homes: [Offset?]) -> Homing {
  Homing { repair: Repair.with_homes(plan, homes) }
}

// Replaces `best` with any table that it finds which moves no more jobs.
pub fn Homing.improve(edit self, edit best: List<Offset>?, edit budget: Budget) {
  claim if old best is not none { best is not none }

  while not budget.is_spent() {
    @start_at_home(edit budget)
    steps = repair_steps_per_job * @repair.homes.size * (1 << @repair.rng.below(4))
    table = @finish(steps, edit budget) else copy best else continue

    // A table that's far behind seldom catches up.
    to_beat = moves.count_or_worst(@repair.homes, best)
    if moves.moved(@repair.homes, table).size > 3 * to_beat { continue }

    trimmed = @trim(table, edit budget)
    if moves.moved(@repair.homes, trimmed).size <= to_beat { best = trimmed }
  }
}

// Forgets all trouble, and places just the jobs whose homes are free.
fn Homing.start_at_home(edit self, edit budget: Budget) {
  @repair.clear()
  var away = List<Size>()
  for job in first_order(@repair.plan) {
    if not @repair.try_home(job, edit budget) { away.push(job) }
  }

  for job in reverse away { @repair.place_next(job) }
}

// Forces one moved job after another home, and places whatever that disturbs.
fn Homing.trim(edit self, take start: List<Offset>, edit budget: Budget) -> List<Offset> {
  var table = start, failures = 0
  while failures < patience and not budget.is_spent() {
    budget.spend(4 * table.size)
    away = moves.moved(@repair.homes, table)
    job = @repair.rng.choice(away.filter(each => @repair.plan.jobs[each].fixed is none)) else break
    @repair.start_from(table.map(offset => some(offset)))
    @repair.force(job, @repair.homes[job] else panic("it moved"), edit budget)

    failures += 1
    next = @finish(repair_steps_per_job * table.size, edit budget) else continue
    count = moves.moved(@repair.homes, next).size
    if count < away.size { failures = 0 }
    if count <= away.size { table = next }
  }

  table
}

fn Homing.finish(edit self, steps: Int, edit budget: Budget) -> List<Offset>? {
  table = try budget.lend(steps, (edit part) => @repair.run(edit part))
  @put_back(table, edit budget)
}

// Sends jobs home one at a time, until none can go without breaking a rule. `table` breaks none.
// It carries on if the budget runs out.
pub fn Homing.put_back(edit self, table: [Offset], edit budget: Budget) -> List<Offset> {
  @repair.start_from(table.map(offset => some(offset)))
  var untried = moves.moved(@repair.homes, table).reversed(), stuck = List<Size>()
  while untried.pop() is some(job) {
    if not @repair.try_home(job, edit budget) {
      stuck.push(job)
      continue
    }

    budget.spend(4 * stuck.size)
    stuck.retain(other => {
      is_freed = @may_have_blocked(job, table[job], other)
      if is_freed { untried.push(other) }
      not is_freed
    })
  }

  @repair.offsets.filter_map(offset => offset)
}

// Whether `job` may have kept `other` from its home, while it was at `offset`.
fn Homing.may_have_blocked(self, job: Size, offset: Offset, other: Size) -> Bool {
  if @repair.share_a_chain(job, other) { return true }

  home = @repair.homes[other] else panic("it moved")
  jobs = @repair.plan.jobs
  jobs[job].resource == jobs[other].resource
    and not timing.are_apart(jobs[job].slot(offset), jobs[other].slot(home))
}
