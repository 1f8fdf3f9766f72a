// A clash is a set of jobs that can't all stay at their homes, so every table moves one of them.
//
// Clashes are found by trying to move only some jobs. Each try that fails gives a new one, which
// rules out every other try that would leave all of its jobs at home.
import ./budget { Budget }
import ./exhaustive
import ./inclusion { includes }
import ./moves { is_moved, moves_besides }
import ./plan { Plan }
import ./search
import ./timetable { has_no_table, is_table }
import ./timing { Offset, Slot }
import ./verdict { Verdict }
import ./windows

// Setting a search up copies the plan a few times, which takes as long as this many comparisons.
const setup_steps_per_job = 200

// With few jobs to place, the exhaustive search seldom needs more than this.
const quick_steps = 300_000

// Looking a job up in a set takes as long as this many comparisons.
const steps_per_lookup = 4

pub type Clashes {
  pub readonly plan: Plan,
  pub readonly homes: List<Offset?>,
  known: List<Set<Size>> = [],
}
  claim every clash in @known { is_clash(clash, @plan, @homes) }

spec fn is_clash(jobs: Set<Size>, plan: Plan, homes: [Offset?]) -> Bool {
  every slots: List<Slot> {
    if is_table(plan, slots) {
      any job in jobs { is_moved(homes, slots, job) }
    }
  }
}

// Every table that leaves the `staying` jobs at home moves over `more` jobs besides the `free`
// ones.
pub spec fn is_too_few(
  more: Int,
  free: Set<Size>,
  staying: Set<Size>,
  plan: Plan,
  homes: [Offset?],
) -> Bool {
  every slots: List<Slot> {
    if is_table(plan, slots) and leaves_at_home(staying, homes, slots) {
      moves_besides(free, homes, slots, homes.size) > more
    }
  }
}

spec fn leaves_at_home(jobs: Set<Size>, homes: [Offset?], slots: [Slot]) -> Bool {
  every job in jobs { not is_moved(homes, slots, job) }
}

pub fn Clashes.new(plan: Plan, homes: [Offset?]) -> Clashes { Clashes { plan, homes } }

pub type Outcome = fits(List<Offset>) | too_few | unknown

// Looks for a table that moves at most `more` jobs besides the `free` ones.
pub fn Clashes.search(edit self, free: Set<Size>, more: Size, edit budget: Budget) -> Outcome {
  claim @plan == old @plan and @homes == old @homes
  claim if result is :too_few { is_too_few(more, free, Set(), @plan, @homes) }

  budget.spend(steps_per_lookup * @known.size * (free.size + 1))
  open = List
    .filled_by(@known.size, clash => Size(clash))
    .filter(clash => not @known[clash].has_any(free))
  @branch(free, Set(), more, open, edit budget)
}

// The same, among the tables that leave the `staying` jobs at home. `unresolved` has the positions
// of the clashes that have no free job.
fn Clashes.branch(
  edit self,
  free: Set<Size>,
  staying: Set<Size>,
  more: Size,
  take unresolved: List<Size>,
  edit budget: Budget,
) -> Outcome {
  claim @plan == old @plan and @homes == old @homes
  claim if result is :too_few { is_too_few(more, free, staying, @plan, @homes) }

  if budget.is_spent() { return :unknown }

  var open = unresolved
  if open.is_empty() {
    // One hard try mustn't starve the rest.
    outcome = budget.lend(budget.left / 2, (edit share) => @try_moving(free, edit share))
    if outcome is not :too_few { return outcome }
    open.push(@known.size - 1)
  }

  if @need_more_than(more, free, staying, open, edit budget) { return :too_few }

  // One job of each clash has to move, so try each job of the smallest.
  smallest = open.min_by(clash => @known[clash].size) else panic("a clash is open")
  jobs = @known[smallest].keys()
  if jobs.any(job => free.has(job)) { panic("a clash that's open has a free job") }

  var tried = copy staying, outcome = Outcome.too_few
  for position, job in jobs {
    invariant every earlier in 0..position { tried.has(jobs[earlier]) }

    // A table with few enough moves can only be one that leaves all of the tried jobs at home.
    invariant outcome is not :too_few or every slots: List<Slot> {
      if is_table(@plan, slots) and leaves_at_home(staying, @homes, slots) {
        leaves_at_home(tried, @homes, slots)
          or moves_besides(free, @homes, slots, @homes.size) > more
      }
    }

    if tried.has(job) { continue }

    budget.spend(100 + steps_per_lookup * (open.size + free.size + tried.size))
    seen = @known.size
    rest = open.filter(clash => not @known[clash].has(job))
    var freer = copy free
    freer.add(job)
    prove every slots: List<Slot> {
      if is_moved(@homes, slots, job) {
        moves_besides(free, @homes, slots, @homes.size)
          > moves_besides(freer, @homes, slots, @homes.size)
      }
    } by {
      moves.skipping_more(free, freer, @homes, slots, @homes.size)
    }

    match @branch(freer, tried, more - 1, rest, edit budget) {
      :fits(offsets) => return :fits(offsets)
      :too_few => {}
      :unknown => outcome = :unknown
    }

    tried.add(job)
    for clash in seen..@known.size { open.push(clash) }
  }

  outcome
}

// Clashes that have only staying jobs in common need a move each.
fn Clashes.need_more_than(
  self,
  more: Size,
  free: Set<Size>,
  staying: Set<Size>,
  open: [Size],
  edit budget: Budget,
) -> Bool {
  claim if result { is_too_few(more, free, staying, @plan, @homes) }

  var taken = copy free, needed = 0
  for clash in open {
    invariant every slots: List<Slot> {
      if is_table(@plan, slots) and leaves_at_home(staying, @homes, slots) {
        moves_besides(free, @homes, slots, @homes.size)
          >= needed + moves_besides(taken, @homes, slots, @homes.size)
      }
    }

    budget.spend(steps_per_lookup * @known[clash].size)
    if @known[clash].has_any(taken) { continue }

    spec before = taken
    taken.add_all(@known[clash].difference(staying))
    prove every slots: List<Slot> {
      if is_table(@plan, slots) and leaves_at_home(staying, @homes, slots) {
        moves_besides(before, @homes, slots, @homes.size)
          > moves_besides(taken, @homes, slots, @homes.size)
      }
    } by {
      moves.skipping_more(before, taken, @homes, slots, @homes.size)
    }

    needed += 1
    if needed > more { return true }
  }

  false
}

// Looks for a table that moves only `free` jobs. If there's none, it adds a clash of others.
fn Clashes.try_moving(edit self, free: Set<Size>, edit budget: Budget) -> Outcome {
  budget.spend(setup_steps_per_job * @plan.jobs.size)
  held = moves.held_at_home(@plan, @homes, job => not free.has(job))
  match search_held(held, @homes, edit budget) {
    :fits(offsets) => :fits(offsets)
    :unknown(_) => :unknown
    :impossible(part) => {
      @known.push(clash_in(part, @plan, @homes, free))
      :too_few
    }
  }
}

// The jobs that were held at home in a part that has no table.
fn clash_in(part: Plan, plan: Plan, homes: [Offset?], free: Set<Size>) -> Set<Size> {
  proved require has_no_table(part)
  claim is_clash(result, plan, homes)

  names = Set.of(part.jobs.map(job => job.name))
  clash = Set.of(
    plan.all_jobs().filter(
      job => names.has(plan.jobs[job].name)
        and plan.jobs[job].fixed is none
        and homes[job] is not none
        and not free.has(job)
    )
  )
  held = moves.held_at_home(plan, homes, job => clash.has(job))
  if not includes(held, part) { panic("a clash has a line that isn't the plan's") }

  prove every slots: List<Slot> {
    if is_table(plan, slots) and leaves_at_home(clash, homes, slots) { is_table(held, slots) }
  }

  clash
}

// Few jobs are left to place, so the searches that suit that go first.
fn search_held(held: Plan, homes: [Offset?], edit budget: Budget) -> Verdict {
  claim if result is :impossible(part) { has_no_table(part) }

  // The added jobs are the likeliest not to fit. Fast and long jobs are in their way most often, so
  // blaming those first keeps a clash small.
  order = held.all_jobs()
    .sorted_by(job => (homes[job] is not none, held.jobs[job].period, -held.jobs[job].duration))
  in_window = budget.lend(budget.left / 2, (edit share) => windows.search(held, order, edit share))
  if in_window is not :unknown(_) { return in_window }

  steps = quick_steps + held.jobs.size * held.jobs.size
  verdict = budget.lend(steps, (edit share) => exhaustive.search(held, order, edit share))
  if verdict is not :unknown(_) { return verdict }

  search.decide(held, edit budget)
}
