// A search that, given long enough, finds a table or shows that there is none.
//
// Every job starts as early as the choices so far allow. Where that breaks a rule, the search
// chooses one of the ways out, which moves jobs later. At a dead end it goes back to the latest
// choice that had a part in it. The choices are kept in a `Cases`, which checks each dead end.
import ./budget { Budget }
import ./cases { Bound, Cases }
import ./plan { Plan }
import ./push { to_clear }
import ./timetable { has_no_table }
import ./timing { Length, Offset }
import ./verdict { Verdict }

// A choice allocates several lists, so it takes about as long as this many comparisons.
const steps_per_choice = 60

// Jobs that come early in `order` are settled first, so put the likeliest conflict there.
//
// With a `window`, slower jobs slide. Offsets that fit may then overlap other slow jobs.
pub fn search(plan: Plan, order: [Size], edit budget: Budget, window: Length? = none) -> Verdict {
  require order.size == plan.jobs.size
  claim if result is :impossible(part) { has_no_table(part) }

  if plan.jobs.find_where(job => job.duration > job.period) is some(job) {
    return :impossible(plan.only([job]))
  }

  fixed_first = order.sorted_by(job => plan.jobs[job].fixed is none)
  var state = Search(plan.only(fixed_first), window)
  while not budget.is_spent() {
    if not state.split(edit budget) {
      var offsets = List.filled(order.size, Offset(0))
      for position, job in fixed_first { offsets[job] = state.offsets[position] }
      return :fits(offsets)
    }

    budget.spend(steps_per_choice)
    state.checkpoints.push(Checkpoint { changes: state.changes.size, settled: state.settled })
    while state.try_option(edit budget) is some(dead_end) {
      if state.cases.rule_out(dead_end, edit budget) is some(part) { return :impossible(part) }
      state.back_up()
    }
  }

  :unknown([])
}

type Checkpoint { changes: Size, settled: Size }

type Change = moved(job: Size, from: Int, cause: Bound?) | bounded(past: Size)

type Search {
  cases: Cases,
  chains_of: List<List<Size>>,
  offsets: List<Int>,
  causes: List<Bound?>,  // The bound that last moved each job.
  followers: List<List<Bound>>,  // The bounds in force, by their `past`.
  settled: Size = 0,  // This many jobs, from the first, break no rule among themselves.
  checkpoints: List<Checkpoint> = [],  // How things stood before each choice.
  changes: List<Change> = [],
}

fn Search.new(plan: Plan, window: Length?) -> Search {
  Search {
    cases: Cases(plan, window),
    chains_of: plan.chains_by_job(),
    offsets: plan.jobs.map(job => Int(job.fixed else 0)),
    causes: List.filled(plan.jobs.size, none),
    followers: List.filled(plan.jobs.size, List<Bound>()),
  }
}

// Adds a choice for the next rule that's broken, or returns false if the offsets are a table.
fn Search.split(edit self, edit budget: Budget) -> Bool {
  while @settled < @offsets.size {
    newest = @settled
    for chain in @chains_of[newest] {
      if @cases.split_if_late(chain, @offsets[..newest + 1], edit budget) { return true }
    }

    budget.spend(newest + 1)
    if @first_overlap(newest) is some(earlier) {
      @cases.split_overlap(newest, earlier, @offsets[newest] - @offsets[earlier])
      return true
    }

    @settled += 1
  }

  false
}

fn Search.first_overlap(self, newest: Size) -> Size? {
  job = @cases.plan.jobs[newest]
  for earlier, other in @cases.plan.jobs[..newest] {
    if other.resource != job.resource { continue }

    beat = job.period.gcd(other.period)
    lead = @offsets[newest] - @offsets[earlier]
    if to_clear(lead, job.duration, other.duration, beat) > 0
        and @cases.sliding.keeps_distance(earlier, newest, beat) {
      return earlier
    }
  }

  none
}

// Applies the latest choice's current option. At a dead end, returns the bounds that led to it.
fn Search.try_option(edit self, edit budget: Budget) -> List<Bound>? {
  assumed = @cases.assumed(@cases.depth() - 1)
  chosen = assumed[assumed.size - 1]

  // The options that failed are ruled out. Their opposites hold already, so they move nothing.
  for bound in assumed {
    @followers[bound.past].push(bound)
    @changes.push(:bounded(bound.past))
  }

  var pending = Deque<Bound>()
  pending.push_back(chosen)
  while pending.pop_front() is some(bound) {
    budget.spend(1)
    earliest = @offsets[bound.past] + bound.gap
    if earliest <= @offsets[bound.job] { continue }

    @changes.push(:moved(bound.job, @offsets[bound.job], @causes[bound.job]))
    @offsets[bound.job] = earliest
    @causes[bound.job] = bound
    @settled = min(@settled, bound.job)

    is_circular = bound.job == chosen.past
    if is_circular or earliest > @cases.latest[bound.job] { return @bounds_that_moved(bound.job) }
    for follower in @followers[bound.job] { pending.push_back(follower) }
  }

  none
}

// Follows the causes back to a job that hasn't moved, or round to one that they've passed.
fn Search.bounds_that_moved(self, last_moved: Size) -> List<Bound> {
  var bounds = List<Bound>(), seen = Set<Size>(), job = last_moved
  while not seen.has(job) and @causes[job] is some(cause) {
    seen.add(job)
    bounds.push(cause)
    job = cause.past
  }

  bounds
}

// Returns to how things stood before the latest choice that's still open.
fn Search.back_up(edit self) {
  @checkpoints.truncate(@cases.depth())
  checkpoint = @checkpoints[@checkpoints.size - 1]
  while @changes.size > checkpoint.changes and @changes.pop() is some(change) {
    match change {
      :bounded(past) => _ = @followers[past].pop()
      :moved(job, from, cause) => {
        @offsets[job] = from
        @causes[job] = cause
      }
    }
  }

  @settled = checkpoint.settled
}
