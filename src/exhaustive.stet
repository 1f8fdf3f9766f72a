// A search that, given long enough, finds a table or shows that there is none.
//
// Every job starts as early as the choices so far allow. Where that breaks a rule, the search
// chooses one of the ways out, which moves jobs later. At a dead end it goes back to the latest
// choice that had a part in it.
import ./budget { Budget }
import ./plan { Plan }
import ./push { Push, Route, past_each_other, to_clear }
import ./timing { Length, Offset }

// A choice allocates several lists, so it takes about as long as this many comparisons.
const steps_per_choice = 60

pub type Finding =
  | fits(List<Offset>)
  | impossible(Plan)  // A part of the plan that has no table.
  | unknown

// Jobs that come early in `order` are settled first, so put the likeliest conflict there.
pub fn search(plan: Plan, order: [Size], edit budget: Budget) -> Finding {
  require order.size == plan.jobs.size

  if plan.jobs.find_where(job => job.duration > job.period) is some(job) {
    return :impossible(plan.only([job]))
  }

  fixed_first = order.sorted_by(job => plan.jobs[job].fixed is none)
  var state = Search(plan.only(fixed_first))
  while not budget.is_spent() {
    choice = state.next_choice(edit budget) else {
      var offsets = List.filled(order.size, Offset(0))
      for position, job in fixed_first { offsets[job] = state.offsets[position] }
      return :fits(offsets)
    }

    budget.spend(steps_per_choice)
    state.choices.push(choice)
    while state.try_option(edit budget) is some(blame) {
      if not state.back_up(blame, edit budget) { return :impossible(state.culprits()) }
    }
  }

  :unknown
}

// `job`'s offset is at least `past`'s plus `gap`, because of the choice at this position.
type Bound { job: Size, past: Size, gap: Int, choice: Size }

fn Bound.opposite(self) -> Bound {
  Bound { job: @past, past: @job, gap: 1 - @gap, choice: @choice }
}

type Choice {
  options: List<Bound>,
  chain: Size?,  // The chain that was late, if it wasn't an overlap.
  before: Checkpoint,
  current: Size = 0,
  blame: Set<Size> = Set(),  // The earlier choices that ruled out the options before `current`.
}

type Checkpoint { changes: Size, settled: Size }

type Change = moved(job: Size, from: Int, cause: Bound?) | bounded(past: Size)

type Search {
  plan: Plan,
  routes: List<Route>,
  chains_of: List<List<Size>>,
  latest: List<Int>,
  offsets: List<Int>,
  causes: List<Bound?>,          // The bound that last moved each job.
  followers: List<List<Bound>>,  // The bounds in force, by their `past`.
  settled: Size = 0,             // This many jobs, from the first, break no rule among themselves.
  choices: List<Choice> = [],
  changes: List<Change> = [],
  blamed_jobs: Set<Size> = Set(),
  blamed_chains: Set<Size> = Set(),
}

fn Search.new(plan: Plan) -> Search {
  Search {
    plan,
    routes: plan.chains.map(chain => Route(plan, chain)),
    chains_of: plan.chains_by_job(),
    latest: latest_offsets(plan),
    offsets: plan.jobs.map(job => Int(job.fixed else 0)),
    causes: List.filled(plan.jobs.size, none),
    followers: List.filled(plan.jobs.size, List<Bound>()),
  }
}

// Shifting a whole table by the cycle of the earlier jobs leaves those where they are, and can
// bring the next job below the divisor that its period shares with that cycle. So later offsets
// needn't be tried. Fixed jobs have to come first, so that no shift moves them.
fn latest_offsets(plan: Plan) -> List<Int> {
  var latest = List<Int>(), cycle: Length = 1
  for job in plan.jobs {
    latest.push(job.fixed else (job.period.gcd(cycle) - 1))
    cycle = timing.common_cycle(cycle, job.period) else panic("it divides the plan's cycle")
  }

  latest
}

// Finds the next rule that's broken, or returns none if the offsets are a table.
fn Search.next_choice(edit self, edit budget: Budget) -> Choice? {
  while @settled < @offsets.size {
    newest = @settled
    for chain in @chains_of[newest] {
      pushes =
        @routes[chain].pushes(job => if job <= newest { @offsets[job] } else { none }, edit budget)
      if not pushes.is_empty() {
        return @choice_among(pushes.sorted_by(push => push.by), chain)
      }
    }

    budget.spend(newest + 1)
    job = @plan.jobs[newest]
    for earlier, other in @plan.jobs[..newest] {
      if other.resource != job.resource { continue }

      beat = job.period.gcd(other.period)
      lead = @offsets[newest] - @offsets[earlier]
      if to_clear(lead, job.duration, other.duration, beat) > 0 {
        return @choice_among(past_each_other(@plan.jobs, newest, earlier, lead), none)
      }
    }

    @settled += 1
  }

  none
}

fn Search.choice_among(self, pushes: [Push], chain: Size?) -> Choice {
  options = pushes.map(push => Bound {
    job: push.job,
    past: push.past,
    gap: push.gap,
    choice: @choices.size,
  })

  Choice { options, chain, before: Checkpoint { changes: @changes.size, settled: @settled } }
}

// Applies the latest choice's current option. At a dead end, returns the choices that led to it.
fn Search.try_option(edit self, edit budget: Budget) -> Set<Size>? {
  choice = @choices[@choices.size - 1]
  chosen = choice.options[choice.current]

  // The options that failed are ruled out. Their opposites hold already, so they move nothing.
  for bound in choice.options[..choice.current].map(failed => failed.opposite()) + [chosen] {
    @followers[bound.past].push(bound)
    @changes.push(:bounded(bound.past))
  }

  var pending = Deque<Bound>()
  pending.push_back(chosen)
  while pending.pop_front() is some(bound) {
    budget.spend(1)
    earliest = @offsets[bound.past] + bound.gap
    if earliest <= @offsets[bound.job] { continue }

    @changes.push(:moved(bound.job, @offsets[bound.job], @causes[bound.job]))
    @offsets[bound.job] = earliest
    @causes[bound.job] = bound
    @settled = min(@settled, bound.job)

    is_circular = bound.job == chosen.past
    if is_circular or earliest > @latest[bound.job] { return @choices_that_moved(bound.job) }
    for follower in @followers[bound.job] { pending.push_back(follower) }
  }

  none
}

fn Search.choices_that_moved(self, last_moved: Size) -> Set<Size> {
  var choices = Set<Size>(), seen = Set<Size>(), job = last_moved
  while not seen.has(job) and @causes[job] is some(cause) {
    seen.add(job)
    choices.add(cause.choice)
    job = cause.past
  }

  choices
}

// Moves on to the next option of the latest choice that's to blame. Returns false if none is left.
fn Search.back_up(edit self, take dead_end: Set<Size>, edit budget: Budget) -> Bool {
  var blame = dead_end
  while @choices.pop() is some(popped) {
    var choice = popped
    @undo(choice.before)
    if not blame.has(@choices.size) { continue }

    budget.spend(10 * blame.size)
    _ = blame.swap_remove(@choices.size)
    choice.blame.add_all(blame)
    choice.current += 1
    if choice.current < choice.options.size {
      @choices.push(choice)
      return true
    }

    for option in choice.options { @blamed_jobs.add(option.job) }
    if choice.chain is some(chain) { @blamed_chains.add(chain) }
    blame = choice.blame
  }

  false
}

fn Search.undo(edit self, checkpoint: Checkpoint) {
  while @changes.size > checkpoint.changes and @changes.pop() is some(change) {
    match change {
      :bounded(past) => _ = @followers[past].pop()
      :moved(job, from, cause) => {
        @offsets[job] = from
        @causes[job] = cause
      }
    }
  }

  @settled = checkpoint.settled
}

// The jobs and chains whose rules left no option. The same dead ends await them on their own.
fn Search.culprits(self) -> Plan {
  chains = @blamed_chains.keys().map(chain => @plan.chains[chain])
  var jobs = copy @blamed_jobs
  for chain in chains { jobs.extend(chain.steps) }
  Plan { ..@plan, chains }.only(jobs.keys())
}
