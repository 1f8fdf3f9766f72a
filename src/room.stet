// Leaves room for later additions, by fitting spare slots into a table like any other job.
import ./budget { Budget }
import ./plan { Job, Plan, spare_name }
import ./repair { Repair }
import ./timing { Length, Offset }

// An attempt that hasn't worked after this many steps for each job seldom does.
const steps_per_job = 20_000

// A spare slot whose duration is still being narrowed down.
type Spare { job: Size, fits: Int = 0, too_long: Int }

// Each resource gets up to one spare slot for each of its periods. The shortest period goes first,
// since that slot can also take slower work. Returns the slots as jobs, and new offsets for the
// plan's jobs followed by those.
pub fn make(plan: Plan, offsets: [Offset], edit budget: Budget) -> (List<Job>, List<Offset>) {
  periods = List.filled_by(plan.resources.size, resource => plan.periods_on(resource))
  var table = Repair.of_table(plan, offsets)
  for rank in 0..(periods.map(each => each.size).max() else 0) {
    var spares = List<Spare>()
    for resource in 0..plan.resources.size {
      period = periods[resource].get(rank) else continue
      spare = Job { name: spare_name, kind: :spare, resource, period, duration: 1 }
      spares.push(Spare {
        job: table.add_unplaced(spare),
        too_long: most_room(plan, resource, period) + 1,
      })
    }

    lengthen(edit table, spares, steps_per_job * plan.jobs.size, edit budget)
  }

  (jobs, moved) = table.placed()
  (jobs[plan.jobs.size..], moved)
}

// No slot with this period can be longer, however the jobs are arranged.
fn most_room(plan: Plan, resource: Size, period: Length) -> Int {
  cycle = plan.cycle_of(plan.jobs_on(resource))
  var most = (cycle - plan.busy_time(resource, cycle)) / (cycle / period)
  for job in plan.jobs {
    if job.resource == resource { most = min(most, period.gcd(job.period) - job.duration) }
  }

  most
}

// The resources take turns, so that the first can't use up all the slack in the chains.
fn lengthen(edit table: Repair, take spares: List<Spare>, most_steps: Int, edit budget: Budget) {
  var open = spares
  loop {
    open.retain(spare => spare.too_long - spare.fits > 1)
    if open.is_empty() or budget.is_spent() { return }

    // Most of the budget is kept for the rounds to come.
    steps = min(most_steps, budget.left / (8 * open.size))
    for edit spare in open {
      duration = (spare.fits + spare.too_long) / 2
      if budget.lend(steps, (edit share) => table.try_duration(spare.job, duration, edit share)) {
        spare.fits = duration
      } else {
        spare.too_long = duration
      }
    }
  }
}
