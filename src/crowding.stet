// Spots jobs that need more time than their resource has, which a search would be slow to show.
//
// A fold is a length to fold the cycle by: cut it into pieces that long, and lay them over each
// other. Two jobs that never overlap are still apart in that picture if their periods' common
// divisor divides the fold. So a group in which every pair is like that has to fit side by side
// into one fold.
import ./plan { Job, Plan }
import ./shortage { Shortage }
import ./timetable { has_no_table }
import ./timing { Length }

pub data Crowding { jobs: List<Size>, shortage: Shortage }

pub fn find(plan: Plan) -> Crowding? {
  claim if result is some(crowded) {
    crowded.shortage.is_true_of(plan.only(crowded.jobs)) and has_no_table(plan.only(crowded.jobs))
  }

  crowded = try spot(plan)
  if not crowded.shortage.is_true_of(plan.only(crowded.jobs)) { panic("a shortage was miscounted") }
  crowded
}

fn spot(plan: Plan) -> Crowding? {
  for index, job in plan.jobs {
    if job.duration > job.period { return Crowding { jobs: [index], shortage: :period } }
  }

  for resource in 0..plan.resources.size {
    jobs = plan.jobs_on(resource)
    if crowded_pair(plan, jobs) is some(pair) { return pair }
    for fold in fold_lengths(plan.periods_on(resource)) {
      if crowded_group(plan, jobs, fold) is some(group) { return group }
    }

    for fold in plan.periods_on(resource) {
      if crowded_gaps(plan, jobs, fold) is some(group) { return group }
    }
  }

  none
}

fn crowded_pair(plan: Plan, jobs: [Size]) -> Crowding? {
  for position, second in jobs {
    for first in jobs[..position] {
      fold = plan.jobs[first].period.gcd(plan.jobs[second].period)
      needed = plan.jobs[first].duration + plan.jobs[second].duration
      if needed > fold {
        return Crowding { jobs: [first, second], shortage: :time(fold, needed) }
      }
    }
  }

  none
}

// The lengths that are worth trying, shortest first. The last is the resource's whole cycle.
fn fold_lengths(periods: [Length]) -> List<Length> {
  var found = Set.of(timing.growing_cycles(periods))
  for position, period in periods {
    for shorter in periods[..position + 1] { found.add(period.gcd(shorter)) }
  }

  found.keys().sorted()
}

// Takes the largest jobs first, to name few of them.
fn crowded_group(plan: Plan, jobs: [Size], fold: Length) -> Crowding? {
  var group = List<Size>(), periods = Set<Length>(), needed = 0
  for index in jobs.sorted_by(job => -share_of(fold, plan.jobs[job])) {
    job = plan.jobs[index]
    if periods.any(period => fold % period.gcd(job.period) != 0) { continue }

    group.push(index)
    periods.add(job.period)
    needed += share_of(fold, job)
    if needed > fold {
      return Crowding { jobs: group.sorted(), shortage: :time(fold, needed) }
    }
  }

  none
}

// How much of the fold the job covers, once all of its runs are laid over each other.
fn share_of(fold: Length, job: Job) -> Int {
  spacing = job.period.gcd(fold)
  if job.duration >= spacing { fold } else { fold / spacing * job.duration }
}

// Jobs that run in every fold fence the folds off from each other. What they leave of each one
// only holds so many whole runs of the slower jobs, even if there's time to spare in all.
fn crowded_gaps(plan: Plan, jobs: [Size], fold: Length) -> Crowding? {
  var group = jobs.filter(job => fold % plan.jobs[job].period == 0), runs = 0
  free = fold - group.sum(job => share_of(fold, plan.jobs[job]))
  slower = jobs.filter(job => plan.jobs[job].period > fold and plan.jobs[job].period % fold == 0)

  var cycle = fold
  for index in slower.sorted_by(job => -plan.jobs[job].duration) {
    job = plan.jobs[index]
    longer_cycle = timing.cycle_with(cycle, job.period)
    runs = runs * (longer_cycle / cycle) + longer_cycle / job.period
    cycle = longer_cycle
    group.push(index)

    // Every run that's been counted is at least as long as this job's.
    room_for = cycle / fold * (free / job.duration)
    if runs > room_for {
      return Crowding { jobs: group.sorted(), shortage: :gaps(fold, cycle, runs, room_for) }
    }
  }

  none
}
