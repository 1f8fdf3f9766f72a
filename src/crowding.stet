// Spots jobs that need more time than their resource has, which a search would be slow to show.
//
// Cut the cycle into windows of one length, and lay them over each other. Two jobs that never
// overlap are still apart in that picture if their periods' common divisor divides the window. So a
// group in which every pair is like that has to fit side by side into one window.
import ./plan { Job, Plan }
import ./shortage { Shortage }
import ./timetable { has_no_table }
import ./timing { Length }

pub data Crowding { jobs: List<Size>, shortage: Shortage }

pub fn find(plan: Plan) -> Crowding? {
  claim if result is some(crowded) {
    crowded.shortage.is_true_of(plan.only(crowded.jobs)) and has_no_table(plan.only(crowded.jobs))
  }

  crowded = try spot(plan)
  if not crowded.shortage.is_true_of(plan.only(crowded.jobs)) { panic("a shortage was miscounted") }
  crowded
}

fn spot(plan: Plan) -> Crowding? {
  for index, job in plan.jobs {
    if job.duration > job.period { return Crowding { jobs: [index], shortage: :period } }
  }

  for resource in 0..plan.resources.size {
    jobs = plan.jobs_on(resource)
    if crowded_pair(plan, jobs) is some(pair) { return pair }
    for window in windows(plan.periods_on(resource)) {
      if crowded_group(plan, jobs, window) is some(group) { return group }
    }

    for window in plan.periods_on(resource) {
      if crowded_gaps(plan, jobs, window) is some(group) { return group }
    }
  }

  none
}

fn crowded_pair(plan: Plan, jobs: [Size]) -> Crowding? {
  for position, second in jobs {
    for first in jobs[..position] {
      window = plan.jobs[first].period.gcd(plan.jobs[second].period)
      needed = plan.jobs[first].duration + plan.jobs[second].duration
      if needed > window {
        return Crowding { jobs: [first, second], shortage: :time(window, needed) }
      }
    }
  }

  none
}

// The lengths that are worth trying, shortest first. The last is the resource's whole cycle.
fn windows(periods: [Length]) -> List<Length> {
  var found = Set<Length>(), cycle: Length = 1
  for position, period in periods {
    for shorter in periods[..position + 1] { found.add(period.gcd(shorter)) }
    cycle = timing.common_cycle(cycle, period) else panic("it divides the plan's cycle")
    found.add(cycle)
  }

  found.keys().sorted()
}

// Takes the largest jobs first, to name few of them.
fn crowded_group(plan: Plan, jobs: [Size], window: Length) -> Crowding? {
  var group = List<Size>(), periods = Set<Length>(), needed = 0
  for index in jobs.sorted_by(job => -share_of(window, plan.jobs[job])) {
    job = plan.jobs[index]
    if periods.any(period => window % period.gcd(job.period) != 0) { continue }

    group.push(index)
    periods.add(job.period)
    needed += share_of(window, job)
    if needed > window {
      return Crowding { jobs: group.sorted(), shortage: :time(window, needed) }
    }
  }

  none
}

// How much of the window the job covers, once all of its runs are laid over each other.
fn share_of(window: Length, job: Job) -> Int {
  spacing = job.period.gcd(window)
  if job.duration >= spacing { window } else { window / spacing * job.duration }
}

// Jobs that run in every window fence the windows off from each other. What they leave of each one
// only holds so many whole runs of the slower jobs, even if there's time to spare in all.
fn crowded_gaps(plan: Plan, jobs: [Size], window: Length) -> Crowding? {
  var group = jobs.filter(job => window % plan.jobs[job].period == 0), runs = 0
  free = window - group.sum(job => share_of(window, plan.jobs[job]))
  slower =
    jobs.filter(job => plan.jobs[job].period > window and plan.jobs[job].period % window == 0)

  var cycle = window
  for index in slower.sorted_by(job => -plan.jobs[job].duration) {
    job = plan.jobs[index]
    longer_cycle = timing.common_cycle(cycle, job.period) else panic("it divides the plan's cycle")
    runs = runs * (longer_cycle / cycle) + longer_cycle / job.period
    cycle = longer_cycle
    group.push(index)

    // Every run that's been counted is at least as long as this job's.
    room_for = cycle / window * (free / job.duration)
    if runs > room_for {
      return Crowding { jobs: group.sorted(), shortage: :gaps(window, cycle, runs, room_for) }
    }
  }

  none
}
