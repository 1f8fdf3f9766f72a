// The quick reasons why some jobs have no table, and a check that such a reason is right.
part proofs/shortage

import ./plan { Job, Plan }
import ./timetable { has_no_table, is_table }
import ./timing { Length, Slot, never_overlap, start_of }
import ./work { is_running, never_run_at_once, run_at, take_turns, total_work_by, work_by }

// A fold is a length to fold the cycle by, as crowding.stet explains.
pub type Shortage =
  | period  // One job takes longer than its period.
  | time(fold: Length, needed: Int)
  | gaps(fold: Length, cycle: Length, runs: Int, room_for: Int)

// Works the shortage's numbers out again, from all of the plan's jobs.
pub fn Shortage.is_true_of(self, plan: Plan) -> Bool {
  claim if result { has_no_table(plan) }

  match self {
    :period => outlasts_period(plan)
    :time(fold, needed) => overfills(plan, fold, needed)
    :gaps(fold, cycle, runs, room_for) => lacks_gaps(plan, fold, cycle, runs, room_for)
  }
}

fn outlasts_period(plan: Plan) -> Bool {
  claim if result { has_no_table(plan) }

  plan.jobs.size == 1 and plan.jobs[0].duration > plan.jobs[0].period
}

fn overfills(plan: Plan, fold: Length, needed: Int) -> Bool {
  claim if result { has_no_table(plan) }

  jobs = plan.jobs
  if jobs.size < 2 or not share_a_resource(jobs) or not stay_apart(jobs, fold) { return false }
  if needed != jobs.sum(job => time_in(fold, job)) { return false }

  prove every slots: List<Slot> {
    if is_table(plan, slots) { needed <= fold }
  } by {
    all_fit_in_fold(plan, slots, fold)
  }

  needed > fold
}

// The fast jobs are those that run in every fold, and the runs are those of the slower ones.
fn lacks_gaps(plan: Plan, fold: Length, cycle: Length, runs: Int, room_for: Int) -> Bool {
  claim if result { has_no_table(plan) }

  jobs = plan.jobs
  if not share_a_resource(jobs) or jobs.any(job => cycle % job.period != 0) { return false }

  fence = jobs.find_where(job => job.period == fold) else return false
  shortest =
    jobs.filter(job => fold % job.period != 0).map(job => job.duration).min() else return false
  free = fold
    - jobs.sum(job => if fold % job.period == 0 { fold / job.period * job.duration } else { 0 })
  if runs != jobs.sum(job => if fold % job.period == 0 { 0 } else { cycle / job.period }) {
    return false
  }

  if room_for != cycle / fold * (free / shortest) { return false }

  prove every slots: List<Slot> {
    if is_table(plan, slots) { runs <= room_for }
  } by {
    all_fit_in_gaps(plan, slots, fence, cycle, shortest)
  }

  runs > room_for
}

fn share_a_resource(jobs: [Job]) -> Bool { jobs.all(job => job.resource == jobs[0].resource) }

// Whether jobs that never overlap are still apart once the folds are laid over each other.
fn stay_apart(jobs: [Job], fold: Length) -> Bool {
  claim if result {
    every second in 0..jobs.size, first in 0..second {
      fold % jobs[first].period.gcd(jobs[second].period) == 0
    }
  }

  for second, job in jobs {
    for first in 0..second {
      if fold % jobs[first].period.gcd(job.period) != 0 { return false }
    }
  }

  true
}

// The time that a job's runs take, once the folds are laid over each other.
fn time_in(fold: Length, job: Job) -> Int { fold / job.period.gcd(fold) * job.duration }
