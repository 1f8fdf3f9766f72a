// The quick reasons why some jobs have no table, and a check that such a reason is right.
part proofs/shortage

import ./multiples { is_multiple, multiple_of_multiple }
import ./plan { Job, Plan }
import ./timetable { has_no_table, is_table, suits }
import ./timing { Length, Slot, never_overlap }

pub type Shortage =
  | period  // One job takes longer than its period.
  | time(window: Length, needed: Int)
  | gaps(cycle: Length, runs: Int, room_for: Int)

// Works the shortage's numbers out again, from all of the plan's jobs.
pub fn Shortage.is_true_of(self, plan: Plan) -> Bool {
  claim if result { has_no_table(plan) }

  match self {
    :period => outlasts_period(plan)
    :time(window, needed) => overfills(plan, window, needed)
    :gaps(_, _, _) => false
  }
}

fn outlasts_period(plan: Plan) -> Bool {
  claim if result { has_no_table(plan) }

  plan.jobs.size == 1 and plan.jobs[0].duration > plan.jobs[0].period
}

fn overfills(plan: Plan, window: Length, needed: Int) -> Bool {
  claim if result { has_no_table(plan) }

  jobs = plan.jobs
  if jobs.size < 2 or not share_a_resource(jobs) or not stay_apart(jobs, window) { return false }
  if needed != jobs.sum(job => time_in(window, job)) { return false }

  prove every slots: List<Slot> {
    if is_table(plan, slots) { needed <= window }
  } by {
    all_fit_in_window(plan, slots, window)
  }

  needed > window
}

fn share_a_resource(jobs: [Job]) -> Bool { jobs.all(job => job.resource == jobs[0].resource) }

// Whether jobs that never overlap are still apart once the windows are laid over each other.
fn stay_apart(jobs: [Job], window: Length) -> Bool {
  claim if result {
    every second in 0..jobs.size, first in 0..second {
      window % jobs[first].period.gcd(jobs[second].period) == 0
    }
  }

  for second, job in jobs {
    for first in 0..second {
      if window % jobs[first].period.gcd(job.period) != 0 { return false }
    }
  }

  true
}

// The time that a job's runs take, once the windows are laid over each other.
fn time_in(window: Length, job: Job) -> Int { window / job.period.gcd(window) * job.duration }
