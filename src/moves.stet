// Which jobs leave their homes. A job's home is its offset on the running machine, if it has one.
import ./plan { Plan }
import ./timing { Offset }

pub fn moved(homes: [Offset?], offsets: [Offset]) -> List<Size> {
  List
    .filled_by(homes.size, job => Size(job))
    .filter(job => homes[job] is some(home) and home != offsets[job])
}

// How many jobs the table moves. Having no table counts as worse than moving every job.
pub fn count_or_worst(homes: [Offset?], table: List<Offset>?) -> Int {
  if table is some(offsets) { moved(homes, offsets).size } else { homes.size + 1 }
}

// The jobs whose `at` isn't their home.
pub fn forced(plan: Plan, homes: [Offset?]) -> List<Size> {
  plan.all_jobs()
    .filter(job => homes[job] is some(home) and plan.jobs[job].fixed is some(at) and at != home)
}

// Fixes the jobs that stay at their homes, unless they're fixed already or have none.
pub fn held_at_home(plan: Plan, homes: [Offset?], stays: fn(Size) -> Bool) -> Plan {
  var held = plan
  for index, job in plan.jobs {
    if job.fixed is none and stays(index) { held.jobs[index].fixed = homes[index] }
  }

  held
}
