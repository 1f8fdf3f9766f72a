// Which jobs leave their homes. A job's home is its offset on the running machine, if it has one.
import ./budget { Budget }
import ./plan { Plan }
import ./push { Route }
import ./timing { Offset }

pub fn moved(homes: [Offset?], offsets: [Offset]) -> List<Size> {
  List
    .filled_by(homes.size, job => Size(job))
    .filter(job => homes[job] is some(home) and home != offsets[job])
}

// The jobs whose `at` isn't their home.
pub fn forced(plan: Plan, homes: [Offset?]) -> List<Size> {
  plan.all_jobs()
    .filter(job => homes[job] is some(home) and plan.jobs[job].fixed is some(at) and at != home)
}

// Fixes the jobs that stay at their homes, unless they're fixed already or have none.
pub fn held_at_home(plan: Plan, homes: [Offset?], stays: fn(Size) -> Bool) -> Plan {
  var held = plan
  for index, job in plan.jobs {
    if job.fixed is none and stays(index) { held.jobs[index].fixed = homes[index] }
  }

  held
}

// Sends jobs home one at a time, until none can go without breaking a rule. `table` breaks none.
pub fn put_back(plan: Plan, homes: [Offset?], table: [Offset]) -> List<Offset> {
  routes = plan.chains.map(chain => Route(plan, chain))
  chains_of = plan.chains_by_job()

  // This is owed even when the effort has run out, so nothing limits its steps.
  var offsets = copy table, uncounted = Budget { left: 0 }
  loop {
    away = moved(homes, offsets)
    for job in away {
      if plan.jobs[job].fixed is not none { continue }

      before = replace(edit offsets[job], homes[job] else panic("a job that moved has a home"))
      fits = is_clear(plan, offsets, job)
        and chains_of[job].all(
          chain => routes[chain].pushes(step => offsets[step], edit uncounted).is_empty()
        )
      if not fits { offsets[job] = before }
    }

    if moved(homes, offsets) == away { return offsets }
  }
}

fn is_clear(plan: Plan, offsets: [Offset], index: Size) -> Bool {
  job = plan.jobs[index]
  every other, each in plan.jobs {
    other == index
      or each.resource != job.resource
      or timing.are_apart(each.slot(offsets[other]), job.slot(offsets[index]))
  }
}
