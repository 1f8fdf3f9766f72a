// A pinned plan with added jobs that are all alike, which a search would try in every order.
//
// Each gap between the fixed jobs holds the most of them if they're put at its start, back to back.
part proofs/additions

import ./budget { Budget }
import ./delay { next_start }
import ./exhaustive
import ./gaps { Gaps, is_clear }
import ./plan { Job, Plan }
import ./timetable { has_no_table, is_table }
import ./timing { Offset, Slot, never_overlap, start_of }
import ./verdict { Verdict }

// For any other kind of plan, the result is unknown.
pub fn search(plan: Plan, edit budget: Budget) -> Verdict {
  claim if result is :impossible(part) { has_no_table(part) }

  added = plan.all_jobs().filter(job => plan.jobs[job].fixed is none)
  like = plan.jobs[added.first() else return :unknown([])]
  if not added.all(job => are_alike(plan.jobs[job], like)) { return :unknown([]) }

  place = Plan {
    resources: plan.resources,
    jobs: plan.jobs.filter(job => job.resource == like.resource),
  }

  if place.jobs.size == added.size { return :unknown([]) }

  starts = packed(place, like, edit budget) else return :impossible(place)
  var filled = plan
  for position, job in added {
    filled.jobs[job].fixed = Offset(starts[position] % like.period)
  }

  // The added jobs may be in chains, and the fixed ones may break a rule themselves.
  verdict = exhaustive.search(filled, filled.all_jobs(), edit budget)
  if verdict is :fits(_) { verdict } else { :unknown([]) }
}

fn are_alike(a: Job, b: Job) -> Bool {
  a.resource == b.resource and a.period == b.period and a.duration == b.duration
}

// Returns a start for each job that isn't fixed, or none if the gaps hold too few of them.
fn packed(place: Plan, like: Job, edit budget: Budget) -> List<Int>? {
  require place.jobs.all(job => job.resource == like.resource)
  require place.jobs.all(job => job.fixed is not none or are_alike(job, like))
  claim if result is none { has_no_table(place) }

  fixed = place.jobs.filter_map(job => job.slot(try job.fixed))
  count = place.jobs.count(job => job.fixed is none)
  budget.spend(10 * fixed.size)
  var gaps = Gaps(fixed, like.period, like.duration)

  // No gap is cut in two by going round the period from the start of a fixed job.
  origin = fixed[0].offset
  end = origin + like.period
  var starts = List<Int>(), time = Int(origin)
  proof holds_none_at_first(origin, place, like)
  while starts.size < count {
    // No table starts more of the jobs by now than have been packed.
    invariant holds_at_most(starts.size, origin, time, place)

    start = gaps.next(time, edit budget) else end
    if start >= end {
      proof no_room_holds_none(gaps, starts.size, origin, time, end, place, like)
      proof a_period_holds_all(starts.size, origin, place, like)
      return none
    }

    proof no_room_holds_none(gaps, starts.size, origin, time, start, place, like)
    proof a_run_holds_one(starts.size, origin, start, place, like)
    starts.push(start)
    time = start + like.duration
  }

  starts
}
