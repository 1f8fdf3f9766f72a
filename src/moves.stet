// Which jobs leave their homes. A job's home is its offset on the running machine, if it has one.
import ./plan { Job, Plan }
import ./timetable { is_table }
import ./timing { Offset, Slot }

pub spec fn is_moved(homes: [Offset?], slots: [Slot], job: Int) -> Bool {
  0 <= job < min(homes.size, slots.size) and homes[job] is some(home) and home != slots[job].offset
}

// How many of the first `count` jobs are moved, apart from the `skipped` ones.
pub spec fn moves_besides(skipped: Set<Size>, homes: [Offset?], slots: [Slot], count: Int) -> Int {
  claim result >= 0

  if count <= 0 or count > homes.size { return 0 }
  moves_besides(skipped, homes, slots, count - 1)
    + if is_moved(homes, slots, count - 1) and not skipped.has(count - 1) { 1 } else { 0 }
}

pub spec fn needs_moves(plan: Plan, homes: [Offset?], fewest: Int) -> Bool {
  every slots: List<Slot> {
    if is_table(plan, slots) { moves_besides(Set(), homes, slots, homes.size) >= fewest }
  }
}

// Skipping more jobs leaves no more moves, and leaves fewer if one of those has moved.
pub proof fn skipping_more(
  few: Set<Size>,
  more: Set<Size>,
  homes: [Offset?],
  slots: [Slot],
  count: Int,
) {
  require 0 <= count <= homes.size, every job in few { more.has(job) }
  claim moves_besides(few, homes, slots, count) >= moves_besides(more, homes, slots, count)
  claim every job in more {
    if job < count and not few.has(job) and is_moved(homes, slots, job) {
      moves_besides(few, homes, slots, count) > moves_besides(more, homes, slots, count)
    }
  }

  if count > 0 { skipping_more(few, more, homes, slots, count - 1) }
}

pub fn moved(homes: [Offset?], offsets: [Offset]) -> List<Size> {
  List
    .filled_by(homes.size, job => Size(job))
    .filter(job => homes[job] is some(home) and home != offsets[job])
}

// How many jobs the table moves. Having no table counts as worse than moving every job.
pub fn count_or_worst(homes: [Offset?], table: List<Offset>?) -> Int {
  if table is some(offsets) { moved(homes, offsets).size } else { homes.size + 1 }
}

// Every table moves all of these jobs.
pub spec fn are_forced(jobs: Set<Size>, plan: Plan, homes: [Offset?]) -> Bool {
  every slots: List<Slot> {
    if is_table(plan, slots) {
      moves_besides(Set(), homes, slots, homes.size)
        >= jobs.size + moves_besides(jobs, homes, slots, homes.size)
    }
  }
}

// The jobs whose `at` isn't their home.
pub fn forced(plan: Plan, homes: [Offset?]) -> Set<Size> {
  claim are_forced(result, plan, homes)

  var found = Set<Size>()
  for index, job in plan.jobs {
    invariant every earlier in found { earlier < index }

    // Each job that has been found is a move of its own, in every table.
    invariant are_forced(found, plan, homes)

    if homes[index] is some(home) and job.fixed is some(at) and at != home {
      spec before = found
      found.add(index)
      prove every slots: List<Slot> {
        if is_table(plan, slots) {
          moves_besides(before, homes, slots, homes.size)
            > moves_besides(found, homes, slots, homes.size)
        }
      } by {
        skipping_more(before, found, homes, slots, homes.size)
      }
    }
  }

  found
}

// Fixes the jobs that stay at their homes, unless they're fixed already or have none.
pub fn held_at_home(plan: Plan, homes: [Offset?], stays: fn(Size) -> Bool) -> Plan {
  require homes.size == plan.jobs.size
  claim result.chains == plan.chains and result.jobs.size == plan.jobs.size
  claim every index, job in plan.jobs {
    result.jobs[index]
      == if job.fixed is none and stays(index) { Job { ..job, fixed: homes[index] } } else { job }
  }

  var held = plan
  for index, job in plan.jobs {
    if job.fixed is none and stays(index) { held.jobs[index].fixed = homes[index] }
  }

  held
}
