// Checks that one plan's lines are all in another, so that its conflict is the other's too.
import ./plan { Chain, Plan }
import ./timetable { has_no_table, is_table, meets_deadline }
import ./timing { Slot }

// The lines may be in any order.
pub fn includes(whole: Plan, part: Plan) -> Bool {
  claim if result {
    any positions: List<Size> { is_part(part, whole, positions) }
  }

  claim if result and has_no_table(part) { has_no_table(whole) }

  named = Map.of(whole.all_jobs(), job => (whole.jobs[job].name, job))
  found = part.jobs.filter_map(job => named.get(job.name))
  if not is_copied(part, whole, found) { return false }

  prove every slots: List<Slot> {
    if is_table(whole, slots) { not has_no_table(part) }
  } by {
    part_of_a_table(part, whole, found, slots)
  }

  true
}

// `positions` says where each of the part's jobs is in the whole.
fn is_copied(part: Plan, whole: Plan, positions: [Size]) -> Bool {
  claim if result { is_part(part, whole, positions) }

  if part.resources != whole.resources or positions.size != part.jobs.size { return false }

  var seen = Set<Size>()
  for index, job in positions {
    invariant every earlier in 0..index {
      seen.has(positions[earlier]) and whole.jobs.get(positions[earlier]) == part.jobs[earlier]
    }

    invariant every second in 0..index, first in 0..second { positions[first] != positions[second] }

    if seen.has(job) or whole.jobs[job] != part.jobs[index] { return false }
    seen.add(job)
  }

  for chain in part.chains {
    original = Chain { ..chain, steps: chain.steps.map(step => positions[step]) }
    if not whole.chains.has(original) { return false }
  }

  true
}

pub spec fn is_part(part: Plan, whole: Plan, positions: [Size]) -> Bool {
  part.resources == whole.resources
    and part.takes_jobs_from(whole, positions)
    and (every second in 0..positions.size, first in 0..second {
      positions[first] != positions[second]
    })
    and every own in part.chains {
      any original in whole.chains { own.is_renumbered(original, positions) }
    }
}

proof fn part_of_a_table(part: Plan, whole: Plan, positions: [Size], slots: [Slot]) {
  require is_part(part, whole, positions), is_table(whole, slots)
  claim not has_no_table(part)

  spec own_slots = positions.map(job => slots[job])
  prove every own in part.chains, original in whole.chains {
    if own.is_renumbered(original, positions) { meets_deadline(own, own_slots) }
  } by {
    prove own.steps.map(step => own_slots[step]) == original.steps.map(step => slots[step])
  }
}
