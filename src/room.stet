// Leaves room for later additions, by fitting spare slots into a table like any other job.
import ./budget { Budget }
import ./gaps { Gaps }
import ./plan { Job, Plan, spare_name }
import ./repair { Repair }
import ./timetable { Timetable, has_no_table, is_table, meets_deadline, suits }
import ./timing { Length, Offset, Slot, never_overlap }

// An attempt that hasn't worked after this many steps for each job seldom does.
const attempt_steps_per_job = 20_000

// A look for the longest gap gets this many steps, and more for each slot that's in the way.
const look_steps = 20_000
const look_steps_per_slot = 200

// A spare slot whose duration is still being narrowed down.
type Spare { job: Size, fits: Int = 0, too_long: Int }

pub data Placed { job: Job, offset: Offset }

// Each resource gets up to one spare slot for each of its periods. The shortest period goes first,
// since that slot can also take slower work. Returns the plan's jobs, which may have moved, and
// then the spare slots.
pub fn make(plan: Plan, offsets: [Offset], edit budget: Budget) -> List<Placed> {
  periods = List.filled_by(plan.resources.size, resource => plan.periods_on(resource))
  var table = Repair(plan)
  table.start_from(offsets.map(offset => some(offset)))
  for rank in 0..(periods.map(each => each.size).max() else 0) {
    var spares = List<Spare>()
    for resource in 0..plan.resources.size {
      period = periods[resource].get(rank) else continue
      spare = Job { name: spare_name, kind: :spare, resource, period, duration: 1 }
      spares.push(Spare {
        job: table.add_job(spare),
        too_long: most_room(plan, resource, period) + 1,
      })
    }

    lengthen(edit table, spares, attempt_steps_per_job * plan.jobs.size, edit budget)
  }

  placed = table.plan.all_jobs()
    .filter_map(job => Placed { job: table.plan.jobs[job], offset: try table.offsets[job] })
  grow_spares(placed, plan.resources.size)
}

// A try may fail by chance, and later ones move the jobs around a slot. So once they're settled,
// each spare slot grows to fill its gap. The faster ones come first, and may grow over the slower
// ones, which then go elsewhere or are left out.
fn grow_spares(placed: [Placed], resources: Size) -> List<Placed> {
  var taken = List.filled(resources, List<Slot>()), settled = List<Placed>()
  for each in placed {
    job = each.job
    var slot = job.slot(each.offset)
    edit others = taken[job.resource]
    if job.kind == :spare {
      slot = if others.all(other => timing.are_apart(other, slot)) {
        widened(slot, others)
      } else {
        longest_gap(slot.period, others) else continue
      }
    }

    others.push(slot)
    settled.push(Placed { job: Job { ..job, duration: slot.duration }, offset: slot.offset })
  }

  settled
}

// The whole gap that a free slot is in.
fn widened(slot: Slot, others: [Slot]) -> Slot {
  var before = Int(slot.period), after = Int(slot.period)
  for other in others {
    beat = slot.period.gcd(other.period)
    before = min(before, (slot.offset - other.offset - other.duration).floor_mod(beat))
    after = min(after, (other.offset - slot.offset - slot.duration).floor_mod(beat))
  }

  Slot {
    ..slot,
    offset: (slot.offset - before).floor_mod(slot.period),
    duration: before + slot.duration + after,
  }
}

// The longest that's found in a short look. That has a budget of its own, since the one for making
// room may be spent.
fn longest_gap(period: Length, others: [Slot]) -> Slot? {
  var longest: Slot? = none
  var budget = Budget { left: look_steps + look_steps_per_slot * others.size }
  loop {
    budget.spend(10 * others.size)
    var gaps = Gaps(others, period, (longest?.duration else 0) + 1)
    start = gaps.next(longest?.offset else 0, edit budget) else return longest
    if budget.is_spent() { return longest }

    longest = widened(Slot { offset: start % period, period, duration: gaps.duration }, others)
  }
}

// No slot with this period can be longer, however the jobs are arranged.
fn most_room(plan: Plan, resource: Size, period: Length) -> Int {
  cycle = plan.cycle_of(plan.jobs_on(resource))
  var most = (cycle - plan.busy_time(resource, cycle)) / (cycle / period)
  for job in plan.jobs {
    if job.resource == resource { most = min(most, period.gcd(job.period) - job.duration) }
  }

  most
}

// The resources take turns, so that the first can't use up all the slack in the chains.
fn lengthen(edit table: Repair, take spares: List<Spare>, most_steps: Int, edit budget: Budget) {
  var open = spares
  loop {
    open.retain(spare => spare.too_long - spare.fits > 1)
    if open.is_empty() or budget.is_spent() { return }

    // Most of the budget is kept for the rounds to come.
    steps = min(most_steps, budget.left / (8 * open.size))
    for edit spare in open {
      duration = (spare.fits + spare.too_long) / 2
      if budget.lend(
        steps,
        (edit share) => try_duration(edit table, spare.job, duration, edit share),
      ) {
        spare.fits = duration
      } else {
        spare.too_long = duration
      }
    }
  }
}

// Tries to fit a spare slot in with this duration. If that fails, the table stays as it was. The
// record of trouble is kept either way, which makes later attempts work far more often.
fn try_duration(edit table: Repair, spare: Size, duration: Length, edit budget: Budget) -> Bool {
  require table.is_done()

  budget.spend(table.offsets.size / 4)
  old_offsets = copy table.offsets
  old_duration = table.plan.jobs[spare].duration
  table.set_duration(spare, duration)
  table.place_next(spare)
  if table.run(edit budget) is not none { return true }

  table.set_duration(spare, old_duration)
  table.start_from(old_offsets)
  false
}

// A later job can take a spare slot if it's no longer, and runs in some of the slot's periods.
pub spec fn fits_in(job: Job, spare: Job) -> Bool {
  spare.kind == :spare
    and job.resource == spare.resource
    and job.fixed is none
    and job.period % spare.period == 0
    and job.duration <= spare.duration
}

// `later` has a new job in place of any of the spare slots, and every other offset fixed.
pub spec fn fills_spares_of(later: Plan, table: Timetable) -> Bool {
  later.chains == table.plan.chains
    and later.jobs.size == table.slots.size
    and every index, job in later.jobs {
      job == Job { ..table.plan.jobs[index], fixed: table.slots[index].offset }
        or (fits_in(job, table.plan.jobs[index]) and every chain in later.chains {
          every step in chain.steps { step != index }
        })
    }
}

// All of the room can be used at once, and nothing has to move.
pub proof fn spares_can_be_filled(table: Timetable, later: Plan) {
  require fills_spares_of(later, table)
  claim not has_no_table(later)

  spec slots =
    range_list(0, later.jobs.size).map(job => later.jobs[job].slot(table.slots[job].offset))
  timetable.every_timetable_is_a_table(table)
  prove every index in 0..slots.size { is_within(slots[index], table.slots[index]) }
  prove every index, job in later.jobs { suits(slots[index], job) }

  prove every first in 0..slots.size, second in 0..slots.size {
    if never_overlap(table.slots[first], table.slots[second]) {
      never_overlap(slots[first], slots[second])
    }
  } by {
    less_still_apart(slots[first], slots[second], table.slots[first], table.slots[second])
  }

  prove every chain in later.chains { meets_deadline(chain, slots) } by {
    prove chain.steps.map(step => slots[step]) == chain.steps.map(step => table.slots[step])
  }
}

spec fn is_within(slot: Slot, room: Slot) -> Bool {
  slot.offset == room.offset and slot.period % room.period == 0 and slot.duration <= room.duration
}

proof fn less_still_apart(a: Slot, b: Slot, room_a: Slot, room_b: Slot) {
  require is_within(a, room_a), is_within(b, room_b), never_overlap(room_a, room_b)
  claim never_overlap(a, b)

  spec beat = room_a.period.gcd(room_b.period)
  timing.apart_in_every_beat(room_a, room_b)
  prove every m: Int, n: Int {
    (timing.start_of(b, n) - timing.start_of(a, m)).floor_mod(beat)
      == (b.offset - a.offset).floor_mod(beat)
  }
}
