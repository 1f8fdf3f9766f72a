// A timetable that keeps all of its plan's rules. `check` is the only way to get one, so a mistake
// in a search can't reach the machine.
import ./delay { delay_of }
import ./plan { Chain, Job, Plan }
import ./timing { Offset, Slot, end_of, never_overlap, runs_into, start_of }

// There's a slot for each of the plan's jobs, and a delay for each of its chains.
pub type Timetable {
  pub readonly plan: Plan,
  pub readonly slots: List<Slot>,
  pub readonly delays: List<Int>,
}
  claim @slots.size == @plan.jobs.size and @delays.size == @plan.chains.size

  // Each job gets its own period, its whole duration and any offset that was fixed.
  claim every index, job in @plan.jobs { suits(@slots[index], job) }

  // Nothing overlaps on a controller or the network, in any cycle.
  claim every second in 0..@slots.size, first in 0..second {
    if @plan.jobs[first].resource == @plan.jobs[second].resource {
      never_overlap(@slots[first], @slots[second])
    }
  }

  // A chain's delay is that of its slowest reading, and it meets the deadline.
  claim every index, chain in @plan.chains {
    is_worst_delay(@delays[index], chain, @slots) and @delays[index] <= chain.deadline
  }

  // A spare slot couldn't begin earlier or end later.
  claim every index, job in @plan.jobs {
    if job.kind == :spare { fills_its_gap(index, @plan.jobs, @slots) }
  }

pub spec fn fills_its_gap(spare: Int, jobs: [Job], slots: [Slot]) -> Bool {
  opaque
  if not (0 <= spare < jobs.size) or slots.size != jobs.size { return false }

  (any other, job in jobs {
    job.hems_in(jobs[spare]) and runs_into(slots[other], slots[spare])
  })
    and any other, job in jobs {
      job.hems_in(jobs[spare]) and runs_into(slots[spare], slots[other])
    }
}

pub spec fn suits(slot: Slot, job: Job) -> Bool {
  slot.period == job.period
    and slot.duration == job.duration
    and slot.offset < slot.period
    and (job.fixed is none or job.fixed == slot.offset)
    and every run: Int { end_of(slot, run) <= start_of(slot, run + 1) }
}

pub spec fn is_worst_delay(worst: Int, chain: Chain, slots: [Slot]) -> Bool {
  if any step in chain.steps { step >= slots.size } { return false }

  steps = chain.steps.map(step => slots[step])
  (every run: Int { delay_of(steps, run) <= worst })
    and any run: Int { delay_of(steps, run) == worst }
}

// The same rules, for any slots that someone might come up with.
pub spec fn is_table(plan: Plan, slots: [Slot]) -> Bool {
  slots.size == plan.jobs.size
    and (every index, job in plan.jobs { suits(slots[index], job) })
    and (every first in 0..slots.size, second in 0..slots.size {
      if first != second and plan.jobs[first].resource == plan.jobs[second].resource {
        never_overlap(slots[first], slots[second])
      }
    })
    and every chain in plan.chains { meets_deadline(chain, slots) }
}

pub spec fn meets_deadline(chain: Chain, slots: [Slot]) -> Bool {
  if any step in chain.steps { step >= slots.size } { return false }

  every run: Int {
    delay_of(chain.steps.map(step => slots[step]), run) <= chain.deadline
  }
}

pub spec fn has_no_table(plan: Plan) -> Bool {
  every slots: List<Slot> { not is_table(plan, slots) }
}

// `is_table` asks for no more than `check` does, so what has no table can never pass that.
pub proof fn every_timetable_is_a_table(table: Timetable) {
  claim is_table(table.plan, table.slots) and not has_no_table(table.plan)
}

pub type Flaw =
  | wrong_count
  | misplaced(job: Int)
  | overlap(first: Int, second: Int)
  | late(chain: Int)
  | short_spare(job: Int)

pub fn check(plan: Plan, offsets: [Offset]) -> Timetable {
  claim if succeeds { result.plan == plan }

  if offsets.size != plan.jobs.size { fail Flaw.wrong_count }

  slots = List.filled_by(offsets.size, job => plan.jobs[job].slot(offsets[job]))
  check_slots(plan.jobs, slots)
  check_overlaps(plan.jobs, slots)
  check_spares(plan.jobs, slots)
  Timetable { plan, slots, delays: checked_delays(plan, slots) }
}

fn check_slots(jobs: [Job], slots: [Slot]) {
  require slots.size == jobs.size
  claim if succeeds {
    every index, job in jobs { suits(slots[index], job) }
  }

  for index, job in jobs {
    slot = slots[index]
    if slot != job.slot(job.fixed else slot.offset)
        or slot.offset >= slot.period
        or slot.duration > slot.period {
      fail Flaw.misplaced(index)
    }
  }
}

fn check_overlaps(jobs: [Job], slots: [Slot]) {
  require slots.size == jobs.size
  claim if succeeds {
    every second in 0..slots.size, first in 0..second {
      if jobs[first].resource == jobs[second].resource {
        never_overlap(slots[first], slots[second])
      }
    }
  }

  for second in 0..jobs.size {
    for first in 0..second {
      if jobs[first].resource != jobs[second].resource { continue }
      if not timing.are_apart(slots[first], slots[second]) { fail Flaw.overlap(first, second) }
    }
  }
}

fn check_spares(jobs: [Job], slots: [Slot]) {
  require slots.size == jobs.size
  claim if succeeds {
    every index, job in jobs { job.kind != :spare or fills_its_gap(index, jobs, slots) }
  }

  for index, spare in jobs {
    if spare.kind == :spare and not is_hemmed_in(index, jobs, slots) {
      fail Flaw.short_spare(index)
    }
  }
}

fn is_hemmed_in(spare: Size, jobs: [Job], slots: [Slot]) -> Bool {
  require spare < jobs.size, slots.size == jobs.size
  claim if result { fills_its_gap(spare, jobs, slots) }

  var meets_before = false, meets_after = false
  for other, job in jobs {
    invariant not meets_before or any done in 0..other {
      jobs[done].hems_in(jobs[spare]) and runs_into(slots[done], slots[spare])
    }

    invariant not meets_after or any done in 0..other {
      jobs[done].hems_in(jobs[spare]) and runs_into(slots[spare], slots[done])
    }

    if not job.hems_in(jobs[spare]) { continue }
    if timing.ends_at_start(slots[other], slots[spare]) { meets_before = true }
    if timing.ends_at_start(slots[spare], slots[other]) { meets_after = true }
  }

  meets_before and meets_after
}

fn checked_delays(plan: Plan, slots: [Slot]) -> List<Int> {
  claim if succeeds {
    result.size == plan.chains.size and every index, chain in plan.chains {
      is_worst_delay(result[index], chain, slots) and result[index] <= chain.deadline
    }
  }

  var delays = List<Int>()
  for index, chain in plan.chains {
    worst = delay.worst_delay(chain.steps.map(step => slots[step]), plan.cycle_of(chain.steps))
    if worst > chain.deadline { fail Flaw.late(index) }
    delays.push(worst)
  }

  delays
}
