// Why an overdue queue has no table. Each of its steps has a whole run in the same span, next to
// one run of the shared task, and the work in that span can't add up to more than its length.
part of queue

spec fn time_for(steps: [Size], jobs: [Job]) -> Int {
  steps.sum(step => if step < jobs.size { jobs[step].duration } else { 0 })
}

spec fn is_turn_in(turn: Turn, chain: Chain, jobs: [Job], side: Side) -> Bool {
  last = chain.steps.size - 1
  last >= 1
    and (every step in chain.steps { step < jobs.size })
    and turn.shared == chain.steps[if side == :after { 0 } else { last }]
    and turn.job == chain.steps[if side == :after { 1 } else { last - 1 }]
    and jobs[turn.job].period == jobs[turn.shared].period
    and turn.span == jobs[turn.job].duration + chain.deadline - time_for(chain.steps, jobs)
}

spec fn are_one_queue(turns: [Turn], plan: Plan, side: Side) -> Bool {
  turns.size <= plan.chains.size
    and (every index, turn in turns { is_turn_in(turn, plan.chains[index], plan.jobs, side) })
    and every second in 0..turns.size, first in 0..second {
      turns[first].shared == turns[second].shared
        and turns[first].job != turns[second].job
        and plan.jobs.get(turns[first].job)?.resource == plan.jobs.get(turns[second].job)?.resource
    }
}

spec fn span_start(shared: Slot, side: Side, length: Int) -> Int {
  if side == :after { shared.offset + shared.duration } else { shared.offset - length }
}

spec fn has_run_in(slot: Slot, start: Int, length: Int) -> Bool {
  next_start(slot, start) + slot.duration <= start + length
}

// After its first `count` steps, a reading needs at least the time that the others take.
proof fn later_steps_take_time(steps: [Size], jobs: [Job], path: [Slot], time: Int, count: Int) {
  require 0 <= count <= steps.size, path.size == steps.size
  require every index, step in steps {
    step < jobs.size and path[index].duration == jobs[step].duration
  }

  claim arrival(path, time) - arrival(path[..count], time)
    >= time_for(steps, jobs) - time_for(steps[..count], jobs)

  if count < steps.size {
    later_steps_take_time(steps[..steps.size - 1], jobs, path[..path.size - 1], time, count)
  }
}

proof fn runs_soon_after(plan: Plan, slots: [Slot], chain: Chain, turn: Turn, length: Int) {
  require is_table(plan, slots), plan.chains.has(chain)
  require is_turn_in(turn, chain, plan.jobs, :after), turn.span <= length
  claim has_run_in(slots[turn.job], span_start(slots[turn.shared], :after, length), length)

  spec path = chain.steps.map(step => slots[step])
  spec start = path[0].offset
  prove delay.delay_of(path, 0) <= chain.deadline
  later_steps_take_time(chain.steps, plan.jobs, path, start, 2)
}

proof fn runs_soon_before(plan: Plan, slots: [Slot], chain: Chain, turn: Turn, length: Int) {
  require is_table(plan, slots), plan.chains.has(chain)
  require is_turn_in(turn, chain, plan.jobs, :before), turn.span <= length
  claim has_run_in(slots[turn.job], span_start(slots[turn.shared], :before, length), length)

  spec path = chain.steps.map(step => slots[step])
  spec start = path[0].offset
  spec count = path.size - 2
  spec own_start = next_start(path[count], arrival(path[..count], start))
  spec shared_start = next_start(path[count + 1], own_start + path[count].duration)
  prove delay.delay_of(path, 0) <= chain.deadline
  later_steps_take_time(chain.steps[..count], plan.jobs, path[..count], start, 0)

  // With one period, every run of the shared task has the same steps before it.
  same_before_each_run(path[count], path[count + 1], own_start, shared_start, length)
}

proof fn same_before_each_run(
  own: Slot,
  shared: Slot,
  own_start: Int,
  shared_start: Int,
  length: Int,
) {
  require own.period == shared.period
  require (own_start - own.offset).floor_mod(own.period) == 0
  require (shared_start - shared.offset).floor_mod(shared.period) == 0
  require shared_start - length <= own_start <= shared_start - own.duration
  claim has_run_in(own, shared.offset - length, length)
}

proof fn run_is_work(slot: Slot, start: Int, length: Int) {
  require slot.duration <= slot.period, has_run_in(slot, start, length)
  claim work_by(slot, start + length) - work_by(slot, start) >= slot.duration
}

proof fn runs_are_work(turns: [Turn], jobs: [Job], queued: [Slot], start: Int, length: Int) {
  require queued.size == turns.size
  require every index, slot in queued {
    turns[index].job < jobs.size
      and slot.duration == jobs[turns[index].job].duration
      and slot.duration <= slot.period
      and has_run_in(slot, start, length)
  }

  claim turns.sum(turn => jobs[turn.job].duration)
    <= total_work_by(queued, start + length) - total_work_by(queued, start)

  if queued.last() is some(last) {
    runs_are_work(turns[..turns.size - 1], jobs, queued[..queued.size - 1], start, length)
    run_is_work(last, start, length)
  }
}

proof fn all_fit_in_span(plan: Plan, slots: [Slot], turns: [Turn], side: Side, length: Int) {
  require is_table(plan, slots), are_one_queue(turns, plan, side), turns.size > 0
  require every turn in turns { turn.span <= length }
  claim turns.sum(turn => plan.jobs[turn.job].duration) <= length

  spec start = span_start(slots[turns[0].shared], side, length)
  spec queued = turns.map(turn => slots[turn.job])
  prove every index, slot in queued { has_run_in(slot, start, length) } by {
    match side {
      :after => runs_soon_after(plan, slots, plan.chains[index], turns[index], length)
      :before => runs_soon_before(plan, slots, plan.chains[index], turns[index], length)
    }
  }

  prove every second in 0..queued.size, first in 0..second {
    never_run_at_once(queued[first], queued[second])
  } by {
    timing.apart_in_every_beat(queued[first], queued[second])
    work.apart_in_turns(
      queued[first],
      queued[second],
      queued[first].period.gcd(queued[second].period),
    )
  }

  prove has_run_in(queued[0], start, length)
  work.work_takes_time(queued, start, length)
  runs_are_work(turns, plan.jobs, queued, start, length)
}
