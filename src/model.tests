// The spec's rules, worked out a microsecond at a time. Nothing here calls the program's code.
import ./plan { Chain, Job, Plan }
import ./timing { Offset, Slot }

pub fn is_running(slot: Slot, time: Int) -> Bool {
  (time - slot.offset).floor_mod(slot.period) < slot.duration
}

pub fn cycle_of(slots: [Slot]) -> Int {
  var cycle = 1
  while slots.any(slot => cycle % slot.period != 0) { cycle += 1 }
  cycle
}

pub fn collide(a: Slot, b: Slot) -> Bool {
  for time in 0..a.period * b.period {
    if is_running(a, time) and is_running(b, time) { return true }
  }

  false
}

// Whether a microsecond more, at either end, would meet one of the others.
pub fn fills_gap(slot: Slot, others: [Slot], cycle: Int) -> Bool {
  starts = List.filled_by(cycle / slot.period, run => slot.offset + run * slot.period)
  [-1, Int(slot.duration)].all(
    lead => starts.any(start => others.any(other => is_running(other, start + lead)))
  )
}

fn starts_at(slot: Slot, time: Int) -> Bool { (time - slot.offset) % slot.period == 0 }

pub fn slowest_reading(steps: [Slot]) -> Int {
  var slowest = 0
  for read_at in 0..cycle_of(steps) {
    if not starts_at(steps[0], read_at) { continue }

    var time = read_at
    for step in steps {
      while not starts_at(step, time) { time += 1 }
      time += step.duration
    }

    slowest = max(slowest, time - read_at)
  }

  slowest
}

pub fn with_deadline(plan: Plan, chain: Size, deadline: Int) -> Plan {
  var changed = plan
  changed.chains[chain].deadline = deadline
  changed
}

// Tries every offset for every job.
pub fn has_table(plan: Plan) -> Bool { can_finish(plan, []) }

fn can_finish(plan: Plan, slots: [Slot]) -> Bool {
  job = plan.jobs.get(slots.size) else return true
  for offset in 0..job.period {
    longer = slots + [Slot { offset, period: job.period, duration: job.duration }]
    if last_slot_is_valid(plan, longer) and can_finish(plan, longer) { return true }
  }

  false
}

pub fn is_table(plan: Plan, slots: [Slot]) -> Bool {
  slots.size == plan.jobs.size
    and every count in 1..=slots.size { last_slot_is_valid(plan, slots[..count]) }
}

fn last_slot_is_valid(plan: Plan, slots: [Slot]) -> Bool {
  last = slots.size - 1
  (job, slot) = (plan.jobs[last], slots[last])
  if slot.period != job.period or slot.duration != job.duration { return false }
  if slot.duration > slot.period or job.fixed is some(fixed) and fixed != slot.offset {
    return false
  }

  for earlier in 0..last {
    if plan.jobs[earlier].resource == job.resource and collide(slots[earlier], slot) {
      return false
    }
  }

  plan.chains.all(
    chain => chain.steps.max() != last
      or slowest_reading(chain.steps.map(step => slots[step])) <= chain.deadline
  )
}

// The same as `has_table`, for a plan from `samples.axes` or some of its chains, which is too large
// to try every offset. Some axis is the furthest from the shared task, and has to wait for all of
// the others.
pub fn axes_have_table(plan: Plan) -> Bool {
  for resource in 0..plan.resources.size {
    busy = plan.jobs.sum(job => if job.resource == resource { job.duration } else { 0 })
    if busy > plan.jobs[0].period { return false }
  }

  var left = plan.chains
  while not left.is_empty() {
    everyone = left.sum(chain => time_waited_for(plan, chain))
    furthest = left.find_where(
      chain => chain.steps.sum(step => plan.jobs[step].duration)
          + everyone
          - time_waited_for(plan, chain)
        <= chain.deadline
    ) else return false
    _ = left.remove(furthest)
  }

  true
}

// The duration of the axis's message if it has one, and otherwise of its task.
pub fn time_waited_for(plan: Plan, chain: Chain) -> Int {
  plan.jobs[if chain.steps[1] == 0 { chain.steps[0] } else { chain.steps[1] }].duration
}

// The length of each gap that a job with this period could have among a resource's fixed jobs.
pub fn gaps(plan: Plan, resource: Size, period: Int) -> List<Int> {
  var runs = List<(Int, Int)>()
  for job in plan.jobs {
    if job.resource != resource { continue }

    first = (job.fixed else continue) % period
    var start = first
    loop {
      runs.push((start, start + job.duration))
      start = (start + job.period) % period
      if start == first { break }
    }
  }

  runs.sort()
  var lengths = List<Int>(), busy_until = (runs.map(run => run.1).max() else period) - period
  if runs.is_empty() { return [period] }
  for (start, end) in runs {
    if start > busy_until { lengths.push(start - busy_until) }
    busy_until = max(busy_until, end)
  }

  lengths
}

// The same as `has_table`, if the fixed jobs keep every rule, and the others are in no chain and
// differ only in name.
pub fn additions_fit(plan: Plan) -> Bool {
  added = plan.jobs.filter(job => job.fixed is none)
  job = added.first() else return true
  gaps(plan, job.resource, job.period).sum(gap => gap / job.duration) >= added.size
}

// The fewest jobs that any table moves from their homes, or none if there's no table.
pub fn fewest_moves(plan: Plan, homes: [Offset?], slots: [Slot] = []) -> Int? {
  job = plan.jobs.get(slots.size) else return 0
  var counts = List<Int>()
  for offset in 0..job.period {
    longer = slots + [Slot { offset, period: job.period, duration: job.duration }]
    if not last_slot_is_valid(plan, longer) { continue }

    later = fewest_moves(plan, homes, longer) else continue
    counts.push(later + if homes[slots.size] is some(home) and home != offset { 1 } else { 0 })
  }

  counts.min()
}

// Whether some job could go home while all of the others stay where they are.
pub fn has_needless_move(plan: Plan, homes: [Offset?], slots: [Slot]) -> Bool {
  any job, slot in slots {
    homes[job] is some(home)
      and home != slot.offset
      and is_table(plan, slots[..job] + [Slot { ..slot, offset: home }] + slots[job + 1..])
  }
}

// For plans that list the same controllers, and spell each name in one way.
pub fn is_carried_over(plan: Plan, job: Job, running: Plan, earlier: Job) -> Bool {
  job.name == earlier.name
    and job.resource == earlier.resource
    and job.period == earlier.period
    and not has_new_sender(plan, running, job.name)
}

pub fn has_new_sender(plan: Plan, running: Plan, name: Str) -> Bool {
  senders(plan, name).any(now => senders(running, name).any(before => before != now))
}

fn senders(plan: Plan, name: Str) -> List<Size> {
  var found = List<Size>()
  for chain in plan.chains {
    jobs = chain.steps.map(step => plan.jobs[step])
    for position in 1..jobs.size {
      if jobs[position].name == name and jobs[position].kind == :message {
        found.push(jobs[position - 1].resource)
      }
    }
  }

  found
}

pub fn homes(plan: Plan, running: Plan) -> List<Offset?> {
  plan.jobs.map(
    job => running.jobs.first_where(earlier => is_carried_over(plan, job, running, earlier))?.fixed
  )
}

// The start, duration and name of each row that `--runs` lists for a place with these jobs.
pub fn rows_of_runs(jobs: [(Text, Slot)], cycle: Int) -> List<(Int, Int, Text)> {
  var rows = List<(Int, Int, Text)>(), was_idle = false
  for time in 0..cycle {
    for (name, slot) in jobs {
      if starts_at(slot, time) { rows.push((time, slot.duration, name)) }
    }

    is_idle = not jobs.any(job => is_running(job.1, time))
    if is_idle and not was_idle { rows.push((time, 0, "(spare)")) }
    if is_idle { rows[rows.size - 1].1 += 1 }
    was_idle = is_idle
  }

  rows
}
