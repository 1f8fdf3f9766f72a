// Random plans for the tests.
import random
import ./budget { Budget }
import ./delay
import ./parse { parse }
import ./plan { Chain, Job, Kind, Plan, network }
import ./search
import ./timing { Offset, Slot }

// Each pair is a period and a duration.
pub fn messages(times: [(Int, Int)]) -> Plan {
  var text = ""
  for index, (period, duration) in times {
    text += "message m{index} every {period}us takes {duration}us\n"
  }

  parse(text)
}

// A plan that's small enough to try every table. About half of them have one.
pub fn tiny_plan(edit rng: random.Rng) -> Plan {
  periods = [[4, 8, 8, 8], [6, 6, 12, 12], [4, 6, 8, 12], [3, 5, 9, 10], [7, 7, 7, 7]][rng.below(5)]
  var plan = Plan { resources: ["network", "a", "b"] }
  for index in 0..rng.between(1, 5) {
    period = periods[rng.below(4)]
    resource = rng.below(3)
    plan.jobs.push(Job {
      name: "job{index}",
      kind: if resource == 0 { :message } else { :task },
      resource,
      period,
      duration: if rng.below(60) == 0 { period + rng.below(2) } else { [1, 1, 2, 3][rng.below(4)] },
      fixed: if rng.below(6) == 0 { rng.below(period) } else { none },
    })
  }

  for index in 0..rng.below(4) {
    steps = List.filled_by(rng.between(1, 4), _ => Size(rng.below(plan.jobs.size)))
    deadline = steps.sum(step => plan.jobs[step].duration) + rng.below(6 * steps.size)
    plan.chains.push(Chain { name: "chain{index}", deadline, steps })
  }

  plan
}

// A tiny plan that a file could hold: its chains have a message wherever they change controller,
// and no message has two senders.
pub fn tiny_machine(edit rng: random.Rng) -> Plan {
  var plan = Plan { ..tiny_plan(edit rng), chains: [] }
  tasks = plan.all_jobs().filter(job => plan.jobs[job].kind == :task)
  if tasks.is_empty() { return plan }

  var senders = Map<Size, Size>()
  for index in 0..rng.below(4) {
    var steps: List<Size> = [tasks[rng.below(tasks.size)]]
    for _ in 0..rng.below(3) {
      next = tasks[rng.below(tasks.size)]
      sender = plan.jobs[steps[steps.size - 1]].resource
      if plan.jobs[next].resource != sender {
        messages = plan.jobs_on(network).filter(each => (senders.get(each) else sender) == sender)
        if messages.is_empty() { continue }

        message = messages[rng.below(messages.size)]
        senders[message] = sender
        steps.push(message)
      }

      steps.push(next)
    }

    deadline = steps.sum(step => plan.jobs[step].duration) + rng.below(4 * steps.size)
    plan.chains.push(Chain { name: "chain{index}", deadline, steps })
  }

  plan
}

// A busy machine that's known to have a table, because it's made from one. Its deadlines are a
// tenth longer than that table's delays.
pub fn planted_plan(edit rng: random.Rng, controllers: Int, chains: Int) -> Plan {
  periods = [1000, 2000, 5000, 10_000, 20_000]
  var plan = Plan {}, slots = List<Slot>()
  for index in 0..controllers { plan.resources.push("controller{index}") }

  for index in 0..chains {
    var period = periods[rng.below(5)], time = rng.below(period), steps = List<Size>()
    for position in 0..5 {
      resource = if position % 2 == 1 { network } else { rng.between(1, controllers) }
      if rng.below(8) == 0 { period = periods[rng.below(5)] }
      duration = if resource == network { rng.between(10, 50) } else { rng.between(40, 200) }
      job = Job {
        name: "job{plan.jobs.size}",
        kind: if resource == network { :message } else { :task },
        resource,
        period,
        duration,
      }

      slot = free_slot(plan, slots, job, time) else break
      time = slot.offset + duration
      steps.push(plan.jobs.size)
      plan.jobs.push(job)
      slots.push(slot)
    }

    if steps.size < 5 { continue }
    worst = delay.worst_delay(steps.map(step => slots[step]), plan.cycle())
    plan.chains.push(Chain { name: "chain{index}", deadline: worst + worst / 10, steps })
  }

  plan
}

fn free_slot(plan: Plan, slots: [Slot], job: Job, from: Int) -> Slot? {
  taken = plan.jobs_on(job.resource).map(other => slots[other])
  for time in from..from + job.period by 5 {
    slot = job.slot(time % job.period)
    if taken.all(other => timing.are_apart(other, slot)) { return slot }
  }

  none
}

// Chains that all begin with the first job, or all end with it. Each has a task on the same
// controller, or each has a message and a task on a controller of its own. Their deadlines can be
// met in some order, which is often the only one, and which leaves half of the period free.
pub fn axes(edit rng: random.Rng, count: Int, period: Int) -> Plan {
  (has_messages, is_reversed) = (rng.below(2) == 0, rng.below(2) == 0)
  longest = max(period / (2 * count + 2), 1)
  slack = [0, 0, 0, longest, 2 * period][rng.below(5)]
  hub = Job { name: "hub", kind: :task, resource: 1, period, duration: rng.between(1, longest) }
  var plan = Plan { resources: ["network", "main"], jobs: [hub] }, waited = 0
  for index in 0..count {
    duration = rng.between(1, longest)
    var steps: List<Size> = [0, plan.jobs.size]
    if has_messages {
      plan.jobs.push(Job {
        name: "set{index}",
        kind: :message,
        resource: network,
        period,
        duration,
      })

      steps.push(plan.jobs.size)
      plan.jobs.push(Job {
        ..hub,
        name: "axis{index}",
        resource: plan.resources.size,
        duration: rng.between(1, period / 4),
      })

      plan.resources.push("drive{index}")
    } else {
      plan.jobs.push(Job { ..hub, name: "axis{index}", duration })
    }

    if is_reversed { steps.reverse() }
    delay = waited + steps.sum(step => plan.jobs[step].duration)
    deadline = delay + rng.between(0, slack) * rng.below(2)
    plan.chains.push(Chain { name: "follow{index}", deadline, steps })
    waited += duration
  }

  rng.shuffle(edit plan.chains)
  plan
}

// Adds light work that leaves the axes as they are: some of it fixed, some on their controllers and
// the network, a chain with no slack, and a slow one from their shared task.
pub fn with_easy_work(edit rng: random.Rng, axes: Plan) -> Plan {
  var plan = axes
  (period, first, aside) = (axes.jobs[0].period, axes.jobs.size, axes.resources.size)
  plan.resources.push("aside")
  for index, resource in [1, network, aside, network, aside, 1, network, aside - 1] {
    plan.jobs.push(Job {
      name: "easy{index}",
      kind: if resource == network { :message } else { :task },
      resource,
      period: if index < 3 { period } else { period * rng.between(1, 2) },
      duration: rng.between(1, period / 100),
      fixed: if index < 5 { none } else { index * period / 100 },
    })
  }

  steps: List<Size> = [first, first + 1, first + 2]
  deadline = steps.sum(step => plan.jobs[step].duration)
  plan.chains.push(Chain { name: "prompt", deadline, steps })
  plan.chains.push(Chain { name: "slow", deadline: 5 * period, steps: [0, first + 3, first + 4] })
  plan
}

pub data BusyMachine {
  plan: Plan,             // 100 jobs, of which 60 are in five-step chains.
  with_next_chain: Plan,  // The same, and then one more chain of that kind.
}

// With the next chain, each resource is about 55% busy.
pub fn busy_machine(
  edit rng: random.Rng,
  periods: [Int] = [1000, 2000, 4000, 8000],
) -> BusyMachine {
  var plan = Plan { resources: ["network", "a", "b", "c", "d"] }
  while plan.jobs.size < 105 {
    (first, period) = (plan.jobs.size, periods[rng.below(periods.size)])
    is_chain = first >= 40
    for position in 0..if is_chain { 5 } else { 1 } {
      resource = if position % 2 == 1 { network } else { rng.between(1, 4) }
      kind: Kind = if resource == network { :message } else { :task }
      plan.jobs.push(Job {
        name: "job{plan.jobs.size}",
        kind,
        resource,
        period,
        duration: rng.between(100, 300),
      })
    }

    steps = plan.all_jobs()[first..]
    if is_chain {
      plan.chains.push(Chain { name: "chain{first}", deadline: 1, steps })
    }
  }

  cycle = plan.cycle()
  busy = List.filled_by(plan.resources.size, resource => plan.busy_time(resource, cycle))
  for edit job in plan.jobs {
    job.duration = job.duration * cycle * 55 / 100 / busy[job.resource]
  }

  for edit chain in plan.chains {
    chain.deadline = chain.steps.sum(step => plan.jobs[step].duration) * 3 / 2
  }

  BusyMachine { plan: plan.only(plan.all_jobs()[..100]), with_next_chain: plan }
}

const fast_and_slow = [1000, 1000, 2000, 2000, 4000, 10_000, 20_000, 100_000, 1_000_000, 60_000_000]

// A busy machine, with periods from 1 ms to 60 s and every offset fixed.
pub fn pinned_machine(edit rng: random.Rng) -> Plan {
  loop {
    var plan = busy_machine(edit rng, fast_and_slow).plan, budget = Budget { left: 2_000_000 }
    :fits(offsets) = search.decide(plan, edit budget) else continue
    for job, offset in offsets { plan.jobs[job].fixed = offset }
    return plan
  }
}

// Adds a chain of up to five steps with this period, and with little or no slack. Now and then, a
// step is a task that the machine has already.
pub fn with_new_chain(edit rng: random.Rng, machine: Plan, period: Int) -> Plan {
  var plan = machine, steps = List<Size>()
  for position in 0..[3, 5, 5][rng.below(3)] {
    resource = if position % 2 == 1 { network } else { rng.between(1, 4) }
    kind: Kind = if resource == network { :message } else { :task }
    known = machine.jobs_on(resource).filter(job => machine.jobs[job].period == period)
    if kind == :task
        and rng.below(8) == 0
        and rng.choice(known) is some(job)
        and not steps.has(job) {
      steps.push(job)
      continue
    }

    steps.push(plan.jobs.size)
    plan.jobs.push(Job {
      name: "new{position}",
      kind,
      resource,
      period,
      duration: rng.between(50, 300),
    })
  }

  least = steps.sum(step => plan.jobs[step].duration)
  plan.chains.push(Chain { name: "new", deadline: least + least * rng.below(3) / 10, steps })
  plan
}

// Fixed messages that leave one gap of 900 us in their cycle. The first runs every millisecond.
// Each factor makes the period that much longer, and all but one of its gaps get a short message.
pub fn one_gap_left(edit rng: random.Rng, factors: [Int]) -> Plan {
  var gap = rng.below(400), period = 1000
  var text = "message fast every 1ms takes 100us at {(gap + 900) % 1000}us\n"
  for factor in factors {
    spared = rng.below(factor)
    for run in 0..factor {
      offset = gap + run * period + 425
      if run == spared { continue }
      text += "message m{offset} every {factor * period}us takes 50us at {offset}us\n"
    }

    gap += spared * period
    period *= factor
  }

  parse(text)
}

// What ran before the plan: most of its jobs at any offsets, some with another period, and maybe
// one job more. Most of its messages are in a chain, from any of its tasks.
pub fn running_before(edit rng: random.Rng, plan: Plan) -> Plan {
  var jobs = plan.jobs.filter(_ => rng.below(6) != 0)
  if rng.below(3) == 0 { jobs.push(Job { ..plan.jobs[0], name: "gone" }) }
  for edit job in jobs {
    if rng.below(10) == 0 { job.period *= 2 }
    job.fixed = Offset(rng.below(job.period))
  }

  rng.shuffle(edit jobs)
  var running = Plan { resources: plan.resources, jobs }
  tasks = running.all_jobs().filter(job => running.jobs[job].kind == :task)
  for message in running.jobs_on(network) {
    if rng.below(4) == 0 { continue }

    task = rng.choice(tasks) else break
    running.chains.push(Chain { name: "old{message}", deadline: 1, steps: [task, message, task] })
  }

  running
}
