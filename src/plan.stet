// What the engineer asks for. Jobs and resources are referred to by their positions in the Plan.
import ./timing { Length, Offset, Slot }

// A resource does one thing at a time. The first is the network, and the rest are controllers.
pub const network = 0

// A spare job is room that the program has set aside.
pub type Kind = task | message | spare

pub const spare_name = "(spare)"

pub data Job {
  name: Text,
  kind: Kind,
  resource: Size,
  period: Length,
  duration: Length,
  fixed: Offset? = none,  // An offset that the engineer chose.
}

pub data Chain { name: Text, deadline: Length, steps: List<Size> }

pub data Plan {
  resources: List<Text> = ["network"],
  jobs: List<Job> = [],
  chains: List<Chain> = [],
}

pub fn Job.slot(self, offset: Offset) -> Slot {
  Slot { offset, period: @period, duration: @duration }
}

// A spare slot ends where it meets a task, a message or a faster spare slot. Slower ones give way.
pub fn Job.hems_in(self, spare: Job) -> Bool {
  @resource == spare.resource and (@kind != :spare or @period < spare.period)
}

pub fn Plan.all_jobs(self) -> List<Size> { List.filled_by(@jobs.size, job => Size(job)) }

pub fn Plan.jobs_on(self, resource: Size) -> List<Size> {
  @all_jobs().filter(job => @jobs[job].resource == resource)
}

// The different periods on a resource, shortest first.
pub fn Plan.periods_on(self, resource: Size) -> List<Length> {
  Set.of(@jobs_on(resource).map(job => @jobs[job].period)).keys().sorted()
}

// How long a resource works in one cycle. Spare slots don't count.
pub fn Plan.busy_time(self, resource: Size, cycle: Length) -> Int {
  @jobs.sum(job => if job.resource == resource and job.kind != :spare {
    cycle / job.period * job.duration
  } else {
    0
  })
}

pub fn Plan.cycle(self) -> Length { @cycle_of(@all_jobs()) }

// The time after which these jobs all repeat.
pub fn Plan.cycle_of(self, jobs: [Size]) -> Length {
  claim every job in jobs { job < @jobs.size and result % @jobs[job].period == 0 }

  var cycle: Length = 1
  for job in jobs { cycle = timing.cycle_with(cycle, @jobs[job].period) }

  cycle
}

// The positions of the chains that pass through each job.
pub fn Plan.chains_by_job(self) -> List<List<Size>> {
  var found = List.filled(@jobs.size, List<Size>())
  for index, chain in @chains {
    for step in chain.steps { _ = found[step].push_unique(index) }
  }

  found
}

// The controllers that the chains have sending each job.
pub fn Plan.senders_by_job(self) -> List<List<Size>> {
  claim result.size == @jobs.size
  claim every job, senders in result {
    every controller: Size { senders.has(controller) == @is_sender(controller, job) }
  }

  var found = List.filled(@jobs.size, List<Size>())
  for index, chain in @chains {
    invariant every job, senders in found {
      every controller: Size {
        senders.has(controller) == any done in 0..index { @sends(controller, job, @chains[done]) }
      }
    }

    spec before = found
    for position in 1..chain.steps.size {
      invariant every job, senders in found {
        every controller: Size {
          senders.has(controller)
            == (before[job].has(controller)
              or any done in 1..position { @sends_at(done, controller, job, chain) })
        }
      }

      (feeder, step) = (chain.steps[position - 1], chain.steps[position])
      if @jobs[step].kind == :message { _ = found[step].push_unique(@jobs[feeder].resource) }
    }
  }

  found
}

// A message has one slot, so frames that two controllers sent in it would collide.
pub spec fn Plan.has_one_sender_each(self) -> Bool {
  every one in @chains, other in @chains, message: Size, first: Size, second: Size {
    if @sends(first, message, one) and @sends(second, message, other) { first == second }
  }
}

pub spec fn Plan.is_sender(self, controller: Size, message: Int) -> Bool {
  opaque
  0 <= message < @jobs.size and any chain in @chains { @sends(controller, message, chain) }
}

// In this chain, the step just before the message is on this controller.
pub spec fn Plan.sends(self, controller: Size, message: Size, chain: Chain) -> Bool {
  any position in 1..chain.steps.size { @sends_at(position, controller, message, chain) }
}

spec fn Plan.sends_at(self, position: Int, controller: Size, message: Size, chain: Chain) -> Bool {
  0 < position < chain.steps.size
    and chain.steps[position] == message
    and @jobs.get(message)?.kind == :message
    and @jobs.get(chain.steps[position - 1])?.resource == controller
}

// A plan of just these jobs, in this order, with the chains that need no others.
pub fn Plan.only(self, jobs: [Size]) -> Plan {
  claim result.has_all_of(self, jobs)

  var position = Map<Size, Size>()
  for index, job in jobs {
    invariant every earlier in 0..index { position.has(jobs[earlier]) }
    invariant every placed, at in position { at < jobs.size and jobs[at] == placed }

    position[job] = index
  }

  chains = @chains
    .filter(chain => chain.steps.all(step => position.has(step)))
    .map(chain => Chain { ..chain, steps: chain.steps.filter_map(step => position.get(step)) })
  Plan { resources: @resources, jobs: jobs.map(job => @jobs[job]), chains }
}

// Its jobs are those at these positions in `whole`, and it has each chain that needs no others.
pub spec fn Plan.has_all_of(self, whole: Plan, jobs: [Size]) -> Bool {
  @takes_jobs_from(whole, jobs) and every chain in whole.chains {
    if every step in chain.steps { jobs.has(step) } {
      any own in @chains { own.is_renumbered(chain, jobs) }
    }
  }
}

pub spec fn Plan.takes_jobs_from(self, whole: Plan, jobs: [Size]) -> Bool {
  @jobs.size == jobs.size and every index, job in jobs { whole.jobs.get(job) == @jobs[index] }
}

// It's `original`, in a plan of just these jobs.
pub spec fn Chain.is_renumbered(self, original: Chain, jobs: [Size]) -> Bool {
  @name == original.name
    and @deadline == original.deadline
    and @steps.size == original.steps.size
    and every index, step in @steps { jobs.get(step) == original.steps[index] }
}
