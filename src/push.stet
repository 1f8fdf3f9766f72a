// When offsets break a rule, these functions list the ways out. Every valid table takes at least
// one of them, so a search can jump over all the offsets in between.
part proofs/push

import ./budget { Budget }
import ./delay { arrival }
import ./multiples { multiple_of_multiple, strides_to }
import ./plan { Chain, Job, Plan }
import ./timetable { meets_deadline }
import ./timing { Length, Slot, never_overlap }

// A search soon gets past fewer late readings than this.
const long_row = 100

// `job`'s offset has to be at least `past`'s plus `gap`, which is `by` more than it is now.
pub data Push { job: Size, past: Size, gap: Int, by: Int }

// Any offsets for a plan's jobs. They may be outside the jobs' periods.
pub spec data Placement { offsets: List<Int> }

pub spec fn Placement.of(self, job: Int) -> Int { @offsets.get(job) else 0 }

pub spec fn Placement.takes(self, push: Push) -> Bool { @of(push.job) >= @of(push.past) + push.gap }

// It has this job where its slot would be if that started `shift` later.
pub spec fn Placement.shifts(self, index: Int, jobs: [Job], slots: [Slot], shift: Int) -> Bool {
  job = jobs.get(index) else return false
  slot = slots.get(index) else return false
  slot.period == job.period
    and slot.duration == job.duration
    and (@of(index) - slot.offset - shift) % job.period == 0
}

pub spec fn Placement.keeps_apart(self, jobs: [Job], first: Size, second: Size) -> Bool {
  opaque
  if first >= jobs.size or second >= jobs.size { return false }

  beat = jobs[first].period.gcd(jobs[second].period)
  jobs[first].duration <= (@of(second) - @of(first)).floor_mod(beat) <= beat - jobs[second].duration
}

// Returns how much later a job has to start to clear another one, or 0 if they're apart. `lead` is
// its offset minus the other's, and `beat` is the greatest common divisor of their periods.
pub fn to_clear(lead: Int, duration: Length, other_duration: Length, beat: Length) -> Int {
  reach = (lead + duration - 1).floor_mod(beat)
  max(duration + other_duration - 1 - reach, 0)
}

// The ways out of an overlap: `job` starts after the other's run, or the other after its run.
pub fn past_each_other(jobs: [Job], job: Size, other: Size, lead: Int) -> List<Push> {
  claim every placement: Placement {
    if placement.keeps_apart(jobs, other, job) {
      any push in result { placement.takes(push) }
    }
  }

  (duration, other_duration) = (jobs[job].duration, jobs[other].duration)
  beat = jobs[other].period.gcd(jobs[job].period)
  by = to_clear(lead, duration, other_duration, beat)
  if by == 0 { panic("the jobs don't overlap") }

  back = duration + other_duration - by
  forward = Push { job, past: other, gap: lead + by, by }
  backward = Push { job: other, past: job, gap: back - lead, by: back }

  [forward, backward]
}

type Leg { job: Size, period: Length, duration: Int, others_cycle: ProofOnly<Length> }

// A chain in a form that has the same worst delay, and often far fewer readings to follow.
pub type Route { legs: List<Leg>, readings: Int, deadline: Length }

// A step's runs only line up with the other steps by the part of its period that it shares with
// them. Some reading always has to wait out the whole of the rest, so that counts as duration.
pub fn Route.new(plan: Plan, chain: Chain) -> Route {
  claim result.stands_for(plan.jobs, chain)

  var legs = List<Leg>(), cycle: Length = 1
  for position, step in chain.steps {
    job = plan.jobs[step]
    others = chain.steps[..position] + chain.steps[position + 1..]
    others_cycle = plan.cycle_of(others)
    period = job.period.gcd(others_cycle)
    wait = if position == 0 { 0 } else { job.period - period }
    legs.push(Leg {
      job: step,
      period,
      duration: job.duration + wait,
      others_cycle: proof_only(others_cycle),
    })

    cycle = timing.cycle_with(cycle, period)
  }

  Route { legs, readings: cycle / legs[0].period, deadline: chain.deadline }
}

pub spec fn Route.stands_for(self, jobs: [Job], chain: Chain) -> Bool {
  opaque
  @deadline == chain.deadline
    and @legs.size == chain.steps.size
    and @legs.size > 0
    and every position, leg in @legs { is_leg_of(leg, jobs, chain.steps, position) }
}

// Every reading arrives by the deadline.
pub spec fn Placement.meets(self, route: Route) -> Bool {
  opaque
  every reading in 0..route.readings { route_delay(route.legs, self, reading) <= route.deadline }
}

// Returns the ways out for the first late reading, or an empty list if none is late. A step that
// has no offset yet is taken to cause no wait, and nothing is late until the sensor has one.
//
// A slow step may miss thousands of readings in a row, and would be pushed past them one at a time.
// With `skips_ahead`, the ways out are for the last of a long row.
pub fn Route.pushes(
  self,
  offset_of: fn(Size) -> Int?,
  edit budget: Budget,
  skips_ahead: Bool = false,
) -> List<Push> {
  claim result.is_empty() or every placement: Placement {
    if placement.meets(self) {
      any push in result { placement.takes(push) }
    }
  }

  sensor = @legs[0]
  first_start = offset_of(sensor.job) else return []
  readings = min(@readings, @readings_so_far(offset_of, edit budget))
  var reading = 0
  while reading < readings {
    budget.spend(@legs.size)
    start = first_start + reading * sensor.period
    latest = @latest_start(start + @deadline, offset_of)
    if latest < start {
      pushes = @ways_out(reading, first_start, offset_of)
      also_late = (pushes[pushes.size - 1].by - 1) / sensor.period
      if not skips_ahead or also_late < long_row { return pushes }

      return @ways_out(min(reading + also_late, readings - 1), first_start, offset_of)
    }

    // The readings until then arrive by this one's deadline, and so by their own.
    reading += (latest - start) / sensor.period + 1
  }

  []
}

// How many readings there are before the steps that have offsets all repeat.
fn Route.readings_so_far(self, offset_of: fn(Size) -> Int?, edit budget: Budget) -> Int {
  if @readings == 1 { return 1 }

  budget.spend(@legs.size)
  var cycle = @legs[0].period
  for leg in @legs {
    if cycle % leg.period == 0 or offset_of(leg.job) is none { continue }
    cycle = timing.cycle_with(cycle, leg.period)
  }

  cycle / @legs[0].period
}

// The latest time at which a reading could be taken, and still arrive when it's due.
fn Route.latest_start(self, due: Int, offset_of: fn(Size) -> Int?) -> Int {
  var time = due
  for leg in reverse @legs[1..] {
    time -= leg.duration
    if offset_of(leg.job) is some(offset) { time -= (time - offset).floor_mod(leg.period) }
  }

  time - @legs[0].duration
}

// Either some step catches the reading a run sooner, or last, the sensor reads later.
fn Route.ways_out(self, reading: Int, first_start: Int, offset_of: fn(Size) -> Int?) -> List<Push> {
  claim every placement: Placement {
    if route_delay(@legs, placement, reading) <= @deadline {
      any push in result { placement.takes(push) }
    }
  }

  sensor = @legs[0]
  start = first_start + reading * sensor.period
  var pushes = List<Push>(), time = start + sensor.duration
  var past = sensor.job, past_offset = first_start

  for position in 1..@legs.size {
    // With no way out taken, the reading is as far behind `past` as it is now, or further.
    invariant every placement: Placement {
      (any push in pushes { placement.takes(push) })
        or route_arrival(@legs[..position], placement, reading) - placement.of(past)
          >= time - past_offset
    }

    leg = @legs[position]
    if offset_of(leg.job) is some(offset) {
      wait = (offset - time).floor_mod(leg.period)
      by = leg.period - wait
      push = Push { job: leg.job, past, gap: offset - past_offset + by, by }
      pushes.push(push)
      past = leg.job
      past_offset = offset
      time += wait
    }

    time += leg.duration
  }

  excess = time - start - @deadline
  pushes.push(Push { job: sensor.job, past, gap: first_start - past_offset + excess, by: excess })
  pushes
}
