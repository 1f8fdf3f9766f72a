// Why every table takes one of the ways out.
part of push

// When a reading has passed these legs.
spec fn route_arrival(legs: [Leg], placement: Placement, reading: Int) -> Int {
  last = legs.last() else return 0
  ready = if legs.size == 1 {
    reading_time(legs, placement, reading)
  } else {
    route_arrival(legs[..legs.size - 1], placement, reading)
  }

  ready + (placement.of(last.job) - ready).floor_mod(last.period) + last.duration
}

spec fn reading_time(legs: [Leg], placement: Placement, reading: Int) -> Int {
  sensor = legs.first() else return 0
  placement.of(sensor.job) + reading * sensor.period
}

spec fn route_delay(legs: [Leg], placement: Placement, reading: Int) -> Int {
  route_arrival(legs, placement, reading) - reading_time(legs, placement, reading)
}

proof fn sensor_has_no_wait(legs: [Leg], placement: Placement, reading: Int) {
  require legs.size == 1
  claim route_arrival(legs, placement, reading)
    == reading_time(legs, placement, reading) + legs[0].duration
}

pub proof fn shifted_slots_stay_apart(
  placement: Placement,
  jobs: [Job],
  slots: [Slot],
  first: Size,
  first_shift: Int,
  second: Size,
  second_shift: Int,
) {
  require placement.shifts(first, jobs, slots, first_shift)
  require placement.shifts(second, jobs, slots, second_shift)
  require (first_shift - second_shift) % jobs[first].period.gcd(jobs[second].period) == 0
  require never_overlap(slots[first], slots[second])
  claim placement.keeps_apart(jobs, first, second)

  spec beat = jobs[first].period.gcd(jobs[second].period)
  timing.apart_in_every_beat(slots[first], slots[second])
  prove (placement.of(second) - placement.of(first)).floor_mod(beat)
    == (slots[second].offset - slots[first].offset).floor_mod(beat)
}

// All of the chain's other steps repeat after `cycle`.
spec fn repeats_without(cycle: Length, jobs: [Job], steps: [Size], position: Int) -> Bool {
  every other, step in steps {
    other == position or (step < jobs.size and cycle % jobs[step].period == 0)
  }
}

spec fn is_leg_of(leg: Leg, jobs: [Job], steps: [Size], position: Int) -> Bool {
  job = jobs.get(leg.job) else return false
  steps.get(position) == leg.job
    and repeats_without(leg.others_cycle, jobs, steps, position)
    and leg.period == job.period.gcd(leg.others_cycle)
    and leg.duration == job.duration + if position == 0 { 0 } else { job.period - leg.period }
}

// The same, of the chain's slots, which the placement has shifted.
spec fn are_legs_of(legs: [Leg], steps: [Slot], placement: Placement, shift: Int) -> Bool {
  legs.size == steps.size
    and (every position, leg in legs {
      leg.period == steps[position].period.gcd(leg.others_cycle)
        and leg.duration
          == steps[position].duration
            + (if position == 0 { 0 } else { steps[position].period - leg.period })
        and (placement.of(leg.job) - steps[position].offset - shift) % leg.period == 0
    })
    and every position in 0..legs.size, other in 0..legs.size {
      other == position or legs[position].others_cycle % steps[other].period == 0
    }
}

// Moving a reading by the other steps' cycle changes only its wait at this step, and can make that
// the longest. Returns the lag that does so.
spec fn longest_wait_at(leg: Leg, step: Slot, end: Int, lag: Int) -> Int {
  opaque

  claim (result - lag) % leg.others_cycle == 0
  claim if (step.offset + step.duration - end - lag) % step.period.gcd(leg.others_cycle) == 0 {
    (end + result - step.duration - step.offset) % step.period == 0
  }

  prove step.period.gcd(leg.others_cycle) == Int(leg.others_cycle).gcd(step.period)

  lag
    + strides_to(step.offset + step.duration - end - lag, leg.others_cycle, step.period)
      * leg.others_cycle
}

// How long after the route's reading comes a real one that's just as slow, for `count` steps.
spec fn lag_of(
  legs: [Leg],
  steps: [Slot],
  placement: Placement,
  shift: Int,
  reading: Int,
  count: Int,
) -> Int {
  if count <= 0 or count > legs.size or count > steps.size { return -shift }

  longest_wait_at(
    legs[count - 1],
    steps[count - 1],
    route_arrival(legs[..count], placement, reading),
    lag_of(legs, steps, placement, shift, reading, count - 1),
  )
}

// The lag doesn't disturb the steps that are still to come.
proof fn lag_suits_later_legs(
  legs: [Leg],
  steps: [Slot],
  placement: Placement,
  shift: Int,
  reading: Int,
  count: Int,
  later: Int,
) {
  require are_legs_of(legs, steps, placement, shift), 0 <= count <= later < legs.size
  claim (lag_of(legs, steps, placement, shift, reading, count) + shift) % legs[later].period == 0

  if count > 0 {
    lag_suits_later_legs(legs, steps, placement, shift, reading, count - 1, later)
    spec added = lag_of(legs, steps, placement, shift, reading, count)
      - lag_of(legs, steps, placement, shift, reading, count - 1)
    multiple_of_multiple(added, steps[later].period, legs[later].period)
  }
}

proof fn lag_meets_a_run(
  legs: [Leg],
  steps: [Slot],
  placement: Placement,
  shift: Int,
  reading: Int,
  position: Int,
) {
  require are_legs_of(legs, steps, placement, shift), 0 <= position < legs.size
  claim (
    route_arrival(legs[..position + 1], placement, reading)
      + lag_of(legs, steps, placement, shift, reading, position + 1) - steps[position].duration
      - steps[position].offset
  ) % steps[position].period == 0

  spec leg = legs[position]
  spec step = steps[position]
  spec end = route_arrival(legs[..position + 1], placement, reading)
  spec lag = lag_of(legs, steps, placement, shift, reading, position)
  lag_suits_later_legs(legs, steps, placement, shift, reading, position, position)
  prove (step.offset + step.duration - end - lag) % leg.period == 0
}

proof fn a_real_reading_is_as_slow(
  legs: [Leg],
  steps: [Slot],
  placement: Placement,
  shift: Int,
  reading: Int,
  count: Int,
) {
  require are_legs_of(legs, steps, placement, shift), 1 <= count <= legs.size

  spec lag = lag_of(legs, steps, placement, shift, reading, count)
  spec start = reading_time(legs, placement, reading)
  claim (start + lag - steps[0].offset) % steps[0].period == 0
  claim arrival(steps[..count], start + lag)
    == route_arrival(legs[..count], placement, reading) + lag

  spec last = count - 1
  lag_meets_a_run(legs, steps, placement, shift, reading, last)
  if count == 1 {
    sensor_has_no_wait(legs[..1], placement, reading)
  } else {
    spec earlier_lag = lag_of(legs, steps, placement, shift, reading, last)
    spec cycle = Int(legs[last].others_cycle)
    spec cycles = (lag - earlier_lag) / cycle
    a_real_reading_is_as_slow(legs, steps, placement, shift, reading, last)
    delay.arrival_repeats(steps[..last], cycle, start + earlier_lag, cycles)

    spec ready = route_arrival(legs[..last], placement, reading) + lag
    spec run_start = route_arrival(legs[..count], placement, reading) + lag - steps[last].duration
    only_start_in_period(steps[last], ready, run_start)
  }
}

proof fn only_start_in_period(slot: Slot, time: Int, start: Int) {
  require time <= start < time + slot.period, (start - slot.offset) % slot.period == 0
  claim delay.next_start(slot, time) == start
}

proof fn reading_is_in_time(
  legs: [Leg],
  steps: [Slot],
  placement: Placement,
  shift: Int,
  reading: Int,
  deadline: Int,
) {
  require are_legs_of(legs, steps, placement, shift), legs.size > 0
  require every run: Int { delay.delay_of(steps, run) <= deadline }
  claim route_delay(legs, placement, reading) <= deadline

  spec start = reading_time(legs, placement, reading)
    + lag_of(legs, steps, placement, shift, reading, legs.size)
  spec run = (start - steps[0].offset) / steps[0].period
  spec runs = Int(legs[0].others_cycle)
  a_real_reading_is_as_slow(legs, steps, placement, shift, reading, legs.size)

  delay.delay_repeats(steps, runs * steps[0].period, run)
}

// A route is never late if its chain isn't.
pub proof fn shifted_slots_meet_route(
  placement: Placement,
  jobs: [Job],
  slots: [Slot],
  shift: Int,
  chain: Chain,
  route: Route,
) {
  require every step in chain.steps { placement.shifts(step, jobs, slots, shift) }
  require route.stands_for(jobs, chain), meets_deadline(chain, slots)
  claim placement.meets(route)

  spec steps = chain.steps.map(step => slots[step])

  prove every reading in 0..route.readings {
    route_delay(route.legs, placement, reading) <= route.deadline
  } by {
    reading_is_in_time(route.legs, steps, placement, shift, reading, route.deadline)
  }
}
