// The arithmetic of work that repeats forever. All times are whole microseconds.
import ./multiples { strides_to }

// About 31 years, which leaves room to add and multiply times in 64 bits.
pub const max_time = 1_000_000_000_000_000

pub type Length = Int where 1 <= it <= max_time
pub type Offset = Int where 0 <= it < max_time

// Work that starts at `offset + n * period` for every whole number n. A run that passes the end of
// the cycle goes on at the start of the next one.
pub data Slot { offset: Offset, period: Length, duration: Length }

// Returns the time after which both periods repeat, or none if that's over `max_time`.
pub fn common_cycle(a: Length, b: Length) -> Length? {
  claim if result is some(cycle) { cycle % a == 0 and cycle % b == 0 }

  Length.of(try (a / a.gcd(b)).checked_mul(b))
}

// The same, for times that divide a plan's cycle.
pub fn cycle_with(cycle: Length, period: Length) -> Length {
  claim result % cycle == 0 and result % period == 0

  common_cycle(cycle, period) else panic("the parser has checked that the plan's cycle fits")
}

// The different times after which the first period repeats, the first two do, and so on. The
// periods divide a plan's cycle.
pub fn growing_cycles(periods: [Length]) -> List<Length> {
  claim every index in 1..result.size { result[index] % result[index - 1] == 0 }

  var cycles = List<Length>(), cycle: Length = 1
  for period in periods {
    cycle = cycle_with(cycle, period)
    if cycles.last() != cycle { cycles.push(cycle) }
  }

  cycles
}

pub spec fn start_of(slot: Slot, run: Int) -> Int { slot.offset + run * slot.period }

pub spec fn end_of(slot: Slot, run: Int) -> Int { start_of(slot, run) + slot.duration }

// Whichever run of each is picked, one has ended by the time that the other starts.
pub spec fn never_overlap(a: Slot, b: Slot) -> Bool {
  every m: Int, n: Int {
    end_of(a, m) <= start_of(b, n) or end_of(b, n) <= start_of(a, m)
  }
}

// Some run of `a` ends just as one of `b` starts.
pub spec fn runs_into(a: Slot, b: Slot) -> Bool {
  opaque
  any m: Int, n: Int { end_of(a, m) == start_of(b, n) }
}

// The distances between a start of `a` and a start of `b` all differ by multiples of the periods'
// greatest common divisor, so one remainder stands for every pair of runs.
pub fn are_apart(a: Slot, b: Slot) -> Bool {
  claim if result { never_overlap(a, b) }

  beat = a.period.gcd(b.period)
  distance = (b.offset - a.offset).floor_mod(beat)
  prove every m: Int, n: Int {
    (start_of(b, n) - start_of(a, m)).floor_mod(beat) == distance
  }

  a.duration <= distance <= beat - b.duration
}

pub fn ends_at_start(a: Slot, b: Slot) -> Bool {
  claim if result { runs_into(a, b) }

  target = a.offset + a.duration - b.offset
  spec n = strides_to(target, b.period, a.period)
  spec m = (n * b.period - target) / a.period
  prove if target % a.period.gcd(b.period) == 0 { end_of(a, m) == start_of(b, n) }

  target % a.period.gcd(b.period) == 0
}

// What `are_apart` asks for is also needed, so a search that goes by it misses no table.
pub proof fn apart_in_every_beat(a: Slot, b: Slot) {
  require never_overlap(a, b)
  claim a.duration
    <= (b.offset - a.offset).floor_mod(a.period.gcd(b.period))
    <= a.period.gcd(b.period) - b.duration

  spec beat = a.period.gcd(b.period)
  spec distance = (b.offset - a.offset).floor_mod(beat)
  some_runs_start_at(a, b, distance)
  some_runs_start_at(a, b, distance - beat)
}

// Some run of `b` starts at just this distance from a run of `a`.
proof fn some_runs_start_at(a: Slot, b: Slot, distance: Int) {
  require never_overlap(a, b), -max_time <= distance <= max_time
  require (distance - b.offset + a.offset) % a.period.gcd(b.period) == 0
  claim a.duration <= distance or distance <= -b.duration

  spec target = distance - b.offset + a.offset
  spec n = strides_to(target, b.period, a.period)
  spec m = (n * b.period - target) / a.period
  prove start_of(b, n) - start_of(a, m) == distance
}
