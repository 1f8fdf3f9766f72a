// The spec's rules, worked out a microsecond at a time. Nothing here calls the program's code.
import ./timing { Slot }

pub fn is_running(slot: Slot, time: Int) -> Bool {
  (time - slot.offset).floor_mod(slot.period) < slot.duration
}

pub fn cycle_of(slots: [Slot]) -> Int {
  var cycle = 1
  while slots.any(slot => cycle % slot.period != 0) { cycle += 1 }
  cycle
}

pub fn collide(a: Slot, b: Slot) -> Bool {
  for time in 0..a.period * b.period {
    if is_running(a, time) and is_running(b, time) { return true }
  }

  false
}

fn starts_at(slot: Slot, time: Int) -> Bool { (time - slot.offset) % slot.period == 0 }

pub fn slowest_reading(steps: [Slot]) -> Int {
  var slowest = 0
  for read_at in 0..cycle_of(steps) {
    if not starts_at(steps[0], read_at) { continue }

    var time = read_at
    for step in steps {
      while not starts_at(step, time) { time += 1 }
      time += step.duration
    }

    slowest = max(slowest, time - read_at)
  }

  slowest
}
