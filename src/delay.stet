// How long a sensor's reading takes to pass along a chain. Each step takes in its input as it
// starts, and hands on its output as it ends.
import ./timing { Length, Slot, start_of }

// The first start of `slot` at or after `time`.
pub spec fn next_start(slot: Slot, time: Int) -> Int {
  claim time <= result < time + slot.period
  claim (result - slot.offset).floor_mod(slot.period) == 0

  time + (slot.offset - time).floor_mod(slot.period)
}

// When the last step ends, if the first one's input is ready at `time`.
pub spec fn arrival(steps: [Slot], time: Int) -> Int {
  last = steps.last() else return time
  next_start(last, arrival(steps[..steps.size - 1], time)) + last.duration
}

// The delay of the reading that the sensor takes in this run.
pub spec fn delay_of(steps: [Slot], run: Int) -> Int {
  sensor = steps.first() else return 0
  arrival(steps, start_of(sensor, run)) - start_of(sensor, run)
}

// Follows every reading in one cycle. The later cycles only repeat those.
pub fn worst_delay(steps: [Slot], cycle: Length) -> Int {
  require steps.size > 0, steps.all(step => cycle % step.period == 0)
  claim every run: Int { delay_of(steps, run) <= result }
  claim any run: Int { delay_of(steps, run) == result }

  sensor = steps[0]
  var worst = follow(steps, sensor.offset)
  spec var slowest = 0
  for run in 1..cycle / sensor.period {
    invariant every earlier in 0..run { delay_of(steps, earlier) <= worst }
    invariant 0 <= slowest < run and delay_of(steps, slowest) == worst

    delay = follow(steps, sensor.offset + run * sensor.period)
    if delay > worst {
      worst = delay
      spec slowest = run
    }
  }

  prove every run: Int { delay_of(steps, run) <= worst } by { delay_repeats(steps, cycle, run) }
  worst
}

fn follow(steps: [Slot], start: Int) -> Int {
  claim result == arrival(steps, start) - start

  var time = start
  for step in steps {
    time += (step.offset - time).floor_mod(step.period) + step.duration
  }

  time - start
}

pub proof fn delay_repeats(steps: [Slot], cycle: Int, run: Int) {
  require cycle > 0, steps.size > 0, every step in steps { cycle % step.period == 0 }
  claim cycle / steps[0].period > 0
  claim delay_of(steps, run) == delay_of(steps, run.floor_mod(cycle / steps[0].period))

  spec runs = cycle / steps[0].period
  spec cycles = run.floor_div(runs)
  spec start = start_of(steps[0], run.floor_mod(runs))
  arrival_repeats(steps, cycle, start, cycles)
}

pub proof fn arrival_repeats(steps: [Slot], cycle: Int, time: Int, cycles: Int) {
  require every step in steps { cycle % step.period == 0 }
  claim arrival(steps, time + cycles * cycle) == arrival(steps, time) + cycles * cycle

  if steps.last() is some(last) {
    arrival_repeats(steps[..steps.size - 1], cycle, time, cycles)
    spec ready = arrival(steps[..steps.size - 1], time)
    spec runs = cycles * (cycle / last.period)
    same_remainder(last.offset - ready, -runs, last.period)
  }
}

proof fn same_remainder(time: Int, count: Int, period: Int) {
  require period > 0
  claim (time + count * period).floor_mod(period) == time.floor_mod(period)
}
