// Facts about work, for the proofs. Slots that never run at once do at most a microsecond of it in
// each microsecond. Nothing here is built.
import ./timing { Length, Slot }

pub spec fn is_running(slot: Slot, time: Int) -> Bool {
  (time - slot.offset).floor_mod(slot.period) < slot.duration
}

pub spec fn take_turns(slots: [Slot]) -> Bool {
  every second in 0..slots.size, first in 0..second {
    never_run_at_once(slots[first], slots[second])
  }
}

spec data Time { micros: Int }

pub spec fn never_run_at_once(a: Slot, b: Slot) -> Bool {
  opaque
  every time: Time {
    not (is_running(a, time.micros) and is_running(b, time.micros))
  }
}

// The number of the latest run to have started.
pub spec fn run_at(slot: Slot, time: Int) -> Int { (time - slot.offset).floor_div(slot.period) }

// The work that's been done between the slot's offset and `time`.
pub spec fn work_by(slot: Slot, time: Int) -> Int {
  opaque
  run_at(slot, time) * slot.duration
    + min((time - slot.offset).floor_mod(slot.period), slot.duration)
}

pub spec fn total_work_by(slots: [Slot], time: Int) -> Int {
  slots.sum(slot => work_by(slot, time))
}

pub proof fn work_in_whole_periods(slot: Slot, time: Int, length: Int) {
  require length % slot.period == 0
  claim run_at(slot, time + length) == run_at(slot, time) + length / slot.period
  claim work_by(slot, time + length) == work_by(slot, time) + length / slot.period * slot.duration
}

proof fn one_at_a_time(slots: [Slot], time: Int) {
  require take_turns(slots), every slot in slots { slot.duration <= slot.period }
  claim total_work_by(slots, time + 1) - total_work_by(slots, time)
    <= if any slot in slots { is_running(slot, time) } { 1 } else { 0 }

  if slots.last() is some(last) {
    spec rest = slots[..slots.size - 1]
    one_at_a_time(rest, time)
  }
}

pub proof fn work_takes_time(slots: [Slot], start: Int, length: Int) {
  require length >= 0, take_turns(slots), every slot in slots { slot.duration <= slot.period }
  claim total_work_by(slots, start + length) - total_work_by(slots, start) <= length

  if length > 0 {
    work_takes_time(slots, start, length - 1)
    one_at_a_time(slots, start + length - 1)
  }
}

pub proof fn apart_in_turns(a: Slot, b: Slot, beat: Length) {
  require a.period % beat == 0, b.period % beat == 0
  require a.duration <= (b.offset - a.offset).floor_mod(beat) <= beat - b.duration
  claim never_run_at_once(a, b)

  prove every time: Time {
    not (is_running(a, time.micros) and is_running(b, time.micros))
  } by {
    spec into_a = (time.micros - a.offset).floor_mod(a.period)
    spec into_b = (time.micros - b.offset).floor_mod(b.period)
    spec beats =
      run_at(a, time.micros) * (a.period / beat) - run_at(b, time.micros) * (b.period / beat)
    prove b.offset - a.offset == into_a - into_b + beats * beat
  }
}
