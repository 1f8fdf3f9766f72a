// Why every table takes one of the ways out.
part of push

// When a reading has passed these legs.
spec fn route_arrival(legs: [Leg], placement: Placement, reading: Int) -> Int {
  last = legs.last() else return 0
  ready = if legs.size == 1 {
    reading_time(legs, placement, reading)
  } else {
    route_arrival(legs[..legs.size - 1], placement, reading)
  }

  ready + (placement.of(last.job) - ready).floor_mod(last.period) + last.duration
}

spec fn reading_time(legs: [Leg], placement: Placement, reading: Int) -> Int {
  sensor = legs.first() else return 0
  placement.of(sensor.job) + reading * sensor.period
}

spec fn route_delay(legs: [Leg], placement: Placement, reading: Int) -> Int {
  route_arrival(legs, placement, reading) - reading_time(legs, placement, reading)
}

proof fn sensor_has_no_wait(legs: [Leg], placement: Placement, reading: Int) {
  require legs.size == 1
  claim route_arrival(legs, placement, reading)
    == reading_time(legs, placement, reading) + legs[0].duration
}

// A job that's apart from another is before or after each of the other's beats.
proof fn on_one_side(lead: Int, beats: Int, beat: Int, duration: Int, other_duration: Int) {
  require beat > 0, other_duration <= lead.floor_mod(beat) <= beat - duration
  claim lead >= beats * beat + other_duration or lead <= beats * beat - duration

  if lead.floor_div(beat) >= beats {
    prove lead.floor_div(beat) * beat >= beats * beat
  } else {
    prove lead.floor_div(beat) * beat <= beats * beat - beat
  }
}

// A step has moved from `old_offset` to `offset`, but not so far that its input catches an earlier
// run.
proof fn misses_earlier_run(ready: Int, offset: Int, old_ready: Int, old_offset: Int, period: Int) {
  require period > 0
  require ready - offset
    > old_ready + (old_offset - old_ready).floor_mod(period) - old_offset - period
  claim ready + (offset - ready).floor_mod(period) - offset
    >= old_ready + (old_offset - old_ready).floor_mod(period) - old_offset

  prove (offset - ready).floor_div(period) <= (old_offset - old_ready).floor_div(period)
}
