import ./model

test "two slots are apart exactly when no microsecond has both running" {
  for period_a in 1..=8 {
    for period_b in 1..=8 {
      for a in every_slot(period_a) {
        for b in every_slot(period_b) { expect are_apart(a, b) == not model.collide(a, b) }
      }
    }
  }
}

fn every_slot(period: Length) -> List<Slot> {
  var slots = List<Slot>()
  for offset in 0..period {
    for duration in 1..=period { slots.push(Slot { offset, period, duration }) }
  }

  slots
}

test "a run that crosses the end of the cycle blocks the start of the next" {
  crossing = Slot { offset: 900, period: 1000, duration: 200 }
  expect not are_apart(crossing, Slot { offset: 99, period: 1000, duration: 10 })
  expect are_apart(crossing, Slot { offset: 100, period: 1000, duration: 800 })
}

expect common_cycle(4, 6) == 12
expect common_cycle(max_time, 10) == max_time
expect common_cycle(max_time, 3) is none
expect common_cycle(max_time, max_time - 1) is none

expect growing_cycles([]).is_empty()
expect growing_cycles([2, 2, 4, 6, 12, 5]) == [2, 4, 12, 60]
