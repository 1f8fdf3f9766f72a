import ./model

fn slot(offset: Int, period: Int, duration: Int) -> Slot { Slot { offset, period, duration } }

test "a step that starts just as its input is ready doesn't wait" {
  expect worst_delay([slot(0, 100, 10), slot(10, 100, 20)], 100) == 30
}

test "a step that starts a microsecond too early costs a whole period" {
  expect worst_delay([slot(0, 100, 10), slot(9, 100, 20)], 100) == 129
}

test "a reading can arrive in the next cycle" {
  expect worst_delay([slot(95, 100, 10), slot(5, 100, 20)], 100) == 30
}

test "the slowest reading counts, and not the first" {
  // The readings at 0, 200 and 400 are picked up at 10, 310 and 610.
  expect worst_delay([slot(0, 200, 10), slot(10, 300, 20)], 600) == 230
}

type Small = Int where 1 <= it <= 12

test "the worst delay matches the model's" (first: (Small, Small), rest: [(Small, Small, Small)]) {
  var steps: List<Slot> = [slot(first.0 % first.1, first.1, 1)]
  for (offset, period, duration) in rest.first_items(4) {
    steps.push(slot(offset % period, period, duration))
  }

  expect worst_delay(steps, model.cycle_of(steps)) == model.slowest_reading(steps)
}
