import random
import ./model

test "the next start is the first at which the job collides with no other" {
  var rng = random.new(each(140..143)), waited = 0, never_free = 0
  for _ in 0..100 {
    others = List.filled_by(rng.below(5), _ => {
      period = [4, 6, 8, 12, 24, 48][rng.below(6)]
      Slot { offset: rng.below(period), period, duration: rng.between(1, 2) }
    })

    (period, duration) = ([8, 12, 24][rng.below(3)], rng.between(1, 3))
    is_free = List.filled_by(period, offset => not others.any(other => model.collide(other, Slot {
      offset,
      period,
      duration,
    })))

    var gaps = Gaps(others, period, duration), budget = Budget { left: 1_000_000 }
    for _ in 0..20 {
      from = rng.between(-100, 100)
      wait = List.filled_by(period, wait => is_free[(from + wait).floor_mod(period)]).find(true)
      expect gaps.next(from, edit budget) == wait.map(time => from + time)
      if wait is none { never_free += 1 } else if wait != 0 { waited += 1 }
    }
  }

  expect waited > 100 and never_free > 100
}
