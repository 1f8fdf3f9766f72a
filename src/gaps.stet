// Where a job can start among others whose offsets are settled.
part proofs/gaps

import ./budget { Budget }
import ./multiples { multiple_of_multiple }
import ./push { to_clear }
import ./timing { Length, Slot }

// Looking a wait up and noting it takes about as long as this many comparisons.
const steps_per_wait = 40

// A fence is another job's slot as this job meets it, which is once in each common divisor of their
// periods.
pub type Gaps {
  pub readonly duration: Length,
  pub readonly fences: List<Slot>,  // The fastest is first.
  cycles: List<Length>,             // The times after which more and more of the fences repeat.

  // A slow job meets the fast fences in the same way again and again. So this has how long it
  // waited for those that repeat after a cycle, from a time in that cycle.
  waits: Map<(Length, Int), Int> = Map(),
}
  claim every index in 1..@cycles.size { @cycles[index] % @cycles[index - 1] == 0 }
  claim every (cycle, from), wait in @waits {
    is_shut(@fences, @duration, cycle, from, from + wait)
  }

pub spec fn is_clear(fence: Slot, duration: Length, start: Int) -> Bool {
  fence.duration <= (start - fence.offset).floor_mod(fence.period) <= fence.period - duration
}

pub spec fn Gaps.has_room_at(self, start: Int) -> Bool {
  opaque
  every fence in @fences { is_clear(fence, @duration, start) }
}

pub fn Gaps.new(others: [Slot], period: Length, duration: Length) -> Gaps {
  claim result.duration == duration
  claim every fence in result.fences {
    any other in others { fence == Slot { ..other, period: other.period.gcd(period) } }
  }

  fences = others
    .map(other => Slot { ..other, period: other.period.gcd(period) })
    .sorted_by(fence => (fence.period, fence.offset % fence.period))
  Gaps { duration, fences, cycles: timing.growing_cycles(fences.map(fence => fence.period)) }
}

// The first time from `from` on at which the job can start, or none if it never can. If the budget
// runs out, it's just a time before which the job can't.
pub fn Gaps.next(edit self, from: Int, edit budget: Budget) -> Int? {
  claim @duration == old @duration and @fences == old @fences
  claim if result is some(next) {
    next >= from and every start in from..next { not @has_room_at(start) }
  }

  claim if result is none {
    every start: Int { not @has_room_at(start) }
  }

  if @cycles.is_empty() { from } else { @next_among(@cycles.size - 1, from, edit budget) }
}

// The same, among the fences that repeat after the cycle at this position.
fn Gaps.next_among(edit self, level: Size, from: Int, edit budget: Budget) -> Int? {
  require level < @cycles.size
  claim @duration == old @duration and @fences == old @fences and @cycles == old @cycles
  claim if result is some(next) { is_shut(@fences, @duration, @cycles[level], from, next) }
  claim if result is none {
    every start: Int { is_blocked(@fences, @duration, @cycles[level], start) }
  }

  budget.spend(steps_per_wait)
  cycle = @cycles[level]
  key = (cycle, from.floor_mod(cycle))
  if @waits.get(key) is some(wait) {
    proof shut_again(@fences, @duration, cycle, key.1, from, wait)
    return from + wait
  }

  if level > 0 {
    proof blocked_in_longer_cycle(@fences, @duration, @cycles[level - 1], cycle)
  }

  var time = from
  while not budget.is_spent() {
    if level > 0 { time = try @next_among(level - 1, time, edit budget) }
    cleared = @past_fences(cycle, time, edit budget)
    if cleared == time { break }
    if cleared >= from + cycle {
      proof shut_in_every_cycle(@fences, @duration, cycle, from, cleared)
      return none
    }

    time = cleared
  }

  proof shut_again(@fences, @duration, cycle, from, key.1, time - from)
  @waits[key] = time - from
  time
}

// Moves past each fence in turn that's in the way, of those that repeat after `cycle`.
fn Gaps.past_fences(self, cycle: Length, from: Int, edit budget: Budget) -> Int {
  claim is_shut(@fences, @duration, cycle, from, result)

  var time = from
  for fence in @fences {
    if cycle % fence.period != 0 { break }

    budget.spend(1)
    time += to_clear(time - fence.offset, @duration, fence.duration, fence.period)
  }

  time
}
