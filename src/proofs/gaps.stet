// Why a wait that was worked out in one cycle of the fences holds in every other.
part of gaps

// A run that starts then meets one of the fences that repeat after `cycle`.
spec fn is_blocked(fences: [Slot], duration: Length, cycle: Length, start: Int) -> Bool {
  opaque
  any fence in fences {
    cycle % fence.period == 0 and not is_clear(fence, duration, start)
  }
}

spec fn is_shut(fences: [Slot], duration: Length, cycle: Length, from: Int, until: Int) -> Bool {
  from <= until and every start in from..until { is_blocked(fences, duration, cycle, start) }
}

// What holds of the starts in one cycle holds in every other.
proof fn shut_in_every_cycle(
  fences: [Slot],
  duration: Length,
  cycle: Length,
  from: Int,
  until: Int,
) {
  require is_shut(fences, duration, cycle, from, until)
  claim every start: Int {
    if (start - from).floor_mod(cycle) < until - from { is_blocked(fences, duration, cycle, start) }
  }

  prove every start: Int {
    if (start - from).floor_mod(cycle) < until - from { is_blocked(fences, duration, cycle, start) }
  } by {
    blocked_again(fences, duration, cycle, from + (start - from).floor_mod(cycle), start)
  }
}

proof fn blocked_again(fences: [Slot], duration: Length, cycle: Length, start: Int, other: Int) {
  require (other - start) % cycle == 0
  claim is_blocked(fences, duration, cycle, start) == is_blocked(fences, duration, cycle, other)

  prove every fence in fences {
    if cycle % fence.period == 0 {
      is_clear(fence, duration, start) == is_clear(fence, duration, other)
    }
  } by {
    if cycle % fence.period == 0 { multiple_of_multiple(other - start, cycle, fence.period) }
  }
}

proof fn blocked_in_longer_cycle(fences: [Slot], duration: Length, cycle: Length, longer: Length) {
  require longer % cycle == 0
  claim every start: Int {
    if is_blocked(fences, duration, cycle, start) { is_blocked(fences, duration, longer, start) }
  }
}

proof fn shut_again(
  fences: [Slot],
  duration: Length,
  cycle: Length,
  from: Int,
  other: Int,
  wait: Int,
) {
  require is_shut(fences, duration, cycle, from, from + wait), (other - from) % cycle == 0
  claim is_shut(fences, duration, cycle, other, other + wait)

  prove every start in other..other + wait { is_blocked(fences, duration, cycle, start) } by {
    blocked_again(fences, duration, cycle, start - other + from, start)
  }
}
