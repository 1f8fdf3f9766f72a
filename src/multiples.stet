// Facts about multiples, for the proofs. Nothing here is built.
import ./timing { Length }

spec data Combination { of_first: Int, of_second: Int, total: Int }

// Euclid's algorithm, which makes a common divisor out of whole numbers of `first` and `second`.
spec fn euclid(first: Int, second: Int) -> Combination {
  decreases second
  claim result.total == result.of_first * first + result.of_second * second
  claim if first > 0 and second >= 0 {
    result.total > 0 and first % result.total == 0 and second % result.total == 0
  }

  if second <= 0 {
    return Combination { of_first: 1, of_second: 0, total: first }
  }

  rest = euclid(second, first % second)
  Combination {
    of_first: rest.of_second,
    of_second: rest.of_first - first / second * rest.of_second,
    total: rest.total,
  }
}

// Going round a circle of length `period` in strides reaches every multiple of their greatest
// common divisor. This is how many strides it takes.
pub spec fn strides_to(target: Int, stride: Length, period: Length) -> Int {
  opaque

  claim 0 <= result < period
  claim if target % stride.gcd(period) == 0 { (result * stride - target) % period == 0 }

  found = euclid(stride, period)
  times = target / found.total
  count = times * found.of_first
  if target % stride.gcd(period) == 0 {
    proof multiple_of_multiple(target, stride.gcd(period), found.total)
    prove target == times * found.total
    prove count * stride - target == -times * found.of_second * period
    prove count.floor_mod(period) == count - count.floor_div(period) * period
    proof is_multiple(
      count.floor_mod(period) * stride - target,
      -times * found.of_second - count.floor_div(period) * stride,
      period,
    )
  }

  count.floor_mod(period)
}

proof fn is_multiple(number: Int, count: Int, divisor: Int) {
  require divisor > 0, number == count * divisor
  claim number % divisor == 0 and number / divisor == count
}

pub proof fn multiple_of_multiple(large: Int, middle: Int, small: Int) {
  require middle > 0, small > 0, large % middle == 0, middle % small == 0
  claim large % small == 0
}
