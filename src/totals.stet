// Adds floats exactly, in far less time and space than math.ExactSum, while they fit in two floats.

import math

// The exact total is high + low.
pub type Total { high: F64 = 0.0, low: F64 = 0.0 }

pub inline fn Total.of(first: F64) -> Total { Total { high: first } }

// Returns false and changes nothing if two floats can't hold the new total, as when the numbers are
// more than about 50 bits apart in size, or overflow.
pub inline fn Total.try_add(edit self, number: F64) -> Bool {
  claim result == (old self).can_add(number)
  claim identical(self, if result { (old self).plus(number) } else { old self })

  (high, carried) = two_sum(@high, number)
  (low, lost) = two_sum(@low, carried)
  if lost != 0.0 { return false }
  self = Total { high, low }
  true
}

// The total, rounded once.
pub inline fn Total.value(self) -> F64 { @high + @low }

// The total with the numbers that it couldn't hold, rounded once.
pub fn Total.value_with(self, left_over: [F64]) -> F64 {
  if left_over.is_empty() { @value() } else { math.exact_sum(left_over + [@high, @low]) }
}

spec fn Total.can_add(self, number: F64) -> Bool {
  two_sum(@low, two_sum(@high, number).1).1 == 0.0
}

spec fn Total.plus(self, number: F64) -> Total {
  (high, carried) = two_sum(@high, number)
  Total { high, low: two_sum(@low, carried).0 }
}

// A sum that's under way.
pub spec data Running { total: Total, left_over: List<F64> }

pub spec fn Running.plus(self, number: F64) -> Running {
  if @total.can_add(number) {
    Running { total: @total.plus(number), left_over: @left_over }
  } else {
    Running { total: @total, left_over: @left_over + [number] }
  }
}

pub spec fn running(numbers: [F64]) -> Running {
  claim result.left_over.size <= numbers.size

  last = numbers.last() else return Running { total: Total {}, left_over: [] }
  if numbers.size == 1 { return Running { total: Total.of(last), left_over: [] } }
  running(numbers[..numbers.size - 1]).plus(last)
}

pub proof fn running_grows(numbers: [F64], next: F64) {
  claim if numbers.size > 0 {
    identical(running(numbers + [next]), running(numbers).plus(next))
  }
}

// What every claim means by the sum of some floats. The proofs show which numbers go into each sum.
// That this is their exact sum, rounded once, is only tested.
pub spec fn sum_of(numbers: [F64]) -> F64 {
  so_far = running(numbers)
  if so_far.left_over.size > 1 << 48 {
    F64.nan()
  } else {
    so_far.total.value_with(so_far.left_over)
  }
}

// A weight that's given once isn't changed at all.
pub proof fn one_number_is_its_own_sum(number: F64) {
  claim if number.is_finite() { sum_of([number]) == number }
}

// The rounded sum and its exact error, which isn't finite after an overflow (Knuth's TwoSum).
inline fn two_sum(a: F64, b: F64) -> (F64, F64) {
  sum = a + b
  from_b = sum - a
  (sum, (a - (sum - from_b)) + (b - from_b))
}
