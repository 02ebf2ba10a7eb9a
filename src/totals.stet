// Adds floats exactly, in far less time and space than math.ExactSum, while they fit in two floats.

// The exact total is high + low.
pub type Total { high: F64 = 0.0, low: F64 = 0.0 }

pub inline fn Total.of(first: F64) -> Total { Total { high: first } }

// Returns false and changes nothing if two floats can't hold the new total, as when the numbers are
// more than about 50 bits apart in size, or overflow.
pub inline fn Total.try_add(edit self, number: F64) -> Bool {
  (high, carried) = two_sum(@high, number)
  (low, lost) = two_sum(@low, carried)
  if lost != 0.0 { return false }
  self = Total { high, low }
  true
}

// The total, rounded once.
pub inline fn Total.value(self) -> F64 { @high + @low }

// Two floats that add up to the total exactly.
pub fn Total.parts(self) -> List<F64> { [@high, @low] }

// The rounded sum and its exact error, which isn't finite after an overflow (Knuth's TwoSum).
inline fn two_sum(a: F64, b: F64) -> (F64, F64) {
  sum = a + b
  from_b = sum - a
  (sum, (a - (sum - from_b)) + (b - from_b))
}
