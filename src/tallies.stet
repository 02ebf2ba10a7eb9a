// Adds up a group's runs in whole numbers. Nothing is rounded, so it can't matter how the outcomes
// are ordered or split, and values that nearly agree keep their differences.

import big { Integer }
import math
import ./outcomes { Outcome }
import ./signs { Ones, Support }
import ./spreads
import ./terms { Term }

pub data Tally {
  // The group's terms' weights, in units of 2^unit_exponent, with 0 for the all-I term.
  weights: List<i128>,
  unit_exponent: Int,
  runs: Int,
  // For each term, the runs in which its sign was 1, less those in which it was -1.
  balances: List<Int>,
  // The totals of the runs' values by those weights, and of their squares.
  values: Integer,
  squares: Integer,
}

// A deviation can be as little as 2^-32 of the largest weight, and needs 30 bits of its own. This
// leaves 32 more for what's cut from the smaller weights, and an i128 still holds 2^32 of them.
const weight_bits = 94

// The outcomes have to be free of faults.
pub simd fn Tally.new(terms: [Term], members: [Size], seen: [Outcome]) -> Tally {
  varying = spreads.varying_weights(terms, members)
  unit_exponent = spreads.largest_exponent(varying) - weight_bits
  weights = varying.map(weight => in_units(weight, unit_exponent))
  supports = members.map(member => Support(terms[member].letters))

  var runs = 0, balances = List.filled(members.size, 0)
  var values = Integer.from_int(0), squares = Integer.from_int(0)
  for outcome in seen {
    ones = Ones(outcome.bits)
    var units: i128 = 0
    for at, support in supports {
      sign = support.sign_in(ones)
      balances[at] += sign * outcome.count
      units += sign * weights[at]
    }

    value = Integer.from_i128(units)
    repeated = value.mul_int(outcome.count)
    runs += outcome.count
    values = values.add(repeated)
    squares = squares.add(repeated.mul(value))
  }

  Tally { weights, unit_exponent, runs, balances, values, squares }
}

// Any fraction of a unit is dropped.
fn in_units(weight: F64, unit_exponent: Int) -> i128 {
  Integer.from_float(weight.ldexp(-unit_exponent))?.to_i128() else panic("a weight is finite")
}

// The mean sign of the term at this place in the group.
pub fn Tally.mean_sign(self, at: Size) -> F64 { F64(@balances[at]) / F64(@runs) }

// The squared spread is added to the runs' squared differences from their mean, so that a few runs
// which happen to agree don't look certain. It's infinite if a float can't hold it.
pub fn Tally.deviation(self) -> F64 {
  runs = F64(@runs)
  excess = @squares.mul_int(@runs).sub(@values.mul(@values))
  squared_differences = (excess.to_float() else panic("it's under 2^400")) / runs
  squared_spread = math.exact_sum(@weights.map(weight => F64(weight) * F64(weight)))
  ((squared_differences + squared_spread) / runs).sqrt().ldexp(@unit_exponent)
}
