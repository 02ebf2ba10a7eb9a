// Adds up a group's runs in whole numbers. Nothing is rounded, so it can't matter how the outcomes
// are ordered or split, and values that nearly agree keep their differences.

part proofs/tallies

import big { Integer }
import math
import ./outcomes { Outcome }
import ./packing { Packed }
import ./repeats
import ./signs { Support }
import ./spreads
import ./terms { Term }

// A group's terms' weights, as whole numbers of 2^exponent, with 0 for the all-I term.
pub data Weights { units: List<i128>, exponent: Int }

// A deviation can be as little as 2^-32 of the largest weight, and needs 30 bits of its own. This
// leaves 32 more for what's cut from the smaller weights, and an i128 still holds 2^32 of them.
const weight_bits = 94

fn Weights.new(terms: [Term], members: [Size]) -> Weights {
  varying = spreads.varying_weights(terms, members)
  exponent = spreads.largest_exponent(varying) - weight_bits
  units = varying.map(weight => {
    Integer.from_float(weight.ldexp(-exponent))?.to_i128() else panic("a plan's weights are finite")
  })

  Weights { units, exponent }
}

pub data Tally {
  weights: Weights,
  runs: Int,
  // For each term, the runs in which its sign was 1, less those in which it was -1.
  balances: List<Int>,
  // The totals of the runs' values by those weights, and of their squares.
  values: Integer,
  squares: Integer,
}

// It's the tally of these runs of the group that has these members.
pub spec fn Tally.is_of(self, terms: [Term], members: [Size], seen: [Outcome]) -> Bool {
  Weights(terms, members) returns _
    and identical(@weights, Weights(terms, members))
    and @runs == outcomes.runs_in(seen)
    and @balances.size == members.size
    and (every at, member in members { @balances[at] == balance(terms, member, seen) })
    and @has_totals_of(terms, members, seen)
}

// The runs in which a term's sign was 1, less those in which it was -1.
pub spec fn balance(terms: [Term], index: Int, seen: [Outcome]) -> Int {
  outcomes.total(seen, bits => signs.sign(letters_of(terms, index), bits))
}

spec fn letters_of(terms: [Term], index: Int) -> [u8] {
  if terms.get(index) is some(term) { term.letters.bytes } else { [] }
}

internal simd fn Tally.new(terms: [Term], members: [Size], seen: [Outcome]) -> Tally {
  proved require seen.size > 0, outcomes.are_usable(seen, seen[0].bits.size)
  require every member in members {
    member < terms.size and terms[member].letters.size == seen[0].bits.size
  }

  claim result.is_of(terms, members, seen)

  weights = Weights(terms, members)
  supports = members.map(member => Support(terms[member].letters))

  // Looking a weight up by its sign is quicker than a branch, or than multiplying in 128 bits.
  signed = weights.units.map(weight => [weight, -weight])

  packed = Packed(seen, seen[0].bits.size)
  counts = repeats.merged_counts(seen, packed)
  spec merged = repeats.with_counts(seen, counts)

  var runs = 0, balances = List.filled(members.size, 0)
  var values = Integer.from_int(0), squares = Integer.from_int(0)
  for number, count in counts {
    invariant runs == outcomes.runs_in(merged[..number]) and balances.size == members.size
    invariant every at, member in members {
      balances[at] == balance(terms, member, merged[..number])
    }

    invariant values.value() == total_of_values(terms, members, weights.units, merged[..number])
    invariant squares.value() == total_of_squares(terms, members, weights.units, merged[..number])

    if count == 0 { continue }

    spec before = balances
    ones = packed.ones(number)
    var units: i128 = 0
    for at, support in supports {
      invariant units == units_before(terms, members, weights.units, ones.outcome, at)
      invariant balances.size == members.size and every other, member in members {
        balances[other]
          == before[other]
            + if other < at {
              count * signs.sign(letters_of(terms, member), ones.outcome)
            } else {
              0
            }
      }

      sign = support.sign_in(ones)
      balances[at] += count * sign
      units += signed[at][Int(sign < 0)]
    }

    value = Integer.from_i128(units)
    runs += count

    // In a long list most counts are 1, and what that saves here pays for finding the repeats.
    if count == 1 {
      values = values.add(value)
      squares = squares.add(value.mul(value))
    } else {
      repeated = value.mul_int(count)
      values = values.add(repeated)
      squares = squares.add(repeated.mul(value))
    }
  }

  proof same_runs_same_totals(terms, members, weights.units, merged, seen)
  Tally { weights, runs, balances, values, squares }
}

// The mean sign of the term at this place in the group.
pub fn Tally.mean_sign(self, at: Size) -> F64 { F64(@balances[at]) / F64(@runs) }

// The squared spread is added to the runs' squared differences from their mean, so that a few runs
// which happen to agree don't look certain. It's infinite if a float can't hold it.
pub fn Tally.deviation(self) -> F64 {
  runs = F64(@runs)
  excess = @squares.mul_int(@runs).sub(@values.mul(@values))
  squared_differences = (excess.to_float() else panic("it's under 2^400")) / runs
  squared_spread = math.exact_sum(@weights.units.map(weight => F64(weight) * F64(weight)))
  ((squared_differences + squared_spread) / runs).sqrt().ldexp(@weights.exponent)
}
