// Adds up a group's runs in whole numbers. Nothing is rounded, so it can't matter how the outcomes
// are ordered or split, and values that nearly agree keep their differences.

part proofs/tallies

import big { Integer }
import math
import ./outcomes { Outcome }
import ./packing { Ones, Packed }
import ./repeats { Count }
import ./signs { Support }
import ./spreads
import ./terms { Term }

// A group's terms' weights, as whole numbers of 2^exponent, with 0 for the all-I term.
pub data Weights { units: List<i128>, exponent: Int }

// A deviation can be as little as 2^-32 of the largest weight, and needs 30 bits of its own. This
// leaves 32 more for what's cut from the smaller weights, and an i128 still holds 2^32 of them.
const weight_bits = 94

fn Weights.new(terms: [Term], members: [Size]) -> Weights {
  varying = spreads.varying_weights(terms, members)
  exponent = spreads.largest_exponent(varying) - weight_bits
  units = varying.map(weight => {
    Integer.from_float(weight.ldexp(-exponent))?.to_i128() else panic("a plan's weights are finite")
  })

  Weights { units, exponent }
}

pub data Tally {
  weights: Weights,
  runs: Int,
  // For each term, the runs in which its sign was 1, less those in which it was -1.
  balances: List<Int>,
  // The totals of the runs' values by those weights, and of their squares.
  values: Integer,
  squares: Integer,
}

// It's the tally of these runs of the group that has these members.
pub spec fn Tally.is_of(self, terms: [Term], members: [Size], seen: [Outcome]) -> Bool {
  Weights(terms, members) returns _
    and identical(@weights, Weights(terms, members))
    and @runs == outcomes.runs_in(seen)
    and @balances.size == members.size
    and (every at, member in members { @balances[at] == balance(terms, member, seen) })
    and @has_totals_of(terms, members, seen)
}

// The runs in which a term's sign was 1, less those in which it was -1.
pub spec fn balance(terms: [Term], index: Int, seen: [Outcome]) -> Int {
  outcomes.total(seen, bits => signs.sign(letters_of(terms, index), bits))
}

spec fn letters_of(terms: [Term], index: Int) -> [u8] {
  if terms.get(index) is some(term) { term.letters.bytes } else { [] }
}

internal simd fn Tally.new(terms: [Term], members: [Size], seen: [Outcome]) -> Tally {
  proved require seen.size > 0, outcomes.are_usable(seen, seen[0].bits.size)
  require every member in members {
    member < terms.size and terms[member].letters.size == seen[0].bits.size
  }

  claim result.is_of(terms, members, seen)

  packed = Packed(seen, seen[0].bits.size)
  counts = repeats.merged_counts(seen, packed)
  tally = add_up(terms, members, packed, counts)

  spec merged = repeats.with_counts(seen, counts)
  proof same_runs_same_totals(terms, members, tally.weights.units, merged, seen)
  tally
}

// The tally of the packed outcomes, with these counts in place of their own.
inline fn add_up(terms: [Term], members: [Size], packed: Packed, counts: [Count]) -> Tally {
  spec counted = repeats.with_counts(packed.seen, counts)

  proved require counts.size == packed.seen.size, have_width(terms, members, packed.width)
  claim result.is_of(terms, members, counted)

  var tally = Tally.empty(Weights(terms, members))
  scorer = Scorer(terms, members, tally.weights.units)
  for at, count in counts {
    invariant tally.is_of(terms, members, counted[..at])

    if count == 0 { continue }
    units = scorer.score(packed.ones(at), count, edit tally.balances)
    tally.add_runs(units, count)
  }

  tally
}

spec fn have_width(terms: [Term], members: [Size], width: Int) -> Bool {
  every member in members { member < terms.size and terms[member].letters.size == width }
}

inline fn Tally.empty(take weights: Weights) -> Tally {
  balances = List.filled(weights.units.size, 0)
  Tally { weights, runs: 0, balances, values: Integer.from_int(0), squares: Integer.from_int(0) }
}

// Adds `count` runs that each had a value of `units`.
inline fn Tally.add_runs(edit self, units: i128, count: Count) {
  claim @runs == old @runs + count
  claim @values.value() == (old @values).value() + count * units
  claim @squares.value() == (old @squares).value() + count * square(units)

  value = Integer.from_i128(units)
  @runs += count

  // Multiplying by 1 gives the same totals, but a long list of single runs takes a tenth longer.
  if count == 1 { @add_totals(value, value) } else { @add_totals(value, value.mul_int(count)) }
}

// Adds runs that each had this value, and whose values come to `total`.
inline fn Tally.add_totals(edit self, value: Integer, total: Integer) {
  @values = @values.add(total)
  @squares = @squares.add(total.mul(value))
}

// A group's terms, laid out for working out their signs in one outcome after another.
type Scorer {
  supports: List<Support>,
  // Looking a weight up by its sign is quicker than a branch, or than multiplying in 128 bits.
  signed: List<[i128; 2]>,
  // What it was made from.
  terms: ProofOnly<List<Term>>,
  members: ProofOnly<List<Size>>,
  weights: ProofOnly<List<i128>>,
}
  claim @members.size == @weights.size == @supports.size == @signed.size
  claim every at, member in @members { @supports[at].term == letters_of(@terms, member) }
  claim every at, weight in @weights { @signed[at][0] == weight and @signed[at][1] == -weight }

inline fn Scorer.new(terms: [Term], members: [Size], weights: [i128]) -> Scorer {
  proved require weights.size == members.size

  Scorer {
    supports: members.map(member => Support(terms[member].letters)),
    signed: weights.map(weight => [weight, -weight]),
    terms: proof_only(terms),
    members: proof_only(members),
    weights: proof_only(weights),
  }
}

// Returns the value of a run with this outcome, and adds `count` such runs to each term's balance.
inline fn Scorer.score(self, ones: Ones, count: Count, edit balances: [Int]) -> i128 {
  proved require balances.size == @supports.size
  proved require every support in @supports { support.term.size == ones.outcome.size }
  claim result == units_before(@terms, @members, @weights, ones.outcome, @supports.size)
  claim every at, support in @supports {
    balances[at] == (old balances)[at] + count * signs.sign(support.term, ones.outcome)
  }

  var units: i128 = 0
  for at, support in @supports {
    invariant units == units_before(@terms, @members, @weights, ones.outcome, at)

    sign = support.sign_in(ones)
    balances[at] += count * sign
    units += @signed[at][Int(sign < 0)]
  }

  units
}

// The mean sign of the term at this place in the group.
pub fn Tally.mean_sign(self, at: Size) -> F64 { F64(@balances[at]) / F64(@runs) }

// The squared spread is added to the runs' squared differences from their mean, so that a few runs
// which happen to agree don't look certain. It's infinite if a float can't hold it.
pub fn Tally.deviation(self) -> F64 {
  runs = F64(@runs)
  excess = @squares.mul_int(@runs).sub(@values.mul(@values))
  squared_differences = (excess.to_float() else panic("it's under 2^400")) / runs
  squared_spread = math.exact_sum(@weights.units.map(weight => F64(weight) * F64(weight)))
  ((squared_differences + squared_spread) / runs).sqrt().ldexp(@weights.exponent)
}
