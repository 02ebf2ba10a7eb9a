// Divides a budget of runs among groups, by their weights.

pub type BudgetError = too_few_runs(needed: Size) | nothing_to_measure | bad_weight(group: Size)

BudgetError is Shown {
  fn text(self) -> Text {
    match self {
      :too_few_runs(needed) =>
        "the budget has to be at least {needed}, so that each group has a run"
      :nothing_to_measure => "there are no groups to spend the budget on"
      :bad_weight(group) => "the weight of group {group} is negative or isn't a finite number"
    }
  }
}

pub spec fn can_divide(weights: [F64], budget: Int) -> Bool {
  budget >= weights.size
    and (weights.size > 0 or budget == 0)
    and every weight in weights { weight.is_finite() and weight >= 0.0 }
}

pub spec fn favors_heavier(weights: [F64], runs: [Int]) -> Bool {
  every a in 0..weights.size {
    every b in 0..weights.size {
      if weights[a] > weights[b] { runs[a] >= runs[b] }
    }
  }
}

// Gives each group one run, and divides the rest in proportion to the weights.
pub fn divide(weights: [F64], budget: Int) -> List<Int> fails BudgetError {
  claim succeeds == can_divide(weights, budget)
  claim if succeeds { result.size == weights.size and result.sum() == budget }
  claim if succeeds {
    every count in result { count >= 1 }
  }

  claim if succeeds { favors_heavier(weights, result) }
  claim if fails :too_few_runs(needed) { budget < needed and needed == weights.size }
  claim if fails :nothing_to_measure { weights.is_empty() }

  check_weights(weights)
  if budget < weights.size { fail :too_few_runs(weights.size) }
  if weights.is_empty() {
    if budget > 0 { fail :nothing_to_measure }
    return []
  }

  split(budget - weights.size, weights, whole_shares(weights)).map(extra => extra + 1)
}

pub fn check_weights(weights: [F64]) fails BudgetError {
  if weights.find_where(weight => not (weight.is_finite() and weight >= 0.0)) is some(group) {
    fail :bad_weight(group)
  }
}

// A weight as a whole number. Floats can't count a large budget to the last run, and these can.
type Share = Int where 0 <= it < 1 << 62

// A heavier weight never has a smaller share.
spec fn follows(weights: [F64], shares: [Share]) -> Bool {
  weights.size == shares.size
    and (every weight in weights { weight.is_finite() })
    and every a in 0..weights.size {
      every b in 0..weights.size {
        if weights[a] > weights[b] { shares[a] >= shares[b] }
      }
    }
}

// Scales the weights by a power of two, so that the heaviest has 62 bits. That's exact, apart from
// dropping what's below the last of those bits.
fn whole_shares(weights: [F64]) -> List<Share> {
  require every weight in weights { weight.is_finite() and weight >= 0.0 }
  claim follows(weights, result)

  heaviest = weights.max() else panic("there's at least one group")
  if heaviest == 0.0 { return List.filled(weights.size, 1) }

  // The whole power may be too large for a float, so it's applied in two halves.
  (_, exponent) = heaviest.frexp()
  half = (62 - exponent) / 2
  (first, second) = (power_of_two(half), power_of_two(62 - exponent - half))
  scale(scale(weights, first), second).map(share => share.to_int() else panic("it's under 2^62"))
}

fn scale(numbers: [F64], factor: F64) -> List<F64> {
  require factor.is_finite() and factor > 0.0
  claim result.size == numbers.size
  claim every a in 0..numbers.size {
    every b in 0..numbers.size {
      if numbers[a] >= numbers[b] { result[a] >= result[b] }
    }
  }

  numbers.map(number => number * factor)
}

fn power_of_two(exponent: Int) -> F64 {
  require -1022 <= exponent <= 1023
  claim result.is_finite() and result > 0.0

  F64.from_bits(u64(1023 + exponent) << 52)
}

// The largest remainder method: each group gets its quota rounded down, and the runs that are left
// go to those that lost most by that. A tie goes to the heavier group, and then to the earlier.
fn split(spare: Int, weights: [F64], shares: [Share]) -> List<Int> {
  require spare >= 0, weights.size == shares.size
  claim result.size == shares.size and result.sum() == spare
  claim every count in result { count >= 0 }
  claim every group in 0..shares.size {
    0 <= result[group] - spare * shares[group] / shares.sum() <= 1
  }

  claim if follows(weights, shares) { favors_heavier(weights, result) }

  var total: i128 = 0
  for at, share in shares {
    invariant total == shares[..at].sum()

    total += share
  }

  floors = shares.map(share => Int(i128(spare) * share / total))
  remainders = List.filled_by(shares.size, at => i128(spare) * shares[at] - floors[at] * total)

  // A larger share has a larger quota, so it's ahead either in whole runs or in the remainder.
  prove every a in 0..shares.size {
    every b in 0..shares.size {
      if shares[a] >= shares[b] {
        floors[a] > floors[b] or (floors[a] == floors[b] and remainders[a] >= remainders[b])
      }
    }
  }

  add_one_each(floors, by_priority(remainders, weights)[..spare - floors.sum()])
}

// The order in which groups get the runs that are left over.
fn by_priority(remainders: [i128], weights: [F64]) -> List<Size> {
  require remainders.size == weights.size
  claim result.size == weights.size and result.all_distinct(group => group)
  claim every group in 0..weights.size { result.has(group) }
  claim every group in result { group < weights.size }
  claim every later in 0..result.size {
    every earlier in 0..later {
      not (remainders[result[later]] >= remainders[result[earlier]]
        and weights[result[later]] > weights[result[earlier]])
    }
  }

  var order: List<Size> = List.filled_by(weights.size, group => group)

  // A radix sort by the top bits is much quicker, and leaves the exact sort next to nothing to do.
  step = F64(max(remainders.max() else 0, 1)) / F64(1 << 21)
  rough = remainders.map(remainder => -(F64(remainder) / step).to_int_clamped())
  order.sort_by_int(group => rough[group])
  order.sort_by(group => (-remainders[group], -weights[group]))
  order
}

fn add_one_each(counts: [Int], chosen: [Size]) -> List<Int> {
  proved require chosen.all_distinct(group => group)
  claim result.size == counts.size and result.sum() == counts.sum() + chosen.size
  claim every group in 0..counts.size { result[group] == counts[group] + Int(chosen.has(group)) }

  var runs = copy counts
  for group in chosen { runs[group] += 1 }
  runs
}
