// Divides a budget of runs among groups, by their weights.

pub type BudgetError = too_few_runs(needed: Size) | nothing_to_measure | bad_weight(group: Size)

BudgetError is Shown {
  fn text(self) -> Text {
    match self {
      :too_few_runs(needed) =>
        "the budget has to be at least {needed}, so that each group has a run"
      :nothing_to_measure => "there are no groups to spend the budget on"
      :bad_weight(group) => "the weight of group {group} is negative or isn't a finite number"
    }
  }
}

pub spec fn can_divide(weights: [F64], budget: Int) -> Bool {
  budget >= weights.size
    and (weights.size > 0 or budget == 0)
    and every weight in weights { weight.is_finite() and weight >= 0.0 }
}

pub spec fn favors_heavier(weights: [F64], runs: [Int]) -> Bool {
  every a in 0..weights.size {
    every b in 0..weights.size {
      if weights[a] > weights[b] { runs[a] >= runs[b] }
    }
  }
}

// Gives each group one run, and divides the rest in proportion to the weights.
pub fn divide(weights: [F64], budget: Int) -> List<Int> fails BudgetError {
  claim succeeds == can_divide(weights, budget)
  claim if succeeds { result.size == weights.size and result.sum() == budget }
  claim if succeeds {
    every count in result { count >= 1 }
  }

  tested claim if succeeds { favors_heavier(weights, result) }

  if weights.find_where(weight => not (weight.is_finite() and weight >= 0.0)) is some(group) {
    fail :bad_weight(group)
  }

  if budget < weights.size { fail :too_few_runs(weights.size) }
  if weights.is_empty() {
    if budget > 0 { fail :nothing_to_measure }
    return []
  }

  split(budget - weights.size, weights, whole_shares(weights)).map(extra => extra + 1)
}

// A weight as a whole number. Floats can't count a large budget to the last run, and these can.
type Share = Int where 0 <= it < 1 << 62

// Scales the weights by a power of two, so that the heaviest has 62 bits. That's exact, apart from
// dropping what's below the last of those bits.
fn whole_shares(weights: [F64]) -> List<Share> {
  heaviest = weights.max() else panic("there's at least one group")
  if heaviest == 0.0 { return List.filled(weights.size, 1) }

  (_, exponent) = heaviest.frexp()
  weights.map(weight => weight.ldexp(62 - exponent).to_int() else panic("it's under 2^62"))
}

// The largest remainder method: each group gets its quota rounded down, and the runs that are left
// go to those that lost most by that. A tie goes to the heavier group, and then to the earlier.
fn split(spare: Int, weights: [F64], shares: [Share]) -> List<Int> {
  require spare >= 0, weights.size == shares.size
  claim result.size == shares.size and result.sum() == spare
  claim every count in result { count >= 0 }

  var total: i128 = 0
  for share in shares { total += share }

  var runs = shares.map(share => Int(i128(spare) * share / total))
  remainders = shares.map(share => i128(spare) * share % total)
  var order: List<Size> = List.filled_by(shares.size, group => group)
  order.sort_by(group => (-remainders[group], -weights[group]))

  left = spare - runs.sum()
  for group in order[..left] { runs[group] += 1 }
  runs
}
