import random
import ./plain

test "each group gets one run, and the rest go by weight" {
  expect divide([5.0, 3.0, 2.0], 103) == [51, 31, 21]
  expect divide([1e-300, 1e300, 0.0], 10) == [1, 8, 1]
  expect divide([9.0, 1.0], 2) == [1, 1]
}

test "a run that's left over goes to the largest remainder, then the heavier, then the earlier" {
  expect divide([6.0, 4.0], 4) == [2, 2]
  expect divide([1.0, 3.0], 4) == [1, 3]
  expect divide([1.0, 1.0, 1.0], 5) == [2, 2, 1]
}

test "groups that all weigh nothing share equally" { expect divide([0.0, -0.0], 7) == [4, 3] }

test "the extremes of weights and budgets are divided exactly" {
  weight = each(5e-324, 1.0, F64.max_value())
  expect divide([weight, weight], Int.max_value()) == [1 << 62, (1 << 62) - 1]
  expect divide([weight], Int.max_value()) == [Int.max_value()]
}

test "a budget that can't be spent exactly is refused" {
  expect divide([1.0, 1.0, 1.0], each(2, 0, -1, Int.min_value())) fails :too_few_runs(3)
  expect divide([], 1) fails :nothing_to_measure
  expect divide([], -1) fails :too_few_runs(0)
  expect divide([], 0).is_empty()
}

test "a weight that's negative or not finite is refused" {
  expect divide([1.0, each(-1.0, F64.nan(), F64.infinity())], 10) fails :bad_weight(1)
}

test "any weights spend any budget, and a heavier group never gets fewer" (
  drawn: List<F64>,
  budget: Int,
) {
  weights = drawn.filter(weight => weight.is_finite()).map(weight => weight.abs()) + [0.0]
  if budget < weights.size {
    expect divide(weights, budget) fails :too_few_runs(_)
    return
  }

  runs = divide(weights, budget)
  expect runs.size == weights.size and runs.sum() == budget and runs.all(count => count >= 1)
  for a, heavier in weights {
    for b, lighter in weights { expect heavier <= lighter or runs[a] >= runs[b] }
  }
}

test "each group is within one run of its exact quota" (drawn: List<u16>, spare: u32) {
  weights = drawn.map(weight => Int(weight)) + [1]
  runs = divide(weights.map(weight => F64(weight)), weights.size + spare)
  total = weights.sum()
  for group, weight in weights {
    expect ((runs[group] - 1) * total - weight * spare).abs() < total
  }
}

test "many groups are divided as the plain version would" (seed: u64, spare: Size, kinds: u16) {
  var rng = random.new(seed)
  weights = List.filled_by(300, _ => F64(1 + rng.below(Int(kinds) + 1)) / 3.0)
  expect divide(weights, weights.size + spare) == plain.divide(weights, weights.size + spare)
}

test "weights of any size are scaled as the plain version would" (drawn: List<F64>, spare: Size) {
  weights = drawn.filter(weight => weight.is_finite()).map(weight => weight.abs()) + [5e-324]
  expect divide(weights, weights.size + spare) == plain.divide(weights, weights.size + spare)
}
