import ./helpers { printed }
import ./plain

test "each group gets one batch, and the rest go by weight, with the ties that runs have" {
  expect divide([1.0, 3.0], 40, 10) == [10, 30]
  expect divide([1.0, 1.0, 1.0], 40, 10) == [20, 10, 10]
  expect divide([2.0, 0.0], 50, 10) == [40, 10]
  expect divide([0.0, 0.0], 30, 10) == [20, 10]
  expect divide([], 0, 10).is_empty()
}

test "huge batches are divided exactly" {
  size = 10.pow(17)
  expect divide([3.0, 1.0], 10 * size, size) == [7 * size, 3 * size]
  expect divide([1.0], Int.max_value(), each(1, 7, Int.max_value())) == [Int.max_value()]
}

test "a batch size under 1 is refused first, and then a bad weight" {
  expect divide([1.0, each(1.0, -1.0)], 5, each(0, -100, Int.min_value())) fails BatchError.bad_size
  expect divide([], 0, 0) fails BatchError.bad_size
  expect divide([1.0, -1.0], 5, each(10, 1 << 62)) fails BudgetError.bad_weight(1)
}

test "a budget that's too small is told the runs that a batch for each group takes" {
  budget = each(19, 10, 0, -5, Int.min_value())
  expect divide([3.0, 1.0], budget, 10) fails BatchError.needs_larger_budget(20)
  expect divide([], each(-1, -10), 10) fails BatchError.needs_larger_budget(0)
  expect divide([3.0, 1.0], 1, 1) fails BudgetError.too_few_runs(2)
}

test "it's told so however many they are, unless they're too many to hold" {
  expect divide([1.0], 5, 1 << 56) fails BatchError.needs_larger_budget(72_057_594_037_927_936)
  expect divide([1.0], 5, (1 << 56) + 1) fails BatchError.needs_huge_budget(72_057_594_037_927_937)
  expect divide([1.0], 5, Int.max_value()) fails BatchError.needs_huge_budget(
    9_223_372_036_854_775_807
  )
  expect divide([3.0, 1.0], 10.pow(18), 1 << 62) fails BatchError.too_large
}

type GroupCount = Int where 0 <= it <= 5
type BatchSize = Int where 1 <= it <= 1 << 60

test "a budget that's too small is told the least that works, and what each group needs" (
  count: GroupCount,
  size: BatchSize,
  short: u32,
) {
  (weights, least) = (List.filled(count, 1.0), count * size)
  share = if size == 1 { "run" } else { "batch" }
  expect divide(weights, least, size) == List.filled(count, size)
  expect printed(() => divide(weights, least - 1 - short, size))
    == "the budget has to be at least {least}, so that each group has a {share}"
}

test "a budget that isn't whole batches is refused last" {
  expect divide([], each(5, 10), 10) fails BudgetError.nothing_to_measure
  expect divide([3.0, 1.0], each(21, 29, Int.max_value()), 10) fails BatchError.not_whole
}

test "batches are divided as the plain version divides runs" (
  drawn: List<F64>,
  spare: u32,
  less: u16,
) {
  weights = drawn.filter(weight => weight.is_finite()).map(weight => weight.abs()) + [1.0]
  (count, size) = (weights.size + spare, Int(less) + 1)
  expect divide(weights, count * size, size)
    == plain.divide(weights, count).map(each => each * size)
}

test "any input gives whole batches or a refusal, and never a panic" (
  weights: List<F64>,
  budget: Int,
  size: Int,
) {
  counts = divide(weights, budget, size) catch _ { return }
  expect counts.sum() == budget and counts.all(count => count >= size and count % size == 0)
}
