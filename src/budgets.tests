import random
import ./spreads

// `count + 1` deviations, whose scales are up to `range` bits apart, and a wanted error that takes
// from one run for each group up to 2^62 in all.
fn random_target(edit rng: random.Rng, count: Size, range: Size) -> (List<F64>, F64) {
  top = rng.below(1400) - 700
  deviations = List.filled_by(count + 1, _ => {
    if rng.below(8) == 0 { 0.0 } else { rng.float().ldexp(top - rng.below(range + 1)) }
  })

  total = deviations.sum()
  wanted = if total == 0.0 { 1.0 } else { (total * (1.0 + rng.float())).ldexp(rng.below(36) - 31) }
  (deviations, wanted)
}

fn error_of(deviations: [F64], counts: [Int]) -> F64 {
  spreads.norm(List.filled_by(counts.size, at => deviations[at] / F64(counts[at]).sqrt()))
}

// It's infinite if some group would get no batch.
fn error_in_batches(deviations: [F64], budget: Int, size: Int) -> F64 {
  if budget < deviations.size * size { return F64.infinity() }
  error_of(deviations, batches.divide(deviations, budget, size))
}

test "a budget is the square of the total over the error, and one more run for each group" {
  expect for_error([5.0, 1.0, 1.0], 0.25) == 787
  expect runs.divide([5.0, 1.0, 1.0], 787) == [561, 113, 113]
  expect for_error([5.0, 1.0, 1.0], 0.3) == 548
  expect for_error([0.0, each(0.0, -0.0)], each(1.0, 5e-324)) == 2
  expect for_error([], 1.0) == 0
}

test "deviations and errors can be of any size" {
  size = each(1e308, F64.max_value(), 1e200, 1e-200, 5e-324)
  expect for_error([size, size], size) == 6
}

test "a bad error is refused, and then the first bad deviation" {
  error = each(0.0, -0.0, -1.0, F64.nan(), F64.infinity())
  expect for_error([1.0, each(1.0, -1.0)], error) fails :bad_error
  expect for_error([], error) fails :bad_error
  expect for_error([1.0, -1.0], 1.0) fails :bad_deviation(1)
  expect for_error([1e300, each(F64.nan(), F64.infinity()), -1.0], 1.0) fails :bad_deviation(1)
}

test "a budget that's too large to hold is refused" {
  expect for_error([1.0], each(1e-10, 1e-200, 5e-324)) fails :too_large
  expect for_error([3_037_000_500.0], 1.0) fails :too_large

  // Its square is 2,048 short of 2^63, so only the groups' own runs take it over.
  largest = F64(1).ldexp(63).sqrt().nextafter(0.0)
  expect for_error(List.filled(2046, 0.0) + [largest], 1.0) == Int.max_value()
  expect for_error(List.filled(2047, 0.0) + [largest], 1.0) fails :too_large
}

test "a budget is within a run, or a part in a billion, of the exact one" (
  drawn: List<u16>,
  less: u16,
  exponent: i8,
) {
  (total, error) = (drawn.sum(), Int(less) + 1)
  exact = (total * total).ceil_div(error * error) + drawn.size
  scale = F64(1).ldexp(7 * Int(exponent))
  budget = for_error(drawn.map(deviation => F64(deviation) * scale), F64(error) * scale)
  expect (budget - exact).abs() <= max(1, exact / 1_000_000_000)
}

test "a budget that's divided by the same deviations gives at most its error" (
  seed: u64,
  count: u8,
  range: u8,
) {
  var rng = random.new(seed)
  (deviations, wanted) = random_target(edit rng, count, range)
  counts = runs.divide(deviations, for_error(deviations, wanted))
  expect error_of(deviations, counts) <= wanted * (1.0 + 1e-14)
}

test "a budget in batches is raised to a whole number of them" {
  expect for_error([5.0], 0.25) == 401 and for_error_in_batches([5.0], 0.25, 100) == 500
  expect for_error_in_batches([5.0, 1.0, 1.0], 0.25, 1) == 787
  expect for_error_in_batches([5.0, 1.0, 1.0], 0.25, 10) == 790
  expect for_error_in_batches([], 0.25, 100) == 0
}

test "it's raised further if a group would have no batch, or the error would be missed" {
  expect for_error_in_batches([5.0, 1.0, 1.0], 0.25, 1000) == 3000
  expect for_error_in_batches([0.0, 0.0], 0.25, 100) == 200

  // These runs give an error of 0.269.
  expect batches.divide([5.0, 1.0, 1.0], 800, 100) == [400, 200, 200]
  scale = each(1.0, 1e300, 1e-300)
  expect for_error_in_batches([5.0 * scale, scale, scale], 0.25 * scale, 100) == 900
}

test "it isn't raised further if it gives exactly the error" {
  count = each(1..50)
  deviations = List.filled(count, 5.0) + [0.0]
  expect for_error_in_batches(deviations, 0.25, 100) == 400 * count * count + 100
}

test "a batch size under 1 is refused before the error and the deviations" {
  expect for_error_in_batches([each(5.0, -1.0)], 0.0, each(0, -100)) fails BatchError.bad_size
  expect for_error_in_batches([-1.0], 0.0, each(1, 100)) fails TargetError.bad_error
  expect for_error_in_batches([1.0, -1.0], 1.0, each(1, 100)) fails TargetError.bad_deviation(1)
}

test "a budget in batches is refused only if it's too large to hold" {
  expect for_error_in_batches([1.0], 1e-10, each(1, 100)) fails TargetError.too_large
  expect for_error_in_batches([1.0, 1.0], 1.0, 1 << 62) fails TargetError.too_large
  expect for_error_in_batches([3e9], 1.0, 1 << 62) fails TargetError.too_large
  expect for_error_in_batches([3e9], 1.0, Int.max_value()) == Int.max_value()
}

test "a budget in batches gives at most its error, and is only raised further if it must be" (
  seed: u64,
  count: u8,
  range: u8,
) {
  var rng = random.new(seed)
  (deviations, wanted) = random_target(edit rng, count, range)
  size = 1 + rng.below(1 << rng.below(50))
  budget = for_error_in_batches(deviations, wanted, size)
  expect error_in_batches(deviations, budget, size) <= wanted * (1.0 + 1e-14)

  rounded = for_error(deviations, wanted).round_up(size)
  expect rounded <= budget <= rounded + deviations.size * size
  if budget > rounded {
    expect error_in_batches(deviations, rounded, size) > wanted
    expect error_in_batches(deviations, budget - size, size) > wanted
  }
}
