import random
import ./spreads

test "a budget is the square of the total over the error, and one more run for each group" {
  expect for_error([5.0, 1.0, 1.0], 0.25) == 787
  expect runs.divide([5.0, 1.0, 1.0], 787) == [561, 113, 113]
  expect for_error([5.0, 1.0, 1.0], 0.3) == 548
  expect for_error([0.0, each(0.0, -0.0)], each(1.0, 5e-324)) == 2
  expect for_error([], 1.0) == 0
}

test "deviations and errors can be of any size" {
  size = each(1e308, F64.max_value(), 1e200, 1e-200, 5e-324)
  expect for_error([size, size], size) == 6
}

test "a bad error is refused, and then the first bad deviation" {
  error = each(0.0, -0.0, -1.0, F64.nan(), F64.infinity())
  expect for_error([1.0, each(1.0, -1.0)], error) fails :bad_error
  expect for_error([], error) fails :bad_error
  expect for_error([1.0, -1.0], 1.0) fails :bad_deviation(1)
  expect for_error([1e300, each(F64.nan(), F64.infinity()), -1.0], 1.0) fails :bad_deviation(1)
}

test "a budget that's too large to hold is refused" {
  expect for_error([1.0], each(1e-10, 1e-200, 5e-324)) fails :too_large
  expect for_error([3_037_000_500.0], 1.0) fails :too_large

  // Its square is 2,048 short of 2^63, so only the groups' own runs take it over.
  largest = F64(1).ldexp(63).sqrt().nextafter(0.0)
  expect for_error(List.filled(2046, 0.0) + [largest], 1.0) == Int.max_value()
  expect for_error(List.filled(2047, 0.0) + [largest], 1.0) fails :too_large
}

test "a budget is within a run, or a part in a billion, of the exact one" (
  drawn: List<u16>,
  less: u16,
  exponent: i8,
) {
  (total, error) = (drawn.sum(), Int(less) + 1)
  exact = (total * total).ceil_div(error * error) + drawn.size
  scale = F64(1).ldexp(7 * Int(exponent))
  budget = for_error(drawn.map(deviation => F64(deviation) * scale), F64(error) * scale)
  expect (budget - exact).abs() <= max(1, exact / 1_000_000_000)
}

test "a budget that's divided by the same deviations gives at most its error" (
  seed: u64,
  count: u8,
  range: u8,
) {
  var rng = random.new(seed)
  top = rng.below(1400) - 700
  deviations = List.filled_by(Int(count) + 1, _ => {
    if rng.below(8) == 0 { 0.0 } else { rng.float().ldexp(top - rng.below(Int(range) + 1)) }
  })

  // These errors take from one run for each group up to 2^62 in all.
  total = deviations.sum()
  wanted = if total == 0.0 { 1.0 } else { (total * (1.0 + rng.float())).ldexp(rng.below(36) - 31) }
  counts = runs.divide(deviations, for_error(deviations, wanted))
  error = spreads.norm(List.filled_by(counts.size, at => deviations[at] / F64(counts[at]).sqrt()))
  expect error <= wanted * (1.0 + 1e-14)
}
