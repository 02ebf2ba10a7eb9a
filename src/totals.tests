import math

test "a small number survives between two large ones that cancel" {
  var total = Total.of(1e16)
  expect total.try_add(1.0) and total.try_add(-1e16)
  expect total.value() == 1.0
}

test "a number that can't be held is refused, and changes nothing" {
  var total = Total.of(1e308)
  expect total.try_add(1.0)
  expect not total.try_add(each(1e-100, 1e308))
  expect total == Total { high: 1e308, low: 1.0 }
}

test "what it accepts is added exactly" (numbers: List<F64>) {
  var total = Total.of(0.0), accepted = List<F64>()
  for number in numbers {
    if total.try_add(number) { accepted.push(number) }
  }

  expect total.value() == math.exact_sum(accepted)
  expect math.exact_sum(accepted + [-total.high, -total.low]) == 0.0
}
