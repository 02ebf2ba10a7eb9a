test "a spread leaves out the all-I term, however large it is" {
  terms = [("ZI", 4.0), ("XX", 1.0), ("IZ", -3.0), ("II", each(9.0, 1e300))].map(
    ((letters, weight)) => Term { letters, weight }
  )
  expect of(terms, [0, 2, 3]) == 5.0 and of(terms, [3]) == 0.0
}

test "squares that a float can't hold don't spoil a norm" {
  scale = F64(1).ldexp(each(-1074, -700, 0, 700, 1021))
  expect norm([3.0 * scale, -4.0 * scale]) == 5.0 * scale
}

expect norm([]) == 0.0
expect norm([1e200, 1e-200]) == 1e200
expect norm([F64.max_value(), 1e291]) == F64.max_value()

test "one number's norm is its size" (number: F64) {
  if number.is_finite() { expect norm([number]) == number.abs() }
}

test "a norm is the same in any order, and close to one that's made by hypot" (drawn: List<F64>) {
  numbers = drawn.filter(number => 1e-300 < number.abs() < 1e300)
  expect norm(numbers) == norm(numbers.sorted())

  var expected = 0.0
  for number in numbers { expected = expected.hypot(number) }
  expect (norm(numbers) - expected).abs() <= 1e-13 * expected
}

test "a wide term isn't taken for the all-I term, wherever its letter is" {
  position = each(0, 63, 64, 128, 149)
  wide = Term { letters: "I".repeat(position) + "Z" + "I".repeat(149 - position), weight: 2.0 }
  expect of([wide, Term { letters: "I".repeat(150), weight: 9.0 }], [0, 1]) == 2.0
}
