import ./helpers { term }
import ./plain
import ./letters

test "duplicates are added up where the first one stood" {
  terms = [term("XI", 1.0), term("ZZ", -2.0), term("XI", 0.5)]
  expect combine(terms) == [term("XI", 1.5), term("ZZ", -2.0)]
}

test "terms that are zero or cancel are dropped" {
  expect combine([term("X", 1.0), term("Y", 0.0), term("Z", -0.0), term("X", -1.0)]).is_empty()
  expect combine([]).is_empty()
}

test "a small weight survives between two large ones that cancel" {
  expect combine([term("X", 1e16), term("X", 1.0), term("X", -1e16)]) == [term("X", 1.0)]
  expect combine([term("X", 1e308), term("X", 1e308), term("X", -1e308)]) == [term("X", 1e308)]
  expect combine([term("X", 5e-324)]) == [term("X", 5e-324)]
}

test "a bad term is refused by its index, even if its weight is zero" {
  good = term("XY", 1.0)
  expect combine([good, term(each("Xx", "X ", "XW", "Xé"), 0.0)]) fails :bad_letter(1, 1)
  expect combine([good, good, term("XYZ", 0.0)]) fails :wrong_width(2, 3, 2)
  expect combine([good, term("", 1.0)]) fails :wrong_width(1, 0, 2)
  expect combine([good, term("ZZ", each(F64.nan(), -F64.infinity()))]) fails :not_finite(1)
}

test "weights that overflow are refused" {
  expect combine([term("X", 1e308), term("X", 1e308)]) fails :too_heavy
  expect combine([term("X", 1e308), term("Z", -1e308)]) fails :too_heavy
}

// Halves and quarters of the largest float, and numbers near its last bit, with either sign.
type Huge = Int where 0 <= it < 12

fn huge(choice: Huge) -> F64 {
  size = [1.0, 0.5, 0.25, F64.epsilon() / 2.0, F64.epsilon() / 4.0, 1e-300][choice / 2]
  F64.max_value() * if choice % 2 == 0 { size } else { -size }
}

test "near overflow, a sum is refused only if its exact total is too heavy" (
  drawn: List<(Bool, Huge)>,
) {
  given = drawn.map(((is_x, choice)) => term(if is_x { "X" } else { "Z" }, huge(choice)))
  expected = plain.combine(given)
  if math.exact_sum(expected.map(kept => kept.weight.abs())).is_finite() {
    expect combine(given) == expected
  } else {
    expect combine(given) fails :too_heavy
  }
}

expect "{TermError.wrong_width(2, 1, 4)}" == "term 2 has 1 letter, but the first has 4"

// Few letters and small weights, so that terms often repeat and cancel.
type Choice = Int where 0 <= it < 4
type SmallWeight = Int where -2 <= it <= 2

test "each string of letters keeps its total weight" (drawn: List<(Choice, SmallWeight)>) {
  choices = ["II", "XZ", "ZX", "YI"]
  combined = combine(drawn.map(((choice, weight)) => term(choices[choice], F64(weight))))
  for choice, letters in choices {
    total = drawn.filter(pair => pair.0 == choice).sum(pair => pair.1)
    found = combined.filter(kept => kept.letters == letters)
    if total == 0 { expect found.is_empty() } else { expect found == [term(letters, F64(total))] }
  }
}

test "weights that are far apart in size are still added exactly" {
  weights = [1e300, 1e150, 1.0, 1e-150, -1e300, -1e150, -1.0]
  expect combine(weights.map(weight => term("X", weight))) == [term("X", 1e-150)]
}

test "a bad letter is found wherever it is, at any width" {
  width = each(1, 15, 16, 31, 32, 63, 64, 65, 130)
  bad = each("H", "J", "W", "[", "x", "\t")
  good = term("I".repeat(width), 1.0)
  for at in 0..width {
    letters = "I".repeat(at) + bad + "Z".repeat(width - at - 1)
    expect combine([good, term(letters, 1.0)]) fails :bad_letter(1, position) and position == at
  }
}

test "a list that's dealt into piles is combined as a plain loop would" {
  width = each(6, 70)
  strings = plain.random_chains(9, 500, width, 3)
  given = plain.random_sum(u64(each(0..5)), strings, 4 * letters.terms_per_job(width) + 1)
  expect combine(given) == plain.combine(given)
}

test "of several bad terms in such a list, the first is reported" {
  var given = List.filled(4 * letters.terms_per_job(2), term("XY", 1.0))
  given[given.size / 2] = term("XY", F64.nan())
  given[given.size - 1] = term("QY", 1.0)
  expect combine(given) fails :not_finite(index) and index == given.size / 2
}
