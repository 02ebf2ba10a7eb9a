// Estimates, their deviations and their errors, and the lists that are refused.

import paulis { Estimate, Outcome, Term, budget_for_error, estimate, frugal_plan, plan }
import /src/helpers { counted, printed, term }
import ./fixtures { either_in_batches, either_plan, root, small_plan, z_and_x }

fn is_close(found: F64, expected: F64) -> Bool {
  (found - expected).abs() <= 1e-14 * expected.abs()
}

fn small_outcomes() -> List<List<Outcome>> {
  [counted([("00", 2), ("10", 1), ("00", 1), ("11", 0)]), counted([("01", 1)])]
}

fn hundred_zs() -> List<Term> {
  List.filled_by(100, at => term("I".repeat(at) + "Z" + "I".repeat(99 - at), 1.0))
}

test "either plan gives the estimate, the deviations and the error" {
  made = small_plan(each(false, true))
  expect made.groups.map(group => (group.setting, group.terms)) == [("ZZ", [0, 1]), ("XX", [2, 3])]

  found = estimate(made, small_outcomes())
  expect found.value == 4.0 and found.deviations == [root(18.25), 2.0]
  expect is_close(found.error, root(8.5625))
}

test "an estimate's counts needn't be whole batches" {
  is_frugal = each(false, true)
  made = small_plan(is_frugal)
  expect estimate(either_in_batches(made.terms, 1000, 100, is_frugal), small_outcomes())
    == estimate(made, small_outcomes())
}

test "a huge constant changes only the estimate" {
  is_frugal = each(false, true)
  expect estimate(small_plan(is_frugal, constant: 1e15), small_outcomes()) == Estimate {
    ..estimate(small_plan(is_frugal), small_outcomes()),
    value: 999_999_999_999_997.0,
  }

  far_apart = either_plan([term("Z", 1e-200), term("I", 1e300)], 1, is_frugal)
  expect estimate(far_apart, [counted([("1", 1)])])
    == Estimate { value: 1e300, deviations: [1e-200], error: 1e-200 }
}

test "huge or tiny weights scale every answer" {
  scale = each(1e200, 1e-200)
  found = estimate(small_plan(each(false, true), scale: scale), small_outcomes())
  expect is_close(found.value, 4.0 * scale) and is_close(found.error, root(8.5625) * scale)
  expect is_close(found.deviations[0], root(18.25) * scale) and found.deviations[1] == 2.0 * scale
}

test "a deviation shows whether a group's terms cancel or move together" {
  made = frugal_plan([term("ZII", 3.0), term("IZI", 3.0)], 1)
  expect made.groups.map(group => group.setting) == ["ZZI"]

  (first, second, count, variance) = each(
    ("010", "101", 9, 1.0),
    ("000", "110", 9, 37.0),
    ("000", "110", 1_000_000_000_000_000, 36.0 + 9e-15),
  )
  found = estimate(made, [counted([(first, count), (second, count)])])
  expect found.value == 0.0 and is_close(found.deviations[0], root(variance))
  expect is_close(found.error, root(variance / F64(2 * count)))
}

test "the wrong number of lists is refused, whatever is in them" {
  made = small_plan(each(false, true))
  expect estimate(made, small_outcomes()[..1]) fails :wrong_list_count(1, 2)
  expect estimate(made, [[], [], []]) fails :wrong_list_count(3, 2)
}

test "the first group with a fault is named" {
  (made, good) = (small_plan(each(false, true)), small_outcomes()[0])
  expect estimate(made, [good, []]) fails :no_runs(1)
  expect estimate(made, [good, counted([("01", 0)])]) fails :no_runs(1)
  expect estimate(made, [good, counted([(each("0", "011", "0X"), 1)])]) fails :bad_outcome(1)
  expect estimate(made, [good, counted([("01", -1)])]) fails :negative_count(1)
  expect estimate(made, [good, counted([("01", 1 << 62), ("10", 1 << 62)])]) fails :too_many_runs(1)
  expect estimate(made, [[], []]) fails :no_runs(0)
  expect estimate(made, [[], counted([("0X", 1)])]) fails :no_runs(0)
}

test "each group can have as many runs as a budget holds, and no more" {
  (z, x) = (counted([("0", Int.max_value())]), counted([("1", Int.max_value())]))
  found = estimate(z_and_x(1.0), [z, x])
  expect found.value == 1.0 and found.error.is_near(2.424350e-19, 5e-26)
  expect found.deviations[0].is_near(6.585445e-10, 5e-17)
  expect found.deviations[1].is_near(3.292723e-10, 5e-17)
  expect printed(() => estimate(z_and_x(1.0), [z, x + counted([("1", 1)])]))
    == "group 1 has more runs than a budget can hold"
}

test "a constant alone is certain, and so is the empty sum" {
  (letters, bits) = each(("II", "01"), ("", ""))
  expect estimate(plan([term(letters, 7.0)], 1), [counted([(bits, 1)])])
    == Estimate { value: 7.0, deviations: [0.0], error: 0.0 }
  expect estimate(plan([], 0), []) == Estimate { value: 0.0, deviations: [], error: 0.0 }
}

test "an estimate is refused as too large only if one of its answers is" {
  largest = F64.max_value()
  made = frugal_plan([term("Z", largest)], 1)
  expect estimate(made, [counted([("1", 1)])])
    == Estimate { value: -largest, deviations: [largest], error: largest }
  expect is_close(
    estimate(made, [counted([("0", 9), ("1", 1)])]).deviations[0],
    root(0.46) * largest,
  )
  expect estimate(made, [counted([("0", 1), ("1", 1)])]) fails :too_large
}

test "a small term still counts among large ones that cancel" {
  made = plan([term("ZI", 1e200), term("IZ", 1e-200), term("XI", 1e200)], 2)
  expect estimate(made, [counted([("01", 3)]), counted([("11", 5)])]).value == -1e-200
}

test "an error knows nothing of an outcome that no run saw" {
  found = estimate(plan(hundred_zs(), 252), [counted([("0".repeat(100), 252)])])
  expect found.value == 100.0 and found.error.is_near(0.03968254, 5e-9)
}

test "if terms vary together, a budget from their weight gives the error, unlike their spread's" {
  (is_frugal, error) = each((false, 0.1), (true, 1.0))
  made = either_plan(hundred_zs(), 1, is_frugal)
  budget = budget_for_error(made.groups.map(group => group.weight), 0.1)
  seen = counted([("0".repeat(100), budget / 2), ("1".repeat(100), budget - budget / 2)])
  expect estimate(made, [seen]).error.is_near(error, 1e-4 * error)
}
