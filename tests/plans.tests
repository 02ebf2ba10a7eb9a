// Ordinary plans, and what both kinds of plan do with extreme weights.

import paulis { BudgetError, Group, Observable, Plan, Term, TermError, plan }
import /src/helpers { term }
import ./fixtures { Outline, either_plan, outline_of }

fn outline(given: [Term], budget: Int) -> Outline { outline_of(plan(given, budget)) }

fn of_weight_one(strings: [Str]) -> List<Term> { strings.map(letters => term(letters, 1.0)) }

// With the most conflicts first, these take three groups.
fn two_letters() -> List<Term> { of_weight_one(["IIX", "IIZ", "IXX", "XXI", "ZII", "ZZI"]) }

type Letter = Int where 0 <= it < 4

// Generated floats don't add up to an overflow by themselves, so a few of the largest are added.
type HugeCount = Int where 0 <= it <= 2

fn expect_plan_or_refusal(given: [Term], budget: Int, is_frugal: Bool) {
  made = either_plan(given, budget, is_frugal) catch e {
    match e {
      TermError(:not_finite(index)) => expect not given[index].weight.is_finite()
      TermError(:too_heavy) => expect given.any(each => each.weight.abs() > 1e300)
      BudgetError(:nothing_to_measure) => expect Observable(given).terms.is_empty()
      else => panic("refused with {e}")
    }

    return
  }

  expect made.groups.all(group => group.weight.is_finite())
  expect made.runs.sum() == budget
  expect made.runs.reversed().is_sorted()
}

test "a plan combines, groups and divides" {
  given = [term("ZI", 1.0), term("XX", -1.0), term("YY", 0.0), term("IZ", 1.5), term("ZI", 0.5)]
  expect plan(given, 102) == Plan {
    terms: [term("ZI", 1.5), term("XX", -1.0), term("IZ", 1.5)],
    groups: [
      Group { setting: "ZZ", terms: [0, 2], weight: 3.0 },
      Group { setting: "XX", terms: [1], weight: 1.0 },
    ],
    runs: [76, 26],
  }
}

test "conflicts are between the combined terms" {
  observable = Observable([term("XI", 1.0), term("YY", 0.0), term("XI", 1.0), term("ZZ", 1.0)])
  expect observable.conflicts().size() == 2 and observable.conflicts().has(0, 1)
}

test "a plan says why it can't be made" {
  expect plan([term("X", 1.0), term("Z", 1.0)], 1) fails BudgetError.too_few_runs(2)
  expect plan([term("X", 1.0), term("X", -1.0)], 10) fails BudgetError.nothing_to_measure
  expect plan([term("XI", 1e308), term("IX", 1e308)], 10) fails TermError.too_heavy
  expect plan([term("Q", 1.0)], 10) fails TermError.bad_letter(0, 0)
}

test "weights that cancel only on paper keep their term, which takes a run" {
  given = [term("Z", 1.0), term("X", 0.1), term("X", 0.2), term("X", -0.3)]
  made = plan(given, 10)
  expect made.terms[1].letters == "X" and made.terms[1].weight.is_near(2.775558e-17, 5e-24)
  expect made.groups.map(group => group.setting) == ["Z", "X"] and made.runs == [9, 1]
  expect plan(given, 1) fails BudgetError.too_few_runs(2)
}

test "a sum that's only a constant still gets its budget" {
  expect plan([term(each("", "III"), 2.0)], 10).runs == [10]
}

test "no terms and no budget make an empty plan" {
  expect plan([], 0) == Plan { terms: [], groups: [], runs: [] }
}

test "terms with equally many conflicts go by their letters, and not their weights" {
  given = [term("XI", 4.0), term("ZI", 1.0), term("IX", 2.0), term("IZ", 3.0)]
  expect outline(given, 12) == [("XX", [0, 2], 6.0, 7), ("ZZ", [1, 3], 4.0, 5)]
}

test "a chain with unequal couplings gets three groups" {
  given = List.filled_by(3 * 49, number => {
    site = number / 3
    coupling = ["XX", "YY", "ZZ"][number % 3]
    term("I".repeat(site) + coupling + "I".repeat(48 - site), F64(1 + 7 * number % 31))
  })

  expect Observable(given).groups().map(group => (group.setting, group.terms.size, group.weight))
    == [("Z".repeat(50), 49, 817.0), ("Y".repeat(50), 49, 784.0), ("X".repeat(50), 49, 751.0)]
}

test "an unmixed sum with more groups than letters is grouped afresh" {
  expect outline(two_letters(), 11) == [("XXX", [0, 2, 3], 3.0, 6), ("ZZZ", [1, 4, 5], 3.0, 5)]
  expect plan(two_letters(), 2).runs == [1, 1]
}

test "only the combined terms count as mixed, or as using a letter" {
  more = [term("III", 5.0), term("XYZ", 1.0), term("XYZ", -1.0), term("YII", 0.0)]
  expect outline(two_letters() + more, 11)
    == [("XXX", [0, 2, 3, 6], 3.0, 6), ("ZZZ", [1, 4, 5], 3.0, 5)]
}

test "a mixed sum keeps its groups" {
  expect outline(two_letters() + [term("XYZ", 1.0)], 10)
    == [("XXX", [0, 2, 3], 3.0, 4), ("XYZ", [1, 6], 2.0, 3), ("ZZI", [4, 5], 2.0, 3)]
}

test "an unmixed sum keeps its groups if they're few enough" {
  given = [term("XII", 1.0), term("IYI", 1.0), term("YIY", 1.0), term("IZZ", 2.0)]
  expect outline(given, 12) == [("XZZ", [0, 3], 3.0, 7), ("YYY", [1, 2], 2.0, 5)]
}

test "groups that are formed afresh come in the order X, Y, Z if they weigh the same" {
  expect outline(of_weight_one(["IYYI", "IZIZ", "XIIX", "XIXI", "YIIY", "ZIII"]), 100)
    == [("XIXX", [2, 3], 2.0, 34), ("YYYY", [0, 4], 2.0, 33), ("ZZIZ", [1, 5], 2.0, 33)]
}

test "a term that's grouped afresh joins another letter's group if it fits" {
  given = two_letters().map(kept => term(kept.letters + "I", 1.0)) + [term("IIIZ", 1.0)]
  expect outline(given, 9) == [("XXXZ", [0, 2, 3, 6], 4.0, 5), ("ZZZI", [1, 4, 5], 3.0, 4)]
}

test "any weights give a plan or a refusal, and never a panic" (
  drawn: List<([Letter; 3], F64)>,
  huge_count: HugeCount,
  spare: u32,
) {
  var given = drawn.map(((letters, weight)) => {
    term(letters.map(letter => "IXYZ"[letter]).utf8_lossy(), weight)
  })

  given.grow_by(huge_count, term("XYZ", F64.max_value()))

  budget = given.size + spare
  for is_frugal in [false, true] { expect_plan_or_refusal(given, budget, is_frugal) }
}

test "weights that only just fit are planned, and the next size up is refused" {
  (half, last_bit) = (F64.max_value() / 2.0, F64(2).pow(971.0))
  given = [term("XII", half), term("IXI", -half), term("IIX", last_bit / 4.0), term("ZZZ", 1.0)]
  made = plan(given, 10)
  expect made.groups.map(group => group.weight) == [F64.max_value(), 1.0] and made.runs == [9, 1]
  expect plan(given + [term("IIX", last_bit / 4.0)], 10) fails TermError.too_heavy
}
