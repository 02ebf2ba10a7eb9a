import ./src/plain

fn term(letters: Str, weight: F64) -> Term { Term { letters, weight } }

test "a plan combines, groups and divides" {
  given = [term("ZI", 1.0), term("XX", -1.0), term("YY", 0.0), term("IZ", 1.5), term("ZI", 0.5)]
  expect plan(given, 102) == Plan {
    terms: [term("ZI", 1.5), term("XX", -1.0), term("IZ", 1.5)],
    groups: [
      Group { setting: "ZZ", terms: [0, 2], weight: 3.0 },
      Group { setting: "XX", terms: [1], weight: 1.0 },
    ],
    runs: [76, 26],
  }
}

test "conflicts are between the combined terms" {
  observable = Observable([term("XI", 1.0), term("YY", 0.0), term("XI", 1.0), term("ZZ", 1.0)])
  expect observable.conflicts().size() == 2 and observable.conflicts().has(0, 1)
}

test "a plan says why it can't be made" {
  expect plan([term("X", 1.0), term("Z", 1.0)], 1) fails BudgetError.too_few_runs(2)
  expect plan([term("X", 1.0), term("X", -1.0)], 10) fails BudgetError.nothing_to_measure
  expect plan([term("XI", 1e308), term("IX", 1e308)], 10) fails TermError.too_heavy
  expect plan([term("Q", 1.0)], 10) fails TermError.bad_letter(0, 0)
}

test "a sum that's only a constant still gets its budget" {
  expect plan([term(each("", "III"), 2.0)], 10).runs == [10]
}

test "no terms and no budget make an empty plan" {
  expect plan([], 0) == Plan { terms: [], groups: [], runs: [] }
}

// Each group's setting, terms, weight and runs.
type Outline = List<(Text, List<Size>, F64, Int)>

fn outline(given: [Term], budget: Int) -> Outline { outline_of(plan(given, budget)) }

fn outline_of(made: Plan) -> Outline {
  List.filled_by(made.groups.size, at => {
    group = made.groups[at]
    (group.setting, group.terms, group.weight, made.runs[at])
  })
}

test "terms with equally many conflicts go by their letters, and not their weights" {
  given = [term("XI", 4.0), term("ZI", 1.0), term("IX", 2.0), term("IZ", 3.0)]
  expect outline(given, 12) == [("XX", [0, 2], 6.0, 7), ("ZZ", [1, 3], 4.0, 5)]
}

test "a chain with unequal couplings gets three groups" {
  given = List.filled_by(3 * 49, number => {
    site = number / 3
    coupling = ["XX", "YY", "ZZ"][number % 3]
    term("I".repeat(site) + coupling + "I".repeat(48 - site), F64(1 + 7 * number % 31))
  })

  expect Observable(given).groups().map(group => (group.setting, group.terms.size, group.weight))
    == [("Z".repeat(50), 49, 817.0), ("Y".repeat(50), 49, 784.0), ("X".repeat(50), 49, 751.0)]
}

fn of_weight_one(strings: [Str]) -> List<Term> { strings.map(letters => term(letters, 1.0)) }

// With the most conflicts first, these take three groups.
fn two_letters() -> List<Term> { of_weight_one(["IIX", "IIZ", "IXX", "XXI", "ZII", "ZZI"]) }

test "an unmixed sum with more groups than letters is grouped afresh" {
  expect outline(two_letters(), 11) == [("XXX", [0, 2, 3], 3.0, 6), ("ZZZ", [1, 4, 5], 3.0, 5)]
  expect plan(two_letters(), 2).runs == [1, 1]
}

test "only the combined terms count as mixed, or as using a letter" {
  more = [term("III", 5.0), term("XYZ", 1.0), term("XYZ", -1.0), term("YII", 0.0)]
  expect outline(two_letters() + more, 11)
    == [("XXX", [0, 2, 3, 6], 3.0, 6), ("ZZZ", [1, 4, 5], 3.0, 5)]
}

test "a mixed sum keeps its groups" {
  expect outline(two_letters() + [term("XYZ", 1.0)], 10)
    == [("XXX", [0, 2, 3], 3.0, 4), ("XYZ", [1, 6], 2.0, 3), ("ZZI", [4, 5], 2.0, 3)]
}

test "an unmixed sum keeps its groups if they're few enough" {
  given = [term("XII", 1.0), term("IYI", 1.0), term("YIY", 1.0), term("IZZ", 2.0)]
  expect outline(given, 12) == [("XZZ", [0, 3], 3.0, 7), ("YYY", [1, 2], 2.0, 5)]
}

test "groups that are formed afresh come in the order X, Y, Z if they weigh the same" {
  expect outline(of_weight_one(["IYYI", "IZIZ", "XIIX", "XIXI", "YIIY", "ZIII"]), 100)
    == [("XIXX", [2, 3], 2.0, 34), ("YYYY", [0, 4], 2.0, 33), ("ZZIZ", [1, 5], 2.0, 33)]
}

test "a term that's grouped afresh joins another letter's group if it fits" {
  given = two_letters().map(kept => term(kept.letters + "I", 1.0)) + [term("IIIZ", 1.0)]
  expect outline(given, 9) == [("XXXZ", [0, 2, 3, 6], 4.0, 5), ("ZZZI", [1, 4, 5], 3.0, 4)]
}

type Letter = Int where 0 <= it < 4

// Generated floats don't add up to an overflow by themselves, so a few of the largest are added.
type HugeCount = Int where 0 <= it <= 2

test "any weights give a plan or a refusal, and never a panic" (
  drawn: List<([Letter; 3], F64)>,
  huge_count: HugeCount,
  spare: u32,
) {
  var given = drawn.map(((letters, weight)) => {
    term(letters.map(letter => "IXYZ"[letter]).utf8_lossy(), weight)
  })

  given.grow_by(huge_count, term("XYZ", F64.max_value()))

  budget = given.size + spare
  for is_frugal in [false, true] { expect_plan_or_refusal(given, budget, is_frugal) }
}

fn either_plan(given: [Term], budget: Int, is_frugal: Bool) -> Plan {
  if is_frugal { frugal_plan(given, budget) } else { plan(given, budget) }
}

fn expect_plan_or_refusal(given: [Term], budget: Int, is_frugal: Bool) {
  made = either_plan(given, budget, is_frugal) catch e {
    match e {
      TermError(:not_finite(index)) => expect not given[index].weight.is_finite()
      TermError(:too_heavy) => expect given.any(each => each.weight.abs() > 1e300)
      BudgetError(:nothing_to_measure) => expect Observable(given).terms.is_empty()
      else => panic("refused with {e}")
    }

    return
  }

  expect made.groups.all(group => group.weight.is_finite())
  expect made.runs.sum() == budget
  expect made.runs.reversed().is_sorted()
}

test "weights that only just fit are planned, and the next size up is refused" {
  (half, last_bit) = (F64.max_value() / 2.0, F64(2).pow(971.0))
  given = [term("XII", half), term("IXI", -half), term("IIX", last_bit / 4.0), term("ZZZ", 1.0)]
  made = plan(given, 10)
  expect made.groups.map(group => group.weight) == [F64.max_value(), 1.0] and made.runs == [9, 1]
  expect plan(given + [term("IIX", last_bit / 4.0)], 10) fails TermError.too_heavy
}

fn expect_plain_answers(given: [Term]) {
  combined = plain.combine(given)
  observable = Observable(given)
  expect observable.terms == combined

  strings = combined.map(kept => kept.letters)
  expect observable.conflicts().counts()
    == List.filled_by(strings.size, at => plain.neighbors(strings, at).size)

  groups = plain.groups(combined)
  expect observable.groups() == groups
  if groups.any(group => group.weight > 0.0) {
    runs = plain.divide(groups.map(group => group.weight), 100_000_000)
    expect plan(given, 100_000_000) == Plan { terms: combined, groups, runs }
  }

  frugal = plain.frugal_groups(combined)
  expect observable.frugal_groups() == frugal
  if frugal.any(group => group.weight > 0.0) {
    runs = plain.divide(frugal.map(group => group.weight), 100_000_000)
    expect frugal_plan(given, 100_000_000) == Plan { terms: combined, groups: frugal, runs }
  }
}

type Count = Int where 0 <= it <= 80
type Width = Int where 0 <= it <= 140

test "every answer matches the plain version's" (
  seed: u64,
  count: Count,
  width: Width,
  most: u8,
  has_chains: Bool,
) {
  strings = if has_chains {
    plain.random_chains(seed, count + 1, width, most % 5)
  } else {
    plain.random_strings(seed, count + 1, width, most)
  }

  expect_plain_answers(plain.random_sum(seed, strings, 2 * count))
}

test "they match for an unmixed sum, which gets no more groups than it has letters" (
  seed: u64,
  count: Count,
  width: Width,
  most: u8,
) {
  used = ["XYZ", "XYZ", "XY", "XZ", "YZ", "Y"][Int(seed % 6)]
  strings = plain.random_unmixed(seed, count + 1, width, 1 + most % 4, used)
  given = plain.random_sum(seed, strings, 2 * count)
  expect_plain_answers(given)

  observable = Observable(given)
  letter_count = plain.letters_used(observable.terms.map(kept => kept.letters))
  expect observable.groups().size <= max(letter_count, 1)
}

test "they match at each width where the packing changes" {
  width = each(1, 7, 8, 15, 16, 17, 31, 32, 33, 63, 64, 65, 127, 128, 129, 200)
  strings = plain.random_chains(3, 40, width, 3) + plain.random_strings(3, 20, width, 2 * width)
  expect_plain_answers(plain.random_sum(u64(each(0..5)), strings, 100))
}

fn root(number: F64) -> F64 { number.sqrt() }

test "a frugal plan lets the largest terms share a group, even if that takes more groups" {
  given = [term("ZI", 4.0), term("IZ", -3.0), term("ZX", 1.0), term("XZ", 1.0), term("II", 9.0)]
  expect outline_of(frugal_plan(given, 74))
    == [("ZZ", [0, 1, 4], 5.0, 52), ("XZ", [3], 1.0, 11), ("ZX", [2], 1.0, 11)]
  expect Observable(given).frugal_groups() == frugal_plan(given, 74).groups

  expect frugal_plan(given, 2) fails BudgetError.too_few_runs(3)
  ordinary = plan(given, 2).groups.map(group => group.terms)
  expect plain.total_spread(given, ordinary) == root(17.0) + root(10.0)
}

test "a frugal plan keeps the ordinary groups if they have less spread" {
  given = [term("XII", 4.0), term("IZI", 4.0)]
    + ["IXI", "ZII", "XXY", "ZZY"].map(letters => term(letters, 3.0))
  expect outline_of(frugal_plan(given, 21))
    == [("XXY", [0, 2, 4], root(34.0), 11), ("ZZY", [1, 3, 5], root(34.0), 10)]
}

test "a frugal plan keeps an unmixed sum's groups, even if others have less spread" {
  given = [term("XI", 12.0), term("IZ", 5.0), term("XX", 1.0), term("ZZ", 1.0)]
  expect outline_of(frugal_plan(given, 20))
    == [("XX", [0, 2], root(145.0), 14), ("ZZ", [1, 3], root(26.0), 6)]
}

test "frugal groups are listed by their spreads" {
  given = [term("ZII", 2.0), term("IZI", 2.0), term("IIZ", 1.0), term("XXX", 4.0)]
  expect outline_of(frugal_plan(given, 16)) == [("XXX", [3], 4.0, 9), ("ZZZ", [0, 1, 2], 3.0, 7)]
  expect plan(given, 16).groups[0].setting == "ZZZ"
}

test "frugal groups of equal spread are listed as they were formed, and not by their sums" {
  given = [term("ZI", 3.0), term("IZ", 4.0), term("XX", 5.0)]
  expect outline_of(frugal_plan(given, 3)) == [("XX", [2], 5.0, 2), ("ZZ", [0, 1], 5.0, 1)]
}

test "a frugal plan refuses what an ordinary one does" {
  expect frugal_plan([term("X", 1.0), term("X", -1.0)], 10) fails BudgetError.nothing_to_measure
  expect frugal_plan([term("XI", 1e308), term("IX", 1e308)], 10) fails TermError.too_heavy
  expect frugal_plan([term("Q", 1.0)], 10) fails TermError.bad_letter(0, 0)
  expect frugal_plan([], 0) == Plan { terms: [], groups: [], runs: [] }
  expect frugal_plan([term(each("", "III"), 2.0)], 10).runs == [10]
}
