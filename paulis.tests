import ./src/helpers { counted, printed, term }
import ./src/plain

test "a plan combines, groups and divides" {
  given = [term("ZI", 1.0), term("XX", -1.0), term("YY", 0.0), term("IZ", 1.5), term("ZI", 0.5)]
  expect plan(given, 102) == Plan {
    terms: [term("ZI", 1.5), term("XX", -1.0), term("IZ", 1.5)],
    groups: [
      Group { setting: "ZZ", terms: [0, 2], weight: 3.0 },
      Group { setting: "XX", terms: [1], weight: 1.0 },
    ],
    runs: [76, 26],
  }
}

test "conflicts are between the combined terms" {
  observable = Observable([term("XI", 1.0), term("YY", 0.0), term("XI", 1.0), term("ZZ", 1.0)])
  expect observable.conflicts().size() == 2 and observable.conflicts().has(0, 1)
}

test "a plan says why it can't be made" {
  expect plan([term("X", 1.0), term("Z", 1.0)], 1) fails BudgetError.too_few_runs(2)
  expect plan([term("X", 1.0), term("X", -1.0)], 10) fails BudgetError.nothing_to_measure
  expect plan([term("XI", 1e308), term("IX", 1e308)], 10) fails TermError.too_heavy
  expect plan([term("Q", 1.0)], 10) fails TermError.bad_letter(0, 0)
}

test "a sum that's only a constant still gets its budget" {
  expect plan([term(each("", "III"), 2.0)], 10).runs == [10]
}

test "no terms and no budget make an empty plan" {
  expect plan([], 0) == Plan { terms: [], groups: [], runs: [] }
}

// Each group's setting, terms, weight and runs.
type Outline = List<(Text, List<Size>, F64, Int)>

fn outline(given: [Term], budget: Int) -> Outline { outline_of(plan(given, budget)) }

fn outline_of(made: Plan) -> Outline {
  List.filled_by(made.groups.size, at => {
    group = made.groups[at]
    (group.setting, group.terms, group.weight, made.runs[at])
  })
}

test "terms with equally many conflicts go by their letters, and not their weights" {
  given = [term("XI", 4.0), term("ZI", 1.0), term("IX", 2.0), term("IZ", 3.0)]
  expect outline(given, 12) == [("XX", [0, 2], 6.0, 7), ("ZZ", [1, 3], 4.0, 5)]
}

test "a chain with unequal couplings gets three groups" {
  given = List.filled_by(3 * 49, number => {
    site = number / 3
    coupling = ["XX", "YY", "ZZ"][number % 3]
    term("I".repeat(site) + coupling + "I".repeat(48 - site), F64(1 + 7 * number % 31))
  })

  expect Observable(given).groups().map(group => (group.setting, group.terms.size, group.weight))
    == [("Z".repeat(50), 49, 817.0), ("Y".repeat(50), 49, 784.0), ("X".repeat(50), 49, 751.0)]
}

fn of_weight_one(strings: [Str]) -> List<Term> { strings.map(letters => term(letters, 1.0)) }

// With the most conflicts first, these take three groups.
fn two_letters() -> List<Term> { of_weight_one(["IIX", "IIZ", "IXX", "XXI", "ZII", "ZZI"]) }

test "an unmixed sum with more groups than letters is grouped afresh" {
  expect outline(two_letters(), 11) == [("XXX", [0, 2, 3], 3.0, 6), ("ZZZ", [1, 4, 5], 3.0, 5)]
  expect plan(two_letters(), 2).runs == [1, 1]
}

test "only the combined terms count as mixed, or as using a letter" {
  more = [term("III", 5.0), term("XYZ", 1.0), term("XYZ", -1.0), term("YII", 0.0)]
  expect outline(two_letters() + more, 11)
    == [("XXX", [0, 2, 3, 6], 3.0, 6), ("ZZZ", [1, 4, 5], 3.0, 5)]
}

test "a mixed sum keeps its groups" {
  expect outline(two_letters() + [term("XYZ", 1.0)], 10)
    == [("XXX", [0, 2, 3], 3.0, 4), ("XYZ", [1, 6], 2.0, 3), ("ZZI", [4, 5], 2.0, 3)]
}

test "an unmixed sum keeps its groups if they're few enough" {
  given = [term("XII", 1.0), term("IYI", 1.0), term("YIY", 1.0), term("IZZ", 2.0)]
  expect outline(given, 12) == [("XZZ", [0, 3], 3.0, 7), ("YYY", [1, 2], 2.0, 5)]
}

test "groups that are formed afresh come in the order X, Y, Z if they weigh the same" {
  expect outline(of_weight_one(["IYYI", "IZIZ", "XIIX", "XIXI", "YIIY", "ZIII"]), 100)
    == [("XIXX", [2, 3], 2.0, 34), ("YYYY", [0, 4], 2.0, 33), ("ZZIZ", [1, 5], 2.0, 33)]
}

test "a term that's grouped afresh joins another letter's group if it fits" {
  given = two_letters().map(kept => term(kept.letters + "I", 1.0)) + [term("IIIZ", 1.0)]
  expect outline(given, 9) == [("XXXZ", [0, 2, 3, 6], 4.0, 5), ("ZZZI", [1, 4, 5], 3.0, 4)]
}

type Letter = Int where 0 <= it < 4

// Generated floats don't add up to an overflow by themselves, so a few of the largest are added.
type HugeCount = Int where 0 <= it <= 2

test "any weights give a plan or a refusal, and never a panic" (
  drawn: List<([Letter; 3], F64)>,
  huge_count: HugeCount,
  spare: u32,
) {
  var given = drawn.map(((letters, weight)) => {
    term(letters.map(letter => "IXYZ"[letter]).utf8_lossy(), weight)
  })

  given.grow_by(huge_count, term("XYZ", F64.max_value()))

  budget = given.size + spare
  for is_frugal in [false, true] { expect_plan_or_refusal(given, budget, is_frugal) }
}

fn either_plan(given: [Term], budget: Int, is_frugal: Bool) -> Plan {
  if is_frugal { frugal_plan(given, budget) } else { plan(given, budget) }
}

fn expect_plan_or_refusal(given: [Term], budget: Int, is_frugal: Bool) {
  made = either_plan(given, budget, is_frugal) catch e {
    match e {
      TermError(:not_finite(index)) => expect not given[index].weight.is_finite()
      TermError(:too_heavy) => expect given.any(each => each.weight.abs() > 1e300)
      BudgetError(:nothing_to_measure) => expect Observable(given).terms.is_empty()
      else => panic("refused with {e}")
    }

    return
  }

  expect made.groups.all(group => group.weight.is_finite())
  expect made.runs.sum() == budget
  expect made.runs.reversed().is_sorted()
}

test "weights that only just fit are planned, and the next size up is refused" {
  (half, last_bit) = (F64.max_value() / 2.0, F64(2).pow(971.0))
  given = [term("XII", half), term("IXI", -half), term("IIX", last_bit / 4.0), term("ZZZ", 1.0)]
  made = plan(given, 10)
  expect made.groups.map(group => group.weight) == [F64.max_value(), 1.0] and made.runs == [9, 1]
  expect plan(given + [term("IIX", last_bit / 4.0)], 10) fails TermError.too_heavy
}

fn expect_plain_answers(given: [Term]) {
  combined = plain.combine(given)
  observable = Observable(given)
  expect observable.terms == combined

  strings = combined.map(kept => kept.letters)
  expect observable.conflicts().counts()
    == List.filled_by(strings.size, at => plain.neighbors(strings, at).size)

  groups = plain.groups(combined)
  expect observable.groups() == groups
  if groups.any(group => group.weight > 0.0) {
    runs = plain.divide(groups.map(group => group.weight), 100_000_000)
    expect plan(given, 100_000_000) == Plan { terms: combined, groups, runs }
  }

  frugal = plain.frugal_groups(combined)
  expect observable.frugal_groups() == frugal
  if frugal.any(group => group.weight > 0.0) {
    runs = plain.divide(frugal.map(group => group.weight), 100_000_000)
    expect frugal_plan(given, 100_000_000) == Plan { terms: combined, groups: frugal, runs }
  }
}

type Count = Int where 0 <= it <= 80
type Width = Int where 0 <= it <= 140

test "every answer matches the plain version's" (
  seed: u64,
  count: Count,
  width: Width,
  most: u8,
  has_chains: Bool,
) {
  strings = if has_chains {
    plain.random_chains(seed, count + 1, width, most % 5)
  } else {
    plain.random_strings(seed, count + 1, width, most)
  }

  expect_plain_answers(plain.random_sum(seed, strings, 2 * count))
}

test "they match for an unmixed sum, which gets no more groups than it has letters" (
  seed: u64,
  count: Count,
  width: Width,
  most: u8,
) {
  used = ["XYZ", "XYZ", "XY", "XZ", "YZ", "Y"][Int(seed % 6)]
  strings = plain.random_unmixed(seed, count + 1, width, 1 + most % 4, used)
  given = plain.random_sum(seed, strings, 2 * count)
  expect_plain_answers(given)

  observable = Observable(given)
  letter_count = plain.letters_used(observable.terms.map(kept => kept.letters))
  expect observable.groups().size <= max(letter_count, 1)
}

test "they match at each width where the packing changes" {
  width = each(1, 7, 8, 15, 16, 17, 31, 32, 33, 63, 64, 65, 127, 128, 129, 200)
  strings = plain.random_chains(3, 40, width, 3) + plain.random_strings(3, 20, width, 2 * width)
  expect_plain_answers(plain.random_sum(u64(each(0..5)), strings, 100))
}

fn root(number: F64) -> F64 { number.sqrt() }

test "a frugal plan lets the largest terms share a group, even if that takes more groups" {
  given = [term("ZI", 4.0), term("IZ", -3.0), term("ZX", 1.0), term("XZ", 1.0), term("II", 9.0)]
  expect outline_of(frugal_plan(given, 74))
    == [("ZZ", [0, 1, 4], 5.0, 52), ("XZ", [3], 1.0, 11), ("ZX", [2], 1.0, 11)]
  expect Observable(given).frugal_groups() == frugal_plan(given, 74).groups

  expect frugal_plan(given, 2) fails BudgetError.too_few_runs(3)
  ordinary = plan(given, 2).groups.map(group => group.terms)
  expect plain.total_spread(given, ordinary) == root(17.0) + root(10.0)
}

test "a frugal plan keeps the ordinary groups if they have less spread" {
  given = [term("XII", 4.0), term("IZI", 4.0)]
    + ["IXI", "ZII", "XXY", "ZZY"].map(letters => term(letters, 3.0))
  expect outline_of(frugal_plan(given, 21))
    == [("XXY", [0, 2, 4], root(34.0), 11), ("ZZY", [1, 3, 5], root(34.0), 10)]
}

test "a frugal plan keeps an unmixed sum's groups, even if others have less spread" {
  given = [term("XI", 12.0), term("IZ", 5.0), term("XX", 1.0), term("ZZ", 1.0)]
  expect outline_of(frugal_plan(given, 20))
    == [("XX", [0, 2], root(145.0), 14), ("ZZ", [1, 3], root(26.0), 6)]
}

test "frugal groups are listed by their spreads" {
  given = [term("ZII", 2.0), term("IZI", 2.0), term("IIZ", 1.0), term("XXX", 4.0)]
  expect outline_of(frugal_plan(given, 16)) == [("XXX", [3], 4.0, 9), ("ZZZ", [0, 1, 2], 3.0, 7)]
  expect plan(given, 16).groups[0].setting == "ZZZ"
}

test "frugal groups of equal spread are listed as they were formed, and not by their sums" {
  given = [term("ZI", 3.0), term("IZ", 4.0), term("XX", 5.0)]
  expect outline_of(frugal_plan(given, 3)) == [("XX", [2], 5.0, 2), ("ZZ", [0, 1], 5.0, 1)]
}

test "a frugal plan refuses what an ordinary one does" {
  expect frugal_plan([term("X", 1.0), term("X", -1.0)], 10) fails BudgetError.nothing_to_measure
  expect frugal_plan([term("XI", 1e308), term("IX", 1e308)], 10) fails TermError.too_heavy
  expect frugal_plan([term("Q", 1.0)], 10) fails TermError.bad_letter(0, 0)
  expect frugal_plan([], 0) == Plan { terms: [], groups: [], runs: [] }
  expect frugal_plan([term(each("", "III"), 2.0)], 10).runs == [10]
}

// Its groups are ZZ, of weight 3, and XX, of weight 1.
fn two_groups() -> List<Term> { [term("ZI", 1.5), term("XX", -1.0), term("IZ", 1.5)] }

test "a plan's runs can be whole batches" {
  expect outline_of(plan_in_batches(two_groups(), 1000, 100))
    == [("ZZ", [0, 2], 3.0, 700), ("XX", [1], 1.0, 300)]
  expect plan_in_batches(two_groups(), 1000, 1).runs == [750, 250]
  expect plan_in_batches(two_groups(), 200, 100).runs == [100, 100]
}

test "a frugal plan in batches keeps its groups" {
  given = [term("ZI", 4.0), term("IZ", -3.0), term("ZX", 1.0), term("XZ", 1.0), term("II", 9.0)]
  made = frugal_plan_in_batches(given, 850, 50)
  expect made == Plan { ..frugal_plan(given, 850), runs: [550, 150, 150] }
  expect made.groups.map(group => group.setting) == ["ZZ", "XZ", "ZX"]
}

fn either_in_batches(given: [Term], budget: Int, size: Int, is_frugal: Bool) -> Plan {
  if is_frugal {
    frugal_plan_in_batches(given, budget, size)
  } else {
    plan_in_batches(given, budget, size)
  }
}

test "a plan in batches refuses bad terms, then the batch size, and then the budget" {
  (given, is_frugal) = (two_groups(), each(false, true))
  expect either_in_batches([term("ZW", 1.0)], 1000, 0, is_frugal) fails TermError.bad_letter(0, 1)
  expect either_in_batches(given, each(1, 1000), each(0, -100), is_frugal) fails BatchError.bad_size
  expect either_in_batches(given, each(100, 150), 100, is_frugal) fails :needs_larger_budget(200)
  expect either_in_batches([], 1050, 100, is_frugal) fails BudgetError.nothing_to_measure
  expect either_in_batches(given, 1050, 100, is_frugal) fails BatchError.not_whole
}

test "a budget that's too small is told whether each group needs a run or a batch" {
  (budget, size, reason) = each(
    (150, 100, "the budget has to be at least 200, so that each group has a batch"),
    (1, 1, "the budget has to be at least 2, so that each group has a run"),
  )
  (given, is_frugal) = (two_groups(), each(false, true))
  expect printed(() => either_in_batches(given, budget, size, is_frugal)) == reason
  expect printed(() => divide_runs_in_batches([3.0, 1.0], budget, size)) == reason
  if size == 1 {
    expect printed(() => either_plan(given, budget, is_frugal)) == reason
  }
}

test "a batch size changes only a plan's runs, and a size of 1 changes nothing" (
  seed: u64,
  count: Count,
  spare: u32,
  less: u16,
  is_frugal: Bool,
) {
  given = plain.random_sum(seed, plain.random_strings(seed, count + 1, 6, 4), count)
    + [term("XYZXYZ", 1.0)]
  (batch_count, size) = (given.size + spare, Int(less) + 1)
  made = either_plan(given, batch_count, is_frugal)
  expect either_in_batches(given, batch_count, 1, is_frugal) == made
  expect either_in_batches(given, batch_count * size, size, is_frugal)
    == Plan { ..made, runs: made.runs.map(each => each * size) }
}

test "batches of 1 are divided or refused just as runs are" (drawn: List<F64>, budget: Int) {
  for weights in [drawn, drawn.map(weight => weight.abs()), []] {
    expect printed(() => divide_runs_in_batches(weights, budget, 1))
      == printed(() => divide_runs(weights, budget))
  }
}

fn is_close(found: F64, expected: F64) -> Bool {
  (found - expected).abs() <= 1e-14 * expected.abs()
}

// Its groups are ZZ [0, 1] and XX [2, 3], whose weight doesn't show the constant.
fn small_plan(
  is_frugal: Bool = false,
  xx_weight: F64 = 2.0,
  constant: F64 = 7.0,
  scale: F64 = 1.0,
) -> Plan {
  given = [term("ZI", 4.0), term("IZ", -3.0), term("XX", xx_weight), term("II", constant)]
  either_plan(given.map(kept => term(kept.letters, kept.weight * scale)), 100, is_frugal)
}

fn small_outcomes() -> List<List<Outcome>> {
  [counted([("00", 2), ("10", 1), ("00", 1), ("11", 0)]), counted([("01", 1)])]
}

test "either plan gives the estimate, the deviations and the error" {
  made = small_plan(each(false, true))
  expect made.groups.map(group => (group.setting, group.terms)) == [("ZZ", [0, 1]), ("XX", [2, 3])]

  found = estimate(made, small_outcomes())
  expect found.value == 4.0 and found.deviations == [root(18.25), 2.0]
  expect is_close(found.error, root(8.5625))
}

test "an estimate's counts needn't be whole batches" {
  is_frugal = each(false, true)
  made = small_plan(is_frugal)
  expect estimate(either_in_batches(made.terms, 1000, 100, is_frugal), small_outcomes())
    == estimate(made, small_outcomes())
}

test "a huge constant changes only the estimate" {
  is_frugal = each(false, true)
  expect estimate(small_plan(is_frugal, constant: 1e15), small_outcomes()) == Estimate {
    ..estimate(small_plan(is_frugal), small_outcomes()),
    value: 999_999_999_999_997.0,
  }

  far_apart = either_plan([term("Z", 1e-200), term("I", 1e300)], 1, is_frugal)
  expect estimate(far_apart, [counted([("1", 1)])])
    == Estimate { value: 1e300, deviations: [1e-200], error: 1e-200 }
}

test "huge or tiny weights scale every answer" {
  scale = each(1e200, 1e-200)
  found = estimate(small_plan(each(false, true), scale: scale), small_outcomes())
  expect is_close(found.value, 4.0 * scale) and is_close(found.error, root(8.5625) * scale)
  expect is_close(found.deviations[0], root(18.25) * scale) and found.deviations[1] == 2.0 * scale
}

test "a deviation shows whether a group's terms cancel or move together" {
  made = frugal_plan([term("ZII", 3.0), term("IZI", 3.0)], 1)
  expect made.groups.map(group => group.setting) == ["ZZI"]

  (first, second, count, variance) = each(
    ("010", "101", 9, 1.0),
    ("000", "110", 9, 37.0),
    ("000", "110", 1_000_000_000_000_000, 36.0 + 9e-15),
  )
  found = estimate(made, [counted([(first, count), (second, count)])])
  expect found.value == 0.0 and is_close(found.deviations[0], root(variance))
  expect is_close(found.error, root(variance / F64(2 * count)))
}

test "the wrong number of lists is refused, whatever is in them" {
  made = small_plan(each(false, true))
  expect estimate(made, small_outcomes()[..1]) fails :wrong_list_count(1, 2)
  expect estimate(made, [[], [], []]) fails :wrong_list_count(3, 2)
}

test "the first group with a fault is named" {
  (made, good) = (small_plan(each(false, true)), small_outcomes()[0])
  expect estimate(made, [good, []]) fails :no_runs(1)
  expect estimate(made, [good, counted([("01", 0)])]) fails :no_runs(1)
  expect estimate(made, [good, counted([(each("0", "011", "0X"), 1)])]) fails :bad_outcome(1)
  expect estimate(made, [good, counted([("01", -1)])]) fails :negative_count(1)
  expect estimate(made, [good, counted([("01", 1 << 62), ("10", 1 << 62)])]) fails :too_many_runs(1)
  expect estimate(made, [[], []]) fails :no_runs(0)
  expect estimate(made, [[], counted([("0X", 1)])]) fails :no_runs(0)
}

test "a constant alone is certain, and so is the empty sum" {
  (letters, bits) = each(("II", "01"), ("", ""))
  expect estimate(plan([term(letters, 7.0)], 1), [counted([(bits, 1)])])
    == Estimate { value: 7.0, deviations: [0.0], error: 0.0 }
  expect estimate(plan([], 0), []) == Estimate { value: 0.0, deviations: [], error: 0.0 }
}

test "an estimate is refused as too large only if one of its answers is" {
  largest = F64.max_value()
  made = frugal_plan([term("Z", largest)], 1)
  expect estimate(made, [counted([("1", 1)])])
    == Estimate { value: -largest, deviations: [largest], error: largest }
  expect is_close(
    estimate(made, [counted([("0", 9), ("1", 1)])]).deviations[0],
    root(0.46) * largest,
  )
  expect estimate(made, [counted([("0", 1), ("1", 1)])]) fails :too_large
}

test "a small term still counts among large ones that cancel" {
  made = plan([term("ZI", 1e200), term("IZ", 1e-200), term("XI", 1e200)], 2)
  expect estimate(made, [counted([("01", 3)]), counted([("11", 5)])]).value == -1e-200
}

fn only(bits: Str) -> List<Outcome> { counted([(bits, 1000)]) }

test "a plan whose light group was removed is refused, and doesn't lose its constant" {
  var made = small_plan(xx_weight: 0.001)
  expect estimate(made, [only("00"), only("00")]).value == 8.001
  made.groups.truncate(1)
  expect estimate(made, [only("00")]) fails :not_listed_once(2)
}

fn regrouped(groups: [(Str, List<Size>)]) -> Plan {
  Plan {
    ..small_plan(xx_weight: 0.001),
    groups: groups.map(((setting, members)) => Group { setting, terms: members, weight: 0.0 }),
  }
}

fn expect_refused(groups: [(Str, List<Size>)], reason: EstimateError) {
  made = regrouped(groups)
  for lists in [made.groups.map(group => labelled(group.setting, only("00"))), []] {
    expect estimate(made, lists.map(list => list.outcomes)) fails reason
    expect estimate_labelled(made, lists) fails reason
  }
}

test "the first term that isn't listed exactly once is named, whatever the lists are" {
  expect_refused([("ZZ", [0, 1])], :not_listed_once(2))
  expect_refused([("ZZ", [0, 1]), ("XX", [2, 3]), ("ZZ", [0, 1])], :not_listed_once(0))
  expect_refused([("ZZ", [0, 1, 1]), ("XX", [2])], :not_listed_once(1))
  expect_refused([], :not_listed_once(0))
}

test "the first group that can't measure its terms is named before that" {
  expect_refused([("ZZ", [0, 1, 2, 3])], :bad_group(0))
  expect_refused([("ZZ", [0, 1]), ("XX", [2, each(4, 9)])], :bad_group(1))
  expect_refused([("ZZ", [0, 1]), (each("XXI", "X", "XI", "xx"), [2, 3])], :bad_group(1))
  expect_refused([("ZZ", [0, 0]), ("III", [3]), ("ZZ", [2])], :bad_group(1))
}

test "an edited plan that measures each term once still gives its estimate" {
  for made in [
    regrouped([("XX", [2, 3]), ("ZZ", [0, 1])]),
    regrouped([("ZZ", [0, 1, 3]), ("XX", [2])]),
    regrouped([("ZY", [3, 0]), ("XZ", [1]), ("YY", []), ("XX", [2])]),
  ] {
    expect estimate(made, made.groups.map(_ => only("00"))).value == 8.001
  }
}

fn labelled(setting: Str, seen: [Outcome]) -> Labelled { Labelled { setting, outcomes: seen } }

// The group X comes first if its weight is over 2.
fn z_and_x(x_weight: F64) -> Plan { plan([term("Z", 2.0), term("X", x_weight)], 100) }

test "labelled lists go to their own groups, in either order and whatever the weights are" {
  var lists = [labelled("Z", only("0")), labelled("X", counted([("0", 500), ("1", 500)]))]
  expect estimate(z_and_x(3.0), lists.map(list => list.outcomes)).value == 3.0
  if each(false, true) { lists.reverse() }

  light = estimate_labelled(z_and_x(1.0), lists)
  expect light.value == 2.0 and light.error.is_near(0.03170173, 5e-9)

  heavy = estimate_labelled(z_and_x(3.0), lists)
  expect heavy.value == 2.0 and heavy.error.is_near(0.09493682, 5e-9)
  expect heavy.deviations[0].is_near(3.0015, 5e-7) and heavy.deviations[1].is_near(0.06324555, 5e-9)
}

test "labelled lists are refused for their number, then a group with none, and then a fault" {
  (made, good) = (z_and_x(3.0), only("0"))
  (x, y, z) = (labelled("X", good), labelled("Y", good), labelled("Z", good))
  expect estimate_labelled(made, [z]) fails :wrong_list_count(1, 2)
  expect estimate_labelled(made, [x, y, z]) fails :wrong_list_count(3, 2)
  expect estimate_labelled(made, [z, y]) fails :no_list(0)
  expect estimate_labelled(made, [each(x, labelled("X", [])), each(x, y)]) fails :no_list(1)
  expect estimate_labelled(made, [labelled("Z", []), x]) fails :no_runs(1)
  expect estimate_labelled(made, [labelled("Z", []), labelled("X", [])]) fails :no_runs(0)
}

test "a label has to be exactly the setting, and not just one that measures its terms" {
  list = labelled(each("ZZ", "Z", "zi", "ZI ", ""), only("00"))
  expect estimate_labelled(plan([term("ZI", 1.0)], 1), [list]) fails :no_list(0)
}

test "groups that share a setting take its lists in order" {
  made = regrouped([("ZZ", [0]), ("ZZ", [1]), ("XX", [2, 3])])
  xx = labelled("XX", only("00"))
  (first, second) = (labelled("ZZ", only("00")), labelled("ZZ", only("01")))
  expect estimate_labelled(made, [xx, first, second]).value == 14.001
  expect estimate_labelled(made, [second, xx, first]).value == 8.001
  expect estimate_labelled(made, [xx, first, xx]) fails :no_list(1)
}

fn hundred_zs() -> List<Term> {
  List.filled_by(100, at => term("I".repeat(at) + "Z" + "I".repeat(99 - at), 1.0))
}

test "an error knows nothing of an outcome that no run saw" {
  found = estimate(plan(hundred_zs(), 252), [counted([("0".repeat(100), 252)])])
  expect found.value == 100.0 and found.error.is_near(0.03968254, 5e-9)
}

test "if terms vary together, a budget from their weight gives the error, unlike their spread's" {
  (is_frugal, error) = each((false, 0.1), (true, 1.0))
  made = either_plan(hundred_zs(), 1, is_frugal)
  budget = budget_for_error(made.groups.map(group => group.weight), 0.1)
  seen = counted([("0".repeat(100), budget / 2), ("1".repeat(100), budget - budget / 2)])
  expect estimate(made, [seen]).error.is_near(error, 1e-4 * error)
}
