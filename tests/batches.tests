// Plans whose runs come in whole batches.

import paulis { BatchError, BudgetError, Plan, Term, TermError, plan_in_batches }
import /src/helpers { printed, term }
import /src/plain
import ./fixtures { either_in_batches, either_plan, outline_of }

// Its groups are ZZ, of weight 3, and XX, of weight 1.
fn two_groups() -> List<Term> { [term("ZI", 1.5), term("XX", -1.0), term("IZ", 1.5)] }

type Count = Int where 0 <= it <= 80

test "a plan's runs can be whole batches" {
  expect outline_of(plan_in_batches(two_groups(), 1000, 100))
    == [("ZZ", [0, 2], 3.0, 700), ("XX", [1], 1.0, 300)]
  expect plan_in_batches(two_groups(), 1000, 1).runs == [750, 250]
  expect plan_in_batches(two_groups(), 200, 100).runs == [100, 100]
}

test "a frugal plan in batches keeps its groups" {
  given = [term("ZI", 4.0), term("IZ", -3.0), term("ZX", 1.0), term("XZ", 1.0), term("II", 9.0)]
  made = paulis.frugal_plan_in_batches(given, 850, 50)
  expect made == Plan { ..paulis.frugal_plan(given, 850), runs: [550, 150, 150] }
  expect made.groups.map(group => group.setting) == ["ZZ", "XZ", "ZX"]
}

test "at its smallest budget, a frugal plan has no batch to spare for its heavy group" {
  given = [term("ZI", 4.0), term("IZ", -3.0), term("ZX", 1.0), term("XZ", 1.0)]
  expect outline_of(plan_in_batches(given, 300, 100))
    == [("ZX", [0, 2], 5.0, 200), ("XZ", [1, 3], 4.0, 100)]
  expect outline_of(paulis.frugal_plan_in_batches(given, 300, 100))
    == [("ZZ", [0, 1], 5.0, 100), ("XZ", [3], 1.0, 100), ("ZX", [2], 1.0, 100)]
}

test "a weight that's cut to nothing doesn't decide a near tie, in runs or in batches" {
  expect paulis.divide_runs([3.0, 1.0, 1e-30], 5) == [3, 1, 1]
  expect paulis.divide_runs_in_batches([3.0, 1.0, 1e-30], 50, 10) == [30, 10, 10]
}

test "a plan in batches refuses bad terms, then the batch size, and then the budget" {
  (given, is_frugal) = (two_groups(), each(false, true))
  expect either_in_batches([term("ZW", 1.0)], 1000, 0, is_frugal) fails TermError.bad_letter(0, 1)
  expect either_in_batches(given, each(1, 1000), each(0, -100), is_frugal) fails BatchError.bad_size
  expect either_in_batches(given, each(100, 150), 100, is_frugal) fails :needs_larger_budget(200)
  expect either_in_batches([], 1050, 100, is_frugal) fails BudgetError.nothing_to_measure
  expect either_in_batches(given, 1050, 100, is_frugal) fails BatchError.not_whole
}

test "a budget that's too small is told whether each group needs a run or a batch" {
  (budget, size, reason) = each(
    (150, 100, "the budget has to be at least 200, so that each group has a batch"),
    (1, 1, "the budget has to be at least 2, so that each group has a run"),
  )
  (given, is_frugal) = (two_groups(), each(false, true))
  expect printed(() => either_in_batches(given, budget, size, is_frugal)) == reason
  expect printed(() => paulis.divide_runs_in_batches([3.0, 1.0], budget, size)) == reason
  if size == 1 {
    expect printed(() => either_plan(given, budget, is_frugal)) == reason
  }
}

test "a batch size changes only a plan's runs, and a size of 1 changes nothing" (
  seed: u64,
  count: Count,
  spare: u32,
  less: u16,
  is_frugal: Bool,
) {
  given = plain.random_sum(seed, plain.random_strings(seed, count + 1, 6, 4), count)
    + [term("XYZXYZ", 1.0)]
  (batch_count, size) = (given.size + spare, Int(less) + 1)
  made = either_plan(given, batch_count, is_frugal)
  expect either_in_batches(given, batch_count, 1, is_frugal) == made
  expect either_in_batches(given, batch_count * size, size, is_frugal)
    == Plan { ..made, runs: made.runs.map(each => each * size) }
}

test "batches of 1 are divided or refused just as runs are" (drawn: List<F64>, budget: Int) {
  for weights in [drawn, drawn.map(weight => weight.abs()), []] {
    expect printed(() => paulis.divide_runs_in_batches(weights, budget, 1))
      == printed(() => paulis.divide_runs(weights, budget))
  }
}
