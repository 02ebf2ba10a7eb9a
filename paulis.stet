// Groups quantum measurement terms that can share a run, and divides a budget of runs among them.
// From the outcomes of those runs, it estimates the terms' sum.

pub module

import ./src/rules
import ./src/batches
import ./src/budgets
import ./src/conflicts
import ./src/estimate_errors { are_usable }
import ./src/estimates
import ./src/grouping
import ./src/labels
import ./src/observable
import ./src/outcomes
import ./src/plans
import ./src/runs
import ./src/terms

pub type Term = terms.Term
pub type TermError = terms.TermError
pub type Observable = observable.Observable
pub type Conflicts = conflicts.Conflicts
pub type Group = grouping.Group
pub type Plan = plans.Plan
pub type BudgetError = runs.BudgetError
pub type BatchError = batches.BatchError
pub type TargetError = budgets.TargetError
pub type Outcome = outcomes.Outcome
pub type Labelled = labels.Labelled
pub type Estimate = estimates.Estimate
pub type EstimateError = estimate_errors.EstimateError

// Combines duplicates, groups the terms and divides the budget among the groups.
pub fn plan(given: [Term], budget: Int) -> Plan fails TermError | BudgetError {
  claim if succeeds {
    plans.is_for(result, given, :ordinary) and plans.spends(result, budget, batch_size: 1)
  }

  claim if fails TermError(error) { terms.is_reason(error, given) }
  claim if Observable(given) returns sum {
    succeeds == plans.can_spend(sum.groups(), budget, batch_size: 1)
      and if succeeds { plans.is_made_of(result, sum.terms, sum.groups()) }
  }

  plans.make(given, :ordinary, weights => divide_runs(weights, budget))
}

// Like `plan`, but with the frugal groups, whose weights are their spreads.
pub fn frugal_plan(given: [Term], budget: Int) -> Plan fails TermError | BudgetError {
  claim if succeeds {
    plans.is_for(result, given, :frugal) and plans.spends(result, budget, batch_size: 1)
  }

  claim if fails TermError(error) { terms.is_reason(error, given) }
  claim if Observable(given) returns sum {
    succeeds == plans.can_spend(sum.frugal_groups(), budget, batch_size: 1)
      and if succeeds { plans.is_made_of(result, sum.terms, sum.frugal_groups()) }
  }

  plans.make(given, :frugal, weights => divide_runs(weights, budget))
}

// Like `plan`, with the same terms and groups, but each group gets a whole number of batches.
pub fn plan_in_batches(given: [Term], budget: Int, batch_size: Int) -> Plan
    fails TermError | BudgetError | BatchError {
  claim if succeeds {
    plans.is_for(result, given, :ordinary) and plans.spends(result, budget, batch_size)
  }

  claim if fails TermError(error) { terms.is_reason(error, given) }
  claim if Observable(given) returns sum {
    succeeds == plans.can_spend(sum.groups(), budget, batch_size)
      and if succeeds { plans.is_made_of(result, sum.terms, sum.groups()) }
  }

  plans.make(given, :ordinary, weights => divide_runs_in_batches(weights, budget, batch_size))
}

// Like `frugal_plan`, with the same terms and groups, but each group gets a whole number of
// batches.
pub fn frugal_plan_in_batches(given: [Term], budget: Int, batch_size: Int) -> Plan
    fails TermError | BudgetError | BatchError {
  claim if succeeds {
    plans.is_for(result, given, :frugal) and plans.spends(result, budget, batch_size)
  }

  claim if fails TermError(error) { terms.is_reason(error, given) }
  claim if Observable(given) returns sum {
    succeeds == plans.can_spend(sum.frugal_groups(), budget, batch_size)
      and if succeeds { plans.is_made_of(result, sum.terms, sum.frugal_groups()) }
  }

  plans.make(given, :frugal, weights => divide_runs_in_batches(weights, budget, batch_size))
}

// Gives each group one run, and divides the rest of the budget in proportion to the weights. They
// can be the groups' own, or others, such as standard deviations from an earlier experiment.
pub fn divide_runs(weights: [F64], budget: Int) -> List<Int> fails BudgetError {
  claim succeeds == runs.can_divide(weights, budget)
  claim if succeeds { result.size == weights.size and result.sum() == budget }
  claim if succeeds {
    every count in result { count >= 1 }
  }

  claim if succeeds { runs.favors_heavier(weights, result) }
  claim if fails :too_few_runs(needed) { budget < needed and needed == weights.size }
  claim if fails :nothing_to_measure { weights.is_empty() }

  runs.divide(weights, budget)
}

// Like `divide_runs`, but each group gets a whole number of batches. The budget and the answers are
// still counted in runs.
pub fn divide_runs_in_batches(weights: [F64], budget: Int, batch_size: Int) -> List<Int>
    fails BudgetError | BatchError {
  claim succeeds == batches.can_divide(weights, budget, batch_size)
  claim if succeeds { result.size == weights.size and result.sum() == budget }
  claim if succeeds {
    batches.are_whole(result, batch_size) and runs.favors_heavier(weights, result)
  }

  claim if fails BatchError(reason) { batches.is_reason(reason, weights.size, budget, batch_size) }
  claim if fails BudgetError(:too_few_runs(needed)) {
    batch_size == 1 and budget < needed and needed == weights.size
  }

  batches.divide(weights, budget, batch_size)
}

// Each group gets as many batches as it would get runs, from a budget of that many runs.
pub proof fn batches_are_divided_as_runs(weights: [F64], budget: Int, batch_size: Int) {
  claim if divide_runs_in_batches(weights, budget, batch_size) returns batched {
    if divide_runs(weights, budget / batch_size) returns counts {
      every at in 0..weights.size { batched[at] == counts[at] * batch_size }
    }
  }
}

// Estimates the sum from a list of outcomes for each of the plan's groups, in order. The counts
// needn't match the plan's runs, and repeated outcomes add up, so rounds can be pooled.
// Careful: new weights can reorder the groups, and lists in the wrong order give a wrong answer.
// `estimate_labelled` rules that out.
pub fn estimate(measured: Plan, seen: [List<Outcome>]) -> Estimate fails EstimateError {
  claim if succeeds {
    are_usable(seen, measured.groups) and result.deviations.size == measured.groups.size
  }

  claim if succeeds { rules.is_grouping(measured.groups, measured.terms) }
  claim if succeeds {
    estimates.counts_each_once(result.value, measured.terms, measured.groups, seen)
  }

  claim if fails error {
    estimate_errors.is_reason(error, measured.terms, measured.groups, seen)
  }

  estimates.of(measured.terms, measured.groups, seen)
}

// Like `estimate`, but the lists may come in any order. Each goes to the group with exactly its
// setting, and groups that share a setting take its lists in order. Answers and refusals follow the
// plan's order of groups.
pub fn estimate_labelled(measured: Plan, lists: [Labelled]) -> Estimate fails EstimateError {
  spec seen = labels.in_plan_order(lists, measured.groups)

  claim if succeeds { rules.is_grouping(measured.groups, measured.terms) }
  claim if succeeds {
    estimates.counts_each_once(result.value, measured.terms, measured.groups, seen)
  }

  claim if succeeds {
    are_usable(seen, measured.groups) and result.deviations.size == measured.groups.size
  }

  claim if succeeds { lists.size == measured.groups.size }
  claim if fails error {
    estimate_errors.is_labelled_reason(error, measured.terms, measured.groups, lists)
  }

  estimates.of_labelled(measured.terms, measured.groups, lists)
}

// Labels only decide which list a group gets. Every answer is then the one that `estimate` gives.
pub proof fn labels_only_order_the_lists(measured: Plan, lists: [Labelled], seen: [List<Outcome>]) {
  require seen == labels.in_plan_order(lists, measured.groups)
  claim if estimate_labelled(measured, lists) returns found {
    if estimate(measured, seen) returns again { identical(again, found) }
  }
}

// Reordering outcomes, or splitting a count between repeats, changes no answer at all.
pub proof fn only_the_runs_matter(measured: Plan, a: [List<Outcome>], b: [List<Outcome>]) {
  require are_usable(a, measured.groups), are_usable(b, measured.groups)
  require every at in 0..measured.groups.size { outcomes.are_same_runs(a[at], b[at]) }
  claim if estimate(measured, a) returns found {
    if estimate(measured, b) returns again { identical(again, found) }
  }

  estimates.only_the_runs_matter(measured.terms, measured.groups, a, b)
}

// The budget that gives at most this error, if `divide_runs` divides it by the same deviations.
// Before any run, give it the groups' spreads, which are the frugal groups' weights. Those assume
// that terms vary independently. The ordinary groups' weights cover the worst case.
pub fn budget_for_error(deviations: [F64], error: F64) -> Int fails TargetError {
  claim if succeeds {
    budgets.is_valid(error) and runs.can_divide(deviations, result)
  }

  claim if fails reason { budgets.is_reason(reason, deviations, error) }

  budgets.for_error(deviations, error)
}

// Raises that budget to a whole number of batches. It gives at most this error, if
// `divide_runs_in_batches` divides it by the same deviations, with the same batch size.
pub fn budget_for_error_in_batches(deviations: [F64], error: F64, batch_size: Int) -> Int
    fails TargetError | BatchError {
  claim if succeeds {
    budgets.is_valid(error) and batches.can_divide(deviations, result, batch_size)
  }

  claim if fails TargetError(reason) {
    batch_size >= 1 and budgets.is_reason(reason, deviations, error)
  }

  claim if fails BatchError(reason) { batch_size < 1 and reason is :bad_size }
  claim if succeeds {
    if budget_for_error(deviations, error) returns budget {
      budget <= result < budget + (deviations.size + 1) * batch_size
    }
  }

  budgets.for_error_in_batches(deviations, error, batch_size)
}

// In batches of 1, the same budgets can be divided, and every answer is the usual one.
pub proof fn batches_of_one_change_no_answer(
  given: [Term],
  weights: [F64],
  budget: Int,
  error: F64,
) {
  claim batches.can_divide(weights, budget, 1) == runs.can_divide(weights, budget)
  claim if plan(given, budget) returns usual {
    if plan_in_batches(given, budget, 1) returns batched { identical(batched, usual) }
  }

  claim if frugal_plan(given, budget) returns usual {
    if frugal_plan_in_batches(given, budget, 1) returns batched { identical(batched, usual) }
  }

  claim if divide_runs(weights, budget) returns usual {
    if divide_runs_in_batches(weights, budget, 1) returns batched { identical(batched, usual) }
  }

  claim if budget_for_error(weights, error) returns usual {
    if budget_for_error_in_batches(weights, error, 1) returns batched { identical(batched, usual) }
  }
}
