// Divides a budget of runs in whole batches, for a device that runs a fixed number at a time.

import ./runs { BudgetError }

// Callers that give no batch size rely on a `BudgetError`'s cases and on their ranges, so these are
// kept apart. `needed` is the runs that a batch for each group takes. A huge one isn't a `Size`.
pub type BatchError =
  | bad_size
  | needs_larger_budget(needed: Size)
  | needs_huge_budget(needed: Int)
  | too_large
  | not_whole

BatchError is Shown {
  fn text(self) -> Text {
    match self {
      :bad_size => "the batch size has to be at least 1"
      :needs_larger_budget(needed) => asking_for(needed)
      :needs_huge_budget(needed) => asking_for(needed)
      :too_large => "a batch for each group takes more runs than a budget can hold"
      :not_whole => "the budget has to be a whole number of batches"
    }
  }
}

fn asking_for(needed: Int) -> Text {
  "the budget has to be at least {needed}, so that each group has a batch"
}

pub spec fn can_divide(weights: [F64], budget: Int, batch_size: Int) -> Bool {
  batch_size >= 1 and budget % batch_size == 0 and runs.can_divide(weights, budget / batch_size)
}

// Each count is a whole number of batches, and at least one.
pub spec fn are_whole(counts: [Int], batch_size: Int) -> Bool {
  batch_size >= 1 and every count in counts { count >= batch_size and count % batch_size == 0 }
}

// A bad size comes first, and a budget that isn't whole batches is only named if it's large enough.
pub spec fn is_reason(reason: BatchError, group_count: Int, budget: Int, batch_size: Int) -> Bool {
  least = group_count * batch_size
  match reason {
    :bad_size => batch_size < 1
    :needs_larger_budget(needed) => batch_size > 1 and budget < needed and needed == least
    :needs_huge_budget(needed) => budget < needed and needed == least and needed > 1 << 56
    :too_large => least > Int.max_value()
    :not_whole => batch_size >= 1 and 0 < least <= budget and budget % batch_size != 0
  }
}

// Gives each group one batch, and divides the other batches just as runs are divided.
pub fn divide(weights: [F64], budget: Int, batch_size: Int) -> List<Int>
    fails BudgetError | BatchError {
  claim succeeds == can_divide(weights, budget, batch_size)
  claim if succeeds { result.size == weights.size and result.sum() == budget }
  claim if succeeds {
    are_whole(result, batch_size) and runs.favors_heavier(weights, result)
  }

  claim if fails BatchError(reason) { is_reason(reason, weights.size, budget, batch_size) }
  claim if fails BudgetError(:too_few_runs(needed)) {
    batch_size == 1 and budget < needed and needed == weights.size
  }

  check_size(batch_size)
  runs.check_weights(weights)
  needed = weights.size.checked_mul(batch_size) else fail BatchError.too_large
  if budget < needed {
    if batch_size == 1 { fail BudgetError.too_few_runs(weights.size) }
    least = Size.of(needed) else fail BatchError.needs_huge_budget(needed)
    fail BatchError.needs_larger_budget(least)
  }

  if weights.is_empty() and budget > 0 { fail BudgetError.nothing_to_measure }
  if budget % batch_size != 0 { fail BatchError.not_whole }

  runs.divide(weights, budget / batch_size).map(count => count * batch_size)
}

pub fn check_size(batch_size: Int) fails BatchError {
  if batch_size < 1 { fail :bad_size }
}
