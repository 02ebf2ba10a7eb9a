// Works out the budget of runs that a wanted error takes.

import math
import ./batches { BatchError }
import ./runs

pub type TargetError = bad_error | bad_deviation(group: Size) | too_large

TargetError is Shown {
  fn text(self) -> Text {
    match self {
      :bad_error => "the wanted error has to be a positive, finite number"
      :bad_deviation(group) => "the deviation of group {group} is negative or isn't a finite number"
      :too_large => "that error takes more runs than a budget can hold"
    }
  }
}

pub spec fn is_valid(error: F64) -> Bool { 0.0 < error < F64.infinity() }

spec fn are_valid(deviations: [F64]) -> Bool {
  every deviation in deviations { 0.0 <= deviation < F64.infinity() }
}

// A bad error comes first, and then the first bad deviation. Only valid input is too large.
pub spec fn is_reason(reason: TargetError, deviations: [F64], error: F64) -> Bool {
  match reason {
    :bad_error => not is_valid(error)
    :bad_deviation(group) => is_valid(error)
      and group < deviations.size
      and are_valid(deviations[..group])
      and not are_valid([deviations[group]])
    :too_large => is_valid(error) and are_valid(deviations)
  }
}

// In exact proportion to the deviations, (total / error)^2 runs give just that error. One more for
// each group means that none falls below its share when the runs are made whole.
pub fn for_error(deviations: [F64], error: F64) -> Int fails TargetError {
  claim if succeeds { is_valid(error) and runs.can_divide(deviations, result) }
  claim if fails reason { is_reason(reason, deviations, error) }

  if not (error.is_finite() and error > 0.0) { fail :bad_error }
  if deviations.find_where(each => not (each.is_finite() and each >= 0.0)) is some(group) {
    fail :bad_deviation(group)
  }

  if deviations.is_empty() { return 0 }

  // The total may not fit in a float, so both it and the error are scaled by a power of two.
  (scaled_error, exponent) = error.frexp()
  ratio = math.exact_sum(deviations.map(deviation => deviation.ldexp(-exponent))) / scaled_error
  spare = (ratio * ratio).ceil().to_int(low: 0) else fail :too_large
  spare.checked_add(deviations.size) else fail :too_large
}

// Raises that budget to a whole number of batches. Each group's first batch is given whatever its
// deviation, so that may leave the heavy groups short. Only then is it raised further.
pub fn for_error_in_batches(deviations: [F64], error: F64, batch_size: Int) -> Int
    fails TargetError | BatchError {
  claim if succeeds {
    is_valid(error) and batches.can_divide(deviations, result, batch_size)
  }

  claim if fails TargetError(reason) { batch_size >= 1 and is_reason(reason, deviations, error) }
  claim if fails BatchError(reason) { batch_size < 1 and reason is :bad_size }
  claim if succeeds {
    if for_error(deviations, error) returns usual {
      usual <= result < usual + (deviations.size + 1) * batch_size
        and if batch_size == 1 { result == usual }
    }
  }

  batches.check_size(batch_size)
  budget = for_error(deviations, error)

  // These count batches. `high` is always enough: it starts with one to spare for each group, so
  // that none falls below its share. The fewest are tried first, and then the range is halved.
  var low = max(budget.ceil_div(batch_size), deviations.size)
  var high = (budget - deviations.size).ceil_div(batch_size) + deviations.size
  var tried = low
  spec fewest = low
  spec most = high
  while low < high {
    invariant fewest <= low <= tried <= high <= most and (tried < high or low == high)

    if gives_error(deviations, error, tried, batch_size) { high = tried } else { low = tried + 1 }
    tried = low + (high - low) / 2
  }

  high.checked_mul(batch_size) else fail TargetError.too_large
}

// Whether this many batches give at most the error, if they're divided by the deviations.
fn gives_error(deviations: [F64], error: F64, batch_count: Int, batch_size: Int) -> Bool {
  counts = runs.divide(deviations, batch_count) catch _ {
    panic("the deviations are valid, and each has a batch")
  }

  squares = List.filled_by(counts.size, group => {
    ratio = deviations[group] / error
    ratio * ratio / (F64(counts[group]) * F64(batch_size))
  })

  // The margin covers the rounding here, so that giving exactly the error never costs a batch.
  math.exact_sum(squares) <= 1.0 + 8.0 * F64.epsilon()
}
