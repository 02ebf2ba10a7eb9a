// Works out the budget of runs that a wanted error takes.

import math
import ./runs

pub type TargetError = bad_error | bad_deviation(group: Size) | too_large

TargetError is Shown {
  fn text(self) -> Text {
    match self {
      :bad_error => "the wanted error has to be a positive, finite number"
      :bad_deviation(group) => "the deviation of group {group} is negative or isn't a finite number"
      :too_large => "that error takes more runs than a budget can hold"
    }
  }
}

pub spec fn is_valid(error: F64) -> Bool { 0.0 < error < F64.infinity() }

spec fn are_valid(deviations: [F64]) -> Bool {
  every deviation in deviations { 0.0 <= deviation < F64.infinity() }
}

// A bad error comes first, and then the first bad deviation. Only valid input is too large.
pub spec fn is_reason(reason: TargetError, deviations: [F64], error: F64) -> Bool {
  match reason {
    :bad_error => not is_valid(error)
    :bad_deviation(group) => is_valid(error)
      and group < deviations.size
      and are_valid(deviations[..group])
      and not are_valid([deviations[group]])
    :too_large => is_valid(error) and are_valid(deviations)
  }
}

// In exact proportion to the deviations, (total / error)^2 runs give just that error. One more for
// each group means that none falls below its share when the runs are made whole.
pub fn for_error(deviations: [F64], error: F64) -> Int fails TargetError {
  claim if succeeds { is_valid(error) and runs.can_divide(deviations, result) }
  claim if fails reason { is_reason(reason, deviations, error) }

  if not (error.is_finite() and error > 0.0) { fail :bad_error }
  if deviations.find_where(each => not (each.is_finite() and each >= 0.0)) is some(group) {
    fail :bad_deviation(group)
  }

  if deviations.is_empty() { return 0 }

  // The total may not fit in a float, so both it and the error are scaled by a power of two.
  (scaled_error, exponent) = error.frexp()
  ratio = math.exact_sum(deviations.map(deviation => deviation.ldexp(-exponent))) / scaled_error
  spare = (ratio * ratio).ceil().to_int(low: 0) else fail :too_large
  spare.checked_add(deviations.size) else fail :too_large
}
