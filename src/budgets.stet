// Works out the budget of runs that a wanted error takes.

import math

pub type TargetError = bad_error | bad_deviation(group: Size) | too_large

TargetError is Shown {
  fn text(self) -> Text {
    match self {
      :bad_error => "the wanted error has to be a positive, finite number"
      :bad_deviation(group) => "the deviation of group {group} is negative or isn't a finite number"
      :too_large => "that error takes more runs than a budget can hold"
    }
  }
}

// In exact proportion to the deviations, (total / error)^2 runs give just that error. One more for
// each group means that none falls below its share when the runs are made whole.
pub fn for_error(deviations: [F64], error: F64) -> Int fails TargetError {
  if not (error.is_finite() and error > 0.0) { fail :bad_error }
  if deviations.find_where(each => not (each.is_finite() and each >= 0.0)) is some(group) {
    fail :bad_deviation(group)
  }

  // The total may not fit in a float, so both it and the error are scaled by a power of two.
  (scaled_error, exponent) = error.frexp()
  ratio = math.exact_sum(deviations.map(deviation => deviation.ldexp(-exponent))) / scaled_error
  spare = (ratio * ratio).ceil().to_int(low: 0) else fail :too_large
  spare.checked_add(deviations.size) else fail :too_large
}
