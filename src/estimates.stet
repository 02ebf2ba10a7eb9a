// Estimates a sum, and the error of that estimate, from the outcomes of its groups' runs.

import math
import ./grouping { Group }
import ./outcomes { EstimateError, Outcome }
import ./spreads
import ./tallies { Tally }
import ./terms { Term }

pub data Estimate {
  // The sum of the groups' mean values.
  value: F64,
  // How much each group's value varies from run to run.
  deviations: List<F64>,
  // The standard error of `value`. It's itself estimated, and covers only sampling noise.
  error: F64,
}

// `seen` has a list of outcomes for each group.
pub fn of(terms: [Term], groups: [Group], seen: [List<Outcome>]) -> Estimate fails EstimateError {
  if refusal(groups, seen) is some(reason) { fail reason }

  made = from_tallies(terms, groups, tally_all(terms, groups, seen))
  if not made.is_finite() { fail :too_large }
  made
}

fn refusal(groups: [Group], seen: [List<Outcome>]) -> EstimateError? {
  if seen.size != groups.size { return :wrong_list_count(seen.size, groups.size) }
  for at, group in groups {
    if outcomes.fault_in(seen[at], group.setting.size, at) is some(fault) { return fault }
  }

  none
}

fn tally_all(terms: [Term], groups: [Group], seen: [List<Outcome>]) -> List<Tally> {
  List.filled_by(groups.size, at => Tally(terms, groups[at].terms, seen[at]))
}

fn from_tallies(terms: [Term], groups: [Group], tallied: [Tally]) -> Estimate {
  deviations = tallied.map(tally => tally.deviation())
  errors = List.filled_by(tallied.size, at => deviations[at] / F64(tallied[at].runs).sqrt())
  value = math.exact_dot(terms.map(term => term.weight), mean_signs(terms.size, groups, tallied))
  Estimate { value, deviations, error: spreads.norm(errors) }
}

// Each term's mean sign in its group's runs. Weighing these gives the sum of the groups' means, but
// rounds it only once, so a small term isn't lost among large ones that cancel.
fn mean_signs(term_count: Size, groups: [Group], tallied: [Tally]) -> List<F64> {
  var means = List.filled(term_count, 0.0)
  for number, group in groups {
    for at, member in group.terms { means[member] = tallied[number].mean_sign(at) }
  }

  means
}

fn Estimate.is_finite(self) -> Bool {
  @value.is_finite() and @error.is_finite() and @deviations.all(deviation => deviation.is_finite())
}
