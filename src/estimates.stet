// Estimates a sum, and the error of that estimate, from the outcomes of its groups' runs.

part proofs/estimates

import math
import ./estimate_errors { EstimateError, are_usable, is_reason }
import ./grouping { Group }
import ./labels { Labelled }
import ./outcomes { Outcome }
import ./rules
import ./spreads
import ./tallies { Tally }
import ./terms { Term }

pub data Estimate {
  // The sum of the groups' mean values.
  value: F64,
  // How much each group's value varies from run to run.
  deviations: List<F64>,
  // The standard error of `value`. It's itself estimated, and covers only sampling noise. A rare
  // outcome that no run saw can leave it far too small.
  error: F64,
}

// The value has one product for each term: its weight, times its mean sign in its group's runs.
pub spec fn counts_each_once(
  value: F64,
  terms: [Term],
  groups: [Group],
  seen: [List<Outcome>],
) -> Bool {
  any means: List<F64> {
    means.size == terms.size
      and are_mean_signs(means, terms, groups, seen)
      and identical(value, math.exact_dot(terms.map(term => term.weight), means))
  }
}

spec fn are_mean_signs(
  means: [F64],
  terms: [Term],
  groups: [Group],
  seen: [List<Outcome>],
) -> Bool {
  seen.size == groups.size and every number, group in groups {
    every member in group.terms {
      member < means.size
        and is_ratio(
          means[member],
          tallies.balance(terms, member, seen[number]),
          outcomes.runs_in(seen[number]),
        )
    }
  }
}

spec fn is_ratio(ratio: F64, part: Int, whole: Int) -> Bool {
  -(1 << 63) <= min(part, whole)
    and max(part, whole) < 1 << 63
    and identical(ratio, F64(part) / F64(whole))
}

// `seen` has a list of outcomes for each group.
pub fn of(terms: [Term], groups: [Group], seen: [List<Outcome>]) -> Estimate fails EstimateError {
  claim if succeeds {
    are_usable(seen, groups) and result.deviations.size == groups.size
  }

  claim if succeeds { rules.is_grouping(groups, terms) }
  claim if succeeds { counts_each_once(result.value, terms, groups, seen) }
  claim if fails error { is_reason(error, terms, groups, seen) }

  estimate_errors.check_plan(terms, groups)
  estimate_errors.check_list_count(seen.size, groups)
  from_lists(terms, groups, borrowed(seen))
}

// `from_lists` takes slices, so that labelled lists can be put in order without copying their
// outcomes. Lists with no labels have to take the same form.
fn borrowed(seen: [List<Outcome>]) -> List<[Outcome]> { seen.map(list => list[..]) }

pub fn of_labelled(terms: [Term], groups: [Group], lists: [Labelled]) -> Estimate
    fails EstimateError {
  estimate_errors.check_plan(terms, groups)
  estimate_errors.check_list_count(lists.size, groups)
  from_lists(terms, groups, labels.assign(lists, groups))
}

fn from_lists(terms: [Term], groups: [Group], seen: [[Outcome]]) -> Estimate fails EstimateError {
  proved require rules.is_grouping(groups, terms), seen.size == groups.size
  claim if succeeds {
    are_usable(seen, groups) and result.deviations.size == groups.size
  }

  claim if succeeds { counts_each_once(result.value, terms, groups, seen) }
  claim if succeeds {
    tally_all(terms, groups, seen) returns _
      and identical(result, from_tallies(terms, groups, tally_all(terms, groups, seen)))
  }

  claim if fails error { is_reason(error, terms, groups, seen) }

  for at, group in groups { estimate_errors.check_list(seen[at], group.setting.size, at) }

  proof once_means_apart(groups, terms.size)
  made = from_tallies(terms, groups, tally_all(terms, groups, seen))
  if not made.is_finite() { fail :too_large }
  made
}

fn tally_all(terms: [Term], groups: [Group], seen: [[Outcome]]) -> List<Tally> {
  proved require are_usable(seen, groups)
  claim result.size == groups.size
    and every at, tally in result { tally.is_of(terms, groups[at].terms, seen[at]) }

  List.filled_by(groups.size, at => Tally(terms, groups[at].terms, seen[at]))
}

fn from_tallies(terms: [Term], groups: [Group], tallied: [Tally]) -> Estimate {
  deviations = tallied.map(tally => tally.deviation())
  errors = List.filled_by(tallied.size, at => deviations[at] / F64(tallied[at].runs).sqrt())
  value = math.exact_dot(terms.map(term => term.weight), mean_signs(terms.size, groups, tallied))
  Estimate { value, deviations, error: spreads.norm(errors) }
}

// Each term's mean sign in its group's runs. Weighing these gives the sum of the groups' means, but
// rounds it only once, so a small term isn't lost among large ones that cancel.
fn mean_signs(term_count: Size, groups: [Group], tallied: [Tally]) -> List<F64> {
  claim result.size == term_count
  claim if are_apart(groups) {
    every number, group in groups {
      has_means(result, group, tallied.get(number), group.terms.size)
    }
  }

  var means = List.filled(term_count, 0.0)
  for number, group in groups {
    for at, member in group.terms {
      invariant means.size == term_count
        and if are_apart(groups) {
          has_means(means, group, tallied.get(number), at) and every done in 0..number {
            has_means(means, groups[done], tallied.get(done), groups[done].terms.size)
          }
        }

      means[member] = tallied[number].mean_sign(at)
    }
  }

  means
}

fn Estimate.is_finite(self) -> Bool {
  @value.is_finite() and @error.is_finite() and @deviations.all(deviation => deviation.is_finite())
}
