// Estimates a sum, and the error of that estimate, from the outcomes of its groups' runs.

part proofs/estimates

import math
import ./grouping { Group }
import ./labels { Labelled }
import ./outcomes { EstimateError, Outcome }
import ./plans
import ./rules
import ./spreads
import ./tallies { Tally }
import ./terms { Term }

pub data Estimate {
  // The sum of the groups' mean values.
  value: F64,
  // How much each group's value varies from run to run.
  deviations: List<F64>,
  // The standard error of `value`. It's itself estimated, and covers only sampling noise. A rare
  // outcome that no run saw can leave it far too small.
  error: F64,
}

// There's a list for each group, and none has a fault.
pub spec fn are_usable(seen: [List<Outcome>], groups: [Group]) -> Bool {
  seen.size == groups.size
    and every at, group in groups { outcomes.are_usable(seen[at], group.setting.size) }
}

// A faulty plan comes first, then the wrong number of lists, and then the first group whose list
// has a fault. Only lists with no fault are refused as too large.
pub spec fn is_reason(
  error: EstimateError,
  terms: [Term],
  groups: [Group],
  seen: [List<Outcome>],
) -> Bool {
  is_sound = rules.is_grouping(groups, terms)
  match error {
    :bad_group(_) | :not_listed_once(_) => plans.is_fault(error, terms, groups)
    :wrong_list_count(given, expected) =>
      is_sound and given == seen.size and expected == groups.size and given != expected
    :bad_outcome(group) | :negative_count(group) | :no_runs(group) | :too_many_runs(group) =>
      is_sound and is_first_fault(error, groups, seen, group)
    :too_large => is_sound and are_usable(seen, groups)
    :no_list(_) => false
  }
}

// With labels, the first group that's left with no list comes just after the wrong number of lists.
pub spec fn is_labelled_reason(
  error: EstimateError,
  terms: [Term],
  groups: [Group],
  lists: [Labelled],
) -> Bool {
  is_sound = rules.is_grouping(groups, terms)
  match error {
    :bad_group(_) | :not_listed_once(_) => plans.is_fault(error, terms, groups)
    :wrong_list_count(given, expected) =>
      is_sound and given == lists.size and expected == groups.size and given != expected
    :no_list(group) =>
      is_sound and lists.size == groups.size and labels.is_first_without(lists, groups, group)
    else => lists.size == groups.size
      and labels.have_lists(lists, groups, groups.size)
      and is_reason(error, terms, groups, labels.in_plan_order(lists, groups))
  }
}

spec fn is_first_fault(
  error: EstimateError,
  groups: [Group],
  seen: [List<Outcome>],
  group: Size,
) -> Bool {
  group < groups.size
    and seen.size == groups.size
    and (every at in 0..group { outcomes.are_usable(seen[at], groups[at].setting.size) })
    and outcomes.is_fault(error, seen[group], groups[group].setting.size, group)
}

// The value has one product for each term: its weight, times its mean sign in its group's runs.
pub spec fn counts_each_once(
  value: F64,
  terms: [Term],
  groups: [Group],
  seen: [List<Outcome>],
) -> Bool {
  any means: List<F64> {
    means.size == terms.size
      and are_mean_signs(means, terms, groups, seen)
      and identical(value, math.exact_dot(terms.map(term => term.weight), means))
  }
}

spec fn are_mean_signs(
  means: [F64],
  terms: [Term],
  groups: [Group],
  seen: [List<Outcome>],
) -> Bool {
  seen.size == groups.size and every number, group in groups {
    every member in group.terms {
      member < means.size
        and is_ratio(
          means[member],
          tallies.balance(terms, member, seen[number]),
          outcomes.runs_in(seen[number]),
        )
    }
  }
}

spec fn is_ratio(ratio: F64, part: Int, whole: Int) -> Bool {
  -(1 << 63) <= min(part, whole)
    and max(part, whole) < 1 << 63
    and identical(ratio, F64(part) / F64(whole))
}

// `seen` has a list of outcomes for each group.
pub fn of(terms: [Term], groups: [Group], seen: [List<Outcome>]) -> Estimate fails EstimateError {
  claim if succeeds {
    are_usable(seen, groups) and result.deviations.size == groups.size
  }

  claim if succeeds { rules.is_grouping(groups, terms) }
  claim if succeeds { counts_each_once(result.value, terms, groups, seen) }
  claim if fails error { is_reason(error, terms, groups, seen) }

  check_plan(terms, groups, seen.size)
  from_lists(terms, groups, borrowed(seen))
}

fn borrowed(seen: [List<Outcome>]) -> List<[Outcome]> { seen.map(list => list[..]) }

pub fn of_labelled(terms: [Term], groups: [Group], lists: [Labelled]) -> Estimate
    fails EstimateError {
  check_plan(terms, groups, lists.size)
  from_lists(terms, groups, labels.assign(lists, groups))
}

// The plan has to be sound, and have a group for each list.
fn check_plan(terms: [Term], groups: [Group], list_count: Size) fails EstimateError {
  if plans.fault_in(terms, groups) is some(fault) { fail fault }
  if list_count != groups.size { fail :wrong_list_count(list_count, groups.size) }
}

fn from_lists(terms: [Term], groups: [Group], seen: [[Outcome]]) -> Estimate fails EstimateError {
  proved require rules.is_grouping(groups, terms), seen.size == groups.size
  claim if succeeds {
    are_usable(seen, groups) and result.deviations.size == groups.size
  }

  claim if succeeds { counts_each_once(result.value, terms, groups, seen) }
  claim if succeeds {
    tally_all(terms, groups, seen) returns _
      and identical(result, from_tallies(terms, groups, tally_all(terms, groups, seen)))
  }

  claim if fails error { is_reason(error, terms, groups, seen) }

  for at, group in groups {
    if outcomes.fault_in(seen[at], group.setting.size, at) is some(fault) { fail fault }
  }

  proof once_means_apart(groups, terms.size)
  made = from_tallies(terms, groups, tally_all(terms, groups, seen))
  if not made.is_finite() { fail :too_large }
  made
}

fn tally_all(terms: [Term], groups: [Group], seen: [[Outcome]]) -> List<Tally> {
  proved require are_usable(seen, groups)
  claim result.size == groups.size
    and every at, tally in result { tally.is_of(terms, groups[at].terms, seen[at]) }

  List.filled_by(groups.size, at => Tally(terms, groups[at].terms, seen[at]))
}

fn from_tallies(terms: [Term], groups: [Group], tallied: [Tally]) -> Estimate {
  deviations = tallied.map(tally => tally.deviation())
  errors = List.filled_by(tallied.size, at => deviations[at] / F64(tallied[at].runs).sqrt())
  value = math.exact_dot(terms.map(term => term.weight), mean_signs(terms.size, groups, tallied))
  Estimate { value, deviations, error: spreads.norm(errors) }
}

// Each term's mean sign in its group's runs. Weighing these gives the sum of the groups' means, but
// rounds it only once, so a small term isn't lost among large ones that cancel.
fn mean_signs(term_count: Size, groups: [Group], tallied: [Tally]) -> List<F64> {
  claim result.size == term_count
  claim if are_apart(groups) {
    every number, group in groups {
      has_means(result, group, tallied.get(number), group.terms.size)
    }
  }

  var means = List.filled(term_count, 0.0)
  for number, group in groups {
    for at, member in group.terms {
      invariant means.size == term_count
        and if are_apart(groups) {
          has_means(means, group, tallied.get(number), at) and every done in 0..number {
            has_means(means, groups[done], tallied.get(done), groups[done].terms.size)
          }
        }

      means[member] = tallied[number].mean_sign(at)
    }
  }

  means
}

fn Estimate.is_finite(self) -> Bool {
  @value.is_finite() and @error.is_finite() and @deviations.all(deviation => deviation.is_finite())
}
