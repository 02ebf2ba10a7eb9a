// Why an estimate may be refused, and the checks of its plan and its lists that find out.

import ./grouping { Group }
import ./labels { Labelled }
import ./outcomes { Outcome, are_countable, are_well_formed, runs_in }
import ./rules
import ./terms { Term }

// There are four kinds of refusal, and an earlier kind is named before a later one.
pub type EstimateError =
  // The plan, which a caller may have made or edited, doesn't measure each term exactly once.
  | bad_group(group: Size)
  | not_listed_once(term: Size)
  // The groups can't be given one list each. Only lists with labels are refused as `no_list`.
  | wrong_list_count(given: Size, expected: Size)
  | no_list(group: Size)
  // A group's list has a fault. The first such group is named, with the first of these that it has.
  // No outcome is named, so the order of the outcomes can't change a refusal.
  | bad_outcome(group: Size)
  | negative_count(group: Size)
  | no_runs(group: Size)
  | too_many_runs(group: Size)
  // Nothing is wrong with the input, but a float can't hold one of the answers.
  | too_large

EstimateError is Shown {
  fn text(self) -> Text {
    match self {
      :bad_group(group) =>
        "group {group} lists a term that doesn't exist, or that its setting can't measure"
      :not_listed_once(term) => "the plan's groups don't list term {term} exactly once"
      :wrong_list_count(given, expected) =>
        "the plan needs {expected.with_noun("list", "lists")} of outcomes, but was given {given}"
      :no_list(group) => "group {group} is left with no list that's labelled with its setting"
      :bad_outcome(group) => "an outcome of group {group} isn't one 0 or 1 for each position"
      :negative_count(group) => "an outcome of group {group} has a negative count"
      :no_runs(group) => "group {group} has no runs"
      :too_many_runs(group) => "group {group} has more runs than a budget can hold"
      :too_large => "the estimate, a deviation or the error is more than a float can hold"
    }
  }
}

// There's a list for each group, and none has a fault.
pub spec fn are_usable(seen: [List<Outcome>], groups: [Group]) -> Bool {
  seen.size == groups.size
    and every at, group in groups { outcomes.are_usable(seen[at], group.setting.size) }
}

// It's the right refusal for lists that are in the plan's order.
pub spec fn is_reason(
  error: EstimateError,
  terms: [Term],
  groups: [Group],
  seen: [List<Outcome>],
) -> Bool {
  comes_first(error, terms, groups, seen.size, is_reason_in_lists(error, groups, seen))
}

// With labels, the first group that's left with no list comes before any fault in a list.
pub spec fn is_labelled_reason(
  error: EstimateError,
  terms: [Term],
  groups: [Group],
  lists: [Labelled],
) -> Bool {
  suits_the_lists = match error {
    :no_list(group) => labels.is_first_without(lists, groups, group)
    else => labels.have_lists(lists, groups, groups.size)
      and is_reason_in_lists(error, groups, labels.in_plan_order(lists, groups))
  }

  comes_first(error, terms, groups, lists.size, suits_the_lists)
}

// A faulty plan comes first, then the wrong number of lists, and only then an error that suits
// what's in the lists.
spec fn comes_first(
  error: EstimateError,
  terms: [Term],
  groups: [Group],
  list_count: Int,
  suits_the_lists: Bool,
) -> Bool {
  is_sound = rules.is_grouping(groups, terms)
  match error {
    :bad_group(_) | :not_listed_once(_) => is_plan_fault(error, terms, groups)
    :wrong_list_count(given, expected) =>
      is_sound and given == list_count and expected == groups.size and given != expected
    else => is_sound and list_count == groups.size and suits_the_lists
  }
}

// The error names the first group that can't measure its terms. If they all can, it names the first
// term that isn't listed exactly once.
spec fn is_plan_fault(error: EstimateError, terms: [Term], groups: [Group]) -> Bool {
  match error {
    :bad_group(group) => group < groups.size
      and (every at in 0..group { measures_its_terms(groups[at], terms) })
      and not measures_its_terms(groups[group], terms)
    :not_listed_once(term) => term < terms.size
      and (every group in groups { measures_its_terms(group, terms) })
      and (every earlier in 0..term { times_listed(groups, earlier) == 1 })
      and times_listed(groups, term) != 1
    else => false
  }
}

spec fn measures_its_terms(group: Group, terms: [Term]) -> Bool {
  every member in group.terms {
    member < terms.size and rules.measures(group.setting.bytes, terms[member].letters.bytes)
  }
}

spec fn times_listed(groups: [Group], term: Int) -> Int {
  groups.flat_map(group => group.terms).count(member => member == term)
}

// The first group whose list has a fault is named. Only lists with no fault are too large.
spec fn is_reason_in_lists(error: EstimateError, groups: [Group], seen: [List<Outcome>]) -> Bool {
  match error {
    :bad_outcome(group) | :negative_count(group) | :no_runs(group) | :too_many_runs(group) => group
        < groups.size
      and seen.size == groups.size
      and (every at in 0..group { outcomes.are_usable(seen[at], groups[at].setting.size) })
      and is_list_fault(error, seen[group], groups[group].setting.size, group)
    :too_large => are_usable(seen, groups)
    else => false
  }
}

// The error names this group, and the first fault that its outcomes have.
spec fn is_list_fault(error: EstimateError, list: [Outcome], width: Int, group: Int) -> Bool {
  match error {
    :bad_outcome(named) => named == group and not are_well_formed(list, width)
    :negative_count(named) =>
      named == group and are_well_formed(list, width) and not are_countable(list, width)
    :no_runs(named) => named == group and are_countable(list, width) and runs_in(list) == 0
    :too_many_runs(named) =>
      named == group and are_countable(list, width) and runs_in(list) >= 1 << 63
    else => false
  }
}

pub fn check_plan(terms: [Term], groups: [Group]) fails EstimateError {
  claim if succeeds { rules.is_grouping(groups, terms) }
  claim if fails error { is_plan_fault(error, terms, groups) }

  for at, group in groups {
    for member in group.terms {
      term = terms.get(member) else fail :bad_group(at)
      if not can_measure(group.setting, term.letters) { fail :bad_group(at) }
    }
  }

  members = groups.flat_map(group => group.terms)
  var counts = List.filled(terms.size, 0)
  for at, member in members {
    invariant counts.size == terms.size
      and every term, count in counts { count == members[..at].count(listed => listed == term) }

    counts[member] += 1
  }

  if counts.find_where(count => count != 1) is some(term) { fail :not_listed_once(term) }
}

// The loop has no branch, so that it can test a vector of letters at a time.
simd fn can_measure(setting: [u8], letters: [u8]) -> Bool {
  claim result == rules.measures(setting, letters)

  if letters.size != setting.size { return false }

  var fits = true
  for at, letter in letters { fits &= (letter == 'I') | (letter == setting[at]) }
  fits
}

pub fn check_list_count(given: Size, groups: [Group]) fails EstimateError {
  if given != groups.size { fail :wrong_list_count(given, groups.size) }
}

pub fn check_list(list: [Outcome], width: Size, group: Size) fails EstimateError {
  claim if succeeds { outcomes.are_usable(list, width) }
  claim if fails error { is_list_fault(error, list, width, group) }

  if not list.all(outcome => are_bits(outcome.bits, width)) { fail :bad_outcome(group) }
  if list.any(outcome => outcome.count < 0) { fail :negative_count(group) }

  runs = list.sum(outcome => i128(outcome.count))
  if runs == 0 { fail :no_runs(group) }
  if runs > Int.max_value() { fail :too_many_runs(group) }
}

const digits = ascii_set("01")

fn are_bits(text: [u8], width: Size) -> Bool {
  text.size == width and text.skip(0, digits) == width
}
