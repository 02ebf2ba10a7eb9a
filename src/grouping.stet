// Forms the groups of terms that can share a run.

part proofs/grouping

import math
import parallel
import ./coloring { Coloring }
import ./counting
import ./letters
import ./limits
import ./rules
import ./sorting { Buckets }
import ./spans { Spans }
import ./spreads
import ./terms { Term, are_alike }
import ./totals { Total }
import ./unmixed

pub data Group {
  // The basis to measure at each position. It's I where none of the group's terms needs one.
  setting: Text,
  // Indexes into the combined terms, in ascending order.
  terms: List<Size>,
  // The sum of the terms' weights without their signs. For a frugal group it's their spread, the
  // square root of the sum of their squares. Both leave out the all-I term.
  weight: F64,
}

// Which of those a group's weight is.
type Weighing = by_sum | by_spread

// Groups terms that have been checked and combined. The heaviest group comes first.
internal fn form_groups(terms: [Term]) -> List<Group> {
  proved require are_alike(terms)
  claim rules.is_grouping(result, terms) and rules.are_few(result, terms)
  claim every group in result {
    rules.is_tidy(group, terms) and rules.is_weighed(group, terms)
  }

  // The groups are the colors of the terms' letters, which `weights_dont_regroup` relies on.
  spec cut = Spans(strings_of(terms))
  claim Spans(strings_of(terms)) returns _ and color_terms(strings_of(terms), cut) returns _
  claim are_groups_of(result, color_terms(strings_of(terms), cut), cut.width)

  claim never panics except [limits.check]
  claim terminates

  strings = strings_of(terms)
  spans = Spans(strings)
  proof letters_are_kept(terms, spans)
  groups_of(color_terms(strings, spans), terms, spans, :by_sum)
}

// Like `form_groups`, but a group's weight is its spread, and a mixed sum gets other groups if that
// lowers their total. The runs that an error takes grow with the square of that total.
internal fn form_frugal_groups(terms: [Term]) -> List<Group> {
  proved require are_alike(terms)
  claim rules.is_grouping(result, terms) and rules.are_few(result, terms)
  claim every group in result {
    rules.is_tidy(group, terms) and rules.has_its_spread(group, terms)
  }

  claim if form_groups(terms) returns groups { rules.are_frugal(result, groups, terms) }
  claim never panics except [limits.check]
  claim terminates

  strings = strings_of(terms)
  spans = Spans(strings)
  ordinary = groups_of(color_terms(strings, spans), terms, spans, :by_spread)
  proof letters_are_kept(terms, spans)
  proof if form_groups(terms) returns groups {
    same_colors_match(ordinary, groups, color_terms(strings, spans), spans.width)
    same_colors_match(groups, ordinary, color_terms(strings, spans), spans.width)
    prove rules.are_reweighed(ordinary, groups, terms)
  }

  if unmixed.of(spans) is not none { return ordinary }

  tried = groups_of(coloring.first_fit(spans, largest_first(terms)), terms, spans, :by_spread)
  if is_clearly_below(total_weight(tried), total_weight(ordinary)) { tried } else { ordinary }
}

fn total_weight(groups: [Group]) -> F64 { math.exact_sum(groups.map(group => group.weight)) }

// By over a part in a billion, so that rounding never decides between totals that are equal.
fn is_clearly_below(total: F64, other: F64) -> Bool {
  claim if result { total < other }

  other - total > 1e-9 * other.abs()
}

fn strings_of(terms: [Term]) -> List<Str> { terms.map(term => term.letters[..]) }

// It isn't given the weights, so they can't change which terms share a group.
fn color_terms(strings: [Str], spans: Spans) -> Coloring {
  proved require strings.size == spans.size()
  claim result.colors_all_of(spans)
  claim unmixed.has_mixed_term(spans) or result.color_count() <= max(unmixed.letters_in(spans), 1)
  claim never panics except [limits.check]
  claim terminates

  colored = coloring.first_fit(spans, hardest_first(strings, spans))
  sum = unmixed.of(spans) else return colored
  if colored.color_count() <= sum.letter_count() { return colored }

  order = sum.by_letter()
  afresh = coloring.first_fit(spans, order)
  proof unmixed.colors_are_few(sum, spans, order, afresh)
  afresh
}

fn groups_of(colored: Coloring, terms: [Term], spans: Spans, weighing: Weighing) -> List<Group> {
  proved require are_cut_into(terms, spans), colored.colors_all_of(spans)
  claim rules.is_grouping(result, terms) and are_groups_of(result, colored, spans.width)
  claim every group in result {
    rules.is_tidy(group, terms) and is_weighed(group, terms, weighing)
  }

  claim never panics
  claim terminates

  members = Buckets(colored.color_of, colored.color_count())
  prove every color in 0..colored.color_count() {
    members_of(colored.color_of, color).size > 0
  } by {
    bucket_has_members(colored, spans, color)
  }

  weights = for_each_color(colored.color_count(), color => {
    weight_of(color, members, terms, spans, weighing)
  })

  order = heaviest_first(weights)
  groups = groups_in(order, colored, members, spans, weights)

  prove every at, group in groups {
    rules.can_share_a_run(group, terms)
      and rules.is_tidy(group, terms)
      and is_weighed(group, terms, weighing)
  } by {
    prove is_group_of(group, colored, order[at], spans.width)
      and identical(group.weight, weights[order[at]])
    prove identical(
      weights[order[at]],
      weight_for(terms, members_of(colored.color_of, order[at]), weighing),
    )
    color_makes_a_group(group, colored, order[at], spans, terms)
  }

  proof colors_hold_each_once(groups, order, colored.color_of)
  proof pigeonhole_in_range(order, color => Int(color), 0, order.size)
  groups
}

// The group of each color in `order`.
fn groups_in(
  order: [u32],
  colored: Coloring,
  members: Buckets,
  spans: Spans,
  weights: [F64],
) -> List<Group> {
  proved require colored.colors_all_of(spans), are_members_of(members, colored)
  proved require weights.size == colored.color_count(),
    every color in order { color < weights.size }
  claim result.size == order.size
  claim every at, group in result {
    is_group_of(group, colored, order[at], spans.width)
      and identical(group.weight, weights[order[at]])
  }

  claim never panics
  claim terminates

  for_each_color(order.size, at => group_of(order[at], colored, members, spans, weights[order[at]]))
}

inline fn group_of(
  color: Size,
  colored: Coloring,
  members: Buckets,
  spans: Spans,
  weight: F64,
) -> Group {
  proved require colored.colors_all_of(spans),
    are_members_of(members, colored),
    color < colored.color_count()
  claim is_group_of(result, colored, color, spans.width) and identical(result.weight, weight)
  claim never panics
  claim terminates

  Group {
    setting: letters.text_of(colored.setting(color), spans.width),
    terms: members.of(color).map(member => Size(member)),
    weight,
  }
}

// The colors, in order of these weights.
fn heaviest_first(weights: [F64]) -> List<u32> {
  proved require weights.size <= limits.most
  claim result.size == weights.size and every color in result { color < weights.size }
  claim result.all_distinct(color => color)
  claim never panics
  claim terminates

  sorting.order_by(weights.map(weight => sorting.descending_key(weight)), color => -weights[color])
}

// A few colors aren't worth waking other threads for.
inline fn for_each_color<T>(count: Size, make: pure fn(Int) -> T) -> List<T> {
  if count < 512 { List.filled_by(count, make) } else { parallel.filled_by(count, make) }
}

// Terms with many conflicts choose first, which tends to need fewer groups (Welsh and Powell).
// Ties go by letters, so the order of the caller's list makes no difference.
fn hardest_first(strings: [Str], spans: Spans) -> List<u32> {
  proved require strings.size == spans.size()
  claim coloring.is_order_of(result, spans)
  claim never panics
  claim terminates

  counts = counting.count_conflicts(spans)
  count_bits = max(strings.size.bit_width(), 1)
  alphabetical = spans.alphabetical_keys()
  keys = List.filled_by(strings.size, term => {
    (~u64(counts[term]) <<% (64 - count_bits)) | (alphabetical[term] >> count_bits)
  })

  sorting.order_by(keys, term => strings[term])
}

// The terms by weight without sign, largest first, and in alphabetical order if those are equal.
fn largest_first(terms: [Term]) -> List<u32> {
  proved require terms.size <= limits.most
  claim result.size == terms.size and every term in result { term < terms.size }
  claim result.all_distinct(term => term)
  claim never panics
  claim terminates

  keys = terms.map(term => sorting.descending_key(term.weight))
  sorting.order_by(keys, term => (-terms[term].weight.abs(), terms[term].letters[..]))
}

fn weight_of(
  color: Size,
  buckets: Buckets,
  terms: [Term],
  spans: Spans,
  weighing: Weighing,
) -> F64 {
  proved require are_cut_into(terms, spans), buckets.keys.size == terms.size
  proved require color < buckets.limit(), members_of(buckets.keys, color).size > 0
  claim identical(result, weight_for(terms, members_of(buckets.keys, color), weighing))
  claim never panics
  claim terminates

  match weighing {
    :by_sum => sum_of(color, buckets, terms, spans)
    :by_spread => spreads.of(terms, buckets.of(color).map(member => Size(member)))
  }
}

fn sum_of(color: Size, buckets: Buckets, terms: [Term], spans: Spans) -> F64 {
  proved require are_cut_into(terms, spans), buckets.keys.size == terms.size
  proved require color < buckets.limit(), members_of(buckets.keys, color).size > 0
  claim identical(result, weight_for(terms, members_of(buckets.keys, color), :by_sum))
  claim never panics
  claim terminates

  members = buckets.of(color)
  spec pulls = members.map(member => rules.pull(terms, member))
  var total = Total.of(pull_of(terms, spans, members[0])), left_over = List<F64>()
  for at in 1..members.size {
    invariant identical(totals.Running { total, left_over }, totals.running(pulls[..at]))

    pull = pull_of(terms, spans, members[at])
    prove identical(pulls[..at + 1], pulls[..at] + [pull])
    proof totals.running_grows(pulls[..at], pull)
    if not total.try_add(pull) { left_over.push(pull) }
  }

  total.value_with(left_over)
}

// The all-I term's value is known without measuring, so it shouldn't draw runs to its group.
inline fn pull_of(terms: [Term], spans: Spans, term: Size) -> F64 {
  proved require are_cut_into(terms, spans), term < terms.size
  claim identical(result, rules.pull(terms, term))

  if spans.is_all_i(term) { 0.0 } else { terms[term].weight.abs() }
}
