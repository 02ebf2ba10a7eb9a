// Forms the groups of terms that can share a run.

part proofs/grouping

import parallel
import ./rules
import ./coloring { Coloring }
import ./counting
import ./letters
import ./sorting
import ./spans { Spans }
import ./terms { Term, are_alike }
import ./totals { Total }

pub data Group {
  // The basis to measure at each position. It's I where none of the group's terms needs one.
  setting: Text,
  // Indexes into the combined terms, in ascending order.
  terms: List<Size>,
  // The sum of the terms' weights without their signs, leaving out the all-I term.
  weight: F64,
}

// Groups terms that have been checked and combined. The heaviest group comes first.
pub fn form_groups(terms: [Term]) -> List<Group> {
  proved require are_alike(terms)
  claim rules.is_grouping(result, terms)
  claim every group in result {
    rules.is_tidy(group, terms) and rules.is_weighed(group, terms)
  }

  spans = Spans(terms.map(term => term.letters[..]))
  prove are_cut_into(terms, spans)
  colored = coloring.first_fit(spans, hardest_first(terms, spans))
  members = sorting.Buckets(colored.color_of, colored.color_count())
  prove every color in 0..colored.color_count() {
    has_members(members.of(color), colored, color)
  } by {
    bucket_has_members(colored, spans, color)
  }

  weights =
    for_each_color(colored.color_count(), color => { weight_of(terms, spans, members.of(color)) })
  order = heaviest_first(weights)
  groups = for_each_color(order.size, at => {
    group_of(colored, order[at], spans.width, members.of(order[at]), weights[order[at]])
  })

  prove every at, group in groups {
    rules.can_share_a_run(group, terms)
      and rules.is_tidy(group, terms)
      and rules.is_weighed(group, terms)
  } by {
    color_makes_a_group(group, colored, order[at], spans, terms)
  }

  proof colors_hold_each_once(groups, order, colored.color_of)
  groups
}

inline fn group_of(
  colored: Coloring,
  color: Size,
  width: Size,
  members: [u32],
  weight: F64,
) -> Group {
  proved require colored.has_width(width)
  claim result.terms == members and identical(result.weight, weight)
  claim has_setting(result, colored, color, width)

  Group {
    setting: letters.text_of(colored.setting(color), width),
    terms: members.map(member => Size(member)),
    weight,
  }
}

// The colors, in order of these weights.
fn heaviest_first(weights: [F64]) -> List<u32> {
  claim result.size == weights.size and every color in result { color < weights.size }
  claim result.all_distinct(color => color)

  var order = sorting.indexes(weights.size)
  sorting.sort_roughly(
    edit order,
    color => sorting.largest_first(weights[color]),
    (edit ties) => { ties.sort_by(color => -weights[color]) },
  )

  order
}

// A few colors aren't worth waking other threads for.
inline fn for_each_color<T>(count: Size, make: pure fn(Int) -> T) -> List<T> {
  if count < 512 { List.filled_by(count, make) } else { parallel.filled_by(count, make) }
}

// Terms with many conflicts choose first, which tends to need fewer groups (Welsh and Powell).
// Ties go by weight and then by letters, so the order of the caller's list makes no difference.
fn hardest_first(terms: [Term], spans: Spans) -> List<u32> {
  proved require terms.size == spans.size()
  claim coloring.is_order_of(result, spans)

  counts = counting.count_conflicts(spans)
  count_bits = max(terms.size.bit_width(), 1)
  var order = sorting.indexes(terms.size)
  sorting.sort_roughly(
    edit order,
    term => (~u64(counts[term]) <<% (64 - count_bits))
      | (sorting.largest_first(terms[term].weight) >> count_bits),
    (edit ties) => break_ties(edit ties, terms, spans),
  )

  order
}

// The terms all have the same number of conflicts.
fn break_ties(edit ties: [u32], terms: [Term], spans: Spans) {
  claim is_permutation(ties, old ties)

  weight = terms[ties[0]].weight.abs()
  if ties.size > 8 and ties.all(term => terms[term].weight.abs() == weight) {
    sorting.sort_roughly(
      edit ties,
      term => spans.alphabetical_key(term),
      (edit alike) => { alike.sort_by(term => terms[term].letters[..]) },
    )
  } else {
    ties.sort_by(term => (-terms[term].weight.abs(), terms[term].letters[..]))
  }
}

fn weight_of(terms: [Term], spans: Spans, members: [u32]) -> F64 {
  proved require are_cut_into(terms, spans),
    members.size > 0,
    every member in members { member < terms.size }
  spec pulls = members.map(member => rules.pull(terms, member))
  claim identical(result, totals.sum_of(pulls))

  var total = Total.of(pull_of(terms, spans, members[0])), left_over = List<F64>()
  for at in 1..members.size {
    invariant identical(totals.Running { total, left_over }, totals.running(pulls[..at]))

    pull = pull_of(terms, spans, members[at])
    prove identical(pulls[..at + 1], pulls[..at] + [pull])
    proof totals.running_grows(pulls[..at], pull)
    if not total.try_add(pull) { left_over.push(pull) }
  }

  total.value_with(left_over)
}

// The all-I term's value is known without measuring, so it shouldn't draw runs to its group.
inline fn pull_of(terms: [Term], spans: Spans, term: Size) -> F64 {
  proved require are_cut_into(terms, spans), term < terms.size
  claim identical(result, rules.pull(terms, term))

  prove every at, letter in terms[term].letters.bytes {
    (spans.letter(term, at) == 0) == (letter == 'I')
  }

  if spans.is_all_i(term) { 0.0 } else { terms[term].weight.abs() }
}
