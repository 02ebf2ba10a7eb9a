// Forms the groups of terms that can share a run.

import math
import parallel
import ./checking
import ./coloring
import ./counting
import ./letters
import ./sorting
import ./spans { Spans }
import ./terms { Term, are_alike }
import ./totals { Total }

pub data Group {
  // The basis to measure at each position. It's I where none of the group's terms needs one.
  setting: Text,
  // Indexes into the combined terms, in ascending order.
  terms: List<Size>,
  // The sum of the terms' weights without their signs, leaving out the all-I term.
  weight: F64,
}

// Groups terms that have been checked and combined. The heaviest group comes first.
pub fn form_groups(terms: [Term]) -> List<Group> {
  proved require are_alike(terms)
  claim checking.is_grouping(result, terms)

  groups = propose_groups(terms)
  if not checking.passes(groups, terms) {
    panic("the coloring lost a term or mixed two that conflict")
  }

  groups
}

fn propose_groups(terms: [Term]) -> List<Group> {
  proved require are_alike(terms)

  spans = Spans(terms.map(term => term.letters[..]))
  colored = coloring.first_fit(spans, hardest_first(terms, spans))
  members = sorting.Buckets(colored.color_of, colored.color_count())
  weights =
    for_each_color(colored.color_count(), color => { weight_of(terms, spans, members.of(color)) })

  var order = sorting.indexes(weights.size)
  sorting.sort_roughly(
    edit order,
    color => sorting.largest_first(weights[color]),
    (edit ties) => { ties.sort_by(color => -weights[color]) },
  )

  for_each_color(order.size, at => Group {
    setting: letters.text_of(colored.setting(order[at]), spans.width),
    terms: members.of(order[at]).map(member => Size(member)),
    weight: weights[order[at]],
  })
}

// A few colors aren't worth waking other threads for.
inline fn for_each_color<T>(count: Size, make: pure fn(Int) -> T) -> List<T> {
  if count < 512 { List.filled_by(count, make) } else { parallel.filled_by(count, make) }
}

// Terms with many conflicts choose first, which tends to need fewer groups (Welsh and Powell).
// Ties go by weight and then by letters, so the order of the caller's list makes no difference.
fn hardest_first(terms: [Term], spans: Spans) -> List<u32> {
  proved require terms.size == spans.size()
  claim coloring.is_order_of(result, spans)

  counts = counting.count_conflicts(spans)
  count_bits = max(terms.size.bit_width(), 1)
  var order = sorting.indexes(terms.size)
  sorting.sort_roughly(
    edit order,
    term => (~u64(counts[term]) <<% (64 - count_bits))
      | (sorting.largest_first(terms[term].weight) >> count_bits),
    (edit ties) => break_ties(edit ties, terms, spans),
  )

  order
}

// The terms all have the same number of conflicts.
fn break_ties(edit ties: [u32], terms: [Term], spans: Spans) {
  claim is_permutation(ties, old ties)

  weight = terms[ties[0]].weight.abs()
  if ties.size > 8 and ties.all(term => terms[term].weight.abs() == weight) {
    sorting.sort_roughly(
      edit ties,
      term => spans.alphabetical_key(term),
      (edit alike) => { alike.sort_by(term => terms[term].letters[..]) },
    )
  } else {
    ties.sort_by(term => (-terms[term].weight.abs(), terms[term].letters[..]))
  }
}

fn weight_of(terms: [Term], spans: Spans, members: [u32]) -> F64 {
  var total = Total.of(0.0)
  if members.all(member => total.try_add(pull_of(terms, spans, member))) { return total.value() }
  math.exact_sum(members.map(member => pull_of(terms, spans, member)))
}

// The all-I term's value is known without measuring, so it shouldn't draw runs to its group.
inline fn pull_of(terms: [Term], spans: Spans, term: Size) -> F64 {
  if spans.is_all_i(term) { 0.0 } else { terms[term].weight.abs() }
}
