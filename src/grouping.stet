// Forms the groups of terms that can share a run.

import math
import ./checking
import ./coloring
import ./counting
import ./letters
import ./spans { Spans }
import ./terms { Term }

pub data Group {
  // The basis to measure at each position. It's I where none of the group's terms needs one.
  setting: Text,
  // Indexes into the combined terms, in ascending order.
  terms: List<Size>,
  // The sum of the terms' weights without their signs, leaving out the all-I term.
  weight: F64,
}

// Groups terms that have been checked and combined. The heaviest group comes first.
pub fn form_groups(terms: [Term]) -> List<Group> {
  claim checking.is_grouping(result, terms)

  groups = propose_groups(terms)
  if not checking.passes(groups, terms) {
    panic("the coloring lost a term or mixed two that conflict")
  }

  groups
}

fn propose_groups(terms: [Term]) -> List<Group> {
  spans = Spans(terms.map(term => term.letters[..]))
  colored = coloring.first_fit(spans, hardest_first(terms, spans))
  var groups = List.filled_by(colored.color_count(), color => {
    Group { setting: letters.text_of(colored.setting(color), spans.width), terms: [], weight: 0.0 }
  })

  for term, color in colored.colors { groups[color].terms.push(term) }
  for edit group in groups { group.weight = weight_of(terms, group.terms) }
  groups.sort_by(group => -group.weight)
  groups
}

// Terms with many conflicts choose first, which tends to need fewer groups (Welsh and Powell).
// Ties go by weight and then by letters, so the order of the caller's list makes no difference.
fn hardest_first(terms: [Term], spans: Spans) -> List<u32> {
  counts = counting.count_conflicts(spans)
  var order = List.filled_by(terms.size, term => u32(term))
  order.sort_by(term => (-counts[term], -terms[term].weight.abs(), terms[term].letters[..]))
  order
}

fn weight_of(terms: [Term], members: [Size]) -> F64 {
  var total = math.ExactSum()
  for member in members {
    if not is_constant(terms[member]) { total.add(terms[member].weight.abs()) }
  }

  total.value()
}

// The all-I term's value is known without measuring, so it shouldn't draw runs to its group.
fn is_constant(term: Term) -> Bool { term.letters.bytes.all(letter => letter == 'I') }
