// Forms the groups of terms that can share a run.

import math
import ./checking
import ./coloring
import ./conflicts
import ./terms { Term }

pub data Group {
  // The basis to measure at each position. It's I where none of the group's terms needs one.
  setting: Text,
  // Indexes into the combined terms, in ascending order.
  terms: List<Size>,
  // The sum of the terms' weights without their signs, leaving out the all-I term.
  weight: F64,
}

// Groups terms that have been checked and combined. The heaviest group comes first.
pub fn form_groups(terms: [Term]) -> List<Group> {
  claim checking.is_grouping(result, terms)

  groups = propose_groups(terms)
  if not checking.passes(groups, terms) {
    panic("the coloring lost a term or mixed two that conflict")
  }

  groups
}

fn propose_groups(terms: [Term]) -> List<Group> {
  order = hardest_first(terms)
  var groups = List<Group>()
  for color in coloring.first_fit(order.map(term => terms[term].letters[..])) {
    members = color.terms.map(at => order[at]).sorted()
    setting = color.setting.utf8() else panic("a setting has only I, X, Y and Z")
    groups.push(Group { setting, terms: members, weight: weight_of(terms, members) })
  }

  groups.sort_by(group => -group.weight)
  groups
}

// Terms with many conflicts choose first, which tends to need fewer groups (Welsh and Powell).
// Ties go by weight and then by letters, so the order of the caller's list makes no difference.
fn hardest_first(terms: [Term]) -> List<Size> {
  counts = conflicts.among(terms.map(term => term.letters[..])).counts()
  var order: List<Size> = List.filled_by(terms.size, term => term)
  order.sort_by(term => (-counts[term], -terms[term].weight.abs(), terms[term].letters[..]))
  order
}

fn weight_of(terms: [Term], members: [Size]) -> F64 {
  var total = math.ExactSum()
  for member in members {
    if not is_constant(terms[member]) { total.add(terms[member].weight.abs()) }
  }

  total.value()
}

// The all-I term's value is known without measuring, so it shouldn't draw runs to its group.
fn is_constant(term: Term) -> Bool { term.letters.bytes.all(letter => letter == 'I') }
