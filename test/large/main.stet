// Checks the package against a letter-by-letter version at full size. test/large.sh runs it.

import paulis { Observable, Plan, Term }
import random

// Each term has up to `most` letters that aren't I. Whole weights let duplicates cancel.
fn random_terms(count: Size, width: Size, most: Size) -> List<Term> {
  var rng = random.new(2), terms = List<Term>()
  for _ in 0..count {
    var letters = List.filled(width, u8('I'))
    for _ in 0..rng.below(most + 1) { letters[rng.below(width)] = "XYZ"[rng.below(3)] }
    terms.push(Term { letters: letters.utf8_lossy(), weight: F64(rng.below(19) - 9) })
  }

  terms
}

fn are_compatible(a: Str, b: Str) -> Bool {
  for at in 0..a.size {
    if a[at] != b[at] and a[at] != 'I' and b[at] != 'I' { return false }
  }

  true
}

fn insist(holds: Bool, rule: Str) {
  if not holds { panic("broken: {rule}") }
}

// Checks the whole row of every `step`th term.
fn check_conflicts(observable: Observable, step: Size) {
  graph = observable.conflicts()
  counts = graph.counts()
  for a in 0..observable.terms.size by step {
    var expected = List<Size>()
    for b, other in observable.terms {
      is_conflict = not are_compatible(observable.terms[a].letters, other.letters)
      insist(graph.has(a, b) == is_conflict, "conflicts match a letter-by-letter check")
      if is_conflict { expected.push(b) }
    }

    insist(graph.neighbors(a) == expected and counts[a] == expected.size, "so do neighbors")
  }
}

fn check_plan(given: [Term], plan: Plan, budget: Int) {
  var totals = Map<Str, F64>()
  for term in given { totals.get_or_insert(term.letters, 0.0) += term.weight }
  for group in plan.groups {
    members = group.terms.map(member => plan.terms[member])
    for a in members {
      insist(totals.swap_remove(a.letters) == a.weight, "a term is in one group, with its total")
      insist(members.all(b => are_compatible(a.letters, b.letters)), "a group is compatible")
    }
  }

  insist(totals.all((_, total) => total == 0.0), "no nonzero term is left out")
  insist(plan.runs.sum() == budget and plan.runs.all(runs => runs >= 1), "the budget is spent")
  insist(plan.runs.reversed().is_sorted(), "a heavier group never gets fewer runs")
}

// XX, YY and ZZ couplings on a square lattice, of which about a tenth are missing.
fn spin_lattice(side: Size) -> List<Term> {
  var rng = random.new(3), terms = List<Term>()
  for site in 0..side * side {
    for other in [site / side * side + (site + 1) % side, (site + side) % (side * side)] {
      for letter in "XYZ".bytes {
        var letters = List.filled(side * side, u8('I'))
        (letters[site], letters[other]) = (letter, letter)
        terms.push(Term { letters: letters.utf8_lossy(), weight: F64(rng.below(10)) })
      }
    }
  }

  terms
}

// Its groups are too large to check pair by pair, so each term is checked against its setting.
fn check_lattice(side: Size) {
  plan = paulis.plan(spin_lattice(side), 1_000_000_007)
  insist(plan.groups.size == 3, "an unmixed sum gets no more groups than it has letters")
  members = plan.groups.flat_map(group => group.terms).sorted()
  insist(members == List.filled_by(plan.terms.size, at => at), "each term is in one group")
  for group in plan.groups {
    for member in group.terms {
      for at, letter in plan.terms[member].letters.bytes {
        insist(letter == 'I' or letter == group.setting[at], "a setting measures its terms")
      }
    }
  }

  Console.print("{plan.terms.size} couplings of {side * side} sites make 3 groups")
}

fn main() {
  for (count, width, most, step) in [
    (5_000, 30, 12, 1),
    (5_000, 500, 500, 10),
    (100_000, 40, 12, 997),
  ] {
    given = random_terms(count, width, most)
    check_conflicts(Observable(given), step)
    plan = paulis.plan(given, 1_000_000_007)
    check_plan(given, plan, 1_000_000_007)
    Console.print("{plan.terms.size} terms of width {width} make {plan.groups.size} groups")
  }

  check_lattice(64)
}
