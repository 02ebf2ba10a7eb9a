// Checks the package against a letter-by-letter version at full size. test/large.sh runs it.

import paulis { Labelled, Observable, Outcome, Plan, Term }
import random

// Each term has up to `most` letters that aren't I. Whole weights let duplicates cancel.
fn random_terms(count: Size, width: Size, most: Size) -> List<Term> {
  var rng = random.new(2), terms = List<Term>()
  for _ in 0..count {
    var letters = List.filled(width, u8('I'))
    for _ in 0..rng.below(most + 1) { letters[rng.below(width)] = "XYZ"[rng.below(3)] }
    terms.push(Term { letters: letters.utf8_lossy(), weight: F64(rng.below(19) - 9) })
  }

  terms
}

fn are_compatible(a: Str, b: Str) -> Bool {
  for at in 0..a.size {
    if a[at] != b[at] and a[at] != 'I' and b[at] != 'I' { return false }
  }

  true
}

fn insist(holds: Bool, rule: Str) {
  if not holds { panic("broken: {rule}") }
}

// Checks the whole row of every `step`th term.
fn check_conflicts(observable: Observable, step: Size) {
  graph = observable.conflicts()
  counts = graph.counts()
  for a in 0..observable.terms.size by step {
    var expected = List<Size>()
    for b, other in observable.terms {
      is_conflict = not are_compatible(observable.terms[a].letters, other.letters)
      insist(graph.has(a, b) == is_conflict, "conflicts match a letter-by-letter check")
      if is_conflict { expected.push(b) }
    }

    insist(graph.neighbors(a) == expected and counts[a] == expected.size, "so do neighbors")
  }
}

fn check_plan(given: [Term], plan: Plan, budget: Int) {
  var totals = Map<Str, F64>()
  for term in given { totals.get_or_insert(term.letters, 0.0) += term.weight }
  for group in plan.groups {
    members = group.terms.map(member => plan.terms[member])
    for a in members {
      insist(totals.swap_remove(a.letters) == a.weight, "a term is in one group, with its total")
      insist(members.all(b => are_compatible(a.letters, b.letters)), "a group is compatible")
    }
  }

  insist(totals.all((_, total) => total == 0.0), "no nonzero term is left out")
  insist(plan.runs.sum() == budget and plan.runs.all(runs => runs >= 1), "the budget is spent")
  insist(plan.runs.reversed().is_sorted(), "a heavier group never gets fewer runs")
}

fn squared_spread(plan: Plan, group: Size) -> F64 {
  plan.groups[group].terms.sum(member => {
    term = plan.terms[member]
    if term.letters.bytes.all(letter => letter == 'I') { 0.0 } else { term.weight * term.weight }
  })
}

fn total_spread(plan: Plan) -> F64 {
  List.filled_by(plan.groups.size, group => squared_spread(plan, group).sqrt()).sum()
}

fn value_of(plan: Plan, group: Size, bits: Str) -> F64 {
  plan.groups[group].terms.sum(member => {
    term = plan.terms[member]
    var flips = 0
    for at, letter in term.letters.bytes { flips += Int(letter != 'I' and bits[at] == '1') }
    if flips % 2 == 1 { -term.weight } else { term.weight }
  })
}

// Gives each group this many random outcomes, and works out every answer from its definition.
fn check_estimate(plan: Plan, outcome_count: Size) {
  var rng = random.new(4)
  seen = plan.groups.map(group => List.filled_by(outcome_count, _ => Outcome {
    bits: List.filled_by(group.setting.size, _ => "01"[rng.below(2)]).utf8_lossy(),
    count: 1 + rng.below(1_000_000),
  }))

  found = paulis.estimate(plan, seen)
  lists = List.filled_by(seen.size, at => {
    Labelled { setting: plan.groups[at].setting, outcomes: seen[at] }
  })

  insist(paulis.estimate_labelled(plan, lists.reversed()) == found, "lists go by their labels")

  var value = 0.0, squared_error = 0.0
  for group, list in seen {
    counted = list.map(outcome => (F64(outcome.count), value_of(plan, group, outcome.bits)))
    runs = counted.sum(((count, _)) => count)
    mean = counted.sum(((count, run)) => count * run) / runs
    squares = counted.sum(((count, run)) => count * (run - mean) * (run - mean))
    deviation = ((squares + squared_spread(plan, group)) / runs).sqrt()
    insist(found.deviations[group].is_near(deviation, 1e-9 * deviation), "a deviation is right")
    value += mean
    squared_error += deviation * deviation / runs
  }

  weight = plan.terms.sum(term => term.weight.abs())
  insist(found.value.is_near(value, 1e-12 * weight), "the estimate is right")
  insist(found.error.is_near(squared_error.sqrt(), 1e-9 * found.error), "the error is right")
  check_budget(found.deviations, found.error / 2.0)
}

fn check_budget(deviations: [F64], wanted: F64) {
  budget = paulis.budget_for_error_in_batches(deviations, wanted, 100)
  for runs in [
    paulis.divide_runs(deviations, paulis.budget_for_error(deviations, wanted)),
    paulis.divide_runs_in_batches(deviations, budget, 100),
  ] {
    squares = List.filled_by(runs.size, at => deviations[at] * deviations[at] / F64(runs[at]))
    insist(squares.sum().sqrt() <= wanted * (1.0 + 1e-12), "a budget gives at most its error")
  }
}

// These batches are so large that the budget only just fits.
fn check_batches(given: [Term], plan: Plan, frugal: Plan) {
  size = Int.max_value() / plan.runs.sum()
  budget = plan.runs.sum() * size
  for (single, batched) in [
    (plan, paulis.plan_in_batches(given, budget, size)),
    (frugal, paulis.frugal_plan_in_batches(given, budget, size)),
  ] {
    runs = single.runs.map(count => count * size)
    insist(batched == Plan { ..single, runs }, "batches are divided as runs are")
  }
}

// XX, YY and ZZ couplings on a square lattice, of which about a tenth are missing.
fn spin_lattice(side: Size) -> List<Term> {
  var rng = random.new(3), terms = List<Term>()
  for site in 0..side * side {
    for other in [site / side * side + (site + 1) % side, (site + side) % (side * side)] {
      for letter in "XYZ".bytes {
        var letters = List.filled(side * side, u8('I'))
        (letters[site], letters[other]) = (letter, letter)
        terms.push(Term { letters: letters.utf8_lossy(), weight: F64(rng.below(10)) })
      }
    }
  }

  terms
}

// Its groups are too large to check pair by pair, so each term is checked against its setting.
fn check_lattice(side: Size) {
  plan = paulis.plan(spin_lattice(side), 1_000_000_007)
  insist(plan.groups.size == 3, "an unmixed sum gets no more groups than it has letters")
  members = plan.groups.flat_map(group => group.terms).sorted()
  insist(members == List.filled_by(plan.terms.size, at => at), "each term is in one group")
  for group in plan.groups {
    for member in group.terms {
      for at, letter in plan.terms[member].letters.bytes {
        insist(letter == 'I' or letter == group.setting[at], "a setting measures its terms")
      }
    }
  }

  frugal = Observable(plan.terms).frugal_groups()
  insist(
    frugal.map(group => group.terms).sorted() == plan.groups.map(group => group.terms).sorted(),
    "an unmixed sum's frugal groups are its ordinary ones",
  )
  check_estimate(plan, 10)
  Console.print("{plan.terms.size} couplings of {side * side} sites make 3 groups")
}

fn main() {
  for (count, width, most, step) in [
    (5_000, 30, 12, 1),
    (5_000, 500, 500, 10),
    (100_000, 40, 12, 997),
  ] {
    given = random_terms(count, width, most)
    check_conflicts(Observable(given), step)
    plan = paulis.plan(given, 1_000_000_007)
    check_plan(given, plan, 1_000_000_007)
    frugal = paulis.frugal_plan(given, 1_000_000_007)
    check_plan(given, frugal, 1_000_000_007)
    insist(total_spread(frugal) <= total_spread(plan) * (1.0 + 1e-12), "a frugal plan is no worse")
    check_batches(given, plan, frugal)
    check_estimate(frugal, 200_000 / frugal.groups.size)
    Console.print("{plan.terms.size} terms of width {width} make {plan.groups.size} groups")
  }

  check_lattice(64)
}
