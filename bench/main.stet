// Times the package on random terms: bench TERMS WIDTH LETTERS

import paulis { Observable, Outcome, Plan, Term }
import random

// Each term has up to `letters` letters that aren't I.
fn random_terms(count: Size, width: Size, letters: Size) -> List<Term> {
  var rng = random.new(1), terms = List<Term>()
  for _ in 0..count {
    var bytes = List.filled(width, u8('I'))
    for _ in 0..letters { bytes[rng.below(width)] = "XYZ"[rng.below(3)] }
    terms.push(Term { letters: bytes.utf8_lossy(), weight: rng.float() - 0.5 })
  }

  terms
}

// A hundred for each group.
fn random_outcomes(plan: Plan) -> List<List<Outcome>> {
  var rng = random.new(2)
  plan.groups.map(group => List.filled_by(100, _ => Outcome {
    bits: List.filled_by(group.setting.size, _ => "01"[rng.below(2)]).utf8_lossy(),
    count: 1 + rng.below(1000),
  }))
}

fn timed<R: Owned, E>(name: Str, work: fn() -> R fails E) -> R fails E {
  start = Clock.monotonic()
  answer = work()
  Console.print("{name.pad_end(16)}{Clock.monotonic() - start}")
  answer
}

fn main() -> u8 {
  args = Env.args()
  numbers = args.filter_map(arg => arg.to_int()).filter(number => 1 <= number <= u32.max_value())
  if args.size != 3 or numbers.size != 3 {
    Log.line("usage: bench TERMS WIDTH LETTERS, as in bench 10000 40 8")
    return 2
  }

  terms = random_terms(numbers[0], numbers[1], numbers[2])
  observable = timed("combine", () => Observable(terms))
  graph = timed("pack", () => observable.conflicts())
  counts = timed("test all pairs", () => graph.counts())
  plan = timed("the whole plan", () => paulis.plan(terms, 1000 * terms.size))
  frugal = timed("a frugal plan", () => paulis.frugal_plan(terms, 1000 * terms.size))
  seen = random_outcomes(frugal)
  _ = timed("its estimate", () => paulis.estimate(frugal, seen))
  Console.print("{counts.size} terms, {counts.sum() / 2} conflicts, {plan.groups.size} groups")
  0
}
