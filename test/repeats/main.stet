// Times estimates from runs that are each listed by themselves. test/repeats.sh runs it.

import paulis { Outcome, Plan, Term }
import random

const width = 100

// One group, of all 4,950 terms with two Zs.
fn all_pairs() -> Plan {
  var terms = List<Term>()
  for a in 0..width {
    for b in 0..a {
      var letters = List.filled(width, u8('I'))
      (letters[a], letters[b]) = ('Z', 'Z')
      terms.push(Term { letters: letters.utf8_lossy(), weight: 1.0 })
    }
  }

  paulis.plan(terms, 1)
}

fn insist(holds: Bool, rule: Str) {
  if not holds { panic("broken: {rule}") }
}

// The best of three tries, since other scripts run beside this one.
fn time_of<E>(work: fn() fails E) -> Duration fails E {
  var best = 24h
  for _ in 0..3 {
    start = Clock.monotonic()
    work()
    best = min(best, Clock.monotonic() - start)
  }

  best
}

fn check_two_by_turns(plan: Plan) {
  two = ["0", "1"].map(bit => Outcome { bits: bit.repeat(width), count: 500_000 })
  expected = paulis.estimate(plan, [two])
  insist(expected.value == 4950.0 and expected.error.is_near(0.00007035624, 5e-12), "it's right")

  seen = [List.filled_by(1_000_000, run => Outcome { ..two[run % 2], count: 1 })]
  taken = time_of(() => insist(paulis.estimate(plan, seen) == expected, "repeats add up"))
  Console.print("A million runs of two outcomes take {taken}")
  insist(taken < 2s, "a million runs of two outcomes take no more than a second or two")
}

type Order = together | by_turns | shuffled

// Listing each run should take about as long as listing each outcome once, and reading the rest. An
// estimate of a constant stands for that reading.
fn check_repeats(plan: Plan, outcome_count: Size, order: Order) {
  var rng = random.new(u64(outcome_count))
  count = 300_000 / outcome_count
  merged = [
    List.filled_by(outcome_count, _ => {
      Outcome { bits: List.filled_by(width, _ => "01"[rng.below(2)]).utf8_lossy(), count }
    }),
  ]

  var seen = [
    List.filled_by(outcome_count * count, run => {
      at = if order is :together { run / count } else { run % outcome_count }
      Outcome { ..merged[0][at], count: 1 }
    }),
  ]
  if order is :shuffled { rng.shuffle(edit seen[0]) }

  expected = paulis.estimate(plan, merged)
  constant = paulis.plan([Term { letters: "I".repeat(width), weight: 1.0 }], 1)
  fair = time_of(() => {
    _ = paulis.estimate(plan, merged)
    _ = paulis.estimate(constant, seen)
  })

  taken = time_of(() => insist(paulis.estimate(plan, seen) == expected, "repeats add up"))
  Console.print("Runs of {outcome_count} outcomes, {order.name}, take {taken} against {fair}")
  insist(taken < fair * 5 + 100ms, "a repeat costs about as much as reading it")
}

fn main() {
  plan = all_pairs()
  for outcome_count in [3, 100, 5_000] {
    for order in Order.all { check_repeats(plan, outcome_count, order) }
  }

  check_two_by_turns(plan)
}
