import random
import ./observable { Observable }
import ./plain

type Count = Int where 0 <= it <= 20
type Width = Int where 0 <= it <= 140

data Experiment { terms: List<Term>, groups: List<Group>, seen: List<List<Outcome>> }

// Its outcomes repeat, or differ in one position so that most terms keep their signs. Its counts
// are of any size.
fn random_experiment(seed: u64, count: Size, width: Size) -> Experiment {
  var rng = random.new(seed)
  sum = Observable(plain.random_sum(seed, plain.random_strings(seed, count + 1, width, 6), count))
  groups = if rng.below(2) == 0 { sum.groups() } else { sum.frugal_groups() }
  seen = plain.random_bits(seed, groups.size, width).map(usual => {
    most = 1 << rng.below(61)
    List.filled_by(1 + rng.below(6), at => {
      var bits = copy usual.bytes
      for _ in 0..min([0, 1, 1, width][rng.below(4)], width) { bits[rng.below(width)] ^= 1 }
      Outcome { bits: bits.utf8_lossy(), count: Int(at == 0) + rng.below([2, most][rng.below(2)]) }
    })
  })

  Experiment { terms: sum.terms, groups, seen }
}

// The smallest floats are 5e-324 apart, so no answer can be closer than a few of those.
fn is_within(found: F64, expected: F64, tolerance: F64) -> Bool {
  found.is_near(expected, tolerance + 1e-322)
}

test "every answer is close to the exact one" (seed: u64, count: Count, width: Width) {
  Experiment { terms, groups, seen } = random_experiment(seed, count, width)
  (found, exact) = (of(terms, groups, seen), plain.estimate(terms, groups, seen))
  expect is_within(found.value, exact.value, 1e-15 * terms.sum(term => term.weight.abs()))
  expect is_within(found.error, exact.error, 1e-14 * exact.error)
  expect found.deviations.size == groups.size
  for at, deviation in exact.deviations {
    expect is_within(found.deviations[at], deviation, 1e-14 * deviation)
  }
}

test "reordering outcomes and splitting counts changes nothing" (
  seed: u64,
  count: Count,
  width: Width,
) {
  Experiment { terms, groups, seen } = random_experiment(seed, count, width)
  var rng = random.new(seed)
  split = seen.map(list => {
    var parts = List<Outcome>()
    for outcome in list {
      part = rng.below(outcome.count + 1)
      parts.push(Outcome { ..outcome, count: part })
      parts.push(Outcome { ..outcome, count: outcome.count - part })
    }

    rng.shuffle(edit parts)
    parts
  })

  expect of(terms, groups, split) == of(terms, groups, seen)
}

test "if no outcome has a 1, the estimate is the sum of all the weights" (
  seed: u64,
  count: Count,
  width: Width,
) {
  Experiment { terms, groups, seen } = random_experiment(seed, count, width)
  zeros = seen.map(list => list.map(outcome => Outcome { ..outcome, bits: "0".repeat(width) }))
  expect of(terms, groups, zeros).value == math.exact_sum(terms.map(term => term.weight))
}

test "labelled lists in any order give what they do in the plan's order" (
  seed: u64,
  count: Count,
  width: Width,
) {
  Experiment { terms, groups, seen } = random_experiment(seed, count, width)
  var rng = random.new(seed)
  var lists = List.filled_by(groups.size, at => {
    Labelled { setting: groups[at].setting, outcomes: seen[at] }
  })

  rng.shuffle(edit lists)
  expect of_labelled(terms, groups, lists) == of(terms, groups, seen)
}
