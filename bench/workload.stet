// Times a team's typical sums: workload ROUNDS
//
// They are one large molecule, fifty small ones and ten spin lattices. Each is planned from its raw
// terms, and then asked for its counts of conflicts.
//
// The times go to standard error. Standard output has a digest of every answer, so that two builds
// can be compared.

import paulis { Observable, Term }
import random

const budget = 100_000_000

data Kind { name: Text, sums: List<List<Term>> }

fn with_zs(width: Size, positions: [Size]) -> Text {
  var letters = List.filled(width, u8('I'))
  for position in positions { letters[position] = 'Z' }
  letters.utf8_lossy()
}

// Two or four of X and Y, with an even number of Ys, and Zs inside each pair.
fn excitation(edit rng: random.Rng, width: Size) -> Text {
  count = if rng.below(20) == 0 { 2 } else { 4 }
  var ends = List<Int>()
  while ends.size < count { ends.push_unique(rng.below(width)) }
  ends.sort()

  var letters = List.filled(width, u8('I')), ys = 0
  for pair in ends.chunks(2) { letters[pair[0]..pair[1]].fill('Z') }
  for at, end in ends {
    y = if at == count - 1 { ys % 2 } else { rng.below(2) }
    letters[end] = "XY"[y]
    ys += y
  }

  letters.utf8_lossy()
}

fn molecule(edit rng: random.Rng, width: Size, distinct: Size) -> List<Term> {
  var strings = Set<Text>()
  strings.add(with_zs(width, []))
  for a in 0..width {
    for b in a..width { strings.add(with_zs(width, [a, b])) }
  }

  while strings.size < distinct { strings.add(excitation(edit rng, width)) }

  var terms = List<Term>()
  for letters in strings {
    for _ in 0..3 + rng.below(3) {
      size = F64(10).pow(9.0 * rng.float() - 8.0)
      terms.push(Term { letters, weight: if rng.below(2) == 0 { size } else { -size } })
    }
  }

  rng.shuffle(edit terms)
  terms
}

fn lattice(side: Size, weight: F64) -> List<Term> {
  var terms = List<Term>()
  for site in 0..side * side {
    for (step, has_edge) in [(1, site % side < side - 1), (side, site / side < side - 1)] {
      if not has_edge { continue }
      for letter in "XYZ".bytes {
        var letters = List.filled(side * side, u8('I'))
        letters[site] = letter
        letters[site + step] = letter
        terms.push(Term { letters: letters.utf8_lossy(), weight })
      }
    }
  }

  terms
}

fn mix(edit digest: u64, number: u64) {
  digest = (digest.rotate_left(5) ^ number) *% 0x9e37_79b9_7f4a_7c15
}

fn digest_of(sums: [List<Term>]) -> u64 {
  var digest: u64 = 0
  for terms in sums {
    plan = paulis.plan(terms, budget)
    for term in plan.terms {
      for letter in term.letters.bytes { mix(edit digest, letter) }
      mix(edit digest, term.weight.bits())
    }

    for index, group in plan.groups {
      for letter in group.setting.bytes { mix(edit digest, letter) }
      for member in group.terms { mix(edit digest, u64(member)) }
      mix(edit digest, group.weight.bits())
      mix(edit digest, u64(plan.runs[index]))
    }

    for count in Observable(terms).conflicts().counts() { mix(edit digest, u64(count)) }
  }

  digest
}

fn main() -> u8 {
  args = Env.args()
  rounds = args.first()?.to_int() else 0
  if args.size != 1 or rounds < 1 {
    Log.line("usage: workload ROUNDS, as in workload 20")
    return 2
  }

  var rng = random.new(1)
  kinds = [
    Kind { name: "large", sums: [molecule(edit rng, 40, 120_000)] },
    Kind { name: "small", sums: List.filled_by(50, _ => molecule(edit rng, 20, 7_000)) },
    Kind { name: "lattices", sums: List.filled_by(10, at => lattice(32, F64(at + 1))) },
  ]

  var times = [0s; 3], groups = [0; 3], conflicts = [0; 3]
  for _ in 0..rounds {
    for at, kind in kinds {
      start = Clock.monotonic()
      for terms in kind.sums {
        groups[at] += paulis.plan(terms, budget).groups.size
        conflicts[at] += Observable(terms).conflicts().counts().sum() / 2
      }

      times[at] += Clock.monotonic() - start
    }
  }

  for at, kind in kinds {
    Log.line("time for {kind.name}: {times[at] / rounds}")
    totals = "{groups[at] / rounds} groups, {conflicts[at] / rounds} conflicts"
    Console.print("{kind.name}: {totals}, digest {digest_of(kind.sums).hex(16)}")
  }

  Log.line("time for the workload: {(times[0] + times[1] + times[2]) / rounds}")
  0
}
