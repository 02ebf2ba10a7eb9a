// Why a total over the runs depends only on how many there were of each outcome.

part of outcomes

spec fn without_bits(outcomes: [Outcome], bits: [u8]) -> [Outcome] {
  outcomes.filter(outcome => outcome.bits.bytes != bits)
}

proof fn taking_out(outcomes: [Outcome], bits: [u8], value: fn([u8]) -> Int) {
  claim total(outcomes, value)
    == total(without_bits(outcomes, bits), value) + runs_with(outcomes, bits) * value(bits)

  if outcomes.size > 0 { taking_out(outcomes[..outcomes.size - 1], bits, value) }
}

proof fn others_are_left(outcomes: [Outcome], bits: [u8], other: [u8]) {
  claim runs_with(without_bits(outcomes, bits), other)
    == if other == bits { 0 } else { runs_with(outcomes, other) }

  if outcomes.size > 0 { others_are_left(outcomes[..outcomes.size - 1], bits, other) }
}

pub proof fn same_runs_same_total(a: [Outcome], b: [Outcome], value: fn([u8]) -> Int) {
  require are_same_runs(a, b)
  claim total(a, value) == total(b, value)
  decreases a.size + b.size

  if (a + b).first() is some(first) {
    spec bits = first.bits.bytes
    spec rest_a = without_bits(a, bits)
    spec rest_b = without_bits(b, bits)
    prove every outcome in rest_a + rest_b {
      runs_with(rest_a, outcome.bits.bytes) == runs_with(rest_b, outcome.bits.bytes)
    } by {
      others_are_left(a, bits, outcome.bits.bytes)

      // Both lists lose the runs with those bits, and keep all their others.
      others_are_left(b, bits, outcome.bits.bytes)
    }

    same_runs_same_total(rest_a, rest_b, value)
    taking_out(a, bits, value)
    taking_out(b, bits, value)
  }
}
