// What the runs of a plan gave.

part proofs/outcomes

// `count` runs gave these `bits`: a 0 or 1 for every position, from the left.
pub data Outcome { bits: Text, count: Int }

pub spec fn runs_in(outcomes: [Outcome]) -> Int { outcomes.sum(outcome => outcome.count) }

pub spec fn runs_with(outcomes: [Outcome], bits: [u8]) -> Int {
  outcomes.sum(outcome => if outcome.bits.bytes == bits { outcome.count } else { 0 })
}

// They have equally many runs of each outcome, however those are ordered or split between repeats.
pub spec fn are_same_runs(a: [Outcome], b: [Outcome]) -> Bool {
  every outcome in a + b {
    runs_with(a, outcome.bits.bytes) == runs_with(b, outcome.bits.bytes)
  }
}

// Adds up a value for every run.
pub spec fn total(outcomes: [Outcome], value: fn([u8]) -> Int) -> Int {
  outcomes.sum(outcome => outcome.count * value(outcome.bits.bytes))
}

pub spec fn are_well_formed(outcomes: [Outcome], width: Int) -> Bool {
  every outcome in outcomes {
    outcome.bits.size == width and every bit in outcome.bits.bytes { bit is '0' | '1' }
  }
}

pub spec fn are_countable(outcomes: [Outcome], width: Int) -> Bool {
  are_well_formed(outcomes, width) and every outcome in outcomes { outcome.count >= 0 }
}

pub spec fn are_usable(outcomes: [Outcome], width: Int) -> Bool {
  are_countable(outcomes, width) and 0 < runs_in(outcomes) < 1 << 63
}
