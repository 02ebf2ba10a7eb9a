// What the runs of a plan gave, and why that may be refused.

part proofs/outcomes

// `count` runs gave these `bits`: a 0 or 1 for every position, from the left.
pub data Outcome { bits: Text, count: Int }

pub spec fn runs_in(outcomes: [Outcome]) -> Int { outcomes.sum(outcome => outcome.count) }

pub spec fn runs_with(outcomes: [Outcome], bits: [u8]) -> Int {
  outcomes.sum(outcome => if outcome.bits.bytes == bits { outcome.count } else { 0 })
}

// They have equally many runs of each outcome, however those are ordered or split between repeats.
pub spec fn are_same_runs(a: [Outcome], b: [Outcome]) -> Bool {
  every outcome in a + b {
    runs_with(a, outcome.bits.bytes) == runs_with(b, outcome.bits.bytes)
  }
}

// Adds up a value for every run.
pub spec fn total(outcomes: [Outcome], value: fn([u8]) -> Int) -> Int {
  outcomes.sum(outcome => outcome.count * value(outcome.bits.bytes))
}

// A group with several faults is refused for the first that's listed here, and no outcome is named.
// So the order of the outcomes can't change a refusal.
pub type EstimateError =
  | bad_group(group: Size)
  | not_listed_once(term: Size)
  | wrong_list_count(given: Size, expected: Size)
  | no_list(group: Size)
  | bad_outcome(group: Size)
  | negative_count(group: Size)
  | no_runs(group: Size)
  | too_many_runs(group: Size)
  | too_large

EstimateError is Shown {
  fn text(self) -> Text {
    match self {
      :bad_group(group) =>
        "group {group} lists a term that doesn't exist, or that its setting can't measure"
      :not_listed_once(term) => "the plan's groups don't list term {term} exactly once"
      :wrong_list_count(given, expected) =>
        "the plan needs {expected.with_noun("list", "lists")} of outcomes, but was given {given}"
      :no_list(group) => "group {group} is left with no list that's labelled with its setting"
      :bad_outcome(group) => "an outcome of group {group} isn't one 0 or 1 for each position"
      :negative_count(group) => "an outcome of group {group} has a negative count"
      :no_runs(group) => "group {group} has no runs"
      :too_many_runs(group) => "group {group} has more runs than a budget can hold"
      :too_large => "the estimate, a deviation or the error is more than a float can hold"
    }
  }
}

pub spec fn are_well_formed(outcomes: [Outcome], width: Int) -> Bool {
  every outcome in outcomes {
    outcome.bits.size == width and every bit in outcome.bits.bytes { bit is '0' | '1' }
  }
}

spec fn are_countable(outcomes: [Outcome], width: Int) -> Bool {
  are_well_formed(outcomes, width) and every outcome in outcomes { outcome.count >= 0 }
}

pub spec fn are_usable(outcomes: [Outcome], width: Int) -> Bool {
  are_countable(outcomes, width) and 0 < runs_in(outcomes) < 1 << 63
}

// The error names this group, and the first fault that its outcomes have.
pub spec fn is_fault(error: EstimateError, outcomes: [Outcome], width: Int, group: Int) -> Bool {
  match error {
    :bad_outcome(named) => named == group and not are_well_formed(outcomes, width)
    :negative_count(named) =>
      named == group and are_well_formed(outcomes, width) and not are_countable(outcomes, width)
    :no_runs(named) => named == group and are_countable(outcomes, width) and runs_in(outcomes) == 0
    :too_many_runs(named) =>
      named == group and are_countable(outcomes, width) and runs_in(outcomes) >= 1 << 63
    else => false
  }
}

// Why this group's outcomes can't be used, or none if they can.
pub fn fault_in(outcomes: [Outcome], width: Size, group: Size) -> EstimateError? {
  claim if result is some(fault) {
    is_fault(fault, outcomes, width, group)
  } else {
    are_usable(outcomes, width)
  }

  if not outcomes.all(outcome => are_bits(outcome.bits, width)) { return :bad_outcome(group) }
  if outcomes.any(outcome => outcome.count < 0) { return :negative_count(group) }

  runs = outcomes.sum(outcome => i128(outcome.count))
  if runs == 0 { return :no_runs(group) }
  if runs > Int.max_value() { return :too_many_runs(group) }
  none
}

const digits = ascii_set("01")

fn are_bits(text: [u8], width: Size) -> Bool {
  text.size == width and text.skip(0, digits) == width
}
