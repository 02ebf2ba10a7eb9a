// What the runs of a plan gave, and why that may be refused.

// `count` runs gave these `bits`: a 0 or 1 for every position, from the left.
pub data Outcome { bits: Text, count: Int }

// A group with several faults is refused for the first that's listed here, and no outcome is named.
// So the order of the outcomes can't change a refusal.
pub type EstimateError =
  | wrong_list_count(given: Size, expected: Size)
  | bad_outcome(group: Size)
  | negative_count(group: Size)
  | no_runs(group: Size)
  | too_many_runs(group: Size)
  | too_large

EstimateError is Shown {
  fn text(self) -> Text {
    match self {
      :wrong_list_count(given, expected) =>
        "the plan needs {expected.with_noun("list", "lists")} of outcomes, but was given {given}"
      :bad_outcome(group) => "an outcome of group {group} isn't one 0 or 1 for each position"
      :negative_count(group) => "an outcome of group {group} has a negative count"
      :no_runs(group) => "group {group} has no runs"
      :too_many_runs(group) => "group {group} has more runs than a budget can hold"
      :too_large => "the estimate, a deviation or the error is more than a float can hold"
    }
  }
}

// Why this group's outcomes can't be used, or none if they can.
pub fn fault_in(outcomes: [Outcome], width: Size, group: Size) -> EstimateError? {
  if not outcomes.all(outcome => are_bits(outcome.bits, width)) { return :bad_outcome(group) }
  if outcomes.any(outcome => outcome.count < 0) { return :negative_count(group) }

  runs = outcomes.sum(outcome => i128(outcome.count))
  if runs == 0 { return :no_runs(group) }
  if runs > Int.max_value() { return :too_many_runs(group) }
  none
}

const digits = ascii_set("01")

fn are_bits(text: [u8], width: Size) -> Bool {
  text.size == width and text.skip(0, digits) == width
}
