// The terms of a weighted sum: checking them, and combining duplicates.

import math
import ./duplicates

// One of I, X, Y and Z for each position, and the term's weight in the sum.
pub data Term { letters: Text, weight: F64 }

// `term` is an index into the list that the caller gave.
pub type TermError =
  | bad_letter(term: Size, position: Size)
  | wrong_width(term: Size, width: Size, expected: Size)
  | not_finite(term: Size)
  | too_heavy

TermError is Shown {
  fn text(self) -> Text {
    match self {
      :bad_letter(term, position) => "term {term} doesn't have I, X, Y or Z at position {position}"
      :wrong_width(term, width, expected) =>
        "term {term} has {width.with_noun("letter", "letters")}, but the first has {expected}"
      :not_finite(term) => "the weight of term {term} isn't a finite number"
      :too_heavy => "the weights add up to more than a float can hold"
    }
  }
}

pub spec fn are_combined(terms: [Term]) -> Bool {
  terms.all_distinct(term => term.letters) and every term in terms { term.weight != 0.0 }
}

// Checks the terms, adds up the weights of those with the same letters, and drops any that come to
// zero. The rest stay in the order in which they first appeared.
pub fn combine(terms: [Term]) -> List<Term> fails TermError {
  tested claim if succeeds { are_combined(result) }

  combined = duplicates.add_up(terms)
  if is_too_heavy(combined) { fail :too_heavy }
  combined
}

// With the total of all the weights finite, so is the weight of any group.
fn is_too_heavy(terms: [Term]) -> Bool {
  // No list is long enough for weights this small to overflow.
  if terms.all(term => term.weight.abs() < 1e280) { return false }
  not math.exact_sum(terms.map(term => term.weight.abs())).is_finite()
}

const alphabet = ascii_set("IXYZ")

pub fn check_term(term: Term, index: Size, width: Size) fails TermError {
  position = term.letters.bytes.skip(0, alphabet)
  if position < term.letters.size { fail :bad_letter(index, position) }
  if term.letters.size != width { fail :wrong_width(index, term.letters.size, width) }
  if not term.weight.is_finite() { fail :not_finite(index) }
}
