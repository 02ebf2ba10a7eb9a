// The terms of a weighted sum: checking them, and combining duplicates.

import math

// One of I, X, Y and Z for each position, and the term's weight in the sum.
pub data Term { letters: Text, weight: F64 }

// `term` is an index into the list that the caller gave.
pub type TermError =
  | bad_letter(term: Size, position: Size)
  | wrong_width(term: Size, width: Size, expected: Size)
  | not_finite(term: Size)
  | too_heavy

TermError is Shown {
  fn text(self) -> Text {
    match self {
      :bad_letter(term, position) => "term {term} doesn't have I, X, Y or Z at position {position}"
      :wrong_width(term, width, expected) =>
        "term {term} has {width.with_noun("letter", "letters")}, but the first has {expected}"
      :not_finite(term) => "the weight of term {term} isn't a finite number"
      :too_heavy => "the weights add up to more than a float can hold"
    }
  }
}

pub spec fn are_combined(terms: [Term]) -> Bool {
  terms.all_distinct(term => term.letters) and every term in terms { term.weight != 0.0 }
}

// Checks the terms, adds up the weights of those with the same letters, and drops any that come to
// zero. The rest stay in the order in which they first appeared.
pub fn combine(terms: [Term]) -> List<Term> fails TermError {
  claim if succeeds { are_combined(result) }

  var weights_of = Map<Str, List<F64>>()
  for index, term in terms {
    check_term(term, index, terms[0].letters.size)
    weights_of.get_or_insert(term.letters, []).push(term.weight)
  }

  var combined = List<Term>(), total = math.ExactSum()
  for letters, weights in weights_of {
    // A running sum of floats would lose the 1 in 1e16 + 1 - 1e16, and the term with it.
    weight = if weights is [only] { only } else { math.exact_sum(weights) }
    if weight != 0.0 { combined.push(Term { letters, weight }) }
    total.add(weight.abs())
  }

  // With this total finite, so is the weight of any group.
  if not total.value().is_finite() { fail :too_heavy }
  combined
}

const alphabet = ascii_set("IXYZ")

fn check_term(term: Term, index: Size, width: Size) fails TermError {
  position = term.letters.bytes.skip(0, alphabet)
  if position < term.letters.size { fail :bad_letter(index, position) }
  if term.letters.size != width { fail :wrong_width(index, term.letters.size, width) }
  if not term.weight.is_finite() { fail :not_finite(index) }
}
