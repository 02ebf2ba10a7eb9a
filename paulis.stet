// Groups quantum measurement terms that can share a run, and divides a budget of runs among them.

pub module

import ./src/terms

pub type Term = terms.Term
pub type TermError = terms.TermError

// A weighted sum of terms. They all have the same width, no two have the same letters, and none has
// a weight of zero. The package refers to a term by its index in `terms`.
pub type Observable { pub readonly terms: List<Term> }

// Combines the duplicates among `given`, and drops the terms whose weight comes to zero.
pub fn Observable.new(given: [Term]) -> Observable fails TermError {
  Observable { terms: terms.combine(given) }
}
