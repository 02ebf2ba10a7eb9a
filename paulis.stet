// Groups quantum measurement terms that can share a run, and divides a budget of runs among them.

pub module

import ./src/conflicts
import ./src/grouping
import ./src/terms

pub type Term = terms.Term
pub type TermError = terms.TermError
pub type Conflicts = conflicts.Conflicts
pub type Group = grouping.Group

// A weighted sum of terms. They all have the same width, no two have the same letters, and none has
// a weight of zero. The package refers to a term by its index in `terms`.
pub type Observable { pub readonly terms: List<Term> }

// Combines the duplicates among `given`, and drops the terms whose weight comes to zero.
pub fn Observable.new(given: [Term]) -> Observable fails TermError {
  Observable { terms: terms.combine(given) }
}

// Packs the terms into bits, ready to say which pairs of them can't share a run.
pub fn Observable.conflicts(self) -> Conflicts {
  conflicts.among(@terms.map(term => term.letters[..]))
}

// Puts each term in one group of compatible terms. The heaviest group comes first. The coloring is
// greedy, so there may be a way to use fewer groups.
pub fn Observable.groups(self) -> List<Group> { grouping.form_groups(@terms) }
