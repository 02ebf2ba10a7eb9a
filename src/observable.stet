// A sum whose terms have been checked and combined, which is what the rest of the package needs.

import ./conflicts { Conflicts }
import ./grouping { Group }
import ./limits
import ./rules
import ./terms { Term, TermError }

// A weighted sum of terms. They all have the same width, no two have the same letters, and none has
// a weight of zero. The package refers to a term by its index in `terms`.
pub type Observable { pub readonly terms: List<Term> }
  claim terms.are_combined(@terms) and terms.are_alike(@terms)

// Combines the duplicates among `given`, and drops the terms whose weight comes to zero.
pub fn Observable.new(given: [Term]) -> Observable fails TermError {
  claim if succeeds {
    terms.has_totals_of(result.terms, given) and terms.are_in_order(result.terms, given)
  }

  claim if succeeds { terms.are_valid(given) }
  claim if fails error { terms.is_reason(error, given) }

  Observable { terms: terms.combine(given) }
}

// Packs the terms into bits, ready to say which pairs of them can't share a run.
pub fn Observable.conflicts(self) -> Conflicts {
  claim result.size() == @terms.size
  claim every index, term in @terms { result.text_of(index) == term.letters.bytes }
  claim never panics except [limits.check]
  claim terminates

  conflicts.among(@terms.map(term => term.letters[..]))
}

// Puts each term in one group of compatible terms. The heaviest group comes first. The coloring is
// greedy, so there may be a way to use fewer groups. But if no term has two different letters from
// X, Y and Z, there's at most one group for each of those that's used, or one for a constant alone.
pub fn Observable.groups(self) -> List<Group> {
  claim rules.is_grouping(result, @terms) and rules.are_few(result, @terms)
  claim every group in result {
    rules.is_tidy(group, @terms) and rules.is_weighed(group, @terms)
  }

  claim never panics except [limits.check]
  claim terminates

  grouping.form_groups(@terms)
}

// Groups that usually reach a wanted error in fewer runs. Each one's weight is its spread, and the
// heaviest comes first. They have the same terms as `groups()`, unless the sum is mixed and letting
// the largest terms choose first lowers the total spread by over a part in a billion.
pub fn Observable.frugal_groups(self) -> List<Group> {
  claim rules.is_grouping(result, @terms) and rules.are_few(result, @terms)
  claim every group in result {
    rules.is_tidy(group, @terms) and rules.has_its_spread(group, @terms)
  }

  claim if @groups() returns ordinary { rules.are_frugal(result, ordinary, @terms) }
  claim never panics except [limits.check]
  claim terminates

  grouping.form_frugal_groups(@terms)
}

// Whatever the weights are, the same terms share a group, with the same setting.
pub proof fn weights_dont_regroup(a: Observable, b: Observable) {
  require rules.have_same_letters(a.terms, b.terms)
  claim rules.are_matched(a.groups(), b.groups())

  grouping.weights_dont_regroup(a.terms, b.terms)
}
