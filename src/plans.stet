// Checks a plan before it's used for an estimate, since a caller may have made or edited it.

import ./grouping { Group }
import ./outcomes { EstimateError }
import ./rules
import ./terms { Term }

// The error names the first group that can't measure its terms. If they all can, it names the first
// term that isn't listed exactly once.
pub spec fn is_fault(error: EstimateError, terms: [Term], groups: [Group]) -> Bool {
  match error {
    :bad_group(group) => group < groups.size
      and (every at in 0..group { measures_its_terms(groups[at], terms) })
      and not measures_its_terms(groups[group], terms)
    :not_listed_once(term) => term < terms.size
      and (every group in groups { measures_its_terms(group, terms) })
      and (every earlier in 0..term { times_listed(groups, earlier) == 1 })
      and times_listed(groups, term) != 1
    else => false
  }
}

spec fn measures_its_terms(group: Group, terms: [Term]) -> Bool {
  every member in group.terms {
    member < terms.size and rules.measures(group.setting.bytes, terms[member].letters.bytes)
  }
}

spec fn times_listed(groups: [Group], term: Int) -> Int {
  groups.flat_map(group => group.terms).count(member => member == term)
}

// Why these groups can't give an estimate of these terms, or none if they can.
pub fn fault_in(terms: [Term], groups: [Group]) -> EstimateError? {
  claim if result is some(fault) {
    is_fault(fault, terms, groups)
  } else {
    rules.is_grouping(groups, terms)
  }

  for at, group in groups {
    for member in group.terms {
      term = terms.get(member) else return :bad_group(at)
      if not can_measure(group.setting, term.letters) { return :bad_group(at) }
    }
  }

  members = groups.flat_map(group => group.terms)
  var counts = List.filled(terms.size, 0)
  for at, member in members {
    invariant counts.size == terms.size
      and every term, count in counts { count == members[..at].count(listed => listed == term) }

    counts[member] += 1
  }

  :not_listed_once(try counts.find_where(count => count != 1))
}

// The loop has no branch, so that it can test a vector of letters at a time.
simd fn can_measure(setting: [u8], letters: [u8]) -> Bool {
  claim result == rules.measures(setting, letters)

  if letters.size != setting.size { return false }

  var fits = true
  for at, letter in letters { fits &= (letter == 'I') | (letter == setting[at]) }
  fits
}
