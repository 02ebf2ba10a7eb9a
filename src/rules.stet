// What conflicts and groups have to be, letter by letter. The claims are stated in these words,
// which share nothing with the code that packs and colors the terms.

import math
import ./grouping { Group }
import ./spreads
import ./terms { Term }
import ./totals

// The groups hold each term's index exactly once, and nothing else.
pub spec fn holds_each_once(groups: [Group], term_count: Int) -> Bool {
  spec members = groups.flat_map(group => group.terms)
  (every member in members { member < term_count })
    and every term in 0..term_count { members.count(member => member == term) == 1 }
}

// The setting has each of the term's letters that isn't I.
pub spec fn measures(setting: [u8], letters: [u8]) -> Bool {
  letters.size == setting.size
    and every at in 0..letters.size { letters[at] == 'I' or letters[at] == setting[at] }
}

// At every position, the letters agree or one is I.
pub spec fn are_compatible(a: [u8], b: [u8]) -> Bool {
  a.size == b.size and every at in 0..a.size { a[at] == b[at] or a[at] == 'I' or b[at] == 'I' }
}

pub spec fn can_share_a_run(group: Group, terms: [Term]) -> Bool {
  (every a in group.terms {
    a < terms.size and measures(group.setting.bytes, terms[a].letters.bytes)
  })
    and every a in group.terms {
      every b in group.terms {
        are_compatible(terms[a].letters.bytes, terms[b].letters.bytes)
      }
    }
}

pub spec fn is_grouping(groups: [Group], terms: [Term]) -> Bool {
  holds_each_once(groups, terms.size) and every group in groups { can_share_a_run(group, terms) }
}

// The group has a term, its indexes ascend, and its setting has no letter that none of them needs.
pub spec fn is_tidy(group: Group, terms: [Term]) -> Bool {
  group.terms.size > 0
    and (every at in 1..group.terms.size { group.terms[at - 1] < group.terms[at] })
    and every at, basis in group.setting.bytes {
      basis == 'I' or any member in group.terms {
        terms.get(member) is some(term) and term.letters.bytes.get(at) == basis
      }
    }
}

// What a term adds to its group's weight: its own without the sign, or nothing if it's all I.
pub spec fn pull(terms: [Term], index: Int) -> F64 {
  term = terms.get(index) else return 0.0
  if every letter in term.letters.bytes { letter == 'I' } { 0.0 } else { term.weight.abs() }
}

pub spec fn is_weighed(group: Group, terms: [Term]) -> Bool {
  identical(group.weight, totals.sum_of(group.terms.map(member => pull(terms, member))))
}

// A term's weight, or 0 if it's all I.
pub spec fn varying_weight(terms: [Term], index: Int) -> F64 {
  term = terms.get(index) else return 0.0
  if every letter in term.letters.bytes { letter == 'I' } { 0.0 } else { term.weight }
}

// The proofs show which weights go into a spread. That `norm` is accurate is only tested.
pub spec fn spread(terms: [Term], members: [Int]) -> F64 {
  if members.size > 1 << 48 { return F64.nan() }
  spreads.norm(members.map(member => varying_weight(terms, member)))
}

pub spec fn has_its_spread(group: Group, terms: [Term]) -> Bool {
  identical(group.weight, spread(terms, group.terms))
}

// No term has two different letters from X, Y and Z.
pub spec fn is_unmixed(terms: [Term]) -> Bool {
  every term in terms {
    every a in term.letters.bytes {
      every b in term.letters.bytes { a == b or a == 'I' or b == 'I' }
    }
  }
}

pub spec fn is_used(terms: [Term], letter: u8) -> Bool {
  any term in terms { term.letters.bytes.has(letter) }
}

// An unmixed sum has no more groups than the letters that it uses, or one for a constant alone.
pub spec fn are_few(groups: [Group], terms: [Term]) -> Bool {
  used = Int(is_used(terms, 'X')) + Int(is_used(terms, 'Y')) + Int(is_used(terms, 'Z'))
  not is_unmixed(terms) or groups.size <= max(used, 1)
}

// They differ in nothing but their weights.
pub spec fn have_same_letters(a: [Term], b: [Term]) -> Bool {
  a.size == b.size and every index, term in a { term.letters == b[index].letters }
}

// Each of the groups has a match among the others, with the same terms and the same setting.
pub spec fn are_matched(groups: [Group], others: [Group]) -> Bool {
  every group in groups {
    any other in others {
      other.terms == group.terms and other.setting == group.setting
    }
  }
}

// They're the ordinary groups, in some order, with their spreads as their weights.
pub spec fn are_reweighed(groups: [Group], ordinary: [Group], terms: [Term]) -> Bool {
  groups.size == ordinary.size
    and are_matched(groups, ordinary)
    and are_matched(ordinary, groups)
    and every group in groups { has_its_spread(group, terms) }
}

// They're the ordinary groups, unless the sum is mixed and their total spread is lower.
pub spec fn are_frugal(groups: List<Group>, ordinary: [Group], terms: [Term]) -> Bool {
  any kept: List<Group> {
    are_reweighed(kept, ordinary, terms)
      and (identical(groups, kept)
        or (not is_unmixed(terms) and total_spread(groups) < total_spread(kept)))
  }
}

pub spec fn total_spread(groups: [Group]) -> F64 {
  if groups.size > 1 << 48 { F64.nan() } else { math.exact_sum(groups.map(group => group.weight)) }
}
