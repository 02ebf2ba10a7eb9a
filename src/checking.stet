// A check of the groups, letter by letter, that shares nothing with the code that formed them.

import ./grouping { Group }
import ./terms { Term }

// The groups hold each term's index exactly once, and nothing else.
pub spec fn holds_each_once(groups: [Group], term_count: Int) -> Bool {
  spec members = groups.flat_map(group => group.terms)
  (every member in members { member < term_count })
    and every term in 0..term_count { members.count(member => member == term) == 1 }
}

// The setting has each of the term's letters that isn't I.
pub spec fn measures(setting: [u8], letters: [u8]) -> Bool {
  letters.size == setting.size
    and every at in 0..letters.size { letters[at] == 'I' or letters[at] == setting[at] }
}

// At every position, the letters agree or one is I.
pub spec fn are_compatible(a: [u8], b: [u8]) -> Bool {
  a.size == b.size and every at in 0..a.size { a[at] == b[at] or a[at] == 'I' or b[at] == 'I' }
}

pub spec fn can_share_a_run(group: Group, terms: [Term]) -> Bool {
  (every a in group.terms {
    a < terms.size and measures(group.setting.bytes, terms[a].letters.bytes)
  })
    and every a in group.terms {
      every b in group.terms {
        are_compatible(terms[a].letters.bytes, terms[b].letters.bytes)
      }
    }
}

pub spec fn is_grouping(groups: [Group], terms: [Term]) -> Bool {
  holds_each_once(groups, terms.size) and every group in groups { can_share_a_run(group, terms) }
}

// Takes time in proportion to the number of letters, since terms that one setting measures are
// compatible, and so there's no need to try each pair.
pub fn passes(groups: [Group], terms: [Term]) -> Bool {
  claim if result { is_grouping(groups, terms) }

  has_each_once(groups.flat_map(group => group.terms), terms.size)
    and groups.all(
      group => group.terms.all(term => is_measured(group.setting, terms[term].letters))
    )
}

fn has_each_once(members: [Size], term_count: Size) -> Bool {
  claim if result {
    every member in members { member < term_count }
  }

  claim if result {
    every term in 0..term_count { members.count(member => member == term) == 1 }
  }

  var times = List.filled(term_count, 0)
  for at, member in members {
    invariant every term in 0..term_count {
      times[term] == members[..at].count(seen => seen == term)
    }

    if member >= term_count { return false }
    times[member] += 1
  }

  times.all(count => count == 1)
}

// This counts instead of stopping early, so that it can be vectorized.
simd fn is_measured(setting: [u8], letters: [u8]) -> Bool {
  claim result == measures(setting, letters)

  if letters.size != setting.size { return false }
  var missed = 0
  for at in 0..letters.size {
    missed += Int((letters[at] != 'I') & (letters[at] != setting[at]))
  }

  missed == 0
}
