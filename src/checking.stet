// A check of the groups, letter by letter, that shares nothing with the code that formed them.

import parallel
import ./grouping { Group }
import ./letters { terms_per_job }
import ./terms { Term }

// The groups hold each term's index exactly once, and nothing else.
pub spec fn holds_each_once(groups: [Group], term_count: Int) -> Bool {
  spec members = groups.flat_map(group => group.terms)
  (every member in members { member < term_count })
    and every term in 0..term_count { members.count(member => member == term) == 1 }
}

// The setting has each of the term's letters that isn't I.
pub spec fn measures(setting: [u8], letters: [u8]) -> Bool {
  letters.size == setting.size
    and every at in 0..letters.size { letters[at] == 'I' or letters[at] == setting[at] }
}

// At every position, the letters agree or one is I.
pub spec fn are_compatible(a: [u8], b: [u8]) -> Bool {
  a.size == b.size and every at in 0..a.size { a[at] == b[at] or a[at] == 'I' or b[at] == 'I' }
}

pub spec fn can_share_a_run(group: Group, terms: [Term]) -> Bool {
  (every a in group.terms {
    a < terms.size and measures(group.setting.bytes, terms[a].letters.bytes)
  })
    and every a in group.terms {
      every b in group.terms {
        are_compatible(terms[a].letters.bytes, terms[b].letters.bytes)
      }
    }
}

pub spec fn is_grouping(groups: [Group], terms: [Term]) -> Bool {
  holds_each_once(groups, terms.size) and every group in groups { can_share_a_run(group, terms) }
}

// Takes time in proportion to the number of letters, since terms that one setting measures are
// compatible, and so there's no need to try each pair.
pub fn passes(groups: [Group], terms: [Term]) -> Bool {
  claim if result { is_grouping(groups, terms) }

  owners = owners_of(groups, terms.size) else return false
  if terms.is_empty() { return true }

  size = terms_per_job(terms[0].letters.size)
  parallel
    .filled_by(terms.size.ceil_div(size), job => {
      are_measured(groups, terms, owners, job * size, min(job * size + size, terms.size))
    })
    .all(is_fine => is_fine)
}

// The index of each term's group, or none unless the groups hold each term exactly once.
fn owners_of(groups: [Group], term_count: Size) -> List<Int>? {
  var owners = List.filled(term_count, -1)
  for owner, group in groups {
    if owner + 16 < groups.size { groups[owner + 16].terms.prefetch(0) }
    for member in group.terms {
      if member >= term_count or owners[member] != -1 { return none }
      owners[member] = owner
    }
  }

  if owners.has(-1) { none } else { owners }
}

simd fn are_measured(
  groups: [Group],
  terms: [Term],
  owners: [Int],
  start: Size,
  end: Size,
) -> Bool {
  for term in start..end {
    if term + 16 < end { groups.prefetch(owners[term + 16]) }
    if term + 8 < end { groups[owners[term + 8]].setting.bytes.prefetch(0) }
    if not is_measured(groups[owners[term]].setting, terms[term].letters) { return false }
  }

  true
}

// The last vector overlaps the one before, so that no letters are left to be tested one by one.
inline fn is_measured(setting: [u8], letters: [u8]) -> Bool {
  claim result == measures(setting, letters)

  size = letters.size
  if size != setting.size { return false }
  if size < 16 { return misses(setting, letters, 0, size) == 0 }
  if size < 32 {
    return misses(setting, letters, 0, 16) + misses(setting, letters, size - 16, 16) == 0
  }

  for piece in 0..(size - 1) / 32 {
    if misses(setting, letters, 32 * piece, 32) != 0 { return false }
  }

  misses(setting, letters, size - 32, 32) == 0
}

inline fn misses(setting: [u8], letters: [u8], start: Size, count: Size) -> u32 {
  var missed: u32 = 0
  for k in 0..count {
    (letter, basis) = (letters[start + k], setting[start + k])
    missed |= if (letter != 'I') & (letter != basis) { u32(1) << k } else { 0 }
  }

  missed
}
