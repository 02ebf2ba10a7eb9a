// A check of the groups, letter by letter, that shares nothing with the code that formed them.

import parallel
import ./grouping { Group }
import ./letters { terms_per_job }
import ./terms { Term }

// The groups hold each term's index exactly once, and nothing else.
pub spec fn holds_each_once(groups: [Group], term_count: Int) -> Bool {
  spec members = groups.flat_map(group => group.terms)
  (every member in members { member < term_count })
    and every term in 0..term_count { members.count(member => member == term) == 1 }
}

// The setting has each of the term's letters that isn't I.
pub spec fn measures(setting: [u8], letters: [u8]) -> Bool {
  letters.size == setting.size
    and every at in 0..letters.size { letters[at] == 'I' or letters[at] == setting[at] }
}

// At every position, the letters agree or one is I.
pub spec fn are_compatible(a: [u8], b: [u8]) -> Bool {
  a.size == b.size and every at in 0..a.size { a[at] == b[at] or a[at] == 'I' or b[at] == 'I' }
}

pub spec fn can_share_a_run(group: Group, terms: [Term]) -> Bool {
  (every a in group.terms {
    a < terms.size and measures(group.setting.bytes, terms[a].letters.bytes)
  })
    and every a in group.terms {
      every b in group.terms {
        are_compatible(terms[a].letters.bytes, terms[b].letters.bytes)
      }
    }
}

pub spec fn is_grouping(groups: [Group], terms: [Term]) -> Bool {
  holds_each_once(groups, terms.size) and every group in groups { can_share_a_run(group, terms) }
}

// Takes time in proportion to the number of letters, since terms that one setting measures are
// compatible, and so there's no need to try each pair.
pub fn passes(groups: [Group], terms: [Term]) -> Bool {
  claim if result { is_grouping(groups, terms) }

  owners = owners_of(groups, terms.size) else return false
  are_all_measured(groups, terms, owners)
}

spec fn is_measured_by_owner(groups: [Group], terms: [Term], owners: [Int], term: Int) -> Bool {
  0 <= term < min(terms.size, owners.size)
    and 0 <= owners[term] < groups.size
    and measures(groups[owners[term]].setting.bytes, terms[term].letters.bytes)
}

fn are_all_measured(groups: [Group], terms: [Term], owners: [Int]) -> Bool {
  claim if result {
    every term in 0..terms.size { is_measured_by_owner(groups, terms, owners, term) }
  }

  if terms.is_empty() { return true }
  size = terms_per_job(terms[0].letters.size)
  verdicts = parallel.filled_by(terms.size.ceil_div(size), job => {
    are_measured(groups, terms, owners, job * size, min(job * size + size, terms.size))
  })

  prove every term in 0..terms.size {
    term / size < verdicts.size
      and if verdicts[term / size] { is_measured_by_owner(groups, terms, owners, term) }
  }

  verdicts.all(verdict => verdict)
}

// Every term of these groups has its own group's index in `owners`.
spec fn are_owned(groups: [Group], owners: [Int]) -> Bool {
  every owner in 0..groups.size {
    every member in groups[owner].terms { member < owners.size and owners[member] == owner }
  }
}

spec fn times_held(groups: [Group], term: Int) -> Int {
  groups.flat_map(group => group.terms).count(member => member == term)
}

const no_owner = -1

// The index of each term's group, or none unless the groups hold each term exactly once.
fn owners_of(groups: [Group], term_count: Size) -> List<Int>? {
  claim if result is some(found) { found.size == term_count and are_owned(groups, found) }
  claim if result is not none { holds_each_once(groups, term_count) }

  var owners = List.filled(term_count, no_owner)
  for owner, group in groups {
    invariant every term in 0..term_count {
      times_held(groups[..owner], term) == Int(owners[term] != no_owner)
    }

    if owner + 16 < groups.size { groups[owner + 16].terms.prefetch(0) }
    for at, member in group.terms {
      invariant every term in 0..term_count {
        times_held(groups[..owner], term) + group.terms[..at].count(seen => seen == term)
          == Int(owners[term] != no_owner)
      }

      if member >= term_count or owners[member] != no_owner { return none }
      owners[member] = owner
    }
  }

  if owners.has(no_owner) { none } else { owners }
}

simd fn are_measured(
  groups: [Group],
  terms: [Term],
  owners: [Int],
  start: Size,
  end: Size,
) -> Bool {
  claim if result {
    every term in start..end { is_measured_by_owner(groups, terms, owners, term) }
  }

  for term in start..end {
    if term + 16 < end { groups.prefetch(owners[term + 16]) }
    if term + 8 < end { groups[owners[term + 8]].setting.bytes.prefetch(0) }
    if not is_measured(groups[owners[term]].setting, terms[term].letters) { return false }
  }

  true
}

// The last vector overlaps the one before, so that no letters are left to be tested one by one.
inline fn is_measured(setting: [u8], letters: [u8]) -> Bool {
  claim result == measures(setting, letters)

  size = letters.size
  if size != setting.size { return false }
  if size < 16 { return is_part_measured(setting, letters, 0, size) }
  if size < 32 {
    return is_part_measured(setting, letters, 0, 16)
      and is_part_measured(setting, letters, size - 16, 16)
  }

  for piece in 0..(size - 1) / 32 {
    invariant every at in 0..32 * piece { letters[at] == 'I' or letters[at] == setting[at] }

    if not is_part_measured(setting, letters, 32 * piece, 32) { return false }
  }

  is_part_measured(setting, letters, size - 32, 32)
}

// This doesn't stop early, so that it can be vectorized.
inline fn is_part_measured(setting: [u8], letters: [u8], start: Size, count: Size) -> Bool {
  require setting.size == letters.size, start + count <= letters.size, count <= 32
  claim result
    == every at in start..start + count { letters[at] == 'I' or letters[at] == setting[at] }

  var missed: u32 = 0
  for k in 0..count {
    (letter, basis) = (letters[start + k], setting[start + k])
    missed |= if (letter != 'I') & (letter != basis) { u32(1) << k } else { 0 }
  }

  missed == 0
}
