// Slow and obvious versions, written from SPEC.md, and inputs to compare them on.

import random

// Two terms can share a run if, at every position, their letters agree or one is I.
pub fn are_compatible(a: Str, b: Str) -> Bool {
  for position in 0..a.size {
    if a[position] != b[position] and a[position] != 'I' and b[position] != 'I' { return false }
  }

  true
}

pub fn neighbors(strings: [Text], term: Size) -> List<Size> {
  var found = List<Size>()
  for other, letters in strings {
    if not are_compatible(strings[term], letters) { found.push(other) }
  }

  found
}

// Puts each term in the first group in which it conflicts with nothing.
pub fn first_fit(strings: [Text]) -> List<List<Size>> {
  var groups = List<List<Size>>()
  for term, letters in strings {
    fit = groups.find_where(group => group.all(other => are_compatible(letters, strings[other])))
    if fit is some(at) { groups[at].push(term) } else { groups.push([term]) }
  }

  groups
}

// Each string has up to `most` letters that aren't I. If that's few, many pairs are compatible.
pub fn random_strings(seed: u64, count: Size, width: Size, most: Size) -> List<Text> {
  var rng = random.new(seed), strings = List<Text>()
  for _ in 0..count {
    var letters = List.filled(width, u8('I'))
    if width > 0 {
      for _ in 0..rng.below(most + 1) { letters[rng.below(width)] = "XYZ"[rng.below(3)] }
    }

    strings.push(letters.utf8_lossy())
  }

  strings
}
