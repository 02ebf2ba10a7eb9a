// Finds the terms that have the same letters, and adds up their weights.
//
// Threads first read the terms and deal them into piles by a hash, which puts duplicates in the
// same pile. Then each pile is added up by itself, in a table that's small enough for the cache.

import math
import parallel
import cpu/simd512
import ./letters { Word }
import ./ranks
import ./terms { Term, TermError }
import ./totals { Total }

// The first term that has some letters, and the total weight of all that have them.
pub data Distinct { index: Size, weight: F64 }

// Up to a width of 64, `key` is the term's letters. Beyond that it's only a hash of them.
data Entry { key: Word, index: Size, weight: F64 }

data Tally { key: Word, index: Size, total: Total }

const most_piles = 16

// Checks the terms, and returns those whose total isn't zero, in the order of their first indexes.
pub fn add_up(given: [Term]) -> List<Distinct> fails TermError {
  if given.is_empty() { return [] }

  count = (given.size / letters.terms_per_job(given[0].letters.size)).clamp(1, most_piles)
  dealt = parallel.filled_by(count, job => {
    deal(given, given.size * job / count, given.size * (job + 1) / count, count)
  })

  in_order(parallel.filled_by(count, pile => add_pile(given, dealt, pile)), given.size)
}

simd fn deal(given: [Term], start: Size, end: Size, pile_count: Size) -> List<List<Entry>>
    fails TermError {
  simd512.enable()
  var piles = List.filled(pile_count, List<Entry>())
  for edit pile in piles { pile.reserve_exact((end - start) / pile_count * 5 / 4 + 16) }

  width = given[0].letters.size
  for index in start..end {
    given.prefetch(index + 80)
    if index + 16 < end { letters.prefetch(given[index + 16].letters) }
    term = given[index]
    (key, has_only_letters) = key_of(term.letters)
    if not (has_only_letters and term.letters.size == width and term.weight.is_finite()) {
      terms.check_term(term, index, width)
    }

    piles[Int(hash(key).mul_high(u64(pile_count)))].push(Entry { key, index, weight: term.weight })
  }

  piles
}

// Also says whether the text has only I, X, Y and Z.
inline fn key_of(text: [u8]) -> (Word, Bool) {
  if text.size <= 64 {
    return (letters.word_at(text, 0), letters.is_valid_at(text, 0))
  }

  var key = Word {}
  for start in 0..text.size by 64 {
    if letters.is_blank_at(text, start) { continue }
    if not letters.is_valid_at(text, start) { return (key, false) }
    key = Word { x: hash(letters.word_at(text, start)), z: hash(key) +% u64(start) }
  }

  (key, true)
}

inline fn hash(key: Word) -> u64 {
  (a, b) = (key.x ^ 0x9e37_79b9_7f4a_7c15, key.z ^ 0xd6e8_feb8_6659_fd93)
  (a.mul_high(b) ^ (a *% b)) *% 0x9e37_79b9_7f4a_7c15
}

simd fn add_pile(given: [Term], dealt: [List<List<Entry>>], pile: Size) -> List<Distinct> {
  is_wide = given[0].letters.size > 64
  size = dealt.sum(piles => piles[pile].size)

  // Each slot is 0, or one more than an index into `tallies`.
  var slots = List.filled(2 << size.bit_width(), u32(0))
  var tallies = List<Tally>(), left_over = Map<Size, List<F64>>()
  tallies.reserve(size / 2)
  for piles in dealt {
    for entry in piles[pile] {
      var slot = Int(hash(entry.key) >> 24) & (slots.size - 1)
      loop {
        if slots[slot] == 0 {
          tallies.push(Tally { key: entry.key, index: entry.index, total: Total.of(entry.weight) })
          slots[slot] = u32(tallies.size)
          break
        }

        edit tally = tallies[slots[slot] - 1]
        if tally.key == entry.key
            and (not is_wide or given[tally.index].letters == given[entry.index].letters) {
          if not tally.total.try_add(entry.weight) {
            left_over.get_or_insert(slots[slot] - 1, []).push(entry.weight)
          }

          break
        }

        slot = (slot + 1) & (slots.size - 1)
      }
    }
  }

  var found = tallies.map(tally => Distinct { index: tally.index, weight: tally.total.value() })
  for at, weights in left_over {
    found[at].weight = math.exact_sum(weights + tallies[at].total.parts())
  }

  found.retain(distinct => distinct.weight != 0.0)
  found
}

fn in_order(piles: [List<Distinct>], index_limit: Size) -> List<Distinct> {
  var indexes = ranks.Marks(index_limit)
  for pile in piles {
    for distinct in pile { indexes.add(distinct.index) }
  }

  ranked = indexes.ranked()
  var ordered = List.filled(ranked.size, Distinct { index: 0, weight: 0.0 })
  for pile in piles {
    for distinct in pile { ordered[ranked.rank_of(distinct.index)] = distinct }
  }

  ordered
}
