// Finds the terms that have the same letters, and adds up their weights.
//
// Threads first read the terms and deal them into piles by a hash, which puts duplicates in the
// same pile. Then each pile is added up by itself, in a table that's small enough for the cache.

import math
import parallel
import cpu/simd512
import ./letters { Word }
import ./ranks
import ./terms { Term, TermError }
import ./totals { Total }

// Up to a width of 64, `key` is the term's letters. Beyond that it's only a hash of them.
data Entry { key: Word, index: Size, weight: F64 }

// The first term that has some letters, and the total weight of all that have them.
data Tally { key: Word, index: Size, total: Total }

type Pile {
  // In order of index.
  tallies: List<Tally> = [],
  // Each slot is 0, or one more than a place in `tallies`.
  slots: List<u32> = [],
  // By place in `tallies`, the weights that a Total couldn't hold.
  left_over: Map<Size, List<F64>> = Map(),
}

const most_piles = 16

// Checks the terms, and returns each one that comes first among those with its letters, with their
// total weight, unless that's zero. Dealing a round at a time limits the memory for entries.
pub fn add_up(given: [Term], round_size: Size = 64 * 1024) -> List<Term> fails TermError {
  if given.is_empty() { return [] }

  jobs = max(given.size / (2 * letters.terms_per_job(given[0].letters.size)), 1)
  count = min(1 << (jobs.bit_width() - 1), most_piles)
  var piles = List.filled(count, Pile {})
  for start in 0..given.size by round_size {
    size = min(round_size, given.size - start)
    dealt = parallel.filled_by(count, job => {
      deal(given, start + size * job / count, start + size * (job + 1) / count, count)
    })

    piles.parallel_each(
      (number, edit pile) => pile.add(given, dealt.map(hands => hands[number][..]))
    )
  }

  // Most terms first appear early on, so smaller parts share the work out better.
  part_count = 2 * count - 1
  parts = parallel.filled_by(part_count, part => {
    collect(given, piles, given.size * part / part_count, given.size * (part + 1) / part_count)
  })

  var terms = List<Term>()
  terms.reserve_exact(parts.sum(part => part.size))
  for part in take parts { terms.append(part) }
  terms
}

simd fn deal(given: [Term], start: Size, end: Size, pile_count: Size) -> List<List<Entry>>
    fails TermError {
  simd512.enable()
  var piles = List.filled(pile_count, List<Entry>())
  for edit pile in piles { pile.reserve_exact((end - start) / pile_count * 5 / 4 + 16) }

  width = given[0].letters.size
  for index in start..end {
    given.prefetch(index + 80)
    if index + 16 < end { letters.prefetch(given[index + 16].letters) }
    term = given[index]
    (key, has_only_letters) = key_of(term.letters)
    if not (has_only_letters and term.letters.size == width and term.weight.is_finite()) {
      terms.check_term(term, index, width)
    }

    piles[Int(hash(key).mul_high(u64(pile_count)))].push(Entry { key, index, weight: term.weight })
  }

  piles
}

// Also says whether the text has only I, X, Y and Z.
inline fn key_of(text: [u8]) -> (Word, Bool) {
  if text.size <= 64 {
    return (letters.word_at(text, 0), letters.is_valid_at(text, 0))
  }

  var key = Word {}
  for start in 0..text.size by 64 {
    if letters.is_blank_at(text, start) { continue }
    if not letters.is_valid_at(text, start) { return (key, false) }
    key = Word { x: hash(letters.word_at(text, start)), z: hash(key) +% u64(start) }
  }

  (key, true)
}

inline fn hash(key: Word) -> u64 {
  (a, b) = (key.x ^ 0x9e37_79b9_7f4a_7c15, key.z ^ 0xd6e8_feb8_6659_fd93)
  (a.mul_high(b) ^ (a *% b)) *% 0x9e37_79b9_7f4a_7c15
}

inline fn Pile.home_of(self, key: Word) -> Size { Int(hash(key) >> 24) & (@slots.size - 1) }

// Keeps at least half of the slots free, even if all the entries that are coming are new.
fn Pile.make_room(edit self, coming: Size) {
  needed = 2 * (@tallies.size + coming)
  if @slots.size > needed { return }

  @slots = List.filled(1 << needed.bit_width(), 0)
  for place, tally in @tallies {
    var slot = @home_of(tally.key)
    while @slots[slot] != 0 { slot = (slot + 1) & (@slots.size - 1) }
    @slots[slot] = u32(place + 1)
  }
}

// Adds the entries that each job dealt to this pile.
simd fn Pile.add(edit self, given: [Term], hands: [[Entry]]) {
  coming = hands.sum(hand => hand.size)
  @make_room(coming)
  @tallies.reserve(coming / 2)

  // Other cores wrote the entries, and may have had the table last, so little is in the cache.
  is_wide = given[0].letters.size > 64
  for number, hand in hands {
    next = hands[min(number + 1, hands.size - 1)]
    for at, entry in hand {
      next.prefetch(at)
      if at + 8 < hand.size { @slots.prefetch(@home_of(hand[at + 8].key)) }
      if at + 4 < hand.size {
        @tallies.prefetch(Int(@slots[@home_of(hand[at + 4].key)]) - 1)
      }

      @add_entry(entry, index => not is_wide or given[index].letters == given[entry.index].letters)
    }
  }
}

// `is_same` is asked about an earlier term whose key is the entry's.
inline fn Pile.add_entry(edit self, entry: Entry, is_same: fn(Size) -> Bool) {
  var slot = @home_of(entry.key)
  while @slots[slot] != 0 {
    place = Int(@slots[slot]) - 1
    edit tally = @tallies[place]
    if tally.key == entry.key and is_same(tally.index) {
      if not tally.total.try_add(entry.weight) {
        @left_over.get_or_insert(place, []).push(entry.weight)
      }

      return
    }

    slot = (slot + 1) & (@slots.size - 1)
  }

  @tallies.push(Tally { key: entry.key, index: entry.index, total: Total.of(entry.weight) })
  @slots[slot] = u32(@tallies.size)
}

inline fn Pile.weight_at(self, place: Size) -> F64 {
  total = @tallies[place].total
  if not @left_over.is_empty() and @left_over.get(place) is some(weights) {
    return math.exact_sum(weights + total.parts())
  }

  total.value()
}

// The combined terms that first appear from `start` up to `end`.
simd fn collect(given: [Term], piles: [Pile], start: Size, end: Size) -> List<Term> {
  var weights = List.filled(end - start, 0.0), marks = ranks.Marks(end - start)
  for pile in piles {
    first = pile.tallies.partition_point(tally => tally.index < start)
    for place in first..pile.tallies.size {
      index = pile.tallies[place].index
      if index >= end { break }
      weights[index - start] = pile.weight_at(place)
      if weights[index - start] != 0.0 { marks.add(index - start) }
    }
  }

  kept = marks.ranked().map(offset => start + offset)
  List.filled_by(kept.size, at => {
    if at + 24 < kept.size { given.prefetch(kept[at + 24]) }
    if at + 8 < kept.size { letters.prefetch(given[kept[at + 8]].letters) }
    Term { letters: given[kept[at]].letters, weight: weights[kept[at] - start] }
  })
}
