// Finds the terms that have the same letters, and adds up their weights.
//
// Threads first read the terms and deal them into piles by a hash, which puts duplicates in the
// same pile. Then each pile is added up by itself, in a table that's small enough for the cache.

part proofs/duplicates

import parallel
import cpu/simd512
import ./letters { Word }
import ./ranks
import ./terms { Term }
import ./totals { Total }

// Up to a width of 64, `key` is the term's letters. Beyond that it's only a hash of them.
data Entry { key: Word, index: Size, weight: F64 }

// The first term that has some letters, and the total weight of all that have them.
data Subtotal { key: Word, index: Size, total: Total }

type Pile {
  // In order of index.
  subtotals: List<Subtotal> = [],
  // Each slot is 0, or one more than a place in `subtotals`.
  slots: List<u32> = [],
  // By place in `subtotals`, the weights that a Total couldn't hold.
  left_over: Map<Size, List<F64>> = Map(),
}

const most_piles = 16

// Returns each term that comes first among those with its letters, with their total weight, unless
// that's zero, or none if a term isn't valid. Dealing a round at a time limits the memory for
// entries.
pub fn add_up(given: [Term], round_size: Size = 64 * 1024) -> List<Term>? {
  require round_size > 0
  claim (result is not none) == terms.are_valid(given)
  claim if result is some(found) {
    terms.are_combined(found) and terms.has_totals_of(found, given)
  }

  claim if result is some(found) { terms.are_in_order(found, given) }

  if given.is_empty() { return [] }

  jobs = max(given.size / (2 * letters.terms_per_job(given[0].letters.size)), 1)
  count = min(1 << (jobs.bit_width() - 1), most_piles)
  var piles = List.filled(count, Pile {})
  var start: Size = 0
  while start < given.size {
    invariant start <= given.size and piles.size == count
    invariant are_valid_between(given, 0, start) and are_added_up(piles, given, start)

    end = start + min(round_size, given.size - start)
    if not add_round(edit piles, given, start, end) { return none }
    start = end
  }

  // Most terms first appear early on, so smaller parts share the work out better.
  bounds = even_bounds(0, given.size, 2 * count - 1)
  parts = parallel.filled_by(bounds.size - 1, part => {
    collect(given, piles, bounds[part], bounds[part + 1])
  })

  var combined = List<Term>()
  combined.reserve_exact(parts.sum(part => part.size))
  for at, part in take parts {
    // The parts so far have the terms that first appear before this one's start.
    invariant is_collected(combined, given, 0, bounds[at])

    proof collected_join(combined, part, given, bounds[at], bounds[at + 1])
    combined.append(part)
  }

  proof all_collected(combined, given)
  combined
}

// Cuts a range into parts of nearly the same size.
fn even_bounds(start: Size, end: Size, count: Size) -> List<Size> {
  require start <= end, 0 < count <= 2 * most_piles
  claim result.size == count + 1 and result[0] == start and result[count] == end
  claim every part in 0..count { start <= result[part] <= result[part + 1] <= end }

  List.filled_by(count + 1, part => start + (end - start) * part / count)
}

// Adds the terms from `start` up to `end` to the piles, or returns false if one isn't valid.
fn add_round(edit piles: [Pile], given: [Term], start: Size, end: Size) -> Bool {
  proved require start < end <= given.size, 0 < piles.size <= most_piles
  proved require are_valid_between(given, 0, start), are_added_up(piles, given, start)
  claim result == are_valid_between(given, start, end)
  claim if result { are_added_up(piles, given, end) }

  count = piles.size
  bounds = even_bounds(start, end, count)
  dealt = parallel.filled_by(count, job => deal(given, bounds[job], bounds[job + 1], count))
  if dealt.any(hands => hands.is_empty()) { return false }

  prove every job in 0..count + 1 { are_valid_between(given, 0, bounds[job]) }

  piles.parallel_each((number, edit pile) => {
    invariant every done in 0..number { piles[done].is_added_up(given, done, count, end) }

    hands = dealt.map(hands => hands[number][..])
    prove every job in 0..count {
      identical(hands[job], dealt[job][number])
        and is_hand(dealt[job][number], given, number, count, bounds[job], bounds[job + 1])
    }

    pile.add(given, hands, deal_for(number, count, bounds))
  })

  true
}

// A hand of entries for each pile, or no hands at all if a term isn't valid.
simd fn deal(given: [Term], start: Size, end: Size, pile_count: Size) -> List<List<Entry>> {
  proved require start <= end <= given.size, given.size > 0, 0 < pile_count <= most_piles
  claim result.size == if are_valid_between(given, start, end) { pile_count } else { 0 }
  claim every number, hand in result { is_hand(hand, given, number, pile_count, start, end) }

  simd512.enable()
  var piles = List.filled(pile_count, List<Entry>())
  for edit pile in piles { pile.reserve_exact((end - start) / pile_count * 5 / 4 + 16) }

  width = given[0].letters.size
  for index in start..end {
    // Each hand has just its pile's terms so far, in order.
    invariant every number in 0..pile_count {
      is_hand(piles[number], given, number, pile_count, start, index)
    }

    given.prefetch(index + 80)
    if index + 16 < end { letters.prefetch(given[index + 16].letters) }
    term = given[index]
    (key, has_only_letters) = key_of(term.letters)
    if not (has_only_letters and term.letters.size == width and term.weight.is_finite()) {
      return []
    }

    entry = Entry { key, index, weight: term.weight }
    chosen = Int(hash(key).mul_high(u64(pile_count)))
    spec before = piles
    piles[chosen].push(entry)
    prove is_entry(entry, given, chosen, pile_count)
    prove every number in 0..pile_count {
      is_hand(piles[number], given, number, pile_count, start, index + 1)
    } by {
      hand_grows(before[number], entry, given, number, pile_count, start)
    }
  }

  piles
}

// Also says whether the text has only I, X, Y and Z.
inline fn key_of(text: [u8]) -> (Word, Bool) {
  claim result.1 == letters.are_letters(text)
  claim if result.1 { result.0 == key_for(text) }

  if text.size <= 64 {
    return (letters.word_at(text, 0), letters.is_valid_at(text, 0))
  }

  var key = Word {}
  for start in 0..text.size by 64 {
    invariant letters.are_letters(text[..start]) and key == wide_key(text, start / 64)

    if letters.is_blank_at(text, start) { continue }
    if not letters.is_valid_at(text, start) { return (key, false) }
    key = Word { x: hash(letters.word_at(text, start)), z: hash(key) +% u64(start) }
  }

  (key, true)
}

inline fn hash(key: Word) -> u64 {
  (a, b) = (key.x ^ 0x9e37_79b9_7f4a_7c15, key.z ^ 0xd6e8_feb8_6659_fd93)
  (a.mul_high(b) ^ (a *% b)) *% 0x9e37_79b9_7f4a_7c15
}

inline fn Pile.home_of(self, key: Word) -> Size {
  proved require is_table_size(@slots.size)
  claim result == home(key, @slots.size)

  Int(hash(key) >> 24) & (@slots.size - 1)
}

inline fn Pile.slot_after(self, slot: Size) -> Size {
  proved require is_table_size(@slots.size), slot < @slots.size
  claim result == if slot + 1 == @slots.size { 0 } else { slot + 1 }

  (slot + 1) & (@slots.size - 1)
}

// Keeps at least half of the slots free, even if all the entries that are coming are new.
fn Pile.make_room(edit self, coming: Size) {
  proved require @is_indexed()
  claim @is_indexed() and is_table_size(@slots.size) and @slots.size > @subtotals.size + coming
  claim identical(@subtotals, old @subtotals) and identical(@left_over, old @left_over)

  needed = 2 * (@subtotals.size + coming)
  if @slots.size > needed { return }

  @slots = List.filled(1 << needed.bit_width(), 0)
  for place, subtotal in @subtotals {
    invariant is_table(@slots, @subtotals[..place])

    var slot = @home_of(subtotal.key)
    spec first = slot
    spec free = free_slot(@slots)
    while @slots[slot] != 0 {
      invariant slot < @slots.size and are_full(@slots, first, slot)
      decreases distance(slot, free, @slots.size)

      slot = @slot_after(slot)
    }

    @slots[slot] = u32(place + 1)
  }
}

// Adds the entries that each job dealt to this pile.
simd fn Pile.add(edit self, given: [Term], hands: [[Entry]], deal: ProofOnly<Deal>) {
  proved require deal.bounds.size == hands.size + 1
  proved require are_valid_between(given, 0, deal.bounds[hands.size]), given.size > 0
  proved require every at in 0..hands.size {
    deal.bounds[at + 1] <= deal.bounds[hands.size]
      and is_hand(hands[at], given, deal.number, deal.count, deal.bounds[at], deal.bounds[at + 1])
  }

  proved require @is_added_up(given, deal.number, deal.count, deal.bounds[0])
  claim @is_added_up(given, deal.number, deal.count, deal.bounds[hands.size])
  claim terminates

  coming = hands.sum(hand => hand.size)
  @make_room(coming)
  @subtotals.reserve(coming / 2)

  // Other cores wrote the entries, and may have had the table last, so little is in the cache.
  is_wide = given[0].letters.size > 64
  for number, hand in hands {
    invariant is_table_size(@slots.size)
    invariant @slots.size > @subtotals.size + hands[number..].sum(later => later.size)

    next = hands[min(number + 1, hands.size - 1)]
    spec start = deal.bounds[number]
    for at, entry in hand {
      invariant @is_added_up(given, deal.number, deal.count, dealt_to(hand, at, start))
      invariant @slots.size > @subtotals.size + hands[number..].sum(later => later.size) - at

      next.prefetch(at)
      if at + 8 < hand.size { @slots.prefetch(@home_of(hand[at + 8].key)) }
      if at + 4 < hand.size {
        @subtotals.prefetch(Int(@slots[@home_of(hand[at + 4].key)]) - 1)
      }

      proof others_pass(
        self,
        given,
        deal.number,
        deal.count,
        dealt_to(hand, at, start),
        entry.index,
      )
      @add_entry(given, entry, is_wide, deal)
    }

    spec end = deal.bounds[number + 1]
    proof others_pass(self, given, deal.number, deal.count, dealt_to(hand, hand.size, start), end)
  }
}

inline fn Pile.add_entry(
  edit self,
  given: [Term],
  entry: Entry,
  is_wide: Bool,
  deal: ProofOnly<Deal>,
) {
  proved require is_entry(entry, given, deal.number, deal.count)
  proved require are_valid_between(given, 0, entry.index + 1)
  proved require is_wide == (given[0].letters.size > 64)
  proved require is_table_size(@slots.size), @slots.size > @subtotals.size + 1
  proved require @is_added_up(given, deal.number, deal.count, entry.index)
  claim @is_added_up(given, deal.number, deal.count, entry.index + 1)
  claim @slots.size == old @slots.size and @subtotals.size <= old @subtotals.size + 1

  spec before = self
  prove every subtotal in @subtotals {
    if not is_wide and subtotal.key == entry.key {
      given[subtotal.index].letters == given[entry.index].letters
    }
  } by {
    narrow_keys_differ(given[subtotal.index].letters.bytes, given[entry.index].letters.bytes)
  }

  slot =
    @find(entry.key, index => not is_wide or given[index].letters == given[entry.index].letters)
  if @slots[slot] == 0 {
    subtotal = Subtotal { key: entry.key, index: entry.index, total: Total.of(entry.weight) }
    proof table_grows(@slots, @subtotals, subtotal, slot)
    @subtotals.push(subtotal)
    @slots[slot] = u32(@subtotals.size)
    proof new_subtotal(before, self, given, deal.number, deal.count, entry.index)
    return
  }

  place = Int(@slots[slot]) - 1
  if not @subtotals[place].total.try_add(entry.weight) {
    @left_over.get_or_insert(place, []).push(entry.weight)
  }

  proof one_more_weight(before, self, given, deal.number, deal.count, entry.index, place)
}

// The slot of the subtotal that has this key and whose index passes `is_same`, or else the free
// slot where that subtotal belongs.
inline fn Pile.find(self, key: Word, is_same: fn(Size) -> Bool) -> Size {
  proved require is_table(@slots, @subtotals),
    is_table_size(@slots.size),
    @slots.size > @subtotals.size
  claim result < @slots.size and are_full(@slots, home(key, @slots.size), result)
  claim if @slots[result] == 0 {
    every subtotal in @subtotals { not (subtotal.key == key and is_same(subtotal.index)) }
  } else {
    @subtotals[Int(@slots[result]) - 1].key == key
      and is_same(@subtotals[Int(@slots[result]) - 1].index)
  }

  var slot = @home_of(key)
  spec first = slot
  spec free = free_slot(@slots)
  while @slots[slot] != 0 {
    invariant every passed in 0..@slots.size {
      if is_between(first, passed, slot) {
        not (@subtotals[Int(@slots[passed]) - 1].key == key
          and is_same(@subtotals[Int(@slots[passed]) - 1].index))
      }
    }

    decreases distance(slot, free, @slots.size)

    subtotal = @subtotals[Int(@slots[slot]) - 1]
    if subtotal.key == key and is_same(subtotal.index) { return slot }
    slot = @slot_after(slot)
  }

  slot
}

inline fn Pile.weight_at(self, place: Size) -> F64 {
  claim identical(result, @subtotals[place].total.value_with(@left_over_at(place)))

  total = @subtotals[place].total
  if not @left_over.is_empty() and @left_over.get(place) is some(weights) {
    return total.value_with(weights)
  }

  total.value()
}

// The combined terms that first appear from `start` up to `end`.
simd fn collect(given: [Term], piles: [Pile], start: Size, end: Size) -> List<Term> {
  proved require start <= end <= given.size, piles.size > 0, are_added_up(piles, given, given.size)
  claim is_collected(result, given, start, end)

  var weights = List.filled(end - start, 0.0), marks = ranks.Marks(end - start)
  for number, pile in piles {
    invariant weights.size == end - start and are_weighed(marks, weights, given, start)
    invariant every index in start..end {
      if terms.is_first(given, index) and pile_of(given, index, piles.size) < number {
        is_settled(marks, given, start, index)
      }
    }

    first = pile.subtotals.partition_point(subtotal => subtotal.index < start)
    for place in first..pile.subtotals.size {
      invariant weights.size == end - start and are_weighed(marks, weights, given, start)
      invariant every index in start..end {
        if terms.is_first(given, index) and pile_of(given, index, piles.size) < number {
          is_settled(marks, given, start, index)
        }
      }

      invariant every done in first..place {
        is_settled(marks, given, start, pile.subtotals[done].index)
      }

      index = pile.subtotals[place].index
      if index >= end { break }
      weight = pile.weight_at(place)
      prove identical(weight, totals.sum_of(terms.weights_of(given, given[index].letters.bytes)))
      if weight != 0.0 {
        weights[index - start] = weight
        marks.add(index - start)
      }
    }
  }

  kept = marks.ranked().map(offset => start + offset)
  collected = List.filled_by(kept.size, at => {
    if at + 24 < kept.size { given.prefetch(kept[at + 24]) }
    if at + 8 < kept.size { letters.prefetch(given[kept[at + 8]].letters) }
    Term { letters: given[kept[at]].letters, weight: weights[kept[at] - start] }
  })

  proof collected_from(collected, kept, given, start, end)
  collected
}
