// What the piles hold at each stage, and why.

part of duplicates

spec fn are_valid_between(given: [Term], start: Int, end: Int) -> Bool {
  0 <= start <= end <= given.size
    and every index in start..end { terms.is_valid(given[index], given[0].letters.size) }
}

// Keys

spec fn key_for(text: [u8]) -> Word {
  opaque
  if text.size <= 64 { word_for(text, 0) } else { wide_key(text, text.size.ceil_div(64)) }
}

spec fn word_for(text: [u8], start: Int) -> Word {
  if text.size <= 1 << 48 and letters.starts_word(text, start) {
    letters.word_at(text, start)
  } else {
    Word {}
  }
}

// The hash of a text's first `count` words.
spec fn wide_key(text: [u8], count: Int) -> Word {
  if count <= 0 { return Word {} }
  (key, start) = (wide_key(text, count - 1), 64 * (count - 1))
  if every at in start..min(start + 64, text.size) { text[at] == 'I' } { return key }
  Word { x: hash(word_for(text, start)), z: hash(key) +% u64.wrap(start) }
}

proof fn narrow_keys_differ(a: [u8], b: [u8]) {
  claim if a.size == b.size <= 64
      and letters.are_letters(a)
      and letters.are_letters(b)
      and key_for(a) == key_for(b) {
    a == b
  }
}

// Dealing

// A round's hands for the pile `number` of `count`. Hand k is dealt from bounds[k]..bounds[k + 1].
spec data Deal { number: Int, count: Int, bounds: List<Int> }

inline fn deal_for(number: Size, count: Size, bounds: [Size]) -> ProofOnly<Deal> {
  proof_only(Deal { number, count, bounds })
}

spec fn pile_for(key: Word, count: Int) -> Int {
  opaque

  claim if count > 0 { 0 <= result < count }

  if 0 < count <= most_piles { Int(hash(key).mul_high(u64(count))) } else { 0 }
}

spec fn pile_of(given: [Term], index: Int, count: Int) -> Int {
  if 0 <= index < given.size { pile_for(key_for(given[index].letters.bytes), count) } else { -1 }
}

spec fn is_entry(entry: Entry, given: [Term], number: Int, count: Int) -> Bool {
  entry.index < given.size
    and entry.key == key_for(given[entry.index].letters.bytes)
    and identical(entry.weight, given[entry.index].weight)
    and pile_of(given, entry.index, count) == number
}

spec fn has_none(given: [Term], number: Int, count: Int, start: Int, end: Int) -> Bool {
  start <= end and every index in start..end { pile_of(given, index, count) != number }
}

// How far the dealing has got after a hand's first `at` entries.
spec fn dealt_to(hand: [Entry], at: Int, start: Int) -> Int {
  if 0 < at <= hand.size { hand[at - 1].index + 1 } else { start }
}

// The hand has an entry for each of the pile's terms from `start` up to `end`, in order.
spec fn is_hand(
  hand: [Entry],
  given: [Term],
  number: Int,
  count: Int,
  start: Int,
  end: Int,
) -> Bool {
  opaque
  has_none(given, number, count, dealt_to(hand, hand.size, start), end)
    and every at, entry in hand {
      entry.index < end
        and is_entry(entry, given, number, count)
        and has_none(given, number, count, dealt_to(hand, at, start), entry.index)
    }
}

proof fn hand_grows(
  hand: [Entry],
  entry: Entry,
  given: [Term],
  number: Int,
  count: Int,
  start: Int,
) {
  require is_hand(hand, given, number, count, start, entry.index)
  claim if is_entry(entry, given, number, count) {
    is_hand(hand + [entry], given, number, count, start, entry.index + 1)
  }

  claim if pile_of(given, entry.index, count) != number {
    is_hand(hand, given, number, count, start, entry.index + 1)
  }
}

// The hash table

spec fn is_table_size(size: Int) -> Bool { 0 < size < 1 << 62 and size & (size - 1) == 0 }

spec fn home(key: Word, size: Int) -> Int {
  opaque

  claim if is_table_size(size) { 0 <= result < size }

  if is_table_size(size) { Int(hash(key) >> 24) & (size - 1) } else { 0 }
}

// A search that has gone from `first` to `end`, and perhaps around, has passed this slot.
spec fn is_between(first: Int, slot: Int, end: Int) -> Bool {
  if first <= end { first <= slot < end } else { slot >= first or slot < end }
}

spec fn distance(from: Int, to: Int, size: Int) -> Int {
  if from <= to { to - from } else { size - from + to }
}

spec fn are_full(slots: [u32], first: Int, end: Int) -> Bool {
  every slot in 0..slots.size {
    if is_between(first, slot, end) { slots[slot] != 0 }
  }
}

spec fn free_slot(slots: [u32]) -> Int {
  claim if slots.count(held => held != 0) < slots.size {
    0 <= result < slots.size and slots[result] == 0
  }

  slots.find_where(held => held == 0) else 0
}

// Each subtotal has a slot, and a search from its key's home meets no free slot on the way there.
spec fn is_table(slots: [u32], subtotals: [Subtotal]) -> Bool {
  slots.count(held => held != 0) == subtotals.size
    and (every place in 0..subtotals.size {
      any held in slots { held == place + 1 }
    })
    and every slot, held in slots {
      held == 0
        or (held <= subtotals.size
          and are_full(slots, home(subtotals[Int(held) - 1].key, slots.size), slot))
    }
}

spec fn Pile.is_indexed(self) -> Bool {
  (@slots.size == 0 or is_table_size(@slots.size)) and is_table(@slots, @subtotals)
}

proof fn table_grows(slots: [u32], subtotals: [Subtotal], subtotal: Subtotal, slot: Int) {
  require is_table(slots, subtotals), 0 <= slot < slots.size, slots[slot] == 0
  require are_full(slots, home(subtotal.key, slots.size), slot)
  claim if subtotals.size < u32.max_value() {
    is_table(slots.with_item_at(slot, u32(subtotals.size + 1)), subtotals + [subtotal])
  }
}

// Subtotals

spec fn Pile.left_over_at(self, place: Int) -> [F64] { @left_over.get(place) else [] }

// The weights so far of the terms that have this one's letters.
spec fn weights_until(given: [Term], index: Int, end: Int) -> [F64] {
  if 0 <= index < given.size and 0 <= end <= given.size {
    terms.weights_of(given[..end], given[index].letters.bytes)
  } else {
    []
  }
}

spec fn Pile.has_total(self, given: [Term], place: Int, end: Int) -> Bool {
  if not (0 <= place < @subtotals.size) { return false }
  weights = weights_until(given, @subtotals[place].index, end)
  weights.size > 0
    and identical(@subtotals[place].total, totals.running(weights).total)
    and identical(@left_over_at(place), totals.running(weights).left_over)
}

// The pile has a subtotal for each of its letters before `end`, in order, with all of their
// weights.
spec fn Pile.is_added_up(self, given: [Term], number: Int, count: Int, end: Int) -> Bool {
  opaque
  0 <= end <= given.size
    and @is_indexed()
    and (every subtotal in @subtotals {
      subtotal.index < end
        and terms.is_first(given, subtotal.index)
        and subtotal.key == key_for(given[subtotal.index].letters.bytes)
        and pile_of(given, subtotal.index, count) == number
    })
    and (every later in 0..@subtotals.size {
      every earlier in 0..later { @subtotals[earlier].index < @subtotals[later].index }
    })
    and (every index in 0..end {
      if pile_of(given, index, count) == number {
        any subtotal in @subtotals { given[subtotal.index].letters == given[index].letters }
      }
    })
    and (every place in 0..@subtotals.size { @has_total(given, place, end) })
    and every place, _ in @left_over { place < @subtotals.size }
}

spec fn are_added_up(piles: [Pile], given: [Term], end: Int) -> Bool {
  every number, pile in piles { pile.is_added_up(given, number, piles.size, end) }
}

proof fn next_weight(given: [Term], index: Int, end: Int) {
  require 0 <= index < given.size, 0 <= end < given.size
  claim identical(
    weights_until(given, index, end + 1),
    if given[end].letters == given[index].letters {
      weights_until(given, index, end) + [given[end].weight]
    } else {
      weights_until(given, index, end)
    },
  )
}

proof fn no_weights(given: [Term], index: Int, start: Int, end: Int) {
  require 0 <= index < given.size, 0 <= start <= end <= given.size
  require every other in start..end { given[other].letters != given[index].letters }
  claim identical(weights_until(given, index, end), weights_until(given, index, start))

  if start < end { no_weights(given, index, start, end - 1) }
}

// Terms that go to other piles make no difference to this one.
proof fn others_pass(pile: Pile, given: [Term], number: Int, count: Int, start: Int, end: Int) {
  require pile.is_added_up(given, number, count, start), has_none(given, number, count, start, end)
  require end <= given.size
  claim pile.is_added_up(given, number, count, end)

  prove every place in 0..pile.subtotals.size { pile.has_total(given, place, end) } by {
    no_weights(given, pile.subtotals[place].index, start, end)
  }
}

proof fn new_subtotal(
  before: Pile,
  after: Pile,
  given: [Term],
  number: Int,
  count: Int,
  index: Size,
) {
  require before.is_added_up(given, number, count, index), index < given.size
  require pile_of(given, index, count) == number
  require every subtotal in before.subtotals {
    given[subtotal.index].letters != given[index].letters
  }

  require after.is_indexed(), identical(after.left_over, before.left_over)
  require identical(
    after.subtotals,
    before.subtotals + [
      Subtotal {
        key: key_for(given[index].letters.bytes),
        index,
        total: Total.of(given[index].weight),
      },
    ],
  )

  claim after.is_added_up(given, number, count, index + 1)

  no_weights(given, index, 0, index)
  prove every place in 0..before.subtotals.size { after.has_total(given, place, index + 1) } by {
    next_weight(given, before.subtotals[place].index, index)
  }
}

proof fn one_more_weight(
  before: Pile,
  after: Pile,
  given: [Term],
  number: Int,
  count: Int,
  index: Size,
  place: Int,
) {
  require before.is_added_up(given, number, count, index), index < given.size
  require 0 <= place < before.subtotals.size
  require given[before.subtotals[place].index].letters == given[index].letters
  require after.slots == before.slots, after.subtotals.size == before.subtotals.size
  require every at, subtotal in after.subtotals {
    subtotal.key == before.subtotals[at].key
      and subtotal.index == before.subtotals[at].index
      and (at == place
        or (identical(subtotal.total, before.subtotals[at].total)
          and identical(after.left_over_at(at), before.left_over_at(at))))
  }

  require every at, _ in after.left_over { at < after.subtotals.size }
  require identical(
    totals.Running { total: after.subtotals[place].total, left_over: after.left_over_at(place) },
    totals.Running {
      total: before.subtotals[place].total,
      left_over: before.left_over_at(place),
    }.plus(given[index].weight),
  )

  claim after.is_added_up(given, number, count, index + 1)

  prove after.is_indexed()
  prove every at in 0..before.subtotals.size { after.has_total(given, at, index + 1) } by {
    next_weight(given, before.subtotals[at].index, index)
    prove before.has_total(given, at, index)
    totals.running_grows(
      weights_until(given, before.subtotals[at].index, index),
      given[index].weight,
    )
  }
}

// Collecting

spec fn all_weights(given: [Term], index: Int) -> [F64] { weights_until(given, index, given.size) }

// Each mark is on the first term that has some letters, and beside it is their total.
spec fn are_weighed(marks: ranks.Marks, weights: [F64], given: [Term], start: Int) -> Bool {
  every offset: Int {
    if marks.has(offset) {
      0 <= offset < weights.size
        and terms.is_first(given, start + offset)
        and weights[offset] != 0.0
        and identical(weights[offset], totals.sum_of(all_weights(given, start + offset)))
    }
  }
}

spec fn is_settled(marks: ranks.Marks, given: [Term], start: Int, index: Int) -> Bool {
  marks.has(index - start) or totals.sum_of(all_weights(given, index)) == 0.0
}

// These are the combined terms that first appear from `start` up to `end`.
spec fn is_collected(combined: [Term], given: [Term], start: Int, end: Int) -> Bool {
  opaque
  0 <= start <= end <= given.size
    and terms.are_in_order(combined, given)
    and (every term in combined {
      start <= terms.first_index(given, term.letters.bytes) < end
        and term.weight != 0.0
        and identical(term.weight, totals.sum_of(terms.weights_of(given, term.letters.bytes)))
    })
    and every index in start..end {
      if terms.is_first(given, index) and totals.sum_of(all_weights(given, index)) != 0.0 {
        any term in combined { term.letters == given[index].letters }
      }
    }
}

proof fn collected_from(combined: [Term], kept: [Int], given: [Term], start: Int, end: Int) {
  require 0 <= start <= end <= given.size, ranks.is_ascending(kept), combined.size == kept.size
  require every at, index in kept {
    start <= index < end
      and terms.is_first(given, index)
      and combined[at].letters == given[index].letters
      and combined[at].weight != 0.0
      and identical(combined[at].weight, totals.sum_of(all_weights(given, index)))
  }

  require every index in start..end {
    if terms.is_first(given, index) {
      kept.has(index) or totals.sum_of(all_weights(given, index)) == 0.0
    }
  }

  claim is_collected(combined, given, start, end)
}

proof fn collected_join(a: [Term], b: [Term], given: [Term], middle: Int, end: Int) {
  require is_collected(a, given, 0, middle), is_collected(b, given, middle, end)
  claim is_collected(a + b, given, 0, end)
}

proof fn all_collected(combined: [Term], given: [Term]) {
  require is_collected(combined, given, 0, given.size)
  claim terms.are_combined(combined) and terms.has_totals_of(combined, given)
  claim terms.are_in_order(combined, given)

  prove every source in given {
    terms.is_first(given, terms.first_index(given, source.letters.bytes))
  }
}
