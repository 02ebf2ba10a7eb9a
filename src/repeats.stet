// Finds the outcomes that repeat in a list, so that each one's signs are only worked out once.

part proofs/repeats

import splitmix
import ./outcomes { Outcome }
import ./packing { Ones, Packed, are_ones_of }

pub type Count = Int where 0 <= it <= Int.max_value()

// The same outcomes, with these counts in place of their own.
pub spec fn with_counts(seen: [Outcome], counts: [Count]) -> [Outcome] {
  range_list(0, seen.size).map(at => Outcome { bits: seen[at].bits, count: counts.get(at) else 0 })
}

// A count for each outcome. The first with some bits gets all their runs, and its repeats get 0.
internal fn merged_counts(seen: [Outcome], packed: Packed) -> List<Count> {
  proved require packed.seen == seen
  claim result.size == seen.size and outcomes.are_same_runs(with_counts(seen, result), seen)

  hashes = List.filled_by(seen.size, at => hash_of(packed.ones(at)))
  var counts: List<Count> = List.filled(seen.size, 0)
  var slots = List.filled(2 << seen.size.bit_width(), u64(0))
  for at, outcome in seen {
    invariant counts.size == seen.size and every other in seen {
      outcomes.runs_with(with_counts(seen, counts), other.bits.bytes)
        == outcomes.runs_with(seen[..at], other.bits.bytes)
    }

    if hashes.get(at + 16) is some(coming) { slots.prefetch(home(coming, slots.size)) }
    first = first_place(edit slots, packed, at, hashes[at])
    spec before = with_counts(seen, counts)
    counts[first] += outcome.count
    prove with_counts(seen, counts)
      == before.with_item_at(first, Outcome { ..outcome, count: counts[first] })
  }

  counts
}

inline fn hash_of(ones: Ones) -> u64 {
  var total: u64 = 0
  for number, word in ones.words {
    total +%= splitmix.mix(word +% u64(number) *% splitmix.increment)
  }

  total
}

inline fn home(hash: u64, slot_count: Size) -> Size { Int(hash & u64(slot_count - 1)) }

// Only outcomes that were made to collide need more. Those are left unmerged, which changes no
// answer, and keeps the time from growing with the square of their number.
const most_probes = 256

// Where this outcome first appeared, by a hash table that it joins if it's new. A slot is 0, or has
// a hash's high bits above one more than a place. The number of slots is a power of two, and over
// half are free. A Map can't prefetch, and doubles the time for a long list with no repeats.
inline fn first_place(edit slots: [u64], packed: Packed, at: Size, hash: u64) -> Size {
  proved require at < packed.seen.size
  claim result < packed.seen.size and packed.seen[result].bits == packed.seen[at].bits

  mask = u64(slots.size - 1)
  for probe in 0..most_probes {
    edit slot = slots[home(hash +% u64(probe), slots.size)]
    if slot == 0 {
      slot = (hash & ~mask) | u64(at + 1)
      break
    }

    place = Int(slot & mask) - 1
    if (slot & ~mask) == (hash & ~mask) and is_repeat(packed, at, place) { return place }
  }

  at
}

inline fn is_repeat(packed: Packed, at: Size, earlier: Int) -> Bool {
  spec seen = packed.seen

  proved require at < seen.size
  require 0 <= earlier < at
  claim if result { seen[at].bits == seen[earlier].bits }

  words = packed.ones(at).words
  proof ones_decide_the_bits(words, seen[at].bits.bytes, seen[earlier].bits.bytes)
  words == packed.ones(earlier).words
}
