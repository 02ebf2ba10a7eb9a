// Sorts indexes by a rough key with vector instructions, and then settles the few ties exactly.

part proofs/sorting

import sorted/numbers
import ./limits
import ./ranks

// The indexes of `keys`, in ascending order of those keys' high bits. Indexes that tie there go by
// `tie_key`, so it has to settle all that the low bits would. Any that still tie stay in order.
internal inline fn order_by<K: Ordered>(take keys: List<u64>, tie_key: fn(u32) -> K) -> List<u32> {
  spec count = (old keys).size

  proved require keys.size <= limits.most
  claim result.size == count and every index in result { index < count }
  claim result.all_distinct(index => index)

  var order = indexes(keys.size)
  spec all = order
  for tie in sort_roughly(edit order, keys) {
    invariant order.size == all.size and is_permutation(order, all)

    prove every index in order { index < all.size }
    order[tie.start..tie.end].sort_by(tie_key)
  }

  order
}

// Items from `start` up to `end` whose keys tie.
data Tie { start: Size, end: Size }

// Puts the items in ascending order of their keys' high bits. The low bits make room for an item's
// place, so there's one fewer high bit each time the list doubles. Items that tie stay in the order
// they were in, and it returns where they are.
fn sort_roughly(edit items: [u32], take keys: List<u64>) -> List<Tie> {
  require keys.size == items.size
  claim is_permutation(items, old items)
  claim every tie in result { tie.start < tie.end <= items.size }
  claim never panics
  claim terminates

  low_bits = (u64(1) << items.size.bit_width()) - 1
  var packed = keys
  for at in 0..items.size {
    invariant packed.size == items.size and every done in 0..at { packed[done] & low_bits == done }

    packed[at] = (packed[at] & ~low_bits) | u64(at)
  }

  spec unsorted = packed
  numbers.sort_u64s(edit packed)

  given = copy items
  var ties = List<Tie>(), start: Size = 0
  for at, key in packed {
    items[at] = given[Int(key & low_bits)]
    if at + 1 == packed.size or (key ^ packed[at + 1]) > low_bits {
      if at > start { ties.push(Tie { start, end: at + 1 }) }
      start = at + 1
    }
  }

  proof unpacked_keys(packed, unsorted, items, given, low_bits)
  ties
}

// A key that puts the largest first, whatever the signs.
pub inline fn descending_key(number: F64) -> u64 { ~(number.bits() <<% 1) }

pub fn indexes(count: Size) -> List<u32> {
  claim result.size == count and every at, index in result { index == at }

  List.filled_by(count, index => u32(index))
}

// The indexes of `keys`, in a list for each key that's below `limit`.
pub type Buckets {
  pub readonly items: List<u32>,
  starts: List<u32>,
  pub readonly keys: ProofOnly<List<u32>>,
}
  claim @starts.size >= 2
    and @items.size == @keys.size
    and every key in @keys { key < @starts.size - 2 }
  claim every key in 0..@starts.size - 1 { @starts[key] == count_below(@keys, key) }
  claim every key in 0..@starts.size - 2 { has_bucket(@items, @keys, key, @keys.size) }

// The indexes before `end` that have this key, in ascending order.
pub spec fn with_key(keys: [u32], key: Int, end: Int) -> [Int] {
  claim every index in result { 0 <= index < min(end, keys.size) and keys[index] == key }
  claim ranks.is_ascending(result) and result.size <= max(end, 0)

  if end <= 0 { return [] }
  earlier = with_key(keys, key, end - 1)
  if keys.get(end - 1) is some(last) and last == key { earlier + [end - 1] } else { earlier }
}

pub spec fn Buckets.limit(self) -> Int { @starts.size - 2 }

internal fn Buckets.new(keys: [u32], limit: Size) -> Buckets {
  proved require max(keys.size, limit) <= limits.most, every key in keys { key < limit }
  claim result.keys == keys and result.limit() == limit
  claim (every item in result.items { item < keys.size }) and every index in 0..keys.size {
    any item in result.items { item == index }
  }

  claim never panics
  claim terminates

  var starts = List.filled(limit + 2, u32(0))
  for key in keys { starts[key + 2] += 1 }

  for at in 2..starts.size {
    invariant every done in 0..at { starts[done] == count_below(keys, done - 1) }
    invariant every later in at..limit + 2 {
      starts[later] == with_key(keys, later - 2, keys.size).size
    }

    starts[at] += starts[at - 1]
  }

  // Each bucket's start moves along as it's filled, and ends up as the next one's.
  var items = List.filled(keys.size, u32(0))
  for index, key in keys {
    invariant items.size == keys.size and starts.size == limit + 2 and starts[0] == 0
    invariant every other in 0..limit {
      starts[other + 1] == count_below(keys, other) + with_key(keys, other, index).size
    }

    spec before = items
    proof buckets_only_grow(keys, key, index + 1, keys.size)
    proof all_are_counted(keys, key + 1)
    items[starts[key + 1]] = u32(index)
    starts[key + 1] += 1
    prove every other in 0..limit { has_bucket(items, keys, other, index + 1) } by {
      bucket_grows(before, items, keys, other, index)
    }
  }

  proof buckets_hold_all(items, keys, limit)
  Buckets { items, starts, keys: proof_only(keys) }
}

// The indexes that have this key, in ascending order.
internal inline fn Buckets.of(self, key: Size) -> [u32] {
  proved require key < @limit()
  claim result == with_key(@keys, key, @keys.size)
  claim never panics

  proof all_are_counted(@keys, key + 1)
  @items[@starts[key]..@starts[key + 1]]
}
