// Sorts indexes by a rough key with vector instructions, and leaves the few ties to the caller.

import sorted/numbers

// Puts the items in ascending order of their keys' high bits. The low bits make room for an item's
// place, so there's one fewer high bit each time the list doubles. Items that tie stay in the order
// they were in, and each such run is then passed to `settle`.
pub fn sort_roughly(edit items: [u32], key: fn(u32) -> u64, settle: fn(edit [u32])) {
  low_bits = (u64(1) << items.size.bit_width()) - 1
  var keys = List.filled_by(items.size, at => (key(items[at]) & ~low_bits) | u64(at))
  numbers.sort_u64s(edit keys)

  given = copy items
  var start = 0
  for at, packed in keys {
    items[at] = given[Int(packed & low_bits)]
    if at + 1 == keys.size or (packed ^ keys[at + 1]) > low_bits {
      if at > start { settle(edit items[start..at + 1]) }
      start = at + 1
    }
  }
}

// A key that puts the largest first, whatever the signs.
pub inline fn largest_first(number: F64) -> u64 { ~(number.bits() <<% 1) }

pub fn indexes(count: Size) -> List<u32> { List.filled_by(count, index => u32(index)) }

// The indexes of `keys`, in a list for each key that's below `limit`.
pub type Buckets { pub readonly items: List<u32>, starts: List<u32> }

pub fn Buckets.new(keys: [u32], limit: Size) -> Buckets {
  var starts = List.filled(limit + 2, u32(0))
  for key in keys { starts[key + 2] += 1 }
  for at in 2..starts.size { starts[at] += starts[at - 1] }

  // Each bucket's start moves along as it's filled, and ends up as the next one's.
  var items = List.filled(keys.size, u32(0))
  for index, key in keys {
    items[starts[key + 1]] = u32(index)
    starts[key + 1] += 1
  }

  Buckets { items, starts }
}

// The indexes that have this key, in ascending order.
pub inline fn Buckets.of(self, key: Size) -> [u32] { @items[@starts[key]..@starts[key + 1]] }
