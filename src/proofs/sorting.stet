// Why buckets and rough sorts lose no index.

part of sorting

// How many of the keys are smaller than this one.
spec fn count_below(keys: [u32], key: Int) -> Int {
  claim result >= 0

  if key <= 0 {
    0
  } else {
    count_below(keys, key - 1) + with_key(keys, key - 1, keys.size).size
  }
}

// This key's indexes before `end` are in their places.
spec fn has_bucket(items: [u32], keys: [u32], key: Int, end: Int) -> Bool {
  every at, index in with_key(keys, key, end) {
    items.get(count_below(keys, key) + at) is some(item) and item == index
  }
}

proof fn buckets_only_grow(keys: [u32], key: Int, start: Int, end: Int) {
  require start <= end
  claim with_key(keys, key, start).size <= with_key(keys, key, end).size
  decreases end - start

  if start < end { buckets_only_grow(keys, key, start, end - 1) }
}

proof fn bucket_grows(before: [u32], after: [u32], keys: [u32], key: Int, index: Int) {
  require 0 <= index < keys.size, key >= 0, has_bucket(before, keys, key, index)

  spec place = count_below(keys, keys[index]) + with_key(keys, keys[index], index).size

  require place < before.size, after.size == before.size, after[place] == index
  require every at in 0..before.size { at == place or after[at] == before[at] }

  claim has_bucket(after, keys, key, index + 1)

  buckets_only_grow(keys, key, index, keys.size)
  buckets_only_grow(keys, keys[index], index + 1, keys.size)
}

pub proof fn is_in_its_bucket(keys: [u32], index: Int, end: Int) {
  require 0 <= index < keys.size, index < end
  claim with_key(keys, keys[index], end).get(with_key(keys, keys[index], index).size) == index
  decreases end

  if index + 1 < end { is_in_its_bucket(keys, index, end - 1) }
}

// How many of the indexes before `end` have a key below `limit`, and pass the test.
pub spec fn count_keyed(keys: [u32], limit: Int, end: Int, test: fn(Int) -> Bool) -> Int {
  range_list(0, end).count(index => keys.get(index) is some(key) and key < limit and test(index))
}

pub proof fn one_more_bucket(keys: [u32], key: Int, end: Int, test: fn(Int) -> Bool) {
  claim count_keyed(keys, key + 1, end, test)
    == count_keyed(keys, key, end, test) + with_key(keys, key, end).count(test)
  decreases max(end, 0)

  if end > 0 { one_more_bucket(keys, key, end - 1, test) }
}

proof fn all_are_counted(keys: [u32], limit: Int) {
  require limit >= 0
  claim count_below(keys, limit) == count_keyed(keys, limit, keys.size, _ => true)

  if limit > 0 {
    all_are_counted(keys, limit - 1)
    one_more_bucket(keys, limit - 1, keys.size, _ => true)
  }
}

proof fn buckets_hold_all(items: [u32], keys: [u32], limit: Int) {
  require limit >= 0, items.size == keys.size, every key in keys { key < limit }
  require every key in 0..limit { has_bucket(items, keys, key, keys.size) }
  claim every item in items { item < keys.size }
  claim every index in 0..keys.size {
    any item in items { item == index }
  }

  all_are_counted(keys, limit)
  prove every key in 0..limit + 1 {
    every at in 0..min(count_below(keys, key), items.size) { items[at] < keys.size }
  }

  prove every index in 0..keys.size {
    any item in items { item == index }
  } by {
    is_in_its_bucket(keys, index, keys.size)
  }
}

spec fn item_for(packed: u64, given: [u32], low_bits: u64) -> u32 {
  if packed & low_bits < given.size { given[Int(packed & low_bits)] } else { 0 }
}

proof fn unpacked_keys(keys: [u64], unsorted: [u64], items: [u32], given: [u32], low_bits: u64) {
  require is_permutation(keys, unsorted), keys.size == unsorted.size == items.size == given.size
  require every at, packed in unsorted { packed & low_bits == at }
  require every at, packed in keys { items[at] == item_for(packed, given, low_bits) }
  claim is_permutation(items, given)

  prove items == keys.map(packed => item_for(packed, given, low_bits))
  prove given == unsorted.map(packed => item_for(packed, given, low_bits))
}
