test "settling the ties gives a stable sort" (keys: List<u64>) {
  expect order_by(keys, item => keys[item]) == indexes(keys.size).sorted_by(item => keys[item])
}

expect descending_key(-2.0) < descending_key(1.0) < descending_key(5e-324) < descending_key(0.0)
expect descending_key(-0.0) == descending_key(0.0)

test "a bucket has the indexes of its key" (drawn: List<u8>) {
  keys = drawn.map(key => u32(key % 8))
  buckets = Buckets(keys, 8)
  for key in 0..8 {
    expect buckets.of(key) == indexes(keys.size).filter(at => keys[at] == key)
  }
}
