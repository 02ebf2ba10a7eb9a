test "chunks are those that std gives" (items: List<u8>, size: u8) {
  expect of(items, Int(size) + 1) == items.chunks(Int(size) + 1).list()
}
