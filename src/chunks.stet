// Cuts a list into chunks, with the claims that a loop over them needs.

// Every chunk but the last has `size` items.
pub inline fn of<T>(items: [T], size: Size) -> List<[T]> {
  require size > 0
  claim (result.size - 1) * size < items.size <= result.size * size
  claim every number, chunk in result {
    number * size < items.size
      and identical(chunk, items[number * size..min(number * size + size, items.size)])
  }

  List.filled_by(
    items.size.ceil_div(size),
    number => items[number * size..min(number * size + size, items.size)],
  )
}
