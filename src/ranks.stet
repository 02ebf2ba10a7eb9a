// Puts numbers in order without sorting: with a bit for each, its rank is the bits before its own.

import masks

pub type Marks { words: List<u64> }

// For the numbers below `limit`.
pub fn Marks.new(limit: Size) -> Marks { Marks { words: List.filled(limit.ceil_div(64), 0) } }

pub inline fn Marks.add(edit self, number: Size) { @words[number / 64] |= u64(1) << (number % 64) }

// `size` is how many different numbers were marked.
pub type Ranks { pub readonly size: Size, words: List<u64>, before: List<Size> }

pub simd fn Marks.ranked(take self) -> Ranks {
  var size: Size = 0, before: List<Size> = List.filled(@words.size, 0)
  for at, word in @words {
    before[at] = size
    size += word.count_ones()
  }

  Ranks { size, words: @words, before }
}

// How many of the marked numbers are smaller than this one.
pub inline fn Ranks.rank_of(self, number: Size) -> Size {
  @before[number / 64] + (@words[number / 64] & ((u64(1) << (number % 64)) - 1)).count_ones()
}

// Maps the marked numbers, from the smallest up.
pub inline fn Ranks.map<T>(self, f: fn(Size) -> T) -> List<T> {
  var mapped = List<T>()
  mapped.reserve_exact(@size)
  for at, word in @words {
    var left = word
    while left != 0 {
      mapped.push(f(64 * at + masks.first_set_bit(left)))
      left = masks.clear_first_set_bit(left)
    }
  }

  mapped
}
