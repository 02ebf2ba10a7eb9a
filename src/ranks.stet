// Puts numbers in order without sorting: with a bit for each, its rank is the bits before its own.

part proofs/ranks

import masks

pub type Marks { words: List<u64> }

spec fn is_marked(words: [u64], number: Int) -> Bool {
  0 <= number < 64 * words.size and has_bit(words[number / 64], number % 64)
}

// The marked numbers below `end`, from the smallest up.
spec fn marked_below(words: [u64], end: Int) -> [Int] {
  claim result.size <= max(end, 0)
  claim every number in result { number < end and is_marked(words, number) }
  claim is_ascending(result)

  if end <= 0 { return [] }
  earlier = marked_below(words, end - 1)
  if is_marked(words, end - 1) { earlier + [end - 1] } else { earlier }
}

pub spec fn is_ascending(numbers: [Int]) -> Bool {
  every later in 0..numbers.size {
    every earlier in 0..later { numbers[earlier] < numbers[later] }
  }
}

pub spec fn Marks.limit(self) -> Int { 64 * @words.size }

pub spec fn Marks.has(self, number: Int) -> Bool { is_marked(@words, number) }

// For the numbers below `limit`.
pub fn Marks.new(limit: Size) -> Marks {
  claim every number: Int { not result.has(number) }
  claim result.limit() >= limit

  Marks { words: List.filled(limit.ceil_div(64), 0) }
}

pub inline fn Marks.add(edit self, number: Size) {
  claim every other: Int { @has(other) == (other == number or (old self).has(other)) }
  claim @limit() == (old self).limit()

  @words[number / 64] |= u64(1) << (number % 64)
}

// `size` is how many different numbers were marked.
pub type Ranks { pub readonly size: Size, words: List<u64>, before: List<Size> }
  claim @size == marked_below(@words, 64 * @words.size).size and @before.size == @words.size
  claim every at in 0..@words.size { @before[at] == marked_below(@words, 64 * at).size }

// The marked numbers, from the smallest up.
pub spec fn Ranks.numbers(self) -> [Int] { marked_below(@words, 64 * @words.size) }

pub simd fn Marks.ranked(take self) -> Ranks {
  claim every number in result.numbers() { @has(number) }
  claim every number: Int {
    if @has(number) { result.numbers().has(number) }
  }

  claim never panics
  claim terminates

  prove every number: Int {
    if @has(number) { marked_below(@words, 64 * @words.size).has(number) }
  } by {
    place_of(@words, number, 64 * @words.size)
  }

  var size: Size = 0, before: List<Size> = List.filled(@words.size, 0)
  for at, word in @words {
    invariant size == marked_below(@words, 64 * at).size
    invariant every done in 0..at { before[done] == marked_below(@words, 64 * done).size }

    proof whole_word(@words, at)
    before[at] = size
    size += word.count_ones()
  }

  Ranks { size, words: @words, before }
}

// How many of the marked numbers are smaller than this one.
pub inline fn Ranks.rank_of(self, number: Size) -> Size {
  claim if @numbers().has(number) { result < @size and @numbers()[result] == number }

  proof if number < 64 * @words.size { low_bits(@words, number / 64, number % 64) }
  proof place_of(@words, number, 64 * @words.size)
  @before[number / 64] + (@words[number / 64] & ((u64(1) << (number % 64)) - 1)).count_ones()
}

// Maps the marked numbers, from the smallest up.
pub inline fn Ranks.map<T>(self, f: fn(Size) -> T) -> List<T> {
  claim result.size == @size
  claim every at in 0..@size { identical(result[at], f(@numbers()[at])) }

  var mapped = List<T>()
  mapped.reserve_exact(@size)
  for at, word in @words {
    invariant mapped.size == marked_below(@words, 64 * at).size <= @size
    invariant every done in 0..mapped.size { identical(mapped[done], f(@numbers()[done])) }

    var left = word
    spec var from = 0
    while left != 0 {
      invariant 0 <= from <= 64
      invariant every k in 0..64 { has_bit(left, k) == (k >= from and has_bit(word, k)) }
      invariant mapped.size == marked_below(@words, 64 * at + from).size <= @size
      invariant every done in 0..mapped.size { identical(mapped[done], f(@numbers()[done])) }

      spec next = masks.first_set_bit(left)
      proof gap(@words, 64 * at + from, 64 * at + next)
      proof place_of(@words, 64 * at + next, 64 * @words.size)
      spec from = next + 1
      mapped.push(f(64 * at + masks.first_set_bit(left)))
      left = masks.clear_first_set_bit(left)
    }

    proof gap(@words, 64 * at + from, 64 * at + 64)
  }

  mapped
}
