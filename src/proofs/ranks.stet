// Lemmas that tie counts of bits to the list of marked numbers.

part of ranks

proof fn place_of(words: [u64], number: Int, end: Int) {
  claim if is_marked(words, number) and number < end {
    marked_below(words, end).get(marked_below(words, number).size) == number
  }

  decreases max(end, 0)

  if 0 <= number < end { place_of(words, number, end - 1) }
}

proof fn gap(words: [u64], start: Int, end: Int) {
  require 0 <= start <= end, every number in start..end { not is_marked(words, number) }
  claim marked_below(words, end) == marked_below(words, start)
}

proof fn low_bits(words: [u64], at: Int, count: Int) {
  require 0 <= at < words.size, 0 <= count < 64
  claim marked_below(words, 64 * at + count).size
    == marked_below(words, 64 * at).size + (words[at] & ((u64(1) << count) - 1)).count_ones()

  if count > 0 {
    low_bits(words, at, count - 1)
    one_more_bit(words[at], count - 1)
  }
}

proof fn whole_word(words: [u64], at: Int) {
  require 0 <= at < words.size
  claim marked_below(words, 64 * at + 64).size
    == marked_below(words, 64 * at).size + words[at].count_ones()

  low_bits(words, at, 63)
  one_more_bit(words[at], 63)
}

pub proof fn one_more_bit(word: u64, k: Int) {
  require 0 <= k < 64
  claim (word & ((u64(1) << k) - 1)).count_ones() + Int(has_bit(word, k))
    == if k == 63 { word.count_ones() } else { (word & ((u64(1) << (k + 1)) - 1)).count_ones() }
}
