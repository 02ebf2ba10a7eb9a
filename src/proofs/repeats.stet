// Why outcomes whose words are equal have the same bits.

part of repeats

proof fn ones_decide_the_bits(words: [u64], a: [u8], b: [u8]) {
  spec are_bits = a.size == b.size and every bit in a + b { bit is '0' | '1' }

  claim if are_bits and are_ones_of(words, a) and are_ones_of(words, b) { a == b }

  if are_bits and are_ones_of(words, a) and are_ones_of(words, b) {
    prove every at in 0..a.size { a[at] == b[at] } by {
      // The same bit says whether each has a 1 here.
      prove has_bit(words[at / 64], at % 64) == (a[at] == '1')
        and has_bit(words[at / 64], at % 64) == (b[at] == '1')
    }
  }
}
