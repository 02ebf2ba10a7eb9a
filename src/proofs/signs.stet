// Why counting bits a word at a time gives the count that's made letter by letter.

part of signs

// The word has a bit for each of the term's 64 letters from `start` that isn't I.
spec fn is_used_from(used: u64, term: [u8], start: Int) -> Bool {
  every k in 0..64 {
    has_bit(used, k) == (term.get(start + k) is some(letter) and letter != 'I')
  }
}

// These are the pieces of the term's words before `end`, in order. Any that's left out is all I.
spec fn are_pieces_of(pieces: [Piece], term: [u8], end: Int) -> Bool {
  decreases max(end, 0)

  if end <= 0 { return pieces.is_empty() }
  if pieces.last() is some(last) and last.word == end - 1 {
    is_used_from(last.used, term, 64 * last.word)
      and are_pieces_of(pieces[..pieces.size - 1], term, end - 1)
  } else {
    is_used_from(0, term, 64 * (end - 1)) and are_pieces_of(pieces, term, end - 1)
  }
}

spec fn flips_in(pieces: [Piece], ones: [u64]) -> Int {
  pieces.sum(piece => (piece.used & (ones.get(piece.word) else 0)).count_ones())
}

proof fn low_bits_count(word: u64, term: [u8], outcome: [u8], start: Int, count: Int) {
  require start >= 0, 0 <= count <= 64
  require every k in 0..64 { has_bit(word, k) == is_flipped(term, outcome, start + k) }
  claim flips_before(term, outcome, start + count)
    == flips_before(term, outcome, start)
      + if count == 64 { word.count_ones() } else { (word & ((u64(1) << count) - 1)).count_ones() }

  if count > 0 {
    low_bits_count(word, term, outcome, start, count - 1)
    ranks.one_more_bit(word, count - 1)
  }
}

proof fn pieces_count(pieces: [Piece], term: [u8], ones: [u64], outcome: [u8], end: Int) {
  require 0 <= end <= ones.size, are_pieces_of(pieces, term, end), are_ones_of(ones, outcome)
  claim flips_in(pieces, ones) == flips_before(term, outcome, 64 * end)
  decreases end

  if end > 0 {
    if pieces.last() is some(last) and last.word == end - 1 {
      pieces_count(pieces[..pieces.size - 1], term, ones, outcome, end - 1)
      low_bits_count(last.used & ones[end - 1], term, outcome, 64 * (end - 1), 64)
    } else {
      pieces_count(pieces, term, ones, outcome, end - 1)
      low_bits_count(0, term, outcome, 64 * (end - 1), 64)
    }
  }
}

proof fn none_past_the_end(term: [u8], outcome: [u8], end: Int) {
  require end >= term.size
  claim flips_before(term, outcome, end) == flips_before(term, outcome, term.size)

  if end > term.size { none_past_the_end(term, outcome, end - 1) }
}
