// What a block's bits stand for, before and after they're turned on their side.

part of blocks

// Masks

pub proof fn no_lanes() {
  claim every lane in 0..block_size { not has_lane(no_terms, lane) }
}

// Rows

spec fn row(squares: [Square], word: Int, lane: Int) -> Word {
  if not (0 <= 2 * word < squares.size - 1 and 0 <= lane < block_size) { return Word {} }
  Word {
    x: squares[2 * word][lane % 64][lane / 64],
    z: squares[2 * word + 1][lane % 64][lane / 64],
  }
}

spec fn row_letter(squares: [Square], lane: Int, position: Int) -> Int {
  row(squares, position / 64, lane).at(position % 64)
}

spec fn has_row(squares: [Square], spans: Spans, term: Int, lane: Int) -> Bool {
  every position in 0..32 * squares.size {
    row_letter(squares, lane, position) == spans.letter(term, position)
  }
}

// The row has only the term's letters, and at least those of these spans.
spec fn has_part_of_row(
  squares: [Square],
  spans: Spans,
  term: Int,
  lane: Int,
  ids: [SpanId],
) -> Bool {
  every position in 0..32 * squares.size {
    row_letter(squares, lane, position) == spans.letter(term, position)
      or (row_letter(squares, lane, position) == 0
        and every id in ids { spans.span_letter(id, position) == 0 })
  }
}

// Only one lane's row has changed, and only in words that are now marked as used.
spec fn adds_to_row(
  squares: [Square],
  is_used: [Bool],
  before: [Square],
  was_used: [Bool],
  lane: Int,
) -> Bool {
  is_used.size == was_used.size and every word in 0..is_used.size {
    (is_used[word] or not was_used[word]) and every other in 0..block_size {
      if other != lane or not is_used[word] {
        row(squares, word, other) == row(before, word, other)
      }
    }
  }
}

proof fn two_spans_make_a_row(squares: [Square], spans: Spans, term: Int, lane: Int) {
  require squares.size == 2,
    spans.width <= 64,
    0 <= term < spans.pairs.size,
    spans.ids_of(term).size == 2

  spec pair = spans.pairs[term]

  require pair[0] < spans.words.size, pair[1] < spans.words.size
  require row(squares, 0, lane).x == spans.words[pair[0]].x | spans.words[pair[1]].x
  require row(squares, 0, lane).z == spans.words[pair[0]].z | spans.words[pair[1]].z

  claim has_row(squares, spans, term, lane)

  spans_of(spans, term)
  word_of_span(spans, pair[0])
  word_of_span(spans, pair[1])
}

// Transposing

spec fn bit_in(square: Square, word: Int, i: Int, j: Int) -> Bool {
  0 <= i < 64 and 0 <= word < mask_words and has_bit(square[i][word], j)
}

spec fn is_transposed(after: Square, before: Square) -> Bool {
  every i in 0..64 {
    every word in 0..mask_words {
      every j in 0..64 { bit_in(after, word, i, j) == bit_in(before, word, j, i) }
    }
  }
}

spec fn words_at(rows: [Mask; 8], word: Int) -> [u64; 8] {
  require 0 <= word < mask_words

  [
    rows[0][word],
    rows[1][word],
    rows[2][word],
    rows[3][word],
    rows[4][word],
    rows[5][word],
    rows[6][word],
    rows[7][word],
  ]
}

spec fn is_upper(k: Int, apart: Int) -> Bool {
  if apart == 4 { k < 4 } else if apart == 2 { k % 4 < 2 } else { k % 2 == 0 }
}

// Which of the four pairs of rows has row k.
spec fn pair_of(k: Int, apart: Int) -> Int {
  if apart == 4 { k % 4 } else if apart == 2 { k / 4 * 2 + k % 2 } else { k / 2 }
}

// Row k of eight words, after `swap_tiles`.
spec fn swapped_row(rows: [u64; 8], k: Int, apart: Int, bits: Int) -> u64 {
  require 0 <= k < 8, apart is 1 | 2 | 4, 0 < bits <= 32

  if is_upper(k, apart) {
    swap_runs(rows[k], rows[k + apart], bits).0
  } else {
    swap_runs(rows[k - apart], rows[k], bits).1
  }
}

spec fn swapped(rows: [u64; 8], apart: Int, bits: Int) -> [u64; 8] {
  require apart is 1 | 2 | 4, 0 < bits <= 32

  [
    swapped_row(rows, 0, apart, bits),
    swapped_row(rows, 1, apart, bits),
    swapped_row(rows, 2, apart, bits),
    swapped_row(rows, 3, apart, bits),
    swapped_row(rows, 4, apart, bits),
    swapped_row(rows, 5, apart, bits),
    swapped_row(rows, 6, apart, bits),
    swapped_row(rows, 7, apart, bits),
  ]
}

spec fn are_flipped(after: [u64; 8], before: [u64; 8], step: Int) -> Bool {
  every k in 0..8 {
    every j in 0..64 {
      has_bit(after[k], j)
        == if step == 8 {
          has_bit(before[j / 8], 8 * k + j % 8)
        } else {
          has_bit(before[j % 8], j / 8 * 8 + k)
        }
    }
  }
}

proof fn three_swaps_flip(rows: [u64; 8], step: Int) {
  require step == 8 or step == 1
  claim are_flipped(swapped(swapped(swapped(rows, 4, 4 * step), 2, 2 * step), 1, step), rows, step)

  prove are_flipped(swapped(swapped(swapped(rows, 4, 32), 2, 16), 1, 8), rows, 8) by bits
  prove are_flipped(swapped(swapped(swapped(rows, 4, 4), 2, 2), 1, 1), rows, 1) by bits
}

proof fn empty_square(rows: [Square], at: Int) {
  require 0 <= at < rows.size, rows.size % 2 == 0
  require every lane in 0..block_size { row(rows, at / 2, lane) == Word {} }
  claim is_transposed(rows[at], rows[at])

  prove every i in 0..64 {
    every word in 0..mask_words { rows[at][i][word] == 0 }
  } by {
    prove row(rows, at / 2, 64 * word + i) == Word {}
  }
}

// Columns

spec fn column_letter(squares: [Square], lane: Int, position: Int) -> Int {
  if not (0 <= position < 64 * (squares.size / 2)) { return 0 }
  Int(has_lane(squares[2 * (position / 64)][position % 64], lane))
    + 2 * Int(has_lane(squares[2 * (position / 64) + 1][position % 64], lane))
}

pub spec fn Block.letter(self, lane: Int, position: Int) -> Int {
  column_letter(@squares, lane, position)
}

spec fn has_columns(squares: [Square], spans: Spans, terms: [u32]) -> Bool {
  opaque
  squares.size == 2 * max(spans.width.ceil_div(64), 1) and every lane, term in terms {
    every position in 0..32 * squares.size {
      column_letter(squares, lane, position) == spans.letter(term, position)
    }
  }
}

proof fn rows_become_columns(rows: [Square], squares: [Square], spans: Spans, terms: [u32]) {
  require squares.size == rows.size == 2 * max(spans.width.ceil_div(64), 1),
    terms.size <= block_size
  require every lane, term in terms { has_row(rows, spans, term, lane) }
  require every at, square in squares { is_transposed(square, rows[at]) }
  claim has_columns(squares, spans, terms)
}

// Fitting

spec fn Block.fits_zs(self, lane: Int, start: Int, end: Int) -> Bool {
  every position in start..end { agree(letters.z, @letter(lane, position)) }
}

spec fn Block.are_at_first(self, masks: [Mask; 4], from: Int) -> Bool {
  every letter in 0..4 {
    every lane in 0..block_size {
      has_lane(masks[letter], lane) == (lane < @terms.size and agree(letter, @letter(lane, from)))
    }
  }
}

spec fn Block.are_at_last(self, masks: [Mask; 4], from: Int, to: Int) -> Bool {
  every letter in 0..4 {
    every lane in 0..block_size {
      has_lane(masks[letter], lane)
        == (lane < @terms.size
          and @fits_zs(lane, from + 1, to)
          and (to == from or agree(letter, @letter(lane, to))))
    }
  }
}

proof fn ends_and_zs_fit(block: Block, spans: Spans, id: Int) {
  require block.is_from(spans), 0 <= id < spans.distinct.size

  spec span = spans.distinct[id].stretch()
  claim span.from < span.to or span.first == span.last
  claim every lane, term in block.terms {
    spans.fits(id, term)
      == (agree(span.first, block.letter(lane, span.from))
        and block.fits_zs(lane, span.from + 1, span.to)
        and agree(span.last, block.letter(lane, span.to)))
  }

  span_at(spans, id)
  prove every lane, term in block.terms {
    every position in span.from..span.to + 1 {
      block.letter(lane, position) == spans.letter(term, position)
    }
  }
}
