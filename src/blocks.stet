// Packs a block of 512 terms into bits, so that a span is tested against all of them at once.
//
// The bits run across terms, and not along one term. A block has a mask of its terms that fit each
// letter at each position, and from those, one of the terms that fit each span. Another term is
// compatible with those that fit all of its spans, which takes one AND per span for 512 pairs.

part proofs/blocks

import ./letters { Word, agree }
import ./spans { Pair, SpanId, Spans, span_at, spans_of, word_of_span }

const mask_words = 8
pub const block_size = 64 * mask_words

// A bit for each term of a block.
pub type Mask = [u64; mask_words]

pub const no_terms: Mask = [0; mask_words]

pub spec fn has_lane(mask: Mask, lane: Int) -> Bool {
  opaque

  claim if result { 0 <= lane < block_size }

  0 <= lane < block_size and has_bit(mask[lane / 64], lane % 64)
}

pub inline fn both(a: Mask, b: Mask) -> Mask {
  claim every lane in 0..block_size {
    has_lane(result, lane) == (has_lane(a, lane) and has_lane(b, lane))
  }

  var mask = a
  for word in 0..mask_words { mask[word] &= b[word] }
  mask
}

// A bit for each of the mask's words that isn't zero.
inline fn used_words(mask: Mask) -> u8 {
  claim every word in 0..mask_words { has_bit(result, word) == (mask[word] != 0) }

  var used: u8 = 0
  for word in 0..mask_words {
    used |= if mask[word] != 0 { u8(1) << word } else { 0 }
  }

  used
}

pub inline fn is_empty(mask: Mask) -> Bool {
  claim result == every lane in 0..block_size { not has_lane(mask, lane) }

  used_words(mask) == 0
}

// The place in its block of the mask's first term.
pub inline fn first_lane(mask: Mask) -> Size? {
  claim if result is some(lane) {
    has_lane(mask, lane) and every earlier in 0..lane { not has_lane(mask, earlier) }
  } else {
    every lane in 0..block_size { not has_lane(mask, lane) }
  }

  used = used_words(mask)
  if used == 0 { return none }
  word = used.trailing_zeros()
  64 * word + mask[word].trailing_zeros()
}

pub inline fn without(mask: Mask, lane: Size) -> Mask {
  claim every other in 0..block_size {
    has_lane(result, other) == (has_lane(mask, other) and other != lane)
  }

  var left = mask
  bit = u64(1) << (lane % 64)
  for word in 0..mask_words {
    left[word] &= if word == lane / 64 { ~bit } else { u64.max_value() }
  }

  left
}

// The terms of a block that has this many.
pub fn first_terms(count: Size) -> Mask {
  require count <= block_size
  claim every lane in 0..block_size { has_lane(result, lane) == (lane < count) }

  var mask = no_terms
  for word in 0..count / 64 { mask[word] = u64.max_value() }
  if count % 64 != 0 { mask[count / 64] = (u64(1) << (count % 64)) - 1 }
  mask
}

// A mask for each of a word's 64 positions.
type Square = [Mask; 64]

pub type Block {
  // The term in each lane, and a mask of them all.
  pub readonly terms: List<u32>,
  pub readonly all: Mask,
  // A copy of their pairs of spans, so that those are side by side.
  pub readonly pairs: List<Pair>,
  // For each word, the terms that have the x bit at each position, and then those with the z bit.
  squares: List<Square>,
}

// The block holds the letters of its terms, as `spans` has them.
pub spec fn Block.is_from(self, spans: Spans) -> Bool {
  @terms.size <= block_size
    and @pairs.size == @terms.size
    and (every lane, term in @terms {
      term < spans.pairs.size and @pairs[lane] == spans.pairs[term]
    })
    and (every lane in 0..block_size { has_lane(@all, lane) == (lane < @terms.size) })
    and has_columns(@squares, spans, @terms)
}

// The term in a lane, or -1.
pub spec fn Block.term_in(self, lane: Int) -> Int {
  if 0 <= lane < @terms.size { @terms[lane] } else { -1 }
}

internal simd fn Block.new(spans: Spans, terms: [u32]) -> Block {
  require terms.size <= block_size
  proved require every term in terms { term < spans.size() }
  claim result.terms == terms and result.is_from(spans)
  claim never panics
  claim terminates

  pairs = terms.map(term => spans.pairs[term])

  // Each term's words go in as they are, and are then turned on their side.
  var squares = List.filled(2 * spans.word_count(), [no_terms; 64])
  var is_used = List.filled(spans.word_count(), false)
  if spans.word_count() == 1 and not spans.has_others() {
    for lane, pair in pairs {
      invariant squares.size == 2
        and every done in 0..lane { has_row(squares, spans, terms[done], done) }

      (a, b) = (spans.words[pair[0]], spans.words[pair[1]])
      squares[0][lane % 64][lane / 64] = a.x | b.x
      squares[1][lane % 64][lane / 64] = a.z | b.z
      proof two_spans_make_a_row(squares, spans, terms[lane], lane)
    }

    is_used[0] = true
  } else {
    for lane, term in terms {
      invariant every word in 0..is_used.size {
        every other in 0..block_size {
          if other >= lane or not is_used[word] { row(squares, word, other) == Word {} }
        }
      }

      add_row(edit squares, edit is_used, spans, term, lane)
    }
  }

  spec rows = squares
  for at in 0..squares.size {
    invariant every later in at..squares.size { squares[later] == rows[later] }

    if is_used[at / 2] { transpose(edit squares[at]) }
    prove if not is_used[at / 2] { is_transposed(rows[at], rows[at]) } by { empty_square(rows, at) }
  }

  proof rows_become_columns(rows, squares, spans, terms)
  Block { terms, all: first_terms(terms.size), pairs, squares }
}

inline fn add_row(
  edit squares: [Square],
  edit is_used: [Bool],
  spans: Spans,
  term: Size,
  lane: Size,
) {
  proved require term < spans.size(), lane < block_size
  proved require squares.size == 2 * is_used.size, is_used.size == spans.word_count()
  proved require every word in 0..is_used.size { row(squares, word, lane) == Word {} }
  claim has_row(squares, spans, term, lane)
  claim adds_to_row(squares, is_used, old squares, old is_used, lane)

  spec ids = spans.ids_of(term)
  proof spans_of(spans, term)
  add_span(edit squares, edit is_used, spans, spans.pairs[term][0], lane)
  add_span(edit squares, edit is_used, spans, spans.pairs[term][1], lane)
  for at, id in spans.others_of(term) {
    invariant has_part_of_row(squares, spans, term, lane, ids[..at + 2])

    add_span(edit squares, edit is_used, spans, id, lane)
  }
}

inline fn add_span(
  edit squares: [Square],
  edit is_used: [Bool],
  spans: Spans,
  id: SpanId,
  lane: Size,
) {
  proved require id < spans.distinct.size, lane < block_size
  proved require squares.size == 2 * is_used.size, is_used.size == spans.word_count()
  claim adds_to_row(squares, is_used, old squares, old is_used, lane)
  claim every position in 0..64 * is_used.size {
    letters.is_overlay(
      row_letter(squares, lane, position),
      row_letter(old squares, lane, position),
      spans.span_letter(id, position),
    )
  }

  proof word_of_span(spans, id)
  word = spans.distinct[id].from / 64
  squares[2 * word][lane % 64][lane / 64] |= spans.words[id].x
  squares[2 * word + 1][lane % 64][lane / 64] |= spans.words[id].z
  is_used[word] = true
}

// Swaps bit i of row j with bit j of row i, in each of the masks' words at once.
inline fn transpose(edit square: Square) {
  claim is_transposed(square, old square)

  for base in 0..8 {
    invariant every i in 0..64 {
      every word in 0..mask_words {
        every j in 0..64 {
          bit_in(square, word, i, j)
            == if i % 8 < base {
              bit_in(old square, word, j / 8 * 8 + i % 8, i / 8 * 8 + j % 8)
            } else {
              bit_in(old square, word, i, j)
            }
        }
      }
    }

    transpose_eight(edit square, base, 8)
  }

  spec tiled = square
  for base in 0..8 {
    invariant every i in 0..64 {
      every word in 0..mask_words {
        every j in 0..64 {
          bit_in(square, word, i, j)
            == if i / 8 < base {
              bit_in(tiled, word, i / 8 * 8 + j % 8, j / 8 * 8 + i % 8)
            } else {
              bit_in(tiled, word, i, j)
            }
        }
      }
    }

    transpose_eight(edit square, 8 * base, 1)
  }

  prove every i in 0..64 {
    every word in 0..mask_words {
      every j in 0..64 { bit_in(square, word, i, j) == bit_in(old square, word, j, i) }
    }
  } by {
    spec (a, b) = (i / 8 * 8 + j % 8, j / 8 * 8 + i % 8)
    prove bit_in(square, word, i, j) == bit_in(tiled, word, a, b)
  }
}

// Takes eight rows that are `step` apart as a square of tiles, each `step` bits wide, and flips it.
inline fn transpose_eight(edit square: Square, base: Size, step: Size) {
  proved require (step == 8 and base < 8) or (step == 1 and base < 64 and base % 8 == 0)
  claim every i in 0..64 {
    every word in 0..mask_words {
      every j in 0..64 {
        bit_in(square, word, i, j)
          == if step == 8 and i % 8 == base {
            bit_in(old square, word, j / 8 * 8 + i % 8, i / 8 * 8 + j % 8)
          } else if step == 1 and i / 8 == base / 8 {
            bit_in(old square, word, i / 8 * 8 + j % 8, j / 8 * 8 + i % 8)
          } else {
            bit_in(old square, word, i, j)
          }
      }
    }
  }

  var rows = [no_terms; 8]
  for k in 0..8 { rows[k] = square[base + k * step] }
  flip_tiles(edit rows, step)
  for k in 0..8 { square[base + k * step] = rows[k] }
}

inline fn flip_tiles(edit rows: [Mask; 8], step: Size) {
  proved require step == 8 or step == 1
  claim every word in 0..mask_words {
    are_flipped(words_at(rows, word), words_at(old rows, word), step)
  }

  swap_tiles(edit rows, 4, 4 * step)
  swap_tiles(edit rows, 2, 2 * step)
  swap_tiles(edit rows, 1, step)
  prove every word in 0..mask_words {
    are_flipped(words_at(rows, word), words_at(old rows, word), step)
  } by {
    three_swaps_flip(words_at(old rows, word), step)
  }
}

// Swaps every other run of `bits` bits in each row with the run before it in the row that's `apart`
// later.
inline fn swap_tiles(edit rows: [Mask; 8], apart: Size, bits: Size) {
  proved require apart is 1 | 2 | 4, 0 < bits <= 32
  claim every word in 0..mask_words {
    words_at(rows, word) == swapped(words_at(old rows, word), apart, bits)
  }

  for pair in 0..4 {
    invariant every k in 0..8 {
      every word in 0..mask_words {
        rows[k][word]
          == if pair_of(k, apart) < pair {
            swapped_row(words_at(old rows, word), k, apart, bits)
          } else {
            (old rows)[k][word]
          }
      }
    }

    upper = if apart == 4 { pair } else if apart == 2 { pair + pair / 2 * 2 } else { 2 * pair }
    prove every k in 0..8 {
      (pair_of(k, apart) == pair) == (k == upper or k == upper + apart)
    }

    prove is_upper(upper, apart) and not is_upper(upper + apart, apart)
    swap_pair(edit rows, upper, upper + apart, bits)
  }
}

inline fn swap_pair(edit rows: [Mask; 8], upper: Size, lower: Size, bits: Size) {
  proved require upper < lower < 8, 0 < bits <= 32
  claim every word in 0..mask_words {
    (rows[upper][word], rows[lower][word])
      == swap_runs((old rows)[upper][word], (old rows)[lower][word], bits)
  }

  claim every k in 0..8 { k == upper or k == lower or rows[k] == (old rows)[k] }

  for word in 0..mask_words {
    invariant every at in 0..mask_words {
      (rows[upper][at], rows[lower][at])
        == if at < word {
          swap_runs((old rows)[upper][at], (old rows)[lower][at], bits)
        } else {
          ((old rows)[upper][at], (old rows)[lower][at])
        }
    }

    (rows[upper][word], rows[lower][word]) = swap_runs(rows[upper][word], rows[lower][word], bits)
  }
}

inline fn swap_runs(upper: u64, lower: u64, bits: Size) -> (u64, u64) {
  require 0 < bits <= 32

  low_runs = u64.max_value() / ((u64(1) << bits) + 1)
  moved = ((upper >> bits) ^ lower) & low_runs
  (upper ^ (moved <<% bits), lower ^ moved)
}

// For each letter, those of `terms` that have either that letter or an I at this position.
pub inline fn Block.fitting_at(self, position: Size, terms: Mask) -> [Mask; 4] {
  claim every letter in 0..4 {
    every lane in 0..block_size {
      has_lane(result[letter], lane)
        == (has_lane(terms, lane) and agree(letter, @letter(lane, position)))
    }
  }

  x = @squares[2 * (position / 64)][position % 64]
  z = @squares[2 * (position / 64) + 1][position % 64]
  var fitting = [terms; 4]
  for word in 0..mask_words {
    invariant fitting[0] == terms and every at in 0..mask_words {
      fitting[1][at] == (if at < word { terms[at] & ~z[at] } else { terms[at] })
        and fitting[2][at] == (if at < word { terms[at] & ~x[at] } else { terms[at] })
        and fitting[3][at] == (if at < word { terms[at] & ~(x[at] ^ z[at]) } else { terms[at] })
    }

    fitting[1][word] &= ~z[word]
    fitting[2][word] &= ~x[word]
    fitting[3][word] &= ~(x[word] ^ z[word])
  }

  fitting
}

// Those of `terms` that fit all the letters of one span.
internal inline fn Block.fitting_span(self, spans: Spans, id: SpanId, terms: Mask) -> Mask {
  proved require @is_from(spans), id < spans.distinct.size
  claim every lane in 0..@terms.size {
    has_lane(result, lane) == (has_lane(terms, lane) and spans.fits(id, @terms[lane]))
  }

  span = spans.distinct[id]
  var found = @fitting_at(span.from, terms)[span.first]
  spec after_first = found
  for position in span.from + 1..span.to() {
    invariant every lane in 0..block_size {
      has_lane(found, lane)
        == (has_lane(after_first, lane) and @fits_zs(lane, span.from + 1, position))
    }

    found = @fitting_at(position, found)[letters.z]
  }

  proof ends_and_zs_fit(self, spans, id)
  @fitting_at(span.to(), found)[span.last]
}

// An id that comes after those of the real spans, and that no term fits.
pub fn closed_span(spans: Spans) -> SpanId { SpanId(spans.distinct.size) }

// The mask has just the block's terms that fit this span.
pub spec fn Block.is_fitting(self, mask: Mask, spans: Spans, id: Int) -> Bool {
  every lane in 0..block_size {
    has_lane(mask, lane) == (lane < @terms.size and spans.fits(id, @terms[lane]))
  }
}

pub spec fn Block.are_fitting(self, masks: [Mask], spans: Spans) -> Bool {
  masks.size == spans.distinct.size + 1 and every id, mask in masks { @is_fitting(mask, spans, id) }
}

// For each span's id, the terms that fit all of its letters.
internal simd fn Block.fitting_spans(self, spans: Spans) -> List<Mask> {
  proved require @is_from(spans)
  claim @are_fitting(result, spans)
  claim never panics
  claim terminates

  var masks = List<Mask>()
  masks.reserve_exact(spans.distinct.size + 1)

  // The spans from one position come shortest first, so each adds to the Zs of the one before.
  var from = -1, to = 0, at_first = [no_terms; 4], at_last = [no_terms; 4]
  for id, span in spans.distinct {
    invariant masks.size == id and every done, mask in masks { @is_fitting(mask, spans, done) }
    invariant if id == 0 {
      from == -1
    } else {
      from == spans.distinct[id - 1].from
        and to == spans.distinct[id - 1].stretch().to
        and @are_at_first(at_first, from)
        and @are_at_last(at_last, from, to)
    }

    if span.from != from {
      (from, to) = (Int(span.from), Int(span.from))
      at_first = @fitting_at(from, @all)
      at_last = [@all; 4]
    }

    while to < span.to() {
      invariant from <= to <= span.stretch().to and @are_at_last(at_last, from, to)

      to += 1
      at_last = @fitting_at(to, at_last[letters.z])
    }

    proof ends_and_zs_fit(self, spans, id)
    masks.push(both(at_first[span.first], at_last[span.last]))
  }

  prove @is_fitting(no_terms, spans, spans.distinct.size)
  masks.push(no_terms)
  masks
}
