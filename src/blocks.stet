// Packs a block of 512 terms into bits, so that a span is tested against all of them at once.
//
// The bits run across terms, and not along one term. A block has a mask of its terms that fit each
// letter at each position, and from those, one of the terms that fit each span. Another term is
// compatible with those that fit all of its spans, which takes one AND per span for 512 pairs.

import ./letters
import ./spans { Pair, SpanId, Spans }

const mask_words = 8
pub const block_size = 64 * mask_words

// A bit for each term of a block.
pub type Mask = [u64; mask_words]

pub const no_terms: Mask = [0; mask_words]

pub inline fn both(a: Mask, b: Mask) -> Mask {
  var mask = a
  for word in 0..mask_words { mask[word] &= b[word] }
  mask
}

// A bit for each of the mask's words that isn't zero.
inline fn used_words(mask: Mask) -> u8 {
  var used: u8 = 0
  for word in 0..mask_words {
    used |= if mask[word] != 0 { u8(1) << word } else { 0 }
  }

  used
}

pub inline fn is_empty(mask: Mask) -> Bool { used_words(mask) == 0 }

// The place in its block of the mask's first term.
pub inline fn first_lane(mask: Mask) -> Size? {
  used = used_words(mask)
  if used == 0 { return none }
  word = used.trailing_zeros()
  64 * word + mask[word].trailing_zeros()
}

pub inline fn without(mask: Mask, lane: Size) -> Mask {
  var left = mask
  bit = u64(1) << (lane % 64)
  for word in 0..mask_words {
    left[word] &= if word == lane / 64 { ~bit } else { u64.max_value() }
  }

  left
}

// The terms of a block that has this many.
pub fn first_terms(count: Size) -> Mask {
  var mask = no_terms
  for word in 0..count / 64 { mask[word] = u64.max_value() }
  if count % 64 != 0 { mask[count / 64] = (u64(1) << (count % 64)) - 1 }
  mask
}

// A mask for each of a word's 64 positions.
type Square = [Mask; 64]

pub type Block {
  // The term in each lane, and a mask of them all.
  pub readonly terms: List<u32>,
  pub readonly all: Mask,
  // A copy of their pairs of spans, so that those are side by side.
  pub readonly pairs: List<Pair>,
  // For each word, the terms that have the x bit at each position, and then those with the z bit.
  squares: List<Square>,
}

pub simd fn Block.new(spans: Spans, terms: [u32]) -> Block {
  require terms.size <= block_size

  pairs = terms.map(term => spans.pairs[term])

  // Each term's words go in as they are, and are then turned on their side.
  var squares = List.filled(2 * spans.word_count(), [no_terms; 64])
  var is_used = List.filled(spans.word_count(), false)
  if spans.word_count() == 1 and not spans.has_others() {
    for lane, pair in pairs {
      (a, b) = (spans.words[pair[0]], spans.words[pair[1]])
      squares[0][lane % 64][lane / 64] = a.x | b.x
      squares[1][lane % 64][lane / 64] = a.z | b.z
    }

    is_used[0] = true
  } else {
    for lane, term in terms {
      spans.each_of(term, id => {
        word = spans.distinct[id].from / 64
        squares[2 * word][lane % 64][lane / 64] |= spans.words[id].x
        squares[2 * word + 1][lane % 64][lane / 64] |= spans.words[id].z
        is_used[word] = true
      })
    }
  }

  for at in 0..squares.size {
    if is_used[at / 2] { transpose(edit squares[at]) }
  }

  Block { terms, all: first_terms(terms.size), pairs, squares }
}

// Swaps bit i of row j with bit j of row i, in each of the masks' words at once.
inline fn transpose(edit square: Square) {
  for base in 0..8 { transpose_eight(edit square, base, 8) }
  for base in 0..8 { transpose_eight(edit square, 8 * base, 1) }
}

// Takes eight rows that are `step` apart as a square of tiles, each `step` bits wide, and flips it.
inline fn transpose_eight(edit square: Square, base: Size, step: Size) {
  var rows = [no_terms; 8]
  for k in 0..8 { rows[k] = square[base + k * step] }
  for k in 0..4 { swap_tiles(edit rows, k, 4, 4 * step) }
  for k in 0..4 { swap_tiles(edit rows, k + (k & 2), 2, 2 * step) }
  for k in 0..4 { swap_tiles(edit rows, 2 * k, 1, step) }
  for k in 0..8 { square[base + k * step] = rows[k] }
}

// Swaps every other run of `bits` bits in one row with the run before it in a later row.
inline fn swap_tiles(edit rows: [Mask; 8], row: Size, apart: Size, bits: Size) {
  low_runs = u64.max_value() / ((u64(1) << bits) + 1)
  for word in 0..mask_words {
    moved = ((rows[row][word] >> bits) ^ rows[row + apart][word]) & low_runs
    rows[row][word] ^= moved <<% bits
    rows[row + apart][word] ^= moved
  }
}

// For each letter, those of `terms` that have either that letter or an I at this position.
pub inline fn Block.fitting_at(self, position: Size, terms: Mask) -> [Mask; 4] {
  x = @squares[2 * (position / 64)][position % 64]
  z = @squares[2 * (position / 64) + 1][position % 64]
  var fitting = [terms; 4]
  for word in 0..mask_words {
    fitting[1][word] &= ~z[word]
    fitting[2][word] &= ~x[word]
    fitting[3][word] &= ~(x[word] ^ z[word])
  }

  fitting
}

// An id that comes after those of the real spans, and that no term fits.
pub fn closed_span(spans: Spans) -> SpanId { SpanId(spans.distinct.size) }

// For each span's id, the terms that fit all of its letters.
pub simd fn Block.fitting_spans(self, spans: Spans) -> List<Mask> {
  var masks = List<Mask>()
  masks.reserve_exact(spans.distinct.size + 1)

  // The spans from one position come shortest first, so each adds to the Zs of the one before.
  var from = -1, to = 0, at_first = [no_terms; 4], at_last = [no_terms; 4]
  for span in spans.distinct {
    if span.from != from {
      (from, to) = (Int(span.from), Int(span.from))
      at_first = @fitting_at(from, @all)
      at_last = [@all; 4]
    }

    while to < span.to() {
      to += 1
      at_last = @fitting_at(to, at_last[letters.z])
    }

    masks.push(both(at_first[span.first], at_last[span.last]))
  }

  masks.push(no_terms)
  masks
}
