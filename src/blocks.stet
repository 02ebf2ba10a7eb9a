// Packs a block of 512 terms into bits, so that a span is tested against all of them at once.
//
// The bits run across terms, and not along one term. A block has a mask of its terms that fit each
// letter at each position, and from those, one of the terms that fit each span. Another term is
// compatible with those that fit all of its spans, which takes one AND per span for 512 pairs.

import ./spans { SpanId, Spans, z_at }

const mask_words = 8
pub const block_size = 64 * mask_words

// A bit for each term of a block.
pub type Mask = [u64; mask_words]

pub const no_terms: Mask = [0; mask_words]

pub inline fn both(a: Mask, b: Mask) -> Mask {
  var mask = a
  for word in 0..mask_words { mask[word] &= b[word] }
  mask
}

// A bit for each of the mask's words that isn't zero.
inline fn used_words(mask: Mask) -> u8 {
  var used: u8 = 0
  for word in 0..mask_words {
    used |= if mask[word] != 0 { u8(1) << word } else { 0 }
  }

  used
}

pub inline fn is_empty(mask: Mask) -> Bool { used_words(mask) == 0 }

// The place in its block of the mask's first term.
pub inline fn first_lane(mask: Mask) -> Size? {
  used = used_words(mask)
  if used == 0 { return none }
  word = used.trailing_zeros()
  64 * word + mask[word].trailing_zeros()
}

pub inline fn without(mask: Mask, lane: Size) -> Mask {
  var left = mask
  bit = u64(1) << (lane % 64)
  for word in 0..mask_words {
    left[word] &= if word == lane / 64 { ~bit } else { u64.max_value() }
  }

  left
}

// The terms of a block that has this many.
pub fn first_terms(count: Size) -> Mask {
  var mask = no_terms
  for word in 0..count / 64 { mask[word] = u64.max_value() }
  if count % 64 != 0 { mask[count / 64] = (u64(1) << (count % 64)) - 1 }
  mask
}

pub type Block {
  // For each factor, the terms that have that letter there, or an I.
  pub readonly fitting_letters: List<Mask>,
  // A copy of the terms' spans, so that they're side by side.
  ids: List<SpanId>,
  starts: List<Size>,
}

pub inline fn Block.spans_of(self, lane: Size) -> [SpanId] {
  @ids[@starts[lane]..@starts[lane + 1]]
}

pub simd fn Block.new(spans: Spans, terms: [u32]) -> Block {
  require terms.size <= block_size

  var starts: List<Size> = List.filled(terms.size + 1, 0)
  for lane, term in terms { starts[lane + 1] = starts[lane] + spans.of(term).size }

  var ids = List.filled(starts[terms.size], SpanId(0))
  for lane, term in terms {
    for at, id in spans.of(term) { ids[starts[lane] + at] = id }
  }

  // First each span marks its two end letters, and flips the mask for I at both ends.
  var masks = List.filled(4 * spans.width, no_terms)
  for lane in 0..terms.size {
    (word, bit) = (lane / 64, u64(1) << (lane % 64))
    for id in ids[starts[lane]..starts[lane + 1]] {
      span = spans.distinct[id]
      masks[span.first][word] |= bit
      masks[span.last][word] |= bit
      masks[span.first & ~3][word] ^= bit
      masks[span.last & ~3][word] ^= bit
    }
  }

  all = first_terms(terms.size)
  var inside = no_terms
  for position in 0..spans.width {
    edit here = masks[4 * position..4 * position + 4]
    for word in 0..mask_words {
      inside[word] ^= here[0][word]
      (x, y) = (here[1][word], here[3][word])
      z = here[2][word] | (inside[word] & ~(x | y))
      here[0][word] = all[word]
      here[1][word] = all[word] & ~(y | z)
      here[2][word] = all[word] & ~(x | y)
      here[3][word] = all[word] & ~(x | z)
    }
  }

  Block { fitting_letters: masks, ids, starts }
}

// Two ids that come after those of the real spans. Every term fits one, and none fits the other.
pub fn open_span(spans: Spans) -> SpanId { SpanId(spans.distinct.size) }

pub fn closed_span(spans: Spans) -> SpanId { open_span(spans) + 1 }

// For each span's id, the terms that fit all of its letters.
pub simd fn Block.fitting_spans(self, spans: Spans) -> List<Mask> {
  by_letter = @fitting_letters
  all = first_terms(@starts.size - 1)
  var masks = List<Mask>()
  masks.reserve_exact(spans.distinct.size + 2)

  // The spans from one position come shortest first, so each adds to the Zs of the one before.
  var from = -1, reached = 0, zs = all
  for span in spans.distinct {
    if span.first / 4 != from {
      (from, reached, zs) = (span.first / 4, span.first / 4 + 1, all)
    }

    while reached < span.last / 4 {
      zs = both(zs, by_letter[z_at(reached)])
      reached += 1
    }

    masks.push(both(zs, both(by_letter[span.first], by_letter[span.last])))
  }

  masks.push(all)
  masks.push(no_terms)
  masks
}
