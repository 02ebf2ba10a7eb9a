// Tests every pair of terms, eight terms against a block of 512 at a time, and counts conflicts.

import parallel
import ./blocks { Block, Mask, block_size, both, no_terms }
import ./sorting { Buckets }
import ./spans { SpanId, Spans }

const squad_size = 8

// A span for each term of a squad.
type Row = [SpanId; squad_size]

// Eight terms that are tested together. They all have the span `shared`, and the rest of their
// spans are in the next `depth` rows.
data Squad { shared: SpanId, depth: u32 }

data Squads { list: List<Squad> = [], rows: List<Row> = [] }

// How many terms each one conflicts with.
pub fn count_conflicts(spans: Spans) -> List<Size> {
  // In this order a block's terms begin alike, so most squads' shared span clashes with them all.
  open = blocks.open_span(spans)
  by_first_span =
    Buckets(List.filled_by(spans.size(), term => spans.of(term).first() else open), open + 1)
  order = by_first_span.items
  squads = form_squads(spans, by_first_span)
  compatible = parallel.map(order.chunks(block_size).list(), block => {
    count_compatible(Block(spans, block).fitting_spans(spans), squads)
  })

  var counts: List<Size> = List.filled(order.size, 0)
  for at, term in order {
    counts[term] = order.size - compatible[at / block_size][at % block_size]
  }

  counts
}

fn form_squads(spans: Spans, by_first_span: Buckets) -> Squads {
  var squads = Squads {}, strays = copy by_first_span.of(blocks.open_span(spans))
  for first in 0..spans.distinct.size {
    for terms in by_first_span.of(first).chunks(squad_size) {
      if terms.size >= squad_size / 2 {
        squads.add(spans, terms, SpanId(first))
      } else {
        strays.extend(terms)
      }
    }
  }

  for terms in strays.chunks(squad_size) { squads.add(spans, terms, blocks.open_span(spans)) }
  squads
}

fn Squads.add(edit self, spans: Spans, terms: [u32], shared: SpanId) {
  open = blocks.open_span(spans)
  skipped = Int(shared != open)
  first = @rows.size
  @rows.push([open; squad_size])
  @rows[first][terms.size..].fill(blocks.closed_span(spans))
  for place, term in terms {
    for depth, id in spans.of(term)[skipped..] {
      if first + depth == @rows.size { @rows.push([open; squad_size]) }
      @rows[first + depth][place] = id
    }
  }

  @list.push(Squad { shared, depth: u32(@rows.size - first) })
}

// For each term of a block, the number of terms that it's compatible with.
simd fn count_compatible(fitting: [Mask], squads: Squads) -> [u32; block_size] {
  // Bit k of every term's count is in digits[k]. The low three stay in registers, and what they
  // carry is saved up, so that it can be added eight at a time too.
  var digits = List.filled(max((squad_size * squads.list.size).bit_width(), 6), no_terms)
  var low = [no_terms; 3], carries = [no_terms; 8], saved = 0, next = 0
  for squad in squads.list {
    rows = squads.rows[next..next + squad.depth]
    next += squad.depth
    shared = fitting[squad.shared]
    if blocks.is_empty(shared) { continue }

    var fits = [shared; squad_size]
    for row in rows {
      for place in 0..squad_size { fits[place] = both(fits[place], fitting[row[place]]) }
    }

    carries[saved] = add_eight(edit low, fits)
    saved += 1
    if saved == carries.size {
      add_carries(edit digits, carries)
      saved = 0
    }
  }

  carries[saved..].fill(no_terms)
  add_carries(edit digits, carries)
  for digit in 0..3 { digits[digit] = low[digit] }

  var counts = [u32(0); block_size]
  for digit, mask in digits {
    if blocks.is_empty(mask) { continue }
    for half in 0..block_size / 32 {
      bits = u32.wrap(mask[half / 2] >> (32 * (half % 2)))
      for k in 0..32 { counts[32 * half + k] |= ((bits >> k) & 1) << digit }
    }
  }

  counts
}

inline fn add_carries(edit digits: [Mask], carries: [Mask; 8]) {
  var middle = [digits[3], digits[4], digits[5]]
  var carry = add_eight(edit middle, carries)
  for digit in 0..3 { digits[3 + digit] = middle[digit] }
  for digit in 6..digits.size { carry = add_two(edit digits[digit], carry, no_terms) }
}

// Adds eight masks to three binary digits, and returns the carry (Harley and Seal's method).
inline fn add_eight(edit digits: [Mask; 3], masks: [Mask; 8]) -> Mask {
  var twos = [no_terms; 4], fours = [no_terms; 2]
  for k in 0..4 {
    twos[k] = add_two(edit digits[0], masks[2 * k], masks[2 * k + 1])
  }

  for k in 0..2 {
    fours[k] = add_two(edit digits[1], twos[2 * k], twos[2 * k + 1])
  }

  add_two(edit digits[2], fours[0], fours[1])
}

inline fn add_two(edit digit: Mask, a: Mask, b: Mask) -> Mask {
  var carry = no_terms
  for word in 0..digit.size {
    carry[word] = (a[word] & b[word]) | ((a[word] ^ b[word]) & digit[word])
    digit[word] ^= a[word] ^ b[word]
  }

  carry
}
