// Tests every pair of terms, eight terms against a block of 512 at a time, and counts conflicts.

import parallel
import ./blocks { Block, Mask, block_size, both, no_terms }
import ./sorting { Buckets }
import ./spans { SpanId, Spans, blank }

const squad_size = 8

// A span for each term of a squad.
type Row = [SpanId; squad_size]

// Squads whose terms all have the span `shared`, and one other. Each takes one row, up to `end`.
data Team { shared: SpanId, end: u32 }

data Squads {
  teams: List<Team> = [],
  team_rows: List<Row> = [],
  // The terms that are in no team. A squad of them has as many rows as any of its terms has spans.
  mixed_rows: List<Row> = [],
  mixed_ends: List<Size> = [],
}

// How many terms each one conflicts with.
pub fn count_conflicts(spans: Spans) -> List<Size> {
  // In this order a block's terms begin alike, so most teams' shared span clashes with them all.
  by_first_span = Buckets(spans.pairs.map(pair => pair[0]), spans.distinct.size)
  squads = form_squads(spans, by_first_span)
  parts = by_first_span.items.chunks(block_size).list()
  compatible = parallel.map(parts, terms => {
    count_compatible(Block(spans, terms).fitting_spans(spans), squads, spans.size())
  })

  var counts: List<Size> = List.filled(spans.size(), 0)
  for part, terms in parts {
    for lane, term in terms { counts[term] = spans.size() - compatible[part][lane] }
  }

  counts
}

fn form_squads(spans: Spans, by_first_span: Buckets) -> Squads {
  var squads = Squads {}, strays = List<u32>()
  for first in 0..spans.distinct.size {
    start = squads.team_rows.size
    for terms in by_first_span.of(first).chunks(squad_size) {
      if terms.size < squad_size / 2 or terms.any(term => not spans.others_of(term).is_empty()) {
        for term in terms { strays.push(term) }
        continue
      }

      squads.team_rows.push([blocks.closed_span(spans); squad_size])
      edit row = squads.team_rows[squads.team_rows.size - 1]
      for place, term in terms { row[place] = spans.pairs[term][1] }
    }

    end = squads.team_rows.size
    if end > start {
      squads.teams.push(Team { shared: SpanId(first), end: u32(end) })
    }
  }

  for terms in strays.chunks(squad_size) { squads.add_mixed(spans, terms) }
  squads
}

fn Squads.add_mixed(edit self, spans: Spans, terms: [u32]) {
  start = @mixed_rows.size
  var depth = 2
  for term in terms { depth = max(depth, 2 + spans.others_of(term).size) }
  @mixed_rows.grow_by(depth, [blank; squad_size])
  @mixed_ends.push(@mixed_rows.size)

  edit rows = @mixed_rows[start..]
  rows[0][terms.size..].fill(blocks.closed_span(spans))
  for place, term in terms {
    var row = 0
    spans.each_of(term, id => {
      rows[row][place] = id
      row += 1
    })
  }
}

// For each term of a block, the number of terms that it's compatible with.
simd fn count_compatible(fitting: [Mask], squads: Squads, most: Size) -> [u32; block_size] {
  // Bit k of every term's count is in digits[k]. The low three stay in registers, and what they
  // carry is saved up, so that it can be added eight at a time too.
  var digits = List.filled(max(most.bit_width(), 6), no_terms), low = [no_terms; 3]
  var carries = Carries {}, start: Size = 0
  for team in squads.teams {
    rows = squads.team_rows[start..team.end]
    start = team.end
    shared = fitting[team.shared]
    if blocks.is_empty(shared) { continue }

    for row in rows {
      var fits = [shared; squad_size]
      for place in 0..squad_size { fits[place] = both(shared, fitting[row[place]]) }
      carries.add(add_eight(edit low, fits), edit digits)
    }
  }

  start = 0
  for end in squads.mixed_ends {
    var fits = [fitting[blank]; squad_size]
    for depth, row in squads.mixed_rows[start..end] {
      for place in 0..squad_size { fits[place] = both(fits[place], fitting[row[place]]) }

      // Terms with many letters clash with the whole block long before their last span.
      if depth % 8 == 7 and fits.all(mask => blocks.is_empty(mask)) { break }
    }

    start = end
    carries.add(add_eight(edit low, fits), edit digits)
  }

  while carries.size > 0 { carries.add(no_terms, edit digits) }
  for digit in 0..3 { digits[digit] = low[digit] }

  var counts = [u32(0); block_size]
  for digit, mask in digits {
    if blocks.is_empty(mask) { continue }
    for half in 0..block_size / 32 {
      bits = u32.wrap(mask[half / 2] >> (32 * (half % 2)))
      for k in 0..32 { counts[32 * half + k] |= ((bits >> k) & 1) << digit }
    }
  }

  counts
}

// Masks that each stand for eight, and are waiting to be added.
data Carries { masks: [Mask; 8] = [no_terms; 8], size: Size where it < 8 = 0 }

inline fn Carries.add(edit self, mask: Mask, edit digits: [Mask]) {
  @masks[@size] = mask
  @size = (@size + 1) % 8
  if @size > 0 { return }

  var middle = [digits[3], digits[4], digits[5]]
  var carry = add_eight(edit middle, @masks)
  for digit in 0..3 { digits[3 + digit] = middle[digit] }
  for digit in 6..digits.size { carry = add_two(edit digits[digit], carry, no_terms) }
}

// Adds eight masks to three binary digits, and returns the carry (Harley and Seal's method).
inline fn add_eight(edit digits: [Mask; 3], masks: [Mask; 8]) -> Mask {
  var twos = [no_terms; 4], fours = [no_terms; 2]
  for k in 0..4 {
    twos[k] = add_two(edit digits[0], masks[2 * k], masks[2 * k + 1])
  }

  for k in 0..2 {
    fours[k] = add_two(edit digits[1], twos[2 * k], twos[2 * k + 1])
  }

  add_two(edit digits[2], fours[0], fours[1])
}

inline fn add_two(edit digit: Mask, a: Mask, b: Mask) -> Mask {
  var carry = no_terms
  for word in 0..digit.size {
    carry[word] = (a[word] & b[word]) | ((a[word] ^ b[word]) & digit[word])
    digit[word] ^= a[word] ^ b[word]
  }

  carry
}
