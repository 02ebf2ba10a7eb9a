// The conflict graph, in which two terms are joined if they can't share a run.

import masks
import parallel
import ./blocks { Block, Mask, block_size, both }
import ./counting
import ./sorting
import ./spans { Spans, z_at }

// Its edges are worked out from the packed bits when they're asked for, and never stored, so its
// memory doesn't grow with the square of the number of terms.
pub type Conflicts {
  spans: Spans,
  // For each block, the terms that fit each factor.
  fitting: List<List<Mask>>,
}

// The strings have to be of I, X, Y and Z, and all of one width.
pub fn among(strings: [Str]) -> Conflicts {
  spans = Spans(strings)
  terms = sorting.indexes(strings.size)
  fitting =
    parallel.map(terms.chunks(block_size).list(), block => Block(spans, block).fitting_letters)
  Conflicts { spans, fitting }
}

// The number of terms.
pub fn Conflicts.size(self) -> Size { @spans.size() }

// Whether, at some position, the two terms have different letters and neither is I.
pub simd fn Conflicts.has(self, a: Size, b: Size) -> Bool {
  require a < @size(), b < @size()

  lane = b % block_size
  ((@compatible(a, b / block_size)[lane / 64] >> (lane % 64)) & 1) == 0
}

// The terms that conflict with this one, in ascending order.
pub simd fn Conflicts.neighbors(self, term: Size) -> List<Size> {
  require term < @size()

  var neighbors = List<Size>()
  for block in 0..@fitting.size {
    all = blocks.first_terms(min(block_size, @size() - block * block_size))
    for word, bits in @compatible(term, block) {
      var left = all[word] & ~bits
      while left != 0 {
        neighbors.push(block * block_size + 64 * word + masks.first_set_bit(left))
        left = masks.clear_first_set_bit(left)
      }
    }
  }

  neighbors
}

// Tests every pair, and returns how many terms each one conflicts with.
pub fn Conflicts.counts(self) -> List<Size> { counting.count_conflicts(@spans) }

// The terms of a block that are compatible with this one.
inline fn Conflicts.compatible(self, term: Size, block: Size) -> Mask {
  fitting = @fitting[block]
  var found = blocks.first_terms(block_size)
  for id in @spans.of(term) {
    span = @spans.distinct[id]
    found = both(found, both(fitting[span.first], fitting[span.last]))
    for position in span.first / 4 + 1..span.last / 4 {
      found = both(found, fitting[z_at(position)])
    }
  }

  found
}
