// The conflict graph, in which two terms are joined if they can't share a run.

import masks
import ./packed { Packed, block_size }

// Its edges are worked out from the packed bits when they're asked for, and never stored, so its
// memory doesn't grow with the square of the number of terms.
pub type Conflicts { packed: Packed }

// The strings have to be of I, X, Y and Z, and all of one width.
pub fn among(strings: [Str]) -> Conflicts { Conflicts { packed: Packed(strings) } }

// The number of terms.
pub fn Conflicts.size(self) -> Size { @packed.size }

// Whether, at some position, the two terms have different letters and neither is I.
pub simd fn Conflicts.has(self, a: Size, b: Size) -> Bool {
  require a < @size(), b < @size()

  found = @packed.clashing(b / block_size, @packed.factors_of(a))
  lane = b % block_size
  ((found[lane / 64] >> (lane % 64)) & 1) == 1
}

// The terms that conflict with this one, in ascending order.
pub simd fn Conflicts.neighbors(self, term: Size) -> List<Size> {
  require term < @size()

  var neighbors = List<Size>()
  for block in 0..@packed.block_count() {
    for word, bits in @packed.clashing(block, @packed.factors_of(term)) {
      var left = bits
      while left != 0 {
        neighbors.push(block * block_size + 64 * word + masks.first_set_bit(left))
        left = masks.clear_first_set_bit(left)
      }
    }
  }

  neighbors
}

// Tests every pair, and returns how many terms each one conflicts with.
pub simd fn Conflicts.counts(self) -> List<Size> {
  var counts: List<Size> = List.filled(@size(), 0)

  // The blocks are the outer loop, so that one block's masks stay in the cache.
  for block in 0..@packed.block_count() {
    for term in 0..@size() {
      var count = 0
      for bits in @packed.clashing(block, @packed.factors_of(term)) { count += bits.count_ones() }
      counts[term] += count
    }
  }

  counts
}
