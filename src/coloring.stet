// Colors the conflict graph greedily: each term takes the first color that no neighbor has.
//
// A term conflicts with one of a color's terms exactly when it clashes with the color's setting,
// which has all their letters. So a block is tested against a color at once, whatever its size.

import masks
import ./packed { Factor, Mask, Packed, block_size }

// `terms` are in ascending order, and `setting` has an I only where they all do.
pub type Color {
  pub readonly terms: List<Size>,
  pub readonly setting: List<u8>,
  factors: List<Factor>,
}

// Colors the strings in the order given. They have to be of I, X, Y and Z, and all of one width.
pub simd fn first_fit(strings: [Str]) -> List<Color> {
  bits = Packed(strings)
  var colors = List<Color>()

  // The blocks are the outer loop, so that one block's masks stay in the cache.
  for block in 0..bits.block_count() {
    var waiting = bits.terms_in(block), next: Size = 0
    while not is_empty(waiting) {
      if next == colors.size {
        colors.push(Color { terms: [], setting: List.filled(bits.width, u8('I')), factors: [] })
      }

      colors[next].fill(bits, block, edit waiting)
      next += 1
    }
  }

  colors
}

// Moves every term that fits from a block's waiting terms to this color, earliest first.
inline fn Color.fill(edit self, bits: Packed, block: Size, edit waiting: Mask) {
  var fitting = without(waiting, bits.clashing(block, @factors))
  if is_empty(fitting) { return }

  for word in 0..fitting.size {
    while fitting[word] != 0 {
      bit = masks.first_set_bit(fitting[word])
      fitting[word] = masks.clear_first_set_bit(fitting[word])
      waiting[word] &= ~(u64(1) << bit)

      // Only the letters that this term adds to the setting can rule out more terms.
      known = @factors.size
      @add(bits, block * block_size + 64 * word + bit)
      fitting = without(fitting, bits.clashing(block, @factors[known..]))
    }
  }
}

fn Color.add(edit self, bits: Packed, term: Size) {
  @terms.push(term)
  for factor in bits.factors_of(term) {
    position = packed.position_of(factor)
    if @setting[position] == 'I' {
      @setting[position] = packed.letter_of(factor)
      @factors.push(factor)
    }
  }
}

inline fn without(mask: Mask, removed: Mask) -> Mask {
  var left = mask
  for word in 0..left.size { left[word] &= ~removed[word] }
  left
}

inline fn is_empty(mask: Mask) -> Bool {
  var union: u64 = 0
  for word in 0..mask.size { union |= mask[word] }
  union == 0
}
