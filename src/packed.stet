// Terms packed into bits, so that one term is tested against a block of 1,024 others at a time.
//
// The bits run across terms, and not along one term. For each position and each of X, Y and Z, a
// block has a mask of its terms that clash with that letter there. A term conflicts with the union
// of the masks of its own letters, which takes one 256-bit OR per letter for 256 pairs.

const mask_words = 16
pub const block_size = 64 * mask_words

// A bit for each term of a block.
pub type Mask = [u64; mask_words]

// An X, a Y or a Z at some position, as the index of its mask in a block. An I needs no mask.
pub type Factor = u32

pub fn position_of(factor: Factor) -> Size { factor / 3 }

pub fn letter_of(factor: Factor) -> u8 { 'X' + u8(factor % 3) }

pub type Packed {
  pub readonly size: Size,
  pub readonly width: Size,
  // Term t's factors are factors[starts[t]..starts[t + 1]].
  factors: List<Factor>,
  starts: List<Size>,
  // For each block, a mask for each factor.
  clashes: List<List<Mask>>,
}

// Packs strings of I, X, Y and Z, which all have to be of one width.
pub fn Packed.new(strings: [Str]) -> Packed {
  width = if strings.is_empty() { 0 } else { strings[0].size }
  var factors = List<Factor>(), starts: List<Size> = [0], clashes = List<List<Mask>>()
  for block in strings.chunks(block_size) {
    var masks = List.filled(3 * width, [u64(0); mask_words])
    for lane, letters in block {
      first = factors.size
      push_factors(edit factors, letters)
      starts.push(factors.size)
      for factor in factors[first..] { set_bit(edit masks[factor], lane) }
    }

    holders_to_clashes(edit masks)
    clashes.push(masks)
  }

  Packed { size: strings.size, width, factors, starts, clashes }
}

// Whether a letter is an I is hard to predict, so this writes each one and then keeps it or not.
fn push_factors(edit factors: List<Factor>, letters: Str) {
  var end = factors.size
  factors.grow_by(letters.size, 0)
  for position, letter in letters.bytes {
    factors[end] = Factor(3 * position + max(Int(letter) - Int('X'), 0))
    end += Int(letter != 'I')
  }

  factors.truncate(end)
}

fn set_bit(edit mask: Mask, lane: Size) { mask[lane / 64] |= u64(1) << (lane % 64) }

// Turns each mask of the terms that have a letter into that of the terms with one of the other two.
fn holders_to_clashes(edit masks: [Mask]) {
  for at in 0..masks.size by 3 {
    for word in 0..mask_words {
      (x, y, z) = (masks[at][word], masks[at + 1][word], masks[at + 2][word])
      masks[at][word] = y | z
      masks[at + 1][word] = x | z
      masks[at + 2][word] = x | y
    }
  }
}

pub fn Packed.block_count(self) -> Size { @clashes.size }

// All the terms of a block. Only the last block can have fewer than `block_size`.
pub fn Packed.terms_in(self, block: Size) -> Mask {
  var mask = [u64(0); mask_words]
  for lane in 0..min(block_size, @size - block * block_size) { set_bit(edit mask, lane) }
  mask
}

pub inline fn Packed.factors_of(self, term: Size) -> [Factor] {
  @factors[@starts[term]..@starts[term + 1]]
}

// The terms of a block that clash with any of the factors. Call it from a `simd fn`.
pub inline fn Packed.clashing(self, block: Size, factors: [Factor]) -> Mask {
  masks = @clashes[block]
  var found = [u64(0); mask_words]
  for factor in factors {
    mask = masks[factor]
    for word in 0..mask_words { found[word] |= mask[word] }
  }

  found
}
