// Packs outcomes into words, with a bit for each position. Call these from a `simd fn`.

import ./letters
import ./outcomes { Outcome }

// The words have a bit for each of the outcome's 1s, and no other.
pub spec fn are_ones_of(words: [u64], outcome: [u8]) -> Bool {
  words.size == outcome.size.ceil_div(64)
    and every at, word in words { is_ones_from(word, outcome, 64 * at) }
}

spec fn is_ones_from(word: u64, outcome: [u8], start: Int) -> Bool {
  every k in 0..64 { has_bit(word, k) == (outcome.get(start + k) == '1') }
}

spec fn are_rows_of(words: [u64], row_size: Size, seen: [Outcome]) -> Bool {
  every at, outcome in seen {
    at * row_size + row_size <= words.size
      and are_ones_of(words[at * row_size..][..row_size], outcome.bits.bytes)
  }
}

// Where an outcome has a 1.
pub type Ones { pub readonly words: [u64], pub readonly outcome: ProofOnly<List<u8>> }
  claim are_ones_of(@words, @outcome)

// A list of outcomes that each have a 0 or 1 at `width` positions, with a row of words for each.
pub type Packed {
  words: List<u64>,
  row_size: Size,
  pub readonly width: Size,
  pub readonly seen: ProofOnly<List<Outcome>>,
}
  claim outcomes.are_well_formed(@seen, @width)
  claim are_rows_of(@words, @row_size, @seen)

internal inline fn Packed.new(seen: [Outcome], width: Size) -> Packed {
  proved require outcomes.are_well_formed(seen, width)
  claim result.seen == seen and result.width == width

  row_size = width.ceil_div(64)
  var words = List<u64>()
  words.reserve_exact(seen.size * row_size)
  for at, outcome in seen {
    invariant words.size == at * row_size and are_rows_of(words, row_size, seen[..at])

    for word in 0..row_size {
      invariant every done in 0..word {
        is_ones_from(words[at * row_size + done], outcome.bits.bytes, 64 * done)
      }

      words.push(letters.bits_where(outcome.bits, 64 * word, bit => bit == '1'))
    }
  }

  Packed { words, row_size, width, seen: proof_only(seen) }
}

internal inline fn Packed.ones(self, at: Size) -> Ones {
  proved require at < @seen.size
  claim result.outcome == @seen[at].bits.bytes

  Ones { words: @words[at * @row_size..][..@row_size], outcome: proof_only(@seen[at].bits.bytes) }
}
