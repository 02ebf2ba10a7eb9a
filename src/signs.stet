// Works out a term's sign in an outcome, 64 positions at a time. Call these from a `simd fn`.

import ./letters

// Where a term isn't I. Words that are all I are left out, as most of a wide term's are.
pub type Support { pieces: List<Piece> }

data Piece { word: Size, used: u64 }

pub inline fn Support.new(term: [u8]) -> Support {
  var pieces = List<Piece>()
  for word in 0..term.size.ceil_div(64) {
    used = letters.bits_where(term, 64 * word, letter => letter != 'I')
    if used != 0 { pieces.push(Piece { word, used }) }
  }

  Support { pieces }
}

// Where an outcome has a 1.
pub inline fn ones_of(outcome: [u8]) -> List<u64> {
  List.filled_by(outcome.size.ceil_div(64), word => {
    letters.bits_where(outcome, 64 * word, bit => bit == '1')
  })
}

// -1 if the outcome has an odd number of 1s where the term isn't I, and otherwise 1.
pub inline fn Support.sign_in(self, ones: [u64]) -> Int {
  flips = @pieces.sum(piece => (piece.used & ones[piece.word]).count_ones())
  1 - 2 * (flips & 1)
}
