// Works out a term's sign in an outcome, 64 positions at a time. Call these from a `simd fn`.

part proofs/signs

import ./letters
import ./packing { Ones, are_ones_of }
import ./ranks

// -1 if the outcome has an odd number of 1s where the term isn't I, and otherwise 1.
pub spec fn sign(term: [u8], outcome: [u8]) -> Int {
  if flips_before(term, outcome, term.size) % 2 == 1 { -1 } else { 1 }
}

spec fn flips_before(term: [u8], outcome: [u8], end: Int) -> Int {
  range_list(0, end).count(position => is_flipped(term, outcome, position))
}

spec fn is_flipped(term: [u8], outcome: [u8], position: Int) -> Bool {
  term.get(position) is some(letter) and letter != 'I' and outcome.get(position) == '1'
}

// Where a term isn't I. Words that are all I are left out, as most of a wide term's are.
pub type Support { pieces: List<Piece>, pub readonly term: ProofOnly<List<u8>> }
  claim are_pieces_of(@pieces, @term, @term.size.ceil_div(64))

data Piece { word: Size, used: u64 }

pub inline fn Support.new(term: [u8]) -> Support {
  claim result.term == term

  var pieces = List<Piece>()
  for word in 0..term.size.ceil_div(64) {
    invariant are_pieces_of(pieces, term, word) and every piece in pieces { piece.word < word }

    used = letters.bits_where(term, 64 * word, letter => letter != 'I')
    if used != 0 { pieces.push(Piece { word, used }) }
  }

  Support { pieces, term: proof_only(term) }
}

internal inline fn Support.sign_in(self, ones: Ones) -> Int {
  proved require @term.size == ones.outcome.size
  claim result == sign(@term, ones.outcome)

  proof pieces_count(@pieces, @term, ones.words, ones.outcome, ones.words.size)
  proof none_past_the_end(@term, ones.outcome, 64 * ones.words.size)
  flips = @pieces.sum(piece => (piece.used & ones.words[piece.word]).count_ones())
  prove flips == flips_in(@pieces, ones.words)
  1 - 2 * (flips & 1)
}
