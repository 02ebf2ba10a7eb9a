// Works out a term's sign in an outcome, 64 positions at a time. Call these from a `simd fn`.

part proofs/signs

import splitmix
import ./letters
import ./outcomes { Outcome }
import ./ranks

// -1 if the outcome has an odd number of 1s where the term isn't I, and otherwise 1.
pub spec fn sign(term: [u8], outcome: [u8]) -> Int {
  if flips_before(term, outcome, term.size) % 2 == 1 { -1 } else { 1 }
}

spec fn flips_before(term: [u8], outcome: [u8], end: Int) -> Int {
  range_list(0, end).count(position => is_flipped(term, outcome, position))
}

spec fn is_flipped(term: [u8], outcome: [u8], position: Int) -> Bool {
  term.get(position) is some(letter) and letter != 'I' and outcome.get(position) == '1'
}

// Where a term isn't I. Words that are all I are left out, as most of a wide term's are.
pub type Support { pieces: List<Piece>, pub readonly term: ProofOnly<List<u8>> }
  claim are_pieces_of(@pieces, @term, @term.size.ceil_div(64))

data Piece { word: Size, used: u64 }

pub inline fn Support.new(term: [u8]) -> Support {
  claim result.term == term

  var pieces = List<Piece>()
  for word in 0..term.size.ceil_div(64) {
    invariant are_pieces_of(pieces, term, word) and every piece in pieces { piece.word < word }

    used = letters.bits_where(term, 64 * word, letter => letter != 'I')
    if used != 0 { pieces.push(Piece { word, used }) }
  }

  Support { pieces, term: proof_only(term) }
}

// Where an outcome has a 1.
pub type Ones { words: [u64], pub readonly outcome: ProofOnly<List<u8>> }
  claim are_ones_of(@words, @outcome)

// A list of outcomes, with a row of words for each.
pub type Packed { words: List<u64>, row_size: Size, pub readonly seen: ProofOnly<List<Outcome>> }
  claim are_rows_of(@words, @row_size, @seen)
  claim every outcome in @seen { outcomes.are_well_formed(@seen, outcome.bits.size) }

internal inline fn Packed.new(seen: [Outcome], width: Size) -> Packed {
  proved require outcomes.are_well_formed(seen, width)
  claim result.seen == seen

  row_size = width.ceil_div(64)
  var words = List<u64>()
  words.reserve_exact(seen.size * row_size)
  for at, outcome in seen {
    invariant words.size == at * row_size and are_rows_of(words, row_size, seen[..at])

    for word in 0..row_size {
      invariant words.size == at * row_size + word and are_rows_of(words, row_size, seen[..at])
      invariant every done in 0..word {
        is_ones_from(words[at * row_size + done], outcome.bits.bytes, 64 * done)
      }

      words.push(letters.bits_where(outcome.bits, 64 * word, bit => bit == '1'))
    }
  }

  Packed { words, row_size, seen: proof_only(seen) }
}

internal inline fn Packed.ones(self, at: Size) -> Ones {
  proved require at < @seen.size
  claim result.outcome == @seen[at].bits.bytes

  Ones { words: @words[at * @row_size..][..@row_size], outcome: proof_only(@seen[at].bits.bytes) }
}

internal inline fn Packed.hash(self, at: Size) -> u64 {
  proved require at < @seen.size

  var total: u64 = 0
  for number, word in @ones(at).words {
    total +%= splitmix.mix(word +% u64(number) *% splitmix.increment)
  }

  total
}

internal inline fn Packed.is_repeat(self, at: Size, earlier: Int) -> Bool {
  proved require at < @seen.size
  require 0 <= earlier < at
  claim if result { @seen[at].bits == @seen[earlier].bits }

  proof ones_decide_the_bits(@ones(at).words, @seen[at].bits.bytes, @seen[earlier].bits.bytes)
  @ones(at).words == @ones(earlier).words
}

internal inline fn Support.sign_in(self, ones: Ones) -> Int {
  proved require @term.size == ones.outcome.size
  claim result == sign(@term, ones.outcome)

  proof pieces_count(@pieces, @term, ones.words, ones.outcome, ones.words.size)
  proof none_past_the_end(@term, ones.outcome, 64 * ones.words.size)
  flips = @pieces.sum(piece => (piece.used & ones.words[piece.word]).count_ones())
  prove flips == flips_in(@pieces, ones.words)
  1 - 2 * (flips & 1)
}
