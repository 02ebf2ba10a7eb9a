// A sum is unmixed if no term has two different letters from X, Y and Z, as in most spin models.
// Terms with the same letter never conflict, so it needs at most one group for each letter.

part proofs/unmixed

import ./coloring { Coloring }
import ./letters { Letter, agree }
import ./limits
import ./sorting
import ./spans { Spans, blank, span_at, spans_of }

// `letter_of` has the one letter that each term has besides I, or I if it has no other.
pub type Unmixed { letter_of: List<Letter> }
  claim @letter_of.size <= limits.most

// The term has this letter and no other besides I. If the letter is I, the term is all I.
pub spec fn is_made_of(spans: Spans, term: Int, letter: Int) -> Bool {
  (every position in 0..spans.width {
    spans.letter(term, position) == 0 or spans.letter(term, position) == letter
  }) and (letter == 0 or any position in 0..spans.width { spans.letter(term, position) == letter })
}

// The term has two different letters from X, Y and Z.
pub spec fn is_mixed(spans: Spans, term: Int) -> Bool {
  any a in 0..spans.width {
    any b in 0..spans.width { not agree(spans.letter(term, a), spans.letter(term, b)) }
  }
}

pub spec fn has_mixed_term(spans: Spans) -> Bool {
  any term in 0..spans.pairs.size { is_mixed(spans, term) }
}

pub spec fn is_used(spans: Spans, letter: Int) -> Bool {
  any term in 0..spans.pairs.size {
    any position in 0..spans.width { spans.letter(term, position) == letter }
  }
}

pub spec fn letters_in(spans: Spans) -> Int {
  Int(is_used(spans, letters.x)) + Int(is_used(spans, letters.y)) + Int(is_used(spans, letters.z))
}

pub spec fn Unmixed.is_from(self, spans: Spans) -> Bool {
  @letter_of.size == spans.pairs.size
    and every term, letter in @letter_of { is_made_of(spans, term, letter) }
}

// It's none if the sum is mixed.
pub fn of(spans: Spans) -> Unmixed? {
  claim if result is some(sum) { sum.is_from(spans) } else { has_mixed_term(spans) }
  claim never panics
  claim terminates

  var letter_of = List<Letter>()
  for term in 0..spans.size() { letter_of.push(try only_letter(spans, term)) }

  Unmixed { letter_of }
}

fn only_letter(spans: Spans, term: Size) -> Letter? {
  proved require term < spans.size()
  claim if result is some(letter) { is_made_of(spans, term, letter) } else { is_mixed(spans, term) }
  claim never panics
  claim terminates

  proof spans_of(spans, term)
  pair = spans.pairs[term]
  letter = spans.distinct[pair[0]].first
  proof spans_have_only(spans, term, letter)
  if pair.all(id => spans.distinct[id].has_only(letter))
      and spans.others_of(term).all(id => spans.distinct[id].has_only(letter)) {
    letter
  } else {
    none
  }
}

// How many of X, Y and Z the sum uses.
pub fn Unmixed.letter_count(self) -> Size {
  [letters.x, letters.y, letters.z].count(letter => @letter_of.has(letter))
}

pub spec fn Unmixed.is_by_letter(self, order: [u32]) -> Bool {
  every later in 0..order.size {
    every earlier in 0..later { @place_of(order[earlier]) <= @place_of(order[later]) }
  }
}

// Where the term's letter is in the alphabet.
pub spec fn Unmixed.place_of(self, term: Int) -> Int {
  letters.place_in_alphabet(@letter_of.get(term) else 0)
}

// The all-I term, and then the terms with X, those with Y and those with Z.
pub fn Unmixed.by_letter(self) -> List<u32> {
  claim result.size == @letter_of.size and every term in result { term < result.size }
  claim result.all_distinct(term => term) and @is_by_letter(result)
  claim never panics
  claim terminates

  var order = sorting.indexes(@letter_of.size)
  order.sort_by_int(term => letters.place_in_alphabet(@letter_of[term]))
  order
}
