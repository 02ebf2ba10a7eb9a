// A sum is unmixed if no term has two different letters from X, Y and Z, as in most spin models.
// Terms with the same letter never conflict, so it needs at most one group for each letter.

import ./letters { Letter }
import ./sorting
import ./spans { Spans }

// `letter_of` has the one letter that each term has besides I, or I if it has no other.
pub type Unmixed { letter_of: List<Letter> }

// It's none if the sum is mixed.
pub fn of(spans: Spans) -> Unmixed? {
  var letter_of = List<Letter>()
  for term in 0..spans.size() { letter_of.push(try only_letter(spans, term)) }
  Unmixed { letter_of }
}

fn only_letter(spans: Spans, term: Size) -> Letter? {
  pair = spans.pairs[term]
  letter = spans.distinct[pair[0]].first
  if pair.all(id => spans.distinct[id].has_only(letter))
      and spans.others_of(term).all(id => spans.distinct[id].has_only(letter)) {
    letter
  } else {
    none
  }
}

// How many of X, Y and Z the sum uses.
pub fn Unmixed.letter_count(self) -> Size {
  [letters.x, letters.y, letters.z].count(letter => @letter_of.has(letter))
}

// The all-I term, and then the terms with X, those with Y and those with Z.
pub fn Unmixed.by_letter(self) -> List<u32> {
  var order = sorting.indexes(@letter_of.size)
  order.sort_by_int(term => letters.place_in_alphabet(@letter_of[term]))
  order
}
