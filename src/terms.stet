// The terms of a weighted sum: checking them, and combining duplicates.

import math
import ./duplicates
import ./letters { are_letters, is_letter }
import ./totals

// One of I, X, Y and Z for each position, and the term's weight in the sum.
pub data Term { letters: Text, weight: F64 }

// `term` is an index into the list that the caller gave.
pub type TermError =
  | bad_letter(term: Size, position: Size)
  | wrong_width(term: Size, width: Size, expected: Size)
  | not_finite(term: Size)
  | too_heavy

TermError is Shown {
  fn text(self) -> Text {
    match self {
      :bad_letter(term, position) => "term {term} doesn't have I, X, Y or Z at position {position}"
      :wrong_width(term, width, expected) =>
        "term {term} has {width.with_noun("letter", "letters")}, but the first has {expected}"
      :not_finite(term) => "the weight of term {term} isn't a finite number"
      :too_heavy => "the weights add up to more than a float can hold"
    }
  }
}

pub spec fn are_combined(terms: [Term]) -> Bool {
  terms.all_distinct(term => term.letters) and every term in terms { term.weight != 0.0 }
}

pub spec fn is_valid(term: Term, width: Int) -> Bool {
  are_letters(term.letters.bytes) and term.letters.size == width and term.weight.is_finite()
}

pub spec fn are_valid(terms: [Term]) -> Bool {
  every term in terms { is_valid(term, terms[0].letters.size) }
}

// They have only I, X, Y and Z, and all have the same width.
pub spec fn are_alike(terms: [Term]) -> Bool {
  every term in terms {
    are_letters(term.letters.bytes) and term.letters.size == terms[0].letters.size
  }
}

// The weights of the terms that have these letters.
pub spec fn weights_of(given: [Term], letters: [u8]) -> [F64] {
  given.filter(term => term.letters.bytes == letters).map(term => term.weight)
}

// No earlier term has this one's letters.
pub spec fn is_first(given: [Term], index: Int) -> Bool {
  0 <= index < given.size
    and every earlier in 0..index { given[earlier].letters != given[index].letters }
}

// Where these letters first appear, or the size of the list if they don't.
pub spec fn first_index(given: [Term], letters: [u8]) -> Int {
  given.find_where(term => term.letters.bytes == letters) else given.size
}

// The combined terms are in the order in which they first appeared.
pub spec fn are_in_order(combined: [Term], given: [Term]) -> Bool {
  every later in 0..combined.size {
    every earlier in 0..later {
      first_index(given, combined[earlier].letters.bytes)
        < first_index(given, combined[later].letters.bytes)
    }
  }
}

// Each combined term was given, and has the sum of all the weights that it was given with. A term
// is only left out if that sum is zero.
pub spec fn has_totals_of(combined: [Term], given: [Term]) -> Bool {
  (every term in combined {
    (any source in given { source.letters == term.letters })
      and identical(term.weight, totals.sum_of(weights_of(given, term.letters.bytes)))
  })
    and every source in given {
      (any term in combined { term.letters == source.letters })
        or totals.sum_of(weights_of(given, source.letters.bytes)) == 0.0
    }
}

// The error names the first term that isn't valid, and what's wrong with it. Or else all
// are valid, and some total is huge.
pub spec fn is_reason(error: TermError, given: [Term]) -> Bool {
  match error {
    :bad_letter(term, position) => is_first_invalid(given, term)
      and given[term].letters.bytes.get(position) is some(byte)
      and not is_letter(byte)
    :wrong_width(term, width, expected) => is_first_invalid(given, term)
      and width == given[term].letters.size
      and width != expected
      and expected == given[0].letters.size
    :not_finite(term) => is_first_invalid(given, term) and not given[term].weight.is_finite()
    :too_heavy => are_valid(given) and any term in given {
      not (totals.sum_of(weights_of(given, term.letters.bytes)).abs() < 1e280)
    }
  }
}

spec fn is_first_invalid(given: [Term], index: Int) -> Bool {
  0 <= index < given.size
    and not is_valid(given[index], given[0].letters.size)
    and every earlier in 0..index { is_valid(given[earlier], given[0].letters.size) }
}

// Checks the terms, adds up the weights of those with the same letters, and drops any that come to
// zero. The rest stay in the order in which they first appeared.
pub fn combine(given: [Term]) -> List<Term> fails TermError {
  claim if succeeds { are_combined(result) and has_totals_of(result, given) }
  claim if succeeds { are_in_order(result, given) }
  claim if succeeds { are_valid(given) and are_alike(result) }
  claim if fails error { is_reason(error, given) }
  tested claim if succeeds {
    every term in result {
      term.weight == math.exact_sum(weights_of(given, term.letters.bytes))
    }
  }

  combined = duplicates.add_up(given) else fail first_fault(given)
  if is_too_heavy(combined) { fail :too_heavy }
  combined
}

// With the total of all the weights finite, so is the weight of any group.
fn is_too_heavy(terms: [Term]) -> Bool {
  claim if result {
    any term in terms { not (term.weight.abs() < 1e280) }
  }

  // No list is long enough for weights this small to overflow.
  if terms.all(term => term.weight.abs() < 1e280) { return false }
  not math.exact_sum(terms.map(term => term.weight.abs())).is_finite()
}

const alphabet = ascii_set("IXYZ")

fn first_fault(given: [Term]) -> TermError {
  proved require not are_valid(given)
  claim is_reason(result, given)

  width = given[0].letters.size
  for index, term in given {
    position = term.letters.bytes.skip(0, alphabet)
    if position < term.letters.size { return :bad_letter(index, position) }
    if term.letters.size != width { return :wrong_width(index, term.letters.size, width) }
    if not term.weight.is_finite() { return :not_finite(index) }
  }

  panic("some term isn't valid")
}
