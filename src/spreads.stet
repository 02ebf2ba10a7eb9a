// How much a group's value varies from run to run, if its terms vary independently.

import math
import ./rules
import ./terms { Term }

// The square root of the sum of the members' squared weights, leaving out the all-I term.
internal fn of(terms: [Term], members: [Size]) -> F64 {
  proved require every member in members { member < terms.size }
  claim identical(result, rules.spread(terms, members))
  claim never panics
  claim terminates

  norm(varying_weights(terms, members))
}

// The members' weights, with 0 for the all-I term, whose value is the same in every run.
pub fn varying_weights(terms: [Term], members: [Size]) -> List<F64> {
  require every member in members { member < terms.size }
  claim identical(result, members.map(member => rules.varying_weight(terms, member)))
  claim never panics
  claim terminates

  members.map(member => {
    term = terms[member]
    if term.letters.bytes.skip(0, "I") == term.letters.size { 0.0 } else { term.weight }
  })
}

// The square root of the sum of their squares. They're scaled first, so that the squares neither
// overflow nor vanish. The sum is exact, so lists whose squares have the same total tie.
pub fn norm(numbers: [F64]) -> F64 {
  claim never panics
  claim terminates

  exponent = largest_exponent(numbers)
  scaled = numbers.map(number => number.ldexp(-exponent))
  math.exact_dot(scaled, scaled).sqrt().ldexp(exponent)
}

// The least power of two that they're all under in size, or 0 if they're all zero.
pub fn largest_exponent(numbers: [F64]) -> Int {
  var largest = 0.0
  for number in numbers { largest = max(largest, number.abs()) }
  largest.frexp().1
}
