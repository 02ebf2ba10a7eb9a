// Why the same runs give the same tally, however they're listed.

part of tallies

// A run's value in units, from the group's terms before `end`.
spec fn units_before(terms: [Term], members: [Int], weights: [i128], bits: [u8], end: Int) -> Int {
  range_list(0, end).sum(at => {
    signs.sign(letters_of(terms, members.get(at) else 0), bits) * (weights.get(at) else 0)
  })
}

spec fn Tally.has_totals_of(self, terms: [Term], members: [Int], seen: [Outcome]) -> Bool {
  @values.value() == total_of_values(terms, members, @weights.units, seen)
    and @squares.value() == total_of_squares(terms, members, @weights.units, seen)
}

spec fn total_of_values(terms: [Term], members: [Int], weights: [i128], seen: [Outcome]) -> Int {
  outcomes.total(seen, bits => units_before(terms, members, weights, bits, members.size))
}

spec fn total_of_squares(terms: [Term], members: [Int], weights: [i128], seen: [Outcome]) -> Int {
  outcomes.total(seen, bits => square(units_before(terms, members, weights, bits, members.size)))
}

spec fn square(number: Int) -> Int { number * number }

proof fn same_runs_same_totals(
  terms: [Term],
  members: [Size],
  weights: [i128],
  a: [Outcome],
  b: [Outcome],
) {
  require outcomes.are_same_runs(a, b)
  claim outcomes.runs_in(a) == outcomes.runs_in(b)
  claim total_of_values(terms, members, weights, a) == total_of_values(terms, members, weights, b)
  claim total_of_squares(terms, members, weights, a) == total_of_squares(terms, members, weights, b)
  claim every member in members { balance(terms, member, a) == balance(terms, member, b) }

  outcomes.same_runs_same_total(a, b, _ => 1)
  outcomes.same_runs_same_total(
    a,
    b,
    bits => units_before(terms, members, weights, bits, members.size),
  )
  outcomes.same_runs_same_total(
    a,
    b,
    bits => square(units_before(terms, members, weights, bits, members.size)),
  )
  prove every member in members { balance(terms, member, a) == balance(terms, member, b) } by {
    outcomes.same_runs_same_total(a, b, bits => signs.sign(letters_of(terms, member), bits))
  }
}

pub proof fn same_runs_same_tally(
  terms: [Term],
  members: [Size],
  a: [Outcome],
  b: [Outcome],
  tally_a: Tally,
  tally_b: Tally,
) {
  require outcomes.are_same_runs(a, b)
  require tally_a.is_of(terms, members, a), tally_b.is_of(terms, members, b)
  claim identical(tally_a, tally_b)

  same_runs_same_totals(terms, members, tally_a.weights.units, a, b)
  tally_a.values.equals_by_value(tally_b.values)
  tally_a.squares.equals_by_value(tally_b.squares)
}
