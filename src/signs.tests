import ./helpers { counted }
import ./packing { Packed }
import ./plain

fn sign_of(term: Str, outcome: Str) -> Int {
  require term.size == outcome.size

  Support(term).sign_in(Packed(counted([(outcome, 1)]), outcome.size).ones(0))
}

test "a sign goes by the 1s where the term isn't I, from the left" {
  expect ["000", "100", "010", "001", "110", "111"].map(outcome => sign_of("XZI", outcome))
    == [1, -1, -1, 1, 1, 1]
  expect sign_of("II", "01") == 1 and sign_of("", "") == 1
}

test "signs match a letter-by-letter count, at each width where the packing changes" {
  width = each(1, 15, 16, 17, 31, 32, 33, 63, 64, 65, 127, 128, 129, 300)
  outcomes = plain.random_bits(1, 10, width)
  for term in plain.random_strings(2, 10, width, each(3, 2 * width)) {
    for outcome in outcomes { expect sign_of(term, outcome) == plain.sign(term, outcome) }
  }
}
