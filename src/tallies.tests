import ./helpers { counted, term }

fn tally_of(weighted: [(Str, F64)], pairs: [(Str, Int)]) -> Tally {
  Tally(
    weighted.map(((letters, weight)) => term(letters, weight)),
    List.filled_by(weighted.size, at => at),
    counted(pairs),
  )
}

test "repeated outcomes add up, and the all-I term has no part in the deviation" {
  tally = tally_of(
    [("ZI", 4.0), ("IZ", -3.0), ("II", each(7.0, 1e300))],
    [("00", 2), ("10", 1), ("00", 1), ("11", 0)],
  )
  expect tally.runs == 4 and tally.balances == [2, 4, 4] and tally.mean_sign(0) == 0.5
  expect tally.deviation() == F64(18.25).sqrt()
}

test "runs that agree leave only the spread, however many there are" {
  tally = tally_of([("ZII", 0.1), ("IZI", 0.7)], [("010", (1 << 62) - 1), ("011", 1 << 62)])
  expect tally.deviation().is_near(F64(1).ldexp(-32), 1e-24)
  expect tally.balances == [Int.max_value(), -Int.max_value()]
}

test "a small term's changes survive beside a large term that never changes" {
  tally = tally_of([("ZI", 1.0), ("IZ", 1e-10)], [("00", 1 << 61), ("01", 1 << 61)])
  expect tally.deviation().is_near(F64(1e-10).hypot(F64(1).ldexp(-31)), 1e-24)
}

test "one run that differs is noticed among the most that there can be" {
  tally = tally_of([("Z", 1.0)], [("0", Int.max_value() - 1), ("1", 1)])
  expect tally.deviation() == F64(5).ldexp(-63).sqrt()
}
