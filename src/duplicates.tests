import ./plain

test "rounds of any size give the same terms" (seed: u64, width: u8, round_size: u8) {
  given = plain.random_sum(seed, plain.random_chains(seed, 30, width, 3), 100)
  expect add_up(given, Int(round_size) + 1) == plain.combine(given)
}

test "a pile's table grows from one round to the next" {
  strings = plain.random_chains(4, 3000, each(12, 70), 3)
  given = plain.random_sum(u64(each(0..5)), strings, 8 * letters.terms_per_job(12))
  expect add_up(given, round_size: 1000) == plain.combine(given)
}

test "wide terms with the same key are told apart by their letters" {
  given = ["X", "Y", "X"].map(letter => Term { letters: letter.repeat(65), weight: 1.0 })
  entries = List.filled_by(given.size, index => Entry { key: Word {}, index, weight: 1.0 })
  var pile = Pile {}
  pile.add(given, [entries[..]], deal_for(0, 1, [0, 3]))
  expect collect(given, [pile], 0, given.size) == plain.combine(given)
}
