test "a number's rank is its place among the different numbers" (numbers: List<u8>) {
  var marks = Marks(256)
  for number in numbers { marks.add(number) }
  ranks = marks.ranked()

  expected = Set.of(numbers).keys().sorted()
  expect ranks.size == expected.size and ranks.map(number => u8(number)) == expected
  for place, number in expected { expect ranks.rank_of(number) == place }
}
