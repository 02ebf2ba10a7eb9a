import ./plain

fn coloring_of(strings: [Text], scout_from: Size = 0) -> Coloring {
  order = List.filled_by(strings.size, term => u32(term))
  first_fit(Spans(strings.map(string => string[..])), order, scout_from)
}

fn terms_by_color(strings: [Text], scout_from: Size = 0) -> List<List<Size>> {
  coloring = coloring_of(strings, scout_from)
  var terms = List.filled(coloring.color_count(), List<Size>())
  for term, color in coloring.color_of { terms[color].push(term) }
  terms
}

test "a term has to fit all of a color's terms, and not just the first" {
  coloring = coloring_of(["XII", "IZI", "IYI", "XZI", "ZII"])
  expect coloring.color_of == [0, 0, 1, 0, 1]
  expect [0, 1].map(color => letters.text_of(coloring.setting(color), 3)) == ["XZI", "ZYI"]
}

expect terms_by_color([]).is_empty()

type Count = Int where 0 <= it <= 150
type Width = Int where 0 <= it <= 70

test "colors match a plain greedy coloring" (seed: u64, count: Count, width: Width, most: u8) {
  strings = plain.random_strings(seed, count, width, most % 16)
  expect terms_by_color(strings) == plain.first_fit(strings)

  chains = plain.random_chains(seed, count, width, most % 4)
  expect terms_by_color(chains) == plain.first_fit(chains)
}

test "they match when colors carry over from one block to the next" {
  count = each(block_size - 1, block_size, block_size + 1, 2 * block_size + 70)
  strings = plain.random_strings(11, count, 20, each(2, 8, 60))
  expect terms_by_color(strings) == plain.first_fit(strings)
}

test "they match over several rounds, whether or not those are scouted" {
  strings = plain.random_chains(13, 2 * blocks_per_round * block_size + 70, each(5, 9), 3)
  expected = plain.first_fit(strings)
  expect terms_by_color(strings, scout_from: 0) == expected
  expect terms_by_color(strings, scout_from: strings.size) == expected
}
