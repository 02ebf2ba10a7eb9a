import ./plain

fn terms_by_color(strings: [Text]) -> List<List<Size>> {
  first_fit(strings.map(letters => letters[..])).map(color => color.terms)
}

test "a term has to fit all of a color's terms, and not just the first" {
  colors = first_fit(["XII", "IZI", "IYI", "XZI", "ZII"])
  expect colors.map(color => color.terms) == [[0, 1, 3], [2, 4]]
  expect colors.map(color => color.setting.utf8_lossy()) == ["XZI", "ZYI"]
}

expect first_fit([]).is_empty()

type Count = Int where 0 <= it <= 150
type Width = Int where 0 <= it <= 70

test "colors match a plain greedy coloring" (seed: u64, count: Count, width: Width, most: u8) {
  strings = plain.random_strings(seed, count, width, most % 16)
  expect terms_by_color(strings) == plain.first_fit(strings)
}

test "they match when colors carry over from one block to the next" {
  count = each(block_size - 1, block_size, block_size + 1, 2 * block_size + 70)
  strings = plain.random_strings(11, count, 20, each(2, 8, 60))
  expect terms_by_color(strings) == plain.first_fit(strings)
}
