import ./plain

fn unmixed_of(strings: [Text]) -> Unmixed? { of(Spans(strings.map(string => string[..]))) }

test "a second letter is found wherever it is in a term" {
  mixed = each("XY", "XZX", "YZZY", "ZZX", "XIZ", "XIXIXIY", "XXXXXXZ", "Y{"I".repeat(70)}Z")
  expect unmixed_of(["Z".repeat(mixed.size), mixed]) is none
}

test "terms go by their letter, after the all-I term" {
  some(sum) = unmixed_of(["ZZZI", "YIYY", "IIII", "XXXX", "IIIZ"]) else panic("it's unmixed")
  expect sum.letter_count() == 3 and sum.by_letter() == [2, 3, 1, 0, 4]
}

test "mixed sums and letters are found as a plain search finds them" (seed: u64, width: u8) {
  strings = plain.random_unmixed(seed, 3, width, 4, "XYZ") + plain.random_chains(seed, 1, width, 1)
  expected: Size? = if plain.is_unmixed(strings) { plain.letters_used(strings) } else { none }
  expect unmixed_of(strings).map(sum => sum.letter_count()) == expected
}
