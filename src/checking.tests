const sample: List<Term> = [
  Term { letters: "XI", weight: 1.0 },
  Term { letters: "IZ", weight: 1.0 },
  Term { letters: "YZ", weight: 1.0 },
]

fn group(setting: Str, members: [Size]) -> Group { Group { setting, terms: members, weight: 1.0 } }

expect passes([group("XZ", [0, 1]), group("YZ", [2])], sample)

test "a term that's missing, repeated or unknown is caught" {
  expect not passes([group("XZ", [0, 1])], sample)
  expect not passes([group("XZ", [0, 1]), group("YZ", [1, 2])], sample)
  expect not passes([group("XZ", [0, 0]), group("YZ", [2])], sample)
  expect not passes([group("XZ", [0, 1]), group("YZ", [2, 3])], sample)
}

test "a setting that doesn't measure one of its terms is caught" {
  expect not passes([group("XZ", [0, 1, 2])], sample)
  expect not passes([group(each("XI", "X", "XZZ"), [0, 1]), group("YZ", [2])], sample)
}
