test "a wrong letter is found anywhere, at each width where the vectors change" {
  width = each(1, 15, 16, 17, 31, 32, 33, 63, 64, 65, 127, 128, 129, 300)
  terms = [Term { letters: "Z".repeat(width), weight: 1.0 }]
  group = Group { setting: terms[0].letters, terms: [0], weight: 1.0 }
  expect fault_in(terms, [group]) is none
  for at in 0..width {
    setting = "Z".repeat(at) + ["I", "X", "Y"][at % 3] + "Z".repeat(width - 1 - at)
    expect fault_in(terms, [Group { ..group, setting }]) == :bad_group(0)
  }
}
