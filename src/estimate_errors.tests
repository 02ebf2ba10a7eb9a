import ./helpers { counted }

fn fault_of(pairs: [(Str, Int)]) -> EstimateError? {
  check_list(counted(pairs), width: 2, group: 1) catch fault { return fault }
  none
}

test "a malformed outcome is refused, even with a count of zero" {
  bits = each("", "0", "011", "0X", "2 ", "é")
  expect fault_of([("01", 1), (bits, each(0, 1))]) == :bad_outcome(1)
}

test "a group needs from one run up to the most that a budget holds" {
  expect fault_of([]) == :no_runs(1) and fault_of([("01", 0)]) == :no_runs(1)
  expect fault_of([("01", 0), ("11", 1)]) is none
  expect fault_of([("01", 1 << 62), ("10", (1 << 62) - 1)]) is none
  expect fault_of([("01", 1 << 62), (each("01", "10"), 1 << 62)]) == :too_many_runs(1)
}

test "a negative count is refused, even if a repeat makes up for it" {
  expect fault_of([("01", each(0, 1, 5)), ("01", each(-1, Int.min_value()))]) == :negative_count(1)
}

test "of several faults, the same one is named in any order" {
  var pairs: List<(Str, Int)> = [("00", Int.max_value()), ("00", 9), ("01", -1)]
  expect [pairs, pairs.reversed()].all(list => fault_of(list) == :negative_count(1))
  pairs.push(("0", 0))
  expect [pairs, pairs.reversed()].all(list => fault_of(list) == :bad_outcome(1))
}

test "a wrong letter is found anywhere, at each width where the vectors change" {
  width = each(1, 15, 16, 17, 31, 32, 33, 63, 64, 65, 127, 128, 129, 300)
  terms = [Term { letters: "Z".repeat(width), weight: 1.0 }]
  group = Group { setting: terms[0].letters, terms: [0], weight: 1.0 }
  expect check_plan(terms, [group]) succeeds
  for at in 0..width {
    setting = "Z".repeat(at) + ["I", "X", "Y"][at % 3] + "Z".repeat(width - 1 - at)
    expect check_plan(terms, [Group { ..group, setting }]) fails :bad_group(0)
  }
}
