// Whole plans, compared with the plain version's.

import paulis { Observable, Plan, Term, frugal_plan, plan }
import /src/plain

fn expect_plain_answers(given: [Term]) {
  combined = plain.combine(given)
  observable = Observable(given)
  expect observable.terms == combined

  strings = combined.map(kept => kept.letters)
  expect observable.conflicts().counts()
    == List.filled_by(strings.size, at => plain.neighbors(strings, at).size)

  groups = plain.groups(combined)
  expect observable.groups() == groups
  if groups.any(group => group.weight > 0.0) {
    runs = plain.divide(groups.map(group => group.weight), 100_000_000)
    expect plan(given, 100_000_000) == Plan { terms: combined, groups, runs }
  }

  frugal = plain.frugal_groups(combined)
  expect observable.frugal_groups() == frugal
  if frugal.any(group => group.weight > 0.0) {
    runs = plain.divide(frugal.map(group => group.weight), 100_000_000)
    expect frugal_plan(given, 100_000_000) == Plan { terms: combined, groups: frugal, runs }
  }
}

type Count = Int where 0 <= it <= 80
type Width = Int where 0 <= it <= 140

test "every answer matches the plain version's" (
  seed: u64,
  count: Count,
  width: Width,
  most: u8,
  has_chains: Bool,
) {
  strings = if has_chains {
    plain.random_chains(seed, count + 1, width, most % 5)
  } else {
    plain.random_strings(seed, count + 1, width, most)
  }

  expect_plain_answers(plain.random_sum(seed, strings, 2 * count))
}

test "they match for an unmixed sum, which gets no more groups than it has letters" (
  seed: u64,
  count: Count,
  width: Width,
  most: u8,
) {
  used = ["XYZ", "XYZ", "XY", "XZ", "YZ", "Y"][Int(seed % 6)]
  strings = plain.random_unmixed(seed, count + 1, width, 1 + most % 4, used)
  given = plain.random_sum(seed, strings, 2 * count)
  expect_plain_answers(given)

  observable = Observable(given)
  letter_count = plain.letters_used(observable.terms.map(kept => kept.letters))
  expect observable.groups().size <= max(letter_count, 1)
}

test "they match at each width where the packing changes" {
  width = each(1, 7, 8, 15, 16, 17, 31, 32, 33, 63, 64, 65, 127, 128, 129, 200)
  strings = plain.random_chains(3, 40, width, 3) + plain.random_strings(3, 20, width, 2 * width)
  expect_plain_answers(plain.random_sum(u64(each(0..5)), strings, 100))
}
