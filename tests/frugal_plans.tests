// When a frugal plan has other groups than the ordinary one, and how it lists them.

import paulis { BudgetError, Observable, Plan, Term, TermError, frugal_plan, plan }
import /src/helpers { term }
import /src/plain
import ./fixtures { either_plan, outline_of, root }

test "a frugal plan lets the largest terms share a group, even if that takes more groups" {
  given = [term("ZI", 4.0), term("IZ", -3.0), term("ZX", 1.0), term("XZ", 1.0), term("II", 9.0)]
  expect outline_of(frugal_plan(given, 74))
    == [("ZZ", [0, 1, 4], 5.0, 52), ("XZ", [3], 1.0, 11), ("ZX", [2], 1.0, 11)]
  expect Observable(given).frugal_groups() == frugal_plan(given, 74).groups

  expect frugal_plan(given, 2) fails BudgetError.too_few_runs(3)
  ordinary = plan(given, 2).groups.map(group => group.terms)
  expect plain.total_spread(given, ordinary) == root(17.0) + root(10.0)
}

test "a frugal plan keeps the ordinary groups if they have less spread" {
  given = [term("XII", 4.0), term("IZI", 4.0)]
    + ["IXI", "ZII", "XXY", "ZZY"].map(letters => term(letters, 3.0))
  expect outline_of(frugal_plan(given, 21))
    == [("XXY", [0, 2, 4], root(34.0), 11), ("ZZY", [1, 3, 5], root(34.0), 10)]
}

test "a frugal plan keeps an unmixed sum's groups, even if others have less spread" {
  given = [term("XI", 12.0), term("IZ", 5.0), term("XX", 1.0), term("ZZ", 1.0)]
  expect outline_of(frugal_plan(given, 20))
    == [("XX", [0, 2], root(145.0), 14), ("ZZ", [1, 3], root(26.0), 6)]
}

test "frugal groups are listed by their spreads" {
  given = [term("ZII", 2.0), term("IZI", 2.0), term("IIZ", 1.0), term("XXX", 4.0)]
  expect outline_of(frugal_plan(given, 16)) == [("XXX", [3], 4.0, 9), ("ZZZ", [0, 1, 2], 3.0, 7)]
  expect plan(given, 16).groups[0].setting == "ZZZ"
}

test "frugal groups of equal spread are listed as they were formed, and not by their sums" {
  given = [term("ZI", 3.0), term("IZ", 4.0), term("XX", 5.0)]
  expect outline_of(frugal_plan(given, 3)) == [("XX", [2], 5.0, 2), ("ZZ", [0, 1], 5.0, 1)]
}

test "a frugal plan refuses what an ordinary one does" {
  expect frugal_plan([term("X", 1.0), term("X", -1.0)], 10) fails BudgetError.nothing_to_measure
  expect frugal_plan([term("XI", 1e308), term("IX", 1e308)], 10) fails TermError.too_heavy
  expect frugal_plan([term("Q", 1.0)], 10) fails TermError.bad_letter(0, 0)
  expect frugal_plan([], 0) == Plan { terms: [], groups: [], runs: [] }
  expect frugal_plan([term(each("", "III"), 2.0)], 10).runs == [10]
}

test "all the terms of width 6 with two letters get 21 groups, in either kind of plan" {
  var given = List<Term>()
  for second in 0..6 {
    for first in 0..second {
      for pair in 0..9 {
        var letters = List.filled(6, u8('I'))
        (letters[first], letters[second]) = ("XYZ"[pair / 3], "XYZ"[pair % 3])
        given.push(term(letters.utf8_lossy(), 1.0))
      }
    }
  }

  made = either_plan(given, 1000, each(false, true))
  expect made.terms.size == 135 and made.groups.size == 21
}
