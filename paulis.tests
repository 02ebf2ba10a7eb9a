fn term(letters: Str, weight: F64) -> Term { Term { letters, weight } }

test "a plan combines, groups and divides" {
  given = [term("ZI", 1.0), term("XX", -1.0), term("YY", 0.0), term("IZ", 1.5), term("ZI", 0.5)]
  expect plan(given, 102) == Plan {
    terms: [term("ZI", 1.5), term("XX", -1.0), term("IZ", 1.5)],
    groups: [
      Group { setting: "ZZ", terms: [0, 2], weight: 3.0 },
      Group { setting: "XX", terms: [1], weight: 1.0 },
    ],
    runs: [76, 26],
  }
}

test "conflicts are between the combined terms" {
  observable = Observable([term("XI", 1.0), term("YY", 0.0), term("XI", 1.0), term("ZZ", 1.0)])
  expect observable.conflicts().size() == 2 and observable.conflicts().has(0, 1)
}

test "a plan says why it can't be made" {
  expect plan([term("X", 1.0), term("Z", 1.0)], 1) fails BudgetError.too_few_runs(2)
  expect plan([term("X", 1.0), term("X", -1.0)], 10) fails BudgetError.nothing_to_measure
  expect plan([term("XI", 1e308), term("IX", 1e308)], 10) fails TermError.too_heavy
  expect plan([term("Q", 1.0)], 10) fails TermError.bad_letter(0, 0)
}

test "a sum that's only a constant still gets its budget" {
  expect plan([term(each("", "III"), 2.0)], 10).runs == [10]
}

test "no terms and no budget make an empty plan" {
  expect plan([], 0) == Plan { terms: [], groups: [], runs: [] }
}

type Letter = Int where 0 <= it < 4

test "any weights give a plan or a refusal, and never a panic" (
  drawn: List<([Letter; 3], F64)>,
  spare: u32,
) {
  given = drawn.map(((letters, weight)) => {
    term(letters.map(letter => "IXYZ"[letter]).utf8_lossy(), weight)
  })

  budget = given.size + spare
  made = plan(given, budget) catch e {
    match e {
      TermError(:not_finite(index)) => expect not given[index].weight.is_finite()
      TermError(:too_heavy) => expect given.any(each => each.weight.abs() > 1e300)
      BudgetError(:nothing_to_measure) => expect Observable(given).terms.is_empty()
      else => panic("refused with {e}")
    }

    return
  }

  expect made.runs.sum() == budget
  expect made.runs.reversed().is_sorted()
}
