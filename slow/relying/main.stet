// A caller whose own claims rest on the package's. slow/relying.sh releases it as a user would.

import paulis { Labelled, Observable, Outcome, Plan, Term }

fn plan_for(terms: [Term], budget: Int) -> Plan {
  claim if succeeds { result.runs.sum() == budget }
  claim if succeeds {
    every term in result.terms { term.weight != 0.0 }
  }

  claim if succeeds {
    every group in result.groups {
      group.terms.size > 0 and every member in group.terms { member < result.terms.size }
    }
  }

  paulis.plan(terms, budget)
}

fn frugal_plan_for(terms: [Term], budget: Int) -> Plan {
  claim if succeeds { result.runs.sum() == budget }
  claim if succeeds {
    every group in result.groups {
      every member in group.terms { member < result.terms.size }
    }
  }

  paulis.frugal_plan(terms, budget)
}

fn second_round(plan: Plan, seen: [List<Outcome>], error: F64) -> List<Int> {
  claim if succeeds {
    result.size == plan.groups.size and every runs in result { runs >= 1 }
  }

  deviations = paulis.estimate(plan, seen).deviations
  paulis.divide_runs(deviations, paulis.budget_for_error(deviations, error))
}

fn deviations_from(plan: Plan, lists: [Labelled]) -> List<F64> {
  claim if succeeds { result.size == lists.size }
  claim if succeeds {
    every group in plan.groups {
      every member in group.terms { member < plan.terms.size }
    }
  }

  paulis.estimate_labelled(plan, lists).deviations
}

fn plan_in_tens(terms: [Term], budget: Int, is_frugal: Bool) -> Plan {
  claim if succeeds {
    result.runs.sum() == budget and every runs in result.runs { runs >= 10 and runs % 10 == 0 }
  }

  if is_frugal {
    paulis.frugal_plan_in_batches(terms, budget, 10)
  } else {
    paulis.plan_in_batches(terms, budget, 10)
  }
}

type Call = ordinary | frugal | in_tens | frugal_in_tens

// All four plans claim these, in words that they share.
fn any_plan(terms: [Term], budget: Int, call: Call) -> Plan {
  claim if succeeds {
    result.runs.size == result.groups.size and every runs in result.runs { runs >= 1 }
  }

  claim if succeeds {
    every a, heavier in result.groups {
      every b, lighter in result.groups {
        if heavier.weight > lighter.weight { result.runs[a] >= result.runs[b] }
      }
    }
  }

  claim if Observable(terms) returns sum {
    if succeeds {
      identical(result.terms, sum.terms) and match call {
        :ordinary | :in_tens => identical(result.groups, sum.groups())
        :frugal | :frugal_in_tens => identical(result.groups, sum.frugal_groups())
      }
    }
  }

  match call {
    :ordinary => paulis.plan(terms, budget)
    :frugal => paulis.frugal_plan(terms, budget)
    :in_tens => paulis.plan_in_batches(terms, budget, 10)
    :frugal_in_tens => paulis.frugal_plan_in_batches(terms, budget, 10)
  }
}

fn budget_in_tens(deviations: [F64], error: F64) -> Int {
  claim if succeeds { result % 10 == 0 and result >= 10 * deviations.size }

  paulis.budget_for_error_in_batches(deviations, error, 10)
}

fn conflict_counts(observable: Observable) -> List<Size> {
  claim result.size == observable.terms.size

  observable.conflicts().counts()
}

fn neighbors_of_first(observable: Observable) -> List<Size> {
  claim every other in result { other < observable.terms.size }

  observable.conflicts().neighbors(0)
}

fn conflicts_with_itself(observable: Observable, term: Size) -> Bool {
  claim not result

  observable.conflicts().has(term, term)
}

fn main() {
  terms = [Term { letters: "ZI", weight: 1.5 }, Term { letters: "XX", weight: -1.0 }]
  observable = Observable(terms)
  Console.print("{plan_for(terms, 12).runs} {conflict_counts(observable)}")
  Console.print("{neighbors_of_first(observable)} {conflicts_with_itself(observable, 0)}")

  frugal = frugal_plan_for(terms, 12)
  seen: List<List<Outcome>> = [
    [Outcome { bits: "00", count: 1 }],
    [Outcome { bits: "01", count: 1 }],
  ]
  Console.print("{frugal.runs} {second_round(frugal, seen, 0.25)}")

  lists = [
    Labelled { setting: "XX", outcomes: seen[1] },
    Labelled { setting: "ZI", outcomes: seen[0] },
  ]
  Console.print("{deviations_from(frugal, lists)}")

  budget = budget_in_tens([1.5, 1.0], 0.25)
  Console.print("{plan_in_tens(terms, budget, false).runs} {plan_in_tens(terms, 20, true).runs}")
  Console.print("{Call.all.map(call => any_plan(terms, 110, call).runs)}")
}
