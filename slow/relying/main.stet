// A caller whose own claims rest on the package's. slow/relying.sh releases it as a user would.

import paulis { Observable, Plan, Term }

fn plan_for(terms: [Term], budget: Int) -> Plan {
  claim if succeeds { result.runs.sum() == budget }
  claim if succeeds {
    every term in result.terms { term.weight != 0.0 }
  }

  claim if succeeds {
    every group in result.groups {
      group.terms.size > 0 and every member in group.terms { member < result.terms.size }
    }
  }

  paulis.plan(terms, budget)
}

fn conflict_counts(observable: Observable) -> List<Size> {
  claim result.size == observable.terms.size

  observable.conflicts().counts()
}

fn neighbors_of_first(observable: Observable) -> List<Size> {
  claim every other in result { other < observable.terms.size }

  observable.conflicts().neighbors(0)
}

fn conflicts_with_itself(observable: Observable, term: Size) -> Bool {
  claim not result

  observable.conflicts().has(term, term)
}

fn main() {
  terms = [Term { letters: "ZI", weight: 1.5 }, Term { letters: "XX", weight: -1.0 }]
  observable = Observable(terms)
  Console.print("{plan_for(terms, 12).runs} {conflict_counts(observable)}")
  Console.print("{neighbors_of_first(observable)} {conflicts_with_itself(observable, 0)}")
}
