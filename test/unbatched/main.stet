// A caller that gives no batch size, and relies on just which refusals it can get, and on their
// ranges. test/importer.sh checks that it's still released with no edit.

import paulis { BudgetError, TargetError, TermError }

fn make_every_call() fails TermError | BudgetError | TargetError {
  _ = paulis.plan([], 0)
  _ = paulis.frugal_plan([], 0)
  _ = paulis.divide_runs([], paulis.budget_for_error([], 1.0))
}

fn runs_to_ask_for(error: BudgetError) -> Int {
  claim never panics

  match error {
    :too_few_runs(needed) => needed * 100
    :nothing_to_measure | :bad_weight(_) => 0
  }
}

fn group_at_fault(error: TargetError) -> Int {
  match error {
    :bad_deviation(group) => group
    :bad_error | :too_large => -1
  }
}

fn main() {
  make_every_call()
  Console.print("{runs_to_ask_for(:too_few_runs(2))} {group_at_fault(:bad_error)}")
}
