// What a plan is, and how one is made. Plans differ only in their kind of groups, and in how they
// divide their budget.

import ./batches
import ./grouping { Group }
import ./observable { Observable }
import ./rules
import ./runs
import ./terms { Term, TermError }

// Measure `groups[i].setting` for `runs[i]` runs. A group's terms are indexes into `terms`.
pub data Plan { terms: List<Term>, groups: List<Group>, runs: List<Int> }

pub type Kind = ordinary | frugal

// The plan has the given terms, combined, in groups of this kind that keep all the rules.
pub spec fn is_for(plan: Plan, given: [Term], kind: Kind) -> Bool {
  terms.are_valid(given)
    and terms.are_combined(plan.terms)
    and terms.has_totals_of(plan.terms, given)
    and terms.are_in_order(plan.terms, given)
    and rules.is_grouping(plan.groups, plan.terms)
    and rules.are_few(plan.groups, plan.terms)
    and every group in plan.groups {
      rules.is_tidy(group, plan.terms) and match kind {
        :ordinary => rules.is_weighed(group, plan.terms)
        :frugal => rules.has_its_spread(group, plan.terms)
      }
    }
}

// The runs add up to the budget. Each group gets a whole number of batches, and at least one, and a
// heavier group never gets fewer.
pub spec fn spends(plan: Plan, budget: Int, batch_size: Int) -> Bool {
  plan.runs.size == plan.groups.size
    and plan.runs.sum() == budget
    and batches.are_whole(plan.runs, batch_size)
    and runs.favors_heavier(plan.groups.map(group => group.weight), plan.runs)
}

pub spec fn can_spend(groups: [Group], budget: Int, batch_size: Int) -> Bool {
  batches.can_divide(groups.map(group => group.weight), budget, batch_size)
}

pub spec fn is_made_of(plan: Plan, combined: List<Term>, groups: List<Group>) -> Bool {
  identical(plan.terms, combined) and identical(plan.groups, groups)
}

// Combines duplicates and groups the terms. `divide` turns the groups' weights into their runs.
pub fn make<E>(given: [Term], kind: Kind, divide: fn([F64]) -> List<Int> fails E) -> Plan
    fails TermError | E {
  sum = Observable(given)
  groups = match kind {
    :ordinary => sum.groups()
    :frugal => sum.frugal_groups()
  }

  counts = divide(groups.map(group => group.weight))
  Plan { terms: sum.terms, groups, runs: counts }
}
