// Plans and lists that the tests in this folder share.

import paulis { Group, Labelled, Outcome, Plan, Term }
import /src/helpers { counted, term }

// Each group's setting, terms, weight and runs.
pub type Outline = List<(Text, List<Size>, F64, Int)>

pub fn outline_of(made: Plan) -> Outline {
  List.filled_by(made.groups.size, at => {
    group = made.groups[at]
    (group.setting, group.terms, group.weight, made.runs[at])
  })
}

pub fn either_plan(given: [Term], budget: Int, is_frugal: Bool) -> Plan {
  if is_frugal { paulis.frugal_plan(given, budget) } else { paulis.plan(given, budget) }
}

pub fn either_in_batches(given: [Term], budget: Int, size: Int, is_frugal: Bool) -> Plan {
  if is_frugal {
    paulis.frugal_plan_in_batches(given, budget, size)
  } else {
    paulis.plan_in_batches(given, budget, size)
  }
}

// Its groups are ZZ [0, 1] and XX [2, 3], whose weight doesn't show the constant.
pub fn small_plan(
  is_frugal: Bool = false,
  xx_weight: F64 = 2.0,
  constant: F64 = 7.0,
  scale: F64 = 1.0,
) -> Plan {
  given = [term("ZI", 4.0), term("IZ", -3.0), term("XX", xx_weight), term("II", constant)]
  either_plan(given.map(kept => term(kept.letters, kept.weight * scale)), 100, is_frugal)
}

pub fn regrouped(groups: [(Str, List<Size>)]) -> Plan {
  Plan {
    ..small_plan(xx_weight: 0.001),
    groups: groups.map(((setting, members)) => Group { setting, terms: members, weight: 0.0 }),
  }
}

// The group X comes first if its weight is over 2.
pub fn z_and_x(x_weight: F64) -> Plan { paulis.plan([term("Z", 2.0), term("X", x_weight)], 100) }

pub fn only(bits: Str) -> List<Outcome> { counted([(bits, 1000)]) }

pub fn labelled(setting: Str, seen: [Outcome]) -> Labelled { Labelled { setting, outcomes: seen } }

pub fn root(number: F64) -> F64 { number.sqrt() }
