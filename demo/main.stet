// Plans 10,000 runs to estimate the energy of a hydrogen molecule, on four qubits.

import paulis { Term }

const hydrogen: List<Term> = [
  Term { letters: "IIII", weight: -0.0989 },
  Term { letters: "ZIII", weight: 0.1712 },
  Term { letters: "IZII", weight: 0.1712 },
  Term { letters: "IIZI", weight: -0.2228 },
  Term { letters: "IIIZ", weight: -0.2228 },
  Term { letters: "ZZII", weight: 0.1686 },
  Term { letters: "ZIZI", weight: 0.1205 },
  Term { letters: "ZIIZ", weight: 0.1659 },
  Term { letters: "IZZI", weight: 0.1659 },
  Term { letters: "IZIZ", weight: 0.1205 },
  Term { letters: "IIZZ", weight: 0.1743 },
  Term { letters: "XXYY", weight: -0.0453 },
  Term { letters: "XYYX", weight: 0.0453 },
  Term { letters: "YXXY", weight: 0.0453 },
  Term { letters: "YYXX", weight: -0.0453 },
]

fn main() {
  plan = paulis.plan(hydrogen, 10_000)
  Console.print("setting  weight  runs  terms")
  for index, group in plan.groups {
    runs = "{plan.runs[index]}".pad_start(4)
    members = group.terms.map(term => plan.terms[term].letters).join(" ")
    Console.print("{group.setting}     {group.weight.to_fixed(4)}  {runs}  {members}")
  }
}
