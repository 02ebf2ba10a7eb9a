# paulis

This Stet package helps you estimate a weighted sum on a quantum computer without wasting runs. Each term of the sum is a string of the letters I, X, Y and Z, with a weight. Two terms can be measured in the same run if, at every position, their letters agree or one of them is I. Otherwise they *conflict*.

The package puts terms that can share a run into groups, and divides your budget of runs among the groups. You then make the runs on your own device. From their outcomes, the package estimates the sum and its error.

## Making a plan
Add the package to your project with `stet add DIR lab/paulis`, where DIR is this folder. Then put this program in src/main.stet, and run it with `stet run src/main.stet`.

```stet
import lab/paulis { Term }

fn main() {
  terms = [
    Term { letters: "ZI", weight: 1.5 },
    Term { letters: "XX", weight: -1.0 },
    Term { letters: "IZ", weight: 1.5 },
  ]

  plan = paulis.plan(terms, 102)
  for index, group in plan.groups {
    Console.print("{group.setting}: {plan.runs[index]} runs, for terms {group.terms}")
  }
}
```
```text
ZZ: 76 runs, for terms [0, 2]
XX: 26 runs, for terms [1]
```

ZI and IZ share a group, and XX needs its own. A group's *setting* says which basis to measure at each position, and has I where none is needed. Each group gets one run, and the rest of the budget is divided in proportion to the groups' weights. A group's *weight* is the sum of its terms' weights without their signs. The all-I term is a constant, so it adds nothing to that.

A plan adds up duplicate terms and drops those that come to zero, so **a group's indexes refer to `plan.terms`, and not to your own list.** If a term is malformed or the budget is too small, the call fails with an error that says why.

demo/main.stet plans the runs for a hydrogen molecule. You can run it from this folder with `stet run demo/main.stet`.

## Measuring to a wanted error
This program is a whole experiment. It makes a small first round of runs, asks how many runs an error of 0.02 takes, and then pools a second round with the first.

It uses a *frugal* plan, which usually reaches a wanted error in fewer runs than the *ordinary* plan above. A frugal plan may regroup the terms to keep the largest ones together. It weighs each group by its *spread*, which is the square root of the sum of its terms' squared weights, leaving out the constant.

```stet
import lab/paulis { Labelled, Outcome, Term }
import random

// This stands in for your device. Its qubits are all 0, so Z gives 0, and X or Y tosses a coin.
fn measure(setting: Str, runs: Int, edit rng: random.Rng) -> List<Outcome> {
  var counts = Map<Text, Int>()
  for _ in 0..runs {
    bits = setting.bytes.map(basis => "01"[if basis is 'X' | 'Y' { rng.below(2) } else { 0 }])
    counts.increment(bits.utf8_lossy())
  }

  counts.map((bits, count) => Outcome { bits, count })
}

fn main() {
  terms = [
    Term { letters: "ZI", weight: 4.0 },
    Term { letters: "IZ", weight: -3.0 },
    Term { letters: "ZX", weight: 1.0 },
    Term { letters: "XZ", weight: 1.0 },
    Term { letters: "II", weight: 9.0 },
  ]
  var rng = random.new(1), lists = List<Labelled>()

  // A small first round shows how much each group varies.
  plan = paulis.frugal_plan(terms, 200)
  for index, group in plan.groups {
    outcomes = measure(group.setting, plan.runs[index], edit rng)
    lists.push(Labelled { setting: group.setting, outcomes })
  }

  first = paulis.estimate_labelled(plan, lists)
  Console.print("After {plan.runs} runs: {first.value.to_fixed(3)} ± {first.error.to_fixed(3)}")

  // The second has the same groups. Its budget is divided by the deviations that it came from.
  budget = paulis.budget_for_error(first.deviations, 0.02)
  runs = paulis.divide_runs(first.deviations, budget)
  for index, edit list in lists {
    list.outcomes += measure(list.setting, runs[index], edit rng)
  }

  pooled = paulis.estimate_labelled(plan, lists)
  Console.print("After {runs} more: {pooled.value.to_fixed(3)} ± {pooled.error.to_fixed(3)}")
}
```
```text
After [142, 29, 29] runs: 10.069 ± 0.269
After [2569, 6222, 6193] more: 10.005 ± 0.018
```

An `Outcome` has a 0 or 1 for every position, from the left, and a count of the runs that gave it. Give the estimate one list of outcomes for each group, labelled with its setting, in any order. It returns the sum's `value`, its `error`, and the `deviations`, which say how much each group varies from run to run.

The true sum here is 10. The error is one standard error, so the truth is further off than that about a third of the time. It covers only sampling noise, and not a device's own faults, such as drift or misread qubits. It's also an estimate itself: if the first round understates a deviation, the pooled error can be larger than you wanted.

## Running in batches
If your device runs a setting in batches of a fixed size, use the calls that end in `_in_batches`, and give the batch size last. Every group then gets a whole number of batches, and at least one. Budgets and answers are still counted in runs.

```stet
import lab/paulis { Term }

const batch_size = 100

fn main() {
  terms = [
    Term { letters: "ZI", weight: 1.5 },
    Term { letters: "XX", weight: -1.0 },
    Term { letters: "IZ", weight: 1.5 },
  ]

  plan = paulis.plan_in_batches(terms, 1000, batch_size)
  Console.print("The first round: {plan.runs}")

  deviations = [5.0, 2.0]  // These stand in for the deviations in that round's estimate.
  budget = paulis.budget_for_error_in_batches(deviations, 0.1, batch_size)
  runs = paulis.divide_runs_in_batches(deviations, budget, batch_size)
  Console.print("The second, of {budget} runs: {runs}")
}
```
```text
The first round: [700, 300]
The second, of 5000 runs: [3500, 1500]
```

## What to watch out for
**Lists with no labels can give a wrong answer with no warning.** `estimate` matches lists to groups by position, and new weights can reorder the groups. The plans for Z 2, X 1 and for Z 2, X 3 have the same settings in opposite orders, so giving the first plan's lists to the second can turn 2 into 3 ± 0.06. Use `estimate_labelled`, above all if you save or reuse lists.

**Terms that vary together need far more runs than their spread suggests,** because a spread assumes that they vary independently. Take a Z of weight 1 on each of 100 qubits, which are all 0 half the time and otherwise all 1. The spread is 10 but the true deviation is 100, so a budget from the spread gives ten times the wanted error.

**A rare outcome that no run saw is missing from both the estimate and its error.** If those qubits are all 1 in only 1% of runs, the true sum is 98. But 200 runs, and a second round for an error of 0.1, end with 100 ± 0.04 about 8% of the time.

There are two ways to guard against an error that's far too small:
- You can budget for the worst case. A group's true deviation is never more than its weight in an ordinary plan. Give those weights to `budget_for_error` and `divide_runs`, and rely on the error that you asked for, even if the estimate reports less. That can be costly: it takes about a million runs here.
- You can take a larger first round, and budget from its deviations. If an outcome comes up once in n runs, its group needs about 3n runs for a 95% chance of seeing it, and more to measure it. Missing it can move the estimate by twice that weight, divided by n.

The plans have two limits as well:
- A *mixed* sum, in which some term has two different letters from X, Y and Z, can get far more groups than it needs, and one stray mixed term can cost a lattice of XX, YY and ZZ couplings its three groups.
- Near its smallest budget, a frugal plan can give a larger error than the ordinary one, because each of its extra groups takes a run or a batch from the heavy ones.

## The calls
| Call | What it gives |
|-|-|
| `plan(terms, budget)`, `frugal_plan(terms, budget)` | The combined `terms`, their `groups`, and the `runs` for each group. |
| `estimate_labelled(plan, lists)` | The estimated `value`, its `error` and the groups' `deviations`. |
| `estimate(plan, outcomes)` | The same, from lists with no labels, in the order of the plan's groups. |
| `budget_for_error(deviations, error)` | The budget that a wanted error takes. Before any run, spreads can stand in for the deviations. |
| `divide_runs(weights, budget)` | The runs for each group, by weights of your own, such as deviations. |
| `plan_in_batches`, `frugal_plan_in_batches`, `budget_for_error_in_batches`, `divide_runs_in_batches` | Those calls' answers in whole batches. |
| `Observable(terms)` | The sum, with its combined `terms`. |
| `observable.groups()`, `observable.frugal_groups()` | A plan's groups, heaviest first. Each has a `setting`, `terms` and a `weight`. |
| `observable.conflicts()` | Which combined terms conflict, through `has(a, b)`, `neighbors(a)`, `counts()` and `size()`. |

[NOTES.md](NOTES.md) has the fine print, such as how groups are formed, how numbers are rounded and which refusal comes first.

## Speed
The package tests 512 pairs of terms at a time with SIMD. Its time grows with the square of the number of terms, but its memory doesn't. Planning more than a thousand or so terms uses all cores, unless you set `STET_CORES=1`, and gives the same answers on any number of them.

These are the times to plan each sum and count its conflicts, on a shared Xeon with AVX-512. They vary by a third from run to run.

| Sums | Distinct terms in each | Width | Four cores | One core |
|-|-:|-:|-:|-:|
| One large molecule | 120,000 | 40 | 0.12 s | 0.21 s |
| Fifty small molecules | 7,000 | 20 | 0.16 s | 0.21 s |
| Ten spin lattices | 5,952 | 1,024 | 0.05 s | 0.08 s |

To time those sums, run `stet build bench/workload.stet -o tmp/workload && tmp/workload 20`. To time random terms, run `stet build bench/main.stet -o tmp/bench && tmp/bench 10000 40 8`.

An estimate uses one core. Each distinct outcome takes about 100 ns, and a few more for each term in its group. Repeats cost little, so you can list each run by itself.

## What is proved
The proofs are of the code that runs, for every input. They assume that Stet's compiler and libraries are right, that a parallel loop gives a plain loop's result, and that memory doesn't run out. The claims are in paulis.stet, src/observable.stet and src/conflicts.stet. If your own proofs rely on them, your first release proves them again, which takes a minute or two.

These hold for every call that ends with an answer or a refusal:
- **Duplicates are combined.** Each of your terms appears once, in the order in which it first appeared, with the sum of the weights that you gave it. It's dropped just when that sum is zero.
- **Conflicts are right.** They are exactly those that a letter-by-letter check finds.
- **Each group can be measured in one run.** Every combined term is in exactly one group, and no group is empty. A group's terms don't conflict, and its setting has just the letters that they need. Its weight or spread comes from just those terms, apart from the constant.
- **A sum that isn't mixed gets few groups.** It gets at most one for each of X, Y and Z that it uses, or one if it's only a constant.
- **Weights don't regroup an ordinary plan.** The same combined terms, in the same order, get the same groups and settings whatever their weights are.
- **A frugal plan only regroups for a gain.** It has the ordinary groups, unless the sum is mixed and its own groups have a lower total spread.
- **The budget is spent exactly.** Each group gets at least one run, or a whole number of batches and at least one, and a heavier group never gets fewer. A budget is only refused if it can't be spent that way, or if a weight is negative or not finite.
- **Batches change only the runs.** A plan has the same terms and groups with any batch size, and a size of 1 changes no answer. `divide_runs_in_batches` divides batches just as `divide_runs` divides runs.
- **An estimate counts each term exactly once,** even if you edited the plan. A term counts as its weight times its mean sign in the runs of a group that measures it. Reordering outcomes, or splitting a count between repeats, changes no answer.
- **A labelled list only counts for a group with its setting.** The answers are those for the same lists with no labels, in the plan's order.
- **A budget for an error can be divided** by the same deviations, with the same batch size. In batches it's never under the usual budget, and is at most a batch for each group past the next whole batch.
- **Bad input is refused.** That covers terms, plans, lists of outcomes, batch sizes, wanted errors and deviations. The refusal names the first term, group or deviation at fault. Good terms can only be refused if a combined weight reaches 1e280 in size, and an estimate or a budget for an error can only refuse good input as too large.

It's also proved that `groups()`, `frugal_groups()` and `conflicts()` end without a panic, and that `has`, `neighbors` and `counts` do if they're given terms' indexes. The one exception is the size limit in src/limits.stet.

## What is only tested
- **The arithmetic with floats is only tested,** against exact versions. The proofs say which numbers go into a weight, a spread or an estimate, but not that it comes out accurate or finite. The same goes for deviations, errors and budgets, and for exactly what is refused as too heavy or too large.
- **It's only tested that a budget gives the error that you wanted,** up to 2^62 runs, and that it takes extra batches only when it must.
- Tests check that runs are in proportion to the weights, and that a plan divides batches as it divides runs.
- Tests check the order in which terms choose their groups, and exactly when a sum is grouped afresh or a frugal plan takes other groups. Nothing is proved about how few groups a mixed sum gets.
- Tests check that the heaviest group comes first, how ties are broken, and that the order of your terms changes only their indexes.
- Tests check the words of refusals, which group a `bad_weight` names, and the full order of refusals in batches. They also check that neither a batch size of 1 nor the outcomes' order changes a refusal.
- Tests check that repeated outcomes are found, so that they cost little.
- Tests check that the other calls, including `plan`, end without a panic, and that smaller sums never trip the size limit.
