# paulis

A Stet package that plans the measurement of a weighted sum of terms, each a string of I, X, Y and Z. Two terms can share a run if, at every position, their letters agree or one is I. The package combines duplicates, tests every pair with SIMD, colors the conflict graph to form groups, and divides a budget of runs among them. From the runs' outcomes it estimates the sum, and says how many runs a wanted error takes.

Add it to your project with `stet add DIR lab/paulis`, where DIR is this folder.

```stet
import lab/paulis { Term }

fn main() {
  terms = [
    Term { letters: "ZI", weight: 1.5 },
    Term { letters: "XX", weight: -1.0 },
    Term { letters: "IZ", weight: 1.5 },
  ]

  plan = paulis.plan(terms, 102)
  for index, group in plan.groups {
    Console.print("{group.setting}: {plan.runs[index]} runs, for terms {group.terms}")
  }
}
```
```text
ZZ: 76 runs, for terms [0, 2]
XX: 26 runs, for terms [1]
```

demo/main.stet does the same for a hydrogen molecule: `stet build demo/main.stet -o tmp/demo && tmp/demo`.

| Call | What it gives |
|-|-|
| `plan(terms, budget)` | The combined `terms`, their `groups`, and the `runs` for each group. |
| `Observable(terms)` | Its `terms` are yours in order, with duplicates added up and zeros dropped. **Every term index in an answer refers to this list.** |
| `observable.conflicts()` | The conflict graph, with `has(a, b)`, `neighbors(a)`, `counts()` and `size()`. |
| `observable.groups()` | The groups, heaviest first. Each has a `setting`, its `terms` and a `weight`. |
| `divide_runs(weights, budget)` | Run counts for the groups' weights, or for weights of your own. |
| `frugal_plan(terms, budget)` | A plan that usually reaches a wanted error in fewer runs. |
| `observable.frugal_groups()` | That plan's groups, with no budget. |
| `estimate_labelled(plan, lists)` | The sum's estimated `value`, the groups' `deviations` and the `error`, for either kind of plan. Each list of outcomes is labelled with its setting. |
| `estimate(plan, outcomes)` | The same from lists with no labels, which **have to be in the order of this plan's groups.** |
| `budget_for_error(deviations, error)` | The budget that a wanted error takes, if those deviations are right. [Spreads and errors can be far too small.](#measuring-to-a-wanted-error) |
| `plan_in_batches`, `frugal_plan_in_batches`, `divide_runs_in_batches`, `budget_for_error_in_batches` | The same in whole batches. Each takes a batch size as its last argument. |

- A setting has the basis to measure at each position, or I where the group needs none.
- In an ordinary plan, a group's weight is the sum of its terms' weights without their signs. The all-I term is a constant, so it adds nothing.
- Each group gets one run, and the rest are divided in proportion to weight, by largest remainder.
- Terms with the most conflicts are colored first, and those with equally many in alphabetical order. So in an ordinary plan, the weights never decide which terms share a group. The coloring is greedy, and fewer groups may be possible.
- A sum is *unmixed* if none of its combined terms has two different letters from X, Y and Z, as with XX, YY and ZZ couplings. It never gets more groups than the number of those letters that it uses, though a constant alone still gets one. If the order above would give more, the terms with X are colored first, then those with Y, and then those with Z.
- A `TermError` refuses a letter other than I, X, Y or Z, terms of different widths, and weights that aren't finite or whose total overflows. A `BudgetError` refuses a budget that's smaller than the number of groups, and says how many runs are needed.
- The terms are trusted. Duplicates are found by a fixed hash, so a list that was made to collide can take far longer to combine: 40 s for 200,000 terms, where others take 0.02 s.

If your own proofs rely on the package's claims, your first release proves those again, which takes a minute or two. Otherwise it proves none of them.

## Measuring to a wanted error
This is a whole experiment: a small first round, a budget from its deviations, a second round and the pooled estimate.

```stet
import lab/paulis { Labelled, Outcome, Term }
import random

// This stands in for your device. Its qubits are all 0, so Z gives 0, and X or Y tosses a coin.
fn measure(setting: Str, runs: Int, edit rng: random.Rng) -> List<Outcome> {
  var counts = Map<Text, Int>()
  for _ in 0..runs {
    bits = setting.bytes.map(basis => "01"[if basis is 'X' | 'Y' { rng.below(2) } else { 0 }])
    counts.increment(bits.utf8_lossy())
  }

  counts.map((bits, count) => Outcome { bits, count })
}

fn main() {
  terms = [
    Term { letters: "ZI", weight: 4.0 },
    Term { letters: "IZ", weight: -3.0 },
    Term { letters: "ZX", weight: 1.0 },
    Term { letters: "XZ", weight: 1.0 },
    Term { letters: "II", weight: 9.0 },
  ]
  var rng = random.new(1), lists = List<Labelled>()

  // A small first round shows how much each group varies.
  plan = paulis.frugal_plan(terms, 200)
  for index, group in plan.groups {
    outcomes = measure(group.setting, plan.runs[index], edit rng)
    lists.push(Labelled { setting: group.setting, outcomes })
  }

  first = paulis.estimate_labelled(plan, lists)
  Console.print("After {plan.runs} runs: {first.value.to_fixed(3)} ± {first.error.to_fixed(3)}")

  // The second has the same groups. Its budget is divided by the deviations that it came from.
  budget = paulis.budget_for_error(first.deviations, 0.02)
  runs = paulis.divide_runs(first.deviations, budget)
  for index, edit list in lists {
    list.outcomes += measure(list.setting, runs[index], edit rng)
  }

  pooled = paulis.estimate_labelled(plan, lists)
  Console.print("After {runs} more: {pooled.value.to_fixed(3)} ± {pooled.error.to_fixed(3)}")
}
```
```text
After [142, 29, 29] runs: 10.069 ± 0.269
After [2569, 6222, 6193] more: 10.005 ± 0.018
```

The true sum here is 10. **The error is itself estimated, and covers only sampling noise.** It's one standard error, so the truth is further off than that about a third of the time. It says nothing about a device's own faults, such as drift or misread qubits. If the first round understates a deviation, the pooled error can come out above the one that you wanted.

**The error can also be far too small,** since the package can't know what no run has shown. Take a Z of weight 1 on each of 100 qubits, which are either all 0 or all 1.
- **A spread assumes that terms vary independently.** If the qubits are all 1 half the time, the spread is 10 but the true deviation is 100. So a budget from the spread gives ten times the wanted error.
- **A rare outcome that no run saw is missing from both the estimate and its error.** If they're all 1 in 1% of runs, the true sum is 98. But 200 runs, and a second round for an error of 0.1, end with 100 ± 0.04 about 8% of the time.

If your terms may vary together, you can:
- **Budget for the worst case.** Whatever the state, a group's true deviation is at most the sum of its terms' weights without signs, which is an *ordinary* group's `weight`. Give those weights to `budget_for_error` and `divide_runs`, and rely on the error that you asked for, even if the estimate reports less. That can be costly: about a million runs here, for 0.1.
- **Take a larger first round,** and budget from its deviations, not from spreads. If an outcome comes up once in n runs, its group needs about 3n runs for a 95% chance of seeing it at all, and more to measure it. Missing it can move the estimate by twice that sum of weights, divided by n. Here 2,000 runs would see it about 20 times.

### The rules in full
- A group's *spread* is the square root of the sum of its terms' squared weights, leaving out the all-I term. That's a frugal group's `weight`, so before any run you can give those weights to `budget_for_error`. That assumes that the terms vary independently, and asks for far too few runs if they vary together, as above.
- A frugal plan of an unmixed sum has the ordinary groups. For a mixed sum it also tries letting the largest terms choose first, and uses those groups if their total spread is lower by over a part in a billion. So its groups depend on the weights, and there may be more of them, each of which needs a run.
- A `Labelled` list has a `setting` and its `outcomes`. Give one for each group, in any order. Each goes to the group with exactly that setting, and if a hand-made plan repeats a setting, those groups take its lists in order. Deviations and refusals follow the plan's order of groups.
- **Lists with no labels go by position, and the wrong order gives a wrong answer with no warning.** New weights can reorder the groups. The plans for Z 2, X 1 and for Z 2, X 3 have the same settings in opposite orders, so giving the first's lists to the second can turn 2 into 3 ± 0.06. Use labels, above all if you save or reuse lists.
- An `Outcome` has `bits`, a 0 or 1 for every position from the left, and a `count`. Counts needn't match the plan's runs, and repeats add up. Neither the outcomes' order nor how a count is split changes any answer.
- A run's value is the sum of its group's terms' weights, each negated if the outcome has an odd number of 1s where that term isn't I. The estimate is the sum of the groups' mean values.
- A group's *deviation* is √((the sum of its runs' squared differences from its mean + spread²) / runs). The spread keeps a few runs that happen to agree from looking certain, but doesn't make up for a rare outcome that none of them saw. The *error* is the square root of the sum of each group's deviation² / runs.
- A budget is (the deviations' total / error)², rounded up, plus the number of groups. Rounding may move it by one run or a part in a billion.
- Spreads, deviations and errors are right to nine digits, and the estimate to a trillionth of the weights' total without signs, unless they're so small (under about 1e-308) that a float has too few digits. Weights near 1e200 or 1e-200 work, and a huge constant doesn't blur a deviation.
- You can edit a plan, or make your own. An estimate refuses it as `bad_group` for the first group that lists a term which doesn't exist, or which its setting can't measure, by width or by letter. Otherwise `not_listed_once` names the first term that isn't listed exactly once. To leave terms out, plan again without them.
- An `EstimateError` refuses a faulty plan, then the wrong number of lists, then the first group that's left with no labelled list (`no_list`), and then the first group with a malformed outcome, a negative count, no runs or over 2^63 - 1 of them. A `TargetError` refuses a wanted error that isn't positive and finite, and then the first deviation that's negative or not finite. Both refuse an answer that's `too_large` to hold.

## Running in batches
If your device runs a setting in batches of a fixed size, add `_in_batches` to a call's name, and give the batch size last. The budget and the answers are still counted in runs.

```stet
import lab/paulis { Term }

const batch_size = 100

fn main() {
  terms = [
    Term { letters: "ZI", weight: 1.5 },
    Term { letters: "XX", weight: -1.0 },
    Term { letters: "IZ", weight: 1.5 },
  ]

  plan = paulis.plan_in_batches(terms, 1000, batch_size)
  Console.print("The first round: {plan.runs}")

  deviations = [5.0, 2.0]  // These stand in for the deviations in that round's estimate.
  budget = paulis.budget_for_error_in_batches(deviations, 0.1, batch_size)
  runs = paulis.divide_runs_in_batches(deviations, budget, batch_size)
  Console.print("The second, of {budget} runs: {runs}")
}
```
```text
The first round: [700, 300]
The second, of 5000 runs: [3500, 1500]
```

- Each group gets one batch, and the other batches are divided just as runs are. The terms and the groups don't depend on the batch size, and a size of 1 changes no answer or refusal. An estimate's counts needn't be whole batches.
- A budget for an error is the usual one, raised to a whole number of batches. **It's raised further if that would leave a group with no batch, or miss the error,** by at most a batch for each group. Deviations of 5, 1 and 1 need 787 runs for an error of 0.25, but 900 in batches of 100, since 800 would give 0.269.
- These calls keep the usual refusals, and can also fail with a `BatchError`:
  - `bad_size` refuses a batch size under 1. Only bad terms come before it.
  - `needs_larger_budget(needed)` takes the place of `too_few_runs` if the batch size is above 1, and gives the runs that a batch for each group takes.
  - `needs_huge_budget(needed)` takes its place in turn past 2^56 runs, which is the most that its `Size` holds, and `too_large` does past 2^63 - 1.
  - `not_whole` refuses a budget that isn't a whole number of batches, and comes last.

## Speed
Terms are cut into *spans*: stretches of letters with only Zs between their two ends. A molecule's terms have two each, and share them. A block of 512 terms has a mask for every span, so one AND tests 512 pairs. The graph's edges are never stored, so time grows with the square of the number of terms, but memory doesn't.

Planning more than a thousand or so terms uses all cores, and its answers are the same on any number. `STET_CORES=1` keeps a program to one.

These times are from a shared Xeon with four cores and AVX-512, and vary by a third from run to run. Each sum is planned from its raw terms, and then asked for its counts of conflicts. A molecule's terms are each given about four times.

| Sums | Distinct terms in each | Width | Four cores | One core |
|-|-:|-:|-:|-:|
| One large molecule | 120,000 | 40 | 0.12 s | 0.21 s |
| Fifty small molecules | 7,000 | 20 | 0.16 s | 0.21 s |
| Ten spin lattices | 5,952 | 1,024 | 0.05 s | 0.08 s |

To time those sums, run `stet build bench/workload.stet -o tmp/workload && tmp/workload 20`. With only AVX2 it takes about a fifth longer. Random terms share less, and take these times on four cores:

| Terms | Width | Letters that aren't I | Testing all pairs | The whole plan |
|-:|-:|-:|-:|-:|
| 10,000 | 40 | about 7 | 1.3 ms | 6 ms |
| 10,000 | 100 | about 63 | 4 ms | 18 ms |
| 100,000 | 40 | about 7 | 0.05 s | 0.13 s |
| 100,000 | 100 | about 63 | 0.13 s | 0.4 s |

For the first row, run `stet build bench/main.stet -o tmp/bench && tmp/bench 10000 40 8`.

A frugal plan of a mixed sum colors it twice, and takes about half as long again for those sums. An estimate uses one core. Each distinct outcome takes about 100 ns, and a few more for each term in its group, whatever its count is. A repeat is only read, wherever it is in its list, so you can list each run by itself: a million runs of two outcomes, for a group of 4,950 terms of width 100, take 0.03 s.

A budget for an error in batches may try dividing several budgets. That takes about 0.2 ms for 300 groups, and 0.1 s for 100,000.

## How sure it is
The proofs are of the tuned code itself, for every input, and no answer is checked at run time. The claims are in paulis.stet, src/observable.stet and src/conflicts.stet, and the lemmas are in src/proofs/. The proofs assume that Stet's compiler and libraries are right, that a parallel loop gives a plain loop's result, and that memory doesn't run out.

**Proved,** for every call that ends with an answer or a refusal:
- **Combining.** No two combined terms have the same letters, none has a weight of zero, and they're in the order in which they first appeared. Each is one of your terms, with the sum of the weights that you gave it. A term is only dropped if that sum is zero.
- **Refused terms.** A list with a bad term is always refused, and the error names the first one and a fault that it has. A list of good terms can only be refused as `too_heavy`, and only if some term's total reaches 1e280 in size.
- **Conflicts.** `has`, `neighbors` and `counts` each give exactly what a letter-by-letter check of the combined terms does.
- **Groups.** In either kind of plan, each combined term is in exactly one group, and no group is empty. A group's terms are all compatible, and its setting has every letter that they need and no other.
- **Groups' weights.** An ordinary group's weight is the sum of its terms' weights without signs, and a frugal group's is their spread. Both leave out the all-I term.
- **Few groups.** In either kind of plan, an unmixed sum gets no more groups than the number of letters from X, Y and Z that it uses, or one if it's a constant alone. Nothing is proved about how few a mixed sum gets.
- **Changing the weights.** If two sums have the same combined terms in the same order, whatever their weights, then the same terms share an ordinary group, with the same setting.
- **Frugal plans.** A frugal plan has the ordinary groups, unless the sum is mixed and the groups that it has instead have a lower total spread.
- **Runs.** They add up to the budget exactly, with at least one for each group, and a heavier group never gets fewer. A budget is only refused if it can't be spent that way, or if a weight is negative or not finite.
- **Batches.** The same holds in batches, and every group's runs are a whole number of them, and at least one. A batch size under 1 is refused. A plan has the same terms and groups whatever the size, and a size of 1 changes no answer. `divide_runs_in_batches` divides batches just as `divide_runs` divides runs. That plans do so too is only tested.
- **Estimates.** Whatever plan you give, an estimate counts each of its terms exactly once, as its weight times its mean sign in the runs of a group whose setting measures it. Those signs are what a letter-by-letter count gives.
- **Labels.** A labelled list only ever counts for a group with that setting, and groups that share one take its lists in order. The answers are those for the same lists with no labels, in the plan's order. Without labels, nothing checks that you gave each group its own outcomes.
- **Pooling.** Reordering a group's outcomes, or splitting a count between repeats, changes no estimate, deviation or error.
- **Refused plans and outcomes.** A faulty plan is always refused, and the error names the first group at fault, or else the first term. Then the wrong number of lists is, and then the first group that's left with no labelled list. Otherwise a list with a fault always is, and the error names the first such group and its fault.
- **Budgets for an error.** You can always divide one by the same deviations, with the same batch size if it has one. **That it then gives your error is only tested,** up to 2^62 runs. In batches it's never under the usual budget, and is at most a batch for each group past the next whole number of batches. A bad wanted error is always refused, and then the first bad deviation.

**Proved to end, and not to panic:** `groups()`, `frugal_groups()` and `conflicts()`, and the graph's `has`, `neighbors` and `counts` if they're given terms' indexes. The one panic that's allowed is the size limit in src/limits.stet, and it's only tested that smaller sums never trip it. For every other call, `plan` included, ending without a panic is only tested.

**Only tested:**
- **Arithmetic with floats.** It's proved which weights go into each sum or spread above, but not that the number comes out right. That goes for deviations, errors and budgets too, and for how far rounding moves them or the estimate. Tests compare them all with exact versions. They also check that a sum is rounded only once, and that combined weights and groups' weights are finite.
- **Proportion.** That the runs are in proportion to the weights. One step is proved: once the weights are cut to whole numbers of up to 62 bits, each group gets its share of the spare runs to within one.
- **What's too large.** It's proved that an estimate or a budget for an error can only refuse good input as `too_large`. That it does so only when the answer won't fit is tested, and so is exactly which sums are `too_heavy`.
- **Which groups are formed.** It's proved that each term joins the earliest group that it fits. The order in which terms choose is only tested, as is exactly when a sum is grouped afresh, and that a frugal plan takes other groups just when they save over a part in a billion.
- **Order.** That the heaviest group comes first, how ties are broken, and that the order of your terms changes only their indexes.
- **Which refusal you get.** Which group a `bad_weight` names, the full order of refusals in batches, and that neither a batch size of 1 nor the outcomes' order changes a refusal.
- **Repeats.** That repeated outcomes are found, so that they cost little. It's proved that merging them changes no answer.
- **Extra batches.** That a budget for an error only goes past the next whole number of batches when that wouldn't do.
