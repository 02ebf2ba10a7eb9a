# paulis

A Stet package that plans the measurement of a weighted sum of terms, each a string of I, X, Y and Z. Two terms can share a run if, at every position, their letters agree or one is I. The package combines duplicates, tests every pair with SIMD, colors the conflict graph to form groups, and divides a budget of runs among them.

Add it to your project with `stet add DIR lab/paulis`, where DIR is this folder.

```stet
import lab/paulis { Term }

fn main() {
  terms = [
    Term { letters: "ZI", weight: 1.5 },
    Term { letters: "XX", weight: -1.0 },
    Term { letters: "IZ", weight: 1.5 },
  ]

  plan = paulis.plan(terms, 102)
  for index, group in plan.groups {
    Console.print("{group.setting}: {plan.runs[index]} runs, for terms {group.terms}")
  }
}
```
```text
ZZ: 76 runs, for terms [0, 2]
XX: 26 runs, for terms [1]
```

demo/main.stet does the same for a hydrogen molecule: `stet build demo/main.stet -o tmp/demo && tmp/demo`.

| Call | What it gives |
|-|-|
| `plan(terms, budget)` | The combined `terms`, their `groups`, and the `runs` for each group. |
| `Observable(terms)` | Its `terms` are yours in order, with duplicates added up and zeros dropped. **Every term index in an answer refers to this list.** |
| `observable.conflicts()` | The conflict graph, with `has(a, b)`, `neighbors(a)`, `counts()` and `size()`. |
| `observable.groups()` | The groups, heaviest first. Each has a `setting`, its `terms` and a `weight`. |
| `divide_runs(weights, budget)` | Run counts for the groups' weights, or for weights of your own. |

- A setting has the basis to measure at each position, or I where the group needs none.
- A group's weight is the sum of its terms' weights without their signs. The all-I term is a constant, so it adds nothing.
- Each group gets one run, and the rest are divided in proportion to weight, by largest remainder.
- Terms with the most conflicts are colored first, and those with equally many in alphabetical order. So the weights never decide which terms share a group. The coloring is greedy, and fewer groups may be possible.
- A sum is *unmixed* if none of its combined terms has two different letters from X, Y and Z, as with XX, YY and ZZ couplings. It never gets more groups than the number of those letters that it uses, though a constant alone still gets one. If the order above would give more, the terms with X are colored first, then those with Y, and then those with Z.
- A `TermError` refuses a letter other than I, X, Y or Z, terms of different widths, and weights that aren't finite or whose total overflows. A `BudgetError` refuses a budget that's smaller than the number of groups, and says how many runs are needed.
- The terms are trusted. Duplicates are found by a fixed hash, so a list that was made to collide can take far longer to combine: 40 s for 200,000 terms, where others take 0.02 s.

If your own proofs rely on the package's claims, your first release proves those again, which takes a minute or two. Otherwise it proves none of them.

## Speed
Terms are cut into *spans*: stretches of letters with only Zs between their two ends. A molecule's terms have two each, and share them. A block of 512 terms has a mask for every span, so one AND tests 512 pairs. The graph's edges are never stored, so time grows with the square of the number of terms, but memory doesn't.

A call on more than a thousand or so terms uses all cores, and its answers are the same on any number. `STET_CORES=1` keeps a program to one.

These times are from a shared Xeon with four cores and AVX-512, and vary by a third from run to run. Each sum is planned from its raw terms, and then asked for its counts of conflicts. A molecule's terms are each given about four times.

| Sums | Distinct terms in each | Width | Four cores | One core |
|-|-:|-:|-:|-:|
| One large molecule | 120,000 | 40 | 0.12 s | 0.21 s |
| Fifty small molecules | 7,000 | 20 | 0.16 s | 0.21 s |
| Ten spin lattices | 5,952 | 1,024 | 0.05 s | 0.08 s |

To time that batch, run `stet build bench/batch.stet -o tmp/batch && tmp/batch 20`. With only AVX2 it takes about a fifth longer. Random terms share less, and take these times on four cores:

| Terms | Width | Letters that aren't I | Testing all pairs | The whole plan |
|-:|-:|-:|-:|-:|
| 10,000 | 40 | about 7 | 1.3 ms | 6 ms |
| 10,000 | 100 | about 63 | 4 ms | 18 ms |
| 100,000 | 40 | about 7 | 0.05 s | 0.13 s |
| 100,000 | 100 | about 63 | 0.13 s | 0.4 s |

For the first row, run `stet build bench/main.stet -o tmp/bench && tmp/bench 10000 40 8`.

## How sure it is
The proofs are of the tuned code itself, for every input, and no answer is checked at run time. The claims are in paulis.stet, src/observable.stet and src/conflicts.stet, in the words of src/terms.stet, src/rules.stet and src/runs.stet. The lemmas are in src/proofs/.

**Proved,** for calls that return:
- **Combining.** No two combined terms have the same letters, none has a weight of zero, and they're in the order in which they first appeared. Each was given, and its weight is the sum of just the weights that it was given with. A term is only dropped if that sum is zero.
- **Refused terms.** A list with a bad term is always refused, and the error names the first one and a fault that it has. A list with none is only refused as `too_heavy`, and then only if some term's total isn't under 1e280 in size.
- **Conflicts.** `has`, `neighbors` and `counts` each give exactly what a letter-by-letter check of the combined terms does.
- **Groups.** Each combined term is in exactly one group, and no group is empty. A group's terms are all compatible, and its setting has every letter that they need and no other. Its weight is the sum of their weights without signs, leaving out the all-I term.
- **Few groups.** An unmixed sum gets no more groups than the number of letters from X, Y and Z that it uses, or one if it's a constant alone.
- **Changing the weights.** If two sums have the same combined terms in the same order, whatever their weights, then the same terms share a group, with the same setting.
- **Runs.** They add up to the budget exactly, with at least one for each group, and a heavier group never gets fewer. A budget is only refused if it can't be spent that way, or if a weight is negative or not finite.

**Proved to end, and not to panic:** `groups()`, `conflicts()`, and the graph's `has`, `neighbors` and `counts`, if they're given terms' indexes. The one panic that's allowed is the size limit in src/limits.stet. That smaller sums never trip it is only tested.

**Where the proofs stop:**
- **Adding floats.** In the claims, a "sum" is what the method in src/totals.stet gives for a list of numbers. So it's proved which weights go into each sum, and that a weight which is given once isn't changed. That the method gives the exact sum, rounded once, is only tested, against `math.exact_sum`.
- **Proportion.** That the runs are in proportion to the weights is only tested. One step is proved: given whole-number shares, each group gets its quota to within one run. The shares keep 62 bits of the heaviest weight, and drop anything smaller.
- They assume that Stet's compiler and libraries are right, that a parallel loop gives a plain loop's result, and that memory doesn't run out.

**Only tested:** that combining and dividing runs end without a panic, exactly which sums are `too_heavy`, that combined weights and groups' weights are always finite, which group a `bad_weight` names, that the heaviest group comes first, how ties are broken, and that the order of the terms makes no difference. It's proved that the coloring gives each term the earliest group that it fits. But that the terms with the most conflicts choose first, and exactly when a sum is grouped afresh, are only tested. Nothing is proved about how few groups a mixed sum gets.
