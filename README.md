# paulis

A Stet package that plans the measurement of a weighted sum of terms, each a string of I, X, Y and Z. Two terms can share a run if, at every position, their letters agree or one is I. The package combines duplicates, tests every pair with SIMD, colors the conflict graph to form groups, and divides a budget of runs among them.

Add it to your project with `stet add DIR lab/paulis`, where DIR is this folder.

```stet
import lab/paulis { Term }

fn main() {
  terms = [
    Term { letters: "ZI", weight: 1.5 },
    Term { letters: "XX", weight: -1.0 },
    Term { letters: "IZ", weight: 1.5 },
  ]

  plan = paulis.plan(terms, 102)
  for index, group in plan.groups {
    Console.print("{group.setting}: {plan.runs[index]} runs, for terms {group.terms}")
  }
}
```
```text
ZZ: 76 runs, for terms [0, 2]
XX: 26 runs, for terms [1]
```

demo/main.stet does the same for a hydrogen molecule: `stet build demo/main.stet -o tmp/demo && tmp/demo`.

| Call | What it gives |
|-|-|
| `plan(terms, budget)` | The combined `terms`, their `groups`, and the `runs` for each group. |
| `Observable(terms)` | Its `terms` are yours in order, with duplicates added up and zeros dropped. **Every term index in an answer refers to this list.** |
| `observable.conflicts()` | The conflict graph, with `has(a, b)`, `neighbors(a)`, `counts()` and `size()`. |
| `observable.groups()` | The groups, heaviest first. Each has a `setting`, its `terms` and a `weight`. |
| `divide_runs(weights, budget)` | Run counts for the groups' weights, or for weights of your own. |

- A setting has the basis to measure at each position, or I where the group needs none.
- A group's weight is the sum of its terms' weights without their signs. The all-I term is a constant, so it adds nothing.
- Each group gets one run, and the rest are divided in proportion to weight, by largest remainder.
- Terms with the most conflicts are colored first. That's greedy, so fewer groups may be possible.
- A `TermError` refuses a letter other than I, X, Y or Z, terms of different widths, and weights that aren't finite or whose total overflows. A `BudgetError` refuses a budget that's smaller than the number of groups, and says how many runs are needed.

## Speed
Terms are cut into *spans*: stretches of letters with only Zs between their two ends. A molecule's terms have two each, and share them. A block of 512 terms has a mask for every span, so one AND tests 512 pairs. The graph's edges are never stored, so time grows with the square of the number of terms, but memory doesn't.

A call on more than a thousand or so terms uses all cores, and its answers are the same on any number. `STET_CORES=1` keeps a program to one.

These times are from a shared Xeon with four cores and AVX-512, and vary by a third from run to run. Each sum is planned from its raw terms, and then asked for its counts of conflicts. A molecule's terms are each given about four times.

| Sums | Distinct terms in each | Width | Four cores | One core |
|-|-:|-:|-:|-:|
| One large molecule | 120,000 | 40 | 0.12 s | 0.21 s |
| Fifty small molecules | 7,000 | 20 | 0.16 s | 0.21 s |
| Ten spin lattices | 5,952 | 1,024 | 0.05 s | 0.08 s |

To time that batch, run `stet build bench/batch.stet -o tmp/batch && tmp/batch 20`. With only AVX2 it takes about a fifth longer. Random terms share less, and take these times on four cores:

| Terms | Width | Letters that aren't I | Testing all pairs | The whole plan |
|-:|-:|-:|-:|-:|
| 10,000 | 40 | about 7 | 1.3 ms | 6 ms |
| 10,000 | 100 | about 63 | 4 ms | 18 ms |
| 100,000 | 40 | about 7 | 0.05 s | 0.13 s |
| 100,000 | 100 | about 63 | 0.13 s | 0.4 s |

For the first row, run `stet build bench/main.stet -o tmp/bench && tmp/bench 10000 40 8`.

## How sure it is
**Proved,** for calls that return:
- Run counts add up to the budget exactly, with at least one for each group. `divide_runs` refuses only a budget for which that's impossible, or a weight that's negative or not finite.
- The step that divides runs by whole-number shares gives each group its quota to within one run, and never gives a heavier group fewer, provided that the shares are in the weights' order. Turning float weights into those shares is only tested, and so is the rule that a finished plan favors heavier groups.

**Checked on every call,** letter by letter: each combined term is in exactly one group, a group's terms are all compatible, and its setting measures them all. It's proved that no groups are returned unless that holds. If it didn't, the call would panic.

**Only tested:** that the conflicts match a letter-by-letter check, that the coloring ends and matches a plain greedy one, that combining keeps every nonzero term with the right total, that no two combined terms have the same letters and none has a weight of zero, the groups' weights, and which terms are refused.
