# Notes

## Open questions about the spec
None.

## Rules that must always hold
1. No term is lost or counted twice. After duplicates are combined, every nonzero term is in exactly one group. Whatever plan I give an estimate, it counts each term exactly once, in a setting that measures it, or refuses.
2. I can measure a whole group in one run: its terms are all compatible, and its setting has every letter that they need.
3. Two terms are reported to conflict exactly when a letter-by-letter check says so.
4. My budget is spent exactly, and every group gets a whole number of batches, and at least one. If that can't be done, I'm told. Giving no batch size is the same as giving 1, in every answer and refusal.
5. A heavier group never gets fewer runs than a lighter one.
6. Combining duplicates doesn't change my sum, beyond one rounding of each term's weight. They're added exactly, so their order makes no difference.
7. I can release a program that imports the package. I only wait for its proofs if I rely on its claims.
8. An *unmixed* sum, in which no combined term has two different letters from X, Y and Z, never gets more groups than the number of those letters that it uses. A constant alone still gets its one group.
9. In an ordinary plan, if I change my weights and the same combined terms remain, the same terms share a group, with the same setting. Only the groups' order, weights and runs can change.
10. A frugal plan's total spread is never above that of the ordinary plan's groups.
11. A budget for an error, divided by the same deviations and with the same batch size if it has one, gives at most that error, apart from rounding.
12. Reordering a group's outcomes, or splitting a count between repeats, changes no answer or refusal.
13. A labelled list only ever counts for a group with that setting.

## Other rules that a user would notice

### Terms
- A `TermError` refuses a letter other than I, X, Y or Z, terms of different widths, and weights that aren't finite or whose total without signs overflows. A bad term is refused even if its weight is zero, and the error gives its index in the caller's own list. Lower-case letters are refused.
- Only an exact zero is dropped. 0.1, 0.2 and -0.3 leave about 3e-17 as floats, so that term is kept, and may take a group and a run of its own. A caller who wants a cutoff applies it first.
- The order of the terms changes their indexes, but not the settings, weights or run counts.
- Terms of width zero are allowed, and count as the all-I term.

### Groups
- Terms with the most conflicts choose first, and each joins the earliest group that it fits. Those with equally many go in alphabetical order (I, X, Y, Z, from the left), whatever their weights.
- If that gives an unmixed sum more groups than the letters that it uses, its groups are formed afresh. The terms with X choose first, then those with Y, then those with Z, and each joins the earliest group that it fits. The all-I term joins the group that's formed first.
- For a frugal plan of a mixed sum, the terms also choose by weight without sign, largest first, with ties in alphabetical order. The all-I term takes its turn too. Those groups are used only if their total spread is below the ordinary groups' by over a billionth of the latter.
- Groups of equal weight are listed in the order in which they were formed.

### Runs and batches
- The runs or batches beyond each group's first are divided by largest remainder. When remainders tie, the extra run goes to the heavier group, and then to the earlier one.
- If every group weighs nothing, as when the all-I term is the only one, they share the budget equally.
- When runs are divided, weights are cut to 62 bits, counted from the top of the heaviest. That can decide a near tie for one run, as when weights of 3, 1 and 1e-30 divide 5 runs as 3, 1, 1 and not 2, 2, 1. It can move more only with an enormous budget: 923 runs out of 2^63, in one trial.
- If no nonzero term is left, a budget of 0 gives an empty plan, and a larger one fails with `nothing_to_measure`.
- A budget that's too small is told the runs that it needs. The refusal is `BudgetError.too_few_runs`, or `BatchError.needs_larger_budget` if the batch size is above 1. Past 2^56 runs that becomes `needs_huge_budget`, and past 2^63 - 1 it's `too_large`, with no number.
- With a batch size, the refusal that's named is the first of: a bad term, a batch size under 1 (`bad_size`), a bad weight, a budget with less than a batch for each group, nothing to measure, a budget that isn't whole batches (`not_whole`).

### Budgets for an error
- A budget is (the deviations' total / error)², rounded up, plus the number of groups. Rounding may move it by one run or a part in a billion.
- In batches, it's raised to the next whole number of them, and further only if that would leave a group with no batch or miss the error. So deviations of 5, 1 and 1 need 787 runs for an error of 0.25, but 900 in batches of 100. A budget that's raised further gives the error where one batch fewer doesn't. A still smaller one may do too, since adding a batch to a budget can take one from a group.
- A `TargetError` refuses a wanted error that isn't positive and finite, then the first deviation that's negative or not finite, and then a budget that's too large to hold. A batch size under 1 comes before all of those.

### Estimates
- A run's value is the sum of its group's terms' weights, each negated if the outcome has an odd number of 1s where that term isn't I. The estimate is the sum of the groups' mean values.
- A group's deviation is √((the sum of its runs' squared differences from its mean + spread²) / runs). The spread keeps a few runs that happen to agree from looking certain. The error is the square root of the sum of each group's deviation² / runs.
- Counts needn't match the plan's runs or be whole batches, and repeats add up. Each group may have up to 2^63 - 1 runs, whatever the others have.
- An outcome needs a 0 or 1 even where the setting is I, though it makes no difference there.
- A caller can edit a plan, or make one by hand. An estimate doesn't read its plan's runs or its groups' weights. It trusts the terms' weights, and one that isn't finite may panic. A hand-made group may have no terms, and still needs its list of outcomes.
- A label has to be exactly a group's setting. Groups that share a setting take its lists in order. Deviations and refusals follow the plan's order of groups.
- An `EstimateError` names the first of these:
  1. The first group that lists a term which doesn't exist, or which its setting can't measure, by width or by letter.
  2. The first term that isn't listed exactly once. To leave terms out, plan again without them.
  3. The wrong number of lists.
  4. The first group that's left with no labelled list.
  5. The first group whose outcomes have a fault, and the first that it has of: a malformed outcome, a negative count, no runs, too many runs. The outcome isn't named.
  6. An answer that's too large for a float.

### Limits
- Spreads, deviations and errors are right to nine digits, and the estimate to a trillionth of the weights' total without signs. Weights near 1e200 or 1e-200 work, and a huge constant doesn't blur a deviation. But floats under about 1e-308 have fewer digits, so spreads and other answers that small do too. A frugal plan compares the spreads as they're rounded.
- The terms are trusted. Duplicates are found by a fixed hash, so a list that was made to collide can take far longer to combine: 40 s for 200,000 terms, where others take 0.02 s.
- Asking the conflict graph about an index that isn't a term's is the caller's bug, and panics.
- Grouping, or asking for the conflict graph, panics past about 4 billion combined terms or spans, or a width of about 1.4 billion, since it numbers things in 32 bits. Memory is likely to run out first: even two terms take about 300 MB at a width of a million.
