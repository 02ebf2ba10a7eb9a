# Notes

## Open questions about the spec
- **How much does the number of groups matter?** SPEC.md doesn't ask for few. Here terms with equally many conflicts are colored heaviest first, which suits spin models badly if their couplings differ. XX, YY and ZZ couplings always fit in 3 groups, but with random weights a chain of 50 got 6, a 32 by 32 lattice 10, and all pairs of 100 sites 25. Breaking those ties by letters alone gives 3 for each, and moves the benchmark molecules' counts by under 0.1%. But it changes most plans, and the answers pinned in test/batch.expected.
- **What makes a group heavier?** SPEC.md doesn't say. Here a group's weight is the sum of its terms' weights without their signs, which bounds how far one run's answer can swing.
- **Does the all-I term count toward that weight?** Here it doesn't. It's a constant, often the largest in the sum, and runs spent on it would buy nothing. It still belongs to exactly one group.
- **Is a tiny weight zero?** Here only an exact zero is. 0.1, 0.2 and -0.3 leave about 3e-17 as floats, so that term is kept, and may take a group and a run of its own. A caller who wants a cutoff applies it first.
- **Can the terms come from someone hostile?** Here they're trusted. Duplicates are found by a fixed hash, and 200,000 terms that were made to collide took 40 s to combine, where others take 0.02 s. Ruling that out would take a secret seed from the caller, or a fallback to sorting.
- **Must the proportions be exact for any budget?** Here weights are cut to 62 bits, counted from the top of the heaviest. Exact fractions would be slower. The cut can decide a near tie for one run, as when weights of 3, 1 and 1e-30 divide 5 runs as 3, 1, 1 and not 2, 2, 1. It can move more only with an enormous budget: 923 runs out of 2^63, in one trial.

## Rules that must always hold
1. No term is lost or counted twice: after duplicates are combined, every nonzero term is in exactly one group.
2. I can measure a whole group in one run: its terms are all compatible, and its setting has every letter that they need.
3. Two terms are reported to conflict exactly when a letter-by-letter check says so.
4. My budget is spent exactly, and every group gets at least one run. If that can't be done, I'm told.
5. A heavier group never gets fewer runs than a lighter one.
6. Combining duplicates doesn't change my sum, beyond one rounding of each term's weight.
7. I can release a program that imports the package. I only wait for its proofs if I rely on its claims.

## Other rules that a user would notice
- Duplicates are added exactly and rounded once, so their order makes no difference.
- The order of the terms changes their indexes, but not the settings, weights or run counts.
- A bad term is refused even if its weight is zero, and the error gives its index in the caller's own list. Lower-case letters are refused.
- Terms of width zero are allowed, and count as the all-I term.
- If no nonzero term is left, a budget of 0 gives an empty plan, and a larger one fails with `nothing_to_measure`.
- If every group weighs nothing, as when the all-I term is the only one, they share the budget equally.
- When remainders tie, the extra run goes to the heavier group, and then to the earlier one.
- Asking the conflict graph about an index that isn't a term's is the caller's bug, and panics.
- Grouping, or asking for the conflict graph, panics past about 4 billion combined terms or spans, or a width of about 1.4 billion, since it numbers things in 32 bits. Memory is likely to run out first: even two terms take about 300 MB at a width of a million.
