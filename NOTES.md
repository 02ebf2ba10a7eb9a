# Notes

## Open questions about the spec
- **What makes a group heavier?** SPEC.md doesn't say. Here a group's weight is the sum of its terms' weights without their signs, which bounds how far one run's answer can swing.
- **Does the all-I term count toward that weight?** Here it doesn't. It's a constant, often the largest in the sum, and runs spent on it would buy nothing. It still belongs to exactly one group.
- **Is a tiny weight zero?** Here only an exact zero is. 0.1, 0.2 and -0.3 leave about 3e-17 as floats, so that term is kept. A caller who wants a cutoff applies it first.

## Rules that must always hold
1. No term is lost or counted twice: after duplicates are combined, every nonzero term is in exactly one group.
2. I can measure a whole group in one run: its terms are all compatible, and its setting has every letter that they need.
3. Two terms are reported to conflict exactly when a letter-by-letter check says so.
4. My budget is spent exactly, and every group gets at least one run. If that can't be done, I'm told.
5. A heavier group never gets fewer runs than a lighter one.
6. Combining duplicates doesn't change my sum, beyond one rounding of each term's weight.
