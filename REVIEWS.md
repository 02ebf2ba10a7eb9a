# Reviews

## 2027-01-07, at 51e3a6a
**No bug was found.**

A caller in another project was built with the package, and its answers were compared with a separate model that uses exact fractions.
- **Plans.** 6,000 sums of widths from 0 to 200, with ties, duplicates that cancel, and weights from 5e-324 to the largest float. Their combined terms, conflicts, groups and runs matched, for both kinds of plan, with and without batches. Shuffling the terms, using one core or building without AVX-512 changed nothing.
- **Estimates and budgets.** 7,575 estimates, with up to 2^63 - 1 runs in a group and constants up to 1e300, were as accurate as README.md says. Of 20,000 budgets, each asked for with and without batches, none missed its error, and none went past the next whole batch unless that would have missed.
- **Refusals.** 2,550 combinations of weights, budget and batch size, at the edges of 0, 2^56 and 2^63, were answered or refused in the right order. Bad letters at the start, middle and end of terms of twelve widths were named rightly, and so were faulty outcomes.
- **Size.** The slowest plan took 2.2 s. The sums included all 262,144 terms of width 9, 177,147 groups that tie, 2 million copies of one term, terms that share 800 letters, and a width of a million.

### For the owner to decide
Each of these follows a ticket or a gap that the pages name, but could hurt a user. The worst is first.

1. **Outcomes can go to the wrong groups without warning.** They're matched by position alone, and new weights can reorder the groups (rule 9). Plan Z 2, X 1, and measure Z as 0 a thousand times, and X as 0 and 1 500 times each. Then plan Z 2, X 3, which has the same settings, and give it the same lists. The estimate is 3 ± 0.06, where those runs mean 2. Should a list carry its setting, or README.md warn of this?
2. **A spread can be far below the real deviation, if terms vary together.** Take a Z of weight 1 on each of 100 qubits, which are all 0 or all 1 with equal chance. The spread is 10 and the deviation is 100. README.md suggests giving spreads to `budget_for_error`, which for an error of 0.1 asks for 10,001 runs. They give 1.0, though the estimate does report that. From a single run it doesn't: it gives 100 ± 10, and the true sum is 0. Should README.md say that a spread assumes uncorrelated terms?
3. **Removing a light group from a plan by hand can lose the constant.** ZI 4, IZ -3, XX 0.001, II 7 puts II in the group XX, whose weight shows as 0.001. With every outcome 00, the estimate is 8.001, and without that group it's 1 ± 0.005. NOTES.md leaves such a plan to the caller. Should an estimate refuse a plan that leaves a term out?
4. **A mixed sum can get many more groups than it needs.** All 179,100 two-letter terms on 200 qubits get 603 groups, and with equal weights so does the frugal plan. With random weights the frugal plan fits the same terms in 38. Also, a 12 by 12 lattice with a tenth of its couplings missing goes from 3 groups to 7 when one XY term of weight 1e-17 is added, as rounding might leave.
5. **A budget for an error can go past the next whole batch,** where the ticket only asks to round it up. Deviations of 5, 1 and 1, for 0.25, get 900 in batches of 100, and not 800. That's the open question in NOTES.md. It's common: it happened for 9,579 of the 20,000 budgets above, whose batches were often large.
6. **A refusal in batches gives a misleading reason.** ZI 1.5, XX -1, IZ 1.5, with 150 runs in batches of 100, is told "the budget has to be at least 200, so that each group has a run". The number is right, but it's a batch that each group needs.

## 2027-01-08, at 41b50c0
**No bug was found.**

This review looked where the last one didn't, again through callers in other projects.
- **Large sums against a model.** 120 sums of up to 208,512 raw terms and widths up to 700, with sizes at the edges of blocks and rounds, letters across a word's edge, and weights that differ only in their last bits. Their combined terms, counts of conflicts, groups, weights, order and runs matched a separate model, for both kinds of plan, with `STET_CORES` unset and at 2, 3, 7 and 64.
- **Known quantum states.** Hydrogen, a Heisenberg chain, an Ising chain and a random sum were each measured 400 times from a simulated state, with both kinds of plan and budgets of 200 and 10,000. The estimates centered on the true sum, and 28% to 37% were over one error away, as README.md says.
- **Callers at once, and stopped ones.** 24 tasks planned a molecule together, while 8 of them were stopped by a memory limit. Then 11 plans were cut short by a time limit. Every plan that finished was the same. Over 60,000 rounds of planning, estimating and being refused, memory only drifted from about 25 MB to 38.
- **Other builds, and saving.** The tests pass as JavaScript and as Wasm, and a development build gave the same plans for 111,378 terms. A plan with extreme weights and counts came back from JSON unchanged. This machine can't build for ARM, a Mac or Windows, so those weren't tried.
- **Size.** Of 21 regular, dense or wide sums, the slowest was a molecule of 825,636 distinct terms and width 200, at 5.6 s, or 13 s for a frugal plan. 50,000 terms that were made to collide took 1.8 s to combine, in line with README.md's warning.

### For the owner to decide
The six above still stand. These three also follow the tickets, but could hurt a user. The worst is first.

7. **Two rounds can end with a small error and a far-off estimate, if terms rarely flip together.** This is item 2 again, but with measured deviations and hundreds of runs. Take a Z of weight 1 on each of 100 qubits, which are all 1 in 1% of runs and otherwise all 0, so the true sum is 98. Follow README.md's experiment, with 200 runs and then a wanted error of 0.1. In 150 of 2,000 trials the estimate was over ten errors away. When neither round sees a flip, the second gets only 52 runs, and the answer is 100 ± 0.04. README.md only warns that the pooled error may come out too high. Should it warn of this too?
8. **Near its smallest budget, a frugal plan can be worse than the ordinary one.** Its extra groups each take a batch, which leaves little for the heavy ones. ZI 4, IZ -3, ZX 1, XZ 1, with 300 runs in batches of 100, has an error of 0.52 by its spreads, against 0.43. A made-up molecule of width 12, with 402 frugal groups and 349 ordinary ones, has 0.093 against 0.043 at 40,200 runs. That's just the budget that a refusal tells the caller to give. With a fifth more, the frugal plan wins. Should README.md say when its "usually" fails?
9. **An estimate is slow if each run is listed by itself,** as a device may report them, since repeats aren't merged first. Take all 4,950 ZZ terms on 100 qubits, and a million runs that are half all 0 and half all 1. With a count of 1 each they take 27 s, and as two outcomes they take under 1 ms, for the same answer. README.md gives the cost of each outcome that's listed. Should the estimate merge repeats, or README.md tell callers to?
