// Why each term's mean comes from its own group, and why the same runs give the same estimate.

part of estimates

// No term is in two places.
spec fn are_apart(groups: [Group]) -> Bool {
  every number, group in groups {
    group.terms.all_distinct(member => member) and every earlier in 0..number {
      every member in group.terms { not groups[earlier].terms.has(member) }
    }
  }
}

// The group's terms before `end` have their mean signs from this tally.
spec fn has_means(means: [F64], group: Group, tallied: Tally?, end: Int) -> Bool {
  every at in 0..min(end, group.terms.size) {
    tallied is some(tally)
      and at < tally.balances.size
      and group.terms[at] < means.size
      and identical(means[group.terms[at]], tally.mean_sign(at))
  }
}

proof fn distinct_means_apart(groups: [Group]) {
  require groups.flat_map(group => group.terms).all_distinct(member => member)
  claim are_apart(groups)

  if groups.size > 0 { distinct_means_apart(groups[..groups.size - 1]) }
}

proof fn is_held_once(groups: [Group], term_count: Int, term: Int) {
  require rules.holds_each_once(groups, term_count), 0 <= term < term_count
  claim groups.flat_map(group => group.terms).count(member => member == term) == 1
}

proof fn once_means_apart(groups: [Group], term_count: Int) {
  require rules.holds_each_once(groups, term_count)
  claim are_apart(groups)

  spec members = groups.flat_map(group => group.terms)
  prove every term in members { members.count(member => member == term) <= 1 } by {
    is_held_once(groups, term_count, term)
  }

  distinct_means_apart(groups)
}

pub proof fn only_the_runs_matter(
  terms: [Term],
  groups: [Group],
  a: [List<Outcome>],
  b: [List<Outcome>],
) {
  require are_usable(a, groups), are_usable(b, groups)
  require every at in 0..groups.size { outcomes.are_same_runs(a[at], b[at]) }
  claim if of(terms, groups, a) returns found {
    if of(terms, groups, b) returns again { identical(again, found) }
  }

  if tally_all(terms, groups, borrowed(a)) returns from_a {
    if tally_all(terms, groups, borrowed(b)) returns from_b {
      prove every at, group in groups { identical(from_a[at], from_b[at]) } by {
        tallies.same_runs_same_tally(terms, group.terms, a[at], b[at], from_a[at], from_b[at])
      }
    }
  }
}
