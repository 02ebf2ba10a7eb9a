// Why the colors make groups that keep the rules.

part of grouping

spec fn are_cut_into(terms: [Term], spans: Spans) -> Bool {
  terms.size == spans.texts.size and every index, term in terms {
    spans.texts[index] == term.letters.bytes and letters.are_letters(term.letters.bytes)
  }
}

spec fn members_of(color_of: [u32], color: Int) -> [Int] {
  sorting.with_key(color_of, color, color_of.size)
}

spec fn are_members_of(members: Buckets, colored: Coloring) -> Bool {
  members.keys == colored.color_of and members.limit() == colored.color_count()
}

spec fn weight_for(terms: [Term], members: [Int], weighing: Weighing) -> F64 {
  match weighing {
    :by_sum => totals.sum_of(members.map(member => rules.pull(terms, member)))
    :by_spread => rules.spread(terms, members)
  }
}

spec fn is_weighed(group: Group, terms: [Term], weighing: Weighing) -> Bool {
  match weighing {
    :by_sum => rules.is_weighed(group, terms)
    :by_spread => rules.has_its_spread(group, terms)
  }
}

spec fn is_group_of(group: Group, colored: Coloring, color: Int, width: Int) -> Bool {
  group.terms == members_of(colored.color_of, color)
    and group.setting.size == width
    and letters.are_letters(group.setting.bytes)
    and every position in 0..width {
      letters.letter_at(group.setting.bytes, position) == colored.letter(color, position)
    }
}

// There's a group for each color, and no other.
spec fn are_groups_of(groups: [Group], colored: Coloring, width: Int) -> Bool {
  groups.size == colored.color_count()
    and (every group in groups {
      any color in 0..groups.size { is_group_of(group, colored, color, width) }
    })
    and every color in 0..groups.size {
      any group in groups { is_group_of(group, colored, color, width) }
    }
}

proof fn bucket_has_members(colored: Coloring, spans: Spans, color: Int) {
  require colored.colors_all_of(spans), 0 <= color < colored.color_count()
  claim members_of(colored.color_of, color).size > 0
  claim every term, chosen in colored.color_of {
    chosen != color or members_of(colored.color_of, color).has(term)
  }

  prove every term, chosen in colored.color_of {
    chosen != color or members_of(colored.color_of, color).has(term)
  }
}

proof fn color_makes_a_group(
  group: Group,
  colored: Coloring,
  color: Int,
  spans: Spans,
  terms: [Term],
) {
  require are_cut_into(terms, spans),
    colored.colors_all_of(spans),
    0 <= color < colored.color_count()
  require is_group_of(group, colored, color, spans.width)
  claim rules.can_share_a_run(group, terms) and rules.is_tidy(group, terms)

  bucket_has_members(colored, spans, color)
  prove every member in group.terms {
    member < terms.size and rules.measures(group.setting.bytes, terms[member].letters.bytes)
  } by {
    prove colored.measures(spans, color, member)
  }

  prove every at, basis in group.setting.bytes {
    basis == 'I' or any member in group.terms { terms[member].letters.bytes[at] != 'I' }
  } by {
    prove basis == 'I' or colored.letter(color, at) != 0
  }
}

proof fn bucket_has_term_once(color_of: [u32], color: Int, term: Int, end: Int) {
  require 0 <= term < color_of.size
  claim sorting.with_key(color_of, color, end).count(member => member == term)
    == Int(term < end and color_of[term] == color)
  decreases max(end, 0)

  if end > 0 { bucket_has_term_once(color_of, color, term, end - 1) }
}

proof fn times_held(groups: [Group], order: [u32], color_of: [u32], term: Int) {
  require groups.size == order.size, 0 <= term < color_of.size, order.all_distinct(color => color)
  require every at, group in groups { group.terms == members_of(color_of, order[at]) }
  claim groups.flat_map(group => group.terms).count(member => member == term)
    == Int(order.has(color_of[term]))

  if groups.size > 0 {
    spec last = groups.size - 1
    times_held(groups[..last], order[..last], color_of, term)
    bucket_has_term_once(color_of, order[last], term, color_of.size)
  }
}

proof fn colors_hold_each_once(groups: [Group], order: [u32], color_of: [u32]) {
  require groups.size == order.size, order.all_distinct(color => color)
  require every color in order { color < order.size }
  require every color in color_of { color < order.size }
  require every at, group in groups { group.terms == members_of(color_of, order[at]) }
  claim rules.holds_each_once(groups, color_of.size)

  pigeonhole_in_range(order, color => Int(color), 0, order.size)

  prove every term in 0..color_of.size {
    groups.flat_map(group => group.terms).count(member => member == term) == 1
  } by {
    times_held(groups, order, color_of, term)
  }
}

// The spans are only mixed, or use a letter, if the terms' own letters say so.
proof fn letters_are_kept(terms: [Term], spans: Spans) {
  require are_cut_into(terms, spans)
  claim not (unmixed.has_mixed_term(spans) and rules.is_unmixed(terms))
  claim if unmixed.is_used(spans, letters.x) { rules.is_used(terms, 'X') }
  claim if unmixed.is_used(spans, letters.y) { rules.is_used(terms, 'Y') }
  claim if unmixed.is_used(spans, letters.z) { rules.is_used(terms, 'Z') }
}

proof fn same_colors_match(groups: [Group], others: [Group], colored: Coloring, width: Int) {
  require are_groups_of(groups, colored, width), are_groups_of(others, colored, width)
  claim rules.are_matched(groups, others)
}

pub proof fn weights_dont_regroup(a: [Term], b: [Term]) {
  require are_alike(a), are_alike(b), rules.have_same_letters(a, b)
  claim rules.are_matched(form_groups(a), form_groups(b))

  prove identical(strings_of(a), strings_of(b))

  if form_groups(a) returns groups {
    if form_groups(b) returns others {
      spec spans = Spans(strings_of(a))
      same_colors_match(groups, others, color_terms(strings_of(a), spans), spans.width)
    }
  }
}
