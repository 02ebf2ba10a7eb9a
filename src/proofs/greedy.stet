// Why each term takes the earliest color that it fits: a color is only passed over for a conflict.

part of coloring

// A color is only tested by its own spans

// The spans that a color's terms are tested against, with any repeats that fill its last row.
spec fn Coloring.tried(self, number: Int) -> [SpanId] {
  color = @colors.get(number) else return []
  chain(@links, color.earlier) + color.recent
}

// The color's setting has each of the span's letters.
spec fn Coloring.owns(self, spans: Spans, color: Int, id: Int) -> Bool {
  every position: Int {
    spans.span_letter(id, position) == 0
      or spans.span_letter(id, position) == @letter(color, position)
  }
}

spec fn Coloring.are_rows_own(self, spans: Spans) -> Bool {
  opaque
  every color in 0..@colors.size {
    every id in @tried(color) { @owns(spans, color, id) }
  }
}

spec fn Coloring.are_samples_own(self, spans: Spans) -> Bool {
  opaque
  every color, sample in @samples {
    every id in sample { @owns(spans, color, id) }
  }
}

proof fn span_is_own(before: Coloring, after: Coloring, spans: Spans, number: Int, id: SpanId) {
  require before.are_rows_own(spans), before.are_samples_own(spans)
  require after.changes_one_setting(before, number), after.adds_span(before, spans, number, id)
  require every position: Int {
    agree(before.letter(number, position), spans.span_letter(id, position))
  }

  require every color in 0..after.colors.size {
    every tried in after.tried(color) {
      before.tried(color).has(tried) or (color == number and tried == id)
    }
  }

  claim after.are_rows_own(spans) and after.are_samples_own(spans)
}

proof fn new_spans_are_own(before: Coloring, after: Coloring, spans: Spans) {
  require before.are_rows_own(spans), before.are_samples_own(spans), after.links == before.links
  require every at, color in after.colors { color == (before.colors.get(at) else Color {}) }
  require every at, sample in after.samples { sample == (before.samples.get(at) else [blank; 4]) }
  require every color: Int {
    every position: Int {
      after.letter(color, position) == before.letter(color, position)
    }
  }

  claim after.are_rows_own(spans) and after.are_samples_own(spans)
}

// So a term that fails the test has a conflict

// The mask has all of the lanes among `terms` that fit all of these spans.
spec fn keeps_fitting(mask: Mask, terms: Mask, ids: [SpanId], fitting: [Mask]) -> Bool {
  every lane in 0..block_size {
    if has_lane(terms, lane) {
      has_lane(mask, lane) or any id in ids { not has_span(fitting, id, lane) }
    }
  }
}

// None of the terms fits all of the color's sample.
spec fn Coloring.misses(self, color: Int, terms: Mask, fitting: [Mask]) -> Bool {
  opaque
  @samples.get(color) is some(sample) and keeps_fitting(blocks.no_terms, terms, sample, fitting)
}

// One of the color's terms conflicts with this one.
spec fn Coloring.shuts_out(self, spans: Spans, color: Int, term: Int) -> Bool {
  opaque
  any other in 0..@color_of.size {
    @has_in(color, other) and not spans.are_compatible(other, term)
  }
}

spec fn Coloring.shuts_out_all(self, spans: Spans, block: Block, color: Int, terms: Mask) -> Bool {
  every lane, term in block.terms {
    if has_lane(terms, lane) { @shuts_out(spans, color, term) }
  }
}

proof fn misfit_is_shut_out(coloring: Coloring, spans: Spans, color: Int, id: Int, term: Int) {
  require coloring.are_settings_right(spans), 0 <= color < coloring.colors.size
  require 0 <= id < spans.distinct.size, coloring.owns(spans, color, id)
  claim spans.fits(id, term) or coloring.shuts_out(spans, color, term)

  span_at(spans, id)
}

proof fn misfits_are_shut_out(
  coloring: Coloring,
  spans: Spans,
  block: Block,
  fitting: [Mask],
  color: Int,
  ids: [SpanId],
  terms: Mask,
  room: Mask,
) {
  require coloring.are_settings_right(spans), 0 <= color < coloring.colors.size
  require block.terms.size <= block_size, block.are_fitting(fitting, spans)
  require keeps_fitting(room, terms, ids, fitting)
  require every id in ids { id < spans.distinct.size and coloring.owns(spans, color, id) }
  claim every lane, term in block.terms {
    if has_lane(terms, lane) {
      has_lane(room, lane) or coloring.shuts_out(spans, color, term)
    }
  }

  prove every id in ids {
    every term in block.terms {
      spans.fits(id, term) or coloring.shuts_out(spans, color, term)
    }
  } by {
    misfit_is_shut_out(coloring, spans, color, id, term)
  }
}

proof fn the_rest_are_shut_out(
  coloring: Coloring,
  spans: Spans,
  block: Block,
  fitting: [Mask],
  color: Int,
  terms: Mask,
  room: Mask,
) {
  require coloring.is_sound(spans), 0 <= color < coloring.colors.size
  require block.terms.size <= block_size, block.are_fitting(fitting, spans)
  require keeps_fitting(room, terms, coloring.tried(color), fitting)
  claim every lane, term in block.terms {
    if has_lane(terms, lane) {
      has_lane(room, lane) or coloring.shuts_out(spans, color, term)
    }
  }

  chain_has_ids(coloring.links, coloring.colors[color].earlier, spans)
  misfits_are_shut_out(coloring, spans, block, fitting, color, coloring.tried(color), terms, room)
}

proof fn chain_has_ids(links: [Link], next: Int, spans: Spans) {
  require every link in links { are_ids(link.row, spans) }
  claim are_ids(chain(links, next), spans)
  decreases max(next + 1, 0)

  if 0 <= next < links.size and links[next].earlier < next {
    chain_has_ids(links, links[next].earlier, spans)
  }
}

proof fn sifted_out(
  coloring: Coloring,
  spans: Spans,
  block: Block,
  fitting: [Mask],
  handful: [u32],
  terms: Mask,
  kept: [u32],
) {
  require coloring.is_sound(spans),
    block.terms.size <= block_size,
    block.are_fitting(fitting, spans)
  require every color in handful { kept.has(color) or coloring.misses(color, terms, fitting) }
  claim every color in handful {
    kept.has(color) or coloring.shuts_out_all(spans, block, color, terms)
  }

  prove every color in handful {
    if not kept.has(color) { coloring.shuts_out_all(spans, block, color, terms) }
  } by {
    misfits_are_shut_out(
      coloring,
      spans,
      block,
      fitting,
      color,
      coloring.samples[color],
      terms,
      blocks.no_terms,
    )
  }
}

// Scouting

spec fn Coloring.rules_out_the_rest(self, spans: Spans, prospects: Prospects) -> Bool {
  opaque
  every color in 0..prospects.scouted {
    prospects.promising.has(color)
      or every term in prospects.block.terms { @shuts_out(spans, color, term) }
  }
}

// The terms that had a color still have it.
spec fn Coloring.extends(self, before: Coloring) -> Bool {
  every term, color in before.color_of {
    if before.has(term) { @has_in(color, term) }
  }
}

proof fn still_ruled_out(before: Coloring, after: Coloring, spans: Spans, prospects: Prospects) {
  require before.rules_out_the_rest(spans, prospects), after.extends(before)
  claim after.rules_out_the_rest(spans, prospects)
}

// Choosing

// The term in this lane has this color or an earlier one, or conflicts with one that took it first.
spec fn settles(choices: [Choice], spans: Spans, block: Block, color: Int, lane: Int) -> Bool {
  any choice in choices {
    (choice.lane == lane and choice.color <= color)
      or (choice.lane < lane
        and choice.color == color
        and not spans.are_compatible(block.term_in(choice.lane), block.term_in(lane)))
  }
}

// No more of the block's terms should take this color.
spec fn Coloring.is_done_with(
  self,
  choices: [Choice],
  spans: Spans,
  block: Block,
  color: Int,
) -> Bool {
  opaque
  every lane, term in block.terms {
    @shuts_out(spans, color, term) or settles(choices, spans, block, color, lane)
  }
}

spec fn Coloring.are_earliest(self, choices: [Choice], spans: Spans, block: Block) -> Bool {
  every choice in choices {
    every color in 0..choice.color { @is_done_with(choices, spans, block, color) }
  }
}

proof fn only_candidates_are_open(
  coloring: Coloring,
  spans: Spans,
  prospects: Prospects,
  candidates: [u32],
) {
  require coloring.rules_out_the_rest(spans, prospects), prospects.scouted <= coloring.colors.size
  require candidates.size == prospects.promising.size + coloring.colors.size - prospects.scouted
  require every at, color in prospects.promising { candidates[at] == color }
  require every color in prospects.scouted..coloring.colors.size {
    candidates[prospects.promising.size + color - prospects.scouted] == color
  }

  claim every color in 0..coloring.colors.size {
    coloring.is_done_with([], spans, prospects.block, color) or candidates.has(color)
  }
}

proof fn shut_colors_are_done(coloring: Coloring, placing: Placing, limit: Int) {
  require placing.is_sound(limit)
  claim every color in limit..coloring.colors.size {
    if coloring.shuts_out_all(placing.spans, placing.block, color, placing.waiting) {
      coloring.is_done_with(placing.choices, placing.spans, placing.block, color)
    }
  }
}

proof fn none_left_waiting(coloring: Coloring, placing: Placing, limit: Int) {
  require placing.is_sound(limit)
  claim if every lane in 0..block_size { not has_lane(placing.waiting, lane) } {
    every color in limit..coloring.colors.size {
      coloring.is_done_with(placing.choices, placing.spans, placing.block, color)
    }
  }
}

proof fn one_more_done(
  coloring: Coloring,
  before: Placing,
  after: Placing,
  color: Int,
  room: Mask,
) {
  spec spans = before.spans
  spec block = before.block

  require before.is_sound(color), adds_choices(after.choices, before.choices, color, room)
  require every lane, term in block.terms {
    if has_lane(before.waiting, lane) {
      has_lane(room, lane) or coloring.shuts_out(spans, color, term)
    }
  }

  require every lane in 0..block_size {
    if has_lane(room, lane) { settles(after.choices, spans, block, color, lane) }
  }

  claim coloring.is_done_with(after.choices, spans, block, color)
  claim every other: Int {
    if coloring.is_done_with(before.choices, spans, block, other) {
      coloring.is_done_with(after.choices, spans, block, other)
    }
  }
}

// Recording

spec fn Coloring.has_all(self, choices: [Choice], block: Block) -> Bool {
  every choice in choices { @has_in(choice.color, block.term_in(choice.lane)) }
}

spec fn Coloring.is_greedy_before(self, spans: Spans, order: [u32], end: Int) -> Bool {
  every at in 0..min(end, order.size) { @is_first_fit(spans, order, at) }
}

proof fn block_is_greedy(
  before: Coloring,
  after: Coloring,
  spans: Spans,
  order: [u32],
  first: Int,
  block: Block,
  choices: [Choice],
) {
  require is_order_of(order, spans), 0 <= first, first + block.terms.size <= order.size
  require block.terms == order[first..first + block.terms.size]
  require before.color_of.size == order.size,
    every at, term in order { before.has(term) == (at < first) }
  require before.is_greedy_before(spans, order, first)
  require before.can_take(choices, spans, block), before.are_earliest(choices, spans, block)
  require after.extends(before), after.has_all(choices, block)
  claim after.is_greedy_before(spans, order, first + block.terms.size)

  pigeonhole_in_range(order, term => Int(term), 0, order.size)

  // The terms before this block keep their colors, so each still has the earliest that it fits.
  prove every at in 0..first { after.is_first_fit(spans, order, at) }

  prove every choice in choices { after.color_at(order, first + choice.lane) == choice.color }
  prove every choice in choices {
    every color in 0..choice.color {
      any earlier in 0..first + choice.lane {
        after.color_at(order, earlier) == color
          and not spans.are_compatible(order[earlier], order[first + choice.lane])
      }
    }
  } by {
    prove before.is_done_with(choices, spans, block, color)
    prove before.shuts_out(spans, color, block.terms[choice.lane])
      or settles(choices, spans, block, color, choice.lane)
  }

  prove every lane in 0..block.terms.size { after.is_first_fit(spans, order, first + lane) }
}
