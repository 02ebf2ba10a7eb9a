// Why a color only takes terms that its setting can measure, and why every term gets one.

part of coloring

spec fn are_colors_between(colors: [Int], start: Int, end: Int) -> Bool {
  is_ascending(colors) and every color in colors { start <= color < end }
}

spec fn has_span(fitting: [Mask], id: Int, lane: Int) -> Bool {
  0 <= id < fitting.size and has_lane(fitting[id], lane)
}

// The mask has only lanes that are among `terms`, and that fit all of these spans.
spec fn is_narrowed(mask: Mask, terms: Mask, ids: [SpanId], fitting: [Mask]) -> Bool {
  every lane in 0..block_size {
    if has_lane(mask, lane) {
      has_lane(terms, lane) and every id in ids { has_span(fitting, id, lane) }
    }
  }
}

spec fn is_block_of(terms: [u32], spans: Spans) -> Bool {
  terms.size <= block_size and every term in terms { term < spans.pairs.size }
}

spec fn Prospects.are_for(self, terms: [u32], spans: Spans, scouted: Int) -> Bool {
  @block.terms == terms
    and @block.is_from(spans)
    and @scouted == scouted
    and are_colors_between(@promising, 0, scouted)
}

// The spans that a color holds

spec fn chain(links: [Link], next: Int) -> [SpanId] {
  decreases max(next + 1, 0)

  if not (0 <= next < min(links.size, no_link)) { return [] }
  if links[next].earlier < next {
    chain(links, links[next].earlier) + links[next].row
  } else {
    links[next].row
  }
}

spec fn Coloring.held(self, number: Int) -> [SpanId] {
  color = @colors.get(number) else return []
  chain(@links, color.earlier) + color.recent[..min(color.size, 8)]
}

// Each link leads to an earlier one, so every chain ends.
spec fn Coloring.are_linked(self) -> Bool {
  (every color in @colors {
    color.size < 8 and (color.earlier == no_link or color.earlier < @links.size)
  }) and every at, link in @links { link.earlier == no_link or link.earlier < at }
}

spec fn are_ids(ids: [SpanId], spans: Spans) -> Bool {
  every id in ids { id < spans.distinct.size }
}

spec fn Coloring.are_ids_below(self, limit: Int) -> Bool {
  (every color in @colors {
    every id in color.recent { id < limit }
  })
    and every link in @links {
      every id in link.row { id < limit }
    }
}

// Settings

spec fn letter_in(settings: [Word], word_count: Int, color: Int, position: Int) -> Int {
  opaque
  if color < 0 or not (0 <= position < 64 * word_count) { return 0 }
  word = settings.get(color * word_count + position / 64) else return 0
  word.at(position % 64)
}

// Each letter of a setting is in one of the spans that its color holds.
spec fn Coloring.are_spelled(self, spans: Spans) -> Bool {
  opaque
  @settings.size == @colors.size * @word_count and every color in 0..@colors.size {
    every position in 0..spans.width {
      @letter(color, position) == 0
        or any id in @held(color) { spans.span_letter(id, position) == @letter(color, position) }
    }
  }
}

spec fn Coloring.is_well_formed(self, spans: Spans) -> Bool {
  @word_count == max(spans.width.ceil_div(64), 1)
    and @settings.size == @colors.size * @word_count
    and @are_linked()
    and @are_ids_below(spans.distinct.size)
    and @are_spelled(spans)
    and @are_rows_own(spans)
    and @are_samples_own(spans)
}

// The term could join this color.
spec fn Coloring.admits(self, spans: Spans, color: Int, term: Int) -> Bool {
  every position in 0..spans.width {
    agree(@letter(color, position), spans.letter(term, position))
  }
}

spec fn Coloring.changes_one_setting(self, before: Coloring, number: Int) -> Bool {
  @color_of == before.color_of
    and @is_colored == before.is_colored
    and @samples == before.samples
    and @colors.size == before.colors.size
    and every color: Int {
      every position: Int {
        color == number or @letter(color, position) == before.letter(color, position)
      }
    }
}

spec fn Coloring.adds_span(self, before: Coloring, spans: Spans, color: Int, id: Int) -> Bool {
  every position: Int {
    @letter(color, position)
      == if spans.span_letter(id, position) != 0 {
        spans.span_letter(id, position)
      } else {
        before.letter(color, position)
      }
  }
}

// The setting has gained only letters of the term, and at least those of these spans.
spec fn Coloring.has_part_of_term(
  self,
  before: Coloring,
  spans: Spans,
  color: Int,
  term: Int,
  ids: [SpanId],
) -> Bool {
  every position: Int {
    (spans.letter(term, position) != 0 and @letter(color, position) == spans.letter(term, position))
      or (@letter(color, position) == before.letter(color, position)
        and every id in ids { spans.span_letter(id, position) == 0 })
  }
}

proof fn setting_gains_span(
  before: Coloring,
  after: Coloring,
  spans: Spans,
  number: Int,
  id: Int,
  adds_letters: Bool,
) {
  require 0 <= id < spans.distinct.size, spans.words.size == spans.distinct.size, number >= 0

  spec word = spans.words[id]
  spec place = number * before.word_count + spans.distinct[id].from / 64

  require after.word_count == before.word_count > spans.distinct[id].from / 64,
    0 <= place < before.settings.size

  spec setting = before.settings[place]

  require after.settings
    == before.settings.with_item_at(place, Word { x: setting.x | word.x, z: setting.z | word.z })
  require adds_letters == ((word.used() & ~setting.used()) != 0)
  require every position: Int {
    agree(before.letter(number, position), spans.span_letter(id, position))
  }

  claim after.adds_span(before, spans, number, id)
  claim every color: Int {
    every position: Int {
      color == number or after.letter(color, position) == before.letter(color, position)
    }
  }

  claim adds_letters or every position: Int {
    spans.span_letter(id, position) == 0 or before.letter(number, position) != 0
  }

  word_of_span(spans, id)
}

proof fn span_is_held(before: Coloring, after: Coloring, spans: Spans, number: Int, id: SpanId) {
  require before.are_spelled(spans),
    after.changes_one_setting(before, number),
    after.adds_span(before, spans, number, id)
  require after.settings.size == before.settings.size, after.word_count == before.word_count
  require every position: Int {
    agree(before.letter(number, position), spans.span_letter(id, position))
  }

  require every color in 0..after.colors.size {
    every held in before.held(color) { after.held(color).has(held) }
  }

  require after.held(number).has(id) or every position: Int {
    spans.span_letter(id, position) == 0 or before.letter(number, position) != 0
  }

  claim after.are_spelled(spans)
}

proof fn new_color_admits(coloring: Coloring, spans: Spans, color: Int) {
  require coloring.are_spelled(spans), color >= coloring.colors.size
  claim every position: Int { coloring.letter(color, position) == 0 }
}

proof fn room_is_admitted(
  coloring: Coloring,
  spans: Spans,
  block: Block,
  fitting: [Mask],
  color: Int,
  room: Mask,
) {
  require coloring.are_spelled(spans),
    0 <= color < coloring.colors.size,
    block.are_fitting(fitting, spans)
  require is_narrowed(room, room, coloring.held(color), fitting)
  claim every lane, term in block.terms {
    if has_lane(room, lane) { coloring.admits(spans, color, term) }
  }

  prove every lane, term in block.terms {
    if has_lane(room, lane) { coloring.admits(spans, color, term) }
  } by {
    prove every id in coloring.held(color) { spans.fits(id, term) }
  }
}

// Choosing

spec fn Placing.is_for(self, spans: Spans, block: Block, fitting: [Mask]) -> Bool {
  identical(@spans, spans) and identical(@block, block) and identical(@fitting, fitting)
}

// No term chooses twice, the colors are in order, and terms that chose alike are compatible.
spec fn are_consistent(choices: [Choice], spans: Spans, block: Block) -> Bool {
  choices.size <= block.terms.size <= block_size
    and (every choice in choices { choice.lane < block.terms.size })
    and every j, later in choices {
      every earlier in choices[..j] {
        earlier.lane != later.lane
          and earlier.color <= later.color
          and (earlier.color < later.color
            or spans.are_compatible(block.term_in(earlier.lane), block.term_in(later.lane)))
      }
    }
}

// Each of the block's terms is either waiting, or has chosen a color below `limit`.
spec fn Placing.is_sound(self, limit: Int) -> Bool {
  are_consistent(@choices, @spans, @block)
    and (every choice in @choices { choice.color < limit and not has_lane(@waiting, choice.lane) })
    and every lane in 0..block_size {
      if has_lane(@waiting, lane) {
        lane < @block.terms.size
      } else {
        lane >= @block.terms.size or any choice in @choices { choice.lane == lane }
      }
    }
}

// The term in this lane is compatible with all that have chosen the color.
spec fn Placing.suits(self, color: Int, lane: Int) -> Bool {
  every choice in @choices {
    choice.color != color
      or @spans.are_compatible(@block.term_in(choice.lane), @block.term_in(lane))
  }
}

spec fn adds_choices(choices: [Choice], before: [Choice], color: Int, room: Mask) -> Bool {
  choices.size >= before.size
    and (every at, choice in before { choices[at] == choice })
    and every at in before.size..choices.size {
      choices[at].color == color and has_lane(room, choices[at].lane)
    }
}

proof fn one_more_choice(before: Placing, after: Placing, color: u32, lane: Int) {
  require before.is_sound(color + 1),
    has_lane(before.waiting, lane),
    before.suits(color, lane),
    before.block.terms.size <= block_size
  require after.is_for(before.spans, before.block, before.fitting),
    after.choices == before.choices + [Choice { lane: u32(lane), color }]
  require every other in 0..block_size {
    has_lane(after.waiting, other) == (has_lane(before.waiting, other) and other != lane)
  }

  claim after.is_sound(color + 1)

  pigeonhole_in_range(after.choices, choice => Int(choice.lane), 0, after.block.terms.size)
}

spec fn Coloring.admits_all(self, choices: [Choice], spans: Spans, block: Block) -> Bool {
  every choice in choices { @admits(spans, choice.color, block.term_in(choice.lane)) }
}

// Every term of the block has chosen a color that can take it, and no new color is skipped.
spec fn Coloring.can_take(self, choices: [Choice], spans: Spans, block: Block) -> Bool {
  are_consistent(choices, spans, block)
    and @admits_all(choices, spans, block)
    and (every choice in choices { choice.color < @colors.size + block.terms.size })
    and (every lane in 0..block.terms.size {
      any choice in choices { choice.lane == lane }
    })
    and every last in choices {
      every color in @colors.size..last.color {
        any choice in choices { choice.color == color }
      }
    }
}

// Recording

spec fn Coloring.has(self, term: Int) -> Bool { @is_colored.get(term) else false }

spec fn Coloring.has_in(self, color: Int, term: Int) -> Bool {
  @has(term) and @color_of.get(term) is some(chosen) and chosen == color
}

// A setting has just the letters of the terms that have its color so far.
spec fn Coloring.are_settings_right(self, spans: Spans) -> Bool {
  (every term, color in @color_of {
    if @has(term) { color < @colors.size and @measures(spans, color, term) }
  })
    and every color in 0..@colors.size {
      every position in 0..spans.width {
        @letter(color, position) == 0 or any term in 0..@color_of.size {
          @has_in(color, term) and spans.letter(term, position) != 0
        }
      }
    }
}

spec fn Coloring.is_sound(self, spans: Spans) -> Bool {
  @color_of.size == @is_colored.size == spans.pairs.size
    and @samples.size == @colors.size
    and (every sample in @samples { are_ids(sample, spans) })
    and @is_well_formed(spans)
    and @are_settings_right(spans)
}

spec fn Coloring.is_used(self, color: Int) -> Bool {
  any term in 0..@color_of.size { @has_in(color, term) }
}

spec fn Coloring.has_no_unused_color(self) -> Bool {
  every color in 0..@colors.size { @is_used(color) }
}

spec fn Coloring.adds_term(self, before: Coloring, spans: Spans, number: Int, term: Int) -> Bool {
  @colors.size == before.colors.size
    and @color_of.size == before.color_of.size
    and @has_in(number, term)
    and (every other in 0..@color_of.size {
      other == term
        or (@has(other) == before.has(other) and @color_of[other] == before.color_of[other])
    })
    and every color in 0..@colors.size {
      every position in 0..spans.width {
        @letter(color, position)
          == if color == number and spans.letter(term, position) != 0 {
            spans.letter(term, position)
          } else {
            before.letter(color, position)
          }
      }
    }
}

proof fn term_is_added(before: Coloring, after: Coloring, spans: Spans, color: Int, term: Int) {
  require before.are_settings_right(spans), not before.has(term), before.admits(spans, color, term)
  require after.adds_term(before, spans, color, term), color < before.colors.size
  claim after.are_settings_right(spans)
}

proof fn new_colors_are_blank(before: Coloring, after: Coloring, spans: Spans) {
  require before.is_sound(spans), after.word_count == before.word_count, after.links == before.links
  require after.color_of == before.color_of, after.is_colored == before.is_colored
  require after.samples.size == after.colors.size >= before.colors.size
  require after.settings.size == after.colors.size * after.word_count,
    after.settings.size >= before.settings.size
  require every at, color in after.colors { color == (before.colors.get(at) else Color {}) }
  require every at, word in after.settings { word == (before.settings.get(at) else Word {}) }
  require every at, sample in after.samples { sample == (before.samples.get(at) else [blank; 4]) }
  claim after.is_sound(spans)
  claim every color: Int {
    every position: Int {
      after.letter(color, position) == before.letter(color, position)
    }
  }

  prove every color: Int {
    every position: Int {
      after.letter(color, position) == before.letter(color, position)
    }
  }

  prove every color in before.colors.size..after.colors.size {
    every position: Int { before.letter(color, position) == 0 }
  }

  prove after.are_spelled(spans)

  new_spans_are_own(before, after, spans)
}

// The first `done` choices have been recorded, and the rest still can be.
spec fn Coloring.is_recording(
  self,
  before: Coloring,
  spans: Spans,
  block: Block,
  choices: [Choice],
  done: Int,
) -> Bool {
  @color_of.size == before.color_of.size
    and (every at, choice in choices {
      if at < done {
        @has_in(choice.color, block.term_in(choice.lane))
      } else {
        not @has(block.term_in(choice.lane))
          and @admits(spans, choice.color, block.term_in(choice.lane))
      }
    })
    and every term in 0..@color_of.size {
      if before.has(term) {
        @has_in(before.color_of[term], term)
      } else {
        not @has(term) or any new in block.terms { new == term }
      }
    }
}

proof fn one_more_recorded(
  first: Coloring,
  before: Coloring,
  after: Coloring,
  spans: Spans,
  block: Block,
  choices: [Choice],
  done: Int,
) {
  require 0 <= done < choices.size,
    are_consistent(choices, spans, block),
    block.terms.all_distinct(term => term)
  require every choice in choices { choice.color < before.colors.size }
  require every term in block.terms { term < before.color_of.size }
  require before.is_recording(first, spans, block, choices, done)
  require after.adds_term(before, spans, choices[done].color, block.term_in(choices[done].lane))
  claim after.is_recording(first, spans, block, choices, done + 1)
}

proof fn all_are_recorded(
  before: Coloring,
  after: Coloring,
  spans: Spans,
  block: Block,
  choices: [Choice],
) {
  require before.has_no_unused_color(), before.can_take(choices, spans, block), choices.size > 0
  require after.is_recording(before, spans, block, choices, choices.size)
  require after.colors.size == max(before.colors.size, choices[choices.size - 1].color + 1)
  claim after.has_no_unused_color()
  claim every term in 0..after.color_of.size {
    after.has(term) == (before.has(term) or any new in block.terms { new == term })
  }
}

// The terms before `end` in the order have their colors, and the rest don't.
spec fn Coloring.has_colored(self, spans: Spans, order: [u32], end: Int) -> Bool {
  @colors.size <= min(end, order.size)
    and @is_sound(spans)
    and @has_no_unused_color()
    and every at, term in order { @has(term) == (at < end) }
}

proof fn all_are_colored(coloring: Coloring, spans: Spans, order: [u32]) {
  require is_order_of(order, spans), coloring.has_colored(spans, order, order.size)
  claim coloring.colors_all_of(spans)

  pigeonhole_in_range(order, term => Int(term), 0, order.size)
}
