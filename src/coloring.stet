// Colors the conflict graph greedily: each term takes the first color that no neighbor has.
//
// A term conflicts with one of a color's terms exactly when it clashes with one of their spans. So
// a block is tested against a color at once, by the spans that added a letter to its setting.

part proofs/coloring, proofs/greedy

import parallel
import ./blocks { Block, Mask, block_size, both, has_lane, is_empty }
import ./chunks
import ./letters { Word, agree }
import ./limits
import ./ranks { is_ascending }
import ./sorting
import ./spans { Pair, SpanId, Spans, blank, compatible_by_spans, span_at, spans_of, word_of_span }

// Some of a color's spans. Any of them may be blank or repeated, which changes nothing.
type Row = [SpanId; 8]

// `recent` is filled up to `size`. Most colors have no other spans. Full rows go into a chain of
// links, which starts at `earlier`.
data Color { recent: Row = [blank; 8], size: u32 = 0, earlier: u32 = no_link }

data Link { row: Row, earlier: u32 }

const no_link = u32.max_value()

// Four of a color's spans, which are usually enough to rule out a whole block.
type Sample = [SpanId; 4]

pub type Coloring {
  // Each term's color.
  pub readonly color_of: List<u32>,
  word_count: Size,
  // For each color, the words of its setting.
  settings: List<Word> = [],
  colors: List<Color> = [],
  samples: List<Sample> = [],
  links: List<Link> = [],
  // Whether each term has been given its color yet.
  is_colored: ProofOnly<List<Bool>>,
}

pub fn Coloring.color_count(self) -> Size { @colors.size }

// The Letter at a position of a color's setting.
pub spec fn Coloring.letter(self, color: Int, position: Int) -> Int {
  letter_in(@settings, @word_count, color, position)
}

// Every term has a color, and every color has a term. A setting has just the letters of its terms.
pub spec fn Coloring.colors_all_of(self, spans: Spans) -> Bool {
  @color_of.size == spans.pairs.size
    and @colors.size <= @color_of.size
    and @has_width(spans.width)
    and @settings.size == @colors.size * @word_count
    and (every term, color in @color_of { color < @colors.size and @measures(spans, color, term) })
    and every color in 0..@colors.size {
      (any chosen in @color_of { chosen == color }) and every position in 0..spans.width {
        @letter(color, position) == 0
          or any term, chosen in @color_of { chosen == color and spans.letter(term, position) != 0 }
      }
    }
}

// Each term has the earliest color that it fits. Any before that had a term that conflicts with it.
pub spec fn Coloring.is_greedy(self, spans: Spans, order: [u32]) -> Bool {
  every at in 0..order.size { @is_first_fit(spans, order, at) }
}

pub spec fn Coloring.is_first_fit(self, spans: Spans, order: [u32], at: Int) -> Bool {
  opaque
  every color in 0..@color_at(order, at) {
    any earlier in 0..min(at, order.size) {
      @color_at(order, earlier) == color and not spans.are_compatible(order[earlier], order[at])
    }
  }
}

// The color of the term at this place in the order, or -1.
pub spec fn Coloring.color_at(self, order: [u32], at: Int) -> Int {
  if 0 <= at < order.size and order[at] < @color_of.size { @color_of[order[at]] } else { -1 }
}

pub spec fn Coloring.has_width(self, width: Int) -> Bool {
  @word_count == max(width.ceil_div(64), 1)
}

pub spec fn Coloring.measures(self, spans: Spans, color: Int, term: Int) -> Bool {
  every position in 0..spans.width {
    spans.letter(term, position) == 0 or spans.letter(term, position) == @letter(color, position)
  }
}

pub inline fn Coloring.setting(self, color: Size) -> [Word] {
  claim result.size == @word_count
  claim every position in 0..64 * @word_count {
    result[position / 64].at(position % 64) == @letter(color, position)
  }

  @settings.chunk(color, @word_count)
}

// Of the colors before `scouted`, only the `promising` ones may have room for a term of the block.
data Prospects { block: Block, promising: List<u32>, scouted: Size }

const blocks_per_round = 8

// Colors the terms in the order given. Scouting only pays once there are many colors to rule out.
internal fn first_fit(spans: Spans, order: [u32], scout_from: Size = 4096) -> Coloring {
  proved require is_order_of(order, spans)
  claim result.colors_all_of(spans) and result.is_greedy(spans, order)
  claim never panics except [limits.check]
  claim terminates

  var coloring = Coloring {
    color_of: List.filled(order.size, 0),
    word_count: spans.word_count(),
    is_colored: proof_only(order.map(_ => false)),
  }

  // Blocks have to be colored in turn. But a color that has no room for a block never will have, so
  // other threads can rule out most colors for the next few blocks.
  for number, round in chunks.of(order, blocks_per_round * block_size) {
    spec start = number * blocks_per_round * block_size

    invariant coloring.has_colored(spans, order, start)
    invariant coloring.is_greedy_before(spans, order, start)

    spec scouting = coloring
    scouted = if coloring.color_count() < scout_from { 0 } else { coloring.color_count() }
    parts = chunks.of(round, block_size)
    for at, prospects in coloring.scout_all(spans, parts, scouted) {
      invariant coloring.has_colored(spans, order, min(start + at * block_size, start + round.size))
      invariant coloring.is_greedy_before(
        spans,
        order,
        min(start + at * block_size, start + round.size),
      )

      spec first = start + at * block_size
      prove prospects.block.terms == order[first..first + parts[at].size]
      spec before = coloring
      proof still_ruled_out(scouting, coloring, spans, prospects)
      choices = coloring.place(spans, prospects)
      coloring.record(spans, prospects.block, choices)
      proof block_is_greedy(before, coloring, spans, order, first, prospects.block, choices)
    }
  }

  proof all_are_colored(coloring, spans, order)
  coloring
}

// It lists each term once.
pub spec fn is_order_of(order: [u32], spans: Spans) -> Bool {
  order.size == spans.pairs.size
    and order.all_distinct(term => term)
    and every term in order { term < order.size }
}

fn Coloring.scout_all(self, spans: Spans, parts: [[u32]], scouted: Size) -> List<Prospects> {
  proved require @is_sound(spans), scouted <= @colors.size <= limits.most
  proved require every terms in parts { is_block_of(terms, spans) }
  claim result.size == parts.size
  claim every at, prospects in result { prospects.are_for(parts[at], spans, scouted) }
  claim every prospects in result { @rules_out_the_rest(spans, prospects) }
  claim never panics
  claim terminates

  colors = sorting.indexes(scouted)
  parallel.filled_by(parts.size, at => @scout(spans, parts[at], colors))
}

simd fn Coloring.scout(self, spans: Spans, terms: [u32], colors: [u32]) -> Prospects {
  proved require @is_sound(spans), is_block_of(terms, spans)
  proved require colors.size <= @colors.size, every at, color in colors { color == at }
  claim result.are_for(terms, spans, colors.size) and @rules_out_the_rest(spans, result)
  claim never panics
  claim terminates

  scouted = colors.size
  block = Block(spans, terms)
  var promising = List<u32>()
  if scouted > 0 {
    fitting = block.fitting_spans(spans)
    var kept = [u32(0); handful_size]
    for start in 0..scouted by handful_size {
      invariant every color in 0..min(start, scouted) {
        promising.has(color) or @shuts_out_all(spans, block, color, block.all)
      }

      handful = colors[start..min(start + handful_size, scouted)]
      count = @sift(handful, block.all, fitting, edit kept)
      proof sifted_out(self, spans, block, fitting, handful, block.all, kept[..count])
      for at, color in kept[..count] {
        invariant are_colors_between(promising, 0, if at == 0 { start } else { kept[at - 1] + 1 })
        invariant every other in 0..start + handful.size {
          promising.has(other)
            or @shuts_out_all(spans, block, other, block.all)
            or any later in at..count { kept[later] == other }
        }

        room = @fits(color, block.all, fitting)
        proof the_rest_are_shut_out(self, spans, block, fitting, color, block.all, room)
        if not is_empty(room) { promising.push(color) }
      }
    }
  }

  Prospects { block, promising, scouted }
}

const handful_size = 64

// Keeps those of a handful of colors whose samples leave room for one of the terms, and counts
// them. Which those are is hard to predict, so it writes each one and then keeps it or not.
inline fn Coloring.sift(
  self,
  handful: [u32],
  terms: Mask,
  fitting: [Mask],
  edit kept: [u32; handful_size],
) -> Size {
  proved require 0 < handful.size <= handful_size, is_ascending(handful)
  proved require every color in handful { color < @samples.size }
  proved require every sample in @samples {
    every id in sample { id < fitting.size }
  }

  claim result <= handful.size
    and are_colors_between(kept[..result], handful[0], handful[handful.size - 1] + 1)
  claim every color in handful { kept[..result].has(color) or @misses(color, terms, fitting) }
  claim never panics

  var count: Size = 0
  for at, color in handful {
    invariant count <= at and every later in 0..count {
      every earlier in 0..later { kept[earlier] < kept[later] }
    }

    kept[count] = color
    count += Int(not is_empty(narrowed(terms, @samples[color], fitting)))
  }

  count
}

// The term in this lane of a block takes this color.
data Choice { lane: u32, color: u32 }

// A block whose terms are choosing their colors.
type Placing {
  spans: read Spans,
  block: read Block,
  fitting: [Mask],
  waiting: Mask,
  choices: List<Choice> = [],
}

// Chooses a color for each term of a block. Each color is tried once, so none has to change yet.
simd fn Coloring.place(self, spans: Spans, prospects: Prospects) -> List<Choice> {
  proved require prospects.block.is_from(spans), @is_sound(spans)
  proved require @colors.size + prospects.block.terms.size <= limits.most
  proved require are_colors_between(prospects.promising, 0, prospects.scouted),
    prospects.scouted <= @colors.size
  proved require @rules_out_the_rest(spans, prospects)
  claim @can_take(result, spans, prospects.block) and @are_earliest(result, spans, prospects.block)
  claim terminates
  claim never panics

  var candidates = copy prospects.promising
  candidates.append(
    List.filled_by(@color_count() - prospects.scouted, at => u32(prospects.scouted + at))
  )

  block = prospects.block
  fitting = block.fitting_spans(spans)
  var placing = Placing { spans, block, fitting, waiting: block.all }, kept = [u32(0); handful_size]
  placing.choices.reserve_exact(block.terms.size)
  proof only_candidates_are_open(self, spans, prospects, candidates)
  for start in 0..candidates.size by handful_size {
    invariant placing.is_sound(
      if start < candidates.size { candidates[start] } else { @colors.size }
    )

    invariant every color in 0..@colors.size {
      @is_done_with(placing.choices, spans, block, color)
        or any later in start..candidates.size { candidates[later] == color }
    }

    proof none_left_waiting(self, placing, candidates[start])
    if is_empty(placing.waiting) { break }
    handful = candidates[start..min(start + handful_size, candidates.size)]
    count = @sift(handful, placing.waiting, fitting, edit kept)
    proof sifted_out(self, spans, block, fitting, handful, placing.waiting, kept[..count])
    proof shut_colors_are_done(self, placing, handful[0])
    for color in kept[..count] { @colors.prefetch(color) }
    for at, color in kept[..count] {
      invariant placing.is_for(spans, block, fitting) and @admits_all(placing.choices, spans, block)
      invariant placing.is_sound(if at == 0 { handful[0] } else { kept[at - 1] + 1 })
      invariant every other in 0..@colors.size {
        @is_done_with(placing.choices, spans, block, other)
          or (any later in at..count { kept[later] == other })
          or any later in start + handful_size..candidates.size { candidates[later] == other }
      }

      spec before = placing
      room = @fits(color, placing.waiting, fitting)
      proof the_rest_are_shut_out(self, spans, block, fitting, color, placing.waiting, room)
      proof room_is_admitted(self, spans, block, fitting, color, room)
      placing.fill(color, room)
      proof one_more_done(self, before, placing, color, room)
    }
  }

  var new_color = u32(@color_count())
  while not is_empty(placing.waiting) {
    invariant @colors.size <= new_color <= @colors.size + placing.choices.size
    invariant every color in @colors.size..new_color {
      any choice in placing.choices { choice.color == color }
    }

    invariant every color in 0..new_color { @is_done_with(placing.choices, spans, block, color) }
    decreases block_size - placing.choices.size

    spec before = placing
    proof new_color_admits(self, spans, new_color)
    placing.fill(new_color, placing.waiting)
    proof one_more_done(self, before, placing, new_color, before.waiting)
    new_color += 1
  }

  placing.choices
}

// Gives this color to the terms that it has room for, earliest first, while they're compatible.
inline fn Placing.fill(edit self, color: u32, room: Mask) {
  proved require @block.is_from(@spans), @block.are_fitting(@fitting, @spans), @is_sound(color)
  proved require every lane in 0..block_size {
    if has_lane(room, lane) { has_lane(@waiting, lane) }
  }

  proved require color <= limits.most

  claim @is_for(old @spans, old @block, old @fitting) and @is_sound(color + 1)
  claim adds_choices(@choices, old @choices, color, room)
  claim every lane in 0..block_size {
    if has_lane(room, lane) { settles(@choices, @spans, @block, color, lane) }
  }

  claim @choices.size > old @choices.size
    or every lane in 0..block_size { not has_lane(room, lane) }
  claim never panics

  var fits = room
  while blocks.first_lane(fits) is some(lane) {
    // Each term is waiting or has chosen, and those that chose alike are compatible.
    invariant @is_sound(color + 1) and adds_choices(@choices, old @choices, color, room)
    invariant every other in 0..block_size {
      if has_lane(fits, other) {
        has_lane(room, other) and has_lane(@waiting, other) and @suits(color, other)
      }
    }

    invariant every other in 0..block_size {
      if has_lane(room, other) {
        has_lane(fits, other) or settles(@choices, @spans, @block, color, other)
      }
    }

    decreases block_size - @choices.size

    spec before = self
    @choices.push(Choice { lane: u32(lane), color })
    @waiting = blocks.without(@waiting, lane)
    proof one_more_choice(before, self, color, lane)
    fits = @compatible_with(lane, both(fits, @waiting))
  }
}

// Those of the terms that are compatible with the one in this lane.
inline fn Placing.compatible_with(self, lane: Size, terms: Mask) -> Mask {
  proved require @block.is_from(@spans),
    @block.are_fitting(@fitting, @spans),
    lane < @block.terms.size
  claim every other in 0..block_size {
    has_lane(result, other)
      == (has_lane(terms, other)
        and other < @block.terms.size
        and @spans.are_compatible(@block.terms[lane], @block.term_in(other)))
  }

  claim never panics

  spec ids = @spans.ids_of(@block.terms[lane])
  proof spans_of(@spans, @block.terms[lane])
  var fits = narrowed(terms, @block.pairs[lane], @fitting)
  for at, id in @spans.others_of(@block.terms[lane]) {
    invariant is_narrowed(fits, terms, ids[..at + 2], @fitting)
    invariant keeps_fitting(fits, terms, ids, @fitting)

    fits = both(fits, @fitting[id])
  }

  prove every other in 0..block_size {
    has_lane(fits, other)
      == (has_lane(terms, other)
        and other < @block.terms.size
        and @spans.are_compatible(@block.terms[lane], @block.term_in(other)))
  } by {
    compatible_by_spans(@spans, @block.terms[lane], @block.term_in(other))
  }

  fits
}

// Those of the terms that are compatible with all of the color's.
inline fn Coloring.fits(self, color: Size, terms: Mask, fitting: [Mask]) -> Mask {
  proved require @are_linked()
  proved require color < @colors.size, @are_ids_below(fitting.size)
  claim is_narrowed(result, terms, @held(color), fitting)
  claim keeps_fitting(result, terms, @tried(color), fitting)
  claim never panics

  var fits = narrowed(terms, @colors[color].recent, fitting), next = @colors[color].earlier
  while next != no_link and not is_empty(fits) {
    invariant every lane in 0..block_size {
      if has_lane(fits, lane) {
        has_lane(terms, lane) and every id in @held(color) {
          has_span(fitting, id, lane) or chain(@links, next).has(id)
        }
      }
    }

    invariant every id in chain(@links, next) { @tried(color).has(id) }
    decreases if next == no_link { 0 } else { Int(next) + 1 }

    fits = narrowed(fits, @links[next].row, fitting)
    next = @links[next].earlier
  }

  fits
}

inline fn narrowed<n>(terms: Mask, ids: [SpanId; n], fitting: [Mask]) -> Mask {
  proved require n > 0, every id in ids { id < fitting.size }
  claim is_narrowed(result, terms, ids, fitting) and keeps_fitting(result, terms, ids, fitting)
  claim never panics

  var fits = fitting[ids[0]]
  for k in 1..n {
    invariant is_narrowed(fits, fits, ids[..k], fitting)
      and keeps_fitting(fits, terms, ids, fitting)

    fits = both(fits, fitting[ids[k]])
  }

  both(fits, terms)
}

// Adds a block's terms to their colors. The choices are in order of color, with new ones last.
simd fn Coloring.record(edit self, spans: Spans, block: Block, choices: [Choice]) {
  proved require @is_sound(spans),
    @has_no_unused_color(),
    block.is_from(spans),
    @can_take(choices, spans, block)
  proved require block.terms.size > 0, block.terms.all_distinct(term => term)
  proved require every term in block.terms { not @has(term) }
  proved require @colors.size + block.terms.size <= limits.most
  claim @is_sound(spans) and @has_no_unused_color()
  claim old @colors.size <= @colors.size <= old @colors.size + block.terms.size
  claim @extends(old self) and @has_all(choices, block)
  claim every term in 0..spans.size() {
    @has(term) == ((old self).has(term) or any new in block.terms { new == term })
  }

  claim never panics except [limits.check]
  claim terminates

  spec before = self
  color_count = Int(choices[choices.size - 1].color) + 1
  @colors.grow_to(color_count, Color {})
  @samples.grow_to(color_count, [blank; 4])
  @settings.grow_to(color_count * @word_count, Word {})
  proof new_colors_are_blank(before, self, spans)
  for at, choice in choices {
    invariant @is_sound(spans) and @colors.size == max(color_count, before.colors.size)
    invariant @is_recording(before, spans, block, choices, at)

    spec earlier = self
    @add_term(spans, block.terms[choice.lane], block.pairs[choice.lane], choice.color)
    proof one_more_recorded(before, earlier, self, spans, block, choices, at)
  }

  proof all_are_recorded(before, self, spans, block, choices)
  for choice in choices {
    invariant @samples.size == @colors.size and every sample in @samples { are_ids(sample, spans) }
    invariant @are_samples_own(spans)

    recent = @colors[choice.color].recent
    @samples[choice.color] = [recent[0], recent[1], recent[2], recent[3]]
  }
}

inline fn Coloring.add_term(edit self, spans: Spans, term: Size, pair: Pair, color: u32) {
  proved require @is_sound(spans),
    term < spans.size(),
    pair == spans.pairs[term],
    color < @colors.size
  proved require not @has(term), @admits(spans, color, term)
  claim @is_sound(spans) and @adds_term(old self, spans, color, term)
  claim never panics except [limits.check]

  spec before = self
  spec ids = spans.ids_of(term)
  proof spans_of(spans, term)
  @add_span(color, spans, pair[0])
  @add_span(color, spans, pair[1])
  for at, id in spans.others_of(term) {
    invariant @is_well_formed(spans) and @changes_one_setting(before, color)
    invariant @has_part_of_term(before, spans, color, term, ids[..at + 2])

    prove id == ids[at + 2]
    @add_span(color, spans, id)
  }

  @color_of[term] = color
  @is_colored = proof_only(@is_colored.with_item_at(term, true))
  proof term_is_added(before, self, spans, color, term)
}

inline fn Coloring.add_span(edit self, number: Size, spans: Spans, id: SpanId) {
  proved require @is_well_formed(spans), number < @colors.size, id < spans.distinct.size
  proved require every position: Int {
    agree(@letter(number, position), spans.span_letter(id, position))
  }

  claim @is_well_formed(spans) and @changes_one_setting(old self, number)
  claim @adds_span(old self, spans, number, id)
  claim never panics except [limits.check]

  spec before = self
  word = spans.words[id]
  place = number * @word_count + spans.distinct[id].from / 64
  setting = @settings[place]
  adds_letters = (word.used() & ~setting.used()) != 0
  @settings[place] = Word { x: setting.x | word.x, z: setting.z | word.z }
  proof setting_gains_span(before, self, spans, number, id, adds_letters)

  @hold(number, id, adds_letters)
  proof span_is_held(before, self, spans, number, id)
  proof span_is_own(before, self, spans, number, id)
}

// A span that adds no letter is written too, and overwritten by the next. That saves a branch.
inline fn Coloring.hold(edit self, number: Size, id: SpanId, adds_letters: Bool) {
  proved require @are_linked(), number < @colors.size
  claim @are_linked() and @colors.size == old @colors.size
  claim identical(self, Coloring { ..old self, colors: @colors, links: @links })
  claim every limit: Int {
    if id < limit and (old self).are_ids_below(limit) { @are_ids_below(limit) }
  }

  claim every color in 0..@colors.size {
    every held in (old self).held(color) { @held(color).has(held) }
  }

  claim every color in 0..@colors.size {
    every tried in @tried(color) {
      (old self).tried(color).has(tried) or (color == number and tried == id)
    }
  }

  claim if adds_letters { @held(number).has(id) }
  claim never panics except [limits.check]

  edit color = @colors[number]
  color.recent[color.size] = id
  color.size += u32(adds_letters)
  if color.size == color.recent.size {
    limits.check(@links.size)
    @links.push(Link { row: color.recent, earlier: color.earlier })
    (color.size, color.earlier) = (0, u32(@links.size - 1))
  }
}
