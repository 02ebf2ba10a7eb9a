// Colors the conflict graph greedily: each term takes the first color that no neighbor has.
//
// A term conflicts with one of a color's terms exactly when it clashes with one of their spans. So
// a block is tested against a color at once, by the spans that added a letter to its setting.

import parallel
import ./blocks { Block, Mask, block_size, both, is_empty }
import ./letters { Word }
import ./spans { SpanId, Spans, blank }

// Some of a color's spans. Any of them may be blank or repeated, which changes nothing.
type Row = [SpanId; 8]

// `recent` is filled up to `size`. Most colors have no other spans. Full rows go into a chain of
// links, which starts at `earlier`.
data Color { recent: Row = [blank; 8], size: u32 = 0, earlier: u32 = no_link }

data Link { row: Row, earlier: u32 }

const no_link = u32.max_value()

// Four of a color's spans, which are usually enough to rule out a whole block.
type Sample = [SpanId; 4]

pub type Coloring {
  // Each term's color.
  pub readonly color_of: List<u32>,
  word_count: Size,
  // For each color, the words of its setting.
  settings: List<Word> = [],
  colors: List<Color> = [],
  samples: List<Sample> = [],
  links: List<Link> = [],
}

pub fn Coloring.color_count(self) -> Size { @colors.size }

// It has an I only where all the color's terms do.
pub inline fn Coloring.setting(self, color: Size) -> [Word] { @settings.chunk(color, @word_count) }

// Of the colors before `scouted`, only the `promising` ones may have room for a term of the block.
data Prospects { block: Block, promising: List<u32>, scouted: Size }

const blocks_per_round = 8

// Colors the terms in the order given. Scouting only pays once there are many colors to rule out.
pub fn first_fit(spans: Spans, order: [u32], scout_from: Size = 4096) -> Coloring {
  var coloring = Coloring { color_of: List.filled(order.size, 0), word_count: spans.word_count() }

  // Blocks have to be colored in turn. But a color that has no room for a block never will have, so
  // other threads can rule out most colors for the next few blocks.
  for round in order.chunks(blocks_per_round * block_size) {
    scouted = if coloring.color_count() < scout_from { 0 } else { coloring.color_count() }
    parts = round.chunks(block_size).list()
    for prospects in parallel.map(parts, terms => coloring.scout(spans, terms, scouted)) {
      coloring.record(spans, prospects.block, coloring.place(spans, prospects))
    }
  }

  coloring
}

simd fn Coloring.scout(self, spans: Spans, terms: [u32], scouted: Size) -> Prospects {
  claim result.block.is_from(spans)

  block = Block(spans, terms)
  var promising = List<u32>()
  if scouted > 0 {
    fitting = block.fitting_spans(spans)
    var kept = [u32(0); batch_size]
    for start in 0..scouted by batch_size {
      count = @sift(
        min(batch_size, scouted - start),
        at => u32(start + at),
        block.all,
        fitting,
        edit kept,
      )
      for color in kept[..count] {
        if not is_empty(@fits(color, block.all, fitting)) { promising.push(color) }
      }
    }
  }

  Prospects { block, promising, scouted }
}

const batch_size = 64

// Keeps those of a batch of colors whose samples leave room for one of the terms, and counts them.
// Which those are is hard to predict, so it writes each one and then keeps it or not.
inline fn Coloring.sift(
  self,
  size: Size,
  color_at: fn(Size) -> u32,
  terms: Mask,
  fitting: [Mask],
  edit kept: [u32; batch_size],
) -> Size {
  var count: Size = 0
  for at in 0..size {
    kept[count] = color_at(at)
    count += Int(not is_empty(narrowed(terms, @samples[color_at(at)], fitting)))
  }

  count
}

// The term in this lane of a block takes this color.
data Choice { lane: u32, color: u32 }

// A block whose terms are choosing their colors.
type Placing {
  spans: read Spans,
  block: read Block,
  fitting: [Mask],
  waiting: Mask,
  choices: List<Choice> = [],
}

// Chooses a color for each term of a block. Each color is tried once, so none has to change yet.
simd fn Coloring.place(self, spans: Spans, prospects: Prospects) -> List<Choice> {
  proved require prospects.block.is_from(spans)

  var candidates = copy prospects.promising
  candidates.append(
    List.filled_by(@color_count() - prospects.scouted, at => u32(prospects.scouted + at))
  )

  block = prospects.block
  fitting = block.fitting_spans(spans)
  var placing = Placing { spans, block, fitting, waiting: block.all }, kept = [u32(0); batch_size]
  placing.choices.reserve_exact(block.terms.size)
  for batch in candidates.chunks(batch_size) {
    if is_empty(placing.waiting) { break }
    count = @sift(batch.size, at => batch[at], placing.waiting, fitting, edit kept)
    for color in kept[..count] { @colors.prefetch(color) }
    for color in kept[..count] { placing.fill(color, @fits(color, placing.waiting, fitting)) }
  }

  var new_color = u32(@color_count())
  while not is_empty(placing.waiting) {
    placing.fill(new_color, placing.waiting)
    new_color += 1
  }

  placing.choices
}

// Gives this color to the terms that it has room for, earliest first, while they're compatible.
inline fn Placing.fill(edit self, color: u32, room: Mask) {
  var fits = room
  while blocks.first_lane(fits) is some(lane) {
    @choices.push(Choice { lane: u32(lane), color })
    @waiting = blocks.without(@waiting, lane)
    fits = narrowed(both(fits, @waiting), @block.pairs[lane], @fitting)
    for id in @spans.others_of(@block.terms[lane]) { fits = both(fits, @fitting[id]) }
  }
}

// Those of the terms that are compatible with all of the color's.
inline fn Coloring.fits(self, color: Size, terms: Mask, fitting: [Mask]) -> Mask {
  var fits = narrowed(terms, @colors[color].recent, fitting), next = @colors[color].earlier
  while next != no_link and not is_empty(fits) {
    fits = narrowed(fits, @links[next].row, fitting)
    next = @links[next].earlier
  }

  fits
}

inline fn narrowed<n>(terms: Mask, ids: [SpanId; n], fitting: [Mask]) -> Mask {
  var fits = fitting[ids[0]]
  for k in 1..n { fits = both(fits, fitting[ids[k]]) }
  both(fits, terms)
}

// Adds a block's terms to their colors. The choices are in order of color, with new ones last.
simd fn Coloring.record(edit self, spans: Spans, block: Block, choices: [Choice]) {
  color_count = Int(choices[choices.size - 1].color) + 1
  @colors.grow_to(color_count, Color {})
  @samples.grow_to(color_count, [blank; 4])
  @settings.grow_to(color_count * @word_count, Word {})
  for choice in choices {
    term = block.terms[choice.lane]
    @color_of[term] = choice.color
    @add_span(choice.color, spans, block.pairs[choice.lane][0])
    @add_span(choice.color, spans, block.pairs[choice.lane][1])
    for id in spans.others_of(term) { @add_span(choice.color, spans, id) }
  }

  for choice in choices {
    recent = @colors[choice.color].recent
    @samples[choice.color] = [recent[0], recent[1], recent[2], recent[3]]
  }
}

inline fn Coloring.add_span(edit self, number: Size, spans: Spans, id: SpanId) {
  word = spans.words[id]
  edit setting = @settings[number * @word_count + spans.distinct[id].from / 64]
  adds_letters = (word.used() & ~setting.used()) != 0
  setting = Word { x: setting.x | word.x, z: setting.z | word.z }

  // A span that adds no letter is written too, and overwritten by the next. That saves a branch.
  edit color = @colors[number]
  color.recent[color.size] = id
  color.size += u32(adds_letters)
  if color.size == color.recent.size {
    @links.push(Link { row: color.recent, earlier: color.earlier })
    (color.size, color.earlier) = (0, u32(@links.size - 1))
  }
}
