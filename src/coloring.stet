// Colors the conflict graph greedily: each term takes the first color that no neighbor has.
//
// A term conflicts with one of a color's terms exactly when it clashes with one of their spans. So
// a block is tested against a color at once, by the spans that added a letter to its setting.

import parallel
import ./blocks { Block, Mask, block_size, both, is_empty }
import ./letters { Word }
import ./spans { SpanId, Spans, blank }

// Four of a color's spans, filled up with blanks.
type Row = [SpanId; 4]

// A row after a color's first. `previous` is the index of the one before it, unless that's the
// first.
data Link { row: Row, previous: u32 }

data Chain { span_count: u32 = 0, latest: u32 = no_link }

const no_link = u32.max_value()

pub type Coloring {
  // Each term's color.
  pub readonly colors: List<u32>,
  word_count: Size,
  // For each color, the words of its setting.
  settings: List<Word> = [],
  // A color's first row usually rules out a whole block, so those are kept side by side.
  first_rows: List<Row> = [],
  chains: List<Chain> = [],
  links: List<Link> = [],
}

pub fn Coloring.color_count(self) -> Size { @first_rows.size }

// It has an I only where all the color's terms do.
pub inline fn Coloring.setting(self, color: Size) -> [Word] { @settings.chunk(color, @word_count) }

// The colors from before `scouted` that may have room for one of the block's terms are `promising`.
data Prospects { block: Block, promising: List<u32>, scouted: Size }

const blocks_per_round = 8

// Colors the terms in the order given. Scouting only pays once there are many colors to rule out.
pub fn first_fit(spans: Spans, order: [u32], scout_from: Size = 4096) -> Coloring {
  var coloring = Coloring { colors: List.filled(order.size, 0), word_count: spans.word_count() }

  // Blocks have to be colored in turn. But a color that has no room for a block never will have, so
  // other threads can rule out most colors for the next few blocks.
  for round in order.chunks(blocks_per_round * block_size) {
    scouted = if coloring.color_count() < scout_from { 0 } else { coloring.color_count() }
    parts = round.chunks(block_size).list()
    for at, prospects in parallel.map(parts, terms => coloring.scout(spans, terms, scouted)) {
      coloring.color_block(spans, parts[at], prospects)
    }
  }

  coloring
}

simd fn Coloring.scout(self, spans: Spans, terms: [u32], scouted: Size) -> Prospects {
  block = Block(spans, terms)
  var promising = List<u32>()
  if scouted > 0 {
    fitting = block.fitting_spans(spans)
    all = block.all
    promising = List.filled(scouted, 0)
    var count = 0
    for color, row in @first_rows[..scouted] {
      promising[count] = u32(color)
      count += Int(not is_empty(narrowed(all, row, fitting)))
    }

    promising.truncate(count)
    promising.retain(color => not is_empty(@fits(color, all, fitting)))
  }

  Prospects { block, promising, scouted }
}

simd fn Coloring.color_block(edit self, spans: Spans, terms: [u32], prospects: Prospects) {
  fitting = prospects.block.fitting_spans(spans)
  var waiting = prospects.block.all, tried = 0
  while not is_empty(waiting) {
    color: Size = if tried < prospects.promising.size {
      prospects.promising[tried]
    } else {
      prospects.scouted + tried - prospects.promising.size
    }

    tried += 1
    if color == @color_count() { @add_color() }

    // Every term that fits moves to this color, earliest first.
    var fits = @fits(color, waiting, fitting)
    while blocks.first_lane(fits) is some(lane) {
      waiting = blocks.without(waiting, lane)
      fits = blocks.without(fits, lane)
      @colors[terms[lane]] = u32(color)
      spans.each_of(terms[lane], id => {
        fits = both(fits, fitting[id])
        @add_span(color, spans, id)
      })
    }
  }
}

// Those of the terms that are compatible with all of the color's.
inline fn Coloring.fits(self, color: Size, terms: Mask, fitting: [Mask]) -> Mask {
  var fits = narrowed(terms, @first_rows[color], fitting)
  if is_empty(fits) { return fits }

  var next = @chains[color].latest
  while next != no_link and not is_empty(fits) {
    fits = narrowed(fits, @links[next].row, fitting)
    next = @links[next].previous
  }

  fits
}

inline fn narrowed(terms: Mask, row: Row, fitting: [Mask]) -> Mask {
  both(both(terms, both(fitting[row[0]], fitting[row[1]])), both(fitting[row[2]], fitting[row[3]]))
}

inline fn Coloring.add_color(edit self) {
  for _ in 0..@word_count { @settings.push(Word {}) }
  @first_rows.push([blank; 4])
  @chains.push(Chain {})
}

inline fn Coloring.add_span(edit self, color: Size, spans: Spans, id: SpanId) {
  span = spans.distinct[id]
  edit setting = @settings[color * @word_count + span.from / 64]
  if (span.word.used() & ~setting.used()) == 0 { return }
  setting = Word { x: setting.x | span.word.x, z: setting.z | span.word.z }

  edit chain = @chains[color]
  if chain.span_count < 4 {
    @first_rows[color][chain.span_count] = id
  } else {
    if chain.span_count % 4 == 0 {
      @links.push(Link { row: [blank; 4], previous: chain.latest })
      chain.latest = u32(@links.size - 1)
    }

    @links[chain.latest].row[chain.span_count % 4] = id
  }

  chain.span_count += 1
}
