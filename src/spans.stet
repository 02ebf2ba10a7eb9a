// Cuts terms into spans, so that work on a span is shared by all the terms that have it.
//
// A span is a stretch of letters that aren't I, with only Zs between its first and its last. A term
// never has more spans than letters. One from a molecule has two however long its runs of Zs are,
// and a hundred thousand of those have only a few thousand different spans among them.

import masks
import parallel
import cpu/simd512
import ./letters { Letter, Word }
import ./ranks

// A span stays within one word of 64 positions. Its last letter is `further` on from its first.
pub data Span { from: u32, further: u8 where it < 64, first: Letter, last: Letter }

pub inline fn Span.to(self) -> Size { Int(@from) + @further }

fn Span.word(self) -> Word {
  (first, last) = (u64(@first), u64(@last))
  (first_bit, last_bit) = (u64(1) << (@from % 64), u64(1) << (@to() % 64))
  Word {
    x: (first % 2 * first_bit) | (last % 2 * last_bit),
    z: (first / 2 * first_bit) | (last / 2 * last_bit) | ((last_bit - first_bit) & ~first_bit),
  }
}

// An index into `Spans.distinct`.
pub type SpanId = u32

// The span with no letters, which every term fits.
pub const blank: SpanId = 0

// A term's first two spans, from the left. If it has fewer, the others are blank.
pub type Pair = [SpanId; 2]

pub type Spans {
  pub readonly width: Size,
  // In order of position, and then of length.
  pub readonly distinct: List<Span>,
  // The letters of each of those, in its own word.
  pub readonly words: List<Word>,
  pub readonly pairs: List<Pair>,
  // Term t's other spans are others[starts[t]..starts[t + 1]]. Both are empty if no term has any.
  others: List<SpanId>,
  starts: List<Size>,
}

// The number of terms.
pub fn Spans.size(self) -> Size { @pairs.size }

// The number of words in a term. A blank span needs one too.
pub fn Spans.word_count(self) -> Size { max(@width.ceil_div(64), 1) }

// Whether any term has more than two spans.
pub inline fn Spans.has_others(self) -> Bool { not @starts.is_empty() }

// A term's spans after its first two.
pub inline fn Spans.others_of(self, term: Size) -> [SpanId] {
  if @has_others() { @others[@starts[term]..@starts[term + 1]] } else { @others }
}

pub inline fn Spans.each_of(self, term: Size, visit: fn(SpanId)) {
  visit(@pairs[term][0])
  visit(@pairs[term][1])
  for id in @others_of(term) { visit(id) }
}

// The term's span at this place from the left, or the blank one after its last.
inline fn Spans.nth_of(self, term: Size, place: Size) -> SpanId {
  if place < 2 { @pairs[term][place] } else { @others_of(term).get(place - 2) else blank }
}

// Whether, at some position, the two terms have different letters and neither is I.
pub fn Spans.clash(self, a: Size, b: Size) -> Bool {
  var done_a: Size = 0, done_b: Size = 0
  loop {
    (id_a, id_b) = (@nth_of(a, done_a), @nth_of(b, done_b))
    if id_a == blank or id_b == blank { return false }

    (span_a, span_b) = (@distinct[id_a], @distinct[id_b])
    if @words[id_a].clashes(@words[id_b]) and span_a.from / 64 == span_b.from / 64 { return true }
    done_a += Int(span_a.to() <= span_b.to())
    done_b += Int(span_b.to() <= span_a.to())
  }
}

pub inline fn Spans.is_all_i(self, term: Size) -> Bool { @pairs[term][0] == blank }

// A term with a smaller key comes earlier in the alphabet. The key is made of the first two letters
// that aren't I, which saves reading through a wide term's Is.
pub fn Spans.alphabetical_key(self, term: Size) -> u64 {
  (span, next) = (@distinct[@pairs[term][0]], @distinct[@pairs[term][1]])
  second = match span.further {
    0 => @alphabetical_rank(next.from, next.first)
    1 => @alphabetical_rank(span.to(), span.last)
    else => @alphabetical_rank(span.from + 1, letters.z)
  }

  (@alphabetical_rank(span.from, span.first) << 32) | (second << (32 - (3 * @width).bit_width()))
}

// I comes first in the alphabet, so the more of them there are before a letter, the lower it ranks.
fn Spans.alphabetical_rank(self, position: Size, letter: Letter) -> u64 {
  if letter == 0 { 0 } else { u64(3 * (@width - 1 - position) + [0, 1, 3, 2][letter]) }
}

// A span as one number: its position, 6 bits for its length less one, and its two end letters. The
// blank span's is 0.
type Code = Int

const codes_per_position = 1 << 10

inline fn code_of(position: Size, further: Int, first: Letter, last: Letter) -> Code {
  position * codes_per_position + 16 * further + 4 * Int(first) + Int(last)
}

fn span_of(code: Size) -> Span {
  Span {
    from: u32(code / codes_per_position),
    further: u8(code / 16 % 64),
    first: u8(code / 4 % 4),
    last: u8(code % 4),
  }
}

// The spans of some terms. `ends` says where each term's others end, up to the last that has any.
data Cut { pairs: List<[Code; 2]>, others: List<Code>, ends: List<Size> }

// The strings have to be of I, X, Y and Z, and all of one width.
pub simd fn Spans.new(strings: [Str]) -> Spans {
  width = if strings.is_empty() { 0 } else { strings[0].size }
  cuts = parallel.map(strings.chunks(letters.terms_per_job(width)).list(), job => cut(job))

  var marks = ranks.Marks(max(width, 1) * codes_per_position)
  marks.add(0)
  for part in cuts {
    for pair in part.pairs {
      marks.add(pair[0])
      marks.add(pair[1])
    }

    for code in part.others { marks.add(code) }
  }

  in_use = marks.ranked()
  other_count = cuts.sum(part => part.others.size)
  var pairs = List<Pair>(), others = List<SpanId>(), starts = List<Size>()
  pairs.reserve_exact(strings.size)
  others.reserve_exact(other_count)
  if other_count > 0 { starts.push(0) }
  for part in cuts {
    for pair in part.pairs {
      pairs.push([SpanId(in_use.rank_of(pair[0])), SpanId(in_use.rank_of(pair[1]))])
    }

    if other_count == 0 { continue }
    for end in part.ends { starts.push(others.size + end) }
    for code in part.others { others.push(SpanId(in_use.rank_of(code))) }
    starts.grow_to(pairs.size + 1, others.size)
  }

  distinct = in_use.map(span_of)
  Spans { width, distinct, words: distinct.map(span => span.word()), pairs, others, starts }
}

simd fn cut(strings: [Str]) -> Cut {
  simd512.enable()
  var pairs = List.filled(strings.size, [0; 2]), others = List<Code>(), ends = List<Size>()
  for term, string in strings {
    if term + 8 < strings.size { letters.prefetch(strings[term + 8]) }
    var count = 0
    letters.each_word(string, (start, word) => {
      // A span ends at the next X or Y, or else at the last letter before an I.
      before_i = word.used() & ~(word.used() >> 1)
      var left = word.used()
      while left != 0 {
        first = masks.first_set_bit(left)
        stops = (before_i & left) | (word.x & masks.clear_first_set_bit(left))
        last = masks.first_set_bit(stops)
        left &= ~(stops ^ (stops - 1))

        code = code_of(start + first, last - first, word.letter(first), word.letter(last))
        if count < 2 {
          pairs[term][count] = code
        } else {
          if count == 2 { ends.grow_to(term + 1, others.size) }
          others.push(code)
          ends[term] = others.size
        }

        count += 1
      }
    })
  }

  Cut { pairs, others, ends }
}
