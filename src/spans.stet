// Cuts terms into spans, so that work on a span is shared by all the terms that have it.
//
// A span is a stretch of letters that aren't I, with only Zs between its first and its last. A term
// never has more spans than letters. One from a molecule has two however long its runs of Zs are,
// and a hundred thousand of those have only a few thousand different spans among them.

import masks
import parallel
import cpu/simd512
import ./letters { Letter, Word }
import ./ranks

// A letter at a position, as 4 * position + letter.
pub type Factor = Size

pub inline fn z_at(position: Size) -> Factor { 4 * position + 2 }

// A span stays within one word of 64 positions. With one letter, `first` and `last` are the same.
pub data Span { first: Factor, last: Factor, word: Word }

// An index into `Spans.distinct`.
pub type SpanId = u32

pub type Spans {
  pub readonly width: Size,
  // In order of position, and then of length.
  pub readonly distinct: List<Span>,
  // Term t's spans are ids[starts[t]..starts[t + 1]], from left to right.
  ids: List<SpanId>,
  starts: List<Size>,
}

// The number of terms.
pub fn Spans.size(self) -> Size { @starts.size - 1 }

pub inline fn Spans.of(self, term: Size) -> [SpanId] { @ids[@starts[term]..@starts[term + 1]] }

// A term with a smaller key comes earlier in the alphabet. The key is made of the first two letters
// that aren't I, which saves reading through a wide term's Is.
pub fn Spans.alphabetical_key(self, term: Size) -> u64 {
  ids = @of(term)
  if ids.is_empty() { return 0 }

  span = @distinct[ids[0]]
  second = match span.last / 4 - span.first / 4 {
    0 => if ids.size > 1 { @alphabetical_rank(@distinct[ids[1]].first) } else { 0 }
    1 => @alphabetical_rank(span.last)
    else => @alphabetical_rank(z_at(span.first / 4 + 1))
  }

  (@alphabetical_rank(span.first) << 32) | (second << (32 - (3 * @width).bit_width()))
}

// I comes first in the alphabet, so the more of them there are before a letter, the lower it ranks.
fn Spans.alphabetical_rank(self, factor: Factor) -> u64 {
  u64(3 * (@width - 1 - factor / 4) + [0, 1, 3, 2][factor % 4])
}

// A span as one number: its position, 6 bits for its length less one, and its two end letters.
type Code = Size

const codes_per_position = 1 << 10

inline fn code_of(position: Size, further: Size, first: Letter, last: Letter) -> Code {
  position * codes_per_position + 16 * further + 4 * first + last
}

fn span_of(code: Code) -> Span {
  from = code / codes_per_position
  to = from + code / 16 % 64
  (first, last) = (u64(code / 4 % 4), u64(code % 4))
  (first_bit, last_bit) = (u64(1) << (from % 64), u64(1) << (to % 64))
  word = Word {
    x: (first % 2 * first_bit) | (last % 2 * last_bit),
    z: (first / 2 * first_bit) | (last / 2 * last_bit) | ((last_bit - first_bit) & ~first_bit),
  }

  Span { first: 4 * from + Int(first), last: 4 * to + Int(last), word }
}

// The spans of some terms, and where each term's spans end.
data Cut { codes: List<Code>, ends: List<Size> }

// The strings have to be of I, X, Y and Z, and all of one width.
pub fn Spans.new(strings: [Str]) -> Spans {
  width = if strings.is_empty() { 0 } else { strings[0].size }
  cuts =
    parallel.map(strings.chunks(letters.terms_per_job(width)).list(), some_terms => cut(some_terms))

  var marks = ranks.Marks(width * codes_per_position)
  for part in cuts {
    for code in part.codes { marks.add(code) }
  }

  in_use = marks.ranked()
  var ids = List<SpanId>(), starts: List<Size> = [0]
  ids.reserve_exact(cuts.sum(part => part.codes.size))
  starts.reserve_exact(strings.size)
  for part in cuts {
    done = ids.size
    for end in part.ends { starts.push(done + end) }
    for code in part.codes { ids.push(SpanId(in_use.rank_of(code))) }
  }

  Spans { width, distinct: in_use.map(span_of), ids, starts }
}

simd fn cut(strings: [Str]) -> Cut {
  simd512.enable()
  var codes = List<Code>(), ends = List<Size>()
  codes.reserve(2 * strings.size)
  ends.reserve(strings.size)
  for string in strings {
    for start in 0..string.size by 64 {
      if string.size > 64 and letters.is_blank_at(string, start) { continue }
      cut_word(letters.word_at(string, start), start, edit codes)
    }

    ends.push(codes.size)
  }

  Cut { codes, ends }
}

inline fn cut_word(word: Word, start: Size, edit codes: List<Code>) {
  // A span ends at the next X or Y, or else at the last letter before an I.
  before_blank = word.used() & ~(word.used() >> 1)
  var left = word.used()
  while left != 0 {
    first = masks.first_set_bit(left)
    ends = (before_blank & left) | (word.x & masks.clear_first_set_bit(left))
    last = masks.first_set_bit(ends)
    codes.push(code_of(start + first, last - first, word.letter(first), word.letter(last)))
    left &= ~(ends ^ (ends - 1))
  }
}
