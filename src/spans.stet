// Cuts terms into spans, so that work on a span is shared by all the terms that have it.
//
// A span is a stretch of letters that aren't I, with only Zs between its first and its last. A term
// never has more spans than letters. One from a molecule has two however long its runs of Zs are,
// and a hundred thousand of those have only a few thousand different spans among them.

part proofs/spans

import masks
import parallel
import cpu/simd512
import ./rules
import ./chunks
import ./letters { Letter, Word, agree, letter_at }
import ./limits
import ./ranks

// A span stays within one word of 64 positions. Its last letter is `further` on from its first.
pub data Span { from: u32, further: u8 where it < 64, first: Letter, last: Letter }

pub inline fn Span.to(self) -> Size { Int(@from) + @further }

// A span's place and its ends, whether it's held as a Span or as a Code.
pub spec data Stretch { from: Int, to: Int, first: Int, last: Int }

pub spec fn Span.stretch(self) -> Stretch {
  Stretch { from: @from, to: Int(@from) + @further, first: @first, last: @last }
}

// Its Letter at a position, which is I outside it.
pub spec fn Stretch.at(self, position: Int) -> Int {
  if position < @from or position > @to {
    0
  } else if position == @from {
    @first
  } else if position == @to {
    @last
  } else {
    letters.z
  }
}

// Whether it has no letter but this one. The blank span has none at all.
pub inline fn Span.has_only(self, letter: Letter) -> Bool {
  @first == 0 or (@first == letter and @last == letter and (@further < 2 or letter == letters.z))
}

fn Span.word(self) -> Word {
  claim if @stretch().is_blank() or @stretch().is_real() { @stretch().is_in(result) }

  (first, last) = (u64(@first), u64(@last))
  (first_bit, last_bit) = (u64(1) << (@from % 64), u64(1) << (@to() % 64))
  Word {
    x: (first % 2 * first_bit) | (last % 2 * last_bit),
    z: (first / 2 * first_bit) | (last / 2 * last_bit) | ((last_bit - first_bit) & ~first_bit),
  }
}

// An index into `Spans.distinct`.
pub type SpanId = u32

// The span with no letters, which every term fits.
pub const blank: SpanId = 0

// A term's first two spans, from the left. If it has fewer, the others are blank.
pub type Pair = [SpanId; 2]

pub type Spans {
  pub readonly width: Size,
  // In order of position, and then of length.
  pub readonly distinct: List<Span>,
  // The letters of each of those, in its own word.
  pub readonly words: List<Word>,
  pub readonly pairs: List<Pair>,
  // Term t's other spans are others[starts[t]..starts[t + 1]]. Both are empty if no term has any.
  others: List<SpanId>,
  starts: List<Size>,
  // The terms that were cut.
  pub readonly texts: ProofOnly<List<List<u8>>>,
}
  claim @texts.size == @pairs.size and every text in @texts { text.size == @width }
  claim max(3 * @width, max(@pairs.size, @distinct.size)) <= limits.most
  claim is_table(@distinct, @words, @width)
  claim are_starts(@starts, @pairs.size, @others.size)
  claim every term in 0..@pairs.size {
    spell(ids_in(@pairs, @others, @starts, term), stretches_of(@distinct), @texts[term])
  }

// A term's Letter at a position.
pub spec fn Spans.letter(self, term: Int, position: Int) -> Int {
  if 0 <= term < @texts.size { letter_at(@texts[term], position) } else { 0 }
}

// A span's Letter at a position, which is I outside the span.
pub spec fn Spans.span_letter(self, id: Int, position: Int) -> Int {
  if 0 <= id < @distinct.size { @distinct[id].stretch().at(position) } else { 0 }
}

// All of a term's spans, from the left.
pub spec fn Spans.ids_of(self, term: Int) -> [SpanId] { ids_in(@pairs, @others, @starts, term) }

// The term has the span's letter or an I at each of its positions.
pub spec fn Spans.fits(self, id: Int, term: Int) -> Bool {
  opaque
  0 <= id < @distinct.size
    and every position in Int(@distinct[id].from)..@distinct[id].stretch().to + 1 {
      agree(@span_letter(id, position), @letter(term, position))
    }
}

pub spec fn Spans.are_compatible(self, a: Int, b: Int) -> Bool {
  opaque
  every position in 0..@width { agree(@letter(a, position), @letter(b, position)) }
}

// The number of terms.
pub fn Spans.size(self) -> Size { @pairs.size }

// The number of words in a term. A blank span needs one too.
pub fn Spans.word_count(self) -> Size { max(@width.ceil_div(64), 1) }

// Whether any term has more than two spans.
pub inline fn Spans.has_others(self) -> Bool { not @starts.is_empty() }

// A term's spans after its first two.
pub inline fn Spans.others_of(self, term: Size) -> [SpanId] {
  claim if term < @size() { @ids_of(term) == @pairs[term] + result }

  if @has_others() { @others[@starts[term]..@starts[term + 1]] } else { @others }
}

// The term's span at this place from the left, or the blank one after its last.
inline fn Spans.nth_of(self, term: Size, place: Size) -> SpanId {
  proved require term < @size()
  claim result == (@ids_of(term).get(place) else blank)

  if place < 2 { @pairs[term][place] } else { @others_of(term).get(place - 2) else blank }
}

// Whether, at some position, the two terms have different letters and neither is I.
internal fn Spans.clash(self, a: Size, b: Size) -> Bool {
  proved require a < @size(), b < @size()
  claim result == not @are_compatible(a, b)
  claim never panics
  claim terminates

  var done_a: Size = 0, done_b: Size = 0
  loop {
    // A span that's been passed agrees with all of the other term's.
    invariant @are_cleared(a, b, done_a, done_b)
    decreases @ids_of(a).size + @ids_of(b).size - done_a - done_b

    (id_a, id_b) = (@nth_of(a, done_a), @nth_of(b, done_b))
    proof next_spans(self, a, b, done_a, done_b, id_a, id_b)
    if id_a == blank or id_b == blank { return false }

    (span_a, span_b) = (@distinct[id_a], @distinct[id_b])
    proof words_agree(self, id_a, id_b)
    if @words[id_a].clashes(@words[id_b]) and span_a.from / 64 == span_b.from / 64 { return true }
    done_a += Int(span_a.to() <= span_b.to())
    done_b += Int(span_b.to() <= span_a.to())
  }
}

pub inline fn Spans.is_all_i(self, term: Size) -> Bool {
  require term < @size()
  claim result == every position in 0..@width { @letter(term, position) == 0 }

  @pairs[term][0] == blank
}

// For each term, a key that's only smaller than another's if it comes earlier in the alphabet. It's
// made of the term's first two spans, high bits first, which saves reading its letters.
pub fn Spans.alphabetical_keys(self) -> List<u64> {
  claim result.size == @size()
  claim never panics
  claim terminates

  rank_bits = max((3 * @width).bit_width(), 1) + tail_bits
  span_keys = @distinct.map(span => span.alphabetical_rank(@width) << (64 - rank_bits))
  @pairs.map(pair => span_keys[pair[0]] | (span_keys[pair[1]] >> rank_bits))
}

// After its first letter, a span has up to 63 Zs, and then an I, an X or a Y.
const tail_bits = 8

// I comes first in the alphabet, so the more of them there are before a span, the lower it ranks.
// Z comes last, so the more of them follow its first letter, the higher it ranks.
fn Span.alphabetical_rank(self, width: Size) -> u64 {
  if @first == 0 { return 0 }
  head = 3 * (width - 1 - @from) + letters.place_in_alphabet(@first)
  tail = if @further == 0 { 0 } else { 3 * (Int(@further) - 1) + letters.place_in_alphabet(@last) }
  u64((head << tail_bits) + tail)
}

// A span as one number: its position, 6 bits for its length less one, and its two end letters. The
// blank span's is 0.
type Code = Int

const codes_per_position = 1 << 10

inline fn code_of(position: Size, further: Int, first: Letter, last: Letter) -> Code {
  position * codes_per_position + 16 * further + 4 * Int(first) + Int(last)
}

fn span_of(code: Size) -> Span {
  claim result.stretch() == stretch_of(code)

  Span {
    from: u32(code / codes_per_position),
    further: u8(code / 16 % 64),
    first: u8(code / 4 % 4),
    last: u8(code % 4),
  }
}

// The spans of some terms. `ends` says where each term's others end, up to the last that has any.
data Cut {
  pairs: List<[Code; 2]>,
  others: List<Code> = [],
  ends: List<Size> = [],
  // Each term's spans, in a list of their own.
  codes: ProofOnly<List<List<Code>>>,
}

// The cuts joined together, with ids in place of codes.
data Joined { pairs: List<Pair> = [], others: List<SpanId> = [], starts: List<Size> = [] }

// The strings have to be of I, X, Y and Z.
internal simd fn Spans.new(strings: [Str]) -> Spans {
  proved require every string in strings { string.size == strings[0].size }
  claim result.texts.size == strings.size
  claim every term, string in strings { result.texts[term] == string.bytes }
  claim never panics except [limits.check]
  claim terminates

  width = if strings.is_empty() { 0 } else { strings[0].size }

  // An alphabetical key has three ranks for each position.
  limits.check(max(3 * width, strings.size))
  jobs = chunks.of(strings, letters.terms_per_job(width))
  cuts = cut_all(jobs, proof_only(width))

  in_use = codes_in_use(cuts, proof_only(jobs), width)
  limits.check(in_use.size)
  spec table = in_use.numbers().map(code => stretch_of(code))
  has_others = cuts.any(part => not part.others.is_empty())
  var joined = Joined {}
  joined.pairs.reserve_exact(strings.size)
  joined.others.reserve_exact(room_for_others(cuts))
  if has_others { joined.starts.push(0) }
  for number, part in cuts {
    invariant joined.pairs.size == min(number * letters.terms_per_job(width), strings.size)
    invariant joined.starts.is_empty() != has_others
    invariant are_starts(joined.starts, joined.pairs.size, joined.others.size)
    invariant every term in 0..joined.pairs.size {
      spell(joined.ids_of(term), table, strings[term].bytes)
    }

    spec done = joined.pairs.size
    joined.add(part, in_use)
    prove every term in done..joined.pairs.size {
      spell(joined.ids_of(term), table, strings[term].bytes)
    } by {
      prove jobs[number][term - done] == strings[term]
      named_codes_spell(
        joined.ids_of(term),
        part.codes[term - done],
        in_use.numbers(),
        strings[term].bytes,
      )
    }
  }

  distinct = in_use.map(span_of)
  words = distinct.map(span => span.word())
  prove every id, span in distinct { span.stretch() == stretch_of(in_use.numbers()[id]) }
  prove stretches_of(distinct) == table
  proof ascending_codes_make_a_table(in_use.numbers(), distinct, words, width)

  Joined { pairs, others, starts } = take joined
  spec texts = strings.map(string => string.bytes)
  Spans { width, distinct, words, pairs, others, starts, texts: proof_only(texts) }
}

// This is only a hint, so it can stop at the most that a list holds.
inline fn room_for_others(cuts: [Cut]) -> Size {
  var room: Size = 0
  for part in cuts { room = min(room + part.others.size, 1 << 48) }
  room
}

inline fn codes_in_use(cuts: [Cut], jobs: ProofOnly<List<List<Text>>>, width: Size) -> ranks.Ranks {
  proved require cuts.size == jobs.size,
    every number, job in jobs { cuts[number].is_cut_from(job, width) }
  proved require width <= limits.most
  claim are_codes(result.numbers(), width)
  claim every part in cuts { part.is_among(result.numbers()) }
  claim never panics

  var marks = ranks.Marks(max(width, 1) * codes_per_position)
  marks.add(0)
  for number, part in cuts {
    invariant marks.limit() >= max(width, 1) * codes_per_position
    invariant marks.has(0) and every code: Int {
      if marks.has(code) { is_code(code, width) }
    }

    invariant every done in cuts[..number] { done.is_marked_in(marks) }

    proof cut_has_codes(part, jobs[number], width)
    part.mark(edit marks)
  }

  marks.ranked()
}

inline fn Cut.mark(self, edit marks: ranks.Marks) {
  proved require every pair in @pairs {
    0 <= pair[0] < marks.limit() and 0 <= pair[1] < marks.limit()
  }

  proved require every code in @others { 0 <= code < marks.limit() }
  claim marks.limit() == (old marks).limit()
  claim @is_marked_in(marks)
  claim every code: Int {
    if (old marks).has(code) { marks.has(code) }
  }

  claim every code: Int {
    if marks.has(code) { (old marks).has(code) or @uses(code) }
  }

  claim never panics

  for pair in @pairs {
    marks.add(pair[0])
    marks.add(pair[1])
  }

  for other in @others { marks.add(other) }
}

inline fn Joined.add(edit self, part: Cut, in_use: ranks.Ranks) {
  proved require part.is_laid_out(), part.is_among(in_use.numbers())
  proved require are_starts(@starts, @pairs.size, @others.size)
  proved require part.others.is_empty() or not @starts.is_empty()
  proved require in_use.size <= limits.most
  claim @pairs.size == old @pairs.size + part.pairs.size
  claim @starts.is_empty() == (old @starts).is_empty()
  claim are_starts(@starts, @pairs.size, @others.size)
  claim every term in 0..old @pairs.size { @ids_of(term) == (old self).ids_of(term) }
  claim every term, codes in part.codes {
    name(@ids_of(old @pairs.size + term), codes, in_use.numbers())
  }

  claim never panics

  spec before = self
  for at, pair in part.pairs {
    invariant has_named_pairs(@pairs, before.pairs, part.pairs[..at], in_use.numbers())

    @pairs.push([SpanId(in_use.rank_of(pair[0])), SpanId(in_use.rank_of(pair[1]))])
  }

  if not @starts.is_empty() {
    for at, end in part.ends {
      invariant @starts.size == before.starts.size + at
        and @starts[..before.starts.size] == before.starts

      @starts.push(@others.size + end)
    }

    for at, code in part.others {
      invariant has_named_others(@others, before.others, part.others[..at], in_use.numbers())

      @others.push(SpanId(in_use.rank_of(code)))
    }

    @starts.grow_to(@pairs.size + 1, @others.size)
  }

  proof cut_is_joined(before, self, part, in_use.numbers())
}

fn cut_all(jobs: [[Str]], width: ProofOnly<Size>) -> List<Cut> {
  proved require width <= limits.most,
    every job in jobs {
      every string in job { string.size == width }
    }

  claim result.size == jobs.size
    and every number, job in jobs { result[number].is_cut_from(job, width) }
  claim never panics
  claim terminates

  parallel.filled_by(jobs.size, at => cut(jobs[at]))
}

simd fn cut(strings: [Str]) -> Cut {
  proved require every string in strings { string.size <= limits.most }
  claim result.is_laid_out() and result.pairs.size == strings.size
  claim every term, string in strings { cover(result.codes[term], string.bytes, string.size) }
  claim never panics
  claim terminates

  simd512.enable()
  var part = Cut {
    pairs: List.filled(strings.size, [0; 2]),
    codes: proof_only(strings.map(_ => no_codes())),
  }

  for term, string in strings {
    if term + 8 < strings.size { letters.prefetch(strings[term + 8]) }
    part.add_term(term, string)
  }

  part
}

inline fn Cut.add_term(edit self, term: Size, text: [u8]) {
  proved require term < @pairs.size, @is_filling(term, 0)
  proved require text.size <= limits.most
  claim @is_filling(term + 1, 0) and @keeps_before(old self, term)
  claim cover(@codes[term], text, text.size)
  claim never panics

  var count: Size = 0
  if text.size <= 64 {
    @add_word(term, edit count, text, 0)
    return
  }

  for word in 0..text.size.ceil_div(64) {
    if not letters.is_blank_at(text, 64 * word) { @add_word(term, edit count, text, 64 * word) }
  }
}

// Adds the spans in the word at `start`. `count` is how many the term has so far.
inline fn Cut.add_word(edit self, term: Size, edit count: Size, text: [u8], start: Size) {
  proved require term < @pairs.size, @is_filling(term, count), letters.starts_word(text, start)
  proved require cover(@codes[term], text, start)
  proved require text.size <= limits.most
  claim @is_filling(term, count) and @keeps_before(old self, term)
  claim cover(@codes[term], text, start + 64)
  claim never panics

  word = letters.word_at(text, start)
  var left = word.used()
  spec var from = 0
  while left != 0 {
    // The spans so far have all the letters before `from`.
    invariant cover(@codes[term], text, start + from)
    decreases 64 - from

    (first, last, rest) = next_span(word, left, proof_only(from))
    code = code_of(start + first, last - first, word.letter(first), word.letter(last))
    proof cover_grows(@codes[term], text, word, start, from, first, last, code)
    @add_code(term, count, code)
    count += 1
    left = rest
    spec from = last + 1
  }
}

// The ends of the first span among the positions that are `left`, and the positions after it.
inline fn next_span(word: Word, left: u64, from: ProofOnly<Int>) -> (Int, Int, u64) {
  proved require left != 0, 0 <= from <= 64, is_rest(left, word, from)
  claim is_next_span(word, from, result.0, result.1) and is_rest(result.2, word, result.1 + 1)

  // A span ends at the next X or Y, or else at the last letter before an I.
  before_i = word.used() & ~(word.used() >> 1)
  first = masks.first_set_bit(left)
  stops = (before_i & left) | (word.x & masks.clear_first_set_bit(left))
  last = masks.first_set_bit(stops)
  prove every k in 0..64 {
    has_bit(stops, k)
      == (has_bit(left, k) and (word.at(k + 1) == 0 or (k != first and has_bit(word.x, k))))
  }

  prove every k in first..65 {
    if k <= last { has_bit(left, k) }
  }

  prove every k in 0..64 {
    has_bit(left & ~(stops ^ (stops - 1)), k) == (has_bit(left, k) and k > last)
  }

  (first, last, left & ~(stops ^ (stops - 1)))
}

inline fn Cut.add_code(edit self, term: Size, count: Size, code: Code) {
  proved require term < @pairs.size, @is_filling(term, count)
  claim @is_filling(term, count + 1) and @keeps_before(old self, term)
  claim @codes[term] == (old @codes)[term] + [code]
  claim never panics

  if count < 2 {
    @pairs[term][count] = code
  } else {
    if count == 2 { @ends.grow_to(term + 1, @others.size) }
    @others.push(code)
    @ends[term] = @others.size
  }

  @codes = proof_only(@codes.with_item_at(term, @codes[term] + [code]))
}
