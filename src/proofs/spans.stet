// Why a term's spans spell it, and what follows from that.

part of spans

// Stretches

pub spec fn Stretch.is_blank(self) -> Bool {
  @from == 0 and @to == 0 and @first == 0 and @last == 0
}

pub spec fn Stretch.is_real(self) -> Bool {
  0 <= @from <= @to
    and @from / 64 == @to / 64
    and 0 < @first < 4
    and 0 < @last < 4
    and (@from < @to or @first == @last)
}

// The word has this stretch's letters, and no others.
pub spec fn Stretch.is_in(self, word: Word) -> Bool {
  every k in 0..64 { word.at(k) == @at(@from / 64 * 64 + k) }
}

spec fn Stretch.is_part_of(self, text: [u8]) -> Bool {
  @is_real()
    and @to < text.size
    and every position in @from..@to + 1 { @at(position) == letter_at(text, position) }
}

spec fn stretch_of(code: Int) -> Stretch {
  opaque
  from = code / codes_per_position
  Stretch { from, to: from + code / 16 % 64, first: code / 4 % 4, last: code % 4 }
}

spec fn stretches_of(distinct: [Span]) -> [Stretch] { distinct.map(span => span.stretch()) }

// Cutting one term

spec fn no_codes() -> [Code] { [] }

// The codes are spans of the text, in order, and they have all of its letters before `end`.
spec fn cover(codes: [Code], text: [u8], end: Int) -> Bool {
  opaque
  (every code in codes {
    code > 0 and stretch_of(code).is_part_of(text) and stretch_of(code).to < end
  })
    and (every later in 0..codes.size {
      every earlier in 0..later {
        stretch_of(codes[earlier]).to < stretch_of(codes[later]).from
      }
    })
    and every position in 0..end {
      letter_at(text, position) == 0
        or any code in codes { stretch_of(code).from <= position <= stretch_of(code).to }
    }
}

spec fn is_rest(left: u64, word: Word, from: Int) -> Bool {
  every k in 0..64 { has_bit(left, k) == (k >= from and word.at(k) != 0) }
}

spec fn is_next_span(word: Word, from: Int, first: Int, last: Int) -> Bool {
  0 <= from <= first <= last < 64
    and word.at(first) != 0
    and word.at(last) != 0
    and (every k in from..first { word.at(k) == 0 })
    and every k in first + 1..last { word.at(k) == letters.z }
}

proof fn cover_grows(
  codes: [Code],
  text: [u8],
  word: Word,
  start: Int,
  from: Int,
  first: Int,
  last: Int,
  code: Code,
) {
  require start >= 0,
    start % 64 == 0,
    word.spells(text, start),
    is_next_span(word, from, first, last)
  require cover(codes, text, start + from)
  require code
    == (start + first) * codes_per_position
      + 16 * (last - first)
      + 4 * word.at(first)
      + word.at(last)
  claim cover(codes + [code], text, start + last + 1)

  prove every position in start..start + 64 {
    letter_at(text, position) == word.at(position - start)
  }

  prove stretch_of(code)
    == Stretch { from: start + first, to: start + last, first: word.at(first), last: word.at(last) }
}

// A Cut's layout

spec fn Cut.end_of(self, term: Int) -> Int {
  if term < 0 { 0 } else if term < @ends.size { @ends[term] } else { @others.size }
}

// The lists hold this term's codes.
spec fn Cut.holds(self, term: Int) -> Bool {
  if not (0 <= term < min(@pairs.size, @codes.size)) { return false }
  (codes, start, end) = (@codes[term], @end_of(term - 1), @end_of(term))
  @pairs[term][0] == (codes.get(0) else 0)
    and @pairs[term][1] == (codes.get(1) else 0)
    and end - start == max(codes.size - 2, 0)
    and end <= @others.size
    and every at in start..end { @others[at] == codes[2 + at - start] }
}

spec fn Cut.is_laid_out(self) -> Bool {
  @codes.size == @pairs.size
    and @ends.size <= @pairs.size
    and @end_of(@ends.size - 1) == @others.size
    and every term in 0..@pairs.size { @holds(term) }
}

// This term has `count` spans so far, and later ones have none.
spec fn Cut.is_filling(self, term: Int, count: Int) -> Bool {
  @is_laid_out()
    and term >= 0
    and (if count > 2 { @ends.size == term + 1 } else { @ends.size <= term })
    and every later in term..@codes.size {
      @codes[later].size == if later == term { count } else { 0 }
    }
}

spec fn Cut.keeps_before(self, before: Cut, term: Int) -> Bool {
  @pairs.size == before.pairs.size
    and @codes.size == before.codes.size
    and every done in 0..min(term, @codes.size) { @codes[done] == before.codes[done] }
}

spec fn Cut.is_cut_from(self, strings: [Str], width: Int) -> Bool {
  @is_laid_out() and @pairs.size == strings.size and every term, string in strings {
    string.size == width and cover(@codes[term], string.bytes, width)
  }
}

// From codes to ids

spec fn is_code(code: Int, width: Int) -> Bool {
  code == 0 or (code > 0 and stretch_of(code).is_real() and stretch_of(code).to < width)
}

spec fn are_codes(codes: [Int], width: Int) -> Bool {
  codes.get(0) == 0 and ranks.is_ascending(codes) and every code in codes { is_code(code, width) }
}

spec fn Cut.uses(self, code: Int) -> Bool {
  @others.has(code) or any pair in @pairs { pair[0] == code or pair[1] == code }
}

spec fn Cut.is_marked_in(self, marks: ranks.Marks) -> Bool {
  (every pair in @pairs { marks.has(pair[0]) and marks.has(pair[1]) })
    and every code in @others { marks.has(code) }
}

spec fn Cut.is_among(self, in_use: [Int]) -> Bool {
  (every pair in @pairs { in_use.has(pair[0]) and in_use.has(pair[1]) })
    and every code in @others { in_use.has(code) }
}

proof fn cut_has_codes(part: Cut, strings: [Str], width: Int) {
  require part.is_cut_from(strings, width)
  claim every pair in part.pairs { is_code(pair[0], width) and is_code(pair[1], width) }
  claim every code in part.others { is_code(code, width) }

  prove every term, codes in part.codes {
    every code in codes { is_code(code, width) }
  } by {
    prove cover(codes, strings[term].bytes, width)
  }

  prove every term in 0..part.pairs.size {
    is_code(part.pairs[term][0], width) and is_code(part.pairs[term][1], width)
  }

  prove every count in 0..part.pairs.size + 1 {
    every at in 0..min(part.end_of(count - 1), part.others.size) { is_code(part.others[at], width) }
  }
}

spec fn start_in(starts: [Size], term: Int) -> Int { starts.get(term) else 0 }

spec fn are_starts(starts: [Size], term_count: Int, other_count: Int) -> Bool {
  (starts.is_empty() or starts.size == term_count + 1)
    and start_in(starts, term_count) == other_count
    and every term in 0..term_count {
      start_in(starts, term) <= start_in(starts, term + 1) <= other_count
    }
}

spec fn ids_in(pairs: [Pair], others: [SpanId], starts: [Size], term: Int) -> [SpanId] {
  (start, end) = (start_in(starts, term), start_in(starts, term + 1))
  if 0 <= term < pairs.size and start <= end <= others.size {
    pairs[term] + others[start..end]
  } else {
    []
  }
}

spec fn Joined.ids_of(self, term: Int) -> [SpanId] { ids_in(@pairs, @others, @starts, term) }

// The ids stand for these codes, and any more stand for the blank span.
spec fn name(ids: [SpanId], codes: [Code], in_use: [Int]) -> Bool {
  ids.size == max(codes.size, 2)
    and every at, id in ids { in_use.get(id) == (codes.get(at) else 0) }
}

spec fn has_named_pairs(pairs: [Pair], before: [Pair], added: [[Code; 2]], in_use: [Int]) -> Bool {
  pairs.size == before.size + added.size
    and (every at, pair in before { pairs[at] == pair })
    and every at, pair in added {
      in_use.get(pairs[before.size + at][0]) == pair[0]
        and in_use.get(pairs[before.size + at][1]) == pair[1]
    }
}

spec fn has_named_others(others: [SpanId], before: [SpanId], added: [Code], in_use: [Int]) -> Bool {
  others.size == before.size + added.size
    and (every at, id in before { others[at] == id })
    and every at, code in added { in_use.get(others[before.size + at]) == code }
}

proof fn cut_is_joined(before: Joined, after: Joined, part: Cut, in_use: [Int]) {
  require part.is_laid_out(), are_starts(before.starts, before.pairs.size, before.others.size)
  require has_named_pairs(after.pairs, before.pairs, part.pairs, in_use)
  require has_named_others(after.others, before.others, part.others, in_use)
  require after.starts.is_empty() or after.starts.size == after.pairs.size + 1
  require every term in 0..after.pairs.size + 1 {
    start_in(after.starts, term)
      == if term <= before.pairs.size {
        start_in(before.starts, term)
      } else {
        before.others.size + part.end_of(term - before.pairs.size - 1)
      }
  }

  claim are_starts(after.starts, after.pairs.size, after.others.size)
  claim every term in 0..before.pairs.size { after.ids_of(term) == before.ids_of(term) }
  claim every term, codes in part.codes {
    name(after.ids_of(before.pairs.size + term), codes, in_use)
  }
}

// What holds of every Spans

// The ids are of spans of the text, in order, with any blanks last, and they have all its letters.
spec fn spell(ids: [SpanId], table: [Stretch], text: [u8]) -> Bool {
  opaque
  ids.size >= 2
    and (every id in ids {
      id < table.size and (id == blank or table[id].is_part_of(text))
    })
    and (every later in 0..ids.size {
      every earlier in 0..later {
        ids[later] == blank
          or (ids[earlier] != blank and table[ids[earlier]].to < table[ids[later]].from)
      }
    })
    and every position in 0..text.size {
      letter_at(text, position) == 0
        or any id in ids { id != blank and table[id].from <= position <= table[id].to }
    }
}

proof fn named_codes_spell(ids: [SpanId], codes: [Code], in_use: [Int], text: [u8]) {
  require name(ids, codes, in_use), cover(codes, text, text.size), are_codes(in_use, text.size)
  claim spell(ids, in_use.map(code => stretch_of(code)), text)
}

// The blank span comes first, and then real ones, in order of position and then of length.
spec fn is_table(distinct: [Span], words: [Word], width: Int) -> Bool {
  opaque
  distinct.size == words.size > 0
    and (every id, span in distinct {
      span.stretch().is_in(words[id])
        and if id == blank {
          span.stretch().is_blank()
        } else {
          span.stretch().is_real() and span.stretch().to < width
        }
    })
    and every id in 1..distinct.size {
      distinct[id - 1].from != distinct[id].from or distinct[id - 1].further <= distinct[id].further
    }
}

proof fn ascending_codes_make_a_table(codes: [Int], distinct: [Span], words: [Word], width: Int) {
  require are_codes(codes, width), distinct.size == words.size == codes.size
  require every id, span in distinct {
    span.stretch() == stretch_of(codes[id])
      and if span.stretch().is_blank() or span.stretch().is_real() {
        span.stretch().is_in(words[id])
      }
  }

  claim is_table(distinct, words, width)
}

// What other modules use

pub proof fn span_at(spans: Spans, id: Int) {
  require 0 <= id < spans.distinct.size

  spec stretch = spans.distinct[id].stretch()
  claim spans.words.size == spans.distinct.size and stretch.is_in(spans.words[id])
  claim if id == blank {
    stretch.is_blank()
  } else {
    stretch.is_real() and stretch.to < spans.width
  }

  claim if id > 0 and spans.distinct[id - 1].from == stretch.from {
    spans.distinct[id - 1].stretch().to <= stretch.to
  }
}

pub proof fn blank_fits(spans: Spans) {
  claim spans.distinct.size > 0 and every term: Int { spans.fits(blank, term) }
}

// A term's letters are those of its spans.
pub proof fn spans_of(spans: Spans, term: Int) {
  require 0 <= term < spans.pairs.size

  spec ids = spans.ids_of(term)
  claim ids.size >= 2 and ids[0] == spans.pairs[term][0] and ids[1] == spans.pairs[term][1]
  claim every id in ids { id < spans.distinct.size and spans.is_part(id, term) }
  claim every position: Int {
    spans.letter(term, position) == 0 or any id in ids { spans.span_letter(id, position) != 0 }
  }

  claim every later in 0..ids.size {
    every earlier in 0..later {
      ids[later] == blank
        or (ids[earlier] != blank
          and spans.distinct[ids[earlier]].stretch().to < spans.distinct[ids[later]].from)
    }
  }
}

// The term has each of the span's letters.
pub spec fn Spans.is_part(self, id: Int, term: Int) -> Bool {
  every position: Int {
    @span_letter(id, position) == 0
      or (0 <= position < @width and @span_letter(id, position) == @letter(term, position))
  }
}

pub proof fn compatible_by_spans(spans: Spans, a: Int, b: Int) {
  require 0 <= a < spans.pairs.size
  claim spans.are_compatible(a, b) == every id in spans.ids_of(a) { spans.fits(id, b) }
  claim spans.are_compatible(a, b) == spans.are_compatible(b, a)

  spans_of(spans, a)
}

// Letters agree as bits exactly when they do as text.
pub proof fn by_letters(spans: Spans, a: Int, b: Int) {
  require 0 <= a < spans.pairs.size, 0 <= b < spans.pairs.size
  require letters.are_letters(spans.texts[a]), letters.are_letters(spans.texts[b])
  claim spans.are_compatible(a, b) == rules.are_compatible(spans.texts[a], spans.texts[b])
}

// Comparing two terms

spec fn Spans.do_spans_agree(self, a: Int, b: Int) -> Bool {
  opaque
  every position: Int { agree(@span_letter(a, position), @span_letter(b, position)) }
}

// The first `done_a` spans of one term agree with all of the other's, and the same the other way.
spec fn Spans.are_cleared(self, a: Int, b: Int, done_a: Int, done_b: Int) -> Bool {
  opaque
  every i, id_a in @ids_of(a) {
    every j, id_b in @ids_of(b) {
      if i < done_a or j < done_b { @do_spans_agree(id_a, id_b) }
    }
  }
}

proof fn words_agree(spans: Spans, a: Int, b: Int) {
  require 0 <= a < spans.distinct.size, 0 <= b < spans.distinct.size
  claim spans.words.size == spans.distinct.size
  claim spans.do_spans_agree(a, b)
    == (spans.distinct[a].from / 64 != spans.distinct[b].from / 64
      or every k in 0..64 { agree(spans.words[a].at(k), spans.words[b].at(k)) })

  word_of_span(spans, a)
  word_of_span(spans, b)
}

// A span's word has its letters.
pub proof fn word_of_span(spans: Spans, id: Int) {
  require 0 <= id < spans.distinct.size
  claim spans.words.size == spans.distinct.size
    and spans.distinct[id].from / 64 < max(spans.width.ceil_div(64), 1)
  claim every position: Int {
    spans.span_letter(id, position)
      == if position >= 0 and position / 64 == spans.distinct[id].from / 64 {
        spans.words[id].at(position % 64)
      } else {
        0
      }
  }
}

proof fn compatible_by_pairs(spans: Spans, a: Int, b: Int) {
  require 0 <= a < spans.pairs.size, 0 <= b < spans.pairs.size
  claim spans.are_compatible(a, b) == every id_a in spans.ids_of(a) {
    every id_b in spans.ids_of(b) { spans.do_spans_agree(id_a, id_b) }
  }

  spans_of(spans, a)
  spans_of(spans, b)
}

// One step of `clash`.
proof fn next_spans(spans: Spans, a: Int, b: Int, done_a: Int, done_b: Int, id_a: Int, id_b: Int) {
  require 0 <= a < spans.pairs.size, 0 <= b < spans.pairs.size, done_a >= 0, done_b >= 0
  require id_a == (spans.ids_of(a).get(done_a) else blank),
    id_b == (spans.ids_of(b).get(done_b) else blank)
  require spans.are_cleared(a, b, done_a, done_b)
  claim id_a < spans.distinct.size and id_b < spans.distinct.size
  claim if id_a == blank or id_b == blank {
    spans.are_compatible(a, b)
  } else if spans.do_spans_agree(id_a, id_b) {
    spans.are_cleared(
      a,
      b,
      done_a + Int(spans.distinct[id_a].stretch().to <= spans.distinct[id_b].stretch().to),
      done_b + Int(spans.distinct[id_b].stretch().to <= spans.distinct[id_a].stretch().to),
    )
  } else {
    not spans.are_compatible(a, b)
  }

  spans_of(spans, a)
  spans_of(spans, b)
  span_at(spans, blank)
  compatible_by_pairs(spans, a, b)
  prove every x in 0..spans.distinct.size {
    every y in 0..spans.distinct.size {
      if x == blank
          or y == blank
          or spans.distinct[x].stretch().to < spans.distinct[y].from
          or spans.distinct[y].stretch().to < spans.distinct[x].from {
        spans.do_spans_agree(x, y)
      }
    }
  }
}
