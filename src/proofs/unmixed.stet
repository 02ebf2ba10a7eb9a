// Why a term's spans show whether it's mixed.

part of unmixed

proof fn span_has_only(spans: Spans, id: Int, letter: Letter) {
  require 0 <= id < spans.distinct.size

  spec span = spans.distinct[id]
  claim if span.has_only(letter) {
    every position: Int {
      spans.span_letter(id, position) == 0 or spans.span_letter(id, position) == letter
    }
  } else {
    id != blank and any position in 0..spans.width {
      spans.span_letter(id, position) != 0 and spans.span_letter(id, position) != letter
    }
  }

  span_at(spans, id)
  prove span.has_only(letter)
    or spans.span_letter(id, span.from) != letter
    or spans.span_letter(id, span.stretch().to) != letter
    or spans.span_letter(id, span.from + 1) != letter
}

// `letter` is the term's first.
proof fn spans_have_only(spans: Spans, term: Int, letter: Letter) {
  require 0 <= term < spans.pairs.size
  require spans.distinct.get(spans.pairs[term][0])?.first == letter
  claim if every id in spans.ids_of(term) { spans.distinct[id].has_only(letter) } {
    is_made_of(spans, term, letter)
  } else {
    is_mixed(spans, term)
  }

  spec first = spans.pairs[term][0]
  spec from = spans.distinct[first].from
  spans_of(spans, term)
  span_at(spans, first)
  prove first == blank
      or (letter != 0 and from < spans.width and spans.letter(term, from) == letter) by {
    prove spans.span_letter(first, from) == letter
  }

  prove every id in spans.ids_of(term) {
    if spans.distinct[id].has_only(letter) {
      every position: Int {
        spans.span_letter(id, position) == 0 or spans.span_letter(id, position) == letter
      }
    } else {
      is_mixed(spans, term)
    }
  } by {
    span_has_only(spans, id, letter)
  }
}
