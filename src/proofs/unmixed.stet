// Why a term's spans show whether it's mixed, and why an unmixed sum needs few colors.

part of unmixed

proof fn span_has_only(spans: Spans, id: Int, letter: Letter) {
  require 0 <= id < spans.distinct.size

  spec span = spans.distinct[id]
  claim if span.has_only(letter) {
    every position: Int {
      spans.span_letter(id, position) == 0 or spans.span_letter(id, position) == letter
    }
  } else {
    id != blank and any position in 0..spans.width {
      spans.span_letter(id, position) != 0 and spans.span_letter(id, position) != letter
    }
  }

  prove span.has_only(letter)
    or spans.span_letter(id, span.from) != letter
    or spans.span_letter(id, span.stretch().to) != letter
    or spans.span_letter(id, span.from + 1) != letter
}

// `letter` is the term's first.
proof fn spans_have_only(spans: Spans, term: Int, letter: Letter) {
  require 0 <= term < spans.pairs.size
  require spans.distinct.get(spans.pairs[term][0])?.first == letter
  claim if every id in spans.ids_of(term) { spans.distinct[id].has_only(letter) } {
    is_made_of(spans, term, letter)
  } else {
    is_mixed(spans, term)
  }

  spec first = spans.pairs[term][0]
  spec from = spans.distinct[first].from
  spans_of(spans, term)
  prove first == blank
    or (letter != 0 and from < spans.width and spans.letter(term, from) == letter)

  prove every id in spans.ids_of(term) {
    if spans.distinct[id].has_only(letter) {
      every position: Int {
        spans.span_letter(id, position) == 0 or spans.span_letter(id, position) == letter
      }
    } else {
      is_mixed(spans, term)
    }
  } by {
    span_has_only(spans, id, letter)
  }
}

// How many of the letters that the sum uses come before this place in the alphabet.
spec fn used_before(spans: Spans, place: Int) -> Int {
  Int(place > 1 and is_used(spans, letters.x)) + Int(place > 2 and is_used(spans, letters.y))
}

// A term only passes over a color for a term with an earlier letter, since its own never conflicts.
proof fn color_is_early(sum: Unmixed, spans: Spans, order: [u32], colored: Coloring, at: Int) {
  require sum.is_from(spans), coloring.is_order_of(order, spans), sum.is_by_letter(order)
  require colored.is_greedy(spans, order), 0 <= at < order.size
  claim colored.color_at(order, at) <= used_before(spans, sum.place_of(order[at]))
  decreases at

  spec color = colored.color_at(order, at)
  if color > 0 {
    prove every earlier in 0..at {
      if not spans.are_compatible(order[earlier], order[at]) {
        colored.color_at(order, earlier) < used_before(spans, sum.place_of(order[at]))
      }
    } by {
      color_is_early(sum, spans, order, colored, earlier)

      // Two terms that conflict each have a letter, and not the same one.
      prove 0 < sum.place_of(order[earlier]) < sum.place_of(order[at])
    }
  }
}

pub proof fn colors_are_few(sum: Unmixed, spans: Spans, order: [u32], colored: Coloring) {
  require sum.is_from(spans), coloring.is_order_of(order, spans), sum.is_by_letter(order)
  require colored.colors_all_of(spans), colored.is_greedy(spans, order)
  claim colored.color_count() <= max(letters_in(spans), 1)

  pigeonhole_in_range(order, term => Int(term), 0, order.size)
  prove every at in 0..order.size { colored.color_at(order, at) < max(letters_in(spans), 1) } by {
    color_is_early(sum, spans, order, colored, at)
  }

  prove every color in colored.color_of { color < max(letters_in(spans), 1) }
}
