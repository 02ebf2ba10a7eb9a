// The conflict graph, in which two terms are joined if they can't share a run.

import masks
import parallel
import ./blocks { Block, Mask, block_size, has_lane }
import ./rules
import ./chunks
import ./counting
import ./letters
import ./limits
import ./sorting
import ./spans { Spans, by_letters, compatible_by_spans, spans_of }

// Its edges are worked out from the packed bits when they're asked for, and never stored, so its
// memory doesn't grow with the square of the number of terms.
pub type Conflicts { spans: Spans, blocks: List<Block> }
  claim every text in @spans.texts { letters.are_letters(text) }
  claim @blocks.size == @spans.pairs.size.ceil_div(block_size)
  claim every number, block in @blocks { is_block(block, @spans, number) }

// The blocks have the terms in order.
spec fn is_block(block: Block, spans: Spans, number: Int) -> Bool {
  block.is_from(spans)
    and block.terms.size == min(block_size, spans.pairs.size - number * block_size)
    and every lane, term in block.terms { term == number * block_size + lane }
}

// The letters of the term that has this index.
pub spec fn Conflicts.text_of(self, term: Int) -> [u8] { @spans.texts.get(term) else [] }

// Both are terms, and at some position they have different letters, neither of which is I.
pub spec fn Conflicts.is_conflict(self, a: Int, b: Int) -> Bool {
  0 <= b < @spans.texts.size and not rules.are_compatible(@text_of(a), @text_of(b))
}

// The terms before `end` that conflict with this one.
pub spec fn Conflicts.conflicting(self, term: Int, end: Int) -> [Int] {
  range_list(0, end).filter(other => @is_conflict(term, other))
}

// The strings have to be of I, X, Y and Z, and all of one width.
internal fn among(strings: [Str]) -> Conflicts {
  proved require every string in strings {
    string.size == strings[0].size and letters.are_letters(string.bytes)
  }

  claim result.size() == strings.size
    and every term, string in strings { result.text_of(term) == string.bytes }
  claim never panics except [limits.check]
  claim terminates

  spans = Spans(strings)
  Conflicts { blocks: pack(spans), spans }
}

fn pack(spans: Spans) -> List<Block> {
  claim result.size == spans.size().ceil_div(block_size)
  claim every number, block in result { is_block(block, spans, number) }
  claim never panics
  claim terminates

  terms = sorting.indexes(spans.size())
  parts = chunks.of(terms, block_size)
  parallel.filled_by(parts.size, at => Block(spans, parts[at]))
}

// The number of terms.
pub fn Conflicts.size(self) -> Size { @spans.size() }

// Whether, at some position, the two terms have different letters and neither is I.
pub fn Conflicts.has(self, a: Size, b: Size) -> Bool {
  require a < @size(), b < @size()
  claim result == @is_conflict(a, b)
  claim never panics
  claim terminates

  @spans.clash(a, b)
}

// The terms that conflict with this one, in ascending order.
pub simd fn Conflicts.neighbors(self, term: Size) -> List<Size> {
  require term < @size()
  claim result == @conflicting(term, @size())
  claim never panics
  claim terminates

  var neighbors = List<Size>()
  for number, block in @blocks {
    invariant neighbors == @conflicting(term, number * block_size)

    compatible = @compatible(term, block)
    for word in 0..compatible.size {
      invariant neighbors == @conflicting(term, number * block_size + 64 * word)

      start = number * block_size + 64 * word
      bits = block.all[word] & ~compatible[word]
      prove every k in 0..64 { has_bit(bits, k) == @is_conflict(term, start + k) } by {
        unfold has_lane(compatible, 64 * word + k)
        unfold has_lane(block.all, 64 * word + k)
        if start + k < @size() { by_letters(@spans, term, start + k) }
      }

      var left = bits
      spec var from = 0
      while left != 0 {
        invariant 0 <= from <= 64 and neighbors == @conflicting(term, start + from)
        invariant every k in 0..64 { has_bit(left, k) == (k >= from and has_bit(bits, k)) }

        spec next = masks.first_set_bit(left)
        proof no_conflicts(self, term, start + from, start + next)
        spec from = next + 1
        neighbors.push(start + masks.first_set_bit(left))
        left = masks.clear_first_set_bit(left)
      }

      proof no_conflicts(self, term, start + from, start + 64)
    }
  }

  proof no_conflicts(self, term, @size(), @blocks.size * block_size)
  neighbors
}

proof fn no_conflicts(graph: Conflicts, term: Int, start: Int, end: Int) {
  require 0 <= start <= end, every other in start..end { not graph.is_conflict(term, other) }
  claim graph.conflicting(term, end) == graph.conflicting(term, start)

  if start < end { no_conflicts(graph, term, start, end - 1) }
}

// Tests every pair, and returns how many terms each one conflicts with.
pub fn Conflicts.counts(self) -> List<Size> {
  claim result.size == @size()
  claim every term, count in result { count == @conflicting(term, @size()).size }
  claim never panics
  claim terminates

  prove every term in 0..@size() {
    @conflicting(term, @size()).size == @size() - counting.compatible_count(@spans, term)
  } by {
    the_rest_conflict(self, term, @size())
  }

  counting.count_conflicts(@spans)
}

proof fn the_rest_conflict(graph: Conflicts, term: Int, end: Int) {
  require 0 <= term < graph.size(), 0 <= end <= graph.size()
  claim graph.conflicting(term, end).size
    == end - counting.compatible_in(graph.spans, range_list(0, end), term)

  if end > 0 {
    the_rest_conflict(graph, term, end - 1)
    by_letters(graph.spans, term, end - 1)
    compatible_by_spans(graph.spans, term, end - 1)
  }
}

// The terms of a block that are compatible with this one.
inline fn Conflicts.compatible(self, term: Size, block: Block) -> Mask {
  proved require term < @size(), block.is_from(@spans)
  claim every lane, other in block.terms {
    has_lane(result, lane) == @spans.are_compatible(term, other)
  }

  spec ids = @spans.ids_of(term)
  proof spans_of(@spans, term)
  var found = block.fitting_span(@spans, @spans.pairs[term][0], block.all)
  found = block.fitting_span(@spans, @spans.pairs[term][1], found)
  for at, id in @spans.others_of(term) {
    invariant every lane, other in block.terms {
      has_lane(found, lane) == every place in 0..at + 2 { @spans.fits(ids[place], other) }
    }

    found = block.fitting_span(@spans, id, found)
  }

  prove every lane, other in block.terms {
    has_lane(found, lane) == @spans.are_compatible(term, other)
  } by {
    compatible_by_spans(@spans, term, other)
  }

  found
}
