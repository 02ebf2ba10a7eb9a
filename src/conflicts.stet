// The conflict graph, in which two terms are joined if they can't share a run.

import masks
import parallel
import ./blocks { Block, Mask, block_size }
import ./checking
import ./counting
import ./letters
import ./sorting
import ./spans { Spans, by_letters }

// Its edges are worked out from the packed bits when they're asked for, and never stored, so its
// memory doesn't grow with the square of the number of terms.
pub type Conflicts { spans: Spans, blocks: List<Block> }
  claim every text in @spans.texts { letters.are_letters(text) }

// The letters of the term that has this index.
pub spec fn Conflicts.text_of(self, term: Int) -> [u8] { @spans.texts.get(term) else [] }

// The strings have to be of I, X, Y and Z, and all of one width.
pub fn among(strings: [Str]) -> Conflicts {
  proved require every string in strings {
    string.size == strings[0].size and letters.are_letters(string.bytes)
  }

  claim result.size() == strings.size
    and every term, string in strings { result.text_of(term) == string.bytes }

  spans = Spans(strings)
  terms = sorting.indexes(strings.size)
  packed = parallel.map(terms.chunks(block_size).list(), block => Block(spans, block))
  Conflicts { spans, blocks: packed }
}

// The number of terms.
pub fn Conflicts.size(self) -> Size { @spans.size() }

// Whether, at some position, the two terms have different letters and neither is I.
pub fn Conflicts.has(self, a: Size, b: Size) -> Bool {
  require a < @size(), b < @size()
  claim result == not checking.are_compatible(@text_of(a), @text_of(b))

  proof by_letters(@spans, a, b)
  @spans.clash(a, b)
}

// The terms that conflict with this one, in ascending order.
pub simd fn Conflicts.neighbors(self, term: Size) -> List<Size> {
  require term < @size()

  var neighbors = List<Size>()
  for number, block in @blocks {
    for word, bits in @compatible(term, block) {
      var left = block.all[word] & ~bits
      while left != 0 {
        neighbors.push(number * block_size + 64 * word + masks.first_set_bit(left))
        left = masks.clear_first_set_bit(left)
      }
    }
  }

  neighbors
}

// Tests every pair, and returns how many terms each one conflicts with.
pub fn Conflicts.counts(self) -> List<Size> { counting.count_conflicts(@spans) }

// The terms of a block that are compatible with this one.
inline fn Conflicts.compatible(self, term: Size, block: Block) -> Mask {
  var found = block.all
  @spans.each_of(term, id => {
    span = @spans.distinct[id]
    found = block.fitting_at(span.from, found)[span.first]
    for position in span.from + 1..span.to() {
      found = block.fitting_at(position, found)[letters.z]
    }

    found = block.fitting_at(span.to(), found)[span.last]
  })

  found
}
