// Reads a term's letters as bits, 64 positions at a time. Call these from a `simd fn`.

import masks
import cpu/simd512

// A bit for each of 64 positions. X sets `x`, Z sets `z`, Y sets both and I sets neither.
pub data Word { x: u64 = 0, z: u64 = 0 }

// One position's two bits: 0 for I, 1 for X, 2 for Z and 3 for Y.
pub type Letter = u8 where it < 4

pub const x: Letter = 1
pub const y: Letter = 3
pub const z: Letter = 2

// 0 for I, 1 for X, 2 for Y and 3 for Z.
pub inline fn place_in_alphabet(letter: Letter) -> Int { [0, 1, 3, 2][letter] }

pub spec fn is_letter(byte: u8) -> Bool { byte is 'I' | 'X' | 'Y' | 'Z' }

pub spec fn are_letters(text: [u8]) -> Bool {
  every byte in text { is_letter(byte) }
}

// The Letter at this position of a text, or I beyond its ends.
pub spec fn letter_at(text: [u8], position: Int) -> Int {
  if not (0 <= position < text.size) { return 0 }
  Int(text[position] is 'X' | 'Y') + 2 * Int(text[position] > 'X')
}

// Two Letters can be measured together.
pub spec fn agree(a: Int, b: Int) -> Bool { a == b or a == 0 or b == 0 }

pub spec fn Word.at(self, k: Int) -> Int { Int(has_bit(@x, k)) + 2 * Int(has_bit(@z, k)) }

// The word has the text's 64 letters from `start`.
pub spec fn Word.spells(self, text: [u8], start: Int) -> Bool {
  every k in 0..64 { @at(k) == letter_at(text, start + k) }
}

// A text's words start at each multiple of 64. Even an empty text has one.
pub spec fn starts_word(text: [u8], start: Int) -> Bool {
  start == 0 or (0 < start < text.size and start % 64 == 0)
}

// Where one Letter is laid over another that it agrees with, what shows is the one that isn't I.
pub spec fn is_overlay(shown: Int, under: Int, over: Int) -> Bool {
  if agree(under, over) {
    shown == if over == 0 { under } else { over }
  } else {
    shown != 0
  }
}

pub inline fn Word.letter(self, at: masks.Lane64) -> Letter {
  claim result == @at(at)

  u8(((@x >> at) & 1) | (((@z >> at) & 1) << 1))
}

// The positions that aren't I.
pub inline fn Word.used(self) -> u64 {
  claim every k in 0..64 { has_bit(result, k) == (@at(k) != 0) }

  @x | @z
}

// Whether, at some position, the two have different letters and neither is I.
pub inline fn Word.clashes(self, other: Word) -> Bool {
  claim result != every k in 0..64 { agree(@at(k), other.at(k)) }

  (@x & other.z) != (@z & other.x)
}

// The word that begins at `start`, in letters that are all I, X, Y or Z.
internal inline fn word_at(letters: [u8], start: Size) -> Word {
  proved require starts_word(letters, start)
  claim result.spells(letters, start)

  Word {
    x: bits_where(letters, start, letter => (letter | 1) == 'Y'),
    z: bits_where(letters, start, letter => letter > 'X'),
  }
}

// Whether the word at `start` is all I, as most of a wide term's are.
internal inline fn is_blank_at(letters: [u8], start: Size) -> Bool {
  proved require starts_word(letters, start)
  claim result == every at in start..min(start + 64, letters.size) { letters[at] == 'I' }

  bits_where(letters, start, letter => letter != 'I') == 0
}

// Whether the word at `start` has only I, X, Y and Z.
internal inline fn is_valid_at(letters: [u8], start: Size) -> Bool {
  proved require starts_word(letters, start)
  claim result == every at in start..min(start + 64, letters.size) { is_letter(letters[at]) }

  bits_where(letters, start, letter => (letter != 'I') & (letter -% 'X' > 2)) == 0
}

// Tests up to 64 letters from `start`, which is a multiple of 64. Where they don't fill a vector,
// it reads some of them twice, so that it never reads past the end.
internal inline fn bits_where(letters: [u8], start: Size, holds: fn(u8) -> Bool) -> u64 {
  proved require starts_word(letters, start)
  claim every k in 0..64 {
    has_bit(result, k) == (start + k < letters.size and holds(letters[start + k]))
  }

  size = letters.size
  if size >= 64 {
    from = min(start, size - 64)
    masks.bitmask_x64(k => holds(letters[from + k])) >> (start - from)
  } else if size >= 32 {
    u64(masks.bitmask_x32(k => holds(letters[k])))
      | (u64(masks.bitmask_x32(k => holds(letters[size - 32 + k]))) << (size - 32))
  } else if size >= 16 {
    u64(masks.bitmask_x16(k => holds(letters[k])))
      | (u64(masks.bitmask_x16(k => holds(letters[size - 16 + k]))) << (size - 16))
  } else {
    var bits: u64 = 0
    for k, letter in letters { bits |= u64(holds(letter)) << k }

    bits
  }
}

// The letters that these words stand for.
internal simd fn text_of(words: [Word], width: Size) -> Text {
  proved require words.size == max(width.ceil_div(64), 1)
  claim result.size == width and are_letters(result.bytes)
  claim every position in 0..width {
    letter_at(result.bytes, position) == words[position / 64].at(position % 64)
  }

  claim never panics
  claim terminates

  simd512.enable()
  var text = Text()
  text.reserve(width)
  for at, word in words {
    invariant text.size == min(64 * at, width) and are_letters(text.bytes)

    var letters = [Ascii('I'); 64]
    for k in 0..64 {
      (has_x, has_z) = (((word.x >> k) & 1) == 1, ((word.z >> k) & 1) == 1)
      letters[k] = if has_x {
        if has_z { 'Y' } else { 'X' }
      } else if has_z {
        'Z'
      } else {
        'I'
      }
    }

    text.add(letters[..min(64, width - 64 * at)].as_str())
  }

  text
}

// Starts to load a term that will be read soon. Each has memory of its own, which may be anywhere.
pub inline fn prefetch(letters: [u8]) {
  letters.prefetch(0)
  letters.prefetch(letters.size - 1)
  if letters.size > 64 {
    for at in 64..min(letters.size, 1024) by 64 { letters.prefetch(at) }
  }
}

// How many terms one thread reads at a time. With fewer, handing them out would cost too much.
pub fn terms_per_job(width: Size) -> Size { max(256 * 1024 / (256 + width), 1) }
