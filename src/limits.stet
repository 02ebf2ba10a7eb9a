// Terms, positions, spans and links are numbered in 32 bits, which halves the memory that's read.

// It leaves room for a few numbers past the last, which mark an end.
pub const most = (1 << 32) - 4

// This is the only way for the grouping to panic.
pub fn check(count: Int) {
  claim count <= most

  if count > most {
    panic("there are too many terms, positions or spans to number in 32 bits")
  }
}
