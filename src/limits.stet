// Terms, positions, spans and links are numbered in 32 bits, which halves the memory that's read.

// It leaves room for a few numbers past the last, which mark an end.
pub const most = (1 << 32) - 4

// This is the only way for the grouping to panic.
pub fn check(count: Size) {
  claim count <= most

  if count > most {
    panic("there are more than 4 billion terms, positions or spans")
  }
}
