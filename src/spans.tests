import ./plain

// Each of a term's spans, spelled out after its position.
fn spelled(spans: Spans, term: Size) -> List<(Size, Text)> {
  spans.of(term).map(id => {
    span = spans.distinct[id]
    var text = List.filled(span.last / 4 - span.first / 4 + 1, u8('Z'))
    text[0] = "IXZY"[span.first % 4]
    text[text.size - 1] = "IXZY"[span.last % 4]
    (span.first / 4, text.utf8_lossy())
  })
}

test "a span ends at an X, at a Y or before an I" {
  spans = Spans(["XZZYYZXI", "IZZIXXXZ", "IIIIIIII"])
  expect spelled(spans, 0) == [(0, "XZZY"), (4, "YZX")]
  expect spelled(spans, 1) == [(1, "ZZ"), (4, "XX"), (6, "XZ")]
  expect spelled(spans, 2).is_empty()
}

test "a span ends with its word" {
  expect spelled(Spans(["X{"Z".repeat(65)}Y"]), 0) == [(0, "X{"Z".repeat(63)}"), (64, "ZZY")]
}

test "terms share the ids of their spans" {
  spans = Spans(["XZXIYY", "XZXIII", "IIIIYY"])
  expect spans.distinct.size == 2
  expect spans.of(0) == [0, 1] and spans.of(1) == [0] and spans.of(2) == [1]
}

fn expect_spelling(strings: [Text]) {
  spans = Spans(strings.map(string => string[..]))
  expect spans.size() == strings.size
  for term, string in strings {
    var rebuilt = List.filled(string.size, u8('I'))
    for (position, text) in spelled(spans, term) {
      rebuilt[position..position + text.size].copy_from(text)
    }

    expect rebuilt.utf8_lossy() == string
  }
}

test "a term's spans spell it" (seed: u64, width: u8, most: u8) {
  expect_spelling(plain.random_strings(seed, 5, width, most))
  expect_spelling(plain.random_chains(seed, 5, width, most % 8))
}

test "they do when several threads cut the terms" {
  expect_spelling(plain.random_chains(1, 2 * letters.terms_per_job(20) + 1, 20, 3))
}

test "alphabetical keys never disagree with the alphabet" (seed: u64, width: u8, most: u8) {
  strings = plain.random_strings(seed, 10, width, most) + plain.random_chains(seed, 10, width, 3)
  spans = Spans(strings.sorted().map(string => string[..]))
  expect List.filled_by(spans.size(), term => spans.alphabetical_key(term)).is_sorted()
}
