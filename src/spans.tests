import ./plain

fn Spans.each_of(self, term: Size, visit: fn(SpanId)) {
  visit(@pairs[term][0])
  visit(@pairs[term][1])
  for id in @others_of(term) { visit(id) }
}

// Each of a term's spans, spelled out after its position.
fn spelled(spans: Spans, term: Size) -> List<(Size, Text)> {
  var found = List<(Size, Text)>()
  spans.each_of(term, id => {
    if id == blank { return }
    span = spans.distinct[id]
    var text = List.filled(span.further + 1, u8('Z'))
    text[0] = "IXZY"[span.first]
    text[text.size - 1] = "IXZY"[span.last]
    expect spans.words[id] == letters.word_at(concat(["I".repeat(span.from % 64), text]), 0)
    found.push((span.from, text.utf8_lossy()))
  })

  found
}

test "a span ends at an X, at a Y or before an I" {
  spans = Spans(["XZZYYZXI", "IZZIXXXZ", "IIIIIIII"])
  expect spelled(spans, 0) == [(0, "XZZY"), (4, "YZX")]
  expect spelled(spans, 1) == [(1, "ZZ"), (4, "XX"), (6, "XZ")]
  expect spelled(spans, 2).is_empty()
}

test "a span ends with its word" {
  expect spelled(Spans(["X{"Z".repeat(65)}Y"]), 0) == [(0, "X{"Z".repeat(63)}"), (64, "ZZY")]
}

test "terms share the ids of their spans" {
  spans = Spans(["XZXIYY", "XZXIII", "IIIIYY"])
  expect spans.distinct.size == 3
  expect spans.pairs == [[1, 2], [1, blank], [2, blank]]
}

fn expect_spelling(strings: [Text]) {
  spans = Spans(strings.map(string => string[..]))
  expect spans.size() == strings.size
  for term, string in strings {
    var rebuilt = List.filled(string.size, u8('I'))
    for (position, text) in spelled(spans, term) {
      rebuilt[position..position + text.size].copy_from(text)
    }

    expect rebuilt.utf8_lossy() == string
  }
}

test "a term's spans spell it" (seed: u64, width: u8, most: u8) {
  expect_spelling(plain.random_strings(seed, 5, width, most))
  expect_spelling(plain.random_chains(seed, 5, width, most % 8))
}

test "they do when several threads cut the terms" {
  expect_spelling(plain.random_chains(1, 2 * letters.terms_per_job(20) + 1, 20, 3))
}

test "alphabetical keys never disagree with the alphabet" (seed: u64, width: u8, most: u8) {
  strings = plain.random_strings(seed, 10, width, most) + plain.random_chains(seed, 10, width, 3)
  spans = Spans(strings.sorted().map(string => string[..]))
  expect spans.alphabetical_keys().is_sorted()
}

test "they don't for any four letters, even after a long span or across two words" {
  before = each("", "X", "I".repeat(62), "Y{"Z".repeat(each(59, 61))}")
  strings = List.filled_by(256, number => {
    concat([before, [6, 4, 2, 0].map(shift => "IXYZ"[(number >> shift) % 4])]).utf8_lossy()
  })

  expect strings.is_sorted()
  expect Spans(strings.map(string => string[..])).alphabetical_keys().is_sorted()
}
