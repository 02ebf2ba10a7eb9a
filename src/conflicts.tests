import ./plain

fn graph_of(strings: [Text]) -> Conflicts { among(strings.map(letters => letters[..])) }

test "two letters conflict unless they agree or one is I" {
  graph = among(["I", "X", "Y", "Z", "X"])
  expect graph.neighbors(0).is_empty()
  expect graph.neighbors(1) == [2, 3]
  expect graph.neighbors(2) == [1, 3, 4]
  expect graph.neighbors(3) == [1, 2, 4]
  expect graph.counts() == [0, 2, 3, 3, 2]
}

// They commute, but no choice of one basis for each position reads them both.
expect among(["XX", "YY"]).has(0, 1)
expect among([]).counts().is_empty()

test "one clash is found wherever it is in a wide term" {
  at = each(0, 63, 64, 299)
  (before, after) = ("Z".repeat(at), "I".repeat(299 - at))
  graph = graph_of(["{before}X{after}", "{before}Y{after}", "{before}I{after}"])
  expect graph.counts() == [1, 1, 0]
}

type Count = Int where 0 <= it <= 70
type Width = Int where 0 <= it <= 70

test "conflicts match a letter-by-letter check" (seed: u64, count: Count, width: Width, most: u8) {
  strings = plain.random_strings(seed, count, width, most % 16)
  graph = graph_of(strings)
  counts = graph.counts()
  expect counts.size == count
  for a in 0..count {
    expected = plain.neighbors(strings, a)
    expect graph.neighbors(a) == expected and counts[a] == expected.size
    for b in 0..count { expect graph.has(a, b) == expected.has(b) }
  }
}

test "they match at the edges of blocks" {
  count = each(block_size - 1, block_size, block_size + 1, 2 * block_size + 70)
  strings = plain.random_strings(7, count, 9, 6)
  graph = graph_of(strings)
  counts = graph.counts()
  for a in 0..count {
    expected = plain.neighbors(strings, a)
    expect graph.neighbors(a) == expected and counts[a] == expected.size
    for b in [0, min(block_size, count - 1), count - 1] {
      expect graph.has(a, b) == not plain.are_compatible(strings[a], strings[b])
    }
  }
}

test "they match where many terms share their spans" {
  strings = plain.random_chains(5, block_size + 200, each(4, 12, 70), each(1, 2, 4))
  graph = graph_of(strings)
  counts = graph.counts()
  for a in 0..strings.size {
    expected = plain.neighbors(strings, a)
    expect graph.neighbors(a) == expected and counts[a] == expected.size
  }
}
