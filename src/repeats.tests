import random
import ./plain

fn counts_of(seen: [Outcome], width: Size) -> List<Count> {
  merged_counts(seen, Packed(seen, width))
}

type Width = Int where 0 <= it <= 200

test "the first outcome with some bits gets all their runs" (
  seed: u64,
  width: Width,
  counts: List<u32>,
) {
  var rng = random.new(seed)
  drawn = plain.random_bits(seed, 1 + rng.below(counts.size + 1), width)
  seen = counts.map(count => Outcome { bits: drawn[rng.below(drawn.size)], count })
  for at, count in counts_of(seen, width) {
    bits = seen[at].bits
    runs = seen.filter(other => other.bits == bits).sum(other => other.count)
    expect count == if seen[..at].any(earlier => earlier.bits == bits) { 0 } else { runs }
  }
}

// Each has one run, and a 1 at a position of its own.
fn single_ones(width: Size) -> List<Outcome> {
  List.filled_by(width, at => {
    Outcome { bits: "0".repeat(at) + "1" + "0".repeat(width - 1 - at), count: 1 }
  })
}

test "outcomes that nearly agree stay apart, and have different hashes" {
  width = each(1, 15, 16, 33, 64, 65, 129, 300)
  seen = single_ones(width)
  expect counts_of(seen + seen, width) == List.filled(width, 2) + List.filled(width, 0)

  packed = Packed(seen, width)
  expect Set.of(List.filled_by(width, at => hash_of(packed.ones(at)))).size == width
}

test "outcomes with the same hash stay apart, even past the most probes" {
  width = most_probes + 2
  packed = Packed(single_ones(width) + single_ones(width), width)
  var slots = List.filled(2048, u64(0))
  for at in 0..2 * width {
    expect first_place(edit slots, packed, at, u64.max_value())
      == if width <= at < width + most_probes { at - width } else { at }
  }
}
