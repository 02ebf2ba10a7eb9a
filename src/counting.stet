// Tests every pair of terms, eight terms against a block of 512 at a time, and counts conflicts.

part proofs/counting

import parallel
import ./blocks { Block, Mask, block_size, both, has_lane, no_terms }
import ./chunks
import ./sorting { Buckets }
import ./spans { SpanId, Spans, blank, blank_fits, compatible_by_spans, spans_of }

const squad_size = 8

// A span for each term of a squad.
type Row = [SpanId; squad_size]

// Squads whose terms all have the span `shared`, and one other. Each takes one row, up to `end`.
data Team { shared: SpanId, end: u32 }

data Squads {
  teams: List<Team> = [],
  team_rows: List<Row> = [],
  // Strays are the terms in no team. A squad of them has as many rows as any of them has spans.
  stray_rows: List<Row> = [],
  stray_ends: List<Size> = [],
  // The terms of each squad, of either kind.
  team_terms: ProofOnly<List<List<Int>>> = proof_only([]),
  stray_terms: ProofOnly<List<List<Int>>> = proof_only([]),
}

// How many terms each one conflicts with.
pub fn count_conflicts(spans: Spans) -> List<Size> {
  claim result.size == spans.size()
  claim every term, count in result { count == spans.size() - compatible_count(spans, term) }
  claim never panics
  claim terminates

  // In this order a block's terms begin alike, so most teams' shared span clashes with them all.
  firsts = spans.pairs.map(pair => pair[0])
  by_first_span = Buckets(firsts, spans.distinct.size)
  squads = form_squads(spans, by_first_span)
  items = by_first_span.items
  parts = chunks.of(items, block_size)
  compatible =
    parallel.filled_by(parts.size, at => count_compatible(Block(spans, parts[at]), spans, squads))

  var counts: List<Size> = List.filled(spans.size(), 0)
  for at, term in items {
    invariant every done in items[..at] {
      counts[done] == spans.size() - compatible_count(spans, done)
    }

    counts[term] = spans.size() - compatible[at / block_size][at % block_size]
  }

  counts
}

pub spec fn compatible_count(spans: Spans, term: Int) -> Int {
  compatible_in(spans, range_list(0, spans.pairs.size), term)
}

fn form_squads(spans: Spans, by_first_span: Buckets) -> Squads {
  proved require by_first_span.limit() == spans.distinct.size
  proved require by_first_span.keys == spans.pairs.map(pair => pair[0])
  claim result.are_all_of(spans)
  claim never panics
  claim terminates

  spec keys = by_first_span.keys
  var squads = Squads {}, strays = List<u32>()
  for first in 0..spans.distinct.size {
    invariant squads.team_rows.size <= sorting.count_keyed(keys, first, keys.size, _ => true)
    invariant squads.has_teams_of(spans) and squads.has_no_strays() and are_terms(strays, spans)
    invariant every other: Int {
      compatible_in_all(spans, squads.team_terms, other) + compatible_in(spans, strays, other)
        == compatible_keyed(spans, keys, first, other)
    }

    proof sorting.one_more_bucket(keys, first, keys.size, _ => true)
    squads.add_team(spans, SpanId(first), by_first_span.of(first), edit strays)
    prove every other: Int {
      compatible_keyed(spans, keys, first + 1, other)
        == compatible_keyed(spans, keys, first, other)
          + compatible_in(spans, sorting.with_key(keys, first, keys.size), other)
    } by {
      sorting.one_more_bucket(keys, first, keys.size, term => spans.are_compatible(term, other))
    }
  }

  prove every other: Int {
    compatible_keyed(spans, keys, spans.distinct.size, other) == compatible_count(spans, other)
  }

  spec teamed = squads
  var done: Size = 0
  while done < strays.size {
    invariant done <= strays.size and squads.has_strays_of(spans) and squads.has_same_teams(teamed)
    invariant every other: Int {
      compatible_in_all(spans, squads.stray_terms, other)
        == compatible_in(spans, strays[..done], other)
    }

    end = min(done + squad_size, strays.size)
    squads.add_strays(spans, strays[done..end])
    prove strays[..end] == strays[..done] + strays[done..end]
    done = end
  }

  squads
}

// Forms squads of the terms that begin with `shared`. Any that don't suit a team become strays.
inline fn Squads.add_team(
  edit self,
  spans: Spans,
  shared: SpanId,
  members: [u32],
  edit strays: List<u32>,
) {
  proved require shared < spans.distinct.size, @has_teams_of(spans), @has_no_strays()
  proved require are_terms(strays, spans), are_terms(members, spans)
  proved require every term in members { spans.pairs[term][0] == shared }
  proved require @team_rows.size + members.size <= spans.size()
  claim @has_teams_of(spans) and @has_no_strays() and are_terms(strays, spans)
  claim every other: Int {
    compatible_in_all(spans, @team_terms, other) + compatible_in(spans, strays, other)
      == compatible_in_all(spans, old @team_terms, other)
        + compatible_in(spans, old strays, other)
        + compatible_in(spans, members, other)
  }

  claim @team_rows.size <= old @team_rows.size + members.size
  claim never panics

  start = @team_rows.size
  var done: Size = 0
  while done < members.size {
    invariant @team_rows.size <= old @team_rows.size + done
    invariant done <= members.size
      and @is_forming(old self, spans, shared)
      and are_terms(strays, spans)
    invariant every other: Int {
      compatible_in_all(spans, @team_terms, other) + compatible_in(spans, strays, other)
        == compatible_in_all(spans, old @team_terms, other)
          + compatible_in(spans, old strays, other)
          + compatible_in(spans, members[..done], other)
    }

    terms = members[done..min(done + squad_size, members.size)]
    prove members[..done + terms.size] == members[..done] + terms
    done += terms.size
    if terms.size < squad_size / 2 or terms.any(term => not spans.others_of(term).is_empty()) {
      strays.extend(terms)
    } else {
      @team_rows.push(team_row(spans, shared, terms))
      @team_terms = proof_only(@team_terms + [terms])
    }
  }

  if @team_rows.size > start { @teams.push(Team { shared, end: u32(@team_rows.size) }) }
}

inline fn team_row(spans: Spans, shared: SpanId, terms: [u32]) -> Row {
  proved require terms.size <= squad_size, are_terms(terms, spans)
  proved require every term in terms {
    spans.pairs[term][0] == shared and spans.ids_of(term).size == 2
  }

  claim is_team_row(spans, shared, result, terms)

  var row = [blocks.closed_span(spans); squad_size]
  for place, term in terms { row[place] = spans.pairs[term][1] }

  proof second_spans_make_a_row(spans, shared, row, terms)
  row
}

fn Squads.add_strays(edit self, spans: Spans, terms: [u32]) {
  proved require terms.size <= squad_size, are_terms(terms, spans), @has_strays_of(spans)
  claim @has_strays_of(spans)
    and @has_same_teams(old self)
    and @stray_terms == old @stray_terms + [terms]
  claim never panics
  claim terminates

  start = @stray_rows.size
  var depth: Size = 2
  for term in terms { depth = max(depth, 2 + spans.others_of(term).size) }

  @stray_rows.grow_by(depth, [blank; squad_size])
  @stray_ends.push(@stray_rows.size)
  @stray_terms = proof_only(@stray_terms + [terms])
  write_columns(edit @stray_rows[start..], spans, terms)
}

// Writes each term's spans down its own place in the rows.
inline fn write_columns(edit rows: [Row], spans: Spans, terms: [u32]) {
  proved require terms.size <= squad_size, are_terms(terms, spans), rows.size >= 2
  proved require every row in rows { row == [blank; squad_size] }
  proved require every term in terms { spans.ids_of(term).size <= rows.size }
  claim is_stray_squad(spans, rows, terms)
  claim never panics

  for place, term in terms {
    rows[0][place] = spans.pairs[term][0]
    rows[1][place] = spans.pairs[term][1]
    for at, id in spans.others_of(term) { rows[at + 2][place] = id }
  }

  spec open = rows
  rows[0][terms.size..].fill(blocks.closed_span(spans))
  proof columns_make_a_squad(spans, open, rows, terms)
}

// For each term of a block, the number of terms that it's compatible with.
simd fn count_compatible(block: Block, spans: Spans, squads: Squads) -> [u32; block_size] {
  proved require block.is_from(spans), squads.are_all_of(spans)
  claim every lane, term in block.terms { result[lane] == compatible_count(spans, term) }
  claim never panics
  claim terminates

  fitting = block.fitting_spans(spans)

  // Bit k of every term's count is in digits[k]. The low three stay in registers, and what they
  // carry is saved up, so that it can be added eight at a time too.
  var digits = List.filled(max(spans.size().bit_width(), 6), no_terms), low = [no_terms; 3]
  var carries = Carries {}, start: Size = 0
  spec size = digits.size
  proof nothing_is_counted(low, carries, digits)
  for number, team in squads.teams {
    invariant start == squads.team_end(number - 1) and digits.size == size
    invariant has_counted(low, carries, digits, block, spans, squads.team_terms[..start])

    rows = squads.team_rows[start..team.end]
    spec first = start
    start = team.end
    shared = fitting[team.shared]
    if blocks.is_empty(shared) {
      proof team_is_skipped(block, spans, squads, number, shared)
      continue
    }

    for at, row in rows {
      invariant has_counted(low, carries, digits, block, spans, squads.team_terms[..first + at])

      fits = team_fits(shared, row, fitting)
      spec terms = squads.team_terms[first + at]
      proof team_fits_count(block, spans, fitting, team.shared, row, terms, fits)
      add_squad(edit low, edit carries, edit digits, fits)
    }
  }

  start = 0
  for number, end in squads.stray_ends {
    invariant start == squads.stray_end(number - 1) and digits.size == size
    invariant has_counted(
      low,
      carries,
      digits,
      block,
      spans,
      squads.team_terms + squads.stray_terms[..number],
    )

    rows = squads.stray_rows[start..end]
    start = end
    spec terms = squads.stray_terms[number]
    prove is_stray_squad(spans, rows, terms)
    fits = stray_fits(rows, fitting)
    proof stray_fits_count(block, spans, fitting, rows, terms, fits)
    add_squad(edit low, edit carries, edit digits, fits)
  }

  settle(low, edit carries, edit digits)
  numbers_of(digits)
}

// For each term of a team's squad, the block's terms that are compatible with it.
inline fn team_fits(shared: Mask, row: Row, fitting: [Mask]) -> [Mask; squad_size] {
  proved require every id in row { id < fitting.size }
  claim fit_both(result, shared, row, fitting, squad_size)
  claim never panics

  var fits = [shared; squad_size]
  for place in 0..squad_size { fits[place] = both(shared, fitting[row[place]]) }

  fits
}

// The same for a squad of strays.
inline fn stray_fits(rows: [Row], fitting: [Mask]) -> [Mask; squad_size] {
  proved require fitting.size > 0,
    every row in rows {
      every id in row { id < fitting.size }
    }

  claim every place in 0..squad_size { fits_column(result[place], rows, place, rows.size, fitting) }
  claim never panics

  var fits = [fitting[blank]; squad_size]
  for depth, row in rows {
    for place in 0..squad_size {
      invariant every k in 0..squad_size {
        fits_column(fits[k], rows, k, depth + Int(k < place), fitting)
      }

      fits[place] = both(fits[place], fitting[row[place]])
    }

    // Terms with many letters clash with the whole block long before their last span.
    if depth % 8 == 7 and fits.all(mask => blocks.is_empty(mask)) { break }
  }

  fits
}

inline fn add_squad(
  edit low: [Mask; 3],
  edit carries: Carries,
  edit digits: [Mask],
  fits: [Mask; 8],
) {
  proved require digits.size >= 6
  claim every lane in 0..block_size {
    is_kept(
      running_count(low, carries, digits, lane),
      running_count(old low, old carries, old digits, lane) + lanes_in(fits, lane),
      digits.size,
    )
  }

  claim never panics

  carries.add(add_eight(edit low, fits), edit digits)
}

// Moves all that's been counted into `digits`.
inline fn settle(low: [Mask; 3], edit carries: Carries, edit digits: [Mask]) {
  proved require digits.size >= 6
  claim every lane in 0..block_size {
    is_kept(
      value(digits, 0, digits.size, lane),
      running_count(low, old carries, old digits, lane),
      digits.size,
    )
  }

  claim never panics
  claim terminates

  proof blocks.no_lanes()
  while carries.size > 0 {
    invariant every lane in 0..block_size {
      is_kept(eights(carries, digits, lane), eights(old carries, old digits, lane), digits.size)
    }

    decreases (8 - carries.size) % 8

    carries.add(no_terms, edit digits)
  }

  spec before = digits
  for digit in 0..3 { digits[digit] = low[digit] }
  prove every lane in 0..block_size {
    value(digits, 0, digits.size, lane)
      == value_of_three(low, lane) + value(before, 3, digits.size, lane)
  } by {
    same_digits(digits, before, 3, digits.size, lane)
    three_digits(digits, 0, lane)
  }
}

// Each lane's digits, as a number.
inline fn numbers_of(digits: [Mask]) -> [u32; block_size] {
  proved require digits.size <= 32
  claim every lane in 0..block_size { result[lane] == value(digits, 0, digits.size, lane) }
  claim never panics

  var counts = [u32(0); block_size]
  for digit, mask in digits {
    if blocks.is_empty(mask) { continue }
    for half in 0..block_size / 32 {
      bits = u32.wrap(mask[half / 2] >> (32 * (half % 2)))
      for k in 0..32 {
        invariant every lane in 0..block_size {
          counts[lane] == value(digits, 0, digit + Int(lane < 32 * half + k), lane)
        }

        proof next_digit(counts[32 * half + k], mask, half, k, digit)
        counts[32 * half + k] |= ((bits >> k) & 1) << digit
      }
    }
  }

  counts
}

// Masks that each stand for eight, and are waiting to be added.
data Carries { masks: [Mask; 8] = [no_terms; 8], size: Size where it < 8 = 0 }

inline fn Carries.add(edit self, mask: Mask, edit digits: [Mask]) {
  proved require digits.size >= 6
  claim @size == (old @size + 1) % 8
  claim every lane in 0..block_size {
    is_kept(
      eights(self, digits, lane),
      eights(old self, old digits, lane) + 8 * Int(has_lane(mask, lane)),
      digits.size,
    )
  }

  @masks[@size] = mask
  prove @masks[..@size + 1] == (old @masks)[..@size] + [mask]
  @size = (@size + 1) % 8
  if @size == 0 { add_eights(edit digits, @masks) }
}

inline fn add_eights(edit digits: [Mask], masks: [Mask; 8]) {
  proved require digits.size >= 6
  claim every lane in 0..block_size {
    is_kept(
      value(digits, 3, digits.size, lane),
      value(old digits, 3, digits.size, lane) + 8 * lanes_in(masks, lane),
      digits.size,
    )
  }

  var middle = [digits[3], digits[4], digits[5]]
  var carry = add_eight(edit middle, masks)
  for digit in 0..3 { digits[3 + digit] = middle[digit] }

  proof blocks.no_lanes()
  for digit in 6..digits.size {
    invariant every lane in 0..block_size {
      value(digits, 3, digit, lane) + worth(carry, digit, lane)
        == value(old digits, 3, digit, lane) + 8 * lanes_in(masks, lane)
    }

    carry = add_two(edit digits[digit], carry, no_terms)
  }
}

// Adds eight masks to three binary digits, and returns the carry (Harley and Seal's method).
inline fn add_eight(edit digits: [Mask; 3], masks: [Mask; 8]) -> Mask {
  claim every lane in 0..block_size {
    value_of_three(digits, lane) + 8 * Int(has_lane(result, lane))
      == value_of_three(old digits, lane) + lanes_in(masks, lane)
  }

  prove every lane in 0..block_size { lanes_in(masks, lane) == lanes_in_eight(masks, lane) }

  first_twos = add_two(edit digits[0], masks[0], masks[1])
  second_twos = add_two(edit digits[0], masks[2], masks[3])
  third_twos = add_two(edit digits[0], masks[4], masks[5])
  fourth_twos = add_two(edit digits[0], masks[6], masks[7])
  first_fours = add_two(edit digits[1], first_twos, second_twos)
  second_fours = add_two(edit digits[1], third_twos, fourth_twos)
  add_two(edit digits[2], first_fours, second_fours)
}

inline fn add_two(edit digit: Mask, a: Mask, b: Mask) -> Mask {
  claim every lane in 0..block_size {
    Int(has_lane(digit, lane)) + 2 * Int(has_lane(result, lane))
      == Int(has_lane(old digit, lane)) + Int(has_lane(a, lane)) + Int(has_lane(b, lane))
  }

  var carry = no_terms
  for word in 0..digit.size {
    invariant every done in 0..word {
      digit[done] == (old digit)[done] ^ a[done] ^ b[done]
        and carry[done] == (a[done] & b[done]) | ((a[done] ^ b[done]) & (old digit)[done])
    }

    carry[word] = (a[word] & b[word]) | ((a[word] ^ b[word]) & digit[word])
    digit[word] ^= a[word] ^ b[word]
  }

  carry
}
