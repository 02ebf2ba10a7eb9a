// Why the squads have every term once, and why the digits add up to their counts.

part of counting

// Counting terms

spec fn are_terms(terms: [Int], spans: Spans) -> Bool {
  every term in terms { 0 <= term < spans.pairs.size }
}

// How many of the terms are compatible with `other`.
pub spec fn compatible_in(spans: Spans, terms: [Int], other: Int) -> Int {
  terms.count(term => spans.are_compatible(term, other))
}

spec fn compatible_in_all(spans: Spans, squads: [List<Int>], other: Int) -> Int {
  squads.sum(terms => compatible_in(spans, terms, other))
}

spec fn compatible_keyed(spans: Spans, keys: [u32], limit: Int, other: Int) -> Int {
  sorting.count_keyed(keys, limit, keys.size, term => spans.are_compatible(term, other))
}

// Squads

// At each place, a term fits both spans just if it's compatible with the squad's term there.
spec fn is_team_row(spans: Spans, shared: Int, row: Row, terms: [Int]) -> Bool {
  opaque
  terms.size <= squad_size and every place, id in row {
    id <= spans.distinct.size and every other: Int {
      (spans.fits(shared, other) and spans.fits(id, other))
        == (place < terms.size and spans.are_compatible(terms[place], other))
    }
  }
}

// The same for all the spans down a column.
spec fn is_stray_squad(spans: Spans, rows: [Row], terms: [Int]) -> Bool {
  opaque
  terms.size <= squad_size
    and (every row in rows {
      every id in row { id <= spans.distinct.size }
    })
    and every place in 0..squad_size {
      every other: Int {
        (every row in rows { spans.fits(row[place], other) })
          == (place < terms.size and spans.are_compatible(terms[place], other))
      }
    }
}

spec fn Squads.team_end(self, number: Int) -> Int {
  if 0 <= number < @teams.size { @teams[number].end } else { 0 }
}

spec fn Squads.stray_end(self, number: Int) -> Int { @stray_ends.get(number) else 0 }

spec fn Squads.has_teams_of(self, spans: Spans) -> Bool {
  @team_terms.size == @team_rows.size
    and @team_end(@teams.size - 1) == @team_rows.size
    and every number, team in @teams {
      team.shared < spans.distinct.size
        and @team_end(number - 1) <= team.end <= @team_rows.size
        and every at in @team_end(number - 1)..team.end {
          is_team_row(spans, team.shared, @team_rows[at], @team_terms[at])
        }
    }
}

spec fn Squads.has_strays_of(self, spans: Spans) -> Bool {
  @stray_terms.size == @stray_ends.size
    and @stray_end(@stray_ends.size - 1) == @stray_rows.size
    and every number, end in @stray_ends {
      @stray_end(number - 1) <= end <= @stray_rows.size
        and is_stray_squad(spans, @stray_rows[@stray_end(number - 1)..end], @stray_terms[number])
    }
}

spec fn Squads.has_no_strays(self) -> Bool {
  @stray_rows.is_empty() and @stray_ends.is_empty() and @stray_terms.is_empty()
}

spec fn Squads.has_same_teams(self, before: Squads) -> Bool {
  @teams == before.teams and @team_rows == before.team_rows and @team_terms == before.team_terms
}

// Only rows for a new team have been added.
spec fn Squads.is_forming(self, before: Squads, spans: Spans, shared: Int) -> Bool {
  @teams == before.teams
    and @has_no_strays()
    and @team_terms.size == @team_rows.size >= before.team_rows.size == before.team_terms.size
    and every at, row in @team_rows {
      if at < before.team_rows.size {
        row == before.team_rows[at] and @team_terms[at] == before.team_terms[at]
      } else {
        is_team_row(spans, shared, row, @team_terms[at])
      }
    }
}

spec fn Squads.are_all_of(self, spans: Spans) -> Bool {
  @has_teams_of(spans) and @has_strays_of(spans) and every other: Int {
    compatible_in_all(spans, @team_terms, other) + compatible_in_all(spans, @stray_terms, other)
      == compatible_count(spans, other)
  }
}

proof fn second_spans_make_a_row(spans: Spans, shared: Int, row: Row, terms: [Int]) {
  require terms.size <= squad_size, are_terms(terms, spans)
  require every term in terms {
    spans.pairs[term][0] == shared and spans.ids_of(term).size == 2
  }

  require every place, id in row {
    id == if place < terms.size { spans.pairs[terms[place]][1] } else { spans.distinct.size }
  }

  claim is_team_row(spans, shared, row, terms)

  prove every place, term in terms {
    every other: Int {
      spans.are_compatible(term, other)
        == (spans.fits(shared, other) and spans.fits(row[place], other))
    }
  } by {
    spans_of(spans, term)
  }
}

spec fn has_columns(rows: [Row], spans: Spans, terms: [Int]) -> Bool {
  every depth, row in rows {
    every place in 0..squad_size {
      row[place]
        == if place < terms.size { spans.ids_of(terms[place]).get(depth) else blank } else { blank }
    }
  }
}

proof fn columns_make_a_squad(spans: Spans, open: [Row], rows: [Row], terms: [Int]) {
  require terms.size <= squad_size, are_terms(terms, spans), has_columns(open, spans, terms)
  require rows.size == open.size > 0, every term in terms { spans.ids_of(term).size <= rows.size }
  require every depth, row in rows {
    every place in 0..squad_size {
      row[place]
        == if depth == 0 and place >= terms.size { spans.distinct.size } else { open[depth][place] }
    }
  }

  claim is_stray_squad(spans, rows, terms)

  blank_fits(spans)
  prove every place, term in terms {
    every row in rows { row[place] < spans.distinct.size }
  } by {
    spans_of(spans, term)
  }

  prove every place, term in terms {
    every other: Int {
      spans.are_compatible(term, other) == every row in rows { spans.fits(row[place], other) }
    }
  } by {
    compatible_by_spans(spans, term, other)
    prove every depth, id in spans.ids_of(term) { rows[depth][place] == id }
  }
}

// From squads to masks

// How many of the masks have this lane.
spec fn lanes_in(masks: [Mask], lane: Int) -> Int { masks.count(mask => has_lane(mask, lane)) }

spec fn lanes_in_eight(masks: [Mask; 8], lane: Int) -> Int {
  Int(has_lane(masks[0], lane))
    + Int(has_lane(masks[1], lane))
    + Int(has_lane(masks[2], lane))
    + Int(has_lane(masks[3], lane))
    + Int(has_lane(masks[4], lane))
    + Int(has_lane(masks[5], lane))
    + Int(has_lane(masks[6], lane))
    + Int(has_lane(masks[7], lane))
}

spec fn has_span(fitting: [Mask], id: Int, lane: Int) -> Bool {
  0 <= id < fitting.size and has_lane(fitting[id], lane)
}

spec fn fit_both(
  fits: [Mask; squad_size],
  shared: Mask,
  row: Row,
  fitting: [Mask],
  end: Int,
) -> Bool {
  every place in 0..min(end, squad_size) {
    every lane in 0..block_size {
      has_lane(fits[place], lane)
        == (has_lane(shared, lane) and has_span(fitting, row[place], lane))
    }
  }
}

spec fn fits_column(mask: Mask, rows: [Row], place: Int, end: Int, fitting: [Mask]) -> Bool {
  0 <= place < squad_size and every lane in 0..block_size {
    has_lane(mask, lane)
      == (has_span(fitting, blank, lane)
        and every depth in 0..min(end, rows.size) { has_span(fitting, rows[depth][place], lane) })
  }
}

spec fn are_fits_of(fits: [Mask], block: Block, spans: Spans, terms: [Int]) -> Bool {
  every lane, other in block.terms { lanes_in(fits, lane) == compatible_in(spans, terms, other) }
}

proof fn places_count(fits: [Mask], lane: Int, spans: Spans, terms: [Int], other: Int) {
  require terms.size <= fits.size
  require every place, mask in fits {
    has_lane(mask, lane) == (place < terms.size and spans.are_compatible(terms[place], other))
  }

  claim lanes_in(fits, lane) == compatible_in(spans, terms, other)

  if fits.size > 0 {
    places_count(fits[..fits.size - 1], lane, spans, terms[..min(terms.size, fits.size - 1)], other)
  }
}

proof fn team_fits_count(
  block: Block,
  spans: Spans,
  fitting: [Mask],
  shared: Int,
  row: Row,
  terms: [Int],
  fits: [Mask; squad_size],
) {
  require block.terms.size <= block_size,
    block.are_fitting(fitting, spans),
    0 <= shared < fitting.size
  require is_team_row(spans, shared, row, terms),
    fit_both(fits, fitting[shared], row, fitting, squad_size)
  claim are_fits_of(fits, block, spans, terms)

  prove every lane, other in block.terms {
    lanes_in(fits, lane) == compatible_in(spans, terms, other)
  } by {
    places_count(fits, lane, spans, terms, other)
  }
}

proof fn stray_fits_count(
  block: Block,
  spans: Spans,
  fitting: [Mask],
  rows: [Row],
  terms: [Int],
  fits: [Mask; squad_size],
) {
  require block.terms.size <= block_size,
    block.are_fitting(fitting, spans),
    is_stray_squad(spans, rows, terms)
  require every place in 0..squad_size { fits_column(fits[place], rows, place, rows.size, fitting) }
  claim are_fits_of(fits, block, spans, terms)

  prove every lane, other in block.terms {
    lanes_in(fits, lane) == compatible_in(spans, terms, other)
  } by {
    prove every id in 0..fitting.size { has_span(fitting, id, lane) == spans.fits(id, other) }

    places_count(fits, lane, spans, terms, other)
  }
}

proof fn team_is_skipped(block: Block, spans: Spans, squads: Squads, number: Int, shared: Mask) {
  require squads.has_teams_of(spans),
    0 <= number < squads.teams.size,
    block.terms.size <= block_size
  require block.is_fitting(shared, spans, squads.teams[number].shared),
    every lane in 0..block_size { not has_lane(shared, lane) }

  spec start = squads.team_end(number - 1)
  spec end = squads.team_end(number)
  claim every other in block.terms {
    compatible_in_all(spans, squads.team_terms[..end], other)
      == compatible_in_all(spans, squads.team_terms[..start], other)
  }
}

// Digits

spec fn worth(mask: Mask, digit: Int, lane: Int) -> Int {
  if digit >= 0 and has_lane(mask, lane) { 1 << digit } else { 0 }
}

// What a lane's digits from `start` up to `end` are worth.
spec fn value(digits: [Mask], start: Int, end: Int, lane: Int) -> Int {
  claim 0 <= result < 1 << max(end, 0)
  decreases max(end, 0)

  if end <= max(start, 0) or end > digits.size { return 0 }
  value(digits, start, end - 1, lane) + worth(digits[end - 1], end - 1, lane)
}

spec fn value_of_three(digits: [Mask; 3], lane: Int) -> Int {
  Int(has_lane(digits[0], lane))
    + 2 * Int(has_lane(digits[1], lane))
    + 4 * Int(has_lane(digits[2], lane))
}

spec fn eights(carries: Carries, digits: [Mask], lane: Int) -> Int {
  8 * lanes_in(carries.masks[..carries.size], lane) + value(digits, 3, digits.size, lane)
}

// All that has been counted in a lane.
spec fn running_count(low: [Mask; 3], carries: Carries, digits: [Mask], lane: Int) -> Int {
  value_of_three(low, lane) + eights(carries, digits, lane)
}

// A count is right unless it has outgrown its digits, which none does in the end.
spec fn is_kept(held: Int, count: Int, digit_count: Int) -> Bool {
  held == count or count >= 1 << max(digit_count, 0)
}

spec fn has_counted(
  low: [Mask; 3],
  carries: Carries,
  digits: [Mask],
  block: Block,
  spans: Spans,
  squads: [List<Int>],
) -> Bool {
  every lane, other in block.terms {
    is_kept(
      running_count(low, carries, digits, lane),
      compatible_in_all(spans, squads, other),
      digits.size,
    )
  }
}

proof fn same_digits(a: [Mask], b: [Mask], start: Int, end: Int, lane: Int) {
  require 0 <= start,
    end <= a.size,
    end <= b.size,
    every digit in start..end { a[digit] == b[digit] }
  claim value(a, start, end, lane) == value(b, start, end, lane)
}

proof fn first_digit(digits: [Mask], start: Int, end: Int, lane: Int) {
  require 0 <= start < end <= digits.size
  claim value(digits, start, end, lane)
    == worth(digits[start], start, lane) + value(digits, start + 1, end, lane)
}

proof fn three_digits(digits: [Mask], start: Int, lane: Int) {
  require 0 <= start <= digits.size - 3
  claim value(digits, start, digits.size, lane)
    == worth(digits[start], start, lane)
      + worth(digits[start + 1], start + 1, lane)
      + worth(digits[start + 2], start + 2, lane)
      + value(digits, start + 3, digits.size, lane)

  first_digit(digits, start + 1, digits.size, lane)
  first_digit(digits, start + 2, digits.size, lane)
}

proof fn next_digit(count: u32, mask: Mask, half: Int, k: Int, digit: Int) {
  require 0 <= half < block_size / 32, 0 <= k < 32, digit >= 0, count < 1 << digit

  spec bit = (u32.wrap(mask[half / 2] >> (32 * (half % 2))) >> k) & 1
  claim if digit < 32 {
    count | (bit << digit) == count + worth(mask, digit, 32 * half + k)
  }

  prove bit == Int(has_lane(mask, 32 * half + k))
}

proof fn nothing_is_counted(low: [Mask; 3], carries: Carries, digits: [Mask]) {
  require carries.size == 0, low == [no_terms; 3], every mask in digits { mask == no_terms }
  claim every lane: Int { running_count(low, carries, digits, lane) == 0 }
}
