// Slow and obvious versions, written from SPEC.md and the tickets, and inputs to compare them on.

import big { Integer }
import math
import random
import ./estimates { Estimate }
import ./grouping { Group }
import ./outcomes { Outcome }
import ./terms { Term }

// Two terms can share a run if, at every position, their letters agree or one is I.
pub fn are_compatible(a: Str, b: Str) -> Bool {
  for position in 0..a.size {
    if a[position] != b[position] and a[position] != 'I' and b[position] != 'I' { return false }
  }

  true
}

pub fn neighbors(strings: [Text], term: Size) -> List<Size> {
  var found = List<Size>()
  for other, letters in strings {
    if not are_compatible(strings[term], letters) { found.push(other) }
  }

  found
}

// Puts each term in the first group in which it conflicts with nothing.
pub fn first_fit(strings: [Text]) -> List<List<Size>> {
  var groups = List<List<Size>>()
  for term, letters in strings {
    fit = groups.find_where(group => group.all(other => are_compatible(letters, strings[other])))
    if fit is some(at) { groups[at].push(term) } else { groups.push([term]) }
  }

  groups
}

// The terms have to be valid.
pub fn combine(given: [Term]) -> List<Term> {
  var weights_of = Map<Str, List<F64>>()
  for term in given { weights_of.get_or_insert(term.letters, []).push(term.weight) }
  weights_of
    .map((letters, weights) => Term { letters, weight: math.exact_sum(weights) })
    .filter(term => term.weight != 0.0)
}

// The heaviest group comes first.
pub fn groups(combined: [Term]) -> List<Group> {
  ordinary_members(combined)
    .map(members => group_of(combined, members.sorted()))
    .sorted_by(group => -group.weight)
}

// Colors the terms with the most conflicts first, and those with equally many in alphabetical
// order. If that gives an unmixed sum more groups than letters, it starts again with X, then Y and
// then Z.
fn ordinary_members(combined: [Term]) -> List<List<Size>> {
  strings = combined.map(term => term.letters)
  counts = List.filled_by(strings.size, term => neighbors(strings, term).size)
  var order: List<Size> = List.filled_by(strings.size, term => term)
  order.sort_by(term => (-counts[term], strings[term][..]))

  var formed = groups_in_order(strings, order)
  if is_unmixed(strings) and formed.size > max(letters_used(strings), 1) {
    all = order.sorted()
    formed = groups_in_order(
      strings,
      "XYZ".bytes.flat_map(letter => all.filter(term => strings[term].has(letter))),
    )

    formed[0].append(all.filter(term => letters_used([strings[term]]) == 0))
  }

  formed
}

// A mixed sum also tries the largest terms first, and uses those groups if their total spread is
// lower by over a part in a billion.
pub fn frugal_groups(combined: [Term]) -> List<Group> {
  strings = combined.map(term => term.letters)
  var order: List<Size> = List.filled_by(strings.size, term => term)
  order.sort_by(term => (-combined[term].weight.abs(), strings[term][..]))

  (ordinary, tried) = (ordinary_members(combined), groups_in_order(strings, order))
  is_better = total_spread(combined, tried) / total_spread(combined, ordinary) < 0.999_999_999
  formed = if is_better and not is_unmixed(strings) { tried } else { ordinary }
  formed
    .map(members => Group {
      ..group_of(combined, members.sorted()),
      weight: spread(combined, members),
    })
    .sorted_by(group => -group.weight)
}

pub fn total_spread(combined: [Term], formed: [List<Size>]) -> F64 {
  math.exact_sum(formed.map(members => spread(combined, members)))
}

fn spread(combined: [Term], members: [Size]) -> F64 {
  root_of(squared_spread(combined, members), Integer.from_int(1))
}

// In units squared.
fn squared_spread(combined: [Term], members: [Size]) -> Integer {
  var total = Integer.from_int(0)
  for member in members {
    term = combined[member]
    if letters_used([term.letters]) > 0 { total = total.add(in_units(term.weight).pow(2)) }
  }

  total
}

// A unit is 2^-1126. Every float is a whole number of them, so sums and squares of those are exact.
const unit_bits = 1126

fn in_units(number: F64) -> Integer {
  (fraction, exponent) = number.frexp()
  digits = Integer.from_float(fraction.ldexp(53)) else panic("it isn't finite")
  digits.shl(unit_bits + exponent - 53)
}

// The square root of `square / divisor`, where `square` is in units squared.
fn root_of(square: Integer, divisor: Integer) -> F64 {
  half = square.magnitude.bit_length() / 2
  scaled = square.divide_to_float(divisor.shl(2 * half)) else panic("the divisor is zero")
  scaled.sqrt().ldexp(half - unit_bits)
}

fn groups_in_order(strings: [Text], order: [Size]) -> List<List<Size>> {
  first_fit(order.map(term => strings[term])).map(color => color.map(at => order[at]))
}

// How many of X, Y and Z appear.
pub fn letters_used(strings: [Text]) -> Size {
  "XYZ".bytes.count(letter => strings.any(string => string.has(letter)))
}

pub fn is_unmixed(strings: [Text]) -> Bool { strings.all(string => letters_used([string]) <= 1) }

fn group_of(combined: [Term], members: [Size]) -> Group {
  var setting = List.filled(combined[0].letters.size, u8('I')), weights = List<F64>()
  for member in members {
    term = combined[member]
    if term.letters.bytes.any(letter => letter != 'I') { weights.push(term.weight.abs()) }
    for position, letter in term.letters.bytes {
      if letter != 'I' { setting[position] = letter }
    }
  }

  Group { setting: setting.utf8_lossy(), terms: members, weight: math.exact_sum(weights) }
}

// Each group gets one run, and the rest go by largest remainder. Some weight has to be positive.
pub fn divide(weights: [F64], budget: Int) -> List<Int> {
  (_, exponent) = (weights.max() else panic("there are no weights")).frexp()
  shares = weights.map(weight => i128(weight.ldexp(62 - exponent).to_int() else panic("too large")))
  total = shares.sum()
  spare = i128(budget - weights.size)

  var runs = shares.map(share => 1 + Int(spare * share / total))
  var order: List<Size> = List.filled_by(weights.size, group => group)
  order.sort_by(group => (-(spare * shares[group] % total), -weights[group]))
  for group in order[..budget - runs.sum()] { runs[group] += 1 }
  runs
}

// Follows the definitions run by run, in whole numbers. The outcomes have to be free of faults.
pub fn estimate(combined: [Term], measured: [Group], seen: [List<Outcome>]) -> Estimate {
  var means = List<F64>(), deviations = List<F64>(), error = 0.0
  for number, group in measured {
    list = seen[number]
    runs = Integer.from_int(list.sum(outcome => outcome.count))
    values = list.map(outcome => value_of(combined, group, outcome.bits))
    var total = Integer.from_int(0)
    for at, value in values { total = total.add(value.mul_int(list[at].count)) }
    means.push(total.divide_to_float(runs.shl(unit_bits)) else panic("there are no runs"))

    // The mean is total / runs, so each square is multiplied by runs^2 to keep it whole.
    var squares = squared_spread(combined, group.terms).mul(runs.pow(2))
    for at, value in values {
      squares = squares.add(value.mul(runs).sub(total).pow(2).mul_int(list[at].count))
    }

    deviations.push(root_of(squares, runs.pow(3)))
    error = error.hypot(root_of(squares, runs.pow(4)))
  }

  Estimate { value: math.exact_sum(means), deviations, error }
}

// A run's value, in units.
fn value_of(combined: [Term], group: Group, outcome: Str) -> Integer {
  var value = Integer.from_int(0)
  for member in group.terms {
    term = combined[member]
    value = value.add(in_units(term.weight).mul_int(sign(term.letters, outcome)))
  }

  value
}

// -1 if the outcome has an odd number of 1s where the term isn't I.
pub fn sign(term: Str, outcome: Str) -> Int {
  var so_far = 1
  for position in 0..term.size {
    if term[position] != 'I' and outcome[position] == '1' { so_far = -so_far }
  }

  so_far
}

pub fn random_bits(seed: u64, count: Size, width: Size) -> List<Text> {
  var rng = random.new(seed)
  List.filled_by(count, _ => List.filled_by(width, _ => "01"[rng.below(2)]).utf8_lossy())
}

// Each string has up to `most` letters that aren't I. If that's few, many pairs are compatible.
pub fn random_strings(seed: u64, count: Size, width: Size, most: Size) -> List<Text> {
  var rng = random.new(seed), strings = List<Text>()
  for _ in 0..count {
    var letters = List.filled(width, u8('I'))
    if width > 0 {
      for _ in 0..rng.below(most + 1) { letters[rng.below(width)] = "XYZ"[rng.below(3)] }
    }

    strings.push(letters.utf8_lossy())
  }

  strings
}

// Each string has up to `most` runs of Zs, with any letters at their ends, as a molecule's do.
pub fn random_chains(seed: u64, count: Size, width: Size, most: Size) -> List<Text> {
  var rng = random.new(seed), strings = List<Text>()
  for _ in 0..count {
    var letters = List.filled(width, u8('I'))
    for _ in 0..if width == 0 { 0 } else { rng.below(most + 1) } {
      first = rng.below(width)
      last = first + rng.below(1 + rng.below(width - first))
      letters[first..last].fill('Z')
      letters[first] = "XYZ"[rng.below(3)]
      letters[last] = "XYZ"[rng.below(3)]
    }

    strings.push(letters.utf8_lossy())
  }

  strings
}

// Each string has one of these letters, in up to `most` stretches of one to three positions.
pub fn random_unmixed(seed: u64, count: Size, width: Size, most: Size, used: Str) -> List<Text> {
  var rng = random.new(seed)
  List.filled_by(count, _ => {
    var letters = List.filled(width, u8('I'))
    letter = used[rng.below(used.size)]
    for _ in 0..if width == 0 { 0 } else { rng.below(most + 1) } {
      first = rng.below(width)
      letters[first..min(first + 1 + rng.below(3), width)].fill(letter)
    }

    letters.utf8_lossy()
  })
}

// Picks `count` terms from the strings. Their weights tie, nearly tie, cancel, or are far apart.
pub fn random_sum(seed: u64, strings: [Text], count: Size) -> List<Term> {
  var rng = random.new(seed)
  style = rng.below(5)
  List.filled_by(count, _ => {
    size = match style {
      0 => 1.0
      1 => F64(rng.below(4))
      2 => 1.0 + F64(rng.below(8)) * F64.epsilon()
      3 => rng.float().ldexp(rng.below(30))
      else => rng.float().ldexp(rng.below(2000) - 1070)
    }

    letters = strings[rng.below(strings.size)]
    Term { letters, weight: if rng.below(3) == 0 { -size } else { size } }
  })
}
