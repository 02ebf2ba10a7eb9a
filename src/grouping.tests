import random
import ./helpers { term }
import ./plain

test "groups come heaviest first, and signs don't cancel in their weights" {
  terms = [term("XI", 1.0), term("ZI", 0.75), term("ZZ", -0.5)]
  expect form_groups(terms) == [
    Group { setting: "ZZ", terms: [1, 2], weight: 1.25 },
    Group { setting: "XI", terms: [0], weight: 1.0 },
  ]
}

test "the all-I term joins a group, and adds no weight to it" {
  expect form_groups([term("II", -75.0), term("IY", 0.5)])
    == [Group { setting: "IY", terms: [0, 1], weight: 0.5 }]
  expect form_groups([term("II", 2.0)]) == [Group { setting: "II", terms: [0], weight: 0.0 }]
}

test "terms with more conflicts choose first" {
  // In the order given, or by weight, XI and IZ would share a group, and the others need one each.
  terms = [term("XI", 4.0), term("IZ", 3.0), term("XX", 2.0), term("ZZ", 1.0)]
  expect form_groups(terms).map(group => group.setting) == ["XX", "ZZ"]
}

expect form_groups([]).is_empty()

type Count = Int where 0 <= it <= 100
type Width = Int where 0 <= it <= 12

// There are few different weights, so that ties are common.
fn random_terms(seed: u64, count: Size, width: Size) -> List<Term> {
  strings = Set.of(plain.random_strings(seed, count, width, 5)).keys()
  List.filled_by(strings.size, at => term(strings[at], F64(at % 4) - 1.5))
}

test "every term is in one group, with only compatible terms" (
  seed: u64,
  count: Count,
  width: Width,
) {
  terms = random_terms(seed, count, width)
  groups = form_groups(terms)
  expect groups.flat_map(group => group.terms).sorted() == List.filled_by(terms.size, at => at)
  for group in groups {
    strings = group.terms.map(member => terms[member].letters)
    expect strings.all(a => strings.all(b => plain.are_compatible(a, b)))
    expect group.terms.is_sorted() and not group.terms.is_empty() and group.setting.size == width
    for position in 0..width {
      needed = strings.map(letters => letters[position]).filter(letter => letter != 'I')
      expect group.setting[position] == (needed.first() else 'I')
    }
  }
}

test "the order of the terms makes no difference" (seed: u64, count: Count, width: Width) {
  terms = random_terms(seed, count, width)
  expect form_groups(terms).map(group => (group.setting, group.weight))
    == form_groups(terms.reversed()).map(group => (group.setting, group.weight))
}

test "the weights don't decide which terms share a group" (seed: u64, count: Count, width: Width) {
  terms = random_terms(seed, count, width)
  var rng = random.new(seed)
  reweighed = terms.map(kept => term(kept.letters, rng.float() + 0.5))
  expect form_groups(terms).map(group => (group.terms, group.setting)).sorted()
    == form_groups(reweighed).map(group => (group.terms, group.setting)).sorted()
}

// XX, YY and ZZ on each pair of neighbors, with the edges wrapped around.
fn lattice(side: Size) -> List<Term> {
  var terms = List<Term>()
  for site in 0..side * side {
    for other in [site / side * side + (site + 1) % side, (site + side) % (side * side)] {
      for letter in "XYZ".bytes {
        var string = List.filled(side * side, u8('I'))
        (string[site], string[other]) = (letter, letter)
        terms.push(term(string.utf8_lossy(), 1.0))
      }
    }
  }

  terms
}

test "a lattice's many ties go by letters" {
  terms = lattice(each(3, 9))
  expect form_groups(terms) == plain.groups(terms)
}

test "a lattice with a tenth of its couplings missing gets three groups" {
  var terms = lattice(12), rng = random.new(u64(each(1, 2)))
  rng.shuffle(edit terms)
  terms.truncate(terms.size * 9 / 10)
  groups = form_groups(terms)
  expect groups.size == 3 and groups == plain.groups(terms)
}

test "a group's weight is rounded once, even if two floats can't hold its parts" {
  // The first two lie exactly halfway between two floats, so the last decides the rounding.
  terms = [term("ZII", 1.0), term("IZI", -F64.epsilon() / 2.0), term("IIZ", 1e-200)]
  expect form_groups(terms).map(group => group.weight) == [1.0 + F64.epsilon()]
}

// XII and IZI share a group if they choose first. Whether that's better depends on their weight.
fn close_call(weight: F64) -> List<Term> {
  [term("XII", weight), term("IZI", weight)]
    + ["IXI", "ZII", "XXY", "ZZY"].map(letters => term(letters, 1.0))
}

test "the largest terms choose first only if that saves over a part in a billion" {
  // The totals are equal at a weight of 4, and a further 1 saves about 0.056 of them.
  scale = each(1.0, 1e200, 1e-200)
  (weight, group_count) = each((3.0, 2), (4.0, 2), (4.0 + 1.7e-8, 2), (4.0 + 1.9e-8, 3), (5.0, 3))
  terms = close_call(weight).map(kept => term(kept.letters, kept.weight * scale))
  expect form_frugal_groups(terms).size == group_count
}

test "the largest terms come first whatever their signs, and equal ones go by letters" {
  terms = [term("ZI", 1.0), term("XI", -1.0), term("ZZ", -1.0 - F64.epsilon()), term("II", 1.0)]
  expect largest_first(terms + [term("YY", 0.5), term("YZ", 2.0)]) == [5, 2, 3, 1, 0, 4]
}

expect form_frugal_groups([]).is_empty()

test "frugal groups match the plain version's, and never have more spread in all" (
  seed: u64,
  count: Count,
  width: Width,
) {
  strings = plain.random_strings(seed, count + 1, width, 5)
  terms = plain.combine(plain.random_sum(seed, strings, count))
  frugal = form_frugal_groups(terms)
  expect frugal == plain.frugal_groups(terms)
  expect plain.total_spread(terms, frugal.map(group => group.terms))
    <= plain.total_spread(terms, form_groups(terms).map(group => group.terms))
  expect frugal.map(group => (group.setting, group.weight))
    == form_frugal_groups(terms.reversed()).map(group => (group.setting, group.weight))
}
