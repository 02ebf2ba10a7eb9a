// Estimates from plans that were edited, or made by hand.

import paulis { Estimate, EstimateError, Group, Plan, estimate, estimate_labelled }
import /src/helpers { counted, printed, term }
import ./fixtures { labelled, only, regrouped, small_plan }

fn expect_refused(groups: [(Str, List<Size>)], reason: EstimateError) {
  made = regrouped(groups)
  for lists in [made.groups.map(group => labelled(group.setting, only("00"))), []] {
    expect estimate(made, lists.map(list => list.outcomes)) fails reason
    expect estimate_labelled(made, lists) fails reason
  }
}

test "a plan whose light group was removed is refused, and doesn't lose its constant" {
  var made = small_plan(xx_weight: 0.001)
  expect estimate(made, [only("00"), only("00")]).value == 8.001
  made.groups.truncate(1)
  expect estimate(made, [only("00")]) fails :not_listed_once(2)
}

test "the first term that isn't listed exactly once is named, whatever the lists are" {
  expect_refused([("ZZ", [0, 1])], :not_listed_once(2))
  expect_refused([("ZZ", [0, 1]), ("XX", [2, 3]), ("ZZ", [0, 1])], :not_listed_once(0))
  expect_refused([("ZZ", [0, 1, 1]), ("XX", [2])], :not_listed_once(1))
  expect_refused([], :not_listed_once(0))
}

test "the first group that can't measure its terms is named before that" {
  expect_refused([("ZZ", [0, 1, 2, 3])], :bad_group(0))
  expect_refused([("ZZ", [0, 1]), ("XX", [2, each(4, 9)])], :bad_group(1))
  expect_refused([("ZZ", [0, 1]), (each("XXI", "X", "XI", "xx"), [2, 3])], :bad_group(1))
  expect_refused([("ZZ", [0, 0]), ("III", [3]), ("ZZ", [2])], :bad_group(1))
}

test "an edited plan that measures each term once still gives its estimate" {
  for made in [
    regrouped([("XX", [2, 3]), ("ZZ", [0, 1])]),
    regrouped([("ZZ", [0, 1, 3]), ("XX", [2])]),
    regrouped([("ZY", [3, 0]), ("XZ", [1]), ("YY", []), ("XX", [2])]),
  ] {
    expect estimate(made, made.groups.map(_ => only("00"))).value == 8.001
  }
}

test "a hand-made plan may repeat a term or have an empty group, which still needs its runs" {
  made = Plan {
    terms: [term("Z", 3.0), term("Z", 4.0)],
    groups: [
      Group { setting: "Z", terms: [0, 1], weight: 0.0 },
      Group { setting: "X", terms: [], weight: 0.0 },
    ],
    runs: [],
  }

  z = counted([("1", 25)])
  expect estimate(made, [z, counted([("0", 1)])])
    == Estimate { value: -7.0, deviations: [1.0, 0.0], error: 0.2 }
  expect printed(() => estimate(made, [z, []])) == "group 1 has no runs"
}
