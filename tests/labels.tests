// Estimates from lists that are labelled with their settings.

import paulis { estimate, estimate_labelled, plan }
import /src/helpers { counted, term }
import ./fixtures { labelled, only, regrouped, z_and_x }

test "labelled lists go to their own groups, in either order and whatever the weights are" {
  var lists = [labelled("Z", only("0")), labelled("X", counted([("0", 500), ("1", 500)]))]
  expect estimate(z_and_x(3.0), lists.map(list => list.outcomes)).value == 3.0
  if each(false, true) { lists.reverse() }

  light = estimate_labelled(z_and_x(1.0), lists)
  expect light.value == 2.0 and light.error.is_near(0.03170173, 5e-9)

  heavy = estimate_labelled(z_and_x(3.0), lists)
  expect heavy.value == 2.0 and heavy.error.is_near(0.09493682, 5e-9)
  expect heavy.deviations[0].is_near(3.0015, 5e-7) and heavy.deviations[1].is_near(0.06324555, 5e-9)
}

test "labelled lists are refused for their number, then a group with none, and then a fault" {
  (made, good) = (z_and_x(3.0), only("0"))
  (x, y, z) = (labelled("X", good), labelled("Y", good), labelled("Z", good))
  expect estimate_labelled(made, [z]) fails :wrong_list_count(1, 2)
  expect estimate_labelled(made, [x, y, z]) fails :wrong_list_count(3, 2)
  expect estimate_labelled(made, [z, y]) fails :no_list(0)
  expect estimate_labelled(made, [each(x, labelled("X", [])), each(x, y)]) fails :no_list(1)
  expect estimate_labelled(made, [labelled("Z", []), x]) fails :no_runs(1)
  expect estimate_labelled(made, [labelled("Z", []), labelled("X", [])]) fails :no_runs(0)
}

test "a label has to be exactly the setting, and not just one that measures its terms" {
  list = labelled(each("ZZ", "Z", "zi", "ZI ", ""), only("00"))
  expect estimate_labelled(plan([term("ZI", 1.0)], 1), [list]) fails :no_list(0)
}

test "groups that share a setting take its lists in order" {
  made = regrouped([("ZZ", [0]), ("ZZ", [1]), ("XX", [2, 3])])
  xx = labelled("XX", only("00"))
  (first, second) = (labelled("ZZ", only("00")), labelled("ZZ", only("01")))
  expect estimate_labelled(made, [xx, first, second]).value == 14.001
  expect estimate_labelled(made, [second, xx, first]).value == 8.001
  expect estimate_labelled(made, [xx, first, xx]) fails :no_list(1)
}
