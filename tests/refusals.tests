// The words of the refusals, as a user sees them printed.

import paulis { Group, Plan, budget_for_error, estimate, estimate_labelled, plan }
import /src/helpers { counted, printed, term }
import ./fixtures { labelled, z_and_x }

test "a plan says what's wrong with its terms" {
  (first, second, reason) = each(
    (term("ZI", 1.0), term("ZQ", 1.0), "term 1 doesn't have I, X, Y or Z at position 1"),
    (term("Z", 1.0), term("X", F64.infinity()), "the weight of term 1 isn't a finite number"),
    (term("Z", 1e308), term("X", 1e308), "the weights add up to more than a float can hold"),
    (term("Z", 1.0), term("Z", -1.0), "there are no groups to spend the budget on"),
  )
  expect printed(() => plan([first, second], 10)) == reason
}

test "dividing runs names a bad weight" {
  expect printed(() => paulis.divide_runs([1.0, -1.0], 10))
    == "the weight of group 1 is negative or isn't a finite number"
}

test "dividing in batches says why the batch size won't do" {
  (size, reason) = each(
    (0, "the batch size has to be at least 1"),
    (100, "the budget has to be a whole number of batches"),
    (1 << 62, "a batch for each group takes more runs than a budget can hold"),
  )
  expect printed(() => paulis.divide_runs_in_batches([3.0, 1.0], 250, size)) == reason
}

test "a budget for an error says why there is none" {
  expect printed(() => budget_for_error([1.0], 0.0))
    == "the wanted error has to be a positive, finite number"
  expect printed(() => budget_for_error([1.0], 1e-10))
    == "that error takes more runs than a budget can hold"
  expect printed(() => budget_for_error([1.0, -1.0], 1.0))
    == "the deviation of group 1 is negative or isn't a finite number"
}

test "an estimate says what's wrong with its plan" {
  (made, good) = (z_and_x(1.0), counted([("0", 1)]))
  both_in_z = Group { ..made.groups[0], terms: [0, 1] }
  expect printed(() => estimate(Plan { ..made, groups: [both_in_z] }, [good]))
    == "group 0 lists a term that doesn't exist, or that its setting can't measure"
  expect printed(() => estimate(Plan { ..made, groups: [made.groups[0]] }, [good]))
    == "the plan's groups don't list term 1 exactly once"
}

test "an estimate says what's wrong with its lists" {
  (made, good) = (z_and_x(1.0), counted([("0", 1)]))
  expect printed(() => estimate(made, [good]))
    == "the plan needs 2 lists of outcomes, but was given 1"
  expect printed(() => estimate_labelled(made, [labelled("Z", good), labelled("Y", good)]))
    == "group 1 is left with no list that's labelled with its setting"
  expect printed(() => estimate(made, [good, counted([("2", 1)])]))
    == "an outcome of group 1 isn't one 0 or 1 for each position"
  expect printed(() => estimate(made, [good, counted([("0", -1)])]))
    == "an outcome of group 1 has a negative count"
}

test "a later group's fault is named before an answer that's too large, with or without labels" {
  made = plan([term("Z", 1.7e308), term("X", 1.0)], 100)
  z = counted([("0", 1), ("1", 1)])
  (x, reason) = each(
    (counted([("0", 1)]), "the estimate, a deviation or the error is more than a float can hold"),
    (counted([]), "group 1 has no runs"),
  )
  expect printed(() => estimate(made, [z, x])) == reason
  expect printed(() => estimate_labelled(made, [labelled("X", x), labelled("Z", z)])) == reason
}
