import ./helpers { history, hour }

test "each missing action is named once, beside the commonest ones" {
  expect warning(["a", "B", "x", "B"], [], history("c0 b1 b2 a3"))
    == `the file has no action called "B" or "x". Its commonest are "b", "a", "c"`
  expect warning(["a"], [], []) == `the file has no action called "a"`
}

expect warning(["a", "b"], [], history("b0 c1 a2")) is none

test "a pattern that covers nothing is named once, after the other names" {
  expect warning(["a", "y"], ["z*", "b*", "y", "b", "c", "z*"], history("b0 b1 a2"))
    == `the file has no action called "y" or "z*" or "c". Its commonest are "b", "a"`
}

test "a * in a step is no pattern, even if the same text is ignored" {
  expect warning(["a*"], ["a*"], history("a0"))
    == `the file has no action called "a*". Its commonest are "a"`
}

test "a * doesn't cover a row with no action's name" {
  expect warning([], ["*"], [Action { name: "", time: hour(0) }])
    == `the file has no action called "*"`
}
