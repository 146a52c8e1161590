import ./helpers { history }

test "each missing action is named once, beside the commonest ones" {
  expect warning(["a", "B", "x", "B"], history("c0 b1 b2 a3"))
    == `the file has no action called "B" or "x". Its commonest are "b", "a", "c"`
  expect warning(["a"], []) == `the file has no action called "a"`
}

expect warning(["a", "b"], history("b0 c1 a2")) is none
