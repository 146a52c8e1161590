import ./testing/helpers { history, hour }
import ./report { by_account, three_steps }

fn warning(wanted: [Text], ignored: [Text], actions: [Action]) -> Text? {
  (try missing_actions(wanted, ignored, actions)).message(zone.Zone.new_utc())
}

test "each missing action is named once, beside the commonest ones" {
  expect warning(["a", "B", "x", "B"], [], history("c0 b1 b2 a3"))
    == `the file has no action called "B" or "x". Its commonest are "b", "a", "c"`
  expect warning(["a"], [], []) == `the file has no action called "a"`
}

expect warning(["a", "b"], [], history("b0 c1 a2")) is none

test "a pattern that covers nothing is named once, after the other names" {
  expect warning(["a", "y"], ["z*", "b*", "y", "b", "c", "z*"], history("b0 b1 a2"))
    == `the file has no action called "y" or "z*" or "c". Its commonest are "b", "a"`
}

test "a * in a step is no pattern, even if the same text is ignored" {
  expect warning(["a*"], ["a*"], history("a0"))
    == `the file has no action called "a*". Its commonest are "a"`
}

test "a * doesn't cover a row with no action's name" {
  expect warning([], ["*"], [Action { name: "", time: hour(0) }])
    == `the file has no action called "*"`
}

fn warnings_for(actions: [Action]) -> List<Warning> {
  report.build(actions, three_steps(), now: hour(999)).warnings
}

test "the 72 hours include both ends, and people who never started" {
  last = by_account("ann", "a", 100)
  old_row = by_account("ann", "a", 0)
  at_edge = by_account("bob", "x", 28)
  past_edge = Action { ..at_edge, time: hour(28) - 1us }
  expect warnings_for([old_row, last, at_edge]) == []
  expect warnings_for([old_row, last, by_account("bob", "x", 100)]) == []
  expect warnings_for([old_row, last, past_edge]) == [:wrong_date(past_edge.time)]
  expect warnings_for([last, by_account("ann", "b", 28)]) == []  // No row is older.
}

test "a row that's nobody's can be the older row, but isn't a second person" {
  nobody = Action { name: "a", time: hour(0) }
  expect warnings_for([nobody, Action { ..nobody, time: hour(99) }, by_account("ann", "a", 100)])
    == [:wrong_date(hour(0))]
}
