import ./activity { Action }
import ./helpers { hour, ten_hour_funnel }
import ./report { Request }

fn printed(actions: List<Action>) -> Text {
  numbers = report.build(actions, Request { funnel: ten_hour_funnel("a b") }, now: hour(999))
  text(numbers, zone.Zone.new_utc(), max_detours: 5)
}

test "a source that's called (unknown) has a line of its own, whatever the order of the rows" {
  actions: List<Action> = [
    Action { time: hour(0), name: "a", account: "ann", source: "(unknown)" },
    Action { time: hour(0), name: "a", account: "bob" },
    Action { time: hour(1), name: "b", account: "bob" },
    Action { time: hour(168), name: "a", account: "cat", source: `"(unknown)"` },
  ]
  expected = """
    Source         Step 1  Step 2  Completed  Dropped  Still going
    ""(unknown)""       1       0         0%        0            1
    "(unknown)"         1       0         0%        1            0
    (unknown)           1       1       100%        0            0

    Signup week  Source         Step 1  Step 2  Completed  Dropped  Still going
    2026-03-02   "(unknown)"         1       0         0%        1            0
    2026-03-02   (unknown)           1       1       100%        0            0
    2026-03-09   ""(unknown)""       1       0         0%        0            1

    """
  expect printed(actions.reversed()) == printed(actions)
  expect printed(actions).ends_with(expected)
}
