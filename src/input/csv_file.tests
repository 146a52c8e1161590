import ../testing/reading { problem_with }

test "a bad row is refused, with its line" {
  start = "time,event,user_id\n2026-03-02,\"two\nlines\",ann\n"
  expect problem_with(start + "soon,home,ann\n")
    == `line 4: "soon" isn't a time such as 2026-03-02T09:30:00Z`
  expect problem_with(start + "2026-03-02,home\n") == "line 4: it has 2 cells, and the header 3"
  expect problem_with(start + "2026-03-02,\"home,ann\n") == "line 4: a quote isn't closed"
}
