import ./testing/helpers { attempt_at, history, hour, ten_hour_funnel }

// Everyone here did step a at hour 0 and step b at hour 2, and never got to c in time.
fn exits(people: [Str], step: Int = 1, ignored: [Text] = []) -> Exits {
  funnel = ten_hour_funnel("a b c")
  exits_after(
    step,
    people.map(text => aftermath(funnel, attempt_at([0, 2]), history(text), ignored)),
  )
}

fn listed(people: [Str]) -> Text {
  exits(people).detours.map(detour => "{detour.name}={detour.people}").join(" ")
}

test "a detour comes after the last step, and within the limit" {
  expect listed(["a0 v1 b2 w2 x3 y10 z11"]) == "x=1 y=1"
}

test "going back to an earlier step is a detour" { expect listed(["a0 b2 a3 b4"]) == "a=1 b=1" }

test "detours are ranked by people and not by rows, and then by name" {
  expect listed(["z3 z4 z5 y6", "y3 x4"]) == "y=2 x=1 z=1"
}

test "those who did nothing more, or the next step too late, are counted" {
  found = exits(["a0 b2", "c11", "x3 c12 c13", "x3 y11"])
  expect found.did_nothing == 2 and found.did_next_step_late == 2
}

test "a dropout shows up only at their own step" {
  expect exits(["x3", "c11"], step: 0)
    == Exits { detours: [], did_nothing: 0, did_next_step_late: 0 }
}

test "a row with no action's name isn't a detour" {
  rows = [Action { name: "", time: hour(1) }]
  expect aftermath(ten_hour_funnel("a b"), attempt_at([0]), rows, ignored: []).detours.is_empty()
}

test "someone whose only detours are ignored did nothing more" {
  expect exits(["x3 y4", "x3 z4", "y3"], ignored: ["x", "z"])
    == Exits { detours: [Detour { name: "y", people: 2 }], did_nothing: 1, did_next_step_late: 0 }
}

test "an ignored step isn't a detour, but can still be too late" {
  expect exits(["a3 b4 c11"], ignored: ["*"])
    == Exits { detours: [], did_nothing: 1, did_next_step_late: 1 }
}
