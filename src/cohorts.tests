import tzdata
import ./helpers { hour }

fn visit(hours: Int, source: Text? = none) -> Action {
  Action { name: "visit", time: hour(hours), device: "d1", source }
}

fn signup(hours: Int, source: Text? = none) -> Action {
  Action { ..visit(hours, source), name: "signup", account: "ann" }
}

fn week(actions: [Action], rules: CohortRules = CohortRules {}) -> Text {
  "{rules.cohort(actions, hour(0)).week else return "none"}"
}

fn source(actions: [Action], started: Int) -> Text? {
  CohortRules {}.cohort(actions, hour(started)).source
}

test "the week is the one in which the account is first seen, from Monday to Sunday" {
  expect week([visit(-5), signup(each(0, 167)), signup(400)]) == "2026-03-02"
  expect week([visit(0), signup(168)]) == "2026-03-09"
  expect week([visit(0)]) == "none"
}

test "weeks follow the time zone" {
  local_zone = tzdata.load("America/New_York") else panic("that's a zone")
  expect week([signup(4)], CohortRules { local_zone }) == "2026-02-23"
  expect week([signup(5)], CohortRules { local_zone }) == "2026-03-02"
}

test "a named action can stand for signing up" {
  expect week([visit(-5), signup(0)], CohortRules { signup_action: "visit" }) == "2026-02-23"
  expect week([signup(0)], CohortRules { signup_action: "paid" }) == "none"
}

test "the source is the earliest one, even from before signing up" {
  expect source([signup(3, "mail"), visit(0), visit(2, "ads"), visit(1, "blog")], 3) == "blog"
  expect source([visit(0), signup(3, "mail")], 0) == "mail"
  expect source([visit(1, "blog"), visit(1, "ads")], 1) == "ads"
}

test "a source from after both signing up and starting isn't credited" {
  expect source([signup(0), visit(1, "mail")], 0) is none
  expect source([signup(0), visit(1, "mail")], 1) == "mail"
}
