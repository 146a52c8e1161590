import tzdata
import ./testing/helpers { history, hour, ten_hour_funnel }

fn visit(hours: Int, source: Text? = none) -> Action {
  Action { name: "visit", time: hour(hours), device: "d1", source }
}

fn signup(hours: Int, source: Text? = none) -> Action {
  Action { ..visit(hours, source), name: "signup", account: "ann" }
}

fn week(actions: [Action], rules: CohortRules = CohortRules {}) -> Text {
  "{rules.cohort(actions, ten_hour_funnel("visit")).week else return "none"}"
}

fn source(actions: [Action], first_step: Str) -> Text? {
  CohortRules {}.cohort(actions, ten_hour_funnel(first_step)).source
}

test "the week is the one in which the account is first seen, from Monday to Sunday" {
  expect week([visit(-5), signup(each(0, 167)), signup(400)]) == "2026-03-02"
  expect week([visit(0), signup(168)]) == "2026-03-09"
  expect week([visit(0)]) == "none"
}

test "weeks follow the time zone" {
  local_zone = tzdata.load("America/New_York") else panic("that's a zone")
  expect week([signup(4)], CohortRules { local_zone }) == "2026-02-23"
  expect week([signup(5)], CohortRules { local_zone }) == "2026-03-02"
}

test "a named action can stand for signing up" {
  expect week([visit(-5), signup(0)], CohortRules { signup_action: "visit" }) == "2026-02-23"
  expect week([signup(0)], CohortRules { signup_action: "paid" }) == "none"
}

test "any way of a named step is a signup, but a named way stands alone" {
  funnel = ten_hour_funnel("a b", "b=x")
  expect CohortRules { signup_action: "b" }.cohort(history("x0"), funnel).week is not none
  expect CohortRules { signup_action: "x" }.cohort(history("b0"), funnel).week is none
}

test "the source is the earliest one, even from before signing up" {
  actions = [signup(3, "mail"), visit(0), visit(2, "ads"), visit(1, "blog")]
  expect source(actions, "signup") == "blog"
  expect source([visit(0), signup(3, "mail")], "visit") == "mail"
  expect source([visit(1, "blog"), visit(1, "ads")], "visit") == "ads"
}

test "a source from after both signing up and starting isn't credited" {
  expect source([signup(0), visit(1, "mail")], "signup") is none
  expect source([signup(0), visit(1, "mail")], "visit") == "mail"
}
