import ./testing/helpers { history, hour, ten_hour_funnel }

fn furthest_hours(steps: Str, actions: Str) -> List<Int> {
  attempt = search.furthest_attempt(ten_hour_funnel(steps), history(actions)) else return []
  attempt.map(deed => (deed.time - hour(0)) / 1h)
}

fn outcome(actions: Str, as_of: Moment) -> Outcome? {
  ten_hour_funnel("a b c").progress(history(actions), as_of)?.outcome
}

test "steps count only in order, and other actions may come between" {
  expect furthest_hours("a b c", "a0 x1 b2 x3 c4") == [0, 2, 4]
  expect furthest_hours("a b c", "a0 c1 b2") == [0, 2]
  expect furthest_hours("a b c", "a0 c1") == [0]
  expect furthest_hours("a b c", "b0 c1") == []
  expect furthest_hours("a b c", "") == []
}

test "the limit runs from the first step, and includes its last instant" {
  expect furthest_hours("a b c", "a0 b6 c10") == [0, 6, 10]
  expect furthest_hours("a b c", "a0 b6 c11") == [0, 6]
}

test "the furthest attempt counts, and the earliest wins a tie" {
  expect furthest_hours("a b c", "a0 b1 a20 b21 c22 a40") == [20, 21, 22]
  expect furthest_hours("a b c", "a0 a5 b6 c14") == [5, 6, 14]
  expect furthest_hours("a b c", "a20 b21 a0 b3") == [0, 3]
}

test "steps at the same instant count in whichever order they're listed" {
  expect furthest_hours("a b c", "c0 b0 a0") == [0, 0, 0]
}

test "a repeated step needs the action at another time" {
  expect furthest_hours("a a", "a0 a0") == [0]
  expect furthest_hours("a b a", "a0 b0") == [0, 0]
  expect furthest_hours("a b a", "a0 b1 a1") == [0, 1, 1]
}

test "nobody is a dropout until their last instant has passed" {
  expect outcome("a0 b1", hour(10)) == :still_going
  expect outcome("a0 b1", hour(10) + 1us) == :dropped
  expect outcome("a0 b1 c2", each(hour(2), hour(99))) == :completed
  expect outcome("b1", hour(2)) is none
}

test "a new, shorter attempt keeps someone from being a dropout" {
  expect outcome("a0 b1 a20", hour(25)) == :still_going
  expect outcome("a0 b1 a20", hour(31)) == :dropped
}
