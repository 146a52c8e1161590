import ./testing/helpers { history, hour, ten_hour_funnel }

// Writes the winning attempt in the same form as `actions`.
fn winner(steps: Str, ways: Str, actions: Str) -> Text {
  funnel = ten_hour_funnel(steps, ways)
  attempt = furthest_attempt(funnel, history(actions)) else return ""
  deeds = List.filled_by(attempt.size, step => {
    "{funnel.steps[step].ways[attempt[step].way]}{(attempt[step].time - hour(0)) / 1h}"
  })

  deeds.join(" ")
}

test "any way does its step, and ways don't chain" {
  expect winner("a b c", "b=x", "a0 x1 b2 c3") == "a0 x1 c3"
  expect winner("a b", "a=b b=c", "c0 c1") == ""
}

test "any way of the first step starts an attempt, with its own limit" {
  expect winner("a b", "a=x", "a0 x5 b15") == "x5 b15"
  expect winner("a b", "a=x", "a0 x5 b16") == "a0"
}

test "one action at one instant does one step, even if its row is repeated" {
  expect winner("a b", "b=a", "a0 a0") == "a0"
  expect winner("a b", "b=a", "a0 a0 a1") == "a0 a1"
  expect winner("a b c", "a=x c=x", "x0 b0 x0") == "x0 b0"
}

test "a step that's listed twice needs two times, whichever ways do it" {
  expect winner("a a", "a=x", "a0 x0") == "a0"
  expect winner("a b a", "a=x", "a0 b0 x0 x1") == "a0 b0 x1"
}

test "earlier steps give up an action that a later one needs" {
  expect winner("a b", "a=x b=a", "a0 x0") == "x0 a0"
  expect winner("a b c", "a=b b=x c=a", "a0 b0 x0") == "b0 x0 a0"
}

test "earlier times win a tie, and only then earlier ways" {
  expect winner("a b", "b=x", "a0 b2 x1") == "a0 x1"
  expect winner("a b", "b=y b=x", "a0 x1 y1") == "a0 y1"
  expect winner("a b", "a=x b=a", "a0 x0 b1") == "x0 a0"
}

test "of two ways to share out an instant's actions, the first step where they differ decides" {
  expect winner("a b c", "a=x b=y c=a c=b", "a0 b0 x0 y0") == "a0 y0 b0"
}

test "many steps that share too few actions don't take long" {
  steps = "A B C D E F G H I J K L M N O P Q R S T U"
  actions = "a b c d e f g h i j k l m n o p q r s t".words().list()
  ways = steps.words().list().flat_map(step => actions.map(action => "{step}={action}"))
  rows = actions.map(action => "{action}0").join(" ")
  expect winner(steps, ways.join(" "), rows) == rows
}
