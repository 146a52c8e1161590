import random
import ./testing/helpers { hour }

pub fn by_account(account: Str, name: Str, hours: Int) -> Action {
  Action { name, time: hour(hours), account }
}

pub fn three_steps() -> Request { Request { funnel: Funnel(["a", "b", "c"], 10h) } }

fn sample() -> List<Action> {
  [
    by_account("finished", "a", 0),
    by_account("finished", "b", 1),
    by_account("finished", "c", 2),
    by_account("stalled", "a", 0),
    by_account("stalled", "a", 1),
    by_account("stalled", "b", 4),
    by_account("left", "a", 3),
    by_account("old hand", "c", 5),
    by_account("new", "a", 20),
  ]
}

test "each person is counted once, at every step that they reached" {
  report = build(sample(), three_steps(), now: hour(20))
  expect report.overall == [
    StepCount { reached: 4, still_going: 1, dropped: 1 },
    StepCount { reached: 2, still_going: 0, dropped: 1 },
    StepCount { reached: 1, still_going: 0, dropped: 0 },
  ]
  expect report.never_started == 1
}

test "an old export doesn't turn its newest people into dropouts" {
  report = build(sample(), three_steps(), now: hour(9000))
  expect report.as_of == hour(20) and report.overall[0].still_going == 1
}

test "a row from the future is left out, and doesn't run out anyone's time" {
  report = build(sample() + [by_account("new", "b", 9000)], three_steps(), now: hour(25))
  expect report == Report { ..build(sample(), three_steps(), now: hour(25)), later_rows: 1 }
}

test "an earlier time gives the report as it stood then" {
  report = build(sample(), Request { ..three_steps(), as_of: hour(3) }, now: hour(20))
  expect report.overall.map(step => (step.reached, step.still_going)) == [(3, 2), (1, 0), (1, 0)]
  expect report.later_rows == 3
}

test "there's no report on the future, or on nothing" {
  request = Request { ..three_steps(), as_of: hour(21) }
  expect build(sample(), request, now: hour(20)) fails :future_as_of
  expect build([], three_steps(), now: hour(20)) fails :no_rows
}

// Few random histories finish a funnel this long.
test "the time from start to finish covers every step, and only those who finished" {
  actions = sample() + [by_account("finished", "d", 7), by_account("stalled", "c", 5)]
  request = Request { funnel: Funnel(["a", "b", "c", "d"], 10h) }
  expect build(actions, request, now: hour(20)).total_timing
    == Timing { median: 7h, ninetieth_percentile: 7h }
}

fn source_counts(report: Report, source: Str) -> List<Int> {
  counts = report.by_source.get(some("{source}")) else return []
  counts.map(count => count.reached)
}

test "a reminder isn't credited with just those who came back and got further" {
  var actions: List<Action> = [by_account("ann", "b", 51), by_account("ann", "c", 52)]
  for account in ["ann", "bob", "cat"] {
    actions.push(by_account(account, "a", 0))
    actions.push(Action { ..by_account(account, "a", 50), source: "reminder" })
  }

  expect source_counts(build(actions, three_steps(), now: hour(99)), "reminder") == []
}

test "an ad is credited with all whom it brought back, and not just those who signed up" {
  var actions: List<Action> = [Action { ..by_account("ann", "b", 2), device: "d1" }]
  for device in ["d1", "d2", "d3"] {
    actions.push(Action { name: "a", time: hour(0), device })
    actions.push(Action { name: "a", time: hour(1), device, source: "ads" })
  }

  expect source_counts(build(actions, three_steps(), now: hour(99)), "ads") == [3, 1, 0]
}

// Otherwise a source's people would be picked by how well they did, and its rate would be wrong.
test "nothing that someone does after arriving from a source changes their source" (seed: u64) {
  var rng = random.new(seed)
  actions = List.filled_by(12, _ => Action {
    time: hour(rng.below(30)),
    name: ["a", "a", "b", "c"][rng.below(4)],
    account: if rng.below(4) == 0 { "ann" } else { none },
    source: if rng.below(6) == 0 { "source {rng.below(2)}" } else { none },
  })

  signup_action: Text? = if rng.below(2) == 0 { "b" } else { none }
  request = Request { ..three_steps(), cohort_rules: CohortRules { signup_action } }
  for hours in 0..30 {
    so_far = actions.filter(action => action.time <= hour(hours))
    if so_far.all(action => action.source is none) { continue }
    early = request.journey(so_far, hour(hours)) else continue
    expect request.journey(actions, hour(99))?.cohort.source == early.cohort.source
  }
}
