// Compares reports on random worlds with the slow model's, and with each other.
import random
import ./activity { Action }
import ./attempts { Deed }
import ./report { Report }
import ./testing/model { Route, model_report, patterns_for, winning_route }
import ./testing/real { real_funnel, real_report }
import ./testing/worlds { World, crowded_world, noisy_world, random_world, random_world_with_ways }

fn expect_model(world: World) {
  expected = model_report(world) else {
    if world.as_of is none {
      expect real_report(world) fails :no_rows
    } else {
      expect real_report(world) fails :future_as_of
    }

    return
  }

  actual = real_report(world)
  expect actual.as_of == world.moment(expected.day)
  expect actual.overall == expected.overall
  expect actual.by_way == expected.by_way
  expect actual.step_timings == expected.step_timings
  expect actual.total_timing == expected.total_timing
  expect actual.exits == expected.exits
  expect actual.by_week == expected.by_week
  expect actual.by_source == expected.by_source
  by_cohort = actual.by_cohort.map((cohort, counts) => ((cohort.week, cohort.source), counts))
  expect Map.of_pairs(by_cohort) == expected.by_cohort
  expect actual.never_started == expected.never_started
  expect actual.later_rows == expected.later_rows
  expect actual.unassigned_rows == expected.unassigned_rows
}

test "the report matches the model" (seed: u64) {
  var rng = random.new(seed)
  expect_model(random_world(edit rng))
}

test "the report matches the model when steps have several ways" (seed: u64) {
  var rng = random.new(seed)
  expect_model(random_world_with_ways(edit rng))
}

test "the report matches the model when steps compete for actions" (seed: u64) {
  var rng = random.new(seed)
  expect_model(crowded_world(edit rng))
}

test "the report matches the model when actions are ignored" (seed: u64) {
  var rng = random.new(seed)
  expect_model(noisy_world(edit rng))
}

test "ignoring one more action only takes away its own lines of detours" (seed: u64) {
  var rng = random.new(seed)
  var world = noisy_world(edit rng)
  with_it = real_report(world) catch _ { return }
  pattern = world.ignored.remove(rng.below(world.ignored.size))
  without_it = real_report(world)
  expect with_it == Report { ..without_it, exits: with_it.exits }
  for step, exits in without_it.exits {
    expect with_it.exits[step].detours
      == exits.detours.filter(detour => not patterns_for(detour.name).has(pattern))
    expect with_it.exits[step].did_next_step_late == exits.did_next_step_late
  }
}

test "the winning attempt has the model's times and ways" (seed: u64) {
  var rng = random.new(seed)
  world = crowded_world(edit rng)
  for rows in world.rows.chunks(8) {
    actions = rows.map(row => Action { time: world.moment(row.day), name: row.name })
    attempt: List<Deed> = real_funnel(world).progress(actions, world.moment(9))?.attempt else []
    expected = winning_route(world, rows) else Route { days: [], ways: [] }
    expect attempt.map(deed => deed.time) == expected.days.map(day => world.moment(day))
    expect attempt.map(deed => Int(deed.way)) == expected.ways
  }
}

test "an --or, wherever it's given, never lowers the number who reach a step" (seed: u64) {
  var rng = random.new(seed)
  var world = if each(false, true) {
    crowded_world(edit rng)
  } else {
    random_world_with_ways(edit rng)
  }

  with_it = real_report(world) catch _ { return }
  _ = world.ors.remove(rng.below(world.ors.size))
  for step, count in real_report(world).overall {
    expect count.reached <= with_it.overall[step].reached
  }
}

test "neither the order of the rows nor repeating them changes the counts" (seed: u64) {
  var rng = random.new(seed)
  world = if each(false, true) { crowded_world(edit rng) } else { random_world(edit rng) }
  var rows = world.rows + world.rows
  rng.shuffle(edit rows)
  once = real_report(world) catch refusal {
    expect real_report(World { ..world, rows }) fails refusal
    return
  }

  expect real_report(World { ..world, rows })
    == Report { ..once, later_rows: once.later_rows * 2, unassigned_rows: once.unassigned_rows * 2 }
}
