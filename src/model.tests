// Compares whole reports with a slow model, which is written from the rules and shares no code with
// the program. Its time is in days, and it tries every possible attempt.
import random
import time
import tzdata
import zone
import ./activity { Action }
import ./attempts { Deed, Funnel }
import ./cohorts { CohortRules }
import ./detours { Detour }
import ./helpers { hour }
import ./report { Breakdown, Report, Request, WayLine }
import ./tally { StepCount }
import ./timing { Timing }

// An empty text stands for a missing value.
pub data Row { day: Int, name: Text, account: Text, device: Text, source: Text }

pub data World {
  rows: List<Row>,
  steps: List<Text>,
  ors: List<(Text, Text)> = [],  // Each is a step, and another action that does it.
  ignored: List<Text> = [],
  limit: Int,
  today: Int,
  as_of: Int?,
  signup: Text,
  zone_name: Text,
  hour_of_day: Int,  // Everything happens at this hour, in UTC.
}

fn pick(edit rng: random.Rng, choices: Str) -> Text {
  choices.split(',').list()[rng.below(choices.count(",") + 1)]
}

// There are few days and names, so that ties, shared devices and repeated steps are common.
pub fn random_world(edit rng: random.Rng) -> World {
  var rows = List<Row>(), steps = List<Text>()
  for _ in 0..rng.below(50) {
    rows.push(Row {
      day: rng.below(16),
      name: pick(edit rng, "a,a,b,b,c,x,"),
      account: pick(edit rng, "ann,bob,cat,,"),
      device: pick(edit rng, "d1,d2,d3,d4,d5,ann,"),
      source: pick(edit rng, "ads,blog,(unknown),,,,"),
    })
  }

  for _ in 0..=rng.below(4) { steps.push(pick(edit rng, "a,b,c")) }
  World {
    rows,
    steps,
    limit: 1 + rng.below(6),
    today: 10 + rng.below(10),
    as_of: if rng.below(2) == 0 { 6 + rng.below(14) } else { none },
    signup: pick(edit rng, "a,b,x,,,"),
    zone_name: pick(edit rng, "UTC,Asia/Tokyo,America/New_York"),
    hour_of_day: rng.below(24),
  }
}

pub fn random_world_with_ways(edit rng: random.Rng) -> World {
  var world = random_world(edit rng)
  for _ in 0..=rng.below(4) {
    world.ors.push((pick(edit rng, world.steps.join(",")), pick(edit rng, "a,b,c,x")))
  }

  world
}

// The patterns may cover steps, ways and the signup action, as well as names that are only detours.
pub fn noisy_world(edit rng: random.Rng) -> World {
  var world = random_world_with_ways(edit rng)
  for edit row in world.rows {
    if rng.below(3) == 0 { row.name = pick(edit rng, "ax,x,xy,X,x*,x*y") }
  }

  for _ in 0..=rng.below(3) {
    world.ignored.push(pick(edit rng, "a,b,c,x,xy,X,x*y,a*,x*,xy*,x**,*x,*,z,z*"))
  }

  world
}

// Nearly everything happens at one instant, so that the steps compete for the same actions.
fn crowded_world(edit rng: random.Rng) -> World {
  var world = random_world(edit rng)
  world.steps = List.filled_by(3 + rng.below(4), _ => pick(edit rng, "a,b,c,d,e,f,g,h"))
  for _ in 0..world.steps.size * 3 {
    world.ors.push((pick(edit rng, world.steps.join(",")), pick(edit rng, "a,b,c,d,x")))
  }

  for edit row in world.rows {
    row.day = [0, 1, 1, 1, 1, 2][rng.below(6)]
    row.name = pick(edit rng, "a,b,c,d,x")
  }

  world
}

pub fn World.moment(self, day: Int) -> Moment { hour(day * 24 + @hour_of_day) }

pub fn World.local_zone(self) -> zone.Zone { tzdata.load(@zone_name) else panic("that's a zone") }

fn optional(text: Str) -> Text? {
  if text.is_empty() { none } else { text }
}

fn World.funnel(self) -> Funnel {
  var funnel = Funnel(@steps, 24h * @limit)
  for (step, action) in @ors { funnel.add_way(step, action) }
  funnel
}

pub fn World.real_report(self) -> Report {
  actions = @rows.map(row => Action {
    time: @moment(row.day),
    name: row.name,
    account: optional(row.account),
    device: optional(row.device),
    source: optional(row.source),
  })

  request = Request {
    funnel: @funnel(),
    as_of: @as_of.map(day => @moment(day)),
    cohort_rules: CohortRules { signup_action: optional(@signup), local_zone: @local_zone() },
    ignored: @ignored,
  }

  report.build(actions, request, now: @moment(@today))
}

// This is none if there should be no report.
fn World.report_day(self) -> Int? {
  day = try (@as_of else @rows.map(row => row.day).filter(day => day <= @today).max())
  if day <= @today { day } else { none }
}

// New York's clocks go forward at 07:00 UTC on day 6.
fn World.monday(self, day: Int) -> time.Date {
  hours = day * 24 + @hour_of_day
  offset = match @zone_name {
    "Asia/Tokyo" => 9
    "America/New_York" => if hours < 6 * 24 + 7 { -5 } else { -4 }
    else => 0
  }

  time.date(hour((hours + offset).floor_div(168) * 168))
}

fn model_owner(row: Row, rows: [Row]) -> Text? {
  if row.account != "" { return "account {row.account}" }
  if row.device == "" { return none }
  sign_ins = rows.filter(other => other.device == row.device and other.account != "")
  if sign_ins.is_empty() { return "visitor {row.device}" }
  if sign_ins.all(other => other.account == sign_ins[0].account) {
    return "account {sign_ins[0].account}"
  }

  next_day = try sign_ins.map(other => other.day).filter(day => day >= row.day).min()
  next = sign_ins.filter(other => other.day == next_day)
  if next.any(other => other.account != next[0].account) { return none }
  "account {next[0].account}"
}

// Returns the day that a warning about the report's time should give, if there should be one.
pub fn World.day_before_gap(self) -> Int? {
  if @as_of is not none { return none }
  day = try @report_day()
  rows = @rows.filter(row => row.day <= day)
  recent = rows.filter(row => day - row.day <= 3).filter_map(row => model_owner(row, rows))
  if Set.of(recent).size > 1 { return none }
  rows.map(row => row.day).filter(other => day - other > 3).max()
}

fn World.ways(self, step: Text) -> List<Text> {
  Set.of([step] + @ors.filter(pair => pair.0 == step).map(pair => pair.1)).keys()
}

// The day of each step that an attempt reached, and the position of the way that it used.
data Route { days: List<Int>, ways: List<Int> }

// Lists every valid attempt, of every length.
fn World.all_attempts(self, rows: [Row]) -> List<Route> {
  ways = @steps.map(step => @ways(step))
  var found = List<Route>(), partial: List<Route> = [Route { days: [], ways: [] }]
  for at, step in @steps {
    var longer = Set<Route>()
    for route in partial {
      for row in rows {
        way = ways[at].find(row.name) else continue
        is_in_time = route.days.all(day => day <= row.day <= day + @limit)
        is_reused = any earlier, day in route.days {
          day == row.day
            and (@steps[earlier] == step or ways[earlier][route.ways[earlier]] == row.name)
        }

        if is_in_time and not is_reused {
          longer.add(Route { days: route.days + [row.day], ways: route.ways + [way] })
        }
      }
    }

    partial = longer.keys()
    found.extend(partial)
  }

  found
}

fn winner(attempts: [Route]) -> Route? {
  attempts.min_by(attempt => (-attempt.days.size, attempt.days, attempt.ways))
}

data Person {
  rows: List<Row>,
  days: List<Int>,
  ways: List<Int>,
  has_time: Bool,
  week: time.Date?,
  source: Text?,
}

fn World.person(self, rows: [Row], report_day: Int) -> Person? {
  attempts = @all_attempts(rows)
  Route { days, ways } = try winner(attempts)
  signups =
    rows.filter(row => if @signup == "" { row.account != "" } else { @ways(@signup).has(row.name) })
  signup = signups.map(row => row.day).min()
  first_start = try attempts.map(attempt => attempt.days[0]).min()
  sourced =
    rows.filter(row => row.source != "" and row.day <= max(first_start, signup else row.day))
  Person {
    rows,
    days,
    ways,
    has_time: attempts.any(attempt => attempt.days[0] + @limit >= report_day),
    week: signup.map(day => @monday(day)),
    source: sourced.min_by(row => (row.day, row.source))?.source,
  }
}

fn World.counts(self, people: [Person]) -> List<StepCount> {
  var counts = List.filled(@steps.size, StepCount { reached: 0, still_going: 0, dropped: 0 })
  for person in people {
    for step in 0..person.days.size { counts[step].reached += 1 }
    if person.days.size == @steps.size { continue }
    edit last = counts[person.days.size - 1]
    if person.has_time { last.still_going += 1 } else { last.dropped += 1 }
  }

  counts
}

fn World.grouped<K: Key + Copy>(self, people: [Person], key: fn(Person) -> K) -> Breakdown<K> {
  Map.of(
    people,
    person => (key(person), @counts(people.filter(other => key(other) == key(person)))),
  )
}

fn model_timing(people: [Person], from: Int, to: Int) -> Timing? {
  waits = people
    .filter(person => person.days.size > to)
    .map(person => 24h * (person.days[to] - person.days[from]))
  slow = try waits.filter(wait => waits.count(other => other <= wait) * 10 >= waits.size * 9).min()
  low = try waits.filter(wait => waits.count(other => other <= wait) * 2 >= waits.size).min()
  high = try waits.filter(wait => waits.count(other => other >= wait) * 2 >= waits.size).max()
  Timing { median: (low + high) / 2, ninetieth_percentile: slow }
}

fn World.way_lines(self, people: [Person], step: Int) -> List<WayLine> {
  lines = List.filled_by(@ways(@steps[step]).size, way => {
    takers = people.filter(person => person.ways.get(step) == way)
    WayLine {
      counts: @counts(takers),
      timing: if step > 0 { model_timing(takers, step - 1, step) } else { none },
    }
  })

  if lines.size > 1 { lines } else { [] }
}

// Lists every ACTION that would cover this name.
pub fn patterns_for(name: Text) -> List<Text> {
  List.filled_by(name.size + 1, size => "{name[..size]}*") + [name]
}

fn World.ignores(self, name: Text) -> Bool {
  patterns_for(name).any(pattern => @ignored.has(pattern))
}

fn World.check_step(self, real: Report, people: [Person], step: Int) {
  expect real.step_timings[step] == model_timing(people, step, step + 1)

  dropouts = people.filter(person => person.days.size == step + 1 and not person.has_time)
  instead = dropouts.map(person => person.rows.filter(row => {
    row.name != ""
      and not @ignores(row.name)
      and person.days[step] < row.day <= person.days[0] + @limit
  }))

  detours = Set.of(@rows.map(row => row.name)).keys().sorted().map(name => {
    Detour { name, people: instead.count(rows => rows.any(row => row.name == name)) }
  })

  exits = real.exits[step]
  expect exits.detours == detours.filter(it => it.people > 0).sorted_by(it => -it.people)
  expect exits.did_nothing == instead.count(rows => rows.is_empty())
  expect exits.did_next_step_late == dropouts.count(person => {
    person.rows.any(
      row => @ways(@steps[step + 1]).has(row.name) and row.day > person.days[0] + @limit
    )
  })
}

fn World.check(self) {
  day = @report_day() else {
    if @as_of is none {
      expect @real_report() fails :no_rows
    } else {
      expect @real_report() fails :future_as_of
    }

    return
  }

  rows = @rows.filter(row => row.day <= day)
  ids = Set.of(rows.filter_map(row => model_owner(row, rows))).keys()
  people = ids.filter_map(id => @person(rows.filter(row => model_owner(row, rows) == id), day))

  real = @real_report()
  expect real.as_of == @moment(day)
  expect real.total_timing == model_timing(people, 0, @steps.size - 1)
  expect real.overall == @counts(people)
  expect real.by_way == List.filled_by(@steps.size, step => @way_lines(people, step))
  expect real.by_week == @grouped(people, person => person.week)
  expect real.by_source == @grouped(people, person => person.source)
  expect Map.of_pairs(
    real.by_cohort.map((cohort, counts) => ((cohort.week, cohort.source), counts))
  ) == @grouped(people, person => (person.week, person.source))
  expect real.never_started == ids.size - people.size
  expect real.later_rows == @rows.size - rows.size
  expect real.unassigned_rows == rows.count(row => model_owner(row, rows) is none)
  for step in 0..@steps.size - 1 { @check_step(real, people, step) }
}

test "the report matches the model" (seed: u64) {
  var rng = random.new(seed)
  random_world(edit rng).check()
}

test "the report matches the model when steps have several ways" (seed: u64) {
  var rng = random.new(seed)
  random_world_with_ways(edit rng).check()
}

test "the report matches the model when steps compete for actions" (seed: u64) {
  var rng = random.new(seed)
  crowded_world(edit rng).check()
}

test "the report matches the model when actions are ignored" (seed: u64) {
  var rng = random.new(seed)
  noisy_world(edit rng).check()
}

test "ignoring one more action only takes away its own lines of detours" (seed: u64) {
  var rng = random.new(seed)
  var world = noisy_world(edit rng)
  with_it = world.real_report() catch _ { return }
  pattern = world.ignored.remove(rng.below(world.ignored.size))
  without_it = world.real_report()
  expect with_it == Report { ..without_it, exits: with_it.exits }
  for step, exits in without_it.exits {
    expect with_it.exits[step].detours
      == exits.detours.filter(detour => not patterns_for(detour.name).has(pattern))
    expect with_it.exits[step].did_next_step_late == exits.did_next_step_late
  }
}

test "the winning attempt has the model's times and ways" (seed: u64) {
  var rng = random.new(seed)
  world = crowded_world(edit rng)
  for rows in world.rows.chunks(8) {
    actions = rows.map(row => Action { time: world.moment(row.day), name: row.name })
    attempt: List<Deed> = world.funnel().progress(actions, world.moment(9))?.attempt else []
    expected = winner(world.all_attempts(rows)) else Route { days: [], ways: [] }
    expect attempt.map(deed => deed.time) == expected.days.map(day => world.moment(day))
    expect attempt.map(deed => Int(deed.way)) == expected.ways
  }
}

test "an --or, wherever it's given, never lowers the number who reach a step" (seed: u64) {
  var rng = random.new(seed)
  var world = if each(false, true) {
    crowded_world(edit rng)
  } else {
    random_world_with_ways(edit rng)
  }

  with_it = world.real_report() catch _ { return }
  _ = world.ors.remove(rng.below(world.ors.size))
  for step, count in world.real_report().overall {
    expect count.reached <= with_it.overall[step].reached
  }
}

test "neither the order of the rows nor repeating them changes the counts" (seed: u64) {
  var rng = random.new(seed)
  world = if each(false, true) { crowded_world(edit rng) } else { random_world(edit rng) }
  var rows = world.rows + world.rows
  rng.shuffle(edit rows)
  once = world.real_report() catch refusal {
    expect World { ..world, rows }.real_report() fails refusal
    return
  }

  expect World { ..world, rows }.real_report()
    == Report { ..once, later_rows: once.later_rows * 2, unassigned_rows: once.unassigned_rows * 2 }
}
