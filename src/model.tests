// Compares whole reports with a slow model, which is written from the rules and shares no code with
// the program. Its time is in days, and it tries every possible attempt.
import random
import time
import ./activity { Action }
import ./attempts { Funnel }
import ./detours { Detour }
import ./helpers { hour }
import ./report { Breakdown, Report, Request }
import ./tally { StepCount }

// An empty text stands for a missing value.
data Row { day: Int, name: Text, account: Text, device: Text, source: Text }
data World { rows: List<Row>, steps: List<Text>, limit: Int, today: Int }

fn pick(edit rng: random.Rng, choices: Str) -> Text {
  choices.split(',').list()[rng.below(choices.count(",") + 1)]
}

// There are few days and names, so that ties, shared devices and repeated steps are common.
fn random_world(edit rng: random.Rng) -> World {
  var rows = List<Row>(), steps = List<Text>()
  for _ in 0..rng.below(50) {
    rows.push(Row {
      day: rng.below(16),
      name: pick(edit rng, "a,a,b,b,c,x,"),
      account: pick(edit rng, "ann,bob,cat,,"),
      device: pick(edit rng, "d1,d2,d3,d4,d5,ann,"),
      source: pick(edit rng, "ads,blog,,,"),
    })
  }

  for _ in 0..=rng.below(4) { steps.push(pick(edit rng, "a,b,c")) }
  World { rows, steps, limit: 1 + rng.below(6), today: 10 + rng.below(10) }
}

fn optional(text: Str) -> Text? {
  if text.is_empty() { none } else { text }
}

fn World.real_report(self) -> Report {
  actions = @rows.map(row => Action {
    time: hour(row.day * 24),
    name: row.name,
    account: optional(row.account),
    device: optional(row.device),
    source: optional(row.source),
  })

  today = hour(@today * 24)
  request = Request { funnel: Funnel { steps: @steps, limit: 24h * @limit }, as_of: today }
  report.build(actions, request, now: today)
}

fn model_owner(row: Row, rows: [Row]) -> Text? {
  if row.account != "" { return "account {row.account}" }
  if row.device == "" { return none }
  sign_ins = rows.filter(other => other.device == row.device and other.account != "")
  if sign_ins.is_empty() { return "visitor {row.device}" }
  if sign_ins.all(other => other.account == sign_ins[0].account) {
    return "account {sign_ins[0].account}"
  }

  next_day = try sign_ins.map(other => other.day).filter(day => day >= row.day).min()
  next = sign_ins.filter(other => other.day == next_day)
  if next.any(other => other.account != next[0].account) { return none }
  "account {next[0].account}"
}

// Lists the days of every valid attempt, of every length.
fn World.all_attempts(self, rows: [Row]) -> List<List<Int>> {
  var found = List<List<Int>>(), partial: List<List<Int>> = [[]]
  for step in @steps {
    var longer = List<List<Int>>()
    for days in partial {
      for row in rows.filter(row => row.name == step) {
        is_in_time = days.all(day => day <= row.day <= day + @limit)
        is_reused = any earlier, day in days { @steps[earlier] == step and day == row.day }
        if is_in_time and not is_reused { longer.push_unique(days + [row.day]) }
      }
    }

    found.extend(longer)
    partial = longer
  }

  found
}

data Person { rows: List<Row>, days: List<Int>, has_time: Bool, week: time.Date?, source: Text? }

fn World.person(self, rows: [Row]) -> Person? {
  attempts = @all_attempts(rows)
  days = try attempts.min_by(attempt => (-attempt.size, attempt))
  signup = rows.filter(row => row.account != "").map(row => row.day).min()
  sourced = rows.filter(row => row.source != "" and row.day <= max(days[0], signup else 0))
  Person {
    rows,
    days,
    has_time: attempts.any(attempt => attempt[0] + @limit >= @today),
    week: signup.map(day => time.date(hour(day / 7 * 7 * 24))),
    source: sourced.min_by(row => (row.day, row.source))?.source,
  }
}

fn World.counts(self, people: [Person]) -> List<StepCount> {
  var counts = List.filled(@steps.size, StepCount { reached: 0, still_going: 0, dropped: 0 })
  for person in people {
    for step in 0..person.days.size { counts[step].reached += 1 }
    if person.days.size == @steps.size { continue }
    edit last = counts[person.days.size - 1]
    if person.has_time { last.still_going += 1 } else { last.dropped += 1 }
  }

  counts
}

fn World.grouped<K: Key + Copy>(self, people: [Person], key: fn(Person) -> K) -> Breakdown<K> {
  Map.of(
    people,
    person => (key(person), @counts(people.filter(other => key(other) == key(person)))),
  )
}

fn World.check_step(self, real: Report, people: [Person], step: Int) {
  waits = people
    .filter(person => person.days.size > step + 1)
    .map(person => 24h * (person.days[step + 1] - person.days[step]))
  slow = waits.filter(wait => waits.count(other => other <= wait) * 10 >= waits.size * 9).min()
  low = waits.filter(wait => waits.count(other => other <= wait) * 2 >= waits.size).min()
  high = waits.filter(wait => waits.count(other => other >= wait) * 2 >= waits.size).max()
  expect real.step_timings[step]?.ninetieth_percentile == slow
  expect real.step_timings[step]?.median == low.map(wait => (wait + (high else wait)) / 2)

  dropouts = people.filter(person => person.days.size == step + 1 and not person.has_time)
  instead = dropouts.map(person => person.rows.filter(row => {
    row.name != "" and person.days[step] < row.day <= person.days[0] + @limit
  }))

  detours = ["a", "b", "c", "x"].map(name => {
    Detour { name, people: instead.count(rows => rows.any(row => row.name == name)) }
  })

  exits = real.exits[step]
  expect exits.detours == detours.filter(it => it.people > 0).sorted_by(it => -it.people)
  expect exits.did_nothing == instead.count(rows => rows.is_empty())
  expect exits.did_next_step_late == dropouts.count(person => {
    person.rows.any(row => row.name == @steps[step + 1] and row.day > person.days[0] + @limit)
  })
}

test "the report matches the model" (seed: u64) {
  var rng = random.new(seed)
  world = random_world(edit rng)
  rows = world.rows.filter(row => row.day <= world.today)
  ids = Set.of(rows.filter_map(row => model_owner(row, rows))).keys()
  people = ids.filter_map(id => world.person(rows.filter(row => model_owner(row, rows) == id)))

  real = world.real_report()
  expect real.overall == world.counts(people)
  expect real.by_week == world.grouped(people, person => person.week)
  expect real.by_source == world.grouped(people, person => person.source)
  expect Map.of_pairs(
    real.by_cohort.map((cohort, counts) => ((cohort.week, cohort.source), counts))
  ) == world.grouped(people, person => (person.week, person.source))
  expect real.never_started == ids.size - people.size
  expect real.later_rows == world.rows.size - rows.size
  expect real.unassigned_rows == rows.count(row => model_owner(row, rows) is none)
  for step in 0..world.steps.size - 1 { world.check_step(real, people, step) }
}

test "neither the order of the rows nor repeating them changes the counts" (seed: u64) {
  var rng = random.new(seed)
  world = random_world(edit rng)
  var rows = world.rows + world.rows
  rng.shuffle(edit rows)
  once = world.real_report()
  expect World { ..world, rows }.real_report()
    == Report { ..once, later_rows: once.later_rows * 2, unassigned_rows: once.unassigned_rows * 2 }
}
