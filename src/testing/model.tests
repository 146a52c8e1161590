// A slow model of the report, which is written from the rules and tries every possible attempt. It
// calls none of the program's code, and borrows only the records in which it gives its answers.
import time
import ../detours { Detour, Exits }
import ../report { Breakdown, WayLine }
import ../tally { StepCount }
import ../timing { Timing }
import ./helpers { hour }
import ./worlds { Row, World }

pub data ModelReport {
  day: Int,
  overall: List<StepCount>,
  by_way: List<List<WayLine>>,
  step_timings: List<Timing?>,
  total_timing: Timing?,
  exits: List<Exits>,
  by_week: Breakdown<time.Date?>,
  by_source: Breakdown<Text?>,
  by_cohort: Breakdown<(time.Date?, Text?)>,
  never_started: Int,
  later_rows: Int,
  unassigned_rows: Int,
}

// This is none if there should be no report.
pub fn model_report(world: World) -> ModelReport? {
  day = try world.report_day()
  rows = world.rows.filter(row => row.day <= day)
  ids = Set.of(rows.filter_map(row => owner(row, rows))).keys()
  people = ids.filter_map(id => world.person(rows.filter(row => owner(row, rows) == id), day))
  last_step = world.steps.size - 1
  ModelReport {
    day,
    overall: world.counts(people),
    by_way: List.filled_by(world.steps.size, step => world.way_lines(people, step)),
    step_timings: List.filled_by(last_step, step => time_between(people, step, step + 1)),
    total_timing: time_between(people, 0, last_step),
    exits: List.filled_by(last_step, step => world.exits(people, step)),
    by_week: world.grouped(people, person => person.week),
    by_source: world.grouped(people, person => person.source),
    by_cohort: world.grouped(people, person => (person.week, person.source)),
    never_started: ids.size - people.size,
    later_rows: world.rows.size - rows.size,
    unassigned_rows: rows.count(row => owner(row, rows) is none),
  }
}

fn World.report_day(self) -> Int? {
  day = try (@as_of else @rows.map(row => row.day).filter(day => day <= @today).max())
  if day <= @today { day } else { none }
}

// New York's clocks go forward at 07:00 UTC on day 6.
fn World.monday(self, day: Int) -> time.Date {
  hours = day * 24 + @hour_of_day
  offset = match @zone_name {
    "Asia/Tokyo" => 9
    "America/New_York" => if hours < 6 * 24 + 7 { -5 } else { -4 }
    else => 0
  }

  time.date(hour((hours + offset).floor_div(168) * 168))
}

fn owner(row: Row, rows: [Row]) -> Text? {
  if row.account != "" { return "account {row.account}" }
  if row.device == "" { return none }
  sign_ins = rows.filter(other => other.device == row.device and other.account != "")
  if sign_ins.is_empty() { return "visitor {row.device}" }
  if sign_ins.all(other => other.account == sign_ins[0].account) {
    return "account {sign_ins[0].account}"
  }

  next_day = try sign_ins.map(other => other.day).filter(day => day >= row.day).min()
  next = sign_ins.filter(other => other.day == next_day)
  if next.any(other => other.account != next[0].account) { return none }
  "account {next[0].account}"
}

// Returns the day that a warning about the report's time should give, if there should be one.
pub fn day_before_gap(world: World) -> Int? {
  if world.as_of is not none { return none }
  day = try world.report_day()
  rows = world.rows.filter(row => row.day <= day)
  recent = rows.filter(row => day - row.day <= 3).filter_map(row => owner(row, rows))
  if Set.of(recent).size > 1 { return none }
  rows.map(row => row.day).filter(other => day - other > 3).max()
}

fn World.ways(self, step: Text) -> List<Text> {
  Set.of([step] + @ors.filter(pair => pair.0 == step).map(pair => pair.1)).keys()
}

// The day of each step that an attempt reached, and the position of the way that it used.
pub data Route { days: List<Int>, ways: List<Int> }

// Lists every valid attempt, of every length.
fn World.all_attempts(self, rows: [Row]) -> List<Route> {
  ways = @steps.map(step => @ways(step))
  var found = List<Route>(), partial: List<Route> = [Route { days: [], ways: [] }]
  for at, step in @steps {
    var longer = Set<Route>()
    for route in partial {
      for row in rows {
        way = ways[at].find(row.name) else continue
        is_in_time = route.days.all(day => day <= row.day <= day + @limit)
        is_reused = any earlier, day in route.days {
          day == row.day
            and (@steps[earlier] == step or ways[earlier][route.ways[earlier]] == row.name)
        }

        if is_in_time and not is_reused {
          longer.add(Route { days: route.days + [row.day], ways: route.ways + [way] })
        }
      }
    }

    partial = longer.keys()
    found.extend(partial)
  }

  found
}

fn winner(attempts: [Route]) -> Route? {
  attempts.min_by(attempt => (-attempt.days.size, attempt.days, attempt.ways))
}

pub fn winning_route(world: World, rows: [Row]) -> Route? { winner(world.all_attempts(rows)) }

data Person {
  rows: List<Row>,
  days: List<Int>,
  ways: List<Int>,
  has_time: Bool,
  week: time.Date?,
  source: Text?,
}

fn World.person(self, rows: [Row], report_day: Int) -> Person? {
  attempts = @all_attempts(rows)
  Route { days, ways } = try winner(attempts)
  signups =
    rows.filter(row => if @signup == "" { row.account != "" } else { @ways(@signup).has(row.name) })
  signup = signups.map(row => row.day).min()
  first_start = try attempts.map(attempt => attempt.days[0]).min()
  sourced =
    rows.filter(row => row.source != "" and row.day <= max(first_start, signup else row.day))
  Person {
    rows,
    days,
    ways,
    has_time: attempts.any(attempt => attempt.days[0] + @limit >= report_day),
    week: signup.map(day => @monday(day)),
    source: sourced.min_by(row => (row.day, row.source))?.source,
  }
}

fn World.counts(self, people: [Person]) -> List<StepCount> {
  var counts = List.filled(@steps.size, StepCount { reached: 0, still_going: 0, dropped: 0 })
  for person in people {
    for step in 0..person.days.size { counts[step].reached += 1 }
    if person.days.size == @steps.size { continue }
    edit last = counts[person.days.size - 1]
    if person.has_time { last.still_going += 1 } else { last.dropped += 1 }
  }

  counts
}

fn World.grouped<K: Key + Copy>(self, people: [Person], key: fn(Person) -> K) -> Breakdown<K> {
  Map.of(
    people,
    person => (key(person), @counts(people.filter(other => key(other) == key(person)))),
  )
}

fn time_between(people: [Person], from: Int, to: Int) -> Timing? {
  waits = people
    .filter(person => person.days.size > to)
    .map(person => 24h * (person.days[to] - person.days[from]))
  slow = try waits.filter(wait => waits.count(other => other <= wait) * 10 >= waits.size * 9).min()
  low = try waits.filter(wait => waits.count(other => other <= wait) * 2 >= waits.size).min()
  high = try waits.filter(wait => waits.count(other => other >= wait) * 2 >= waits.size).max()
  Timing { median: (low + high) / 2, ninetieth_percentile: slow }
}

fn World.way_lines(self, people: [Person], step: Int) -> List<WayLine> {
  lines = List.filled_by(@ways(@steps[step]).size, way => {
    takers = people.filter(person => person.ways.get(step) == way)
    WayLine {
      counts: @counts(takers),
      timing: if step > 0 { time_between(takers, step - 1, step) } else { none },
    }
  })

  if lines.size > 1 { lines } else { [] }
}

// Lists every ACTION that would cover this name.
pub fn patterns_for(name: Text) -> List<Text> {
  List.filled_by(name.size + 1, size => "{name[..size]}*") + [name]
}

fn World.ignores(self, name: Text) -> Bool {
  patterns_for(name).any(pattern => @ignored.has(pattern))
}

fn World.exits(self, people: [Person], step: Int) -> Exits {
  dropouts = people.filter(person => person.days.size == step + 1 and not person.has_time)
  instead = dropouts.map(person => person.rows.filter(row => {
    row.name != ""
      and not @ignores(row.name)
      and person.days[step] < row.day <= person.days[0] + @limit
  }))

  detours = Set.of(@rows.map(row => row.name)).keys().sorted().map(name => {
    Detour { name, people: instead.count(rows => rows.any(row => row.name == name)) }
  })

  Exits {
    detours: detours.filter(it => it.people > 0).sorted_by(it => -it.people),
    did_nothing: instead.count(rows => rows.is_empty()),
    did_next_step_late: dropouts.count(person => person.rows.any(row => {
      @ways(@steps[step + 1]).has(row.name) and row.day > person.days[0] + @limit
    })),
  }
}
