import random
import ./activity { Action }
import ./testing/helpers { hour, ten_hour_funnel }
import ./testing/real { real_report }
import ./testing/worlds { random_world, random_world_with_ways }
import ./report { Request, WayLine }

fn printed(actions: List<Action>) -> Text {
  numbers = report.build(actions, Request { funnel: ten_hour_funnel("a b") }, now: hour(999))
  text(numbers, zone.Zone.new_utc(), max_detours: 5)
}

test "a source that's called (unknown) has a line of its own, whatever the order of the rows" {
  actions: List<Action> = [
    Action { time: hour(0), name: "a", account: "ann", source: "(unknown)" },
    Action { time: hour(0), name: "a", account: "bob" },
    Action { time: hour(1), name: "b", account: "bob" },
    Action { time: hour(168), name: "a", account: "cat", source: `"(unknown)"` },
  ]
  expected = """
    Source         Step 1  Step 2  Completed  Dropped  Still going
    ""(unknown)""       1       0         0%        0            1
    "(unknown)"         1       0         0%        1            0
    (unknown)           1       1       100%        0            0

    Signup week  Source         Step 1  Step 2  Completed  Dropped  Still going
    2026-03-02   "(unknown)"         1       0         0%        1            0
    2026-03-02   (unknown)           1       1       100%        0            0
    2026-03-09   ""(unknown)""       1       0         0%        0            1

    """
  expect printed(actions.reversed()) == printed(actions)
  expect printed(actions).ends_with(expected)
}

// Returns the lines of the first section with this heading, each with single spaces between words.
fn section(page: Str, heading: Str) -> List<Text> {
  found = page.split_text("\n\n")
      .first_where(lines => { lines.words().list().join(" ").starts_with(heading) })
    else return []
  found.lines()[1..].map(line => line.words().list().join(" "))
}

fn completion_line(label: Str, counts: [StepCount]) -> Text {
  reached = counts.map(count => "{count.reached}").join(" ")
  completed = wording.percent(counts[counts.size - 1].reached, counts[0].reached)
  dropped = counts.sum(count => count.dropped)
  "{label} {reached} {completed} {dropped} {counts.sum(count => count.still_going)}"
}

fn expect_steps(page: Str, numbers: Report) {
  counts = numbers.overall
  started = counts[0].reached
  completed = counts[counts.size - 1].reached
  dropped = counts.sum(count => count.dropped)
  expect section(page, "Signup funnel") == [
    "{wording.people(started)} started: {completed} completed"
      + " ({wording.percent(completed, started)}), {dropped} dropped out,"
      + " {started - completed - dropped} still going",
  ]

  expect section(page, "Step People") == List.filled_by(counts.size, step => {
    StepCount { reached, still_going, dropped: dropped_here } = counts[step]
    of_prior = if step == 0 { "-" } else { wording.percent(reached, counts[step - 1].reached) }
    stopped = if step == counts.size - 1 { "- -" } else { "{dropped_here} {still_going}" }
    "{step + 1}. {numbers.funnel.steps[step].name} {reached} {wording.percent(reached, started)}"
      + " {of_prior} {stopped}"
  })
}

fn expect_breakdowns(page: Str, numbers: Report) {
  weeks = numbers.by_week.map((week, counts) => completion_line(week_label(week), counts))
  sources = numbers.by_source.map((source, counts) => completion_line(source_label(source), counts))
  cohorts = numbers.by_cohort.map((cohort, counts) => {
    completion_line("{week_label(cohort.week)} {source_label(cohort.source)}", counts)
  })

  expect section(page, "Signup week Step") == weeks.sorted()
  expect section(page, "Source Step").sorted() == sources.sorted()
  expect section(page, "Signup week Source").sorted()
    == if weeks.size > 1 and sources.size > 1 { cohorts.sorted() } else { [] }
}

fn expect_ways(page: Str, numbers: Report) {
  for step, lines in numbers.by_way {
    shown = section(page, "Way to step {step + 1} Step {step + 1} ")
    expect shown == List.filled_by(lines.size, way => {
      WayLine { counts, timing } = lines[way]
      median: Text = if timing is some(taken) { wording.rough_duration(taken.median) } else { "-" }
      "{completion_line(numbers.funnel.steps[step].ways[way], counts[step..])} {median}"
    })
  }
}

fn expect_notes(page: Str, numbers: Report) {
  lines = section(page, "Not counted")
  left_out = [
    ("never did step 1", numbers.never_started),
    ("dated after", numbers.later_rows),
    ("no clear owner", numbers.unassigned_rows),
  ]
  for (reason, count) in left_out {
    shown = lines.filter(line => line.contains(reason)).map(line => line.cut(' ').0.to_int())
    expect shown == if count > 0 { [some(count)] } else { [] }
  }
}

test "every count is printed in its place, and so is all that's left out" (seed: u64) {
  var rng = random.new(seed)
  world = if each(false, true) { random_world_with_ways(edit rng) } else { random_world(edit rng) }
  numbers = real_report(world) catch _ { return }  // random_reports.tests checks when it fails.
  page = text(numbers, world.local_zone(), max_detours: 5)
  expect_steps(page, numbers)
  expect_ways(page, numbers)
  expect_breakdowns(page, numbers)
  expect_notes(page, numbers)
}

test "the order of the rows doesn't change the printed text" (seed: u64) {
  var rng = random.new(seed)
  var world = random_world(edit rng)
  numbers = real_report(world) catch _ { return }
  rng.shuffle(edit world.rows)

  // With a short list, a tie between detours also decides which are shown.
  max_detours = 1 + rng.below(4)
  expect text(real_report(world), world.local_zone(), max_detours)
    == text(numbers, world.local_zone(), max_detours)
}

test "a very long source is printed whole, and doesn't widen the other lines" {
  long = "b".repeat(1000)
  actions = ["ads", long, "mail"].map(source => {
    Action { time: hour(0), name: "a", account: "{source}", source: "{source}" }
  })

  expect printed(actions).ends_with("""
    Source  Step 1  Step 2  Completed  Dropped  Still going
    ads          1       0         0%        0            1
    {long}  1  0  0%  0  1
    mail         1       0         0%        0            1

    """)
}

test "a long name from the file only lengthens the lines that it's on" (seed: u64) {
  var rng = random.new(seed)
  var world = random_world(edit rng)
  long = "long" + ["x", "界", "\t", "\u{301}"][rng.below(4)].repeat(1000)
  for edit row in world.rows {
    if row.name == "x" { row.name = long }
    if row.source == "ads" { row.source = long }
  }

  numbers = real_report(world) catch _ { return }
  for line in text(numbers, world.local_zone(), max_detours: 5).lines() {
    expect line.size < 120 or line.contains("long")
  }
}
