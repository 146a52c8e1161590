// Lays out a report as text for a terminal.
import time
import unicode
import zone
import ./report { Report }
import ./tally { StepCount, Totals }
import ./timing { Timing }
import ./wording

pub fn text(report: Report, local_zone: zone.Zone, max_detours: Int) -> Text {
  claim result.ends_with(notes(report))

  sections = [
    summary(report, local_zone),
    steps_table(report),
    way_tables(report),
    timings_table(report),
    detour_tables(report, max_detours),
    week_table(report),
    source_table(report),
    cohort_table(report),
    notes(report),
  ]
  sections.filter(section => not section.is_empty()).join("\n")
}

fn summary(report: Report, local_zone: zone.Zone) -> Text {
  Totals { started, completed, still_going, dropped } = tally.totals(report.overall)
  as_of = local_zone.format("%F %H:%M %Z", report.as_of)
  "Signup funnel as of {as_of}, with a time limit of {wording.duration(report.funnel.limit)}\n"
    + "{wording.people(started)} started: {completed.with_commas()} completed"
    + " ({wording.percent(completed, started)}), {dropped.with_commas()} dropped out,"
    + " {still_going.with_commas()} still going\n"
}

fn steps_table(report: Report) -> Text {
  var rows: List<List<Text>> = [["Step", "People", "Of all", "Of prior", "Dropped", "Still going"]]
  for step, count in report.overall {
    is_last = step == report.overall.size - 1
    rows.push([
      "{step + 1}. {report.funnel.steps[step].name}",
      count.reached.with_commas(),
      wording.percent(count.reached, report.overall[0].reached),
      if step == 0 {
        "-"
      } else {
        wording.percent(count.reached, report.overall[step - 1].reached)
      },
      if is_last { "-" } else { count.dropped.with_commas() },
      if is_last { "-" } else { count.still_going.with_commas() },
    ])
  }

  aligned(rows, label_columns: 1)
}

fn way_tables(report: Report) -> Text {
  steps = report.funnel.steps
  var tables = List<Text>()
  for step, lines in report.by_way {
    if lines.is_empty() { continue }
    var rows: List<List<Text>> = [
      ["Way to step {step + 1}"] + completion_headings(step, steps.size) + ["Median"],
    ]
    for way, line in lines {
      median = line.timing.map(timing => wording.rough_duration(timing.median)) else "-"
      rows.push([steps[step].ways[way]] + completion_cells(line.counts[step..]) + [median])
    }

    tables.push(aligned(rows, label_columns: 1))
  }

  tables.join("\n")
}

fn timings_table(report: Report) -> Text {
  steps = report.funnel.steps
  if steps.size == 1 { return "" }
  var rows: List<List<Text>> = [["Time taken", "Median", "90% within"]]
  for step, timing in report.step_timings {
    rows.push(timing_row("{steps[step].name} to {steps[step + 1].name}", timing))
  }

  if steps.size > 2 {
    rows.push(timing_row("Start to finish", report.total_timing))
  }

  aligned(rows, label_columns: 1)
}

fn timing_row(label: Str, timing: Timing?) -> List<Text> {
  Timing { median, ninetieth_percentile } = timing else return [label, "-", "-"]
  [label, wording.rough_duration(median), wording.rough_duration(ninetieth_percentile)]
}

fn detour_tables(report: Report, max_detours: Int) -> Text {
  var tables = List<Text>()
  for step, exits in report.exits {
    dropped = report.overall[step].dropped
    if dropped == 0 { continue }
    next_step = report.funnel.steps[step + 1].name
    heading = "Instead of {next_step}, after {report.funnel.steps[step].name}"
    var rows: List<List<Text>> = [[heading, "People", "Of {dropped.with_commas()} dropped"]]
    for detour in exits.detours.first_items(max_detours) {
      rows.push(share_row(detour.name, detour.people, dropped))
    }

    if exits.did_nothing > 0 {
      rows.push(share_row("(nothing more within the limit)", exits.did_nothing, dropped))
    }

    if exits.did_next_step_late > 0 {
      rows.push(share_row("({next_step}, but too late)", exits.did_next_step_late, dropped))
    }

    tables.push(aligned(rows, label_columns: 1))
  }

  tables.join("\n")
}

fn share_row(label: Str, part: Int, whole: Int) -> List<Text> {
  [label, part.with_commas(), wording.percent(part, whole)]
}

fn week_table(report: Report) -> Text {
  groups = report.by_week.map((week, counts) => Group { labels: [week_label(week)], counts })
  completion_table(["Signup week"], groups.sorted_by(group => group.labels))
}

// The largest source comes first.
fn source_table(report: Report) -> Text {
  groups =
    report.by_source.map((source, counts) => Group { labels: [source_label(source)], counts })
  completion_table(["Source"], groups.sorted_by(group => (-group.counts[0].reached, group.labels)))
}

// With only one week or one source, this would repeat one of the tables above it.
fn cohort_table(report: Report) -> Text {
  if report.by_week.size < 2 or report.by_source.size < 2 { return "" }
  var groups = report.by_cohort.map((cohort, counts) => {
    Group { labels: [week_label(cohort.week), source_label(cohort.source)], counts }
  })

  groups.sort_by(group => (group.labels[0], -group.counts[0].reached, group.labels[1]))
  completion_table(["Signup week", "Source"], groups)
}

// Dates sort in order as text, and ahead of the word.
fn week_label(week: time.Date?) -> Text {
  if week is some(monday) { "{monday}" } else { "no signup" }
}

const no_source = "(unknown)"

// A source that could pass for no source is quoted.
fn source_label(source: Text?) -> Text {
  name = source else return no_source
  if name.contains(no_source) { "\"{name}\"" } else { name }
}

// The tables sort by label, so two lines with the same one would keep the order of the file's rows.
pub proof fn source_labels_differ(a: Text?, b: Text?) {
  claim if a != b { source_label(a) != source_label(b) }
}

data Group { labels: List<Text>, counts: List<StepCount> }

fn completion_table(headings: [Text], groups: [Group]) -> Text {
  first = groups.first() else return ""
  var rows: List<List<Text>> = [headings + completion_headings(0, first.counts.size)]
  for group in groups { rows.push(group.labels + completion_cells(group.counts)) }
  aligned(rows, label_columns: headings.size)
}

fn completion_headings(first_step: Int, step_count: Int) -> List<Text> {
  List.filled_by(step_count - first_step, column => "Step {first_step + column + 1}")
    + ["Completed", "Dropped", "Still going"]
}

fn completion_cells(counts: [StepCount]) -> List<Text> {
  totals = tally.totals(counts)
  outcomes: List<Text> = [
    wording.percent(totals.completed, totals.started),
    totals.dropped.with_commas(),
    totals.still_going.with_commas(),
  ]
  counts.map(count => count.reached.with_commas()) + outcomes
}

fn notes(report: Report) -> Text {
  claim if report.never_started > 0 {
    result.contains("  {wording.people(report.never_started)} who never did step 1\n")
  }

  claim if report.later_rows > 0 {
    result.contains("  {wording.rows(report.later_rows)} dated after")
  }

  claim if report.unassigned_rows > 0 {
    result.contains("  {wording.rows(report.unassigned_rows)} with no ID")
  }

  var lines = ""
  if report.never_started > 0 {
    lines += "  {wording.people(report.never_started)} who never did step 1\n"
  }

  if report.later_rows > 0 {
    lines += "  {wording.rows(report.later_rows)} dated after the time of this report\n"
  }

  if report.unassigned_rows > 0 {
    lines += "  {wording.rows(report.unassigned_rows)} with no ID, or from a shared device"
      + " with no clear owner\n"
  }

  if lines.is_empty() { "" } else { "Not counted\n{lines}" }
}

// Any visitor can make up a source, so a row with a longer cell than this isn't lined up with the
// rest. It would pad every one of them to its own width.
const max_aligned_bytes = 200

fn fits_table(row: [Text]) -> Bool { row.all(cell => cell.size <= max_aligned_bytes) }

// Labels are aligned left, and the numbers that follow them right.
fn aligned(rows: [List<Text>], label_columns: Int) -> Text {
  alignments = List.filled_by(rows[0].size, column => {
    if column < label_columns { unicode.Align.left } else { unicode.Align.right }
  })

  table_text = unicode.format_table(rows.filter(row => fits_table(row)), alignments)
  table_lines = table_text.lines()
  var output = "", next_line = 0
  for row in rows {
    if fits_table(row) {
      output += "{table_lines[next_line]}\n"
      next_line += 1
    } else {
      output += unicode.format_table([row], alignments)
    }
  }

  output
}
