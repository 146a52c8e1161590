// Lays out a report as text for a terminal.
import unicode
import zone
import ./report { Report }
import ./timing { Timing }
import ./wording

pub fn text(report: Report, local_zone: zone.Zone) -> Text {
  sections = [
    summary(report, local_zone),
    steps_table(report),
    timings_table(report),
    notes(report),
  ]
  sections.filter(section => not section.is_empty()).join("\n")
}

fn summary(report: Report, local_zone: zone.Zone) -> Text {
  started = report.overall[0].reached
  completed = report.overall[report.overall.size - 1].reached
  still_going = report.overall.sum(step => step.still_going)
  dropped = report.overall.sum(step => step.dropped)
  as_of = local_zone.format("%F %H:%M %Z", report.as_of)
  "Signup funnel as of {as_of}, with a time limit of {wording.duration(report.funnel.limit)}\n"
    + "{wording.people(started)} started: {completed.with_commas()} completed"
    + " ({wording.percent(completed, started)}), {dropped.with_commas()} dropped out,"
    + " {still_going.with_commas()} still going\n"
}

fn steps_table(report: Report) -> Text {
  var rows: List<List<Text>> = [["Step", "People", "Of all", "Of prior", "Dropped", "Still going"]]
  for step, count in report.overall {
    is_last = step == report.overall.size - 1
    rows.push([
      "{step + 1}. {report.funnel.steps[step]}",
      count.reached.with_commas(),
      wording.percent(count.reached, report.overall[0].reached),
      if step == 0 {
        "-"
      } else {
        wording.percent(count.reached, report.overall[step - 1].reached)
      },
      if is_last { "-" } else { count.dropped.with_commas() },
      if is_last { "-" } else { count.still_going.with_commas() },
    ])
  }

  aligned(rows, label_columns: 1)
}

fn timings_table(report: Report) -> Text {
  steps = report.funnel.steps
  if steps.size == 1 { return "" }
  var rows: List<List<Text>> = [["Time taken", "Median", "90% within"]]
  for step, timing in report.step_timings {
    rows.push(timing_row("{steps[step]} to {steps[step + 1]}", timing))
  }

  if steps.size > 2 {
    rows.push(timing_row("Start to finish", report.total_timing))
  }

  aligned(rows, label_columns: 1)
}

fn timing_row(label: Str, timing: Timing?) -> List<Text> {
  Timing { median, ninetieth_percentile } = timing else return [label, "-", "-"]
  [label, wording.rough_duration(median), wording.rough_duration(ninetieth_percentile)]
}

fn notes(report: Report) -> Text {
  var lines = ""
  if report.never_started > 0 {
    lines += "  {wording.people(report.never_started)} who never did step 1\n"
  }

  if report.later_rows > 0 {
    lines += "  {wording.rows(report.later_rows)} dated after the time of this report\n"
  }

  if report.unassigned_rows > 0 {
    lines += "  {wording.rows(report.unassigned_rows)} with no ID, or from a shared device"
      + " with no clear owner\n"
  }

  if lines.is_empty() { "" } else { "Not counted\n{lines}" }
}

// Labels are aligned left, and the numbers that follow them right.
fn aligned(rows: [List<Text>], label_columns: Int) -> Text {
  alignments = List.filled_by(rows[0].size, column => {
    if column < label_columns { unicode.Align.left } else { unicode.Align.right }
  })

  unicode.format_table(rows, alignments)
}
