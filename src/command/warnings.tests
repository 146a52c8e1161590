// The five warnings, in the order in which they're printed.
import random
import server/scenarios { CommandResult, run_command }
import ../main { gap_warning, saved_report, with_tool }
import ../render
import ../testing/model { day_before_gap, patterns_for }
import ../testing/real {
  command_line, csv_file, future_day, json_file, on_simulated_clock, real_report,
}
import ../testing/worlds { Row, World, noisy_world, random_world }
import ./ignoring { noisy_events }
import ./signed_out { zero_ids }

fn warnings_with(word: Str, result: CommandResult) -> List<Text> {
  result.stderr.lines().filter(line => line.contains(word)).map(line => "{line}")
}

test "an action that's not in the file gets a warning, and still a report" with scenarios {
  with_tool(() => {
    result = run_command("events.csv visit Signup --within 7d --signup joined")
    expect result.exit_code == 0 and result.stdout.contains("3 people started: 0 completed")
    expect result.stderr
      == `funnel: warning: the file has no action called "Signup" or "joined".`
        + ` Its commonest are "visit", "project", "signup", "pricing"`
        + "\n{gap_warning}"
  })
}

test "each way that's not in the file gets the warning, even a step's own" with scenarios {
  with_tool(() => {
    result =
      run_command("events.csv visit joined --within 7d --or joined=signup --or 'joined= signup'")
    expect result.exit_code == 0 and result.stdout.contains("3 people started: 2 completed")
    expect result.stderr.starts_with(
      `funnel: warning: the file has no action called "joined" or " signup".`
    )
  })
}

test "an --ignore that covers no action gets the warning, and still a report" with scenarios {
  arguments = "- signed_up created_project --within 7d --ignore session_started --ignore 'Page_*'"
  warning = `funnel: warning: the file has no action called "Page_*". Its commonest are`
    + ` "signed_up", "page_viewed", "session_started", "import_failed", "created_project",`
    + ` "read_docs"`
    + "\n"
  with_tool(() => {
    result = run_command(arguments, input: noisy_events)
    expect result.stdout.contains("""
      Instead of created_project, after signed_up  People  Of 3 dropped
      page_viewed                                       3          100%
      import_failed                                     2           67%
      read_docs                                         1           33%
      """)
    expect result == CommandResult { stdout: saved_report("unused_pattern"), stderr: warning }
  })
}

test "--ignore only adds the ACTIONs that cover nothing to the warnings" (seed: u64)
    with scenarios {
  var rng = random.new(seed)
  var world = on_simulated_clock(noisy_world(edit rng))
  world.rows.push(Row { day: 0, name: "", account: "ann", device: "", source: "" })
  names = world.rows.map(row => row.name).filter(name => name != "")
  unused = world.ignored.filter(pattern => not names.any(name => patterns_for(name).has(pattern)))
  with_tool(() => {
    before = run_command(command_line(World { ..world, ignored: [] }), input: csv_file(world))
    after = run_command(command_line(world), input: csv_file(world))
    expect missing_names(after) == Set.of(missing_names(before) + unused).keys()
    expect other_warnings(after) == other_warnings(before)
  })
}

fn missing_names(result: CommandResult) -> List<Text> {
  [warning] = warnings_with("no action called", result) else return []
  warning.cut_text(". Its commonest").0.split('"').list()[1..].chunks(2).map(pair => "{pair[0]}")
}

fn other_warnings(result: CommandResult) -> List<Text> {
  warnings_with("warning", result).filter(line => not line.contains("no action called"))
}

test "stray quotes that swallow rows get a warning, with the line" with scenarios {
  input = """
    timestamp\tevent\tuser_id\ttitle
    2025-03-03T08:00:00Z\tvisited\tann\tHome
    2025-03-03T09:00:00Z\tsigned_up\tann\t"My first
    2025-03-03T10:00:00Z\tcreated_project\tann\tPlan
    2025-03-04T10:00:00Z\tsigned_up\tbob\tiPad 11"
    2025-03-13T10:00:00Z\tsigned_up\tcy\tHome
    2025-03-13T11:00:00Z\tsigned_up\tdee\tHome
    2025-03-13T11:30:00Z\tcreated_project\tdee\tPlan
    """
  with_tool(() => {
    result = run_command("- signed_up created_project --within 7d", input: input)
    expect result.stdout.contains("\n3 people started: 1 completed")
    expect result.stdout == saved_report("stray_quotes") and result.exit_code == 0
    expect warnings_with("line ", result) is [warning] and warning.contains("line 3 ")
  })
}

test "stray quotes never lose a row without a word" (seed: u64) with scenarios {
  var rng = random.new(seed), headings: List<Text> = ["time", "event", "user_id", "title", "page"]
  rng.shuffle(edit headings)
  people = 1 + rng.below(5)
  var lines = [copy headings] + List.filled_by(people, person => headings.map(name => match name {
    "time" => "2020-03-02"
    "event" => "a"
    else => "{name}{person}"
  }))

  // A quote opens on one line, which may be the header, and closes on a later one.
  first = rng.below(people)
  last = first + 1 + rng.below(people - first)
  opening = rng.below(headings.size)
  closing = if rng.below(4) == 0 { rng.below(headings.size) } else { opening }
  lines[first][opening].insert(0, `"`)
  lines[last][closing].add(`"`)
  separator = [",", ";", "\t", "|"][rng.below(4)]
  input = lines.map(cells => cells.join(separator)).join(["\n", "\r\n"][rng.below(2)])
  with_tool(() => {
    result = run_command("- a --within 1h --as-of 2020-03-03", input: input)
    if result.stdout == "" {
      expect result.exit_code == 1
    } else {
      // If the whole file became a header, that may have more separators than its quoted cell.
      is_all_header = first == 0 and last == people and closing < opening
      told = if is_all_header { "the file has no action called" } else { "line {first + 1} " }
      expect result.exit_code == 0 and warnings_with(told, result).size == 1
    }
  })
}

test "a quote in the header that swallows every row doesn't pass unnoticed" with scenarios {
  (row, told) = each((`2020-03-02,a,ann,Home"`, "line 1 "), (`2020-03-02",a,ann,Home`, "no action"))
  input = "time,event,user_id,\"title\n{row}\n"
  with_tool(() => {
    result = run_command("- a --within 1h --as-of 2020-03-03", input: input)
    expect result.exit_code == 0 and warnings_with(told, result).size == 1
  })
}

test "the first row with a cell that could hold a row is named, and no other" (seed: u64)
    with scenarios {
  var rng = random.new(seed)
  separator = [",", ";", "\t", "|"][rng.below(4)]
  line_end = ["\n", "\r\n"][rng.below(2)]
  var input = ["time", "event", "user_id", "title", "page"].join(separator), suspects = List<Int>()
  for _ in 0..=rng.below(4) {
    input += line_end.repeat(1 + rng.below(2))  // Blank lines count too.
    line = input.count("\n") + 1
    input += ["2020-03-02", "a", "ann"].join(separator)
    for _ in 0..2 {
      breaks = rng.below(3)
      separators = rng.below(6)
      other = if separator == "," { ";" } else { "," }
      input += "{separator}\"x{line_end.repeat(breaks)}{other}{separator.repeat(separators)}\""
      if breaks > 0 and separators >= 4 { suspects.push(line) }
    }
  }

  with_tool(() => {
    result = run_command("- a --within 1h", input: input)
    expect result.exit_code == 0
    if suspects.first() is some(line) {
      expect result.stderr.lines() is [warning] and warning.contains("line {line} ")
    } else {
      expect result.stderr == ""
    }
  })
}

test "IDs under an unusual heading get a warning that no row has an account" with scenarios {
  input = """
    timestamp,event,user_id,anonymous_id,email
    2025-03-03T09:00:00Z,signed_up,,d1,ann@example.com
    2025-03-03T10:00:00Z,created_project,,d1,bob@example.com
    """
  with_tool(() => {
    arguments = "- signed_up created_project --within 7d"
    result = run_command(arguments, input: input)
    expect result.stdout.contains("\n1 person started: 1 completed")
    expect result.stdout == saved_report("no_accounts") and result.exit_code == 0
    expect warnings_with("--account-column", result).size == 1
    expect run_command("{arguments} --account-column email", input: input).stderr == ""
  })
}

test "the account column gets a warning just when no row of the file has an account" (seed: u64)
    with scenarios {
  var rng = random.new(seed)
  var world = on_simulated_clock(random_world(edit rng))
  world.rows.push(Row { day: 0, name: "a", account: "", device: "d1", source: "" })
  for edit row in world.rows { row.account = ["", " ", "null", "N/A", "0"][rng.below(5)] }
  has_account = rng.below(2) == 0
  if has_account {  // One row is enough, even if it's after the report's time.
    day = [0, 15, future_day][rng.below(3)]
    world.rows.push(Row { day, name: "", account: "ann", device: "", source: "" })
  }

  rng.shuffle(edit world.rows)
  with_tool(() => {
    for input in [csv_file(world), json_file(world)] {
      result = run_command("{command_line(world)} --signed-out 0", input: input)
      expect result.exit_code == 0
      expect warnings_with("--account-column", result).size == if has_account { 0 } else { 1 }
    }
  })
}

test "one visitor's wrong date gets a warning, and the report stays as it was" with scenarios {
  input = """
    timestamp,event,user_id,anonymous_id,source
    2025-03-03T09:00:00Z,signed_up,ann,d1,
    2025-03-03T10:00:00Z,created_project,ann,d1,
    2025-03-04T09:00:00Z,signed_up,bob,d2,
    2025-03-05T09:00:00Z,signed_up,cy,d3,
    2025-12-01T08:00:00Z,visited,,d9,
    2025-12-01T08:02:00Z,read_docs,,d9,
    """
  with_tool(() => {
    result = run_command("- signed_up created_project --within 7d", input: input)
    expect result.stdout.contains("as of 2025-12-01 08:02 UTC")
    expect result.stdout.contains("2 dropped out, 0 still going")
    expect result.stdout == saved_report("wrong_date") and result.exit_code == 0
    expect warnings_with("--as-of", result) is [warning] and warning.contains("2025-03-05 09:00")
  })
}

test "the report's time gets a warning just when at most one person is near it" (seed: u64)
    with scenarios {
  var rng = random.new(seed)
  var world = on_simulated_clock(random_world(edit rng))
  for edit row in world.rows {  // A few rows straggle after the rest, or are in the future.
    if rng.below(15) == 0 { row.day = [17, 18, 19, 20, 21, future_day][rng.below(6)] }
  }

  world.rows.push(Row { day: rng.below(22), name: "x", account: "", device: "d1", source: "" })
  with_tool(() => {
    warnings = warnings_with("--as-of", run_command(command_line(world), input: csv_file(world)))
    if day_before_gap(world) is some(day) {
      shown = world.local_zone().format("%F %H:%M %Z", world.moment(day))
      expect warnings is [warning] and warning.contains(shown)
    } else {
      expect warnings == []
    }
  })
}

test "one row long after the rest is always noticed, and its warning undoes the harm" (seed: u64)
    with scenarios {
  var rng = random.new(seed)
  var world = World { ..on_simulated_clock(random_world(edit rng)), as_of: none }
  world.rows.push(Row { day: 15, name: "a", account: "ann", device: "d1", source: "" })
  right = render.text(real_report(world), world.local_zone(), max_detours: 5)
  world.rows.push(Row { ..world.rows[rng.below(world.rows.size)], day: 19 + rng.below(300) })
  with_tool(() => {
    warnings = warnings_with("--as-of", run_command(command_line(world), input: csv_file(world)))
    expect warnings.size == 1
    advice = warnings[0].cut_text("--as-of").1 else ""
    mended = run_command("{command_line(world)} --as-of {advice}", input: csv_file(world))
    expect counted_part(mended.stdout) == counted_part(right)
  })
}

fn counted_part(report: Str) -> Str { report.cut_text("\nNot counted").0 }

test "each ID that may mean signed out gets a warning, and is still an account" with scenarios {
  with_tool(() => {
    result = run_command("- visited signed_up --within 7d", input: zero_ids)
    expect result.stdout.contains("\n2 people started: 0 completed")
    expect result.stdout == saved_report("signed_out_ids_as_accounts") and result.exit_code == 0
    expect warnings_with("--signed-out", result) is [first, second]
      and first.contains(`"0"`)
      and second.contains(`"guest"`)
  })
}

test "an ID gets a warning just when it's a likely placeholder that the report counts" (seed: u64)
    with scenarios {
  var rng = random.new(seed)
  var world = on_simulated_clock(random_world(edit rng))
  placeholders: List<Text> = ["-1", "0", "ANONYMOUS", "Guest", "NA", "anonymous", "guest", "na"]
  ids = placeholders + ["00", "1", "-10", "guests", "nat"]
  for edit row in world.rows {
    if rng.below(8) == 0 { row.account = ids[rng.below(ids.size)] }
    if rng.below(8) == 0 { row.device = ids[rng.below(ids.size)] }
    if rng.below(8) == 0 { row.day = future_day }
  }

  world.rows.push(Row { day: 0, name: "a", account: "ann", device: "", source: "0" })
  counted = world.rows.filter(row => row.day <= (world.as_of else world.today))
  expected = placeholders.filter(id => counted.any(row => row.account == id))
  with_tool(() => {
    result = run_command(command_line(world), input: csv_file(world))
    expect warnings_with("--signed-out", result).map(line => "{line.split('"').list()[1]}")
      == expected
  })
}
