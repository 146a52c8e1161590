// These tests, and those in command/, run the real main on a simulated machine.
import random
import server/scenarios { CommandResult, run_command, start_command }
import ./command/ignoring { noisy_events }
import ./command/signed_out { zero_ids }
import ./testing/model { day_before_gap, patterns_for }
import ./testing/real {
  command_line, csv_file, future_day, json_file, on_simulated_clock, real_report,
}
import ./testing/worlds { Row, World, noisy_world, random_world, random_world_with_ways }

const events = """
  timestamp,event,user_id,anonymous_id,source
  2020-03-02 09:00,visit,,d1,ads
  2020-03-02 09:05,signup,ann,d1,
  2020-03-03 12:05,project,ann,d1,
  2020-03-04 10:00,visit,,d1,blog
  2020-03-04 10:01,signup,bob,d1,
  2020-03-04 10:09,pricing,bob,d1,
  2020-03-05 08:00,visit,,d1,
  2020-03-09 15:00,project,old,d2,
  2020-03-12 18:00,visit,,d3,ads
  """

// Only one visitor is in the last three days of `events`.
const gap_warning = "funnel: warning: at most one person has rows in the 72 hours up to the"
  + " report's time, so a wrong date may have turned people into dropouts. The latest older row is"
  + " at 2020-03-09 15:00 UTC. To end there, use --as-of 2020-03-09T15:00:00.000Z\n"

pub fn with_tool(scene: fn()) {
  scenarios.run(main, autostart: false, files: [("events.csv", events)], scene)
}

pub fn refusal(exit_code: u8, message: Str) -> CommandResult {
  CommandResult { exit_code, stderr: "funnel: {message}\n" }
}

const saved_reports = embed "command/reports/"

// A test first states the lines that it's about. It then compares the whole report with one of
// these, so that nothing else can change unnoticed.
pub fn saved_report(name: Str) -> Text {
  (_, bytes) = saved_reports.first_where(file => file.0 == "{name}.txt") else panic("it's saved")
  bytes.utf8() else panic("it's text")
}

test "a whole report, from a file or from standard input" with scenarios {
  expected = """
    Signup funnel as of 2020-03-12 18:00 UTC, with a time limit of 7d
    3 people started: 1 completed (33%), 1 dropped out, 1 still going

    Step        People  Of all  Of prior  Dropped  Still going
    1. visit         3    100%         -        0            1
    2. signup        2     67%       67%        1            0
    3. project       1     33%       50%        -            -

    Time taken         Median  90% within
    visit to signup        3m          5m
    signup to project   1d 3h       1d 3h
    Start to finish     1d 3h       1d 3h

    Instead of project, after signup  People  Of 1 dropped
    pricing                                1          100%

    Signup week  Step 1  Step 2  Step 3  Completed  Dropped  Still going
    2020-03-02        2       2       1        50%        1            0
    no signup         1       0       0         0%        0            1

    Source  Step 1  Step 2  Step 3  Completed  Dropped  Still going
    ads          2       1       1        50%        0            1
    blog         1       1       0         0%        1            0

    Signup week  Source  Step 1  Step 2  Step 3  Completed  Dropped  Still going
    2020-03-02   ads          1       1       1       100%        0            0
    2020-03-02   blog         1       1       0         0%        1            0
    no signup    ads          1       0       0         0%        0            1

    Not counted
      1 person who never did step 1
      1 row with no ID, or from a shared device with no clear owner

    """
  with_tool(() => {
    result =
      run_command("{each("events.csv", "-")} visit signup project --within 7d", input: events)
    expect result == CommandResult { stdout: expected, stderr: gap_warning }
  })
}

test "--as-of is read in the time zone, and shown in it" with scenarios {
  with_tool(() => {
    result = run_command("events.csv visit signup --within 1h --as-of 2020-03-04 --zone Asia/Tokyo")
    expect result.stdout.starts_with("Signup funnel as of 2020-03-04 00:00 JST")
    expect result.stdout.contains("1 person started: 1 completed (100%)")
    expect result.stdout.contains("6 rows dated after the time of this report")
  })
}

test "--signup chooses the action that dates a signup" with scenarios {
  with_tool(() => {
    result = run_command("events.csv visit signup --within 7d --signup visit")
    expect result.stdout.contains("\n2020-03-09 ") and not result.stdout.contains("no signup")
  })
}

test "--detours keeps the commonest, beside those who did nothing or were late" with scenarios {
  input = """
    time,event,user_id
    2020-03-02 09:00,a,ann
    2020-03-02 09:10,docs,ann
    2020-03-02 09:20,pricing,ann
    2020-03-02 09:00,a,bob
    2020-03-02 09:10,pricing,bob
    2020-03-02 09:00,a,cat
    2020-03-02 12:00,b,cat
    """
  expected = """
    Instead of b, after a            People  Of 3 dropped
    pricing                               2           67%
    (nothing more within the limit)       1           33%
    (b, but too late)                     1           33%
    """
  with_tool(() => {
    expect run_command("- a b --within 1h --detours 1", input: input).stdout.contains(expected)
  })
}

test "each column can be named" with scenarios {
  input = "t,e,a,d,s\n2020-03-02,visit,,d1,ads\n2020-03-02,signup,ann,d1,\n"
  columns = "--time-column t --event-column e --account-column a --device-column d"
  with_tool(() => {
    result = run_command("- visit signup --within 1h {columns} --source-column s", input: input)
    expect result.stdout.contains("1 person started: 1 completed (100%)")
    expect result.stdout.contains("\nads ")
  })
}

test "an action that's not in the file gets a warning, and still a report" with scenarios {
  with_tool(() => {
    result = run_command("events.csv visit Signup --within 7d --signup joined")
    expect result.exit_code == 0 and result.stdout.contains("3 people started: 0 completed")
    expect result.stderr
      == `funnel: warning: the file has no action called "Signup" or "joined".`
        + ` Its commonest are "visit", "project", "signup", "pricing"`
        + "\n{gap_warning}"
  })
}

test "nobody starting gives an empty funnel" with scenarios {
  with_tool(() => {
    result = run_command("events.csv nothing signup --within 7d")
    expect result.exit_code == 0 and result.stdout.contains("0 people started")
    expect result.stdout.contains("4 people who never did step 1")
  })
}

test "a bad file exits with 1" with scenarios {
  with_tool(() => {
    expect run_command("- a --within 1h", input: "time,event,user_id\n\n1,a,ann\n")
      == refusal(1, `line 3: "1" isn't a time such as 2026-03-02T09:30:00Z`)
    expect run_command("- a --within 1h", input: "time,event,user_id\n")
      == refusal(1, "the file has no rows that are dated before now")
  })
}

test "a bad command line exits with 2" with scenarios {
  with_tool(() => {
    expect run_command("x a --within 1h") == refusal(2, `"x": no such file or folder`)
    expect run_command("events.csv a --within 1h --zone Mars")
      == refusal(2, "--zone must be a name such as Europe/Paris")
    expect run_command("events.csv a --within 1h --as-of soon")
      == refusal(2, "--as-of must be a time such as 2026-03-02T09:30:00Z")
    expect run_command("events.csv a --within 1h --as-of 2999-01-01")
      == refusal(2, "--as-of is in the future, when nobody can know who will have dropped out")
    expect run_command("events.csv a '' --within 1h") == refusal(2, "a STEP can't be blank")
    for arguments in ["events.csv a", "events.csv --within 1h", "events.csv a --within 0s"] {
      expect run_command(arguments).exit_code == 2
    }
  })
}

test "a reader that goes away ends the tool with 141" with scenarios {
  with_tool(() => {
    process = start_command("events.csv visit --within 1h")
    process.close_output()
    expect process.wait_for_exit(1m) == 141
  })
}

// random_reports.tests checks the numbers that this expects, and render.tests how they're printed.
test "the command prints the same report from either format, in any order" (seed: u64)
    with scenarios {
  var rng = random.new(seed)
  var world = on_simulated_clock(match each(0, 1, 2) {
    0 => random_world(edit rng)
    1 => random_world_with_ways(edit rng)
    else => noisy_world(edit rng)
  })

  for day in [0, future_day] {  // There's always a row to report on, and one from the future.
    world.rows.push(Row { day, name: "b", account: "ann", device: "d1", source: "" })
  }

  expected = render.text(real_report(world), world.local_zone(), max_detours: 5)
  with_tool(() => {
    for _ in 0..2 {
      rng.shuffle(edit world.rows)
      for input in [csv_file(world), json_file(world)] {
        result = run_command(command_line(world), input: input)
        expect result.stdout == expected and result.exit_code == 0
      }
    }
  })
}

fn warnings_with(word: Str, result: CommandResult) -> List<Text> {
  result.stderr.lines().filter(line => line.contains(word)).map(line => "{line}")
}

test "one visitor's wrong date gets a warning, and the report stays as it was" with scenarios {
  input = """
    timestamp,event,user_id,anonymous_id,source
    2025-03-03T09:00:00Z,signed_up,ann,d1,
    2025-03-03T10:00:00Z,created_project,ann,d1,
    2025-03-04T09:00:00Z,signed_up,bob,d2,
    2025-03-05T09:00:00Z,signed_up,cy,d3,
    2025-12-01T08:00:00Z,visited,,d9,
    2025-12-01T08:02:00Z,read_docs,,d9,
    """
  expected = """
    Signup funnel as of 2025-12-01 08:02 UTC, with a time limit of 7d
    3 people started: 1 completed (33%), 2 dropped out, 0 still going

    Step                People  Of all  Of prior  Dropped  Still going
    1. signed_up             3    100%         -        2            0
    2. created_project       1     33%       33%        -            -

    Time taken                    Median  90% within
    signed_up to created_project      1h          1h

    Instead of created_project, after signed_up  People  Of 2 dropped
    (nothing more within the limit)                   2          100%

    Signup week  Step 1  Step 2  Completed  Dropped  Still going
    2025-03-03        3       1        33%        2            0

    Source     Step 1  Step 2  Completed  Dropped  Still going
    (unknown)       3       1        33%        2            0

    Not counted
      1 person who never did step 1

    """
  with_tool(() => {
    result = run_command("- signed_up created_project --within 7d", input: input)
    expect result.stdout == expected and result.exit_code == 0
    expect warnings_with("--as-of", result) is [warning] and warning.contains("2025-03-05 09:00")
  })
}

test "the report's time is doubted just when at most one person is near it" (seed: u64)
    with scenarios {
  var rng = random.new(seed)
  var world = on_simulated_clock(random_world(edit rng))
  for edit row in world.rows {  // A few rows straggle after the rest, or are in the future.
    if rng.below(15) == 0 { row.day = [17, 18, 19, 20, 21, future_day][rng.below(6)] }
  }

  world.rows.push(Row { day: rng.below(22), name: "x", account: "", device: "d1", source: "" })
  with_tool(() => {
    warnings = warnings_with("--as-of", run_command(command_line(world), input: csv_file(world)))
    if day_before_gap(world) is some(day) {
      shown = world.local_zone().format("%F %H:%M %Z", world.moment(day))
      expect warnings is [warning] and warning.contains(shown)
    } else {
      expect warnings == []
    }
  })
}

test "one row long after the rest is always noticed, and its warning undoes the harm" (seed: u64)
    with scenarios {
  var rng = random.new(seed)
  var world = World { ..on_simulated_clock(random_world(edit rng)), as_of: none }
  world.rows.push(Row { day: 15, name: "a", account: "ann", device: "d1", source: "" })
  right = render.text(real_report(world), world.local_zone(), max_detours: 5)
  world.rows.push(Row { ..world.rows[rng.below(world.rows.size)], day: 19 + rng.below(300) })
  with_tool(() => {
    warnings = warnings_with("--as-of", run_command(command_line(world), input: csv_file(world)))
    expect warnings.size == 1
    advice = warnings[0].cut_text("--as-of").1 else ""
    mended = run_command("{command_line(world)} --as-of {advice}", input: csv_file(world))
    expect counted_part(mended.stdout) == counted_part(right)
  })
}

fn counted_part(report: Str) -> Str { report.cut_text("\nNot counted").0 }

test "each ID that may mean signed out gets a warning, and is still an account" with scenarios {
  expected = """
    Signup funnel as of 2025-03-04 09:15 UTC, with a time limit of 7d
    2 people started: 0 completed (0%), 0 dropped out, 2 still going

    Step          People  Of all  Of prior  Dropped  Still going
    1. visited         2    100%         -        0            2
    2. signed_up       0      0%        0%        -            -

    Time taken            Median  90% within
    visited to signed_up       -           -

    Signup week  Step 1  Step 2  Completed  Dropped  Still going
    2025-03-03        2       0         0%        0            2

    Source  Step 1  Step 2  Completed  Dropped  Still going
    0            1       0         0%        0            1
    ads          1       0         0%        0            1

    Not counted
      2 people who never did step 1

    """
  with_tool(() => {
    result = run_command("- visited signed_up --within 7d", input: zero_ids)
    expect result.stdout == expected and result.exit_code == 0
    expect warnings_with("--signed-out", result) is [first, second]
      and first.contains(`"0"`)
      and second.contains(`"guest"`)
  })
}

test "an ID is doubted just when it's a likely placeholder that the report counts" (seed: u64)
    with scenarios {
  var rng = random.new(seed)
  var world = on_simulated_clock(random_world(edit rng))
  doubtful: List<Text> = ["-1", "0", "ANONYMOUS", "Guest", "NA", "anonymous", "guest", "na"]
  ids = doubtful + ["00", "1", "-10", "guests", "nat"]
  for edit row in world.rows {
    if rng.below(8) == 0 { row.account = ids[rng.below(ids.size)] }
    if rng.below(8) == 0 { row.device = ids[rng.below(ids.size)] }
    if rng.below(8) == 0 { row.day = future_day }
  }

  world.rows.push(Row { day: 0, name: "a", account: "ann", device: "", source: "0" })
  counted = world.rows.filter(row => row.day <= (world.as_of else world.today))
  expected = doubtful.filter(id => counted.any(row => row.account == id))
  with_tool(() => {
    result = run_command(command_line(world), input: csv_file(world))
    expect warnings_with("--signed-out", result).map(line => "{line.split('"').list()[1]}")
      == expected
  })
}

test "IDs under an unusual heading get a warning that no row has an account" with scenarios {
  input = """
    timestamp,event,user_id,anonymous_id,email
    2025-03-03T09:00:00Z,signed_up,,d1,ann@example.com
    2025-03-03T10:00:00Z,created_project,,d1,bob@example.com
    """
  expected = """
    Signup funnel as of 2025-03-03 10:00 UTC, with a time limit of 7d
    1 person started: 1 completed (100%), 0 dropped out, 0 still going

    Step                People  Of all  Of prior  Dropped  Still going
    1. signed_up             1    100%         -        0            0
    2. created_project       1    100%      100%        -            -

    Time taken                    Median  90% within
    signed_up to created_project      1h          1h

    Signup week  Step 1  Step 2  Completed  Dropped  Still going
    no signup         1       1       100%        0            0

    Source     Step 1  Step 2  Completed  Dropped  Still going
    (unknown)       1       1       100%        0            0

    """
  with_tool(() => {
    arguments = "- signed_up created_project --within 7d"
    result = run_command(arguments, input: input)
    expect result.stdout == expected and result.exit_code == 0
    expect warnings_with("--account-column", result).size == 1
    expect run_command("{arguments} --account-column email", input: input).stderr == ""
  })
}

test "the account column is doubted just when no row of the file has an account" (seed: u64)
    with scenarios {
  var rng = random.new(seed)
  var world = on_simulated_clock(random_world(edit rng))
  world.rows.push(Row { day: 0, name: "a", account: "", device: "d1", source: "" })
  for edit row in world.rows { row.account = ["", " ", "null", "N/A", "0"][rng.below(5)] }
  has_account = rng.below(2) == 0
  if has_account {  // One row is enough, even if it's after the report's time.
    day = [0, 15, future_day][rng.below(3)]
    world.rows.push(Row { day, name: "", account: "ann", device: "", source: "" })
  }

  rng.shuffle(edit world.rows)
  with_tool(() => {
    for input in [csv_file(world), json_file(world)] {
      result = run_command("{command_line(world)} --signed-out 0", input: input)
      expect result.exit_code == 0
      expect warnings_with("--account-column", result).size == if has_account { 0 } else { 1 }
    }
  })
}

test "stray quotes that swallow rows get a warning, with the line" with scenarios {
  input = """
    timestamp\tevent\tuser_id\ttitle
    2025-03-03T08:00:00Z\tvisited\tann\tHome
    2025-03-03T09:00:00Z\tsigned_up\tann\t"My first
    2025-03-03T10:00:00Z\tcreated_project\tann\tPlan
    2025-03-04T10:00:00Z\tsigned_up\tbob\tiPad 11"
    2025-03-13T10:00:00Z\tsigned_up\tcy\tHome
    2025-03-13T11:00:00Z\tsigned_up\tdee\tHome
    2025-03-13T11:30:00Z\tcreated_project\tdee\tPlan
    """
  expected = """
    Signup funnel as of 2025-03-13 11:30 UTC, with a time limit of 7d
    3 people started: 1 completed (33%), 1 dropped out, 1 still going

    Step                People  Of all  Of prior  Dropped  Still going
    1. signed_up             3    100%         -        1            1
    2. created_project       1     33%       33%        -            -

    Time taken                    Median  90% within
    signed_up to created_project     30m         30m

    Instead of created_project, after signed_up  People  Of 1 dropped
    (nothing more within the limit)                   1          100%

    Signup week  Step 1  Step 2  Completed  Dropped  Still going
    2025-03-03        1       0         0%        1            0
    2025-03-10        2       1        50%        0            1

    Source     Step 1  Step 2  Completed  Dropped  Still going
    (unknown)       3       1        33%        1            1

    """
  with_tool(() => {
    result = run_command("- signed_up created_project --within 7d", input: input)
    expect result.stdout == expected and result.exit_code == 0
    expect warnings_with("line ", result) is [warning] and warning.contains("line 3 ")
  })
}

test "stray quotes never lose a row without a word" (seed: u64) with scenarios {
  var rng = random.new(seed), headings: List<Text> = ["time", "event", "user_id", "title", "page"]
  rng.shuffle(edit headings)
  people = 1 + rng.below(5)
  var lines = [copy headings] + List.filled_by(people, person => headings.map(name => match name {
    "time" => "2020-03-02"
    "event" => "a"
    else => "{name}{person}"
  }))

  // A quote opens on one line, which may be the header, and closes on a later one.
  first = rng.below(people)
  last = first + 1 + rng.below(people - first)
  opening = rng.below(headings.size)
  closing = if rng.below(4) == 0 { rng.below(headings.size) } else { opening }
  lines[first][opening].insert(0, `"`)
  lines[last][closing].add(`"`)
  separator = [",", ";", "\t", "|"][rng.below(4)]
  input = lines.map(cells => cells.join(separator)).join(["\n", "\r\n"][rng.below(2)])
  with_tool(() => {
    result = run_command("- a --within 1h --as-of 2020-03-03", input: input)
    if result.stdout == "" {
      expect result.exit_code == 1
    } else {
      // If the whole file became a header, that may have more separators than its quoted cell.
      is_all_header = first == 0 and last == people and closing < opening
      told = if is_all_header { "the file has no action called" } else { "line {first + 1} " }
      expect result.exit_code == 0 and warnings_with(told, result).size == 1
    }
  })
}

test "a quote in the header that swallows every row doesn't pass unnoticed" with scenarios {
  (row, told) = each((`2020-03-02,a,ann,Home"`, "line 1 "), (`2020-03-02",a,ann,Home`, "no action"))
  input = "time,event,user_id,\"title\n{row}\n"
  with_tool(() => {
    result = run_command("- a --within 1h --as-of 2020-03-03", input: input)
    expect result.exit_code == 0 and warnings_with(told, result).size == 1
  })
}

test "the first row with a cell that could hold a row is named, and no other" (seed: u64)
    with scenarios {
  var rng = random.new(seed)
  separator = [",", ";", "\t", "|"][rng.below(4)]
  line_end = ["\n", "\r\n"][rng.below(2)]
  var input = ["time", "event", "user_id", "title", "page"].join(separator), suspects = List<Int>()
  for _ in 0..=rng.below(4) {
    input += line_end.repeat(1 + rng.below(2))  // Blank lines count too.
    line = input.count("\n") + 1
    input += ["2020-03-02", "a", "ann"].join(separator)
    for _ in 0..2 {
      breaks = rng.below(3)
      separators = rng.below(6)
      other = if separator == "," { ";" } else { "," }
      input += "{separator}\"x{line_end.repeat(breaks)}{other}{separator.repeat(separators)}\""
      if breaks > 0 and separators >= 4 { suspects.push(line) }
    }
  }

  with_tool(() => {
    result = run_command("- a --within 1h", input: input)
    expect result.exit_code == 0
    if suspects.first() is some(line) {
      expect result.stderr.lines() is [warning] and warning.contains("line {line} ")
    } else {
      expect result.stderr == ""
    }
  })
}

test "a flattened JSON key gives the source, where the nested one doesn't" with scenarios {
  input = """
    \{"timestamp":"2025-03-03T09:00:00Z","event":"signed_up","user_id":"ann","properties.utm_source":"ads"}
    \{"timestamp":"2025-03-03T10:00:00Z","event":"signed_up","user_id":"bob","properties.utm_source":"ads","properties":\{"utm_source":"blog"}}
    \{"timestamp":"2025-03-03T11:00:00Z","event":"signed_up","user_id":"cy","properties":\{"utm_source":null},"properties.utm_source":"ads","context":\{"campaign":\{"source":"mail"}}}
    \{"timestamp":"2025-03-03T12:00:00Z","event":"created_project","user_id":"ann"}
    """
  expected = """
    Signup funnel as of 2025-03-03 12:00 UTC, with a time limit of 7d
    3 people started: 1 completed (33%), 0 dropped out, 2 still going

    Step                People  Of all  Of prior  Dropped  Still going
    1. signed_up             3    100%         -        0            2
    2. created_project       1     33%       33%        -            -

    Time taken                    Median  90% within
    signed_up to created_project      3h          3h

    Signup week  Step 1  Step 2  Completed  Dropped  Still going
    2025-03-03        3       1        33%        0            2

    Source  Step 1  Step 2  Completed  Dropped  Still going
    ads          2       1        50%        0            1
    blog         1       0         0%        0            1

    """
  column = each("", "--source-column properties.utm_source")
  with_tool(() => {
    expect run_command("- signed_up created_project --within 7d {column}", input: input)
      == CommandResult { stdout: expected }
  })
}

test "--help gives only the true minimum for --detours" with scenarios {
  with_tool(() => {
    expect run_command("--help").stdout.lines().filter(line => line.contains("--detours")) is [line]
      and line.ends_with("how many detours to list at each step (at least 1) (5 by default)")
  })
}

test "every minimum in --help is accepted, and anything less is refused" with scenarios {
  with_tool(() => {
    for line in run_command("--help").stdout.lines() {
      for rest in line.split_text("(at least ").list()[1..] {
        minimum = rest.cut(')').0.to_int() else panic("a number follows")
        arguments = "events.csv visit signup --within 1h {line.words().list()[0]}"
        expect run_command("{arguments} {minimum}").exit_code == 0
        expect run_command("{arguments} {Int.max_value()}").exit_code == 0
        refused = run_command("{arguments} {minimum - 1 - each(0, 1)}")
        expect refused.exit_code == 2 and refused.stderr.contains("at least {minimum}")
      }
    }
  })
}

test "--device-column mends a visitor who has two kinds of ID" with scenarios {
  input = """
    \{"time":"2020-03-02","event":"a","user_id":null,"anonymous_id":"x","device_id":"d1"}
    \{"time":"2020-03-02","event":"a","device_id":"d1"}
    """
  (column, started) = each(("", "2 people"), ("--device-column device_id", "1 person"))
  with_tool(() => {
    result = run_command("- a --within 1h {column}", input: input)
    expect result.stdout.contains("\n{started} started")
  })
}

test "each way that's not in the file gets the warning, even a step's own" with scenarios {
  with_tool(() => {
    result =
      run_command("events.csv visit joined --within 7d --or joined=signup --or 'joined= signup'")
    expect result.exit_code == 0 and result.stdout.contains("3 people started: 2 completed")
    expect result.stderr.starts_with(
      `funnel: warning: the file has no action called "joined" or " signup".`
    )
  })
}

test "an --ignore that covers no action gets the warning, and still a report" with scenarios {
  expected = """
    Signup funnel as of 2025-03-13 10:00 UTC, with a time limit of 7d
    5 people started: 1 completed (20%), 3 dropped out, 1 still going

    Step                People  Of all  Of prior  Dropped  Still going
    1. signed_up             5    100%         -        3            1
    2. created_project       1     20%       20%        -            -

    Time taken                    Median  90% within
    signed_up to created_project     30m         30m

    Instead of created_project, after signed_up  People  Of 3 dropped
    page_viewed                                       3          100%
    import_failed                                     2           67%
    read_docs                                         1           33%

    Signup week  Step 1  Step 2  Completed  Dropped  Still going
    2025-03-03        3       0         0%        3            0
    2025-03-10        2       1        50%        0            1

    Source     Step 1  Step 2  Completed  Dropped  Still going
    (unknown)       5       1        20%        3            1

    """
  arguments = "- signed_up created_project --within 7d --ignore session_started --ignore 'Page_*'"
  warning = `funnel: warning: the file has no action called "Page_*". Its commonest are`
    + ` "signed_up", "page_viewed", "session_started", "import_failed", "created_project",`
    + ` "read_docs"`
    + "\n"
  with_tool(() => {
    expect run_command(arguments, input: noisy_events)
      == CommandResult { stdout: expected, stderr: warning }
  })
}

test "--ignore only adds the ACTIONs that cover nothing to the warnings" (seed: u64)
    with scenarios {
  var rng = random.new(seed)
  var world = on_simulated_clock(noisy_world(edit rng))
  world.rows.push(Row { day: 0, name: "", account: "ann", device: "", source: "" })
  names = world.rows.map(row => row.name).filter(name => name != "")
  unused = world.ignored.filter(pattern => not names.any(name => patterns_for(name).has(pattern)))
  with_tool(() => {
    before = run_command(command_line(World { ..world, ignored: [] }), input: csv_file(world))
    after = run_command(command_line(world), input: csv_file(world))
    expect missing_names(after) == Set.of(missing_names(before) + unused).keys()
    expect other_warnings(after) == other_warnings(before)
  })
}

fn missing_names(result: CommandResult) -> List<Text> {
  [warning] = warnings_with("no action called", result) else return []
  warning.cut_text(". Its commonest").0.split('"').list()[1..].chunks(2).map(pair => "{pair[0]}")
}

fn other_warnings(result: CommandResult) -> List<Text> {
  warnings_with("warning", result).filter(line => not line.contains("no action called"))
}

test "a heading with an underscore before it doesn't beat the usual one" with scenarios {
  input = """
    _timestamp,_source,timestamp,event,user_id,source
    2025-04-01,importer,2025-03-03,a,ann,ads
    2025-04-01,importer,2025-03-20,b,ann,
    2025-04-01,importer,2025-03-20,a,bob,
    """
  expected = """
    Signup funnel as of 2025-03-20 00:00 UTC, with a time limit of 1d
    2 people started: 0 completed (0%), 1 dropped out, 1 still going

    Step  People  Of all  Of prior  Dropped  Still going
    1. a       2    100%         -        1            1
    2. b       0      0%        0%        -            -

    Time taken  Median  90% within
    a to b           -           -

    Instead of b, after a            People  Of 1 dropped
    (nothing more within the limit)       1          100%
    (b, but too late)                     1          100%

    Signup week  Step 1  Step 2  Completed  Dropped  Still going
    2025-03-03        1       0         0%        1            0
    2025-03-17        1       0         0%        0            1

    Source     Step 1  Step 2  Completed  Dropped  Still going
    (unknown)       1       0         0%        0            1
    ads             1       0         0%        1            0

    Signup week  Source     Step 1  Step 2  Completed  Dropped  Still going
    2025-03-03   ads             1       0         0%        1            0
    2025-03-17   (unknown)       1       0         0%        0            1

    """
  with_tool(() => {
    result = run_command("- a b --within 1d", input: input)
    expect result.stdout == expected and result.exit_code == 0
  })
}

test "a column that's named exactly is the only one that's read" with scenarios {
  input = """
    _id,ID,_type,timestamp,type,id,anonymous_id
    r1,1,doc,2025-03-03T09:00:00Z,a,,d1
    r2,2,doc,2025-03-03T09:05:00Z,a,ann,d1
    r3,3,doc,2025-03-03T09:10:00Z,b,ann,
    """
  expected = """
    Signup funnel as of 2025-03-03 09:10 UTC, with a time limit of 1d
    1 person started: 1 completed (100%), 0 dropped out, 0 still going

    Step  People  Of all  Of prior  Dropped  Still going
    1. a       1    100%         -        0            0
    2. b       1    100%      100%        -            -

    Time taken  Median  90% within
    a to b         10m         10m

    Signup week  Step 1  Step 2  Completed  Dropped  Still going
    2025-03-03        1       1       100%        0            0

    Source     Step 1  Step 2  Completed  Dropped  Still going
    (unknown)       1       1       100%        0            0

    """
  with_tool(() => {
    result = run_command("- a b --within 1d --account-column id --event-column type", input: input)
    expect result.stdout == expected and result.exit_code == 0
  })
}

test "a row tries the exact spelling, and then the other headings in order" with scenarios {
  input = """
    _time,Event,event,User ID,user_id,anonymous_id
    2025-03-03T09:00:00Z,Clicked,a,,ann,d1
    2025-03-03T09:10:00Z,b,,bob,,d1
    2025-03-03T09:20:00Z,Clicked,b,Ann Lee,ann,d1
    """
  expected = """
    Signup funnel as of 2025-03-03 09:20 UTC, with a time limit of 1d
    1 person started: 1 completed (100%), 0 dropped out, 0 still going

    Step  People  Of all  Of prior  Dropped  Still going
    1. a       1    100%         -        0            0
    2. b       1    100%      100%        -            -

    Time taken  Median  90% within
    a to b         20m         20m

    Signup week  Step 1  Step 2  Completed  Dropped  Still going
    2025-03-03        1       1       100%        0            0

    Source     Step 1  Step 2  Completed  Dropped  Still going
    (unknown)       1       1       100%        0            0

    Not counted
      1 person who never did step 1

    """
  with_tool(() => {
    result = run_command("- a b --within 1d", input: input)
    expect result.stdout == expected and result.exit_code == 0
  })
}

test "odd spaces and accented capitals don't hide a heading" with scenarios {
  input = """
    timestamp,Événement,User\u{a0}ID,anonymous_id\t,source\u{a0}
    2025-03-03T09:00:00Z,a,,d1,ads
    2025-03-03T09:05:00Z,b,ann,d1,
    """
  expected = """
    Signup funnel as of 2025-03-03 09:05 UTC, with a time limit of 1d
    1 person started: 1 completed (100%), 0 dropped out, 0 still going

    Step  People  Of all  Of prior  Dropped  Still going
    1. a       1    100%         -        0            0
    2. b       1    100%      100%        -            -

    Time taken  Median  90% within
    a to b          5m          5m

    Signup week  Step 1  Step 2  Completed  Dropped  Still going
    2025-03-03        1       1       100%        0            0

    Source  Step 1  Step 2  Completed  Dropped  Still going
    ads          1       1       100%        0            0

    """
  with_tool(() => {
    result = run_command("- a b --within 1d --event-column événement", input: input)
    expect result.stdout == expected and result.exit_code == 0
  })
}

test "JSON keys match in any spelling, line by line" with scenarios {
  input = """
    \{"timestamp": "2025-03-03T09:00:00Z", "event": "a", "userId": "ann", "anonymous_id": "d1", "_source": \{"index": "logs"}}
    \{"timestamp": "2025-03-03T10:00:00Z", "event": "b", "userID": "bob", "anonymous_id": "d1"}
    \{"timestamp": "2025-03-03T11:00:00Z", "event": "a", "user_id": "cy", "UTM_Source": "ads"}
    \{"Timestamp": "2025-03-03T11:30:00Z", "eventName": "b", "user_id": "cy"}
    """
  expected = """
    Signup funnel as of 2025-03-03 11:30 UTC, with a time limit of 1d
    2 people started: 1 completed (50%), 0 dropped out, 1 still going

    Step  People  Of all  Of prior  Dropped  Still going
    1. a       2    100%         -        0            1
    2. b       1     50%       50%        -            -

    Time taken  Median  90% within
    a to b         30m         30m

    Signup week  Step 1  Step 2  Completed  Dropped  Still going
    2025-03-03        2       1        50%        0            1

    Source     Step 1  Step 2  Completed  Dropped  Still going
    (unknown)       1       0         0%        0            1
    ads             1       1       100%        0            0

    Not counted
      1 person who never did step 1

    """
  with_tool(() => {
    result = run_command("- a b --within 1d", input: input)
    expect result.stdout == expected and result.exit_code == 0
  })
}

test "a JSON line with the key that's named exactly reads no other" with scenarios {
  input = """
    \{"_id": "r1", "timestamp": "2025-03-03T09:00:00Z", "event": "a", "anonymous_id": "d1"}
    \{"_id": "r2", "timestamp": "2025-03-03T09:05:00Z", "event": "a", "ID": "r2", "id": null, "anonymous_id": "d1"}
    \{"_id": "r3", "timestamp": "2025-03-03T09:10:00Z", "event": "b", "Id": "ann", "anonymous_id": "d1"}
    """
  expected = """
    Signup funnel as of 2025-03-03 09:10 UTC, with a time limit of 1d
    1 person started: 1 completed (100%), 0 dropped out, 0 still going

    Step  People  Of all  Of prior  Dropped  Still going
    1. a       1    100%         -        0            0
    2. b       1    100%      100%        -            -

    Time taken  Median  90% within
    a to b         10m         10m

    Signup week  Step 1  Step 2  Completed  Dropped  Still going
    2025-03-03        1       1       100%        0            0

    Source     Step 1  Step 2  Completed  Dropped  Still going
    (unknown)       1       1       100%        0            0

    """
  with_tool(() => {
    result = run_command("- a b --within 1d --account-column id", input: input)
    expect result.stdout == expected and result.exit_code == 0
  })
}

test "phones with tracking turned off aren't one device" with scenarios {
  input = """
    timestamp,event,user_id,device_id,source
    2025-03-03T09:00:00Z,a,,00000000-0000-0000-0000-000000000000,ads
    2025-03-03T09:01:00Z,a,,00000000-0000-0000-0000-000000000000,blog
    2025-03-03T10:00:00Z,b,bob,00000000-0000-0000-0000-000000000000,
    2025-03-03T11:00:00Z,a,cy,00000000-0000-0000-0000-000000000000,mail
    2025-03-03T11:20:00Z,b,cy,00000000-0000-0000-0000-000000000000,
    2025-03-03T12:00:00Z,a,,0,mail
    """
  expected = """
    Signup funnel as of 2025-03-03 12:00 UTC, with a time limit of 1d
    2 people started: 1 completed (50%), 0 dropped out, 1 still going

    Step  People  Of all  Of prior  Dropped  Still going
    1. a       2    100%         -        0            1
    2. b       1     50%       50%        -            -

    Time taken  Median  90% within
    a to b         20m         20m

    Signup week  Step 1  Step 2  Completed  Dropped  Still going
    2025-03-03        1       1       100%        0            0
    no signup         1       0         0%        0            1

    Source  Step 1  Step 2  Completed  Dropped  Still going
    mail         2       1        50%        0            1

    Not counted
      1 person who never did step 1
      2 rows with no ID, or from a shared device with no clear owner

    """
  with_tool(() => {
    result = run_command("- a b --within 1d", input: input)
    expect result.stdout == expected and result.exit_code == 0
  })
}

test "commas in a heading and in a cell don't hide a file's semicolons" with scenarios {
  input = """
    timestamp;event;user_id;Name, address
    2025-03-03T09:00:00Z;a;ann;"Lee, Ann
    1 High St, Leeds
    Yorkshire, UK"
    2025-03-03T09:05:00Z;b;ann;
    """
  expected = """
    Signup funnel as of 2025-03-03 09:05 UTC, with a time limit of 1d
    1 person started: 1 completed (100%), 0 dropped out, 0 still going

    Step  People  Of all  Of prior  Dropped  Still going
    1. a       1    100%         -        0            0
    2. b       1    100%      100%        -            -

    Time taken  Median  90% within
    a to b          5m          5m

    Signup week  Step 1  Step 2  Completed  Dropped  Still going
    2025-03-03        1       1       100%        0            0

    Source     Step 1  Step 2  Completed  Dropped  Still going
    (unknown)       1       1       100%        0            0

    """
  with_tool(() => {
    result = run_command("- a b --within 1d", input: input)
    expect result.stdout == expected and result.exit_code == 0
  })
}
