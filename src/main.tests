// These tests, and those in command/, run the real main on a simulated machine.
import random
import server/scenarios { CommandResult, run_command, start_command }
import ./testing/real {
  command_line, csv_file, future_day, json_file, on_simulated_clock, real_report,
}
import ./testing/worlds { Row, noisy_world, random_world, random_world_with_ways }

const events = """
  timestamp,event,user_id,anonymous_id,source
  2020-03-02 09:00,visit,,d1,ads
  2020-03-02 09:05,signup,ann,d1,
  2020-03-03 12:05,project,ann,d1,
  2020-03-04 10:00,visit,,d1,blog
  2020-03-04 10:01,signup,bob,d1,
  2020-03-04 10:09,pricing,bob,d1,
  2020-03-05 08:00,visit,,d1,
  2020-03-09 15:00,project,old,d2,
  2020-03-12 18:00,visit,,d3,ads
  """

// Only one visitor is in the last three days of `events`.
pub const gap_warning = "funnel: warning: at most one person has rows in the 72 hours up to the"
  + " report's time, so a wrong date may have turned people into dropouts. The latest older row is"
  + " at 2020-03-09 15:00 UTC. To end there, use --as-of 2020-03-09T15:00:00.000Z\n"

pub fn with_tool(scene: fn()) {
  scenarios.run(main, autostart: false, files: [("events.csv", events)], scene)
}

pub fn refusal(exit_code: u8, message: Str) -> CommandResult {
  CommandResult { exit_code, stderr: "funnel: {message}\n" }
}

const saved_reports = embed "command/reports/"

// A test first states the lines that it's about. It then compares the whole report with one of
// these, so that nothing else can change unnoticed.
pub fn saved_report(name: Str) -> Text {
  (_, bytes) = saved_reports.first_where(file => file.0 == "{name}.txt") else panic("it's saved")
  bytes.utf8() else panic("it's text")
}

test "a whole report, from a file or from standard input" with scenarios {
  expected = """
    Signup funnel as of 2020-03-12 18:00 UTC, with a time limit of 7d
    3 people started: 1 completed (33%), 1 dropped out, 1 still going

    Step        People  Of all  Of prior  Dropped  Still going
    1. visit         3    100%         -        0            1
    2. signup        2     67%       67%        1            0
    3. project       1     33%       50%        -            -

    Time taken         Median  90% within
    visit to signup        3m          5m
    signup to project   1d 3h       1d 3h
    Start to finish     1d 3h       1d 3h

    Instead of project, after signup  People  Of 1 dropped
    pricing                                1          100%

    Signup week  Step 1  Step 2  Step 3  Completed  Dropped  Still going
    2020-03-02        2       2       1        50%        1            0
    no signup         1       0       0         0%        0            1

    Source  Step 1  Step 2  Step 3  Completed  Dropped  Still going
    ads          2       1       1        50%        0            1
    blog         1       1       0         0%        1            0

    Signup week  Source  Step 1  Step 2  Step 3  Completed  Dropped  Still going
    2020-03-02   ads          1       1       1       100%        0            0
    2020-03-02   blog         1       1       0         0%        1            0
    no signup    ads          1       0       0         0%        0            1

    Not counted
      1 person who never did step 1
      1 row with no ID, or from a shared device with no clear owner

    """
  with_tool(() => {
    result =
      run_command("{each("events.csv", "-")} visit signup project --within 7d", input: events)
    expect result == CommandResult { stdout: expected, stderr: gap_warning }
  })
}

test "a reader that goes away ends the tool with 141" with scenarios {
  with_tool(() => {
    process = start_command("events.csv visit --within 1h")
    process.close_output()
    expect process.wait_for_exit(1m) == 141
  })
}

// random_reports.tests checks the numbers that this expects, and render.tests how they're printed.
test "the command prints the same report from either format, in any order" (seed: u64)
    with scenarios {
  var rng = random.new(seed)
  var world = on_simulated_clock(match each(0, 1, 2) {
    0 => random_world(edit rng)
    1 => random_world_with_ways(edit rng)
    else => noisy_world(edit rng)
  })

  for day in [0, future_day] {  // There's always a row to report on, and one from the future.
    world.rows.push(Row { day, name: "b", account: "ann", device: "d1", source: "" })
  }

  expected = render.text(real_report(world), world.local_zone(), max_detours: 5)
  with_tool(() => {
    for _ in 0..2 {
      rng.shuffle(edit world.rows)
      for input in [csv_file(world), json_file(world)] {
        result = run_command(command_line(world), input: input)
        expect result.stdout == expected and result.exit_code == 0
      }
    }
  })
}
