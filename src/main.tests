// These tests, and those in command/, run the real main on a simulated machine.
import random
import server/scenarios { CommandResult, run_command, start_command }
import ./testing/real {
  command_line, csv_file, future_day, json_file, on_simulated_clock, real_report,
}
import ./testing/worlds { Row, noisy_world, random_world, random_world_with_ways }

const events = """
  timestamp,event,user_id,anonymous_id,source
  2020-03-02 09:00,visit,,d1,ads
  2020-03-02 09:05,signup,ann,d1,
  2020-03-03 12:05,project,ann,d1,
  2020-03-04 10:00,visit,,d1,blog
  2020-03-04 10:01,signup,bob,d1,
  2020-03-04 10:09,pricing,bob,d1,
  2020-03-05 08:00,visit,,d1,
  2020-03-09 15:00,project,old,d2,
  2020-03-12 18:00,visit,,d3,ads
  """

// Only one visitor is in the last three days of `events`.
pub const gap_warning = "funnel: warning: at most one person has rows in the 72 hours up to the"
  + " report's time, so a wrong date may have turned people into dropouts. The latest older row is"
  + " at 2020-03-09 15:00 UTC. To end there, use --as-of 2020-03-09T15:00:00.000Z\n"

pub fn with_tool(scene: fn()) {
  scenarios.run(main, autostart: false, files: [("events.csv", events)], scene)
}

pub fn refusal(exit_code: u8, message: Str) -> CommandResult {
  CommandResult { exit_code, stderr: "funnel: {message}\n" }
}

const saved_reports = embed "command/reports/"

// A test first states the lines that it's about. It then compares the whole report with one of
// these, so that nothing else can change unnoticed.
pub fn saved_report(name: Str) -> Text {
  (_, bytes) = saved_reports.first_where(file => file.0 == "{name}.txt") else panic("it's saved")
  bytes.utf8() else panic("it's text")
}

test "a whole report, from a file or from standard input" with scenarios {
  expected = """
    Signup funnel as of 2020-03-12 18:00 UTC, with a time limit of 7d
    3 people started: 1 completed (33%), 1 dropped out, 1 still going

    Step        People  Of all  Of prior  Dropped  Still going
    1. visit         3    100%         -        0            1
    2. signup        2     67%       67%        1            0
    3. project       1     33%       50%        -            -

    Time taken         Median  90% within
    visit to signup        3m          5m
    signup to project   1d 3h       1d 3h
    Start to finish     1d 3h       1d 3h

    Instead of project, after signup  People  Of 1 dropped
    pricing                                1          100%

    Signup week  Step 1  Step 2  Step 3  Completed  Dropped  Still going
    2020-03-02        2       2       1        50%        1            0
    no signup         1       0       0         0%        0            1

    Source  Step 1  Step 2  Step 3  Completed  Dropped  Still going
    ads          2       1       1        50%        0            1
    blog         1       1       0         0%        1            0

    Signup week  Source  Step 1  Step 2  Step 3  Completed  Dropped  Still going
    2020-03-02   ads          1       1       1       100%        0            0
    2020-03-02   blog         1       1       0         0%        1            0
    no signup    ads          1       0       0         0%        0            1

    Not counted
      1 person who never did step 1
      1 row with no ID, or from a shared device with no clear owner

    """
  with_tool(() => {
    result =
      run_command("{each("events.csv", "-")} visit signup project --within 7d", input: events)
    expect result == CommandResult { stdout: expected, stderr: gap_warning }
  })
}

test "--as-of is read in the time zone, and shown in it" with scenarios {
  with_tool(() => {
    result = run_command("events.csv visit signup --within 1h --as-of 2020-03-04 --zone Asia/Tokyo")
    expect result.stdout.starts_with("Signup funnel as of 2020-03-04 00:00 JST")
    expect result.stdout.contains("1 person started: 1 completed (100%)")
    expect result.stdout.contains("6 rows dated after the time of this report")
  })
}

test "--signup chooses the action that dates a signup" with scenarios {
  with_tool(() => {
    result = run_command("events.csv visit signup --within 7d --signup visit")
    expect result.stdout.contains("\n2020-03-09 ") and not result.stdout.contains("no signup")
  })
}

test "--detours keeps the commonest, beside those who did nothing or were late" with scenarios {
  input = """
    time,event,user_id
    2020-03-02 09:00,a,ann
    2020-03-02 09:10,docs,ann
    2020-03-02 09:20,pricing,ann
    2020-03-02 09:00,a,bob
    2020-03-02 09:10,pricing,bob
    2020-03-02 09:00,a,cat
    2020-03-02 12:00,b,cat
    """
  expected = """
    Instead of b, after a            People  Of 3 dropped
    pricing                               2           67%
    (nothing more within the limit)       1           33%
    (b, but too late)                     1           33%
    """
  with_tool(() => {
    expect run_command("- a b --within 1h --detours 1", input: input).stdout.contains(expected)
  })
}

test "each column can be named" with scenarios {
  input = "t,e,a,d,s\n2020-03-02,visit,,d1,ads\n2020-03-02,signup,ann,d1,\n"
  columns = "--time-column t --event-column e --account-column a --device-column d"
  with_tool(() => {
    result = run_command("- visit signup --within 1h {columns} --source-column s", input: input)
    expect result.stdout.contains("1 person started: 1 completed (100%)")
    expect result.stdout.contains("\nads ")
  })
}

test "nobody starting gives an empty funnel" with scenarios {
  with_tool(() => {
    result = run_command("events.csv nothing signup --within 7d")
    expect result.exit_code == 0 and result.stdout.contains("0 people started")
    expect result.stdout.contains("4 people who never did step 1")
  })
}

test "a bad file exits with 1" with scenarios {
  with_tool(() => {
    expect run_command("- a --within 1h", input: "time,event,user_id\n\n1,a,ann\n")
      == refusal(1, `line 3: "1" isn't a time such as 2026-03-02T09:30:00Z`)
    expect run_command("- a --within 1h", input: "time,event,user_id\n")
      == refusal(1, "the file has no rows that are dated before now")
  })
}

test "a bad command line exits with 2" with scenarios {
  with_tool(() => {
    expect run_command("x a --within 1h") == refusal(2, `"x": no such file or folder`)
    expect run_command("events.csv a --within 1h --zone Mars")
      == refusal(2, "--zone must be a name such as Europe/Paris")
    expect run_command("events.csv a --within 1h --as-of soon")
      == refusal(2, "--as-of must be a time such as 2026-03-02T09:30:00Z")
    expect run_command("events.csv a --within 1h --as-of 2999-01-01")
      == refusal(2, "--as-of is in the future, when nobody can know who will have dropped out")
    expect run_command("events.csv a '' --within 1h") == refusal(2, "a STEP can't be blank")
    for arguments in ["events.csv a", "events.csv --within 1h", "events.csv a --within 0s"] {
      expect run_command(arguments).exit_code == 2
    }
  })
}

test "a reader that goes away ends the tool with 141" with scenarios {
  with_tool(() => {
    process = start_command("events.csv visit --within 1h")
    process.close_output()
    expect process.wait_for_exit(1m) == 141
  })
}

// random_reports.tests checks the numbers that this expects, and render.tests how they're printed.
test "the command prints the same report from either format, in any order" (seed: u64)
    with scenarios {
  var rng = random.new(seed)
  var world = on_simulated_clock(match each(0, 1, 2) {
    0 => random_world(edit rng)
    1 => random_world_with_ways(edit rng)
    else => noisy_world(edit rng)
  })

  for day in [0, future_day] {  // There's always a row to report on, and one from the future.
    world.rows.push(Row { day, name: "b", account: "ann", device: "d1", source: "" })
  }

  expected = render.text(real_report(world), world.local_zone(), max_detours: 5)
  with_tool(() => {
    for _ in 0..2 {
      rng.shuffle(edit world.rows)
      for input in [csv_file(world), json_file(world)] {
        result = run_command(command_line(world), input: input)
        expect result.stdout == expected and result.exit_code == 0
      }
    }
  })
}

test "a flattened JSON key gives the source, where the nested one doesn't" with scenarios {
  input = """
    \{"timestamp":"2025-03-03T09:00:00Z","event":"signed_up","user_id":"ann","properties.utm_source":"ads"}
    \{"timestamp":"2025-03-03T10:00:00Z","event":"signed_up","user_id":"bob","properties.utm_source":"ads","properties":\{"utm_source":"blog"}}
    \{"timestamp":"2025-03-03T11:00:00Z","event":"signed_up","user_id":"cy","properties":\{"utm_source":null},"properties.utm_source":"ads","context":\{"campaign":\{"source":"mail"}}}
    \{"timestamp":"2025-03-03T12:00:00Z","event":"created_project","user_id":"ann"}
    """
  expected = """
    Signup funnel as of 2025-03-03 12:00 UTC, with a time limit of 7d
    3 people started: 1 completed (33%), 0 dropped out, 2 still going

    Step                People  Of all  Of prior  Dropped  Still going
    1. signed_up             3    100%         -        0            2
    2. created_project       1     33%       33%        -            -

    Time taken                    Median  90% within
    signed_up to created_project      3h          3h

    Signup week  Step 1  Step 2  Completed  Dropped  Still going
    2025-03-03        3       1        33%        0            2

    Source  Step 1  Step 2  Completed  Dropped  Still going
    ads          2       1        50%        0            1
    blog         1       0         0%        0            1

    """
  column = each("", "--source-column properties.utm_source")
  with_tool(() => {
    expect run_command("- signed_up created_project --within 7d {column}", input: input)
      == CommandResult { stdout: expected }
  })
}

test "--help gives only the true minimum for --detours" with scenarios {
  with_tool(() => {
    expect run_command("--help").stdout.lines().filter(line => line.contains("--detours")) is [line]
      and line.ends_with("how many detours to list at each step (at least 1) (5 by default)")
  })
}

test "every minimum in --help is accepted, and anything less is refused" with scenarios {
  with_tool(() => {
    for line in run_command("--help").stdout.lines() {
      for rest in line.split_text("(at least ").list()[1..] {
        minimum = rest.cut(')').0.to_int() else panic("a number follows")
        arguments = "events.csv visit signup --within 1h {line.words().list()[0]}"
        expect run_command("{arguments} {minimum}").exit_code == 0
        expect run_command("{arguments} {Int.max_value()}").exit_code == 0
        refused = run_command("{arguments} {minimum - 1 - each(0, 1)}")
        expect refused.exit_code == 2 and refused.stderr.contains("at least {minimum}")
      }
    }
  })
}

test "--device-column mends a visitor who has two kinds of ID" with scenarios {
  input = """
    \{"time":"2020-03-02","event":"a","user_id":null,"anonymous_id":"x","device_id":"d1"}
    \{"time":"2020-03-02","event":"a","device_id":"d1"}
    """
  (column, started) = each(("", "2 people"), ("--device-column device_id", "1 person"))
  with_tool(() => {
    result = run_command("- a --within 1h {column}", input: input)
    expect result.stdout.contains("\n{started} started")
  })
}

test "a heading with an underscore before it doesn't beat the usual one" with scenarios {
  input = """
    _timestamp,_source,timestamp,event,user_id,source
    2025-04-01,importer,2025-03-03,a,ann,ads
    2025-04-01,importer,2025-03-20,b,ann,
    2025-04-01,importer,2025-03-20,a,bob,
    """
  expected = """
    Signup funnel as of 2025-03-20 00:00 UTC, with a time limit of 1d
    2 people started: 0 completed (0%), 1 dropped out, 1 still going

    Step  People  Of all  Of prior  Dropped  Still going
    1. a       2    100%         -        1            1
    2. b       0      0%        0%        -            -

    Time taken  Median  90% within
    a to b           -           -

    Instead of b, after a            People  Of 1 dropped
    (nothing more within the limit)       1          100%
    (b, but too late)                     1          100%

    Signup week  Step 1  Step 2  Completed  Dropped  Still going
    2025-03-03        1       0         0%        1            0
    2025-03-17        1       0         0%        0            1

    Source     Step 1  Step 2  Completed  Dropped  Still going
    (unknown)       1       0         0%        0            1
    ads             1       0         0%        1            0

    Signup week  Source     Step 1  Step 2  Completed  Dropped  Still going
    2025-03-03   ads             1       0         0%        1            0
    2025-03-17   (unknown)       1       0         0%        0            1

    """
  with_tool(() => {
    result = run_command("- a b --within 1d", input: input)
    expect result.stdout == expected and result.exit_code == 0
  })
}

test "a column that's named exactly is the only one that's read" with scenarios {
  input = """
    _id,ID,_type,timestamp,type,id,anonymous_id
    r1,1,doc,2025-03-03T09:00:00Z,a,,d1
    r2,2,doc,2025-03-03T09:05:00Z,a,ann,d1
    r3,3,doc,2025-03-03T09:10:00Z,b,ann,
    """
  expected = """
    Signup funnel as of 2025-03-03 09:10 UTC, with a time limit of 1d
    1 person started: 1 completed (100%), 0 dropped out, 0 still going

    Step  People  Of all  Of prior  Dropped  Still going
    1. a       1    100%         -        0            0
    2. b       1    100%      100%        -            -

    Time taken  Median  90% within
    a to b         10m         10m

    Signup week  Step 1  Step 2  Completed  Dropped  Still going
    2025-03-03        1       1       100%        0            0

    Source     Step 1  Step 2  Completed  Dropped  Still going
    (unknown)       1       1       100%        0            0

    """
  with_tool(() => {
    result = run_command("- a b --within 1d --account-column id --event-column type", input: input)
    expect result.stdout == expected and result.exit_code == 0
  })
}

test "a row tries the exact spelling, and then the other headings in order" with scenarios {
  input = """
    _time,Event,event,User ID,user_id,anonymous_id
    2025-03-03T09:00:00Z,Clicked,a,,ann,d1
    2025-03-03T09:10:00Z,b,,bob,,d1
    2025-03-03T09:20:00Z,Clicked,b,Ann Lee,ann,d1
    """
  expected = """
    Signup funnel as of 2025-03-03 09:20 UTC, with a time limit of 1d
    1 person started: 1 completed (100%), 0 dropped out, 0 still going

    Step  People  Of all  Of prior  Dropped  Still going
    1. a       1    100%         -        0            0
    2. b       1    100%      100%        -            -

    Time taken  Median  90% within
    a to b         20m         20m

    Signup week  Step 1  Step 2  Completed  Dropped  Still going
    2025-03-03        1       1       100%        0            0

    Source     Step 1  Step 2  Completed  Dropped  Still going
    (unknown)       1       1       100%        0            0

    Not counted
      1 person who never did step 1

    """
  with_tool(() => {
    result = run_command("- a b --within 1d", input: input)
    expect result.stdout == expected and result.exit_code == 0
  })
}

test "odd spaces and accented capitals don't hide a heading" with scenarios {
  input = """
    timestamp,Événement,User\u{a0}ID,anonymous_id\t,source\u{a0}
    2025-03-03T09:00:00Z,a,,d1,ads
    2025-03-03T09:05:00Z,b,ann,d1,
    """
  expected = """
    Signup funnel as of 2025-03-03 09:05 UTC, with a time limit of 1d
    1 person started: 1 completed (100%), 0 dropped out, 0 still going

    Step  People  Of all  Of prior  Dropped  Still going
    1. a       1    100%         -        0            0
    2. b       1    100%      100%        -            -

    Time taken  Median  90% within
    a to b          5m          5m

    Signup week  Step 1  Step 2  Completed  Dropped  Still going
    2025-03-03        1       1       100%        0            0

    Source  Step 1  Step 2  Completed  Dropped  Still going
    ads          1       1       100%        0            0

    """
  with_tool(() => {
    result = run_command("- a b --within 1d --event-column événement", input: input)
    expect result.stdout == expected and result.exit_code == 0
  })
}

test "JSON keys match in any spelling, line by line" with scenarios {
  input = """
    \{"timestamp": "2025-03-03T09:00:00Z", "event": "a", "userId": "ann", "anonymous_id": "d1", "_source": \{"index": "logs"}}
    \{"timestamp": "2025-03-03T10:00:00Z", "event": "b", "userID": "bob", "anonymous_id": "d1"}
    \{"timestamp": "2025-03-03T11:00:00Z", "event": "a", "user_id": "cy", "UTM_Source": "ads"}
    \{"Timestamp": "2025-03-03T11:30:00Z", "eventName": "b", "user_id": "cy"}
    """
  expected = """
    Signup funnel as of 2025-03-03 11:30 UTC, with a time limit of 1d
    2 people started: 1 completed (50%), 0 dropped out, 1 still going

    Step  People  Of all  Of prior  Dropped  Still going
    1. a       2    100%         -        0            1
    2. b       1     50%       50%        -            -

    Time taken  Median  90% within
    a to b         30m         30m

    Signup week  Step 1  Step 2  Completed  Dropped  Still going
    2025-03-03        2       1        50%        0            1

    Source     Step 1  Step 2  Completed  Dropped  Still going
    (unknown)       1       0         0%        0            1
    ads             1       1       100%        0            0

    Not counted
      1 person who never did step 1

    """
  with_tool(() => {
    result = run_command("- a b --within 1d", input: input)
    expect result.stdout == expected and result.exit_code == 0
  })
}

test "a JSON line with the key that's named exactly reads no other" with scenarios {
  input = """
    \{"_id": "r1", "timestamp": "2025-03-03T09:00:00Z", "event": "a", "anonymous_id": "d1"}
    \{"_id": "r2", "timestamp": "2025-03-03T09:05:00Z", "event": "a", "ID": "r2", "id": null, "anonymous_id": "d1"}
    \{"_id": "r3", "timestamp": "2025-03-03T09:10:00Z", "event": "b", "Id": "ann", "anonymous_id": "d1"}
    """
  expected = """
    Signup funnel as of 2025-03-03 09:10 UTC, with a time limit of 1d
    1 person started: 1 completed (100%), 0 dropped out, 0 still going

    Step  People  Of all  Of prior  Dropped  Still going
    1. a       1    100%         -        0            0
    2. b       1    100%      100%        -            -

    Time taken  Median  90% within
    a to b         10m         10m

    Signup week  Step 1  Step 2  Completed  Dropped  Still going
    2025-03-03        1       1       100%        0            0

    Source     Step 1  Step 2  Completed  Dropped  Still going
    (unknown)       1       1       100%        0            0

    """
  with_tool(() => {
    result = run_command("- a b --within 1d --account-column id", input: input)
    expect result.stdout == expected and result.exit_code == 0
  })
}

test "phones with tracking turned off aren't one device" with scenarios {
  input = """
    timestamp,event,user_id,device_id,source
    2025-03-03T09:00:00Z,a,,00000000-0000-0000-0000-000000000000,ads
    2025-03-03T09:01:00Z,a,,00000000-0000-0000-0000-000000000000,blog
    2025-03-03T10:00:00Z,b,bob,00000000-0000-0000-0000-000000000000,
    2025-03-03T11:00:00Z,a,cy,00000000-0000-0000-0000-000000000000,mail
    2025-03-03T11:20:00Z,b,cy,00000000-0000-0000-0000-000000000000,
    2025-03-03T12:00:00Z,a,,0,mail
    """
  expected = """
    Signup funnel as of 2025-03-03 12:00 UTC, with a time limit of 1d
    2 people started: 1 completed (50%), 0 dropped out, 1 still going

    Step  People  Of all  Of prior  Dropped  Still going
    1. a       2    100%         -        0            1
    2. b       1     50%       50%        -            -

    Time taken  Median  90% within
    a to b         20m         20m

    Signup week  Step 1  Step 2  Completed  Dropped  Still going
    2025-03-03        1       1       100%        0            0
    no signup         1       0         0%        0            1

    Source  Step 1  Step 2  Completed  Dropped  Still going
    mail         2       1        50%        0            1

    Not counted
      1 person who never did step 1
      2 rows with no ID, or from a shared device with no clear owner

    """
  with_tool(() => {
    result = run_command("- a b --within 1d", input: input)
    expect result.stdout == expected and result.exit_code == 0
  })
}

test "commas in a heading and in a cell don't hide a file's semicolons" with scenarios {
  input = """
    timestamp;event;user_id;Name, address
    2025-03-03T09:00:00Z;a;ann;"Lee, Ann
    1 High St, Leeds
    Yorkshire, UK"
    2025-03-03T09:05:00Z;b;ann;
    """
  expected = """
    Signup funnel as of 2025-03-03 09:05 UTC, with a time limit of 1d
    1 person started: 1 completed (100%), 0 dropped out, 0 still going

    Step  People  Of all  Of prior  Dropped  Still going
    1. a       1    100%         -        0            0
    2. b       1    100%      100%        -            -

    Time taken  Median  90% within
    a to b          5m          5m

    Signup week  Step 1  Step 2  Completed  Dropped  Still going
    2025-03-03        1       1       100%        0            0

    Source     Step 1  Step 2  Completed  Dropped  Still going
    (unknown)       1       1       100%        0            0

    """
  with_tool(() => {
    result = run_command("- a b --within 1d", input: input)
    expect result.stdout == expected and result.exit_code == 0
  })
}
