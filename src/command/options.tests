// The command line. --or, --ignore and --signed-out have files of their own.
import server/scenarios { CommandResult, run_command }
import ../main { refusal, saved_report, with_tool }

test "--as-of is read in the time zone, and shown in it" with scenarios {
  with_tool(() => {
    result = run_command("events.csv visit signup --within 1h --as-of 2020-03-04 --zone Asia/Tokyo")
    expect result.stdout.starts_with("Signup funnel as of 2020-03-04 00:00 JST")
    expect result.stdout.contains("1 person started: 1 completed (100%)")
    expect result.stdout.contains("6 rows dated after the time of this report")
  })
}

test "--signup chooses the action that dates a signup" with scenarios {
  with_tool(() => {
    result = run_command("events.csv visit signup --within 7d --signup visit")
    expect result.stdout.contains("\n2020-03-09 ") and not result.stdout.contains("no signup")
  })
}

test "--detours keeps the commonest, beside those who did nothing or were late" with scenarios {
  input = """
    time,event,user_id
    2020-03-02 09:00,a,ann
    2020-03-02 09:10,docs,ann
    2020-03-02 09:20,pricing,ann
    2020-03-02 09:00,a,bob
    2020-03-02 09:10,pricing,bob
    2020-03-02 09:00,a,cat
    2020-03-02 12:00,b,cat
    """
  expected = """
    Instead of b, after a            People  Of 3 dropped
    pricing                               2           67%
    (nothing more within the limit)       1           33%
    (b, but too late)                     1           33%
    """
  with_tool(() => {
    expect run_command("- a b --within 1h --detours 1", input: input).stdout.contains(expected)
  })
}

test "a bad command line exits with 2" with scenarios {
  with_tool(() => {
    expect run_command("x a --within 1h") == refusal(2, `"x": no such file or folder`)
    expect run_command("events.csv a --within 1h --zone Mars")
      == refusal(2, "--zone must be a name such as Europe/Paris")
    expect run_command("events.csv a --within 1h --as-of soon")
      == refusal(2, "--as-of must be a time such as 2026-03-02T09:30:00Z")
    expect run_command("events.csv a --within 1h --as-of 2999-01-01")
      == refusal(2, "--as-of is in the future, when nobody can know who will have dropped out")
    expect run_command("events.csv a '' --within 1h") == refusal(2, "a STEP can't be blank")
    for arguments in ["events.csv a", "events.csv --within 1h", "events.csv a --within 0s"] {
      expect run_command(arguments).exit_code == 2
    }
  })
}

test "--help gives only the true minimum for --detours" with scenarios {
  with_tool(() => {
    expect run_command("--help").stdout.lines().filter(line => line.contains("--detours")) is [line]
      and line.ends_with("how many detours to list at each step (at least 1) (5 by default)")
  })
}

test "every minimum in --help is accepted, and anything less is refused" with scenarios {
  with_tool(() => {
    for line in run_command("--help").stdout.lines() {
      for rest in line.split_text("(at least ").list()[1..] {
        minimum = rest.cut(')').0.to_int() else panic("a number follows")
        arguments = "events.csv visit signup --within 1h {line.words().list()[0]}"
        expect run_command("{arguments} {minimum}").exit_code == 0
        expect run_command("{arguments} {Int.max_value()}").exit_code == 0
        refused = run_command("{arguments} {minimum - 1 - each(0, 1)}")
        expect refused.exit_code == 2 and refused.stderr.contains("at least {minimum}")
      }
    }
  })
}

test "--zone decides the weeks, the times with no offset, and a date in --as-of" with scenarios {
  input = """
    timestamp,event,user_id,source
    2025-03-03T04:30:00Z,a,ann,ads
    2025-03-03 00:30,b,ann,
    2025-03-03 00:00,a,bob,blog
    2025-03-04 23:00,a,cy,ads
    2025-03-05 00:01,b,cy,
    """
  arguments = "- a b --within 36h --zone America/New_York --as-of 2025-03-05"
  with_tool(() => {
    result = run_command(arguments, input: input)
    expect result.stdout.starts_with("Signup funnel as of 2025-03-05 00:00 EST")
    expect result.stdout.contains("""
      Signup week  Step 1  Step 2  Completed  Dropped  Still going
      2025-02-24        1       1       100%        0            0
      2025-03-03        2       0         0%        1            1
      """)
    expect result == CommandResult { stdout: saved_report("zone_and_as_of") }
  })
}

test "--as-of can't be in the future" with scenarios {
  input = "timestamp,event,user_id\n2025-03-03T09:00:00Z,a,ann\n"
  with_tool(() => {
    expect run_command("- a b --within 1d --as-of 2999-01-01", input: input)
      == refusal(2, "--as-of is in the future, when nobody can know who will have dropped out")
  })
}
