// The command line. --or, --ignore and --signed-out have files of their own.
import server/scenarios { CommandResult, run_command }
import ../main { refusal, saved_report, with_tool }

test "--zone decides the weeks, the times with no offset, and a date in --as-of" with scenarios {
  input = """
    timestamp,event,user_id,source
    2025-03-03T04:30:00Z,a,ann,ads
    2025-03-03 00:30,b,ann,
    2025-03-03 00:00,a,bob,blog
    2025-03-04 23:00,a,cy,ads
    2025-03-05 00:01,b,cy,
    """
  arguments = "- a b --within 36h --zone America/New_York --as-of 2025-03-05"
  with_tool(() => {
    result = run_command(arguments, input: input)
    expect result.stdout.starts_with("Signup funnel as of 2025-03-05 00:00 EST")
    expect result.stdout.contains("""
      Signup week  Step 1  Step 2  Completed  Dropped  Still going
      2025-02-24        1       1       100%        0            0
      2025-03-03        2       0         0%        1            1
      """)
    expect result == CommandResult { stdout: saved_report("zone_and_as_of") }
  })
}

test "--as-of can't be in the future" with scenarios {
  input = "timestamp,event,user_id\n2025-03-03T09:00:00Z,a,ann\n"
  with_tool(() => {
    expect run_command("- a b --within 1d --as-of 2999-01-01", input: input)
      == refusal(2, "--as-of is in the future, when nobody can know who will have dropped out")
  })
}
