// Who is counted, and how far they got.
import server/scenarios { CommandResult, run_command }
import ../main { saved_report, with_tool }

test "nobody starting gives an empty funnel" with scenarios {
  with_tool(() => {
    result = run_command("events.csv nothing signup --within 7d")
    expect result.exit_code == 0 and result.stdout.contains("0 people started")
    expect result.stdout.contains("4 people who never did step 1")
  })
}

test "a shared device's visit goes to the next account, or to nobody if that's unclear"
    with scenarios {
  input = """
    timestamp,event,user_id,anonymous_id,source
    2025-03-03T09:00:00Z,visited,,kiosk,ads
    2025-03-03T09:10:00Z,signed_up,ann,kiosk,
    2025-03-03T10:00:00Z,visited,,kiosk,blog
    2025-03-03T10:30:00Z,signed_up,bob,kiosk,
    2025-03-03T11:00:00Z,created_project,bob,,
    2025-03-03T12:00:00Z,visited,,kiosk,mail
    2025-03-03T13:00:00Z,signed_up,cy,kiosk,
    2025-03-03T13:00:00Z,signed_up,dee,kiosk,
    2025-03-03T14:00:00Z,created_project,,kiosk,
    """
  with_tool(() => {
    result = run_command("- visited signed_up created_project --within 7d", input: input)
    expect result.stdout.contains("\n2 people started: 1 completed")
    expect result.stdout.contains("  2 rows with no ID, or from a shared device")
    expect result == CommandResult { stdout: saved_report("shared_device") }
  })
}

test "at the limit's last instant, a step or a detour counts, and nobody has dropped out"
    with scenarios {
  input = """
    timestamp,event,user_id
    2025-03-03T09:00:00Z,a,ann
    2025-03-03T21:00:00Z,b,ann
    2025-03-04T09:00:00Z,c,ann
    2025-03-03T09:00:00Z,a,bob
    2025-03-03T10:00:00Z,b,bob
    2025-03-04T09:00:00Z,help,bob
    2025-03-04T09:00:01Z,c,bob
    2025-03-03T09:00:00Z,a,cy
    2025-03-03T11:00:00Z,b,cy
    2025-03-06T09:00:00Z,a,cy
    2025-03-05T09:00:00Z,a,dee
    2025-03-05T08:59:59Z,a,eve
    """
  with_tool(() => {
    result = run_command("- a b c --within 1d", input: input)
    expect result.stdout.contains("1 completed (20%), 2 dropped out, 2 still going")
    expect result.stdout.contains("""
      Instead of c, after b  People  Of 1 dropped
      help                        1          100%
      (c, but too late)           1          100%
      """)
    expect result == CommandResult { stdout: saved_report("last_instant") }
  })
}
