// The forms that a file and its cells may take, and the files that are refused.
import server/scenarios { CommandResult, run_command }
import ../main { refusal, saved_report, with_tool }

test "an export may mix formats of times and spellings of a missing value" with scenarios {
  lines = [
    "\u{feff}created_at|action|account_id|visitor_id|utm_source",
    "1740992400|a|NULL|d1|ads",
    `1740993000000|b|ann|d1|\N`,
    "1740996000000000|a|bob|n/a|undefined",
    "2025-03-03T12:30:00+02:00|b|bob||",
    "2025-03-03 11:00:00 UTC|a|None|NaN|blog",
  ]
  with_tool(() => {
    result = run_command("- a b --within 1h", input: lines.join("\r\n") + "\r\n")
    expect result.stdout.contains("\n2 people started: 2 completed")
    expect result.stdout.contains("  1 row with no ID")
    expect result == CommandResult { stdout: saved_report("odd_export") }
  })
}

test "a bad row's line number counts the line breaks in quoted cells" with scenarios {
  input = """
    timestamp;event;user_id;title
    2025-03-03T09:00:00Z;a;ann;"Two
    lines"
    202503031000;b;ann;Home
    """
  with_tool(() => {
    expect run_command("- a b --within 1d", input: input)
      == refusal(1, `line 4: "202503031000" isn't a time such as 2026-03-02T09:30:00Z`)
  })
}
