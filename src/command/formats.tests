// The forms that a file and its cells may take, and the files that are refused.
import server/scenarios { CommandResult, run_command }
import ../main { refusal, saved_report, with_tool }

test "phones with tracking turned off aren't one device" with scenarios {
  input = """
    timestamp,event,user_id,device_id,source
    2025-03-03T09:00:00Z,a,,00000000-0000-0000-0000-000000000000,ads
    2025-03-03T09:01:00Z,a,,00000000-0000-0000-0000-000000000000,blog
    2025-03-03T10:00:00Z,b,bob,00000000-0000-0000-0000-000000000000,
    2025-03-03T11:00:00Z,a,cy,00000000-0000-0000-0000-000000000000,mail
    2025-03-03T11:20:00Z,b,cy,00000000-0000-0000-0000-000000000000,
    2025-03-03T12:00:00Z,a,,0,mail
    """
  with_tool(() => {
    result = run_command("- a b --within 1d", input: input)
    expect result.stdout.contains("\n2 people started: 1 completed")
    expect result.stdout.contains("  2 rows with no ID")
    expect result.stdout == saved_report("untracked_phones") and result.exit_code == 0
  })
}

test "commas in a heading and in a cell don't hide a file's semicolons" with scenarios {
  input = """
    timestamp;event;user_id;Name, address
    2025-03-03T09:00:00Z;a;ann;"Lee, Ann
    1 High St, Leeds
    Yorkshire, UK"
    2025-03-03T09:05:00Z;b;ann;
    """
  with_tool(() => {
    result = run_command("- a b --within 1d", input: input)
    expect result.stdout.contains("\n1 person started: 1 completed")
    expect result.stdout == saved_report("commas_in_a_heading") and result.exit_code == 0
  })
}

test "a bad file exits with 1" with scenarios {
  with_tool(() => {
    expect run_command("- a --within 1h", input: "time,event,user_id\n\n1,a,ann\n")
      == refusal(1, `line 3: "1" isn't a time such as 2026-03-02T09:30:00Z`)
    expect run_command("- a --within 1h", input: "time,event,user_id\n")
      == refusal(1, "the file has no rows that are dated before now")
  })
}

test "an export may mix formats of times and spellings of a missing value" with scenarios {
  lines = [
    "\u{feff}created_at|action|account_id|visitor_id|utm_source",
    "1740992400|a|NULL|d1|ads",
    `1740993000000|b|ann|d1|\N`,
    "1740996000000000|a|bob|n/a|undefined",
    "2025-03-03T12:30:00+02:00|b|bob||",
    "2025-03-03 11:00:00 UTC|a|None|NaN|blog",
  ]
  with_tool(() => {
    result = run_command("- a b --within 1h", input: lines.join("\r\n") + "\r\n")
    expect result.stdout.contains("\n2 people started: 2 completed")
    expect result.stdout.contains("  1 row with no ID")
    expect result == CommandResult { stdout: saved_report("odd_export") }
  })
}

test "a bad row's line number counts the line breaks in quoted cells" with scenarios {
  input = """
    timestamp;event;user_id;title
    2025-03-03T09:00:00Z;a;ann;"Two
    lines"
    202503031000;b;ann;Home
    """
  with_tool(() => {
    expect run_command("- a b --within 1d", input: input)
      == refusal(1, `line 4: "202503031000" isn't a time such as 2026-03-02T09:30:00Z`)
  })
}
