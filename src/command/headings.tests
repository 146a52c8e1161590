// Which of a file's columns or keys are read.
import server/scenarios { CommandResult, run_command }
import ../main { refusal, saved_report, with_tool }

test "_timestamp beats time and _source beats utm_source, unless options name them" with scenarios {
  input = """
    time,_timestamp,event,user_id,utm_source,_source
    2025-03-01T09:00:00Z,2025-03-03T09:00:00Z,a,ann,ads,importer
    2025-03-01T09:05:00Z,2025-03-03T11:00:00Z,b,ann,,
    """
  with_tool(() => {
    result = run_command("- a b --within 1d", input: input)
    expect result.stdout.contains("as of 2025-03-03") and result.stdout.contains("\nimporter ")
    expect result == CommandResult { stdout: saved_report("underscore_beats_later_name") }

    options = "--time-column time --source-column utm_source"
    mended = run_command("- a b --within 1d {options}", input: input).stdout
    expect mended.contains("as of 2025-03-01") and mended.contains("\nads ")
  })
}

test "a JSON line with only an account_id is refused, if another has a user ID" with scenarios {
  input = """
    \{"timestamp": "2025-03-03T09:00:00Z", "event": "a", "accountId": "acme", "userId": "ann"}
    \{"timestamp": "2025-03-03T10:00:00Z", "event": "b", "Account ID": "acme"}
    """
  message = "line 2: it has an account_id but no user ID."
    + " Use --account-column to say which of them stands for one person"
  with_tool(() => {
    expect run_command("- a b --within 1d", input: input) == refusal(1, message)
  })
}
