// Which of a file's columns or keys are read.
import server/scenarios { CommandResult, run_command }
import ../main { refusal, saved_report, with_tool }

test "each column can be named" with scenarios {
  input = "t,e,a,d,s\n2020-03-02,visit,,d1,ads\n2020-03-02,signup,ann,d1,\n"
  columns = "--time-column t --event-column e --account-column a --device-column d"
  with_tool(() => {
    result = run_command("- visit signup --within 1h {columns} --source-column s", input: input)
    expect result.stdout.contains("1 person started: 1 completed (100%)")
    expect result.stdout.contains("\nads ")
  })
}

test "a heading with an underscore before it doesn't beat the usual one" with scenarios {
  input = """
    _timestamp,_source,timestamp,event,user_id,source
    2025-04-01,importer,2025-03-03,a,ann,ads
    2025-04-01,importer,2025-03-20,b,ann,
    2025-04-01,importer,2025-03-20,a,bob,
    """
  with_tool(() => {
    result = run_command("- a b --within 1d", input: input)
    expect result.stdout.contains("as of 2025-03-20 00:00 UTC")
    expect result.stdout.contains("""
      Source     Step 1  Step 2  Completed  Dropped  Still going
      (unknown)       1       0         0%        0            1
      ads             1       0         0%        1            0
      """)
    expect result.stdout == saved_report("underscore_passed_over") and result.exit_code == 0
  })
}

test "a column that's named exactly is the only one that's read" with scenarios {
  input = """
    _id,ID,_type,timestamp,type,id,anonymous_id
    r1,1,doc,2025-03-03T09:00:00Z,a,,d1
    r2,2,doc,2025-03-03T09:05:00Z,a,ann,d1
    r3,3,doc,2025-03-03T09:10:00Z,b,ann,
    """
  with_tool(() => {
    result = run_command("- a b --within 1d --account-column id --event-column type", input: input)
    expect result.stdout.contains("\n1 person started: 1 completed")
    expect result.stdout == saved_report("exact_column") and result.exit_code == 0
  })
}

test "a row tries the exact spelling, and then the other headings in order" with scenarios {
  input = """
    _time,Event,event,User ID,user_id,anonymous_id
    2025-03-03T09:00:00Z,Clicked,a,,ann,d1
    2025-03-03T09:10:00Z,b,,bob,,d1
    2025-03-03T09:20:00Z,Clicked,b,Ann Lee,ann,d1
    """
  with_tool(() => {
    result = run_command("- a b --within 1d", input: input)
    expect result.stdout.contains("\n1 person started: 1 completed")
    expect result.stdout.contains("  1 person who never did step 1")
    expect result.stdout == saved_report("exact_spelling_first") and result.exit_code == 0
  })
}

test "odd spaces and accented capitals don't hide a heading" with scenarios {
  input = """
    timestamp,Événement,User\u{a0}ID,anonymous_id\t,source\u{a0}
    2025-03-03T09:00:00Z,a,,d1,ads
    2025-03-03T09:05:00Z,b,ann,d1,
    """
  with_tool(() => {
    result = run_command("- a b --within 1d --event-column événement", input: input)
    expect result.stdout.contains("\n1 person started: 1 completed")
    expect result.stdout.contains("\nads ")
    expect result.stdout == saved_report("odd_headings") and result.exit_code == 0
  })
}

test "JSON keys match in any spelling, line by line" with scenarios {
  input = """
    \{"timestamp": "2025-03-03T09:00:00Z", "event": "a", "userId": "ann", "anonymous_id": "d1", "_source": \{"index": "logs"}}
    \{"timestamp": "2025-03-03T10:00:00Z", "event": "b", "userID": "bob", "anonymous_id": "d1"}
    \{"timestamp": "2025-03-03T11:00:00Z", "event": "a", "user_id": "cy", "UTM_Source": "ads"}
    \{"Timestamp": "2025-03-03T11:30:00Z", "eventName": "b", "user_id": "cy"}
    """
  with_tool(() => {
    result = run_command("- a b --within 1d", input: input)
    expect result.stdout.contains("\n2 people started: 1 completed")
    expect result.stdout.contains("""
      Source     Step 1  Step 2  Completed  Dropped  Still going
      (unknown)       1       0         0%        0            1
      ads             1       1       100%        0            0
      """)
    expect result.stdout == saved_report("keys_in_any_spelling") and result.exit_code == 0
  })
}

test "a JSON line with the key that's named exactly reads no other" with scenarios {
  input = """
    \{"_id": "r1", "timestamp": "2025-03-03T09:00:00Z", "event": "a", "anonymous_id": "d1"}
    \{"_id": "r2", "timestamp": "2025-03-03T09:05:00Z", "event": "a", "ID": "r2", "id": null, "anonymous_id": "d1"}
    \{"_id": "r3", "timestamp": "2025-03-03T09:10:00Z", "event": "b", "Id": "ann", "anonymous_id": "d1"}
    """
  with_tool(() => {
    result = run_command("- a b --within 1d --account-column id", input: input)
    expect result.stdout.contains("\n1 person started: 1 completed")
    expect result.stdout == saved_report("exact_key") and result.exit_code == 0
  })
}

test "a flattened JSON key gives the source, where the nested one doesn't" with scenarios {
  input = """
    \{"timestamp":"2025-03-03T09:00:00Z","event":"signed_up","user_id":"ann","properties.utm_source":"ads"}
    \{"timestamp":"2025-03-03T10:00:00Z","event":"signed_up","user_id":"bob","properties.utm_source":"ads","properties":\{"utm_source":"blog"}}
    \{"timestamp":"2025-03-03T11:00:00Z","event":"signed_up","user_id":"cy","properties":\{"utm_source":null},"properties.utm_source":"ads","context":\{"campaign":\{"source":"mail"}}}
    \{"timestamp":"2025-03-03T12:00:00Z","event":"created_project","user_id":"ann"}
    """
  column = each("", "--source-column properties.utm_source")
  with_tool(() => {
    result = run_command("- signed_up created_project --within 7d {column}", input: input)
    expect result.stdout.contains("""
      Source  Step 1  Step 2  Completed  Dropped  Still going
      ads          2       1        50%        0            1
      blog         1       0         0%        0            1
      """)
    expect result == CommandResult { stdout: saved_report("flattened_key") }
  })
}

test "--device-column mends a visitor who has two kinds of ID" with scenarios {
  input = """
    \{"time":"2020-03-02","event":"a","user_id":null,"anonymous_id":"x","device_id":"d1"}
    \{"time":"2020-03-02","event":"a","device_id":"d1"}
    """
  (column, started) = each(("", "2 people"), ("--device-column device_id", "1 person"))
  with_tool(() => {
    result = run_command("- a --within 1h {column}", input: input)
    expect result.stdout.contains("\n{started} started")
  })
}

test "_timestamp beats time and _source beats utm_source, unless options name them" with scenarios {
  input = """
    time,_timestamp,event,user_id,utm_source,_source
    2025-03-01T09:00:00Z,2025-03-03T09:00:00Z,a,ann,ads,importer
    2025-03-01T09:05:00Z,2025-03-03T11:00:00Z,b,ann,,
    """
  with_tool(() => {
    result = run_command("- a b --within 1d", input: input)
    expect result.stdout.contains("as of 2025-03-03") and result.stdout.contains("\nimporter ")
    expect result == CommandResult { stdout: saved_report("underscore_beats_later_name") }

    options = "--time-column time --source-column utm_source"
    mended = run_command("- a b --within 1d {options}", input: input).stdout
    expect mended.contains("as of 2025-03-01") and mended.contains("\nads ")
  })
}

test "a JSON line with only an account_id is refused, if another has a user ID" with scenarios {
  input = """
    \{"timestamp": "2025-03-03T09:00:00Z", "event": "a", "accountId": "acme", "userId": "ann"}
    \{"timestamp": "2025-03-03T10:00:00Z", "event": "b", "Account ID": "acme"}
    """
  message = "line 2: it has an account_id but no user ID."
    + " Use --account-column to say which of them stands for one person"
  with_tool(() => {
    expect run_command("- a b --within 1d", input: input) == refusal(1, message)
  })
}
