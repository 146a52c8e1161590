// --or, which lets a step be done in several ways.
import server/scenarios { CommandResult, run_command }
import ../main { refusal, saved_report, with_tool }

test "a template counts as making a project, and each way has a line" with scenarios {
  input = """
    timestamp,event,user_id,anonymous_id,source
    2025-03-03T09:00:00Z,signed_up,ann,,
    2025-03-03T11:00:00Z,created_project,ann,,
    2025-03-04T09:00:00Z,invited_friend,ann,,
    2025-03-03T10:00:00Z,signed_up,bob,,
    2025-03-03T10:10:00Z,used_template,bob,,
    2025-03-03T12:00:00Z,created_project,bob,,
    2025-03-03T14:00:00Z,invited_friend,bob,,
    2025-03-04T09:00:00Z,signed_up,cy,,
    2025-03-04T09:30:00Z,used_template,cy,,
    2025-03-05T09:00:00Z,used_template,cy,,
    2025-03-04T10:00:00Z,signed_up,dee,,
    2025-03-04T10:05:00Z,import_failed,dee,,
    2025-03-12T10:00:00Z,used_template,dee,,
    2025-03-12T11:00:00Z,created_project,dee,,
    2025-03-05T09:00:00Z,signed_up,eve,,
    2025-03-13T09:00:00Z,used_template,eve,,
    2025-03-13T10:00:00Z,signed_up,fay,,
    2025-03-13T11:00:00Z,used_template,fay,,
    2025-03-13T11:00:00Z,created_project,fay,,
    """
  arguments =
    "- signed_up created_project invited_friend --within 7d --or created_project=used_template"
  with_tool(() => {
    result = run_command(arguments, input: input)
    expect result.stdout.contains("""
      Way to step 2    Step 2  Step 3  Completed  Dropped  Still going  Median
      created_project       2       1        50%        0            1  1h 30m
      used_template         2       1        50%        1            0     20m
      """)
    expect result == CommandResult { stdout: saved_report("line_for_each_way") }
  })
}

test "another way to step 1 is a start and a signup" with scenarios {
  input = """
    timestamp,event,user_id,anonymous_id,source
    2025-03-02T09:00:00Z,visited,ann,d1,
    2025-03-03T09:00:00Z,google_signup,ann,d1,
    2025-03-03T10:00:00Z,created_project,ann,d1,reminder
    2025-03-03T08:00:00Z,visited,,d2,ads
    2025-03-03T09:00:00Z,signed_up,bob,d2,
    2025-03-07T12:00:00Z,google_signup,bob,d2,
    2025-03-04T09:00:00Z,google_signup,cy,d3,ads
    2025-03-14T11:00:00Z,signed_up,dee,d4,ads
    2025-03-14T12:00:00Z,google_signup,eve,d5,ads
    """
  arguments =
    "- signed_up created_project --within 7d --or signed_up=google_signup --signup signed_up"
  with_tool(() => {
    result = run_command(arguments, input: input)
    expect result.stdout.contains("""
      Way to step 1  Step 1  Step 2  Completed  Dropped  Still going  Median
      signed_up           2       0         0%        0            2       -
      google_signup       3       1        33%        1            1       -
      """)
    expect result.stdout.contains("""
      Signup week  Step 1  Step 2  Completed  Dropped  Still going
      2025-03-03        3       1        33%        1            1
      2025-03-10        2       0         0%        0            2
      """)
    expect result == CommandResult { stdout: saved_report("way_to_step_1") }
  })
}

test "an action that's a way of two steps does one at each instant" with scenarios {
  input = """
    timestamp,event,user_id,anonymous_id,source
    2025-03-03T09:00:00Z,signed_up,ann,,
    2025-03-03T10:00:00Z,shared_template,ann,,
    2025-03-03T10:00:00Z,shared_template,ann,,
    2025-03-03T09:00:00Z,signed_up,bob,,
    2025-03-03T11:00:00Z,shared_template,bob,,
    2025-03-03T11:00:00Z,used_template,bob,,
    2025-03-03T09:00:00Z,signed_up,cy,,
    2025-03-03T12:00:00Z,shared_template,cy,,
    2025-03-03T13:00:00Z,shared_template,cy,,
    """
  arguments = "- signed_up created_project invited_friend --within 7d"
    + " --or created_project=shared_template --or created_project=used_template"
    + " --or invited_friend=shared_template"
  warning = `funnel: warning: the file has no action called "created_project" or "invited_friend".`
    + ` Its commonest are "shared_template", "signed_up", "used_template"`
    + "\n"
  with_tool(() => {
    result = run_command(arguments, input: input)
    expect result.stdout.contains("""
      Way to step 2    Step 2  Step 3  Completed  Dropped  Still going  Median
      created_project       0       0          -        0            0       -
      shared_template       2       1        50%        0            1      2h
      used_template         1       1       100%        0            0      2h
      """)
    expect result.stdout.contains("""
      Way to step 3    Step 3  Completed  Dropped  Still going  Median
      invited_friend        0          -        0            0       -
      shared_template       2       100%        0            0     30m
      """)
    expect result == CommandResult { stdout: saved_report("way_of_two_steps"), stderr: warning }
  })
}

test "a step that's listed twice has two tables, and needs two times" with scenarios {
  input = """
    timestamp,event,user_id,anonymous_id,source
    2025-03-03T09:00:00Z,signed_up,ann,,
    2025-03-03T10:00:00Z,shared_link,ann,,
    2025-03-03T10:00:00Z,invited_friend,ann,,
    2025-03-03T09:00:00Z,signed_up,bob,,
    2025-03-03T09:30:00Z,shared_link,bob,,
    2025-03-03T11:30:00Z,invited_friend,bob,,
    """
  arguments =
    "- signed_up invited_friend invited_friend --within 7d --or invited_friend=shared_link"
  with_tool(() => {
    result = run_command(arguments, input: input)
    expect result.stdout.contains("""
      Way to step 2   Step 2  Step 3  Completed  Dropped  Still going  Median
      invited_friend       1       0         0%        0            1      1h
      shared_link          1       1       100%        0            0     30m
      """)
    expect result.stdout.contains("""
      Way to step 3   Step 3  Completed  Dropped  Still going  Median
      invited_friend       1       100%        0            0      2h
      shared_link          0          -        0            0       -
      """)
    expect result == CommandResult { stdout: saved_report("step_listed_twice") }
  })
}

test "--or splits at the first =, ignores repeats and warns of a typo" with scenarios {
  input = """
    timestamp,event,user_id,anonymous_id,source
    2025-03-03T09:00:00Z,signed_up,ann,,
    2025-03-03T09:20:00Z,/new?from=template,ann,,
    2025-03-03T10:00:00Z,signed_up,bob,,
    2025-03-03T10:30:00Z,imported,bob,,
    2025-03-03T11:00:00Z,signed_up,cy,,
    2025-03-03T12:00:00Z,created_project,cy,,
    """
  arguments = "- signed_up created_project --within 7d --or created_project=improted"
    + " --or created_project=/new?from=template --or signed_up=signed_up"
    + " --or created_project=improted"
  with_tool(() => {
    result = run_command(arguments, input: input)
    expect result.stdout.contains("""
      Way to step 2       Step 2  Completed  Dropped  Still going  Median
      created_project          1       100%        0            0      1h
      improted                 0          -        0            0       -
      /new?from=template       1       100%        0            0     20m
      """)
    expect result.stdout == saved_report("odd_ways") and result.exit_code == 0
    expect result.stderr.lines() is [warning] and warning.contains(`no action called "improted".`)
  })
}

test "ways don't chain" with scenarios {
  input = """
    timestamp,event,user_id,anonymous_id,source
    2025-03-03T09:00:00Z,visited,,d1,
    2025-03-03T09:05:00Z,signed_up,ann,d1,
    2025-03-03T10:00:00Z,google_signup,bob,d2,
    2025-03-03T11:00:00Z,signed_up,cy,d3,
    """
  arguments = "- visited signed_up --within 7d --or visited=signed_up --or signed_up=google_signup"
  with_tool(() => {
    result = run_command(arguments, input: input)
    expect result.stdout.contains("""
      Way to step 1  Step 1  Step 2  Completed  Dropped  Still going  Median
      visited             1       1       100%        0            0       -
      signed_up           1       0         0%        0            1       -
      """)
    expect result.stdout.contains("  1 person who never did step 1")
    expect result == CommandResult { stdout: saved_report("unchained_ways") }
  })
}

test "a bad --or is quoted, and there's no report" with scenarios {
  input = """
    timestamp,event,user_id,anonymous_id,source
    2025-03-03T09:00:00Z,signed_up,ann,,
    2025-03-03T10:00:00Z,used_template,ann,,
    """
  unknown = "has a STEP that isn't one of the steps"
  (given, problem) = each(
    ("", "must be STEP=ACTION"),
    ("created_project", "must be STEP=ACTION"),
    ("created_project=", "has a blank ACTION"),
    ("created_project= ", "has a blank ACTION"),
    ("made_project=used_template", unknown),
    ("Created_project=used_template", unknown),
    ("created_project =used_template", unknown),
    ("=used_template", unknown),
  )
  with_tool(() => {
    expect run_command("- signed_up created_project --within 7d --or '{given}'", input: input)
      == refusal(2, "--or \"{given}\" {problem}")
  })
}

test "--or can't add to a way, or to a step whose name holds =" with scenarios {
  with_tool(() => {
    result = run_command("events.csv {each("a --or a=b --or b=c", "a=b --or a=b=c")} --within 1h")
    expect result.exit_code == 2 and result.stderr.contains(`b=c" has a STEP that isn't`)
  })
}
