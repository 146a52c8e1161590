// --ignore, which leaves actions out of the detours.
import server/scenarios { CommandResult, run_command }
import ../main { refusal, saved_report, with_tool }

pub const noisy_events = """
  timestamp,event,user_id,anonymous_id,source
  2025-03-03T09:00:00Z,signed_up,ann,,
  2025-03-03T09:01:00Z,page_viewed,ann,,
  2025-03-03T09:02:00Z,session_started,ann,,
  2025-03-03T09:10:00Z,import_failed,ann,,
  2025-03-03T10:00:00Z,signed_up,bob,,
  2025-03-03T10:01:00Z,page_viewed,bob,,
  2025-03-03T10:02:00Z,session_started,bob,,
  2025-03-03T10:10:00Z,import_failed,bob,,
  2025-03-03T10:20:00Z,read_docs,bob,,
  2025-03-04T09:00:00Z,signed_up,cy,,
  2025-03-04T09:01:00Z,page_viewed,cy,,
  2025-03-04T09:02:00Z,session_started,cy,,
  2025-03-13T09:00:00Z,signed_up,dee,,
  2025-03-13T09:30:00Z,created_project,dee,,
  2025-03-13T10:00:00Z,signed_up,eve,,
  """

test "ignored actions make room for the next commonest detour" with scenarios {
  arguments = "- signed_up created_project --within 7d --detours 1"
    + " --ignore page_viewed --ignore session_started --ignore page_viewed"
  with_tool(() => {
    result = run_command(arguments, input: noisy_events)
    expect result.stdout.contains("""
      Instead of created_project, after signed_up  People  Of 3 dropped
      import_failed                                     2           67%
      (nothing more within the limit)                   1           33%
      """)
    expect result == CommandResult { stdout: saved_report("next_commonest_detour") }
  })
}

test "a final * in --ignore stands for any ending, or none" with scenarios {
  input = """
    timestamp,event,user_id,anonymous_id,source
    2025-03-03T09:00:00Z,signed_up,ann,,
    2025-03-03T09:01:00Z,email_sent,ann,,
    2025-03-03T09:02:00Z,email_opened,ann,,
    2025-03-03T09:03:00Z,email_,ann,,
    2025-03-03T10:00:00Z,signed_up,bob,,
    2025-03-03T10:01:00Z,email_sent,bob,,
    2025-03-03T10:02:00Z,Email_bounced,bob,,
    2025-03-03T10:03:00Z,email,bob,,
    2025-03-03T10:04:00Z,changed_email_address,bob,,
    2025-03-13T09:00:00Z,signed_up,cy,,
    2025-03-13T10:00:00Z,created_project,cy,,
    2025-03-13T10:00:00Z,signed_up,dee,,
    """
  arguments = "- signed_up created_project --within 7d --ignore 'email_*'"
  with_tool(() => {
    result = run_command(arguments, input: input)
    expect result.stdout.contains("""
      Instead of created_project, after signed_up  People  Of 2 dropped
      Email_bounced                                     1           50%
      changed_email_address                             1           50%
      email                                             1           50%
      (nothing more within the limit)                   1           50%
      """)
    expect result == CommandResult { stdout: saved_report("final_star") }
  })
}

test "any other * in --ignore is an ordinary character" with scenarios {
  input = """
    timestamp,event,user_id,anonymous_id,source
    2025-03-03T09:00:00Z,signed_up,ann,,
    2025-03-03T09:01:00Z,opened /docs/*/faq,ann,,
    2025-03-03T09:02:00Z,opened /docs/api/faq,ann,,
    2025-03-03T09:03:00Z,click,ann,,
    2025-03-03T09:04:00Z,click_failed,ann,,
    2025-03-13T09:00:00Z,signed_up,cy,,
    2025-03-13T10:00:00Z,created_project,cy,,
    2025-03-13T10:00:00Z,signed_up,dee,,
    """
  arguments = "- signed_up created_project --within 7d --ignore 'opened /docs/*/faq' --ignore click"
  with_tool(() => {
    result = run_command(arguments, input: input)
    expect result.stdout.contains("""
      Instead of created_project, after signed_up  People  Of 1 dropped
      click_failed                                      1          100%
      opened /docs/api/faq                              1          100%
      """)
    expect result == CommandResult { stdout: saved_report("other_stars") }
  })
}

test "ignored rows still link devices, give sources, date signups and set the time" with scenarios {
  input = """
    timestamp,event,user_id,anonymous_id,source
    2025-03-02T08:00:00Z,page_viewed,,d1,newsletter
    2025-03-02T08:30:00Z,page_viewed,ann,d1,
    2025-03-03T09:00:00Z,started_trial,,d1,
    2025-03-03T10:00:00Z,created_project,ann,,
    2025-03-03T08:00:00Z,page_viewed,,d2,ads
    2025-03-03T09:00:00Z,started_trial,bob,d2,
    2025-03-03T09:05:00Z,page_viewed,bob,d2,
    2025-03-12T09:00:00Z,page_viewed,,d3,ads
    2025-03-12T12:00:00Z,page_viewed,ann,d1,
    """
  arguments = "- started_trial created_project --within 7d --ignore page_viewed"
  with_tool(() => {
    result = run_command(arguments, input: input)
    expect result.stdout.contains("as of 2025-03-12 12:00 UTC")
    expect result.stdout.contains("""
      Signup week  Source      Step 1  Step 2  Completed  Dropped  Still going
      2025-02-24   newsletter       1       1       100%        0            0
      2025-03-03   ads              1       0         0%        1            0
      """)
    expect result == CommandResult { stdout: saved_report("ignored_rows") }
  })
}

test "--ignore works with JSON and with --or" with scenarios {
  input = """
    \{"timestamp": "2025-03-03T09:00:00Z", "event": "signed_up", "user_id": "ann"}
    \{"timestamp": "2025-03-03T09:01:00Z", "event": "$pageview", "user_id": "ann"}
    \{"timestamp": "2025-03-12T09:00:00Z", "event": "used_template", "user_id": "ann"}
    \{"timestamp": "2025-03-03T10:00:00Z", "event": "signed_up", "user_id": "bob"}
    \{"timestamp": "2025-03-03T10:20:00Z", "event": "used_template", "user_id": "bob"}
    \{"timestamp": "2025-03-03T10:21:00Z", "event": "$autocapture", "user_id": "bob"}
    \{"timestamp": "2025-03-03T10:30:00Z", "event": "invite_failed", "user_id": "bob"}
    \{"timestamp": "2025-03-04T10:00:00Z", "event": "signed_up", "user_id": "cy"}
    \{"timestamp": "2025-03-04T11:00:00Z", "event": "created_project", "user_id": "cy"}
    \{"timestamp": "2025-03-04T11:01:00Z", "event": "$pageleave", "user_id": "cy"}
    \{"timestamp": "2025-03-11T09:00:00Z", "event": "signed_up", "user_id": "dee"}
    \{"timestamp": "2025-03-11T11:00:00Z", "event": "created_project", "user_id": "dee"}
    \{"timestamp": "2025-03-11T12:00:00Z", "event": "invited_friend", "user_id": "dee"}
    """
  arguments =
    "- signed_up created_project invited_friend --within 7d --or created_project=used_template"
      + " --ignore '$*'"
  with_tool(() => {
    result = run_command(arguments, input: input)
    expect result.stdout.contains("""
      Instead of created_project, after signed_up  People  Of 1 dropped
      (nothing more within the limit)                   1          100%
      (created_project, but too late)                   1          100%
      """)
    expect result.stdout.contains("""
      Instead of invited_friend, after created_project  People  Of 2 dropped
      invite_failed                                          1           50%
      (nothing more within the limit)                        1           50%
      """)
    expect result == CommandResult { stdout: saved_report("ignoring_with_ways") }
  })
}

test "an ignored action still does its step, is too late, and dates a signup" with scenarios {
  input = """
    time,event,user_id
    2020-03-02 09:00,email_given,ann
    2020-03-02 09:10,email_verified,ann
    2020-03-02 09:00,email_given,bob
    2020-03-02 09:10,email_linked,bob
    2020-03-02 09:00,email_given,cy
    2020-03-02 09:10,email_given,cy
    2020-03-02 09:20,email_sent,cy
    2020-03-02 12:00,email_verified,cy
    2020-03-02 12:00,email_sent,ann
    """
  detours = """
    Instead of email_verified, after email_given  People  Of 1 dropped
    (nothing more within the limit)                    1          100%
    (email_verified, but too late)                     1          100%
    """
  arguments = "- email_given email_verified --within 1h --or email_verified=email_linked"
    + " --signup email_sent --ignore 'email_*'"
  with_tool(() => {
    result = run_command(arguments, input: input)
    expect result.exit_code == 0 and result.stderr == "" and result.stdout.contains(detours)
    expect result.stdout.contains("\n3 people started: 2 completed (67%), 1 dropped out")
    expect result.stdout.contains(
      "\n2020-03-02        2       1        50%        1            0\n"
    )
  })
}

test "a blank --ignore is refused" with scenarios {
  options = "{each("", "--ignore page_viewed")} --ignore '{each(" ", "", " \t")}'"
  with_tool(() => {
    expect run_command("- signed_up created_project --within 7d {options}", input: noisy_events)
      == refusal(2, "--ignore can't have a blank ACTION")
  })
}

test "--help shows --ignore with the quotes that a * needs" with scenarios {
  with_tool(() => {
    expect run_command("--help").stdout.lines().filter(line => line.contains("--ignore")) is [line]
      and line.contains("'email_*'")
  })
}
