# Signup Funnel Report

Shows how far new users get through an ordered series of steps, how long each takes, and what they
did instead when they stopped.

Build it with `stet build`, which writes tmp/main. Then name a file of actions, the steps that you
hope for, and the time allowed from the first step to the last:

    tmp/main example/events.csv signed_up created_project invited_friend --within 7d

Here is how that report begins:

    Signup funnel as of 2025-03-23 23:42 UTC, with a time limit of 7d
    48 people started: 10 completed (21%), 23 dropped out, 15 still going

    Step                People  Of all  Of prior  Dropped  Still going
    1. signed_up            48    100%         -       15            6
    2. created_project      27     56%       56%        8            9
    3. invited_friend       10     21%       37%        -            -

    Time taken                          Median  90% within
    signed_up to created_project       20m 31s      1d 10h
    created_project to invited_friend    1d 9h       2d 4h
    Start to finish                     1d 16h      2d 20h

    Instead of created_project, after signed_up  People  Of 15 dropped
    browsed_templates                                 9            60%
    read_docs                                         5            33%
    (nothing more within the limit)                   5            33%
    (created_project, but too late)                   2            13%

It goes on with the other steps' detours, and then completion by signup week, by source and by both.
It ends with anything that wasn't counted.

## The file
It's CSV with a header, or JSON with one object per line, and its rows can be in any order. Give `-`
to read standard input.

    timestamp,event,user_id,anonymous_id,source
    2025-03-03T09:00:00Z,visited,,d1,newsletter
    2025-03-03T09:05:00Z,signed_up,u1,d1,

| Column | Also found as | Or name it with |
|-|-|-|
| `timestamp` | `time`, `event_time`, `created_at`, `date` | `--time-column` |
| `event` | `event_name`, `event_type`, `action` | `--event-column` |
| `user_id`, empty when signed out | `userId`, `account_id` | `--account-column` |
| `anonymous_id` (optional) | `anonymousId`, `device_id`, `visitor_id` | `--device-column` |
| `source` (optional) | `utm_source`, `properties.utm_source`, `context.campaign.source` | `--source-column` |

Times are ISO 8601, or Unix seconds, milliseconds or microseconds. A row that can't be read stops the
report and names its line, since it might be the step that keeps someone from being a dropout.

The file is held in memory. Ten million rows (780 MB) took 8 seconds and 3.7 GB.

## Reading the report
- **A person** is an account, with the anonymous visits from its devices. On a shared device, a visit
  goes to the next account that's seen there. A device with no account is one visitor.
- **An attempt** starts each time that someone does the first step. Their furthest one counts.
- **Dropped** and **Still going** are the people whose last step is on that line. Someone is still
  going while any of their attempts has time left, so a recent week's completion can still rise.
- **The report's time** is that of the file's latest row. `--as-of 2025-03-15T12:00` sets another.
- **A detour** is anything that a dropout did between their last step and their time limit. Each
  person counts once for each detour. `--detours 10` lists more than the usual five.
- **The signup week** starts on Monday, and is the one in which the account first appears.
  `--signup visited` dates it by that action instead.
- **The source** is the first that's recorded for the person, up to their signup or the start of their
  attempt, whichever is later.
- **The time zone** is UTC. `--zone Europe/Paris` sets it for weeks and for times with no offset.

It exits with 1 for a problem in the file, 2 for a bad command line or a file that can't be opened,
and 3 if the output couldn't be written. A step that's nowhere in the file gets a warning.

## What's proved, and what's tested
These are proved for every list of actions:
- A signed-in row always goes to its own account and no other, so a shared device never merges two
  accounts. An anonymous row can only go to an account that used its device, and a device that an
  account used never counts as an extra visitor.
- The attempt that's chosen for a person is one that they really made, in order and within the limit,
  and none of their valid attempts goes further.
- Someone who hasn't finished is marked as a dropout exactly when all their time limits have run out
  by the report's time, which is never in the future.
- Step 1 counts each person who did it once. The weeks add up to that number, and so do the sources.
- No step has more people than the one before it, overall or in any week or source. The difference is
  exactly the dropouts and those who are still going.

The rest is only tested. Whole reports are compared with a slow, separate model on random histories.
That covers which account gets an anonymous visit, which rows come too late to count, passing each
person's attempt on to the counts, the times taken, the detours, and each person's week and source.
The same histories show that shuffling or repeating rows changes nobody's result. Reading the file,
the options and the printed text are tested by examples, and test/large.sh runs a million rows
through the built program.
