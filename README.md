# Signup Funnel Report

Shows how far new users get through an ordered series of steps, how long each takes, and what they
did instead when they stopped.

Build it with `stet build`, which writes tmp/main. Then name a file of actions, the steps that you
hope for, and the time allowed from the first step to the last:

    tmp/main example/events.csv signed_up created_project invited_friend --within 7d

Here is how that report begins:

    Signup funnel as of 2025-03-23 23:42 UTC, with a time limit of 7d
    48 people started: 10 completed (21%), 23 dropped out, 15 still going

    Step                People  Of all  Of prior  Dropped  Still going
    1. signed_up            48    100%         -       15            6
    2. created_project      27     56%       56%        8            9
    3. invited_friend       10     21%       37%        -            -

    Time taken                          Median  90% within
    signed_up to created_project       20m 31s      1d 10h
    created_project to invited_friend    1d 9h       2d 4h
    Start to finish                     1d 16h      2d 20h

    Instead of created_project, after signed_up  People  Of 15 dropped
    browsed_templates                                 9            60%
    read_docs                                         5            33%
    (nothing more within the limit)                   5            33%
    (created_project, but too late)                   2            13%

It goes on with the other steps' detours, and then completion by signup week, by source and by both.
It ends with anything that wasn't counted.

## A step that can be done in several ways
`--or STEP=ACTION` lets that action do that step too, wherever the step is listed. It can be repeated.
A step's *ways* are its own action, and then these, in the order given. With
`--or created_project=used_template`, a table like this follows the table of steps:

    Way to step 2    Step 2  Step 3  Completed  Dropped  Still going  Median
    created_project       2       1        50%        0            1  1h 30m
    used_template         2       1        50%        1            0     20m

Each person who reached the step is on the line of the way that their winning attempt used. Completed
is a share of that line's people, and Median is their time from the step before.

- The option is split at the first `=`, so a step whose name holds one can't use it. Both halves are
  compared exactly. No `=`, a blank ACTION or a STEP that isn't one of yours is a bad command line.
- Naming a way twice changes nothing. Ways don't chain: `--or a=b --or b=c` doesn't let c do step a.
- An action may be a way of several steps, but at one instant it does only one of an attempt's steps.
  A step that's listed twice needs two different times, whichever ways do it.
- Of equally far attempts, the earliest wins, by the time of step 1, then of step 2, and so on. If all
  the times tie, the earlier listed way wins, at the first step where they differ.
- Any way of step 1 starts an attempt, and counts as having started for a person's source. Any of a
  step's ways counts for "(STEP, but too late)", and for a `--signup` that names the step.

## Ignoring noisy actions
Things that nearly everyone does can crowd the telling detours out of the list. `--ignore ACTION`
leaves that action out of the detours, and the next commonest takes its place. It can be repeated.

    tmp/main example/events.csv signed_up created_project --within 7d --ignore read_docs --ignore 'browsed_*'

- ACTION is compared exactly, including case, but a `*` at its end stands for any ending, or none. So
  `'email_*'` covers email_sent and email_opened, but not email or Email_sent. **Keep the quotes,** or
  your shell may expand the `*` into names of files. A `*` anywhere else is an ordinary character.
- A dropout whose only detours are ignored counts under "(nothing more within the limit)".
- Ignored rows still link devices, give sources, date signups and count for the report's time. They
  aren't listed under "Not counted".
- An ignored action that's a step, or a way of one, still does that step, and still counts for
  "(STEP, but too late)". So `--ignore` changes only the tables of detours.
- A blank ACTION is a bad command line, and one that covers no action in the file gets a warning.

## The file
It's CSV with a header, or JSON with one object per line, and its rows can be in any order. Give `-`
to read standard input.

    timestamp,event,user_id,anonymous_id,source
    2025-03-03T09:00:00Z,visited,,d1,newsletter
    2025-03-03T09:05:00Z,signed_up,u1,d1,

| Column | Also found as | Or name it with |
|-|-|-|
| `timestamp` | `time`, `event_time`, `created_at`, `date` | `--time-column` |
| `event` | `event_name`, `event_type`, `action` | `--event-column` |
| `user_id`, empty when signed out | `userId`, `account_id` | `--account-column` |
| `anonymous_id` (optional) | `anonymousId`, `device_id`, `visitor_id` | `--device-column` |
| `source` (optional) | `utm_source`, `properties.utm_source`, `context.campaign.source` | `--source-column` |

The header alone settles a CSV's separator. It's the first of comma, semicolon, tab and bar that gives
columns for the time, the event and the account. If none does, the refusal names the missing column.

Headings are trimmed, and match a name whatever their case, white space and underscores. Accents
matter. When several match:
- If you gave the name in an option, and a heading is exactly that, only that heading is read, even
  where its cell is empty.
- Otherwise, those that begin with an underscore, such as `_id`, are passed over, unless all do. Of the
  rest, a row tries the exact spelling, and then the others from left to right. It takes the first
  value that isn't missing.

The order of the usual names counts before their spelling. So a CSV's `_timestamp` beats its `time`, and
`_source` beats `utm_source`. `--time-column time` or `--source-column utm_source` mends that.

A JSON line's top-level keys match in the same way, line by line. But a key that begins with an
underscore is read only if an option names it exactly.

In JSON, a dot in a name steps into an object, which needs exact keys. If that value is absent or
missing, a top-level key that matches the whole name is used, as in `"properties.utm_source"`, before
the next usual name. A key that's only partly flattened, as in `"context": {"campaign.source": …}`,
isn't found.

An `account_id` often names a company. So if a file has user IDs too, and some row has only an
`account_id`, in any spelling, you're asked to choose with `--account-column`.

A CSV with both `anonymous_id` and `device_id` uses only the first, but a JSON line uses whichever it
has first. So a visitor with an `anonymous_id` on some lines, and only a different `device_id` on
others, counts twice, unless both IDs lead to the same account. `--device-column device_id` mends that,
by reading only that ID. Name the one that's on every line.

If signed-out rows have an ID such as `0`, give `--signed-out 0`, once for each such ID. An account ID
that equals it exactly, after trimming, counts as an empty cell. So it matches the JSON number `0`, but
not `00` or `0.0`, and `guest` doesn't match `Guest`. Devices and sources aren't affected.

Phones with tracking turned off all give the device ID `00000000-0000-0000-0000-000000000000`. As a
device, exactly that ID, after trimming, is missing, as `null` is. So its rows with no account go under
"Not counted". Accounts and sources aren't affected. **Any other stand-in, such as `0`, is still a
device,** and there's no warning: the visitors who share it become one, or join an account seen on it.

Times are ISO 8601, or Unix seconds, milliseconds or microseconds. A row that can't be read stops the
report and names its line, since it might be the step that keeps someone from being a dropout.

The file is held in memory. Ten million rows (780 MB) took 8 seconds and 3.7 GB.

## Reading the report
- **A person** is an account, with the anonymous visits from its devices. On a shared device, a visit
  goes to the next account that's seen there. A device with no account is one visitor.
- **An attempt** starts each time that someone does the first step. Their furthest one counts.
- **Dropped** and **Still going** are the people whose last step is on that line. Someone is still
  going while any of their attempts has time left, so a recent week's completion can still rise.
- **The report's time** is that of the file's latest row. `--as-of 2025-03-15T12:00` sets another.
- **A detour** is anything that a dropout did between their last step and their time limit, unless
  it's ignored. Each person counts once for each detour. `--detours 10` lists more than the usual five.
- **The signup week** starts on Monday, and is the one in which the account first appears.
  `--signup visited` dates it by that action instead.
- **The source** is the first that's recorded for the person, unless by then they had both signed up
  and done the first step. What they do afterwards never changes it.
- **The time zone** is UTC. `--zone Europe/Paris` sets it for weeks and for times with no offset.

It exits with 1 for a problem in the file, 2 for a bad command line or a file that can't be opened,
and 3 if the output couldn't be written.

## Warnings
Each is a line on standard error, after the report, and changes neither the report nor the exit code.
The file can't settle these questions, so each rule is simple, and has a limit.
- **A step that's nowhere in the file,** or an `--or` or `--signup` action that isn't, may be mistyped.
  A step's own action is warned of even if its other ways are there. An `--ignore` that covers no
  action in the file is named in the same warning, after the others.
- **One wrong date** after the rest becomes the report's time, and turns those who are still going
  into dropouts. Without `--as-of`, you're warned if at most one person has rows in the 72 hours up
  to the report's time, both ends included, and the file has an older row. The warning gives the
  latest older row's time, for `--as-of`. It misses a wrong date that's within 72 hours of a second
  person's row, right or wrong, and it also appears for a file that really is that quiet.
- **An ID that may mean "signed out"** makes all such visitors one person. You're warned of each
  account in the report that's `0`, `-1`, `NA`, `guest` or `anonymous`, in any case, and `--signed-out`
  mends it. Any other stand-in, such as `unknown`, is missed, and a real account `0` is warned of too.
- **Accounts under another heading,** such as `email`, leave everyone anonymous, so two accounts on
  one device become one visitor. You're warned if no row of the file has an account, and
  `--account-column` mends it. One row with an account is enough to silence this, and it can't tell
  that a column holds the wrong IDs, such as companies'.
- **Stray quotes** make one cell of all the rows between them. With any separator, you're warned if a
  quoted cell holds a line break and at least as many separators as the header has. Only the line on
  which the first such row begins is given, and a real cell of that shape is warned of too. A cell
  with fewer separators is missed, but then the row nearly always has the wrong number of cells, which
  stops the report. A row can still be lost without a word, if a second pair of stray quotes in the
  same row brings it back to the header's number of cells.

## What's proved, and what's tested
The report's counts are proved against the rows that were read, for any rows, steps, ways and limit.
Apart from the five things further down, choosing the columns, reading the cells and options, and
printing the counts are only tested. So are the percentages, and the totals of Dropped and Still going
at the top of the report and in the tables by way, week and source. Those are added up from each step's
proved counts.

The claims are on `build`, `more_ways_lose_nobody` and `ignoring_changes_no_other_detour`, in
src/report.stet, and on `covers` in src/noise.stet.
- **Whose a row is.** A signed-in row is its own account's, so a shared device never merges two
  accounts. An anonymous row joins its device's only account, or else the next one that's seen there
  if there's no tie. A device with no account is one visitor. Any other row is left out.
- **How far people got.** Each step counts exactly the people with a valid attempt that reaches it,
  once each. Valid means steps that they really did, in any of their ways, in order and within the
  limit, with no step or action used twice at one instant.
- **Which way they took.** Each way's line has the exact counts for the people whose winning attempt
  used it, ties included, so they really did that action at that time. A step's lines add up to the
  number who reached it.
- **More ways never lower a step's number,** among the same people.
- **Who dropped out.** A step's dropouts are exactly the unfinished people whose furthest attempt ends
  there and whose time limits have all run out. The others who end there are still going.
- **No step has more people than the one before it,** and the difference is exactly those two groups.
- **The detours.** A step's detours are exactly the actions that its dropouts did later than that step
  and within their winning attempt's limit, less those that are ignored. Each has the exact number of
  people, so ignoring one action never changes another's. Listing the commonest, once each and in
  order, is only tested. So are "(nothing more within the limit)" and "(STEP, but too late)".
- **What's ignored** is exactly the action that `--ignore` names. If the name ends in `*`, it's every
  action that begins with the rest of it. The other counts in this list hold whatever is ignored. The
  warning about an `--ignore` that covers nothing is only tested.
- **Weeks and sources.** Everyone who started is in one week and one source, and each line has the
  exact counts for its people. Which week and source a person gets is only tested.
- **What isn't counted.** Each row is one person's, or is in the number of rows that are too late or
  have no clear owner. Each person is in step 1, or in the number who never did it.
- **The report's time** is `--as-of`, or else the latest row that isn't in the future. Once the file
  is read, the report is refused only if `--as-of` is in the future, or without it, if no row is left.
- **The warning about a wrong date** is due exactly when there's no `--as-of`, at most one person has
  rows in the 72 hours up to the report's time, and there's an older row. The time that it suggests is
  the latest older row's.
- **The warning about an ID that may mean "signed out"** is due for exactly the accounts that are on
  the list of such IDs, and have a row up to the report's time. The list itself is only tested, and so
  is printing these two warnings.

Five more things are proved of reading and printing:
- Given a header or a JSON line's keys, and a name: if an option gave the name and a heading is exactly
  that, it's the only one chosen, wherever it is. Otherwise every heading that matches is chosen, except
  perhaps those that begin with an underscore. These claims are in src/input/headings.stet. Which spellings
  match, the order in which they're tried, and reading the chosen cells or members are only tested.
- A file that's accepted gives as many rows as it has CSV records after the header, or JSON lines that
  aren't blank. Lines between stray quotes are one record, and the warning about them is only tested,
  as is finding the separator.
- No row that's read has an account that's one of the signed-out IDs, or the device ID of zeros. That
  the rest of the report is as if those cells were empty is only tested.
- The report's last section gives the number of rows that are too late, of rows with no clear owner
  and of people who never started, unless that number is zero. Writing a number as text, as in
  "1,200 rows", is only tested.
- Two sources never get the same label. But two that differ only in control or invisible characters
  can still look alike when they're printed.

The proofs cover runs that finish, and don't rule out a panic or running out of memory. Indexes,
arithmetic, an empty list of steps and a limit of zero are checked at run time where they aren't
proved.

The rest is only tested:
- **Against a slow, separate model,** on random histories with and without `--as-of`, `--signup`,
  `--zone`, `--or` and `--ignore`: the times taken, each way's median, the tables of detours, and each
  person's week and source, as well as the counts.
- **On the same kind of histories:** that the order of the rows doesn't change the printed text, that
  repeating rows changes nobody's result, that `--ignore` changes only the tables of detours, and that
  the counts of people are printed in the right places. The whole command is run on them too, as CSV
  and as JSON Lines, which tests reading the cells and options and passing them to the proved code.
- **On other random input:** that no mix of the usual account columns loses an ID or takes a company
  for a user, that a source never depends on what someone did later, and that a long name only
  lengthens its own lines. Also that `--signed-out` matches emptying the cells, the order of nested and
  flat JSON keys, and when the warnings about dates, IDs, accounts and quotes appear.
- **On random headings and keys:** which of several similar ones is read, that no spelling of a JSON key
  loses a value, that a valid CSV is read with any separator, and that the order of the rows doesn't
  decide whether a file is accepted.
- **By examples:** the usual names, the formats of times, error messages, exit codes, percentages, and
  how times taken and detours are printed. test/large.sh runs a million rows through the built program.
