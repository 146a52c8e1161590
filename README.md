# Signup Funnel Report

This command reads a file of your users' actions, and shows where new users give up. You list the
steps that you hope for. It reports how many people reach each one, how long they take, and what they
did instead when they stopped.

## Your first report
Build the program with `stet build`, which writes tmp/main. Then name a file of actions, the steps, and
the time allowed from the first step to the last:

    tmp/main example/events.csv signed_up created_project invited_friend --within 7d

Here is how that report begins:

    Signup funnel as of 2025-03-23 23:42 UTC, with a time limit of 7d
    48 people started: 10 completed (21%), 23 dropped out, 15 still going

    Step                People  Of all  Of prior  Dropped  Still going
    1. signed_up            48    100%         -       15            6
    2. created_project      27     56%       56%        8            9
    3. invited_friend       10     21%       37%        -            -

    Time taken                          Median  90% within
    signed_up to created_project       20m 31s      1d 10h
    created_project to invited_friend    1d 9h       2d 4h
    Start to finish                     1d 16h      2d 20h

    Instead of created_project, after signed_up  People  Of 15 dropped
    browsed_templates                                 9            60%
    read_docs                                         5            33%
    (nothing more within the limit)                   5            33%
    (created_project, but too late)                   2            13%

It goes on with the other steps' detours, and then completion by signup week, by source and by both.
It ends with anything that wasn't counted.

## What the file must hold
The file is CSV with a header, or JSON with one object per line. It has a row for each action, in any
order. Give `-` as its name to read standard input.

    timestamp,event,user_id,anonymous_id,source
    2025-03-03T09:00:00Z,visited,,d1,newsletter
    2025-03-03T09:05:00Z,signed_up,u1,d1,

| Column | What it holds | Also found as | Or name it with |
|-|-|-|-|
| `timestamp` | The time | `time`, `event_time`, `created_at`, `date` | `--time-column` |
| `event` | The action's name | `event_name`, `event_type`, `action` | `--event-column` |
| `user_id` | The account, or nothing when signed out | `account_id` | `--account-column` |
| `anonymous_id` (optional) | The browser or device | `device_id`, `visitor_id` | `--device-column` |
| `source` (optional) | Where the person came from | `utm_source`, `properties.utm_source`, `context.campaign.source` | `--source-column` |

A heading matches whatever its case, white space and underscores, so `userId` works too. Times are ISO
8601, or Unix seconds, milliseconds or microseconds. A row that can't be read stops the report, and
you're told its line.

## Reading the report
- **A person** is an account, with the anonymous visits from its devices. On a shared device, a visit
  goes to the next account that's seen there. A device with no account is one visitor.
- **An attempt** starts each time that someone does the first step. Their furthest one counts.
- **Dropped** and **Still going** are the people whose last step is on that line. Someone is still
  going while any of their attempts has time left, so a recent week's completion can still rise.
- **A detour** is anything that a dropout did between their last step and their time limit. Each person
  counts once for each detour. `--detours 10` lists more than the usual five.
- **The signup week** starts on Monday, and is the one in which the account first appears.
  `--signup visited` dates it by that action instead.
- **The source** is the first that's recorded for the person, unless by then they had both signed up
  and done the first step. What they do afterwards never changes it.
- **The report's time** is that of the file's latest row. `--as-of 2025-03-15T12:00` sets another.
- **The time zone** is UTC. `--zone Europe/Paris` sets it for weeks and for times with no offset.

## Warnings
A warning says that the file may be misleading the report. It's a line on standard error, after the
report. There are five:
- **A missing action** may be mistyped. You're warned of any step, `--or` action or `--signup` action
  that's nowhere in the file, and of an `--ignore` that covers no action there.
- **Stray quotes** make one cell of all the rows between them. You're warned if a quoted cell holds a
  line break and at least as many separators as the header has, and told where the first such row begins.
- **A file with no accounts** makes each device one person. If the accounts are under another heading,
  such as `email`, name it with `--account-column`.
- **A wrong date** after the rest becomes the report's time, and turns those who are still going into
  dropouts. Without `--as-of`, you're warned if at most one person has rows in the 72 hours up to the
  report's time, and there's an older row. The warning gives the latest older row's time, for `--as-of`.
- **An ID that may mean "signed out"** makes all such visitors one person. You're warned of each account
  in the report that's `0`, `-1`, `NA`, `guest` or `anonymous`, in any case. Give `--signed-out 0`, once
  for each such ID, to have it count as an empty cell.

## A step that can be done in several ways
`--or STEP=ACTION` lets that action do that step too, and can be repeated. A step's *ways* are its own
action and then these, in the order given. Suppose that browsing templates is as good as making a project:

    tmp/main example/events.csv signed_up created_project invited_friend --within 7d --or created_project=browsed_templates

This table then follows the table of steps:

    Way to step 2      Step 2  Step 3  Completed  Dropped  Still going   Median
    created_project        27      10        37%        8            9  20m 31s
    browsed_templates      14       0         0%        9            5  35m 53s

Each person who reached the step is on the line of the way that their furthest attempt used. Completed
is a share of that line's people, and Median is their time from the step before.

## Ignoring noisy actions
Things that nearly everyone does can crowd out the telling detours. `--ignore ACTION` leaves that action
out of the detours, and changes nothing else. It can be repeated.

    tmp/main example/events.csv signed_up created_project --within 7d --ignore read_docs --ignore 'browsed_*'

Dropouts whose only detours are ignored count as having done nothing more:

    Instead of created_project, after signed_up  People  Of 15 dropped
    (nothing more within the limit)                  15           100%
    (created_project, but too late)                   2            13%

ACTION is compared exactly, but a `*` at its end stands for any ending, or none. **Keep the quotes,** or
your shell may expand the `*` into names of files.

## Finer rules and limits
NOTES.md has the rest, such as how ties are settled.

### Which column is read
A CSV's separator is the first of comma, semicolon, tab and bar with which the header has columns for
the time, the event and the account. When several headings match one name:
- If you gave the name in an option, and a heading is exactly that, only that heading is read, even
  where its cell is empty or `null`.
- Otherwise, those that begin with an underscore, such as `_id`, are passed over, unless all do. A row
  tries the exact spelling, and then the others from left to right, until it finds a value.

The order of the names in the table above counts before their spelling. So a CSV's `_timestamp` beats
its `time`, and `_source` beats `utm_source`. `--time-column time` or `--source-column utm_source`
mends that.

A JSON line's top-level keys match in the same way, line by line, but one that begins with an
underscore is read only if an option names it exactly. A dot in a name steps into an object.

### IDs that can mislead
- An `account_id` often names a company. So if a file has user IDs too, and some row has only an
  `account_id`, you're asked to choose with `--account-column`.
- A CSV with both `anonymous_id` and `device_id` uses only the first, but a JSON line uses whichever it
  has first. So a visitor with an `anonymous_id` on some lines, and only a different `device_id` on
  others, counts twice, unless both lead to one account. `--device-column` mends that, if you name the
  ID that's on every line.
- The device ID `00000000-0000-0000-0000-000000000000`, from phones with tracking turned off, counts as
  missing. **Any other stand-in, such as `0`, is still a device,** and there's no warning. The visitors
  who share it become one, or join an account that's seen on it.

### What the warnings miss
- A quoted cell with fewer separators than the header gets no warning, but its row then nearly always
  has the wrong number of cells, which stops the report. A row can still be lost without a word, if a
  second pair of stray quotes in the same row brings it back to the right number.
- One row with an account silences the warning about accounts, which also can't tell that a column
  holds the wrong IDs, such as companies'.
- A wrong date is missed if it's within 72 hours of a second person's row.
- Other IDs that mean "signed out", such as `unknown`, are missed.
- A warning can be a false alarm, as for a real account `0`, a file that really is quiet, or a cell
  that really has many lines and separators.

### Size and exit codes
The file is held in memory. Ten million rows (780 MB) took 8 seconds and 3.7 GB.

The command exits with 1 for a problem in the file, 2 for a bad command line or a file that can't be
opened, and 3 if the output couldn't be written.

## What's proved
The report's counts are proved against the rows that were read, for any rows, steps, ways and limit.
The main claims are on `build` in src/report.stet, and their rules are in src/proofs/report_rules.stet.
- **Whose a row is.** A signed-in row is its own account's, so a shared device never merges two
  accounts. An anonymous row joins its device's only account, or else the next one that's seen there
  if there's no tie. A device with no account is one visitor. Any other row is left out.
- **How far people got.** Each step counts exactly the people with a valid attempt that reaches it,
  once each. Valid means steps that they really did, in any of their ways, in order and within the
  limit, with no step or action used twice at one instant.
- **Who dropped out.** A step's dropouts are exactly the unfinished people whose furthest attempt ends
  there and whose time limits have all run out. The others who end there are still going.
- **No step has more people than the one before it,** and the difference is exactly those two groups.
- **Which way they took.** Each way's line has the exact counts for the people whose winning attempt
  used it, and a step's lines add up to the number who reached it. More ways never lower that number,
  among the same people.
- **The detours.** A step's detours are exactly the actions that its dropouts did after that step and
  within their winning attempt's limit, less those that are ignored. Each has the exact number of
  people, so ignoring one action never changes another's. An `--ignore` covers exactly the action that
  it names, or with a final `*`, every action that begins with the rest of it.
- **Weeks and sources.** Everyone who started is in one week and one source, and each line has the
  exact counts for its people.
- **What isn't counted.** Each row is one person's, or is in the number of rows that are too late or
  have no clear owner. Each person is in step 1, or in the number who never did it. The report's last
  section gives each of those three numbers, unless it's zero.
- **The report's time** is `--as-of`, or else the latest row that isn't in the future. Once the file
  is read, the report is refused only if `--as-of` is in the future, or without it, if no row is left.
- **Two of the warnings.** The one about a wrong date is due exactly when the rule above says, with the
  right time. The one about a "signed out" ID is due for exactly the accounts that are on the
  program's list of such IDs, and have a row up to the report's time.

These things are proved of reading and printing:
- A file that's accepted gives as many rows as it has CSV records after the header, or JSON lines that
  aren't blank. Lines between stray quotes are one record.
- No row that's read has an account that's one of the signed-out IDs, or the device ID of zeros.
- When a name from an option is looked up, and a heading or key is exactly that, no other is chosen.
  Otherwise every one that matches is chosen, except perhaps those that begin with an underscore.
- Two sources never get the same label, though two that differ only in invisible characters can look
  alike.

The proofs cover runs that finish, and don't rule out a panic or running out of memory. Indexes,
arithmetic, an empty list of steps and a limit of zero are checked at run time where they aren't proved.

## What's only tested
- **Some of the report's answers** are compared with a slow, separate model, on random histories. They
  are the times taken, which week and source each person gets, listing each detour once and in order,
  "(nothing more within the limit)" and "(STEP, but too late)".
- **Printing** is tested on those histories and by examples. That covers the percentages, the totals
  of Dropped and Still going, and writing each number in its place. The tests also check that the order
  of the rows doesn't change the text, that repeated rows change nobody's result, and that `--ignore`
  changes only the detours.
- **Reading the file** is tested on random files and by examples. That covers the separator, which
  spellings of a heading match and the order in which they're tried, the `account_id` refusal, reading
  the chosen cells and their times, and that a stand-in for an ID acts just as an empty cell does.
- **The other three warnings** are tested in the same way, and so are the list of "signed out" IDs and
  the printing of all five.
- **The whole command** is run on random histories, as CSV and as JSON Lines, which tests reading the
  options and passing them to the proved code. Examples cover the error messages and exit codes, and
  test/large.sh runs a million rows through the built program.

`stet prove` checks the proofs, and `stet test --scripts` runs the tests. The command's own tests are
in src/main.tests and src/command/, and the model is src/testing/model.tests.
