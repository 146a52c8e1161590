# Notes

## Rules that must always hold
1. Each person counts once, however many devices, attempts or repeated rows they have.
2. No step has more people than the one before it.
3. Someone whose time limit hasn't run out is never called a dropout.
4. A device shared by two accounts never merges them into one person, however the case, spaces or inner
   underscores of their keys differ. The exception is a key that I name exactly, which is the only one
   that's read on a line that has it, even where it's `null`.
5. Each person gets credit for their furthest valid attempt: steps that they really did, in order,
   within the limit, over every choice of ways. So adding an `--or` never lowers the number of people
   who reach any step.
6. Each person who reached a step is on exactly one of its ways, which they really did at that time,
   so the lines add up to the table of steps.
7. The order of the file's rows changes neither the report nor whether the file is accepted.
8. No row is left out without my being told, but for the limit on stray quotes in README.md.
9. A warning changes neither the report nor the exit code.
10. `--signed-out` gives exactly the report that I'd get by emptying those account cells.
11. An ignored action is never listed as a detour, and ignoring it never changes how many dropouts did
    another.
12. A column that I name exactly is the one that's read, wherever it is in the header.

## Other rules

### Attempts and ways
- A step at the last instant of the limit counts, and at that instant the person is still going.
- Different steps at the same instant count as being in order. An action may be a way of several steps,
  but at one instant it does only one of an attempt's, even if its row is repeated. A step that's listed
  twice needs two different times, whichever ways do it.
- Someone whose furthest attempt has run out, while a shorter one still has time, counts at their
  furthest step, as still going.
- Of equally far attempts, the earliest gives the times, ways and detours: by the time of step 1, then
  of step 2, and so on. If all the times tie, the earlier listed way wins, where they first differ.
- An `--or` is split at its first `=`, so a step whose name holds one can't use it. Neither half is
  trimmed. It applies wherever its step is listed.
- Naming a way twice changes nothing. Ways don't chain: `--or a=b --or b=c` doesn't let c do step a.
- Any way of step 1 starts an attempt, and counts as having started for a person's source. Any of a
  step's ways counts for "(STEP, but too late)".
- An `--or` with no `=`, or whose STEP isn't one of the steps, is a bad command line. So is a STEP, or an
  ACTION of `--or` or `--ignore`, that's empty or only spaces. Only the first bad one is named.

### Detours
- A detour has to be strictly later than the last step. Repeating an earlier step is a detour.
- The ACTION of an `--ignore` isn't trimmed, and a `*` that isn't at its end is an ordinary character.
- An ignored row still does its step, and counts for "(STEP, but too late)". It still links a device,
  gives a source, dates a signup and counts for the report's time, and isn't under "Not counted".
- A row with no action's name can link a device, date a signup or give a source, but isn't a detour.

### People, weeks and sources
- If only one account ever used a device, its anonymous visits after the last sign-in join it too. On a
  shared device, a visit with no next account, or with two at the same instant, is under "Not counted".
- If `--signup` names a step, any of its ways is a signup. If it's only a way of a step, it stands alone.
- A source can be recorded after the first visit. If a file only records it at signup, every source
  shows 100% that far. Of two at the same instant, the one that sorts first wins.
- People who haven't signed up are in the week "no signup", and those with no source in "(unknown)".
  A source whose own name contains "(unknown)" is a real source, and is printed in quotes.

### Times
- Rows after the report's time are left out altogether, so `--as-of` doesn't use later sign-ins. If Bob
  browses on Ann's device before that time, and first signs in after it, Ann gets his steps.
- Without `--as-of`, any date that isn't in the future is believed, even if it gets a warning. An
  `--as-of` after the file's last row is taken as my word that nothing happened since.
- A date alone, in `--as-of` or in the file, is the start of that day.
- A local time that the clocks repeat is read as the earlier one, and one that they skip as the later.
- A Unix time before 1980 is refused, since it may be a date and time such as 202603020930.

### Headings and keys
- Headings, keys and a column's name in an option are trimmed. Case is by Unicode's default rules, so ß
  matches SS, but the Turkish İ doesn't match i, nor ı match I. Accents matter, but not whether they're
  typed as characters of their own.
- If no separator gives a CSV all three required columns, the refusal names a column that's missing
  with the first that gives the most of them.
- A CSV uses one of each field's usual names, even where its cell is empty. A JSON line uses the first
  of all the field's usual names whose value isn't missing.
- If the same heading is there twice, a row takes the first of its values that isn't missing, even if
  an option names it.
- Stepping into a JSON object needs exact keys. If that value is absent or missing, a top-level key that
  matches the whole name, as `"properties.utm_source"` does, is tried before the next usual name. A key
  that's only partly flattened, as in `"context": {"campaign.source": …}`, isn't found.
- A JSON key that matches is read like the exact one, so `"Source": {…}` stops the report, unless an
  earlier choice had a value.

### Cells
- Cells are trimmed. Actions, IDs and sources are then compared exactly, including case.
- An ID or a source of `null`, `\N`, `undefined`, `none`, `nan` or `n/a`, in any case, is missing. The ID
  of zeros is missing only as a device.
- The ID that's given to `--signed-out` is trimmed too, and only affects accounts. So `0` matches the
  JSON number `0`, but not `00` or `0.0`, and `guest` doesn't match `Guest`.

### Warnings
- Missing actions share one warning, which names each once: step by step, each step's ways in order,
  then `--signup`, then each `--ignore` in the order given. A step's own action is named even if its
  other ways are there. It's about the whole file, so rows after the report's time count, and ignored
  actions can be among the commonest that it suggests.
- A row with no action's name isn't an action that `--ignore '*'` covers, so it can't quiet that warning.
- The warning about stray quotes covers the header too. A line break is LF or CR LF, as between rows.
- The 72 hours of the warning about a wrong date include both ends. A row with no clear owner is no
  person, but can be the older row.
- Each spelling of an ID that may mean "signed out" gets its own warning.

### Printing
- A step has a table of ways if it has more than one, even if nobody started.
- The table by both week and source is left out if there's only one week or only one source.
- Percentages include people who are still going, and never round to 0% or 100% unless that's exact.
- Times taken show their two largest units, rounded down.
- A name of over 200 bytes is printed whole, but its line isn't aligned with the rest of the table.
