# Notes

## Rules that must always hold
1. Each person counts once, however many devices, attempts or repeated rows they have.
2. No step has more people than the one before it.
3. Someone whose time limit hasn't run out is never called a dropout.
4. A device shared by two accounts never merges them into one person.
5. Each person gets credit for their furthest valid attempt: steps that they really did, in order,
   within the limit, over every choice of ways.
6. The order of the file's rows changes neither the report nor whether the file is accepted.
7. No row is left out without my being told, but for the limit on stray quotes in README.md.
8. A warning changes neither the report nor the exit code.
9. `--signed-out` gives exactly the report that I'd get by emptying those account cells.
10. Each person who reached a step is on exactly one of its ways, which they really did at that time,
    so the lines add up to the table of steps.
11. Adding an `--or` never lowers the number of people who reach any step.
12. Without `--or`, a step's only way is its own action, and no report or warning mentions ways.
13. An ignored action is never listed as a detour.
14. Ignoring one action never changes how many dropouts did another detour.
15. A column that I name exactly is the one that's read, wherever it is in the header.
16. Two accounts on one device stay two people, however the case, spaces or inner underscores of their
    keys differ. The exception is a key that I name exactly, which is the only one that's read on a line
    that has it, even where it's `null`.

## Other rules
- A step at the last instant of the limit counts, and at that instant the person is still going.
- Different steps at the same instant count as being in order. But one action at one instant never does
  two steps of an attempt, even if its row is repeated. A step that's listed twice needs two different
  times, whichever ways do it.
- Someone whose furthest attempt has run out, while a shorter one still has time, counts at their
  furthest step, as still going.
- Of equally far attempts, the earliest gives the times, ways and detours: by the time of step 1, then
  of step 2, and so on. If all the times tie, the earlier listed way wins, where they first differ.
- Neither half of an `--or` is trimmed. An ACTION of only spaces is blank, as a STEP is. Of several bad
  ones, only the first is named.
- The ACTION of an `--ignore` isn't trimmed either, and is blank if it's only spaces.
- Missing actions share one warning, which names each once: step by step, each step's ways in order,
  then `--signup`, then each `--ignore` in the order given. It's about the whole file, so rows after
  the report's time count, and ignored actions can be among the commonest that it suggests.
- A row with no action's name isn't an action that `--ignore '*'` covers, so it can't quiet that warning.
- The tables of ways are printed even if nobody started.
- A detour has to be strictly later than the last step. Repeating an earlier step is a detour, unless
  that action is ignored.
- An anonymous visit on a shared device goes to the next account that's seen there. If there's none,
  or two at the same instant, it's left out, and the report says how many rows that cost.
- If only one account ever used a device, its anonymous visits after the last sign-in join it too.
- Rows after the report's time are left out altogether, so `--as-of` doesn't use later sign-ins. If Bob
  browses on Ann's device before that time, and first signs in after it, Ann gets his steps.
- `--as-of` is optional. Without it, rows dated in the future are left out, and any other date is
  believed, even if it gets a warning.
- For the warning about a wrong date, a row with no clear owner is no person, but can be the older row.
- `--as-of` can't be in the future. A date alone, there or in the file, is the start of that day. An
  `--as-of` after the file's last row is taken as the user's word that nothing happened since.
- A local time that the clocks repeat is read as the earlier one, and one that they skip as the later.
- A row that can't be read stops the report.
- A file that has user IDs, and a row with only an `account_id`, is refused without `--account-column`.
- A Unix time before 1980 is refused, since it may be a date and time such as 202603020930.
- Cells are trimmed. Actions, IDs and sources are then compared exactly, including case.
- An ID or a source of `null`, `\N`, `undefined`, `none`, `nan` or `n/a`, in any case, is missing.
- The ID that's given to `--signed-out` is trimmed too. Each spelling of a likely placeholder gets its
  own warning, unless it's only in rows after the report's time.
- A row with no action's name can link a device, date a signup or give a source, but isn't a detour.
- The report doesn't list the columns that it used.
- If no separator gives a CSV all three required columns, the refusal goes by the first that gives the
  most of them.
- A column's name in an option is trimmed, as a heading is.
- Case in headings is by Unicode's default rules. So ß matches SS, but the Turkish İ doesn't match i,
  nor ı match I. An accent matches whether or not it's typed as a character of its own.
- The warning about stray quotes covers the header too. A line break is LF or CR LF, as between rows.
- A CSV uses one of each field's usual names, even where its cell is empty. A JSON line uses the first
  of all the field's usual names whose value isn't missing. That includes `anonymous_id` and
  `device_id`, even if it counts a visitor twice.
- The exact spellings are `user_id` and `anonymous_id`, so `userId` is only one of the others.
- A JSON key that matches is read like the exact one, so `"Source": {…}` stops the report, unless an
  earlier choice had a value.
- If the same heading is there twice, a row takes the first of its values that isn't missing, even if
  an option names it.
- A signup is the first row that carries the person's account ID, unless `--signup` names an action.
  If that's a step, any of its ways is a signup. If it's only a way of a step, it stands alone.
- A person's source is the first that's recorded, even after their first visit, unless by then they had
  both signed up and started. If a file only records it at signup, every source shows 100% that far.
- People who haven't signed up are in the week "no signup", and those with no source in "(unknown)".
  Of two sources at the same instant, the one that sorts first wins.
- A source whose own name contains "(unknown)" is a real source, and is printed in quotes.
- The table by both week and source is left out if there's only one week or only one source.
- Percentages include people who are still going, and never round to 0% or 100% unless that's exact.
- Times taken show their two largest units, rounded down.
- A name of over 200 bytes is printed whole, but its line isn't aligned with the rest of the table.
