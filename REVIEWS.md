# Reviews

## 2027-01-07, at 4bd6a72
One bug was found, in choosing a CSV's columns. None was found in `--ignore` or in the counting.

### Bug: a column that I name exactly loses to an earlier one that differs by an underscore
    _id,timestamp,event,id
    r1,2025-03-03T09:00:00Z,a,ann
    r2,2025-03-03T09:05:00Z,a,ann
    r3,2025-03-03T09:10:00Z,b,ann

Run `tmp/main FILE a b --within 1d --account-column id`.
- **The right answer** is "1 person started: 1 completed (100%)". The option names the column `id`,
  where every row is Ann's, and each person counts once. The same rows give that answer as JSON Lines,
  or with the first and last columns swapped.
- **It printed** "2 people started: 0 completed (0%), 0 dropped out, 2 still going", with no warning and
  exit code 0. It took the rows' own IDs, in `_id`, for the accounts.

Likewise, with the header `_id,_type,timestamp,type,user_id`, `--event-column type` reads `_type`. Nobody
starts, though there the warning about missing actions does appear. Exports from MongoDB and
Elasticsearch have such headings. NOTES.md lets headings match whatever their underscores, but an owner
wouldn't want that to overrule the exact heading that she gave, and no option gets her that column.

### Gaps for the owner to decide
Each was seen in the built program, and none gets a warning. All but the first are in README.md or NOTES.md.
- **A stand-in for a device** merges visitors. Three anonymous visits with the device ID `0`, or
  `00000000-0000-0000-0000-000000000000`, are one person. `--signed-out` doesn't cover devices.
- **A stand-in for an account** that isn't on the list, such as `unknown` or `0.0`, merges them too.
- **Accounts under another heading:** if just one row has a `user_id`, then Ann's step 1 and Bob's step
  2 on one device, told apart only by `email`, are one person who completed.
- **A JSON visitor** with an `anonymous_id` on one line, and only a `device_id` on another, counts twice.
- **Two people's rows dated a year late** move the report's time, and make a dropout of someone who's
  still going. So does an `--as-of` that's later than the export.
- **`--as-of` on a shared device** gives Ann the step that Bob did there, if he first signs in after
  that time. She's shown as having completed.
- **The hour that the clocks repeat:** with `--zone America/New_York`, step 1 at `2025-11-02 01:50` and
  step 2 twenty minutes later, at `01:10`, make a dropout.
- **Two pairs of stray quotes** can lose a row. After `TIME,"x,v,d",,"g`, the line `TIME,b,u,d",h` is
  swallowed, and u becomes a dropout.
- **Detours can be missed.** In a file with dates alone, an import_failed on the day of the last step
  isn't one. Nor is one that follows a second, equally far attempt. Both people are shown under
  "(nothing more within the limit)".
- **An ignored action still does its step,** though the ticket says "as if its rows had no action's
  name". This is the open question in NOTES.md, and the program does what it says there.

### What was tried
- 20,000 random files against a separate brute-force model, comparing every line of the report after
  the first. They mixed ties, shared devices, `--or`, `--ignore`, `--signup`, `--as-of`, `--detours`, four
  zones, JSON, and CSV with each separator and awkward cells. All agreed.
- 36 spellings of a time, the years 0 and 9999, odd limits, blank and odd options, control characters,
  odd JSON values, other line endings and encodings, and a file that's cut short or given twice.
- Links, pipes, a folder, a full disk, and the report piped back in.
- Ten million rows (11 s), 500,000 distinct sources and actions (4 s, or 5 s with 500 patterns, and 12 s
  with 30 steps of 31 ways), one person with a million rows, 5,000 columns, and very deep or wide JSON.
