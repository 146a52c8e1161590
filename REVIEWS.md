# Reviews

## 2027-01-07, a second review, at ab10c12
This looked where the review below didn't. It found two small bugs in reading a CSV, and a wider case of
that review's bug, which is still open. None was found in the counting. Each file here was run as
`tmp/main FILE a b --within 1d`.

### The open bug needs no option: `_timestamp` is read in place of `timestamp`
    _timestamp,timestamp,event,user_id
    2025-04-01,2025-03-03,a,ann
    2025-04-01,2025-03-20,b,ann
    2025-04-01,2025-03-20,x,bob

- **The right answer** is "0 completed (0%), 1 dropped out". README.md says that the time is in
  `timestamp`, where Ann took 17 days. Swapping the first two columns gives that answer.
- **It printed** "1 completed (100%)", as of 2025-04-01, with no warning and exit code 0.

Likewise, an earlier `_source` column is read in place of `source`. NOTES.md allows this, but I doubt
that an owner would. A fix for named columns alone would leave it.

### Bug: a heading with a no-break space or a tab after it is overlooked
    printf 'timestamp,event,user_id,source\xc2\xa0\n2025-03-03,a,ann,ads\n2025-03-03,b,ann,\n'

- **The right answer** has Ann under the source `ads`. NOTES.md says that cells are trimmed, and that
  headings match whatever their spaces. The same character is trimmed from a row's cell.
- **It printed** her under "(unknown)", with no warning and exit code 0. After `anonymous_id`, that
  character stops visits from joining their accounts, and they're reported as rows with no ID.

NOTES.md also says that headings match whatever their case, but `--event-column événement` is refused
for the heading `Événement`. Giving the exact heading works.

### Bug: a valid CSV with a comma in a heading is refused, or not, by the order of its rows
    timestamp;event;user_id;Name, address
    2025-03-03T09:00:00Z;a;ann;"Lee, Ann
    1 High St, Leeds
    Yorkshire, UK"
    2025-03-03T09:05:00Z;b;ann;

- **The right answer** is "1 person started: 1 completed (100%)", which it prints if the two rows are
  swapped. NOTES.md allows semicolons, and rule 6 says that the order of the rows doesn't matter.
- **It printed** `there's no column called "timestamp"`, and exited with 1. The message suggests
  `--time-column`, which doesn't help, and no option names the separator.

It needs neither quotes nor a short file. With the last heading `Street, city, region, zip, country`, a
thousand rows that end in `;Paris, France` and one that ends in `;` are refused if that one is last,
and read if it's first. Files with tabs or bars are refused in the same way.

### More gaps for the owner to decide
Each was seen in the built program, and none gets a warning.
- **One ID in two spellings** is two people, as with `42` and `42.0`, even as JSON numbers. And long IDs
  that a spreadsheet has rounded to the same `1.23457E+15` are one person.
- **An account that's really called `Nan`** is signed out. If Bob then uses her device, he gets her step 1,
  and the two are one person who completed.
- **JSON lines that spell a key differently** lose that value. A step under `eventName`, among lines that
  use `event`, makes a dropout and isn't under "Not counted". Bob's `userID`, after Ann's `userId` on
  the same device, makes them one person.
- **`7d` is 168 hours, even when the clocks change.** With `--zone America/New_York` and dates alone,
  2025-10-23 to 10-30 completes, but 10-30 to 11-06 is a dropout.
- **A `source` column hides `utm_source`** in a CSV, even if it's empty on every row. In JSON,
  `"source":"web"` hides `"utm_source":"ads"`.
- **A source that's logged a millisecond after signing up,** when that's step 1, is "(unknown)".
- **A long funnel is slow on people who repeat step 1.** For 1,000 people with 1,000 rows each, one step
  listed 10 times took 2 s, 30 times 13 s, and 100 times 154 s. I doubt that anyone lists 100.

### What was tried
- 598 time zones against Python's, around each change of the clocks from 2005 to 2024, and at the edges of
  weeks. All agreed but Moldova's two, from 2022 on, which looks like a difference in the zones' data.
- 12,000 valid CSVs with separators, quotes and line breaks in their headings and cells. 307 were refused,
  and the rest were counted rightly. The refusals that I read all had a separator or line break in a heading.
- Every Unicode character in a source. No table broke, and no control character was printed.
- Odd JSON under `properties`, spellings of `--within`, and options before the file. A TSV with an
  unquoted `27" monitor`, or a `utm_source` that's a JSON list, stops the report and names the line.
- Input that arrives after two minutes, and output that isn't read for as long. A 4.5 GB CSV, from a file
  and a pipe, and 4.7 GB of JSON Lines (14 s each). One device with 500,000 accounts, one account with a
  million devices, a million people in 50,000 weeks, and a 100 MB cell (7 s at most).

## 2027-01-07, at 4bd6a72
One bug was found, in choosing a CSV's columns. None was found in `--ignore` or in the counting.

### Bug: a column that I name exactly loses to an earlier one that differs by an underscore
    _id,timestamp,event,id
    r1,2025-03-03T09:00:00Z,a,ann
    r2,2025-03-03T09:05:00Z,a,ann
    r3,2025-03-03T09:10:00Z,b,ann

Run `tmp/main FILE a b --within 1d --account-column id`.
- **The right answer** is "1 person started: 1 completed (100%)". The option names the column `id`,
  where every row is Ann's, and each person counts once. The same rows give that answer as JSON Lines,
  or with the first and last columns swapped.
- **It printed** "2 people started: 0 completed (0%), 0 dropped out, 2 still going", with no warning and
  exit code 0. It took the rows' own IDs, in `_id`, for the accounts.

Likewise, with the header `_id,_type,timestamp,type,user_id`, `--event-column type` reads `_type`. Nobody
starts, though there the warning about missing actions does appear. Exports from MongoDB and
Elasticsearch have such headings. NOTES.md lets headings match whatever their underscores, but an owner
wouldn't want that to overrule the exact heading that she gave, and no option gets her that column.

### Gaps for the owner to decide
Each was seen in the built program, and none gets a warning. All but the first are in README.md or NOTES.md.
- **A stand-in for a device** merges visitors. Three anonymous visits with the device ID `0`, or
  `00000000-0000-0000-0000-000000000000`, are one person. `--signed-out` doesn't cover devices.
- **A stand-in for an account** that isn't on the list, such as `unknown` or `0.0`, merges them too.
- **Accounts under another heading:** if just one row has a `user_id`, then Ann's step 1 and Bob's step
  2 on one device, told apart only by `email`, are one person who completed.
- **A JSON visitor** with an `anonymous_id` on one line, and only a `device_id` on another, counts twice.
- **Two people's rows dated a year late** move the report's time, and make a dropout of someone who's
  still going. So does an `--as-of` that's later than the export.
- **`--as-of` on a shared device** gives Ann the step that Bob did there, if he first signs in after
  that time. She's shown as having completed.
- **The hour that the clocks repeat:** with `--zone America/New_York`, step 1 at `2025-11-02 01:50` and
  step 2 twenty minutes later, at `01:10`, make a dropout.
- **Two pairs of stray quotes** can lose a row. After `TIME,"x,v,d",,"g`, the line `TIME,b,u,d",h` is
  swallowed, and u becomes a dropout.
- **Detours can be missed.** In a file with dates alone, an import_failed on the day of the last step
  isn't one. Nor is one that follows a second, equally far attempt. Both people are shown under
  "(nothing more within the limit)".
- **An ignored action still does its step,** though the ticket says "as if its rows had no action's
  name". This is the open question in NOTES.md, and the program does what it says there.

### What was tried
- 20,000 random files against a separate brute-force model, comparing every line of the report after
  the first. They mixed ties, shared devices, `--or`, `--ignore`, `--signup`, `--as-of`, `--detours`, four
  zones, JSON, and CSV with each separator and awkward cells. All agreed.
- 36 spellings of a time, the years 0 and 9999, odd limits, blank and odd options, control characters,
  odd JSON values, other line endings and encodings, and a file that's cut short or given twice.
- Links, pipes, a folder, a full disk, and the report piped back in.
- Ten million rows (11 s), 500,000 distinct sources and actions (4 s, or 5 s with 500 patterns, and 12 s
  with 30 steps of 31 ways), one person with a million rows, 5,000 columns, and very deep or wide JSON.
