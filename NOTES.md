# Notes

## Open questions
SPEC.md is a short brief, so these were decided here. The owner may want them otherwise.

- **Whose is an anonymous visit on a shared device?** It goes to the next account that's seen on
  that device. If there's no next account, or two at the same instant, it's left out, and the report
  says how many rows that cost. Guessing could credit one person with another's step, and calling
  it a new visitor could count someone twice.
- **When is "now"?** It's the file's latest row, and not the clock, since the file can't show what
  people did after it was exported. Rows dated in the future are left out, so that one wrong clock
  can't run out everyone's time.
- **Is someone a dropout if their furthest attempt has run out, but a shorter one hasn't?** No. They
  count at their furthest step, as still going.
- **What is a signup, if it isn't the first step?** It's the first row that carries the person's
  account ID, unless `--signup` names an action.

## Rules that must always hold
1. Each person counts once, however many devices, attempts or repeated rows they have.
2. No step has more people than the one before it.
3. Someone whose time limit hasn't run out is never called a dropout.
4. A device shared by two accounts never merges them into one person.
5. Each person gets credit for their furthest valid attempt: steps that they really did, in order,
   within the limit.
6. The order of the file's rows doesn't change the report.
7. No row is left out without my being told.
