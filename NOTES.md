# Notes

## Open questions
SPEC.md is a short brief, so these are decisions that the owner may want to change.

- **Who is "every writer"?** Any running version that inserts rows into the table, or that writes
  the old column or a new one. An inserter counts even if it leaves the old column out, since a
  default may fill that in. A version that only updates other columns doesn't count.
- **Which step "ends the chance of rollback"?** Two are treated so. When writes to the old column
  stop, it goes stale, and when it's removed, its values are lost. Rollback ends at the first
  confirmation, and not when that stage is done, because the work may begin at any time after it.
- **Who may connect?** The brief has one engineer and no accounts, so there's no sign-in, and the
  server listens only on the loopback address.

## Rules that must always hold
1. No approved stage removes a column that a running version uses, and nor does a rollback.
2. Reads move to a new column only after every writer maintains it and the old rows are filled.
3. A step that ends the chance of rollback needs its own confirmation.
4. While the checklist says that I can roll back, I can: the old column is there and up to date.
5. I'm never told that a version may start if it would break, or would undo a stage's work.
6. A stage that the console said it recorded is still recorded after a crash.
