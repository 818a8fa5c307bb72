# Notes

## Open questions
- Is a column that has taken a removed column's name "a different old column"? Say that
  `RENAME name label` is rolled back, `name` is dropped, and another `name` is added. The console takes
  that for a different one, which is the safer reading, so `RENAME name label` outdates the tied uses.

## Rules that must always hold
Each of these holds for every part of a change, whatever its other parts are.

1. No approved stage removes a column that a running version uses, and nor does a rollback.
2. Reads move to a new column only after every writer maintains it and the old rows are filled.
3. A step that ends the chance of rollback needs its own confirmation.
4. While the checklist says that I can roll back, I can: the old column is there and up to date. The
   one gap, here and in rule 3, is a drop whose writes I end early, despite any caution.
5. I'm never told that a version may start if it would break, or would undo a stage's work.
6. A stage that the console said it recorded is still recorded after a crash.
7. A change under way moves only as I tell it to, and ends with the columns that I proposed, along
   with any that I've added since.
8. A version counts as running, just as I described it, until I stop it.
9. I'm never told that a version may start if it uses a column that a change removed after that use
   was described, also after a crash.
10. In a drop, I'm never offered rollback without a warning while only stopped versions insert the
    column, or only stopped versions update it.
11. No confirmation ends rollback for a column, or lets it be removed, unless its warning named that
    column.
12. A change's parts move together, also after a crash: I never get some of them finished or rolled
    back without the rest.
13. A column that I've added is still there after the open change is finished, rolled back or
    withdrawn, and after a crash.
14. An `ADD` adds all of its columns or none.
15. I'm never told that a version may start if a use that's tied to one old column would now mean a
    column made from another, or one that `ADD` added, also after a crash.
16. While a drop can be rolled back, describing one version again or forgetting it never takes a
    caution away from another, also after a crash.

## Other rules
- A part's "every writer" is any running version that inserts rows into the table, or that writes the
  part's old column or a new one. An inserter counts even if it leaves the old column out, since a
  default may fill that in. A version that only updates other columns doesn't count.
- Rollback ends when `stop_writes` is confirmed, and not when it's done, because the work may begin
  at any time after that. `remove` needs a confirmation too, since the values are lost.
- There's no sign-in, and the server listens only on the loopback address.
- Names are compared exactly, so `Name` isn't `name`. Keywords and stages may be in either case.
- A table's or column's name is 1 to 64 ASCII letters, digits or `_`. A version's may have `.-+` too.
- A renamed column stays required if it was. A split's parts are required only where marked `!`.
- Each part is checked against the table as it stands. A new column can't have the name of an existing
  one, so a split can't keep its source, and no part can take a name that another removes.
- No two parts may have the same old column, or the same new one, and no part may be empty.
- A change has to leave the table a column.
- A proposal with several faults is refused for its syntax first, then for a name that's listed twice,
  then for the first part that doesn't suit the table, and last for leaving no column or too many.
- `PROPOSE` replaces an earlier proposal that has no stage begun, unless it's refused.
- Describing a table again is refused if that would break a running version, or while the table has
  a change.
- For `ADD`'s refusals, a table already has its change's new columns from the `PROPOSE` on, though
  `TABLES` doesn't show them. Their names are taken, since a rollback removes them, and they count
  toward the limit.
- An `ADD` is refused for a bad name or a `!` before a repeat, wherever they are in the line.
- A version that writes only an added column is a writer like any other, so a drop may require it to
  write the dropped column too.
- Each `READS`, `WRITES` or `UPDATES` needs columns of its own.
- A version may name tables and columns that don't exist yet, but can't start until they do.
- A version that's described after a removal, while the name is unknown, means the next column to
  have that name. One that's described after `UNDONE add` isn't tied, even if the proposal is still open.
- An outdated use gets only its own problem, at every stage, even while its name is unknown. A version
  that inserts rows is still held to the new columns and the required ones. `VERSIONS` shows an
  outdated use like any other.
- A running version can't be described again or forgotten. Describing a stopped one again takes it
  off the list of versions to go back to, until it has run again.
- A version inserts rows in a table for as long as it has a column in `WRITES` there. If `UPDATES`
  names none of a part's columns, any updates of those are taken to write what `WRITES` lists.
- Inserts have to write a required old column until `stop_writes` is confirmed, though the
  `constraints` stage has let it be NULL.
- Until `stop_writes` is confirmed, each drop goes by what was running at the `PROPOSE`. If all
  inserts wrote its column, or there were none, later inserts have to. If the table had writers and
  all of them wrote it, later writers have to. Any other version that writes less of it than one that
  has run may start, with a caution for each such column. For that, an outdated use counts too.
- A warning waits for its `CONFIRM` across connections and restarts. An `UNDO` cancels it.
- A command whose connection is lost may still be recorded, even a moment after reconnecting.
- `APPROVE` on a stage that's being undone turns it forward again.
- A stopped version's line in a checklist names the first move that lets it start: going back, then
  `WITHDRAW`, and only then going forward. Running versions may have to stop on the way. "Can't start
  again" means at no point of this change, though `ADD` or `TABLE` may let it.
- History is kept for good, even for a forgotten table. It doesn't record warnings, starts or stops.
- A problem names up to 20 columns, and counts the rest, and so does a warning's line about a version.
  Those lines are in order of name. A warning's first line and the Rollback line name every column.
- Titles, instructions, warnings, cautions and a stage's problems list columns in the proposal's
  order. Columns that wouldn't exist, or are outdated, are in the order of the version's description.
- The limits are 1,000 tables, 1,600 columns in a table (with every part's new ones), 200 versions,
  10,000 reads and writes in a version, and 128 KiB in a line. A longer line closes the connection, as
  does an hour of silence.
