# Notes

## Rules that must always hold
Each of these holds for every part of a change, whatever its other parts are, and also after a crash.

1. No approved stage removes a column that a running version uses, and nor does a rollback.
2. Reads move to a new column only after every writer maintains it and the old rows are filled.
3. A step that ends the chance of rollback needs its own confirmation. No confirmation ends rollback
   for a column, or lets it be removed, unless its warning named that column.
4. While the checklist says that I can roll back, I can: the old column is there and up to date. The
   one gap, here and in rule 3, is a drop whose writes I end early, despite any caution.
5. In a drop, I'm never offered rollback without a warning while only stopped versions insert the
   column, or only stopped versions update it.
6. While a drop can be rolled back, describing one version again or forgetting it never takes a
   caution away from another.
7. I'm never told that a version may start if:
   - it would break, or would undo a stage's work;
   - it uses a column that a change removed after that use was described; or
   - a use that's tied to one old column would now mean a column made from another, or one that `ADD`
     added.
8. A version counts as running, just as I described it, until I stop it.
9. A stage that the console said it recorded is still recorded after a crash.
10. A change under way moves only as I tell it to, and its parts move together: I never get some of
    them finished or rolled back without the rest. It ends with the columns that I proposed, along
    with any that I've added since.
11. An `ADD` adds all of its columns or none. They're still there after the open change is finished,
    rolled back or withdrawn.

## Other rules
These are the rules that neither SPEC.md nor README.md gives.

### Lines and limits
- A table's or column's name is 1 to 64 ASCII letters, digits or `_`, and a version's may have `.-+` too.
  Names are compared exactly, so `Name` isn't `name`. Keywords and stages may be in either case.
- The limits are 1,000 tables, 1,600 columns in a table (with every part's new ones), 200 versions,
  10,000 reads and writes in a version, and 128 KiB in a line. A longer line closes the connection, as
  does an hour of silence.
- A command whose connection is lost may still be recorded, even a moment after reconnecting.

### Tables and proposals
- Describing a table again, or forgetting it, is refused while the table has a change, or if that would
  break a running version.
- An `ADD` is refused for a bad name or a `!` before a repeat, wherever they are in the line.
- A renamed column stays required if it was. A split's new columns are required only where marked `!`.
- `PROPOSE` replaces an earlier proposal that has no stage begun.
- A proposal is refused for the first of these faults that it has:
  1. A part is empty or malformed. The parts are read from left to right, and a `SPLIT`'s own repeat, or
     its having over 1,600 new columns, is refused as soon as that part is read.
  2. Two parts list the same old column, or the same new one.
  3. The table is unknown, or its change has begun.
  4. A part's old column is missing, or one of its new names is taken, so a split can't keep its old
     column. The first such part is the one that's refused.
  5. The change would leave the table no column, or give it too many.

### Versions
- Each `READS`, `WRITES` or `UPDATES` needs columns of its own.
- A version inserts rows in a table for as long as it has a column in `WRITES` there. If `UPDATES`
  names none of a part's columns, any updates of those are taken to write what `WRITES` lists.
- A version may name tables and columns that don't exist yet, but can't start until they do. It means
  the next column to have the name, even if a change or a rollback has removed an earlier one. So it
  isn't tied if it's described after `UNDONE add`, even while that proposal is still open.
- An outdated use gets only its own problem, at every stage, even while its name is unknown. A version
  that inserts rows is still held to the new columns and the required ones.
- Describing a stopped version again takes it off the list of versions to go back to, until it has run
  again.

### Checklists
- If no running version inserted rows at a drop's `PROPOSE`, later inserts have to write the column, just
  as if all of them had.
- A version that a drop lets start gets a caution for each dropped column that it writes less of than a
  version that has run. For that, an outdated use counts too.
- A warning waits for its `CONFIRM` across connections and restarts. An `UNDO` cancels it.
- `APPROVE` on a stage that's being undone turns it forward again.
- A stopped version's line names the first move that lets it start: going back, then `WITHDRAW`, and
  only then going forward. Running versions may have to stop on the way. "Can't start again" means at no
  point of this change, though `ADD` or `TABLE` may let it.
- History is kept for good, even for a forgotten table. It doesn't record warnings, starts or stops.

### Lists in a reply
- A problem names up to 20 columns, and counts the rest, and so does a warning's line about a version.
  Those lines are in order of name. A warning's first line and the Rollback line name every column.
- Titles, instructions, warnings, cautions and a stage's problems list columns in the proposal's
  order. Columns that wouldn't exist, or are outdated, are in the order of the version's description.
