# Safe Table Change Rehearsal

This is a TCP console for renaming, splitting or dropping a database's columns while old and new
versions of an application run side by side. You describe your tables and versions, and propose a
change. The console says what would break, expands the change into safe stages, and keeps their
checklist, with how far you can still roll back.

It never connects to your database or your deploys, so it knows only what you tell it.

## Running it
Build the server, and start it. It saves what you tell it in the folder that `--data` names.

    stet build
    tmp/main --port 7070 --data data

Then connect from another terminal, and type one command on each line. `HELP` lists them.

    nc 127.0.0.1 7070

## A change from start to end
This session splits the column `name` into `first` and `last`. Your lines are marked `>`. Like each
example here, it starts on an empty server.

**Describe what's running, and propose the change.** The reply says what would break if you made it in
one step, and lists the stages, each with the versions that are in its way.

```
> TABLE users id! name email
OK users has 3 columns

> VERSION v1 READS users.id,name WRITES users.id,name
OK v1 is described, and can run now

> START v1
OK v1 is running

> PROPOSE users SPLIT name first last
OK split users.name into first, last
  Done in one step, it would break running versions:
      v1 reads users.name, which wouldn't exist
      v1 writes users.name, which wouldn't exist
  [ ] add: Add first, last, allowing NULL.
  [ ] write_both: Deploy until every writer writes first, last as well as name.
      v1 writes rows without maintaining users.first,last
  [ ] fill: Fill first, last from name in every row, even one that has a value. Then give first, last any default, index or key that they need.
  [ ] move_reads: Deploy until every reader reads first, last in place of name.
      v1 still reads users.name
  [ ] stop_writes (one-way): Deploy until nothing writes name.
      v1 still writes users.name
  [ ] remove (one-way): Remove name.
  Next: APPROVE users add
  Rollback: nothing to undo
```

**Add the new columns.** For each stage, you approve it, do its work in your own database or deploy, and
then record it as done.

```
> APPROVE users add
OK add is approved. Add first, last, allowing NULL.
  Next: DONE users add
  Rollback: all the way, starting with UNDO users add

> DONE users add
OK add is done
  Next: APPROVE users write_both
  Rollback: all the way, starting with UNDO users add
```

**Deploy a version that writes both.** The stage can't be done while the old version is running.

```
> APPROVE users write_both
OK write_both is approved. Deploy until every writer writes first, last as well as name.
  Next: DONE users write_both
  Rollback: all the way, starting with UNDO users write_both

> VERSION v2 FROM v1 WRITES users.first,last
OK v2 is described, and can run now

> START v2
OK v2 is running

> DONE users write_both
ERR breaks: the running versions aren't ready for that
  v1 writes rows without maintaining users.first,last

> STOP v1
OK v1 is stopped

> DONE users write_both
OK write_both is done
  Next: APPROVE users fill
  Rollback: all the way, starting with UNDO users write_both
```

**Fill the old rows, and move the reads.** At any point, `CHECKLIST` shows where you are, and how far you
would have to roll back to run an earlier version again.

```
> APPROVE users fill
OK fill is approved. Fill first, last from name in every row, even one that has a value. Then give first, last any default, index or key that they need.
  Next: DONE users fill
  Rollback: all the way, starting with UNDO users fill

> DONE users fill
OK fill is done
  Next: APPROVE users move_reads
  Rollback: all the way, starting with UNDO users fill

> APPROVE users move_reads
OK move_reads is approved. Deploy until every reader reads first, last in place of name.
  Next: DONE users move_reads
  Rollback: all the way, starting with UNDO users move_reads

> VERSION v3 FROM v2 READS -users.name users.first,last
OK v3 is described, and can run now

> START v3
OK v3 is running

> STOP v2
OK v2 is stopped

> DONE users move_reads
OK move_reads is done
  Next: APPROVE users stop_writes
  Rollback: all the way, starting with UNDO users move_reads

> CHECKLIST users
OK split users.name into first, last
  [x] add: Add first, last, allowing NULL.
  [x] write_both: Deploy until every writer writes first, last as well as name.
  [x] fill: Fill first, last from name in every row, even one that has a value. Then give first, last any default, index or key that they need.
  [x] move_reads: Deploy until every reader reads first, last in place of name.
  [ ] stop_writes (one-way): Deploy until nothing writes name.
      v3 still writes users.name
  [ ] remove (one-way): Remove name.
  Next: APPROVE users stop_writes
  Rollback: all the way, starting with UNDO users move_reads
      v1 can start again after UNDO users write_both
      v2 can start again after UNDO users move_reads
```

**Stop writing the old column.** This ends the chance of rollback, so `APPROVE` only warns, and you have
to confirm it.

```
> APPROVE users stop_writes
WAIT stop_writes is one-way. users.name will go stale. No stage can be undone after that, and no version that reads it can start.
  Next: CONFIRM users stop_writes
  Rollback: all the way, starting with UNDO users move_reads

> CONFIRM users stop_writes
OK stop_writes is approved. Deploy until nothing writes name.
  Next: DONE users stop_writes
  Rollback: ended when stop_writes was confirmed

> VERSION v4 FROM v3 WRITES -users.name
OK v4 is described, and can run now

> START v4
OK v4 is running

> STOP v3
OK v3 is stopped

> DONE users stop_writes
OK stop_writes is done
  Next: APPROVE users remove
  Rollback: ended when stop_writes was confirmed
```

**Remove the old column.** Its values will be lost, so this needs a confirmation of its own.

```
> APPROVE users remove
WAIT remove is one-way. The values in users.name will be lost for good.
  Next: CONFIRM users remove
  Rollback: ended when stop_writes was confirmed

> CONFIRM users remove
OK remove is approved. Remove name.
  Next: DONE users remove
  Rollback: ended when stop_writes was confirmed

> DONE users remove
OK the change is finished: users id! email first last
```

## Commands
| Command | What it does |
|-|-|
| `TABLE users id! name` | Describes a table, or corrects its description. `!` marks a required column: NOT NULL, with no default. |
| `ADD users avatar bio` | Records that you've added optional columns. Unlike `TABLE`, it works during a change too. |
| `VERSION v1 READS users.id,name WRITES users.id UPDATES orders.total` | Describes a version. `WRITES` lists the columns of the rows that it inserts, and `UPDATES` those that it changes in existing rows. If it has both in a table, each has to keep a change's columns in step by itself. |
| `VERSION v2 FROM v1 READS -users.name users.first` | Describes one by how it differs. `-` takes a column out of that one list. |
| `CHECK v2` | Says whether a version could run now, and if not, why. |
| `START v2`, `STOP v1` | Send `START` before you deploy a version, and `STOP` once its last instance has gone. |
| `PROPOSE users RENAME name full_name`, `… SPLIT name first! last`, `… DROP name` | Rehearses a change, and opens its checklist. Each table can have one, with several parts if you separate them by commas. |
| `CHECKLIST users` | Shows the stages, who is in their way, and how far you can roll back. `[x]` is done, `[>]` is under way and `[<]` is being undone, with the work and the versions that hold up its `UNDONE`. |
| `APPROVE users add`, `DONE users add` | Approve a stage, do its work, and then record it as done. |
| `CONFIRM users stop_writes` | For a one-way stage, `APPROVE` only warns. This gives the go-ahead. |
| `UNDO users fill`, `UNDONE users fill` | The same two steps backward, for the latest stage. |
| `WITHDRAW users` | Gives up a change that has no stage begun, or has been rolled all the way back. |
| `HISTORY users`, `HISTORY users 20` | Shows the last 100 proposals and moves with their times, or those up to a number. |
| `TABLES [name]`, `VERSIONS [name]`, `FORGET TABLE\|VERSION name` | List, show or remove descriptions. |
| `HELP`, `QUIT` | List the commands, or close the connection. |

A reply is a line that begins with `OK`, `WAIT` or `ERR code:`, any number of indented lines, and an
empty line. `WAIT` asks for a confirmation. `ERR` changes nothing, except that `ERR down` says when
it can't be sure. The server closes the connection after that, and after a line that doesn't begin
with a command, so that no later line runs. Nothing is lost by reconnecting.

## Limits to know of
- **A pasted script runs on after most refusals, and a move is for whichever proposal is open.** If a
  mistyped `PROPOSE` is refused, the `APPROVE` and `CONFIRM` lines after it apply to the table's earlier
  proposal. So read each reply before you send the next move.
- **A drop may refuse a version that only updates another column,** even one that `ADD` has just added.
  That happens if all the table's running writers wrote the dropped column at the `PROPOSE`.
- **A drop may refuse an inserter that was stopped at the `PROPOSE`** and leaves the column out, though it
  would have been let through had it been running then. Both of these refusals last until you confirm
  `stop_writes`, or withdraw or replace the proposal.
- **A version that inserts rows of defaults alone can't be described.** With no column in `WRITES`, a
  version is taken not to insert into that table.
- **If the journal in the data folder has been cut short, the server starts without its last commands,**
  and only its log says so.
- **There's no sign-in.** The server listens only on the loopback address, but any user of the machine
  can send it any command.

## The stages
A change goes through these stages in order, and skips those that it has no work for.

| Stage | Once it's approved, a version may | It can't be done while a running version |
|-|-|-|
| `add` the new columns | | |
| `write_both` | write the new columns, along with the old one | is a writer that leaves out a new column |
| `fill` the old rows | | |
| `move_reads` | read the new columns | reads the old column |
| `constraints`: move NOT NULL | | |
| `stop_writes` (one-way, and ends rollback) | leave the old column unwritten | writes the old column |
| `remove` the old column (one-way) | | |

Rollback ends when `stop_writes` is confirmed, and not when it's done, because its work may begin at any
time after that.

After a stage is done, a version that would have held it up can't start, unless you undo the stage.
A checklist ends with a line for each stopped version, which names the move that would let it start
again. That may be an `UNDO`, a `WITHDRAW`, or a move forward if no rollback would do.

### What the console can't check
`fill` also tells you to give the new columns their defaults, indexes and keys, and its `UNDO` to take
them off. That's only a reminder: **the console can't check defaults, indexes or keys,** since all that
it knows of a column is its name and its `!`.

To correct a running version's description you have to stop it, and `START` may then refuse it. So a
one-way stage's warning has a line for each version that `VERSIONS` shows as `described`, and that reads
an old column. For `remove`, inserts and updates count too. Outdated uses (see below) don't.

    app uses d.note, but isn't recorded as running. If it is running, don't confirm.

The line refuses nothing, and **the console can't know what's deployed.** It names a version that you
never deployed too. It doesn't name one that's `stopped` or forgotten, even if that's still running, or
one that you describe after the warning, unless you `APPROVE` again.

### Dropping a column
In a drop, go on writing the column until `stop_writes` is confirmed. Where the console can't tell
whether a version would end those writes, `VERSION`, `CHECK` and `START` add a line of caution. From
the `PROPOSE` on, describing a version again or forgetting it takes away no caution. A version that had
run still counts, as it was then described, until the proposal is withdrawn or replaced, or
`stop_writes` is confirmed.

Whenever a drop's Rollback line says "all the way", it ends with `, but docs.note may be stale` if a
stopped version has the column in `WRITES` and no running one does, or the same for `UPDATES`.
Outdated uses don't count. The warning refuses nothing, and goes only by the versions as
they stand now, so **its absence doesn't mean that the column is up to date.**
- A stale column can go unnoticed. One running version may still write it while another's rows leave
  it out, or its last writer may have been forgotten or described again.
- It can stay stale after the warning has gone. Starting a writer again ends the warning, but doesn't
  mend the rows that were written in the meantime.

## Several columns in one checklist
A change may have any number of *parts*. They share its deploys and its two confirmations.

```
> TABLE users id! email! name fax
OK users has 4 columns

> PROPOSE users RENAME email mail, SPLIT name first! last, DROP fax
OK rename users.email to mail; split users.name into first, last; drop users.fax
  Done in one step, it would break no running version.
  [ ] add: Add mail, first, last, allowing NULL.
  [ ] write_both: Deploy until every writer writes mail as well as email. Deploy until every writer writes first, last as well as name.
  [ ] fill: Fill mail from email in every row, even one that has a value. Then give mail any default, index or key that email has. Fill first, last from name in every row, even one that has a value. Then give first, last any default, index or key that they need.
  [ ] move_reads: Deploy until every reader reads mail in place of email. Deploy until every reader reads first, last in place of name. Deploy until nothing reads fax, but go on writing it.
  [ ] constraints: Make mail, first NOT NULL. Allow NULL in email.
  [ ] stop_writes (one-way): Deploy until nothing writes email, name, fax.
  [ ] remove (one-way): Remove email, name, fax.
  Next: APPROVE users add
  Rollback: nothing to undo
```

Each part is checked against the table as it stands, so a new column can't take a name that another
part removes. No two parts may have the same old column, or the same new one.

The change has each stage that any part has, and every move is for all of them. **A part can't join or
leave once a stage has begun.** To alter the parts, roll all the way back and propose again.

Each part asks of a version what it would ask alone, at that point of the checklist.
- During a deploy, a version may be ahead in one part and behind in another. `DONE` and `UNDONE` wait
  for every part.
- Once `write_both` is done, an insert has to write every part's new columns. An update has to keep in
  step only the parts whose old or new columns it writes.
- Each dropped column has its own rule on who must write it, and its own caution. From `add` on, the
  Rollback line names all that may be stale, as in `, but logins.ip,agent may be stale`.

A one-way stage's warning names every old column. The last `DONE` removes them all, and puts the new
columns at the end of the table, in the proposal's order.

## Adding a column
A plain new column needs no checklist, and doesn't have to wait for one.

```
> TABLE users id! name
OK users has 2 columns

> ADD users avatar bio
OK users has 4 columns

> TABLES users
OK users id! name avatar bio
```

Versions may read and write the columns at once, even those that were described earlier, unless their
use is outdated or tied (see below). An open change stays where it was, and `HISTORY` records nothing.

An `ADD` adds all of its columns or none. It's refused for its syntax first (a `!` or a repeat
included), then for an unknown table, then for the first name that's taken, and last for going over
1,600 columns. **An open change's new columns are taken, and count toward that limit,** though `TABLES`
doesn't show them yet.

## When a name is used again
When a change finishes, every read, insert and update of its removed columns, in every version then
described, becomes *outdated*. A version with an outdated use can't start, however the name comes
back, even if the column was only renamed away and back. Once the name is back, even as a proposed
column, the problem is `o1 reads orders.price, which was removed after it was described`.

`FROM` copies an outdated use as outdated. A `VERSION` line that itself names the use, in the same
list, means today's column, and `-` takes the use away as usual.

When `UNDONE add` removes a change's new columns, every use of them, in every version then described,
is *tied* to the old column that its column came from. You can try again from that old column. But the
use becomes outdated, for good, once a `PROPOSE` would make the name from a different one, or `ADD`
adds it. If a finished change has removed the old column, a later one of its name is a different one.
`FROM` copies a tie, and a `VERSION` line that names the use, in the same list, ends it.

**Nothing else outdates a use.** In these cases, a version is taken to mean whichever column has the
name:
- `TABLE` and `FORGET TABLE` outdate nothing, even if `TABLE` brings back the name of a tied use.
- A proposal that never began ties nothing.
- A change that finished before the console had the first rule outdates nothing, and a rollback that
  was recorded before it had the second ties nothing.

## What's proved
In short, it's proved that no stage or rollback removes a column that a running version uses, that
reads move to a new column only after every writer maintains it and its fill is done, and that no move
ends rollback but your confirmation of `stop_writes`.

The proofs are about what the console records and refuses, given what you tell it. They assume that
the store gives back what was saved. What a reply says, a warning included, is only tested.

The rest of this section gives the details. A version *fits* a table if it can run against it at the
current stage, and "A version that fits", below, says what that rules out. Each rule holds for every
part of a change.

**What's saved.** These are checked at each save. The first rests on that check, and the commands are
proved never to break the other two.
- Every running version fits every table that it uses.
- A running version is never altered or forgotten. It can only stop.
- Once a change has begun, its table changes only by gaining optional columns, or by one *move* that's
  in turn: an `APPROVE`, `CONFIRM`, `DONE`, `UNDO` or `UNDONE`. No command wipes the change, alters its
  parts or skips a stage. Its last move leaves every new column with the `!` that was planned, takes
  away every old one, and leaves the rest as they were.

**Commands.**
- A line is taken for a move only if it spells out that move, table and stage, and the command that
  runs is the one that was parsed. It's reported as carried out only after the store has taken it.
- A command changes no table or version but the one that it names. A move is the one that was
  typed, a plan has just the parts that were proposed, and only `START` and `STOP` alter what's
  running.
- A move ends rollback only if it confirms `stop_writes`. Each one-way stage begins only by its own
  `CONFIRM`, after its own `APPROVE`, and a stage is done only after it's approved.
- Adding one read, insert or update to a version's description, or taking one away, alters no other.

**Added columns.**
- An `ADD` that's accepted adds all of its columns, as optional ones. It alters no other column, and
  leaves the change and its checklist as they were.
- A version that fitted the table still does.
- An added column is neither an old nor a new column of the open change. It's still there after each
  of that change's moves, forward or back, and after a `WITHDRAW`.

**Outdated uses, ties and stale columns.**
- A use becomes outdated just when a change that removes its column finishes, or when it's tied and
  its name is added by `ADD`, or proposed from another old column. It stays so through every command,
  and so does its copy by `FROM`, until a `VERSION` line names it in the same list, or the version is
  described afresh or forgotten.
- A use that isn't outdated is tied just when `UNDONE add` removes its column. The tie lasts in the same
  way, or until the use is outdated. No open change makes a tied use's name from another old column.
- A version with an outdated use doesn't fit, and `START` refuses it.
- While a drop can be rolled back, its column counts as "may be stale" just when only stopped versions
  insert it, or only stopped versions update it. Outdated uses don't count.
- While a drop can be rolled back, describing a version again or forgetting it doesn't alter which
  inserts and updates of the column count as having run. The column is found to be at risk for any
  version that lacks one of those. That a reply then has the caution is only tested.

**A version that fits.**
- It doesn't use the old column once its removal is confirmed, or a new column before it's added or
  while a rollback removes it.
- It doesn't read a new column until the fill is done. From when the fill begins until the change ends,
  its inserts write every new column. Its updates write all of a part's new columns if they write any
  of that part's, old or new.
- It writes every required column when it inserts. It may leave out a required old one only after
  rollback has ended.
- It writes the old column in any insert or update that writes one of its new ones, while rollback is
  open.
- It goes on writing a column that's being dropped, while rollback is open, in two cases. If every running
  version's inserts wrote the column at the `PROPOSE`, its inserts do. If the table had running writers
  then, and they all wrote the column, it inserts or updates the column, or writes nothing in the table.

**It isn't proved that a column that's being dropped stays up to date.** Other ways to stop writing it
are allowed, with at most a caution or a warning. There may be neither if its last writer was
forgotten or described again before the `PROPOSE`.

**What's let through.** It's proved that the rules allow these. That the server then carries out the
command is only tested.
- A version fits just when it uses only columns that exist, has no outdated use, inserts the required
  columns and keeps to the stages and rules above. It may start just when it isn't running and fits
  every table.
- A table can take an `ADD`'s columns just when no name is taken and they're within the limit.
- While rollback is open, a change that has begun always has a move back toward the start. A running
  version can hold up only the `DONE` or `UNDONE` of a deploy, and never an `UNDO`.

## What's only tested
Tests check each of these, but no proof does.

**Reading a line.**
- Every line but a move is parsed as this page says. That covers which columns a `TABLE`, `ADD`,
  `VERSION` or `PROPOSE` line names, and the refusal of one that's listed twice.
- A version's description is put together from all of its line, and from what `FROM` copies.
- Added columns, parts and their columns keep the order of their line, and `ADD`'s refusals come in the
  order above.
- A change leaves the table a column.

**Replies.**
- Each reply has the right words. That includes each stage's instruction, the lists of what would break,
  what `CHECK` says, and the examples on this page.
- A one-way stage's warning names every old column, and each described version that it would harm.
- An outdated use gets only its own problem, and problems keep the description's order.
- `CHECK`, `VERSION` and the checklists agree with `START` about an outdated use, for each way that a
  name can go and come back.
- A version's problems and cautions are those that each part would give alone. A test compares them
  for random parts and versions, forward and back through the checklist.
- A stopped version can start again just when its line says. A test makes each move and tries `START`,
  for every version of a small table at each point of a drop, a rename, a split, and a drop with a
  rename.
- A drop gives its cautions, and they last until the proposal goes or `stop_writes` is confirmed. One
  test has each kind of version replace each other kind, and another checks them after random commands.
- Every reply with a Rollback line has the warning of a stale column just when it should.

**The whole server.**
- A fair command is accepted, and in good time at the largest sizes. The very largest are in
  slow/many_changes.py, which is run by hand.
- No version ever reads a stale value. Two tests type random commands against a pretend database. One
  goes deep into a single change, and the other uses every command that changes anything, on two tables.
- What's recorded survives crashes and races. A crash keeps all of an `ADD` or none, and all of a
  change's parts or none.
- The history holds each proposal and move. That it's never rewritten is checked at each save.
- A change that an earlier release saved carries on.

## The code
The modules are in src/. `stet prove` checks the proofs, `stet test --scripts` runs the tests, and
AGENTS.md says which file has the tests of what.

- `main` starts the server, and `talk` handles a connection. `protocol` parses its lines, with the
  `names` that they may have, and `console` carries them out as `commands` specifies.
- `plans` and `wording` put the results into words. `reply` gives a reply its shape, and `refusal` has
  the codes that follow `ERR`.
- `checklist` has the order of the stages. `tables` has a table, its change and what each stage asks of
  a version, `problems` lists the ways to fall short of that, and `guarantees` has what follows from it.
- `versions` has what a version reads and writes, and `lineage` tells apart the columns that have had
  one name.
- `state` is what's saved, and `transitions` is how that may change. The parts of `state` are in
  src/state/:
  - `table_edits` and `version_edits` make the changes, and `history` records the proposals and moves.
  - `fitting` says whether versions fit their tables, and what would break.
  - `reuse` says when a use is outdated or tied.
  - `drops` has all of a drop's bookkeeping: who must go on writing, the cautions and the stale columns.
