# Reviews

## 2027-01-09, at e23b594
One bug could mislead a user about rollback, and two are cosmetic. No command lost data, panicked or
let a stage break a running version.

### What I tried
All of it was against the built server.
- 120 random sessions of up to 400 commands on two tables, with kills. `CHECK`, `START` and the
  checklist agreed, a refusal changed nothing, and every query answered alike after a restart.
- Eight callers racing overlapping `ADD`s against two that finish a change, and 25 kills among `ADD`s.
- Keywords as names, a line cut off by a closed connection, CRLF, bytes that aren't UTF-8, lines at
  the limit, 20,000 lines at once, and the server's own output as input.
- A second server on the same data (also by a link), a folder replaced while in use, a journal that's
  damaged or cut short, and a change that the first release saved.
- 1,000 tables with the widest split or drop, under 200 versions. The slowest reply took 4.3 s.

### Bugs
**1. A drop gives no caution once the column's writer has been described again or forgotten.**

    TABLE docs id! body note
    VERSION app UPDATES docs.body,note
    VERSION job UPDATES docs.body
    START app
    START job
    PROPOSE docs DROP note
    APPROVE docs move_reads
    STOP app
    VERSION app UPDATES docs.body
    CHECK app
    START app
    DONE docs move_reads

- Right: the last `VERSION`, the `CHECK` and the `START` each caution that `app` writes less of
  `docs.note`. NOTES.md gives a caution to any version that "writes less of it than one that has run",
  and README.md wherever the console can't tell whether the writes would end. They do caution if the
  new version is called `v2`.
- Seen: a bare `OK` for all three, and then `Rollback: all the way, starting with UNDO docs move_reads`.
  Nothing writes `note` now, so rollback has ended with no confirmation, caution or warning. It's the
  same with `FORGET VERSION app` and then a `v2`. README.md admits that the Rollback line's warning is
  lost in these cases, but not that the caution is.

**2. Taking a column away reorders a version's problems (cosmetic).** Send `VERSION v1 READS t.p,q,r,s`
and `VERSION v2 FROM v1 READS -t.p`.
- Right: `v2 reads t.q,r,s, which wouldn't exist`. NOTES.md says that these are in the order of the
  version's description.
- Seen: `v2 reads t.s,q,r, which wouldn't exist`.

**3. A `SPLIT`'s faults jump the order of refusals in NOTES.md (cosmetic).** Send `TABLE t a b`.
- `PROPOSE t SPLIT a x x, BOGUS` should get the usage line, since syntax comes before a repeat. It got
  `ERR syntax: x is listed twice`.
- `PROPOSE t SPLIT nope n0 … n1600` should get `ERR missing`, since too many columns comes last. It got
  `ERR limit`.

### Gaps for the owner to decide
Each of these looks deliberate, and I saw each happen.
1. **A stale column's warning doesn't last.** In a drop, stop the column's only writer, and the Rollback
   line says `may be stale`. Start it again, and `UNDO` says `Versions may read note again` with no
   warning, though the rows written meanwhile are stale. Leave it stopped, and the warning still goes
   at the last `UNDONE`. `STOP` and `WITHDRAW` never warn. Should the console remember the lapse?
2. **A drop can keep out a version that uses only an added column.** With a running
   `VERSION w WRITES d.id,note`, send `PROPOSE d DROP note` and `ADD d seen`. `VERSION j UPDATES d.seen`
   can't run, as it `would let d.note go stale`, though it never touches `note`. The ticket says that
   versions may write an added column at once. To start `j`, she has to misdescribe it, withdraw the
   drop or end rollback.
3. **A name can come back with a new meaning unnoticed,** unless a finished change removed it. Describe
   `o2 READS o.cents` for `RENAME price cents`, withdraw that, and `ADD o cents`. `START o2` is accepted,
   on a column that was never filled. So is an old reader of `price`, after `TABLE` leaves `price` out
   and `ADD` brings it back.
4. **A journal that's cut short loses recorded commands, and only the server's log says so.** With
   state.1 cut to half of its contents, the server started, and a table had 14 of its 42 columns. This
   is the store's way of starting, and no kill caused it. An empty or altered journal is refused.
5. **There's no sign-in,** so any user of the machine can `STOP` a version or `CONFIRM` a removal.

## 2027-01-09, at 1edf652
A second look at the same code, where the review above didn't go. It found one more bug, which is
cosmetic. That review's bugs and gaps are still open.

### What I tried
All of it was against the built server.
- 855 random sessions of 600 steps, compared with a separate model of the rules in README.md and
  NOTES.md. They had five column names to reuse, and finished 2,872 changes. Every verdict, caution,
  `Next` and `Rollback` line, stopped version's line, column order and history count agreed.
- Writes that fail at a file size limit: the reply was `ERR down`, nothing was recorded, and the server
  recovered. 25 kills among 12,786 wide `TABLE`s, while the journal was being rewritten, lost nothing.
- A signal or a comment in the middle of a pasted script, a caller that never reads, 900 idle callers,
  and 200 s of silence. Half a line that's left that long closes the connection, and doesn't run.
- A table, version or proposal sent again with only its order changed, and then a kill. `HISTORY` with
  odd and huge numbers. Tabs, NULs and Unicode spaces.
- 1,000 tables, each with 1,595 drops under way, under 200 stopped inserters. `CHECKLIST` and `PROPOSE`
  took 7 s, of the 10 s that a command is allowed. With 300 tables of 40 columns, they took 0.1 s.

### Bugs
**1. An outdated update is also blamed for missing `write_both` (cosmetic).** Send `TABLE t id a`,
`VERSION o UPDATES t.a` and `PROPOSE t DROP a`, and finish the change. Send `ADD t a` and
`PROPOSE t RENAME a x`, do `add` and `write_both`, and send `CHECK o`.
- Right: just `o writes t.a, which was removed after it was described`, as before `write_both` was done.
  That's the only use that `o` has, and NOTES.md says that an outdated use "isn't also blamed for coming
  too early or too late for a stage".
- Seen: also `o writes rows without maintaining t.x`, though writing `x` wouldn't let it start.

### Gaps for the owner to decide
Each of these looks deliberate, and I saw each happen. The worst is first.
1. **A version from a rolled-back change can pass as a writer for a different one.** This is gap 3 above,
   but it can corrupt data. With `TABLE p name title` and `RENAME name label`, run and stop
   `v2 WRITES p.name,title,label`, which copies `name` to `label`. Roll all the way back, and propose
   `RENAME title label`. The checklist says `v2 can start again after APPROVE p write_both`. It starts,
   `write_both` and `fill` are done, and reads may move, while `v2` puts names where titles belong.
   Should undoing `add` outdate the uses of its columns, at least if they get another source?
2. **Correcting a running version can take it out of the console's sight.** After `move_reads` is done in
   a drop of `d.note`, she finds that the running `app` still reads it. To say so she has to `STOP app`
   and describe it again, and then `START app` is refused. That refusal is the last that she hears of it:
   the checklist and both warnings leave `app` out, and `remove` is approved. She has to think of
   `UNDO d move_reads` herself.
3. **A pasted script runs on after a refusal, even through a `CONFIRM`.** With `PROPOSE u DROP phone` left
   from a rehearsal, paste the mistyped `PROPOSE u DROP faxx`, and then the moves up to
   `CONFIRM u stop_writes`. The proposal is `ERR missing`, and the moves end rollback for `phone`. The
   replies do name `phone`, but a move doesn't say which proposal it's for.
4. **Dropping a column that no version ever wrote shuts out an inserter that was stopped at the time.**
   With `TABLE e id junk` and a stopped `nightly WRITES e.id`, send `PROPOSE e DROP junk`. `START nightly`
   is refused, as it `would let e.junk go stale`. It would have been let through, had it been running at
   the `PROPOSE`.
5. **Taking away a version's last `WRITES` column makes it no inserter.** With `TABLE k a`,
   `k1 WRITES k.a` and `SPLIT a x! y`, `VERSION k2 FROM k1 WRITES -k.a` can run, and is held to nothing
   in `k`. There's no way to describe a version that inserts rows of defaults alone.
