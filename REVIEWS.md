# Reviews

## 2027-01-09, at e23b594
One bug could mislead a user about rollback, and two are cosmetic. No command lost data, panicked or
let a stage break a running version.

### What I tried
All of it was against the built server.
- 120 random sessions of up to 400 commands on two tables, with kills. `CHECK`, `START` and the
  checklist agreed, a refusal changed nothing, and every query answered alike after a restart.
- Eight callers racing overlapping `ADD`s against two that finish a change, and 25 kills among `ADD`s.
- Keywords as names, a line cut off by a closed connection, CRLF, bytes that aren't UTF-8, lines at
  the limit, 20,000 lines at once, and the server's own output as input.
- A second server on the same data (also by a link), a folder replaced while in use, a journal that's
  damaged or cut short, and a change that the first release saved.
- 1,000 tables with the widest split or drop, under 200 versions. The slowest reply took 4.3 s.

### Bugs
**1. A drop gives no caution once the column's writer has been described again or forgotten.**

    TABLE docs id! body note
    VERSION app UPDATES docs.body,note
    VERSION job UPDATES docs.body
    START app
    START job
    PROPOSE docs DROP note
    APPROVE docs move_reads
    STOP app
    VERSION app UPDATES docs.body
    CHECK app
    START app
    DONE docs move_reads

- Right: the last `VERSION`, the `CHECK` and the `START` each caution that `app` writes less of
  `docs.note`. NOTES.md gives a caution to any version that "writes less of it than one that has run",
  and README.md wherever the console can't tell whether the writes would end. They do caution if the
  new version is called `v2`.
- Seen: a bare `OK` for all three, and then `Rollback: all the way, starting with UNDO docs move_reads`.
  Nothing writes `note` now, so rollback has ended with no confirmation, caution or warning. It's the
  same with `FORGET VERSION app` and then a `v2`. README.md admits that the Rollback line's warning is
  lost in these cases, but not that the caution is.

**2. Taking a column away reorders a version's problems (cosmetic).** Send `VERSION v1 READS t.p,q,r,s`
and `VERSION v2 FROM v1 READS -t.p`.
- Right: `v2 reads t.q,r,s, which wouldn't exist`. NOTES.md says that these are in the order of the
  version's description.
- Seen: `v2 reads t.s,q,r, which wouldn't exist`.

**3. A `SPLIT`'s faults jump the order of refusals in NOTES.md (cosmetic).** Send `TABLE t a b`.
- `PROPOSE t SPLIT a x x, BOGUS` should get the usage line, since syntax comes before a repeat. It got
  `ERR syntax: x is listed twice`.
- `PROPOSE t SPLIT nope n0 … n1600` should get `ERR missing`, since too many columns comes last. It got
  `ERR limit`.

### Gaps for the owner to decide
Each of these looks deliberate, and I saw each happen.
1. **A stale column's warning doesn't last.** In a drop, stop the column's only writer, and the Rollback
   line says `may be stale`. Start it again, and `UNDO` says `Versions may read note again` with no
   warning, though the rows written meanwhile are stale. Leave it stopped, and the warning still goes
   at the last `UNDONE`. `STOP` and `WITHDRAW` never warn. Should the console remember the lapse?
2. **A drop can keep out a version that uses only an added column.** With a running
   `VERSION w WRITES d.id,note`, send `PROPOSE d DROP note` and `ADD d seen`. `VERSION j UPDATES d.seen`
   can't run, as it `would let d.note go stale`, though it never touches `note`. The ticket says that
   versions may write an added column at once. To start `j`, she has to misdescribe it, withdraw the
   drop or end rollback.
3. **A name can come back with a new meaning unnoticed,** unless a finished change removed it. Describe
   `o2 READS o.cents` for `RENAME price cents`, withdraw that, and `ADD o cents`. `START o2` is accepted,
   on a column that was never filled. So is an old reader of `price`, after `TABLE` leaves `price` out
   and `ADD` brings it back.
4. **A journal that's cut short loses recorded commands, and only the server's log says so.** With
   state.1 cut to half of its contents, the server started, and a table had 14 of its 42 columns. This
   is the store's way of starting, and no kill caused it. An empty or altered journal is refused.
5. **There's no sign-in,** so any user of the machine can `STOP` a version or `CONFIRM` a removal.
