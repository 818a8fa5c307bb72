// A change with several parts.
import random
import ./sessions {
  back_label, do_stages, hint, next_label, remarks_by_column, send, send_all, state_after, status,
  undo_replies,
}
import ./state { State }

// ## Proposing

const users = [
  "TABLE users id! email! name fax",
  "VERSION v1 READS users.id,email,name,fax WRITES users.id,email,name,fax",
  "START v1",
]

const cleanup = "PROPOSE users RENAME email mail, SPLIT name first! last, DROP fax"

test "several parts are rehearsed together, and share one checklist" {
  var state = state_after(users)
  expect send(edit state, cleanup) == """
    OK rename users.email to mail; split users.name into first, last; drop users.fax
      Done in one step, it would break running versions:
          v1 reads users.email,name,fax, which wouldn't exist
          v1 writes users.email,name,fax, which wouldn't exist
          v1 inserts rows without the required users.mail,first
      [ ] add: Add mail, first, last, allowing NULL.
      [ ] write_both: Deploy until every writer writes mail as well as email. Deploy until every writer writes first, last as well as name.
          v1 writes rows without maintaining users.mail,first,last
      [ ] fill: Fill mail from email in every row, even one that has a value. Then give mail any default, index or key that email has. Fill first, last from name in every row, even one that has a value. Then give first, last any default, index or key that they need.
      [ ] move_reads: Deploy until every reader reads mail in place of email. Deploy until every reader reads first, last in place of name. Deploy until nothing reads fax, but go on writing it.
          v1 still reads users.email,name,fax
      [ ] constraints: Make mail, first NOT NULL. Allow NULL in email.
      [ ] stop_writes (one-way): Deploy until nothing writes email, name, fax.
          v1 still writes users.email,name,fax
      [ ] remove (one-way): Remove email, name, fax.
      Next: APPROVE users add
      Rollback: nothing to undo
    """
}

test "a comma may have spaces on either side, or none" {
  var state = state_after(["TABLE t a b c"])
  comma = each(",", ", ", " ,", "  ,\t")
  expect status(edit state, "PROPOSE t SPLIT c y x!{comma}drop b{comma}RENAME a z")
    == "OK split t.c into y, x; drop t.b; rename t.a to z"
}

const usage = "syntax: write PROPOSE table RENAME old new | SPLIT old new[!] new[!] ... | DROP old [, RENAME|SPLIT|DROP ...] ..."

test "a refused proposal leaves the earlier one in place" {
  var state = state_after(["TABLE t a b", "PROPOSE t RENAME a x, DROP b"])
  for (parts, refusal) in [
    ("RENAME a x, DROP a", "syntax: a is listed twice"),
    ("RENAME a x, SPLIT b x! y", "syntax: x is listed twice"),
    ("RENAME a x, RENAME b a", "state: there's already a column a"),
    ("DROP a, RENAME b a", "state: there's already a column a"),
    ("RENAME a x, RENAME x y", "missing: there's no column x"),
    ("DROP a, DROP b", "state: that would leave no column"),
    ("DROP c, DROP a, DROP a", "syntax: a is listed twice"),
    ("DROP a,", usage),
    (", DROP a", usage),
    ("DROP a,,RENAME b y", usage),
    (",", usage),
    ("DROP a, b", usage),
    ("DROP a DROP b", usage),
  ] {
    expect send(edit state, "PROPOSE t {parts}") == "ERR {refusal}"
  }

  title = "rename t.a to x; drop t.b"
  expect status(edit state, "CHECKLIST t") == "OK {title}"
  expect send(edit state, "HISTORY t") == "OK 1 entry\n  1 {Moment.epoch()} PROPOSE {title}"
}

test "a split's own faults are refused as it's read, and a repeat between parts only afterward" {
  var state = state_after(["TABLE t a b"])
  too_many = List.filled_by(1_601, i => "n{i + 1}").join(" ")
  for (parts, refusal) in [
    ("SPLIT a x x, BOGUS", "syntax: x is listed twice"),
    ("BOGUS, SPLIT a x x", usage),
    ("DROP a, DROP a, BOGUS", usage),
    ("SPLIT nope {too_many}", "limit: a table can have 1600 columns"),
  ] {
    expect send(edit state, "PROPOSE t {parts}") == "ERR {refusal}"
  }

  expect send(edit state, "HISTORY t") == "OK 0 entries"
}

test "a part can't join or leave once a stage has begun" {
  var state = state_after(["TABLE t a b c", "PROPOSE t RENAME a x, DROP b", "APPROVE t add"])
  expect send(edit state, "PROPOSE t RENAME a x{each("", ", DROP b, DROP c")}")
    == "ERR state: a change is under way on that table"
}

test "a change has each stage that any of its parts has" {
  var state = state_after(["TABLE t a! b c d"])
  for (parts, expected) in [
    ("DROP b, DROP c", "move_reads stop_writes remove"),
    ("DROP b, DROP a", "move_reads constraints stop_writes remove"),
    ("DROP b, RENAME c x", "add write_both fill move_reads stop_writes remove"),
    ("DROP b, SPLIT c x y!", "add write_both fill move_reads constraints stop_writes remove"),
  ] {
    lines = send(edit state, "PROPOSE t {parts}").lines()
    stages = lines.filter_map(line => line.strip_prefix("  [ ] ")?.cut(':').0.cut(' ').0)
    expect stages.join(" ") == expected
  }
}

// ## One checklist

const not_ready = "ERR breaks: the running versions aren't ready for that"

// Takes the cleanup through move_reads, with a version at each deploy that's behind in one part.
fn with_reads_moved() -> State {
  var state = state_after(users)
  send_all(edit state, [cleanup])
  do_stages(edit state, "users", ["add"])
  send_all(edit state, [
    "APPROVE users write_both",
    "VERSION v2 FROM v1 WRITES users.mail",
    "START v2",
    "STOP v1",
  ])
  expect send(edit state, "DONE users write_both")
    == "{not_ready}\n  v2 writes rows without maintaining users.first,last"
  send_all(edit state, [
    "VERSION v3 FROM v2 WRITES users.first,last",
    "START v3",
    "STOP v2",
    "DONE users write_both",
  ])

  do_stages(edit state, "users", ["fill"])
  send_all(edit state, [
    "APPROVE users move_reads",
    "VERSION v4 FROM v3 READS -users.email,name users.mail,first,last",
    "START v4",
    "STOP v3",
  ])
  expect send(edit state, "DONE users move_reads") == "{not_ready}\n  v4 still reads users.fax"
  send_all(edit state, [
    "VERSION v5 FROM v4 READS -users.fax",
    "START v5",
    "STOP v4",
    "DONE users move_reads",
  ])
  state
}

test "a deploy waits for every part, and so does each stopped version" {
  var state = with_reads_moved()
  expect send(edit state, "CHECKLIST users").ends_with("""
      Rollback: all the way, starting with UNDO users move_reads
          v1 can start again after UNDO users write_both
          v2 can start again after UNDO users write_both
          v3 can start again after UNDO users move_reads
          v4 can start again after UNDO users move_reads
    """)
}

test "two confirmations remove every old column, and outdate its uses" {
  var state = with_reads_moved()
  do_stages(edit state, "users", ["constraints"])
  expect status(edit state, "APPROVE users stop_writes")
    == "WAIT stop_writes is one-way. users.email,name,fax will go stale. No stage can be undone after that, and no version that reads any of them can start."
  send_all(edit state, [
    "CONFIRM users stop_writes",
    "VERSION v6 FROM v5 WRITES -users.email,name,fax",
    "START v6",
    "STOP v5",
    "DONE users stop_writes",
  ])
  expect status(edit state, "APPROVE users remove")
    == "WAIT remove is one-way. The values in users.email,name,fax will be lost for good."
  send_all(edit state, ["CONFIRM users remove"])
  expect send(edit state, "DONE users remove")
    == "OK the change is finished: users id! mail! first! last"

  send_all(edit state, ["TABLE users id! mail! first! last email name fax"])
  expect send(edit state, "CHECK v5") == """
    OK v5 can't run now
      v5 writes users.email,name,fax, which was removed after it was described
    """
}

test "a warning about one column says it, however many columns replace that" {
  var state = state_after(["TABLE t id a", "PROPOSE t SPLIT a x y"])
  do_stages(edit state, "t", ["add", "write_both", "fill", "move_reads"])
  expect status(edit state, "APPROVE t stop_writes").ends_with("version that reads it can start.")
}

test "an update keeps in step just the parts that it writes, and holds up their rollback" {
  var state = state_after(["TABLE t id! a b", "PROPOSE t RENAME a x,RENAME b y"])
  do_stages(edit state, "t", ["add", "write_both"])
  expect send(edit state, "VERSION j1 UPDATES t.a,x") == "OK j1 is described, and can run now"
  expect send(edit state, "VERSION j2 UPDATES t.a,x,b")
    == "OK j2 is described, and can't run now\n  j2 writes rows without maintaining t.y"
  expect send(edit state, "VERSION j3 UPDATES t.a,x,y")
    == "OK j3 is described, and can't run now\n  j3 would let t.b go stale, which needs stop_writes to be confirmed"

  send_all(edit state, ["START j1"])
  expect status(edit state, "UNDO t write_both")
    == "OK write_both is being undone. Deploy until nothing writes x, y."
  expect status(edit state, "UNDONE t write_both") == not_ready
  send_all(edit state, ["STOP j1", "UNDONE t write_both"])
  expect status(edit state, "UNDO t add") == "OK add is being undone. Remove x, y."
  send_all(edit state, ["UNDONE t add", "WITHDRAW t"])
  expect send(edit state, "TABLES t") == "OK t id! a b"
}

test "each UNDO covers every part that has the stage, in the proposal's order" {
  var state = state_after(["TABLE t a! b c! d", "PROPOSE t DROP c, SPLIT b z y!, RENAME a x"])
  do_stages(edit state, "t", ["add", "write_both", "fill", "move_reads", "constraints"])
  expect undo_replies(edit state, "t") == [
    "OK constraints is being undone. Make c, a NOT NULL. Allow NULL in y, x.",
    "OK move_reads is being undone. Versions may read c again. Deploy until every reader reads b in place of z, y. Deploy until every reader reads a in place of x.",
    "OK fill is being undone. Stop any fill that's running. The values can stay, but they won't count as filled. Take off any default, index or key that you gave z, y, x.",
    "OK write_both is being undone. Deploy until nothing writes z, y, x.",
    "OK add is being undone. Remove z, y, x.",
  ]
}

test "800 columns are renamed at once, and each warning names them all" {
  (before, after) = (List.filled_by(800, i => "c{i + 1}"), List.filled_by(800, i => "n{i + 1}"))
  renames = List.filled_by(800, i => "RENAME {before[i]} {after[i]}")
  var state = state_after(["TABLE w {before.join(" ")}", "PROPOSE w {renames.join(", ")}"])
  expect send(edit state, "PROPOSE w {renames[..799].join(", ")}, SPLIT c800 n800 n801")
    == "ERR limit: a table can have 1600 columns"

  do_stages(edit state, "w", ["add", "write_both", "fill", "move_reads"])
  for stage in ["stop_writes", "remove"] {
    expect status(edit state, "APPROVE w {stage}").contains(" w.{before.join(",")} will ")
    do_stages(edit state, "w", [stage])
  }

  expect send(edit state, "TABLES w") == "OK w {after.join(" ")}"
}

// ## Each part asks what it would ask alone

const old_columns = ["a", "b", "c"]
const every_column = "a a1 a2 b b1 b2 c c1 c2"

fn random_part(edit rng: random.Rng, column: Str) -> Text {
  match rng.below(3) {
    0 => "DROP {column}"
    1 => "RENAME {column} {column}1"
    else => "SPLIT {column} {column}1! {column}2"
  }
}

fn random_uses(edit rng: random.Rng, columns: [Str]) -> Text {
  var uses = "READS t.id"
  for access in ["READS", "WRITES", "UPDATES"] {
    tenths = [0, 2, 8, 10][rng.below(4)]
    used = columns.filter(_ => rng.below(10) < tenths)
    if not used.is_empty() { uses.add(" {access} t.{used.join(",")}") }
  }

  uses
}

fn remarks(edit state: State, uses: Str) -> List<Text> {
  remarks_by_column(send(edit state, "VERSION v {uses}"))
}

test "at any point, a version's problems and cautions are those that each part would give alone" (
  seed: u64,
) {
  var rng = random.new(seed)
  described = old_columns[..].map(column => "{column}{if rng.below(3) == 0 { "!" } else { "" }}")
  parts = old_columns[..].map(column => random_part(edit rng, column))
  known = every_column.words().filter(column => parts.any(part => part.contains(" {column}")))

  // The first state has all the parts. In each other, the rest are just optional columns.
  var states: List<State> = [state_after(["TABLE t id {described.join(" ")}"])]
  for at, column in old_columns {
    others = known.filter(other => not other.starts_with(column))
    states.push(state_after(["TABLE t id {described[at]} {others.join(" ")}"]))
  }

  for name in ["first", "second"] {
    uses = random_uses(edit rng, old_columns)
    send_all(edit states[0], ["VERSION {name} {uses}"])
    if send(edit states[0], "START {name}").starts_with("ERR") { continue }
    for edit state in states[1..] {
      send_all(edit state, ["VERSION {name} {uses}", "START {name}"])
    }
  }

  for at, proposal in [parts.join(", ")] + parts {
    send_all(edit states[at], ["PROPOSE t {proposal}"])
    for name in ["first", "second"] { _ = send(edit states[at], "STOP {name}") }
  }

  while hint(edit states[0], "t", next_label) is some(forward) {
    uses = random_uses(edit rng, known)
    var alone = List<Text>()
    for edit state in states[1..] { alone += remarks(edit state, uses) }

    // A version that can't run isn't given cautions.
    problems = alone.filter(remark => not remark.contains("writes less of"))
    expect remarks(edit states[0], uses).sorted()
      == if problems.is_empty() { alone.sorted() } else { problems.sorted() }

    // A part that doesn't have the stage refuses the move.
    back = hint(edit states[0], "t", back_label)
    move = if back is some(line) and rng.below(5) == 0 { line } else { forward }
    for edit state in states { _ = send(edit state, move) }
  }
}
