// A change with several parts.
import ./sessions { send, send_all, state_after, status }

// ## Proposing

const users = [
  "TABLE users id! email! name fax",
  "VERSION v1 READS users.id,email,name,fax WRITES users.id,email,name,fax",
  "START v1",
]

const cleanup = "PROPOSE users RENAME email mail, SPLIT name first! last, DROP fax"

test "several parts are rehearsed together, and share one checklist" {
  var state = state_after(users)
  expect send(edit state, cleanup) == """
    OK rename users.email to mail; split users.name into first, last; drop users.fax
      Done in one step, it would break running versions:
          v1 reads users.email,name,fax, which wouldn't exist
          v1 writes users.email,name,fax, which wouldn't exist
          v1 inserts rows without the required users.mail,first
      [ ] add: Add mail, first, last, allowing NULL.
      [ ] write_both: Deploy until every writer writes mail as well as email. Deploy until every writer writes first, last as well as name.
          v1 writes rows without maintaining users.mail,first,last
      [ ] fill: Fill mail from email in every row, even one that has a value. Then give mail any default, index or key that email has. Fill first, last from name in every row, even one that has a value. Then give first, last any default, index or key that they need.
      [ ] move_reads: Deploy until every reader reads mail in place of email. Deploy until every reader reads first, last in place of name. Deploy until nothing reads fax, but go on writing it.
          v1 still reads users.email,name,fax
      [ ] constraints: Make mail, first NOT NULL. Allow NULL in email.
      [ ] stop_writes (one-way): Deploy until nothing writes email, name, fax.
          v1 still writes users.email,name,fax
      [ ] remove (one-way): Remove email, name, fax.
      Next: APPROVE users add
      Rollback: nothing to undo
    """
}

test "a comma may have spaces on either side, or none" {
  var state = state_after(["TABLE t a b c"])
  comma = each(",", ", ", " ,", "  ,\t")
  expect status(edit state, "PROPOSE t SPLIT c y x!{comma}drop b{comma}RENAME a z")
    == "OK split t.c into y, x; drop t.b; rename t.a to z"
}

test "a refused proposal leaves the earlier one in place" {
  var state = state_after(["TABLE t a b", "PROPOSE t RENAME a x, DROP b"])
  usage = "syntax: write PROPOSE table RENAME old new | SPLIT old new[!] new[!] ... | DROP old [, RENAME|SPLIT|DROP ...] ..."
  for (parts, refusal) in [
    ("RENAME a x, DROP a", "syntax: a is listed twice"),
    ("RENAME a x, SPLIT b x! y", "syntax: x is listed twice"),
    ("RENAME a x, RENAME b a", "state: there's already a column a"),
    ("DROP a, RENAME b a", "state: there's already a column a"),
    ("RENAME a x, RENAME x y", "missing: there's no column x"),
    ("DROP a, DROP b", "state: that would leave no column"),
    ("DROP c, DROP a, DROP a", "syntax: a is listed twice"),
    ("DROP a,", usage),
    (", DROP a", usage),
    ("DROP a,,RENAME b y", usage),
    (",", usage),
    ("DROP a, b", usage),
    ("DROP a DROP b", usage),
  ] {
    expect send(edit state, "PROPOSE t {parts}") == "ERR {refusal}"
  }

  title = "rename t.a to x; drop t.b"
  expect status(edit state, "CHECKLIST t") == "OK {title}"
  expect send(edit state, "HISTORY t") == "OK 1 entry\n  1 {Moment.epoch()} PROPOSE {title}"
}

test "a part can't join or leave once a stage has begun" {
  var state = state_after(["TABLE t a b c", "PROPOSE t RENAME a x, DROP b", "APPROVE t add"])
  expect send(edit state, "PROPOSE t RENAME a x{each("", ", DROP b, DROP c")}")
    == "ERR state: a change is under way on that table"
}

test "a change has each stage that any of its parts has" {
  var state = state_after(["TABLE t a! b c d"])
  for (parts, expected) in [
    ("DROP b, DROP c", "move_reads stop_writes remove"),
    ("DROP b, DROP a", "move_reads constraints stop_writes remove"),
    ("DROP b, RENAME c x", "add write_both fill move_reads stop_writes remove"),
    ("DROP b, SPLIT c x y!", "add write_both fill move_reads constraints stop_writes remove"),
  ] {
    lines = send(edit state, "PROPOSE t {parts}").lines()
    stages = lines.filter_map(line => line.strip_prefix("  [ ] ")?.cut(':').0.cut(' ').0)
    expect stages.join(" ") == expected
  }
}
