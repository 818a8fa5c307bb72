import ./sessions {
  back_label, hint, next_label, send, send_all, shop, state_after, status, undo_replies,
}
import ./state { State }

test "a rename says what would break, and is expanded into stages" {
  var state = state_after(shop)
  send_all(edit state, ["VERSION mailer READS users.email", "START mailer"])
  send_all(edit state, ["VERSION v0 READS users.name"])
  expect send(edit state, "PROPOSE users RENAME name full_name") == """
    OK rename users.name to full_name
      Done in one step, it would break running versions:
          v1 reads users.name, which wouldn't exist
          v1 writes users.name, which wouldn't exist
          v1 inserts rows without the required users.full_name
      [ ] add: Add full_name, allowing NULL.
      [ ] write_both: Deploy until every writer writes full_name as well as name.
          v1 writes rows without maintaining users.full_name
      [ ] fill: Fill full_name from name in every row, even one that has a value. Then give full_name any default, index or key that name has.
      [ ] move_reads: Deploy until every reader reads full_name in place of name.
          v1 still reads users.name
      [ ] constraints: Make full_name NOT NULL. Allow NULL in name.
      [ ] stop_writes (one-way): Deploy until nothing writes name.
          v1 still writes users.name
      [ ] remove (one-way): Remove name.
      Next: APPROVE users add
      Rollback: nothing to undo
    """
  expect send(edit state, "TABLES users") == "OK users id! name! email"
}

test "a split makes required only the columns that it marks" {
  var state = state_after(shop)
  plan = send(edit state, "PROPOSE users SPLIT name first! last")
  expect plan.starts_with("OK split users.name into first, last\n")
  expect plan.contains("constraints: Make first NOT NULL. Allow NULL in name.")
  expect send(edit state, "PROPOSE users SPLIT email box! host").contains(": Make box NOT NULL.\n")
  expect not send(edit state, "PROPOSE users SPLIT email box host").contains("constraints")
}

test "a drop skips the stages that it has no work for" {
  var state = state_after(shop)
  expect send(edit state, "PROPOSE users DROP email") == """
    OK drop users.email
      Done in one step, it would break no running version.
      [ ] move_reads: Deploy until nothing reads email, but go on writing it.
      [ ] stop_writes (one-way): Deploy until nothing writes email.
      [ ] remove (one-way): Remove email.
      Next: APPROVE users move_reads
      Rollback: nothing to undo
    """
}

test "a change that makes no sense is refused" {
  var state = state_after(shop)
  send_all(edit state, [
    "TABLE one id",
    "TABLE wide {List.filled_by(1_600, i => "c{i}").join(" ")}",
  ])
  for (line, refusal) in [
    ("PROPOSE people DROP name", "missing: there's no table people"),
    ("PROPOSE users DROP nick", "missing: there's no column nick"),
    ("PROPOSE users RENAME nick alias", "missing: there's no column nick"),
    ("PROPOSE users RENAME name email", "state: there's already a column email"),
    ("PROPOSE users SPLIT name name last", "state: there's already a column name"),
    ("PROPOSE users SPLIT name a a", "syntax: a is listed twice"),
    ("PROPOSE one DROP id", "state: that's the table's only column"),
    ("PROPOSE wide RENAME c0 d", "limit: a table can have 1600 columns"),
  ] {
    expect send(edit state, line) == "ERR {refusal}"
  }

  expect send(edit state, "PROPOSE users {each("SPLIT name a", "RENAME name", "MERGE a b")}")
    .starts_with("ERR syntax: write PROPOSE ")
}

test "a table with a proposal can't be corrected or forgotten until that's withdrawn" {
  var state = state_after(["TABLE t a b", "PROPOSE t DROP a"])
  line = each("TABLE t a", "FORGET TABLE t")
  expect send(edit state, line) == "ERR state: t has a change to finish or WITHDRAW first"
  expect send(edit state, "WITHDRAW t") == "OK t has no change now"
  expect send(edit state, "WITHDRAW t") == "ERR missing: no change is proposed for that table"
  send_all(edit state, [line])
}

// Does every stage that can be undone, and then returns the reply to each UNDO on the way back.
fn undo_replies_for(proposal: Str) -> List<Text> {
  var state = state_after(["TABLE t id! name!", "PROPOSE t {proposal}"])
  while hint(edit state, "t", next_label) is some(line) and not line.ends_with("stop_writes") {
    send_all(edit state, [line])
  }

  undo_replies(edit state, "t")
}

test "each UNDO says what to do to which columns" {
  expect undo_replies_for("SPLIT name a! b") == [
    "OK constraints is being undone. Make name NOT NULL. Allow NULL in a.",
    "OK move_reads is being undone. Deploy until every reader reads name in place of a, b.",
    "OK fill is being undone. Stop any fill that's running. The values can stay, but they won't count as filled. Take off any default, index or key that you gave a, b.",
    "OK write_both is being undone. Deploy until nothing writes a, b.",
    "OK add is being undone. Remove a, b.",
  ]
  expect undo_replies_for("DROP name") == [
    "OK constraints is being undone. Make name NOT NULL.",
    "OK move_reads is being undone. Versions may read name again.",
  ]
}

// ## Defaults, indexes and keys

test "a rename's fill says to carry over a default, an index or a key, and its undo to take it off" {
  var state = state_after([
    "TABLE users id! email name",
    "PROPOSE users RENAME email mail",
    "APPROVE users add",
    "DONE users add",
    "APPROVE users write_both",
    "DONE users write_both",
  ])
  expect status(edit state, "APPROVE users fill")
    == "OK fill is approved. Fill mail from email in every row, even one that has a value. Then give mail any default, index or key that email has."
  expect status(edit state, "UNDO users fill")
    == "OK fill is being undone. Stop any fill that's running. The values can stay, but they won't count as filled. Take off any default, index or key that you gave mail."
}

test "a split's fill says to give its parts those that they need" {
  var state = state_after(["TABLE users id! name"])
  expect send(edit state, "PROPOSE users SPLIT name first! last").contains(
    "\n  [ ] fill: Fill first, last from name in every row, even one that has a value. Then give first, last any default, index or key that they need.\n"
  )
}

// Follows the checklist's hints up to `last`, and returns the work that the replies asked for.
fn work_until(edit state: State, label: Str, last: Str) -> Text {
  var work = ""
  while hint(edit state, "t", label) is some(line) and line != last {
    work.add(status(edit state, line))
  }

  work
}

test "new columns are given their defaults, indexes and keys before reads move, and lose them before writes end" {
  parts = List.filled_by(each(1..=3), i => "p{i}")
  proposal = if parts.size == 1 {
    "RENAME name p0"
  } else {
    "SPLIT name {parts.join(each(" ", "! "))}"
  }

  var state = state_after(["TABLE t id! name{each("", "!")}"])
  give = "Then give {parts.join(", ")} any default, index or key that "
  take_off = "Take off any default, index or key that you gave {parts.join(", ")}."

  expect send(edit state, "PROPOSE t {proposal}").contains(give)

  // After a rollback has taken them off, she has to be told to give them again.
  for _ in 0..2 {
    expect work_until(edit state, next_label, "APPROVE t move_reads").contains(give)
    expect work_until(edit state, back_label, "UNDO t write_both").contains(take_off)
  }
}
