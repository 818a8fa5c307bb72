import ./sessions { do_stages, renamed_through, send, send_all, state_after, status }

test "a finished rename leaves the new column, and makes way for another change" {
  var state = renamed_through("CONFIRM users remove")
  expect send(edit state, "DONE users remove")
    == "OK the change is finished: users id! email full_name!"
  expect status(edit state, "START v3") == "ERR breaks: v3 can't start now"
  expect send(edit state, each("CHECKLIST users", "DONE users remove"))
    == "ERR missing: no change is proposed for that table"
  expect status(edit state, "PROPOSE users DROP email") == "OK drop users.email"
}

test "the checklist marks what's done and what's under way, and who is in the way" {
  var state = renamed_through("START v3")
  expect send(edit state, "CHECKLIST users") == """
    OK rename users.name to full_name
      [x] add: Add full_name, allowing NULL.
      [x] write_both: Deploy until every writer writes full_name as well as name.
      [x] fill: Fill full_name from name in every row, even one that has a value. Then give full_name any default, index or key that name has.
      [>] move_reads: Deploy until every reader reads full_name in place of name.
          v2 still reads users.name
      [ ] constraints: Make full_name NOT NULL. Allow NULL in name.
      [ ] stop_writes (one-way): Deploy until nothing writes name.
          v2 still writes users.name
          v3 still writes users.name
      [ ] remove (one-way): Remove name.
      Next: DONE users move_reads
      Rollback: all the way, starting with UNDO users move_reads
          v1 can start again after UNDO users write_both
    """
}

test "stages go in order, and each is approved before it's done" {
  var state = renamed_through("DONE users add")
  line = each(
    "APPROVE users fill",
    "DONE users write_both",
    "CONFIRM users write_both",
    "DONE users add",
  )
  expect send(edit state, line)
    .starts_with("ERR state: {line} is out of turn\n  Next: APPROVE users write_both")
  expect status(edit state, "APPROVE users 2").starts_with("ERR syntax: the stages are add, ")
  expect status(edit state, "approve users WRITE_BOTH")
    == "OK write_both is approved. Deploy until every writer writes full_name as well as name."
}

test "a change that has begun can't be replaced or withdrawn" {
  var state = renamed_through("APPROVE users add")
  expect send(edit state, each("PROPOSE users DROP email", "WITHDRAW users"))
    == "ERR state: a change is under way on that table"
}

test "a deploy isn't done while a version that it replaces is running" {
  for (last, stage, problem) in [
    ("START v2", "write_both", "v1 writes rows without maintaining users.full_name"),
    ("START v3", "move_reads", "v2 still reads users.name"),
    ("START v4", "stop_writes", "v3 still writes users.name"),
  ] {
    var state = renamed_through(last)
    expect send(edit state, "DONE users {stage}")
      == "ERR breaks: the running versions aren't ready for that\n  {problem}"
  }
}

test "a version can't start before its stage is approved, or after it's replaced" {
  for (last, version, problem) in [
    ("DONE users add", "v2", "writes users.full_name, which needs write_both to be approved"),
    ("DONE users fill", "v3", "reads users.full_name, which needs move_reads to be approved"),
    ("APPROVE users stop_writes", "v4", "would let users.name go stale"),
    ("DONE users write_both", "v1", "writes rows without maintaining users.full_name"),
    ("DONE users move_reads", "v2", "still reads users.name"),
    ("CONFIRM users remove", "v3", "still writes users.name"),
  ] {
    var state = renamed_through(last)
    reply = send(edit state, "START {version}")
    expect reply.starts_with("ERR breaks: ") and reply.contains("\n  {version} {problem}")
  }
}

test "each one-way stage needs its own warning and its own confirmation" {
  var state = renamed_through("DONE users constraints")
  expect status(edit state, "CONFIRM users stop_writes").ends_with("is out of turn")
  for _ in 0..2 {
    expect status(edit state, "APPROVE users stop_writes")
      .starts_with("WAIT stop_writes is one-way. users.name will go stale.")
  }

  expect status(edit state, each("DONE users stop_writes", "CONFIRM users remove"))
    .ends_with("is out of turn")
  expect status(edit state, "CONFIRM users stop_writes").starts_with("OK stop_writes is approved.")
  send_all(edit state, ["STOP v3", "DONE users stop_writes"])

  expect status(edit state, "CONFIRM users remove").ends_with("is out of turn")
  expect status(edit state, "APPROVE users remove")
    == "WAIT remove is one-way. The values in users.name will be lost for good."
  expect status(edit state, "DONE users remove").ends_with("is out of turn")
}

test "in a split, every inserter and every updater of the column has to write all the parts" {
  var state = state_after([
    "TABLE t id! name seen",
    "VERSION importer WRITES t.id",
    "VERSION editor UPDATES t.name",
    "VERSION half UPDATES t.name,first",
    "VERSION tracker READS t.name UPDATES t.seen",
    "PROPOSE t SPLIT name first last",
    "APPROVE t add",
    "DONE t add",
    "APPROVE t write_both",
  ])
  send_all(edit state, ["START importer", "START editor", "START half", "START tracker"])
  expect send(edit state, "DONE t write_both") == """
    ERR breaks: the running versions aren't ready for that
      editor writes rows without maintaining t.first,last
      half writes rows without maintaining t.last
      importer writes rows without maintaining t.first,last
    """
}

test "a version doesn't maintain a new column by updating it, if its inserts leave it out" {
  var state = renamed_through("APPROVE users write_both")
  send_all(edit state, [
    "VERSION half FROM v1 UPDATES users.name,full_name",
    "START half",
    "STOP v1",
  ])
  expect send(edit state, "DONE users write_both")
    .ends_with("half writes rows without maintaining users.full_name")
}

test "a version that has its last WRITES column taken away is no longer held to the new columns" {
  var state = state_after(["TABLE k a", "VERSION k1 WRITES k.a", "PROPOSE k SPLIT a x! y"])
  do_stages(edit state, "k", ["add", "write_both"])
  expect send(edit state, "CHECK k1")
    == "OK k1 can't run now\n  k1 writes rows without maintaining k.x,y"
  expect send(edit state, "VERSION k2 FROM k1 WRITES -k.a") == "OK k2 is described, and can run now"
  expect send(edit state, "VERSIONS k2") == "OK k2 described"
}

test "each table has a checklist of its own" {
  var state = renamed_through("DONE users add")
  send_all(edit state, ["TABLE t a b", "PROPOSE t DROP a", "APPROVE t move_reads"])
  expect send(edit state, "CHECKLIST t").contains("Next: DONE t move_reads")
  expect send(edit state, "CHECKLIST users").contains("Next: APPROVE users write_both")
}

// ## Rollback

test "a rename rolls all the way back from its last warning" {
  var state = renamed_through("APPROVE users stop_writes")
  for (line, reply) in [
    ("UNDO users move_reads", "ERR state: UNDO users move_reads is out of turn"),
    (
      "UNDO users constraints",
      "OK constraints is being undone. Make name NOT NULL. Allow NULL in full_name.",
    ),
    ("CONFIRM users stop_writes", "ERR state: CONFIRM users stop_writes is out of turn"),
    ("DONE users constraints", "ERR state: DONE users constraints is out of turn"),
    ("UNDONE users constraints", "OK constraints is undone"),
    (
      "UNDO users move_reads",
      "OK move_reads is being undone. Deploy until every reader reads name in place of full_name.",
    ),
    ("START v2", "OK v2 is running"),
    ("UNDONE users move_reads", "ERR breaks: the running versions aren't ready for that"),
    ("STOP v3", "OK v3 is stopped"),
    ("UNDONE users move_reads", "OK move_reads is undone"),
    ("START v1", "ERR breaks: v1 can't start now"),
  ] {
    expect status(edit state, line) == reply
  }

  send_all(edit state, [
    "UNDO users fill",
    "UNDONE users fill",
    "UNDO users write_both",
    "START v1",
  ])
  expect send(edit state, "CHECKLIST users").contains("\n  [<] write_both: ")

  // The new column can't be removed while v2 writes it.
  expect status(edit state, "UNDONE users write_both").starts_with("ERR breaks: ")
  expect status(edit state, "UNDO users add").ends_with("is out of turn")
  send_all(edit state, ["STOP v2", "UNDONE users write_both"])
  expect status(edit state, "UNDO users add") == "OK add is being undone. Remove full_name."
  expect status(edit state, "WITHDRAW users").starts_with("ERR state: ")

  send_all(edit state, ["UNDONE users add", "WITHDRAW users"])
  expect send(edit state, "TABLES users") == "OK users id! name! email"
}

test "a stage that's being undone shows that work, and who is in its way" {
  var state = renamed_through("DONE users move_reads")
  send_all(edit state, ["UNDO users move_reads", "START v2"])
  expect send(edit state, "CHECKLIST users").contains("""
      [<] move_reads: Deploy until every reader reads name in place of full_name.
          v3 reads users.full_name, which needs move_reads to be approved
      [ ] constraints:
    """)
}

test "after an old writer comes back, the rows have to be filled again" {
  var state = renamed_through("DONE users fill")
  send_all(edit state, [
    "UNDO users fill",
    "UNDONE users fill",
    "UNDO users write_both",
    "START v1",
    "STOP v1",
    "APPROVE users write_both",
    "DONE users write_both",
  ])
  expect send(edit state, "APPROVE users move_reads")
    .contains("out of turn\n  Next: APPROVE users fill")
}

test "rollback ends at the confirmation" {
  var state = renamed_through(each("CONFIRM users stop_writes", "DONE users stop_writes"))
  reply = send(edit state, "{each("UNDO", "UNDONE")} users {each(Stage.all).name}")
  expect reply.starts_with("ERR state: ")
  expect reply.ends_with("\n  Rollback: ended when stop_writes was confirmed")
}

test "the checklist says how far back each stopped version is" {
  var state = renamed_through("DONE users constraints")
  send_all(edit state, [
    "TABLE gone a",
    "VERSION report READS users.id gone.a",
    "START report",
    "STOP report",
    "FORGET TABLE gone",
    "STOP v3",
  ])
  expect send(edit state, "CHECKLIST users").ends_with("""
      Rollback: all the way, starting with UNDO users constraints
          report is held back by another table; see CHECK report
          v1 can start again after UNDO users write_both
          v2 can start again after UNDO users move_reads
          v3 can start again now
    """)

  send_all(edit state, ["APPROVE users stop_writes", "CONFIRM users stop_writes"])
  expect send(edit state, "CHECKLIST users")
    .ends_with("v1 can't start again\n      v2 can't start again\n      v3 can start again now")
}
