import ./sessions { renamed_through, send, send_all, state_after, status }

test "a finished rename leaves the new column, and makes way for another change" {
  var state = renamed_through("CONFIRM users remove")
  expect send(edit state, "DONE users remove")
    == "OK the change is finished: users id! email full_name!"
  expect status(edit state, "START v3") == "ERR breaks: v3 can't start now"
  expect send(edit state, each("CHECKLIST users", "DONE users remove"))
    == "ERR missing: no change is proposed for that table"
  expect status(edit state, "PROPOSE users DROP email") == "OK drop users.email"
}

test "the checklist marks what's done and what's under way, and who is in the way" {
  var state = renamed_through("START v3")
  expect send(edit state, "CHECKLIST users") == """
    OK rename users.name to full_name
      [x] add: Add full_name, allowing NULL.
      [x] write_both: Deploy until every writer writes full_name as well as name.
      [x] fill: Fill full_name from name in every row, even one that has a value.
      [>] move_reads: Deploy until every reader reads full_name in place of name.
          v2 still reads users.name
      [ ] constraints: Make full_name NOT NULL. Allow NULL in name.
      [ ] stop_writes (one-way): Deploy until nothing writes name.
          v2 still writes users.name
          v3 still writes users.name
      [ ] remove (one-way): Remove name.
      Next: DONE users move_reads
    """
}

test "stages go in order, and each is approved before it's done" {
  var state = renamed_through("DONE users add")
  line = each(
    "APPROVE users fill",
    "DONE users write_both",
    "CONFIRM users write_both",
    "DONE users add",
  )
  expect send(edit state, line)
    .starts_with("ERR state: {line} is out of turn\n  Next: APPROVE users write_both")
  expect status(edit state, "APPROVE users 2").starts_with("ERR syntax: the stages are add, ")
  expect status(edit state, "approve users WRITE_BOTH")
    == "OK write_both is approved. Deploy until every writer writes full_name as well as name."
}

test "a change that has begun can't be replaced or withdrawn" {
  var state = renamed_through("APPROVE users add")
  expect send(edit state, each("PROPOSE users DROP email", "WITHDRAW users"))
    == "ERR state: a change is under way on that table"
}

test "a deploy isn't done while a version that it replaces is running" {
  for (last, stage, problem) in [
    ("START v2", "write_both", "v1 writes rows without maintaining users.full_name"),
    ("START v3", "move_reads", "v2 still reads users.name"),
    ("START v4", "stop_writes", "v3 still writes users.name"),
  ] {
    var state = renamed_through(last)
    expect send(edit state, "DONE users {stage}")
      == "ERR breaks: the running versions aren't ready for that\n  {problem}"
  }
}

test "a version can't start before its stage is approved, or after it's replaced" {
  for (last, version, problem) in [
    ("DONE users add", "v2", "writes users.full_name, which needs write_both to be approved"),
    ("DONE users fill", "v3", "reads users.full_name, which needs move_reads to be approved"),
    ("APPROVE users stop_writes", "v4", "would let users.name go stale"),
    ("DONE users write_both", "v1", "writes rows without maintaining users.full_name"),
    ("DONE users move_reads", "v2", "still reads users.name"),
    ("CONFIRM users remove", "v3", "still writes users.name"),
  ] {
    var state = renamed_through(last)
    reply = send(edit state, "START {version}")
    expect reply.starts_with("ERR breaks: ") and reply.contains("\n  {version} {problem}")
  }
}

test "each one-way stage needs its own warning and its own confirmation" {
  var state = renamed_through("DONE users constraints")
  expect status(edit state, "CONFIRM users stop_writes").ends_with("is out of turn")
  for _ in 0..2 {
    expect status(edit state, "APPROVE users stop_writes")
      .starts_with("WAIT stop_writes is one-way. users.name will go stale.")
  }

  expect status(edit state, each("DONE users stop_writes", "CONFIRM users remove"))
    .ends_with("is out of turn")
  expect status(edit state, "CONFIRM users stop_writes").starts_with("OK stop_writes is approved.")
  send_all(edit state, ["STOP v3", "DONE users stop_writes"])

  expect status(edit state, "CONFIRM users remove").ends_with("is out of turn")
  expect status(edit state, "APPROVE users remove")
    == "WAIT remove is one-way. The values in users.name will be lost for good."
  expect status(edit state, "DONE users remove").ends_with("is out of turn")
}

test "in a split, every inserter and every updater of the column has to write all the parts" {
  var state = state_after([
    "TABLE t id! name seen",
    "VERSION importer WRITES t.id",
    "VERSION editor UPDATES t.name",
    "VERSION half UPDATES t.name,first",
    "VERSION tracker READS t.name UPDATES t.seen",
    "PROPOSE t SPLIT name first last",
    "APPROVE t add",
    "DONE t add",
    "APPROVE t write_both",
  ])
  send_all(edit state, ["START importer", "START editor", "START half", "START tracker"])
  expect send(edit state, "DONE t write_both") == """
    ERR breaks: the running versions aren't ready for that
      editor writes rows without maintaining t.first,last
      half writes rows without maintaining t.last
      importer writes rows without maintaining t.first,last
    """
}

test "each table has a checklist of its own" {
  var state = renamed_through("DONE users add")
  send_all(edit state, ["TABLE t a b", "PROPOSE t DROP a", "APPROVE t move_reads"])
  expect send(edit state, "CHECKLIST t").contains("Next: DONE t move_reads")
  expect send(edit state, "CHECKLIST users").contains("Next: APPROVE users write_both")
}
