// A version that's running has to be stopped to be corrected, and then may not be let back. So a
// one-way stage's warning names the versions that the console has no record of having run.
import ./sessions { do_stages, send, send_all, state_after }

fn doubt(version: Str, columns: Str) -> Text {
  "\n  {version} uses {columns}, but isn't recorded as running. If it is running, don't confirm."
}

test "both warnings name a running version that was corrected, and couldn't start again" {
  var state = state_after([
    "TABLE d id! note",
    "VERSION app READS d.id",
    "START app",
    "VERSION old READS d.note",
    "START old",
    "STOP old",
    "PROPOSE d DROP note",
  ])
  do_stages(edit state, "d", ["move_reads"])
  send_all(edit state, ["STOP app", "VERSION app READS d.id,note", "VERSION job UPDATES d.note"])
  expect send(edit state, "START app").starts_with("ERR breaks")
  expect send(edit state, "APPROVE d stop_writes") == """
    WAIT stop_writes is one-way. d.note will go stale. No stage can be undone after that, and no version that reads it can start.
      app uses d.note, but isn't recorded as running. If it is running, don't confirm.
      Next: CONFIRM d stop_writes
      Rollback: all the way, starting with UNDO d move_reads
    """

  send_all(edit state, ["CONFIRM d stop_writes", "DONE d stop_writes"])
  expect send(edit state, "APPROVE d remove") == """
    WAIT remove is one-way. The values in d.note will be lost for good.{doubt("app", "d.note")}{doubt("job", "d.note")}
      Next: CONFIRM d remove
      Rollback: ended when stop_writes was confirmed
    """
  expect send(edit state, "CONFIRM d remove").starts_with("OK ")
}

test "a warning goes by the versions that are described at each APPROVE" {
  var state = state_after(["TABLE d id! note", "PROPOSE d DROP note"])
  do_stages(edit state, "d", ["move_reads"])
  plain = send(edit state, "APPROVE d stop_writes")
  expect plain.starts_with("WAIT ") and plain.lines()[1] == "  Next: CONFIRM d stop_writes"

  send_all(edit state, ["VERSION late READS d.note"])
  expect send(edit state, "APPROVE d stop_writes")
    == plain.replace("\n  Next: ", "{doubt("late", "d.note")}\n  Next: ")

  send_all(edit state, ["FORGET VERSION late"])
  expect send(edit state, "APPROVE d stop_writes") == plain
  expect send(edit state, "HISTORY d").starts_with("OK 3 entries\n")
}

test "its line names 20 columns in the proposal's order, and counts the rest" {
  columns = List.filled_by(23, i => "c{i}")
  dropped = columns.reversed()
  var state = state_after([
    "TABLE t id {columns.join(" ")}",
    "VERSION v READS t.id,{columns.join(",")}",
    "PROPOSE t DROP {dropped.join(", DROP ")}",
  ])
  do_stages(edit state, "t", ["move_reads"])
  expect send(edit state, "APPROVE t stop_writes")
    .contains(doubt("v", "t.{dropped[..20].join(",")} and 3 more"))
}
