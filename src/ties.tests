// A rolled-back change's new names may be tried again, but the versions from then still mean
// columns that are made from its old ones.
import ./sessions { do_stages, finish, roll_back, send, send_all, state_after }
import ./state { State }

// v2 copies name to label, and that rename has been rolled all the way back.
fn rolled_back() -> State {
  var state = state_after(["TABLE p name title", "PROPOSE p RENAME name label"])
  do_stages(edit state, "p", ["add"])
  send_all(edit state, [
    "APPROVE p write_both",
    "VERSION v2 WRITES p.name,title,label",
    "START v2",
    "STOP v2",
  ])
  roll_back(edit state, "p")
  state
}

fn outdated(use: Str) -> Text {
  "\n  {use} p.label, which was removed after it was described"
}

const offer = "v2 can start again after APPROVE p write_both"

test "a rolled-back version can't write a column that's now made from another" {
  var state = rolled_back()
  expect send(edit state, "PROPOSE p RENAME title label").ends_with("v2 can't start again")
  do_stages(edit state, "p", ["add"])
  send_all(edit state, ["APPROVE p write_both"])
  expect send(edit state, "START v2") == "ERR breaks: v2 can't start now{outdated("v2 writes")}"
  expect send(edit state, "VERSION v3 FROM v2 READS p.name")
    == "OK v3 is described, and can't run now{outdated("v3 writes")}"
  expect send(edit state, "VERSION v4 FROM v2 WRITES p.label")
    == "OK v4 is described, and can run now"
}

test "it may try again from the same old column, but can't write one that ADD adds" {
  var state = rolled_back()
  expect send(edit state, "PROPOSE p RENAME name label, DROP title").ends_with(offer)
  send_all(edit state, [
    "WITHDRAW p",
    "VERSION v3 FROM v2 READS p.name",
    "VERSION v4 READS p.label",
    "ADD p label",
  ])
  expect send(edit state, "START v2") == "ERR breaks: v2 can't start now{outdated("v2 writes")}"
  expect send(edit state, "START v3") == "ERR breaks: v3 can't start now{outdated("v3 writes")}"
  expect send(edit state, "START v4") == "OK v4 is running"
}

test "a use that a proposal has outdated stays so when the first old column is tried again" {
  var state = rolled_back()
  send_all(edit state, ["PROPOSE p RENAME title label"])
  expect send(edit state, "PROPOSE p RENAME name label").ends_with("v2 can't start again")
}

test "a column that has taken the old column's name is a different old column" {
  var state = rolled_back()
  send_all(edit state, ["VERSION reader READS p.label", "APPROVE p add"])
  roll_back(edit state, "p")
  for parts in ["DROP name", "RENAME title name", "RENAME name label"] {
    send_all(edit state, ["PROPOSE p {parts}"])
    finish(edit state, "p")
  }

  expect send(edit state, "CHECK reader") == "OK reader can't run now{outdated("reader reads")}"
}

test "a proposal that never began ties nothing" {
  var state = state_after([
    "TABLE o id! price",
    "PROPOSE o RENAME price cents",
    "VERSION o2 READS o.cents",
    "WITHDRAW o",
    "ADD o cents",
  ])
  expect send(edit state, "START o2") == "OK o2 is running"
}

test "a refused PROPOSE or ADD outdates nothing, and nor does TABLE" {
  var state = rolled_back()
  send_all(edit state, ["WITHDRAW p"])
  for line in ["PROPOSE p RENAME title label, DROP nick", "ADD p label title"] {
    expect send(edit state, line).starts_with("ERR ")
  }

  send_all(edit state, ["TABLE p name title label"])
  expect send(edit state, "START v2") == "OK v2 is running"
}
