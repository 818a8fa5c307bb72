// These tests break each of the store's rules on purpose, which the commands never do.
import ./sessions { state_after }

fn is_allowed(make_edit: fn(edit State)) -> Bool {
  before = state_after([
    "TABLE t a b",
    "VERSION v1 READS t.a",
    "START v1",
    "VERSION v2 READS t.c",
    "PROPOSE t DROP b",
  ])
  var after = copy before, tx = saved_state.fake_tx("", Moment.epoch())
  make_edit(edit after)
  saved_state.run_rules(before, after, edit tx)
  tx.broken_rule is none
}

test "a table can't be saved without a column that a running version uses" {
  expect is_allowed(state => state.tables.put("t", Table(Map.of_pairs([("a", :optional)]))))
  expect not is_allowed(state => state.tables.put("t", Table(Map.of_pairs([("b", :optional)]))))
  expect not is_allowed(state => state.tables.remove("t"))
}

test "a version that doesn't fit can't be saved as running" {
  expect not is_allowed(state => {
    _ = state.versions.update("v2", version => { version.status = :running })
  })
}

test "history can only grow" {
  expect is_allowed(state => state.record("t", Moment.epoch(), "WITHDRAW"))
  expect not is_allowed(state => state.history.remove(("t", 1)))
}
