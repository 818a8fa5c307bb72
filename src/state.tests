// Most of these tests break each of the store's rules on purpose, which the commands never do.
import ./sessions { broken_rule, renamed_through, send_all, state_after }

fn is_allowed(make_edit: fn(edit State)) -> Bool {
  before = state_after([
    "TABLE t a b",
    "VERSION v1 READS t.a",
    "START v1",
    "VERSION v2 READS t.c",
    "PROPOSE t DROP b",
    "WITHDRAW t",
  ])
  rule_broken_by(before, make_edit) is none
}

fn rule_broken_by(before: State, make_edit: fn(edit State)) -> Text? {
  var after = copy before
  make_edit(edit after)
  broken_rule(before, after)
}

test "a table can't be saved without a column that a running version uses" {
  expect is_allowed(state => state.tables.put("t", table_after(["TABLE t a"])))
  expect not is_allowed(state => state.tables.put("t", table_after(["TABLE t b"])))
  expect not is_allowed(state => state.tables.remove("t"))
}

test "a column that a running version uses can't be saved as another of the same name" {
  columns = table_after(["TABLE t a"]).columns
  expect not is_allowed(state => state.tables.put("t", Table(columns, Map.of_pairs([
    ("a", Lineage.untied(1)),
  ]))))
}

test "a version that doesn't fit can't be saved as running" {
  expect not is_allowed(state => {
    _ = state.versions.update("v2", version => { version.status = :running })
  })
}

test "a running version can stop, but can't be altered or forgotten" {
  expect is_allowed(state => state.stop("v1"))
  expect not is_allowed(state => state.versions.remove("v1"))
  expect not is_allowed(state => {
    _ = state.versions.update("v1", version => { version.status = :described })
  })

  status = each(versions.Status.running, :stopped)
  expect not is_allowed(state => state.versions.put("v1", Version { status }))
}

test "history can only grow" {
  expect is_allowed(state => state.record("t", Moment.epoch(), "WITHDRAW"))
  expect not is_allowed(state => state.history.remove(("t", 1)))
}

// ## Checklists

const in_turn = "a checklist changes only by a move in turn"

// A table with no versions, so that only the rule on checklists can object to an edit.
fn table_after(lines: [Str]) -> Table {
  var state = state_after(["TABLE t a! b"])
  send_all(edit state, lines)
  state.tables.get("t") else panic("t is described")
}

fn rule_broken_by_swap(was: Table, now: Table?) -> Text? {
  var before = State()
  before.tables.put("t", was)
  rule_broken_by(before, state => {
    if now is some(table) { state.tables.put("t", table) } else { state.tables.remove("t") }
  })
}

const drop = [
  "PROPOSE t DROP b",
  "APPROVE t move_reads",
  "DONE t move_reads",
  "APPROVE t stop_writes",
  "CONFIRM t stop_writes",
  "DONE t stop_writes",
  "APPROVE t remove",
  "CONFIRM t remove",
  "DONE t remove",
]

test "a change under way can't be wiped, replaced or finished early" {
  was = table_after(drop[..each(2..drop.size - 1)])
  for now in [none, some(table_after([])), table_after(["PROPOSE t DROP a"]), was.after_change()] {
    expect rule_broken_by_swap(was, now) == in_turn
  }
}

test "a checklist can't skip a move, or jump back" {
  for from in 1..drop.size {
    for to in 1..=drop.size {
      rule = rule_broken_by_swap(table_after(drop[..from]), table_after(drop[..to]))
      expect rule == if to == from or to == from + 1 { none } else { some(in_turn) }
    }
  }
}

test "a move can't alter the plan or the columns" {
  was = table_after(["PROPOSE t SPLIT a c! d"])
  now = table_after(
    each(
      ["TABLE t a! b", "PROPOSE t SPLIT b c! d", "APPROVE t add"],
      ["TABLE t a! b", "PROPOSE t SPLIT a c d!", "APPROVE t add"],
      ["TABLE t a! b!", "PROPOSE t SPLIT a c! d", "APPROVE t add"],
    )
  )
  expect rule_broken_by_swap(was, now) == in_turn
}

test "a table with a change may gain optional columns, if nothing else happens to it" {
  was = table_after(drop[..2])
  expect rule_broken_by_swap(was, table_after(drop[..2] + ["ADD t c"])) is none

  for columns in ["a! b c!", "a b c", "b c"] {
    expect rule_broken_by_swap(was, table_after(["TABLE t {columns}"] + drop[..2])) == in_turn
  }

  expect rule_broken_by_swap(was, table_after(drop[..3] + ["ADD t c"])) == in_turn
}

fn table_with(columns: Str, removals: [(Name, Generation)]) -> Table {
  Table(
    table_after(["TABLE t {columns}"]).columns,
    Map.of(removals, ((name, count)) => (name, Lineage.untied(count))),
  )
}

test "the last move leaves just the columns that were planned" {
  was = renamed_through("CONFIRM users remove").table("users")
  expect rule_broken_by_swap(was, table_with("id! email full_name!", [("name", 1)])) is none

  columns = each(
    "id! email full_name",
    "id email full_name!",
    "id! full_name!",
    "id! email",
    "id! name! email full_name!",
    "id! email full_name! more",
  )
  expect rule_broken_by_swap(was, table_with(columns, [("name", 1)])) == in_turn
}

test "the last move counts the removal of the old column, and of no other" {
  was = renamed_through("CONFIRM users remove").table("users")
  columns = "id! email full_name!"
  for now in [table_with(columns, []), table_with(columns, [("name", 1), ("email", 1)])] {
    expect rule_broken_by_swap(was, now) == in_turn
  }
}

test "the last move can't finish some of a change's parts without the rest" {
  was = table_after(["TABLE t a b c", "PROPOSE t DROP a, DROP b"] + drop[1..drop.size - 1])
  expect rule_broken_by_swap(was, table_with("c", [("a", 1), ("b", 1)])) is none
  for now in [table_with("b c", [("a", 1)]), table_with("c", [("a", 1)])] {
    expect rule_broken_by_swap(was, now) == in_turn
  }
}

test "a rollback can't be saved without its ties, and they can't be lost later" {
  begun = ["PROPOSE t RENAME a x", "APPROVE t add", "UNDO t add"]
  expect rule_broken_by_swap(table_after(begun), table_after(begun[..1])) == in_turn

  tied = begun[..] + ["UNDONE t add", "PROPOSE t DROP b"]
  line = each("PROPOSE t RENAME a x", "PROPOSE t RENAME b x", "ADD t x", "APPROVE t move_reads")
  expect rule_broken_by_swap(table_after(tied), table_after(tied + [line])) is none
  expect rule_broken_by_swap(table_after(tied), table_after(["PROPOSE t DROP b", line])) == in_turn
}

test "a move can't add a part, lose one or swap their new columns" {
  was = table_after(["PROPOSE t SPLIT a c d, RENAME b e"])
  parts = each("SPLIT a c d", "SPLIT a c d, DROP b", "SPLIT a c e, RENAME b d")
  expect rule_broken_by_swap(was, table_after(["PROPOSE t {parts}", "APPROVE t add"])) == in_turn

  fewer = table_after(["PROPOSE t SPLIT a c d"])
  more = table_after(["PROPOSE t SPLIT a c d, DROP b", "APPROVE t add"])
  expect rule_broken_by_swap(fewer, more) == in_turn
}

// ## Past writes

// No reply would show one that was kept for too long after a WITHDRAW or a CONFIRM.
test "a past write is saved for just as long as its drop can be rolled back" {
  var state = state_after([
    "TABLE t a b",
    "VERSION v UPDATES t.b",
    "START v",
    "STOP v",
    "PROPOSE t DROP b",
    "FORGET VERSION v",
    "ADD t c",
  ])
  lines = each(["WITHDRAW t"][..], drop[..1], drop[1..5])
  for line in lines {
    expect state.past_writes.size() == 1
    send_all(edit state, [line])
  }

  expect state.past_writes.size() == 0
}
