// ADD records optional columns at once, whether or not the table has a change.
import ./sessions {
  back_label, do_stages, finish, hint, next_label, send, send_all, state_after, status,
}
import ./state { State }

test "added columns come last, aren't in the history, and can be changed like any others" {
  var state = state_after(["TABLE users id! name"])
  expect send(edit state, "add users avatar bio") == "OK users has 4 columns"
  expect send(edit state, "TABLES users") == "OK users id! name avatar bio"
  expect send(edit state, "HISTORY users") == "OK 0 entries"
  send_all(edit state, ["PROPOSE users RENAME avatar photo, DROP bio"])
}

test "a version that waits for a column starts once it's added, and the change carries on" {
  var state = state_after([
    "TABLE users id! name",
    "VERSION v1 READS users.id,name WRITES users.id,name",
    "START v1",
    "PROPOSE users RENAME name full_name",
  ])
  do_stages(edit state, "users", ["add"])
  send_all(edit state, ["APPROVE users write_both"])
  expect send(edit state, "VERSION v2 FROM v1 READS users.avatar WRITES users.full_name,avatar")
    == """
      OK v2 is described, and can't run now
        v2 reads users.avatar, which wouldn't exist
        v2 writes users.avatar, which wouldn't exist
      """

  checklist = send(edit state, "CHECKLIST users")
  expect send(edit state, "ADD users avatar") == "OK users has 3 columns"
  expect send(edit state, "CHECKLIST users") == checklist
  send_all(edit state, ["START v2", "STOP v1", "DONE users write_both"])
  expect send(edit state, "TABLE users id! name avatar bio")
    == "ERR state: users has a change to finish or WITHDRAW first"

  do_stages(edit state, "users", ["fill"])
  send_all(edit state, [
    "APPROVE users move_reads",
    "VERSION v3 FROM v2 READS -users.name users.full_name",
    "START v3",
    "STOP v2",
    "DONE users move_reads",
  ])
  expect send(edit state, "APPROVE users stop_writes").starts_with("WAIT ")
  expect send(edit state, "ADD users bio") == "OK users has 4 columns"
  send_all(edit state, [
    "CONFIRM users stop_writes",
    "VERSION v4 FROM v3 WRITES -users.name",
    "START v4",
    "STOP v3",
    "DONE users stop_writes",
    "APPROVE users remove",
    "CONFIRM users remove",
  ])
  expect send(edit state, "DONE users remove")
    == "OK the change is finished: users id! avatar bio full_name"
}

test "added columns outlast a rollback and a WITHDRAW" {
  var state = state_after(["TABLE t id! a", "PROPOSE t SPLIT a x y"])
  expect send(edit state, "ADD t p") == "OK t has 3 columns"
  do_stages(edit state, "t", ["add"])
  send_all(edit state, ["ADD t q"])
  expect status(edit state, "UNDO t add") == "OK add is being undone. Remove x, y."
  expect send(edit state, "ADD t r") == "OK t has 5 columns"
  send_all(edit state, ["UNDONE t add", "WITHDRAW t"])
  expect send(edit state, "TABLES t") == "OK t id! a p q r"
}

// Adds a column partway through the change, and then takes that to each end that it can reach.
fn check_adding_midway(state: State) {
  var draft = copy state
  queries = ["CHECKLIST t", "HISTORY t"]
  shown = queries.map(query => send(edit draft, query))
  for taken in ["a", "b", "c", "x", "y", "z"] {
    expect send(edit draft, "ADD t p {taken}") == "ERR state: there's already a column {taken}"
  }

  expect send(edit draft, "ADD t q p") == "OK t has 6 columns"
  expect queries.map(query => send(edit draft, query)) == shown

  var finished = copy draft
  finish(edit finished, "t")
  expect send(edit finished, "TABLES t") == "OK t id! q p x! y! z"

  if shown[0].contains("Rollback: ended") { return }
  while hint(edit draft, "t", back_label) is some(line) { send_all(edit draft, [line]) }
  send_all(edit draft, ["WITHDRAW t"])
  expect send(edit draft, "TABLES t") == "OK t id! a! b c q p"
}

test "at each point of a change, forward or back, an added column is there to stay" {
  var state = state_after(["TABLE t id! a! b c", "PROPOSE t RENAME a x, SPLIT b y! z, DROP c"])
  while hint(edit state, "t", next_label) is some(line) {
    check_adding_midway(state)
    if hint(edit state, "t", back_label) is some(undo) {
      var undoing = copy state
      send_all(edit undoing, [undo])
      check_adding_midway(undoing)
    }

    send_all(edit state, [line])
  }
}

test "a drop holds the writer of an added column to the same rule as any other" {
  var state = state_after([
    "TABLE t id! fax",
    "VERSION v1 WRITES t.id,fax",
    "START v1",
    "PROPOSE t DROP fax",
    "ADD t bio",
  ])
  expect send(edit state, "VERSION v2 FROM v1 UPDATES t.bio")
    == "OK v2 is described, and can run now"
  expect send(edit state, "VERSION v3 UPDATES t.bio")
    .ends_with("v3 would let t.fax go stale, which needs stop_writes to be confirmed")
}

test "HELP shows ADD" {
  var state = State()
  expect send(edit state, "HELP").contains("\n  ADD table column ...\n")
}

// ## Refusals

const bad_name = "ERR syntax: a table's or column's name is 1 to 64 letters, digits or _"
const too_many = "ERR limit: a table can have 1600 columns"

fn numbered_columns(count: Size) -> Text { List.filled_by(count, i => "c{i + 1}").join(" ") }

test "an ADD is refused for its first fault, and adds nothing" {
  (line, refusal) = each(
    ("ADD t", "ERR syntax: write ADD table column ..."),
    ("ADD t b c!", bad_name),
    ("ADD t b c-d", bad_name),
    ("ADD t b b c!", bad_name),
    ("ADD u b b", "ERR syntax: b is listed twice"),
    ("ADD u b", "ERR missing: there's no table u"),
    ("ADD t b a id", "ERR state: there's already a column a"),
  )
  var state = state_after(["TABLE t id! a"])
  expect send(edit state, line) == refusal
  expect send(edit state, "TABLES t") == "OK t id! a"
}

test "a table can be filled up to the limit" {
  var state = state_after(["TABLE w {numbered_columns(1_598)}"])
  expect send(edit state, "ADD w p q r") == too_many
  expect send(edit state, "ADD w p q") == "OK w has 1,600 columns"
  expect send(edit state, "ADD w r c1") == "ERR state: there's already a column c1"
}

test "the limit comes last, even for a line that's over it by itself" {
  var state = state_after(["TABLE t id"])
  columns = numbered_columns(1_601)
  expect send(edit state, "ADD t {columns} b!") == bad_name
  expect send(edit state, "ADD t {columns} c1") == "ERR syntax: c1 is listed twice"
  expect send(edit state, "ADD u {columns}") == "ERR missing: there's no table u"
  expect send(edit state, "ADD t {columns} id") == "ERR state: there's already a column id"
  expect send(edit state, "ADD t {columns}") == too_many
}

test "a change's new columns keep their names and their room until it's withdrawn" {
  var state = state_after(["TABLE w {numbered_columns(1_597)}", "PROPOSE w SPLIT c1 x y"])
  expect send(edit state, "ADD w p y c1") == "ERR state: there's already a column y"
  expect send(edit state, "ADD w p q") == too_many
  expect send(edit state, "ADD w p") == "OK w has 1,598 columns"
  send_all(edit state, ["WITHDRAW w"])
  expect send(edit state, "ADD w y x") == "OK w has 1,600 columns"
}
