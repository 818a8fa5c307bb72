// A removed column's name may be used again, but the versions from before don't mean the new
// column.
import random
import ./sessions {
  do_stages, finish, hint, next_label, outdated, remarks_by_column, send, send_all, state_after,
}
import ./state { State }

// o1 has stopped, and its column has been renamed away.
fn without_price() -> State {
  var state = state_after([
    "TABLE orders id! price total",
    "VERSION o1 READS orders.id,price WRITES orders.id,price",
    "START o1",
    "STOP o1",
    "PROPOSE orders RENAME price unit",
  ])
  finish(edit state, "orders")
  state
}

fn with_another_price() -> State {
  var state = without_price()
  send_all(edit state, ["PROPOSE orders RENAME total price"])
  finish(edit state, "orders")
  state
}

fn both_problems(version: Str) -> Text {
  outdated("{version} reads orders.price") + outdated("{version} writes orders.price")
}

test "a version can't start on another column that has taken its column's name" {
  var state = without_price()
  expect send(edit state, "CHECK o1") == """
    OK o1 can't run now
      o1 reads orders.price, which wouldn't exist
      o1 writes orders.price, which wouldn't exist
    """

  expect send(edit state, "PROPOSE orders RENAME total price").ends_with("o1 can't start again")
  expect send(edit state, "CHECK o1") == "OK o1 can't run now{both_problems("o1")}"

  finish(edit state, "orders")
  expect send(edit state, "START o1") == "ERR breaks: o1 can't start now{both_problems("o1")}"
}

test "FROM copies an outdated use, unless the line names it in the same list" {
  var state = with_another_price()
  expect send(edit state, "VERSION o2 FROM o1 READS orders.unit")
    == "OK o2 is described, and can't run now{both_problems("o2")}"
  expect send(edit state, "VERSION o3 FROM o1 READS orders.price")
    == "OK o3 is described, and can't run now{outdated("o3 writes orders.price")}"
  expect send(edit state, "VERSION o4 FROM o1 READS -orders.price WRITES orders.price")
    == "OK o4 is described, and can run now"
  expect send(edit state, "VERSION o1 FROM o1 UPDATES orders.price")
    == "OK o1 is described, and can't run now{both_problems("o1")}"
  expect send(edit state, "VERSION o1 READS orders.id,price WRITES orders.id,price")
    == "OK o1 is described, and can run now"
}

test "a use stays outdated however the name comes back, even if its version never ran" {
  var state = state_after(["TABLE t id! x", "VERSION a UPDATES t.x", "PROPOSE t DROP x"])
  finish(edit state, "t")
  if each(false, true) { send_all(edit state, ["FORGET TABLE t"]) }

  send_all(edit state, ["VERSION b UPDATES t.x", "TABLE t id! x"])
  expect send(edit state, "CHECK a") == "OK a can't run now{outdated("a writes t.x")}"
  expect send(edit state, "CHECK b") == "OK b can run now"
}

test "a column that's renamed away and back gets no exception" {
  var state = without_price()
  send_all(edit state, ["PROPOSE orders RENAME unit price"])
  finish(edit state, "orders")
  expect send(edit state, "CHECK o1") == "OK o1 can't run now{both_problems("o1")}"
}

test "an outdated use hides none of a version's other problems" {
  var state = with_another_price()
  send_all(edit state, [
    "VERSION o2 FROM o1 READS orders.unit",
    "PROPOSE orders DROP unit",
    "APPROVE orders move_reads",
    "DONE orders move_reads",
  ])
  expect send(edit state, "CHECK o2") == """
    OK o2 can't run now{both_problems("o2")}
      o2 would let orders.unit go stale, which needs stop_writes to be confirmed
      o2 still reads orders.unit
    """
}

test "one part's problem doesn't get an outdated use blamed in another" {
  var state = state_after(["TABLE t id a b", "VERSION v WRITES t.id,a", "PROPOSE t DROP a"])
  finish(edit state, "t")
  send_all(edit state, ["TABLE t id a b", "PROPOSE t DROP a, DROP b"])
  expect send(edit state, "CHECK v") == """
    OK v can't run now{outdated("v writes t.a")}
      v would let t.b go stale, which needs stop_writes to be confirmed
    """
}

test "an outdated update isn't blamed for a new column, but an insert is still held to it" {
  var state = state_after([
    "TABLE t id a",
    "VERSION o UPDATES t.a",
    "VERSION i WRITES t.a",
    "PROPOSE t DROP a",
  ])
  finish(edit state, "t")
  send_all(edit state, ["ADD t a", "PROPOSE t RENAME a x"])
  do_stages(edit state, "t", ["add", "write_both"])
  expect send(edit state, "CHECK o") == "OK o can't run now{outdated("o writes t.a")}"
  expect send(edit state, "CHECK i")
    == "OK i can't run now{outdated("i writes t.a")}\n  i writes rows without maintaining t.x"
}

test "an outdated update isn't blamed for a drop while its name is still unknown" {
  var state = state_after(["TABLE t id a b", "VERSION o UPDATES t.a", "PROPOSE t DROP a"])
  finish(edit state, "t")
  send_all(edit state, ["VERSION w UPDATES t.b", "START w", "PROPOSE t DROP b"])
  expect send(edit state, "CHECK o") == "OK o can't run now\n  o writes t.a, which wouldn't exist"
}

test "correcting a table, forgetting it or rolling a change back outdates nothing" {
  var state = state_after(["TABLE u id! y", "VERSION b READS u.y", "TABLE u id!"])
  send_all(edit state, [
    "FORGET TABLE u",
    "TABLE u id!",
    "PROPOSE u RENAME id y",
    "APPROVE u add",
    "UNDO u add",
    "UNDONE u add",
    "WITHDRAW u",
    "TABLE u id! y",
  ])
  expect send(edit state, "CHECK b") == "OK b can run now"
}

// ## Every kind of use, removal and return

// The ways in which t.x may come back.
const returns = [
  "TABLE t id x y",
  "FORGET TABLE t; TABLE t x",
  "PROPOSE t RENAME y x",
  "PROPOSE t SPLIT y x w",
  "TABLE t id x y; PROPOSE t DROP x",
  "ADD t x",
  "PROPOSE t DROP y; ADD t x",
]

// CHECK, VERSION, START and each table's checklist all have to say that `early` can't start.
fn check_shut_out(state: State) {
  var draft = copy state
  expect send(edit draft, "CHECK early").starts_with("OK early can't run now\n")
  expect send(edit draft, "VERSION heir FROM early").contains("can't run now\n")
  expect send(edit draft, "START early").starts_with("ERR breaks")
  expect send(edit draft, "CHECKLIST u").contains("early is held back by another table")
  if hint(edit draft, "t", next_label) is not none {
    expect send(edit draft, "CHECKLIST t").ends_with("early can't start again")
  }
}

test "nothing says that a version may start, from when a change removes a column that it uses" {
  var state = state_after([
    "TABLE t id x y",
    "TABLE u id x",
    "VERSION early READS u.x {each("READS", "WRITES", "UPDATES")} t.x",
    "START early",
    "STOP early",
    "PROPOSE u DROP id",
    "PROPOSE t {each("DROP x", "RENAME x z", "SPLIT x a b")}",
  ])
  finish(edit state, "t")
  for line in each(returns).split(';') {
    send_all(edit state, [line])
    check_shut_out(state)
  }

  while hint(edit state, "t", next_label) is some(line) {
    send_all(edit state, [line])
    check_shut_out(state)
  }
}

// ## What an outdated use is blamed for

// CHECK's problems with the uses, as a line for each column. Those that are an outdated use's own
// are left out, and so are cautions.
fn other_problems(state: State, line: Str) -> List<Text> {
  var draft = copy state
  left_out = ["was removed", "wouldn't exist", "writes less"]
  remarks_by_column(send(edit draft, "VERSION v {line}"))
    .filter(remark => not left_out.any(words => remark.contains(words)))
}

// She mends an outdated use by naming it again or by taking it away. A problem is only worth her
// while if it's still there however she does that, and an inserter is held to what any insert is.
fn check_blame(state: State, early_uses: [Text], current: [Text]) {
  blamed = other_problems(state, "FROM early READS t.id {current.join(" ")}")
  var mendings: List<Text> = ["READS t.id {current.join(" ")}"]
  for use in early_uses { mendings += mendings.map(line => "{line} {use}") }

  outcomes = mendings.map(line => (line, other_problems(state, line)))
  is_inserter = mendings.any(line => line.contains("WRITES"))
  lasting = outcomes[outcomes.size - 1].1.filter(problem => {
    holds_inserts =
      is_inserter and (problem.contains("maintaining") or problem.contains("required"))
    outcomes.all(
      ((line, problems)) => problems.has(problem) or (holds_inserts and not line.contains("WRITES"))
    )
  })

  expect (early_uses, current, blamed) == (early_uses, current, lasting)
}

fn draw_uses(edit rng: random.Rng, count: Size) -> List<Text> {
  (accesses, columns) = (["READS", "WRITES", "UPDATES"], ["a", "b", "x", "y", "gone"])
  List.filled_by(count, _ => "{accesses[rng.below(3)]} t.{columns[rng.below(5)]}")
}

test "at each point of a change, an outdated use gets only its own problem" (seed: u64) {
  var rng = random.new(seed)
  early_uses = draw_uses(edit rng, 1 + rng.below(3))
  var state = state_after([
    "TABLE t id a b x y gone",
    "VERSION early {early_uses.join(" ")}",
    "PROPOSE t DROP a, DROP b, DROP x, DROP y, DROP gone",
  ])
  finish(edit state, "t")
  send_all(edit state, [
    "TABLE t id a{["", "!"][rng.below(2)]} b",
    "VERSION writer {["READS", "WRITES", "UPDATES"][rng.below(3)]} t.a,b",
    "START writer",
    "PROPOSE t SPLIT a x y, DROP b",
    "STOP writer",
  ])
  while hint(edit state, "t", next_label) is some(line) {
    check_blame(state, early_uses, draw_uses(edit rng, rng.below(3)))
    send_all(edit state, [line])
  }
}
