// In an outage, the user acts on the checklist: what to do now, who is in the way, and when each
// stopped version can start again. These tests find out what it should say, by making each move.
import ./sessions {
  back_label, hint, next_label, renamed_through, send, send_all, state_after, status,
}
import ./state { State }

// Compares the checklist's lines with what happens. `stopped` is the stopped versions that use the
// table, in order.
pub fn check_ways_back(state: State, table: Str, stopped: [Text]) {
  var draft = copy state
  checklist = send(edit draft, "CHECKLIST {table}").lines().map(line => "{line.trim()}")
  rollback = checklist.find_where(line => line.starts_with("Rollback: ")) else panic("no Rollback")

  var ways = Map<Text, Text>()
  try_starting(state, stopped, "can start again now", edit ways)

  // The versions that are running may be in a move's way, so she stops them.
  for line in send(edit draft, "VERSIONS").lines() {
    if line.words().list() is [name, "running"] { send_all(edit draft, ["STOP {name}"]) }
  }

  var earlier = copy draft
  while hint(edit earlier, table, back_label) is some(line) {
    send_all(edit earlier, [line])
    try_starting(earlier, stopped, "can start again after {line}", edit ways)
  }

  if send(edit earlier, "WITHDRAW {table}").starts_with("OK") {
    try_starting(earlier, stopped, "can start again after WITHDRAW {table}", edit ways)
  }

  var later = copy draft
  while hint(edit later, table, next_label) is some(line) {
    send_all(edit later, [line])
    try_starting(later, stopped, "can start again after {line}", edit ways)
  }

  expect checklist[rollback + 1..]
    == stopped.map(name => "{name} {ways.get(name) else no_way(edit draft, table, name)}")
}

// Notes `way` for each version that starts here, and didn't before.
fn try_starting(state: State, names: [Text], way: Str, edit ways: Map<Text, Text>) {
  var draft = copy state
  for name in names {
    if not ways.has(name) and send(edit draft, "START {name}").starts_with("OK") {
      ways[name] = way
    }
  }
}

fn no_way(edit state: State, table: Str, name: Str) -> Text {
  problems = send(edit state, "CHECK {name}").lines().map(line => line.contains(" {table}."))
  if problems[1..].has(false) {
    "is held back by another table; see CHECK {name}"
  } else {
    "can't start again"
  }
}

fn subsets(columns: [Str]) -> List<Text> {
  var lists: List<Text> = ["t.id"]
  for column in columns { lists += lists.map(list => "{list},{column}") }
  lists
}

const changes = [
  ("DROP name", "name"),
  ("RENAME name first", "name first"),
  ("SPLIT name first! last", "name first last"),
  ("DROP note, RENAME name first", "name first note"),
]

// A state in which every version that the columns allow has run once, and those versions' names.
fn with_every_version(columns: Str) -> (State, List<Text>) {
  var state = state_after(["TABLE t id {columns}"]), stopped = List<Text>()
  lists = subsets(columns.words().list())
  for reads in lists {
    for writes in lists {
      for access in ["WRITES", "UPDATES"] {
        name = "v{stopped.size.zero_pad(3)}"
        send_all(edit state, [
          "VERSION {name} READS {reads} {access} {writes}",
          "START {name}",
          "STOP {name}",
        ])
        stopped.push(name)
      }
    }
  }

  (state, stopped)
}

test "at each point of each change, each stopped version starts just when the checklist says" {
  set_time_limit(120s)
  (proposal, columns) = each(changes)
  (initial, stopped) = with_every_version(columns)
  var state = initial
  send_all(edit state, ["TABLE t id! name{each("", "!")} note", "PROPOSE t {proposal}"])
  while hint(edit state, "t", next_label) is some(line) {
    check_ways_back(state, "t", stopped)
    if hint(edit state, "t", back_label) is some(undo) {
      var undoing = copy state
      send_all(edit undoing, [undo])
      check_ways_back(undoing, "t", stopped)
    }

    send_all(edit state, [line])
  }
}

// If the move begins some work, the checklist has to repeat that work's instruction, and list just
// the versions that would keep it from being recorded as over.
fn check_work_under_way(state: State, move: Str, names: [Text]) {
  var draft = copy state
  go_ahead = status(edit draft, move)
  instruction = go_ahead.cut_text(". ").1 else return
  if not go_ahead.starts_with("OK ") { return }

  for name in names { _ = send(edit draft, "START {name}") }
  checklist = send(edit draft, "CHECKLIST t").lines().map(line => "{line.trim()}")
  at = checklist.find_where(line => line.starts_with("[>]") or line.starts_with("[<]"))
    else panic("no stage is under way")
  expect checklist[at].ends_with(": {instruction}")

  below = checklist[at + 1..]
  in_the_way = below[..below.find_where(line => not line.starts_with("v")) else below.size]
  ending = if move.starts_with("UNDO ") { "UNDONE" } else { "DONE" }
  reply = send(edit draft, "{ending} {move.cut(' ').1 else panic("a move names its stage")}")
  expect in_the_way
    == if reply.starts_with("OK") { [] } else { reply.lines()[1..].map(line => "{line.trim()}") }
}

test "forward or back, the checklist shows the work under way and just who holds it up" {
  set_time_limit(120s)
  (proposal, columns) = each(changes)
  (initial, names) = with_every_version(columns)
  var state = initial
  send_all(edit state, ["TABLE t id! name! note", "PROPOSE t {proposal}"])
  while hint(edit state, "t", next_label) is some(line) {
    check_work_under_way(state, line, names)
    if hint(edit state, "t", back_label) is some(undo) { check_work_under_way(state, undo, names) }
    send_all(edit state, [line])
  }
}

test "a version that a proposed drop shuts out can start again once that's withdrawn" {
  var state = state_after([
    "TABLE t id! note",
    "VERSION v1 WRITES t.id",
    "START v1",
    "STOP v1",
    "PROPOSE t DROP note",
  ])
  expect send(edit state, "CHECKLIST t").ends_with("v1 can start again after WITHDRAW t")
  send_all(edit state, ["WITHDRAW t", "START v1"])
}

test "a version that a rollback shuts out can start again once its stage is approved again" {
  var state = renamed_through("START v3")
  send_all(edit state, ["UNDO users move_reads", "STOP v3", "UNDONE users move_reads"])
  expect send(edit state, "CHECKLIST users")
    .ends_with("v3 can start again after APPROVE users move_reads")
  send_all(edit state, ["APPROVE users move_reads", "START v3"])
}

test "a stopped version that's described again is no longer one to go back to" {
  var state = state_after(["TABLE t id a", "VERSION v READS t.a", "START v", "STOP v"])
  expect send(edit state, "PROPOSE t RENAME a x").ends_with("v can start again now")
  send_all(edit state, ["VERSION v FROM v"])
  expect send(edit state, "CHECKLIST t").ends_with("Rollback: nothing to undo")
  expect send(edit state, "VERSIONS") == "OK 1 version\n  v described"
}
