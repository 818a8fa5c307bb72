// A rolled-back change's new names may be tried again, but the versions from then still mean
// columns that are made from its old ones.
import random
import ./sessions { do_stages, finish, outdated, roll_back, send, send_all, state_after }
import ./state { State }

// v2 copies name to label, and that rename has been rolled all the way back.
fn rolled_back() -> State {
  var state = state_after(["TABLE p name title", "PROPOSE p RENAME name label"])
  do_stages(edit state, "p", ["add"])
  send_all(edit state, [
    "APPROVE p write_both",
    "VERSION v2 WRITES p.name,title,label",
    "START v2",
    "STOP v2",
  ])
  roll_back(edit state, "p")
  state
}

const offer = "v2 can start again after APPROVE p write_both"

test "a rolled-back version can't write a column that's now made from another" {
  var state = rolled_back()
  expect send(edit state, "PROPOSE p RENAME title label").ends_with("v2 can't start again")
  do_stages(edit state, "p", ["add"])
  send_all(edit state, ["APPROVE p write_both"])
  expect send(edit state, "START v2")
    == "ERR breaks: v2 can't start now{outdated("v2 writes p.label")}"
  expect send(edit state, "VERSION v3 FROM v2 READS p.name")
    == "OK v3 is described, and can't run now{outdated("v3 writes p.label")}"
  expect send(edit state, "VERSION v4 FROM v2 WRITES p.label")
    == "OK v4 is described, and can run now"
}

test "it may try again from the same old column, but can't write one that ADD adds" {
  var state = rolled_back()
  expect send(edit state, "PROPOSE p RENAME name label, DROP title").ends_with(offer)
  send_all(edit state, [
    "WITHDRAW p",
    "VERSION v3 FROM v2 READS p.name",
    "VERSION v4 READS p.label",
    "ADD p label",
  ])
  expect send(edit state, "START v2")
    == "ERR breaks: v2 can't start now{outdated("v2 writes p.label")}"
  expect send(edit state, "START v3")
    == "ERR breaks: v3 can't start now{outdated("v3 writes p.label")}"
  expect send(edit state, "START v4") == "OK v4 is running"
}

test "a use that a proposal has outdated stays so when the first old column is tried again" {
  var state = rolled_back()
  send_all(edit state, ["PROPOSE p RENAME title label"])
  expect send(edit state, "PROPOSE p RENAME name label").ends_with("v2 can't start again")
}

test "a column that has taken the old column's name is a different old column" {
  var state = rolled_back()
  send_all(edit state, ["VERSION reader READS p.label", "APPROVE p add"])
  roll_back(edit state, "p")
  for parts in ["DROP name", "RENAME title name", "RENAME name label"] {
    send_all(edit state, ["PROPOSE p {parts}"])
    finish(edit state, "p")
  }

  expect send(edit state, "CHECK reader")
    == "OK reader can't run now{outdated("reader reads p.label")}"
}

test "a proposal that never began ties nothing" {
  var state = state_after([
    "TABLE o id! price",
    "PROPOSE o RENAME price cents",
    "VERSION o2 READS o.cents",
    "WITHDRAW o",
    "ADD o cents",
  ])
  expect send(edit state, "START o2") == "OK o2 is running"
}

test "a refused PROPOSE or ADD outdates nothing, and nor does TABLE" {
  var state = rolled_back()
  send_all(edit state, ["WITHDRAW p"])
  for line in ["PROPOSE p RENAME title label, DROP nick", "ADD p label title"] {
    expect send(edit state, line).starts_with("ERR ")
  }

  send_all(edit state, ["TABLE p name title label"])
  expect send(edit state, "START v2") == "OK v2 is running"
}

// ## Every way for a name to come and go

const versions = ["v1", "v2", "v3"]

// What a version's use of t.x was written for.
type Meaning = any_column | made_from(Int) | gone

data Use { version: Text, access: Text }

// Unlike the console, this gives each old column a number of its own, and marks each use.
type World {
  rng: random.Rng,
  state: State,
  numbers: Map<Text, Int> = Map.of_pairs([("a", 0), ("b", 1)]),
  planned_from: Text? = none,
  has_x: Bool = false,
  meanings: Map<Use, Meaning> = Map(),
}

fn World.pick(edit self, choices: [Str]) -> Text { choices[@rng.below(choices.size)] }

fn World.accepts(edit self, line: Str) -> Bool { send(edit @state, line).starts_with("OK ") }

// A column x comes about, which is made from the numbered old column or from none.
fn World.make_x(edit self, source: Int?) {
  for use, meaning in copy @meanings {
    if meaning is :made_from(tied) and source != tied { @meanings[use] = :gone }
  }
}

fn World.propose_x(edit self) {
  source = @pick(["a", "b"])
  if @accepts("PROPOSE t {@pick(["RENAME {source} x", "SPLIT {source} y x"])}") {
    @planned_from = source
    @make_x(@numbers[source])
  }
}

fn World.begin_and_roll_back(edit self) {
  source = @planned_from else return
  send_all(edit @state, ["APPROVE t add"])
  roll_back(edit @state, "t")
  for use, meaning in copy @meanings {
    if meaning is :any_column { @meanings[use] = :made_from(@numbers[source]) }
  }
}

// Finishes the open change, and then puts another column under the name that it removed.
fn World.finish_removing(edit self, column: Text) {
  finish(edit @state, "t")
  @planned_from = none
  if column == "x" {
    for use in @meanings.keys() { @meanings[use] = :gone }
  } else {
    @numbers[column] = @numbers["a"] + @numbers["b"] + 1
  }

  @describe_table()
}

fn World.describe_table(edit self) {
  has_x = @rng.below(4) == 0
  if @accepts("TABLE t a b {if has_x { "x" } else { "" }}") { @has_x = has_x }
}

fn World.describe_version(edit self) {
  (version, base) = (@pick(versions), @pick(versions))
  access = @pick(["READS", "WRITES", "UPDATES"])
  is_copy = @rng.below(3) > 0
  if not @accepts("VERSION {version} {if is_copy { "FROM {base}" } else { "" }} {access} t.x") {
    return
  }

  copied = @meanings.filter((use, _) => is_copy and use.version == base)
  @meanings.retain((use, _) => use.version != version)
  for use, meaning in copied { @meanings[Use { ..use, version }] = meaning }
  @meanings[Use { version, access }] = :any_column
}

fn World.take_step(edit self) {
  match @rng.below(16) {
    0..=2 => @describe_version()
    3..=5 => @propose_x()
    6..=8 => @begin_and_roll_back()
    9..=10 => if @accepts("WITHDRAW t") { @planned_from = none }
    11 => if @accepts("ADD t x") {
      @has_x = true
      @make_x(none)
    }
    12 => if @planned_from is some(source) { @finish_removing(source) }
    13 => {
      column = @pick(["a", "b", "x"])
      if @accepts("PROPOSE t DROP {column}") { @finish_removing(column) }
    }
    else => {
      if @rng.below(2) == 0 { _ = @accepts("FORGET TABLE t") }
      @describe_table()
    }
  }
}

fn World.check(edit self, version: Str) {
  gone = @meanings.filter((use, meaning) => use.version == version and meaning is :gone).keys()
  is_named = @has_x or @planned_from is not none
  problems = send(edit @state, "CHECK {version}")
  expect problems.contains("reads t.x, which was removed")
    == (is_named and gone.any(use => use.access == "READS"))
  expect problems.contains("writes t.x, which was removed")
    == (is_named and gone.any(use => use.access != "READS"))
  if not gone.is_empty() {
    expect send(edit @state, "START {version}").starts_with("ERR breaks")
  }
}

test "a use is outdated just when its name has meant a column that it wasn't written for" (
  seed: u64,
) {
  var world = World { rng: random.new(seed), state: state_after(["TABLE t a b"]) }
  for _ in 0..100 {
    world.take_step()
    for version in versions { world.check(version) }
  }
}
