// An erratic engineer types commands at random, and does to a pretend database whatever the console
// approves. That database knows nothing of the console's rules, only what reads and writes do to
// it.
import random
import ./sessions { back_label, hint, next_label, send, send_all, state_after }
import ./state { State }

type Column = name | first | last

table Kind | proposal: Str            | new_columns: Size {
  rename   | "RENAME name first"      | 1
  split    | "SPLIT name first! last" | 2
  drop     | "DROP name"              | 0
}

data App { reads: List<Column>, writes: List<Column>, inserts: Bool }

type Database {
  new_columns: List<Column>,
  was_required: Set<Column>,
  will_be_required: Set<Column>,
  existing: Set<Column> = Set.of([Column.name]),
  not_null: Set<Column>,
  current: Set<Column> = Set.of([Column.name]),  // No write has left these behind.
  filled: Set<Column> = Set.of([Column.name]),
  running: Map<Text, App> = Map(),
  confirmed: Set<Text> = Set(),
  is_finished: Bool = false,
}

fn Database.new(kind: Kind, is_required: Bool) -> Database {
  was_required = Set.of([Column.name].filter(_ => is_required))
  gets_required = kind is :split or (kind is :rename and is_required)
  Database {
    new_columns: copy Column.all[1..=kind.new_columns],
    was_required,
    will_be_required: Set.of([Column.first].filter(_ => gets_required)),
    not_null: was_required,
  }
}

// Whatever can do harm happens as soon as it's approved, and whatever helps only when it's done.
fn Database.follow(edit self, move: Str, stage: Str) {
  if move == "CONFIRM" { @confirmed.add(stage) }

  match (move, stage) {
    ("DONE", "add") => @existing.extend(@new_columns)
    ("UNDO", "add") => {
      @existing.retain(column => column is :name)
      @current.retain(column => column is :name)
    }
    ("APPROVE", "fill") if @current.has(:name) => @current.extend(@new_columns)
    ("DONE", "fill") => @filled.extend(@new_columns)
    ("UNDO", "fill") => @filled.retain(column => column is :name)
    ("APPROVE" | "UNDO", "constraints") => @not_null = @was_required.union(@will_be_required)
    ("DONE", "constraints") => @not_null = @will_be_required
    ("UNDONE", "constraints") => @not_null = @was_required
    ("APPROVE" | "CONFIRM", "remove") => {
      expect @confirmed.has("remove")
      @existing.swap_remove(:name)
    }
    ("DONE", "remove") => @is_finished = true
    else => {}
  }
}

// Every running version writes, and then reads.
fn Database.serve_traffic(edit self) {
  for app in @running.values() {
    expect @existing.has_all(Set.of(app.writes))
    if app.inserts { expect Set.of(app.writes).has_all(@not_null) }

    // After the change, each new column stands alone, and a write may leave the others as they are.
    if @is_finished { continue }

    if not app.writes.is_empty() {
      @current.retain(column => app.writes.has(column))
    } else if app.inserts {
      // The old column gets its default, if it has one, and the new ones get nothing.
      // In a drop, leaving it out is the very thing that makes it stale.
      has_default = not @was_required.has(:name) and not @new_columns.is_empty()
      @current.retain(column => column is :name and has_default)
    }
  }

  for app in @running.values() {
    reads = Set.of(app.reads)
    expect @existing.has_all(reads) and @current.has_all(reads) and @filled.has_all(reads)
  }
}

fn random_app(edit rng: random.Rng, columns: [Column]) -> App {
  var app = App { reads: [], writes: [], inserts: rng.below(2) == 0 }
  for column in columns {
    if rng.below(3) == 0 { app.reads.push(column) }
    if rng.below(2) == 0 { app.writes.push(column) }
  }

  app
}

fn App.description(self) -> Text {
  reads = @reads.map(column => ",{column.name}").join("")
  writes = @writes.map(column => ",{column.name}").join("")
  "READS t.id{reads} {if @inserts { "WRITES" } else { "UPDATES" }} t.id{writes}"
}

fn type_move(edit state: State, edit database: Database, line: Str) -> Text {
  reply = send(edit state, line)
  if reply.starts_with("OK") and line.words().list() is [move, _, stage] {
    database.follow(move, stage)
  }

  reply
}

fn take_step(edit state: State, edit database: Database, edit rng: random.Rng) {
  name = "v{rng.below(3)}"
  match rng.below(12) {
    0..=2 => if hint(edit state, "t", next_label) is some(line) {
      _ = type_move(edit state, edit database, line)
    }
    3 => if hint(edit state, "t", back_label) is some(line) {
      _ = type_move(edit state, edit database, line)
    }
    4 => {
      move = ["APPROVE", "CONFIRM", "DONE", "UNDO", "UNDONE"][rng.below(5)]
      stages = ["add", "write_both", "fill", "move_reads", "constraints", "stop_writes", "remove"]
      _ = type_move(edit state, edit database, "{move} t {stages[rng.below(7)]}")
    }
    5..=7 => if send(edit state, "STOP {name}").starts_with("OK") {
      database.running.swap_remove(name)
    }
    else => {
      app = random_app(edit rng, Column.all[..=database.new_columns.size])
      described = send(edit state, "VERSION {name} {app.description()}")
      has_started = send(edit state, "START {name}").starts_with("OK")
      expect has_started == described.contains("can run now")
      if has_started { database.running[name] = app }
    }
  }
}

test "whatever she types, no version breaks or reads a stale value, and a promised rollback works" (
  kind: Kind,
  is_required: Bool,
  seed: u64,
) {
  var rng = random.new(seed), database = Database(kind, is_required)
  var state = state_after([
    "TABLE t id! name{if is_required { "!" } else { "" }}",
    "VERSION original READS t.id,name WRITES t.id,name",
    "PROPOSE t {kind.proposal}",
  ])

  for _ in 0..rng.below(200) {
    take_step(edit state, edit database, edit rng)
    database.serve_traffic()

    if not database.confirmed.has("stop_writes") {
      expect database.existing.has(:name) and database.current.has(:name)
    }
  }

  for name in database.running.keys() { send_all(edit state, ["STOP {name}"]) }
  database.running.clear()

  // Following the console's own hints leads back to the start, or else on to the end.
  can_go_back = not database.confirmed.has("stop_writes")
  while hint(edit state, "t", if can_go_back { back_label } else { next_label }) is some(line) {
    expect not type_move(edit state, edit database, line).starts_with("ERR")
  }

  expect send(edit state, "START original").starts_with("OK") == can_go_back
  expect database.existing
    == if can_go_back { Set.of([Column.name]) } else { Set.of(database.new_columns) }
}
