// An erratic engineer types commands at random in the course of one change, and does to a pretend
// database whatever the console approves.
import random
import ./pretend { App, Column, Database, Replacement }
import ./sessions { back_label, hint, next_label, send, send_all, state_after }
import ./state { State }

table Kind       | proposal: Str {
  rename         | "RENAME name first"
  split          | "SPLIT name first! last"
  drop           | "DROP name"
  two_renames    | "RENAME name first, RENAME note last"
  drop_and_split | "DROP note, SPLIT name first! last"
  two_drops      | "DROP name, DROP note"
}

fn Kind.parts(self) -> List<Replacement> {
  @proposal.split(',').map(part => {
    columns = part.words().filter_map(word => Column.from_name(word.trim_suffix("!")))
    Replacement { old_column: columns[0], new_columns: columns[1..] }
  })
}

fn Kind.old_columns(self) -> List<Column> { @parts().map(part => part.old_column) }

fn Kind.new_columns(self) -> List<Column> { @parts().flat_map(part => part.new_columns) }

fn Kind.columns(self) -> List<Column> { @old_columns() + @new_columns() }

// `is_required` is about the column `name`.
fn proposed(kind: Kind, is_required: Bool) -> Database {
  var database = Database {
    existing: Set.of(kind.old_columns()),
    not_null: Set.of([Column.name].filter(_ => is_required)),
  }

  gets_required =
    kind is :split | :drop_and_split or (kind is :rename | :two_renames and is_required)
  database.propose(kind.parts(), [Column.first].filter(_ => gets_required), [])
  database
}

fn random_app(edit rng: random.Rng, columns: [Column]) -> App {
  reads = columns.filter(_ => rng.below(3) == 0)
  writes = columns.filter(_ => rng.below(2) == 0)
  match rng.below(3) {
    0 => App { reads, updates: writes, inserts: none }
    1 => App { reads, updates: [], inserts: writes }
    else => App { reads, updates: columns.filter(_ => rng.below(2) == 0), inserts: writes }
  }
}

fn type_move(edit state: State, edit database: Database, line: Str) -> Text {
  reply = send(edit state, line)
  if line.words().list() is [move, _, stage] { database.obey(move, stage, reply) }
  reply
}

fn take_step(
  edit state: State,
  edit database: Database,
  edit running: Map<Text, App>,
  kind: Kind,
  edit rng: random.Rng,
) {
  name = "v{rng.below(3)}"
  match rng.below(12) {
    0..=2 => if hint(edit state, "t", next_label) is some(line) {
      _ = type_move(edit state, edit database, line)
    }
    3 => if hint(edit state, "t", back_label) is some(line) {
      _ = type_move(edit state, edit database, line)
    }
    4 => {
      move = ["APPROVE", "CONFIRM", "DONE", "UNDO", "UNDONE"][rng.below(5)]
      stages = ["add", "write_both", "fill", "move_reads", "constraints", "stop_writes", "remove"]
      _ = type_move(edit state, edit database, "{move} t {stages[rng.below(7)]}")
    }
    5..=7 => if send(edit state, "STOP {name}").starts_with("OK") { running.swap_remove(name) }
    else => {
      app = random_app(edit rng, kind.columns())
      described = send(edit state, "VERSION {name} {app.description("t")}")
      has_started = send(edit state, "START {name}").starts_with("OK")
      expect has_started == described.contains("can run now")
      if has_started { running[name] = app }
    }
  }
}

test "whatever she types, no version breaks or reads a stale value, and a promised rollback works" (
  kind: Kind,
  is_required: Bool,
  seed: u64,
) {
  var rng = random.new(seed), database = proposed(kind, is_required), running = Map<Text, App>()
  others = kind.old_columns().filter(column => column is not :name).map(column => column.name)
  original = App { reads: kind.old_columns(), updates: [], inserts: kind.old_columns() }
  var state = state_after([
    "TABLE t id! name{if is_required { "!" } else { "" }} {others.join(" ")}",
    "VERSION original {original.description("t")}",
    "PROPOSE t {kind.proposal}",
  ])

  for _ in 0..rng.below(200) {
    take_step(edit state, edit database, edit running, kind, edit rng)
    database.serve_traffic(running.values())
  }

  for name in running.keys() { send_all(edit state, ["STOP {name}"]) }

  // Following the console's own hints leads back to the start, or else on to the end.
  can_go_back = database.can_go_back()
  while hint(edit state, "t", if can_go_back { back_label } else { next_label }) is some(line) {
    expect not type_move(edit state, edit database, line).starts_with("ERR")
  }

  expect send(edit state, "START original").starts_with("OK") == can_go_back
  expect database.existing
    == Set.of(if can_go_back { kind.old_columns() } else { kind.new_columns() })
}
