// One table of a pretend database, to which a test does whatever the console approves. It knows
// nothing of the console's rules, only what reads and writes do to it.

// Every table also has a required id, which no change touches.
pub type Column = name | first | last | note

// What one version does with the table: a SELECT, an UPDATE and perhaps an INSERT.
pub data App { reads: List<Column>, updates: List<Column>, inserts: List<Column>? }

pub fn App.description(self, table: Str) -> Text {
  text = "READS {listed(table, @reads)} UPDATES {listed(table, @updates)}"
  if @inserts is some(columns) { "{text} WRITES {listed(table, columns)}" } else { text }
}

fn listed(table: Str, columns: [Column]) -> Text {
  "{table}.id{columns.map(column => ",{column.name}").join("")}"
}

pub data Database { existing: Set<Column>, not_null: Set<Column>, plan: Plan? = none }

// One part of a change.
pub data Replacement { old_column: Column, new_columns: List<Column> }

pub data Plan {
  parts: List<Replacement>,
  was_required: Set<Column>,
  will_be_required: Set<Column>,
  has_default: Set<Column>,  // An insert may leave these old columns out, and they're still right.
  current: Set<Column>,      // No write has left these behind.
  filled: Set<Column>,
  begun: Set<Text> = Set(),
  confirmed: Set<Text> = Set(),
  warned: Set<(Text, Column)> = Set(),  // Each one-way stage's warning has named these.
}

pub fn Plan.old_columns(self) -> List<Column> { @parts.map(part => part.old_column) }

fn Plan.new_columns(self) -> List<Column> { @parts.flat_map(part => part.new_columns) }

// `required` is the new columns that end up NOT NULL.
pub fn Database.propose(edit self, parts: [Replacement], required: [Column], running: [App]) {
  // In a drop, leaving the column out is the very thing that makes it stale, unless that's not new.
  with_default = parts.filter(part => {
    is_left_out =
      running.any(app => app.inserts is some(columns) and not columns.has(part.old_column))
    not @not_null.has(part.old_column) and (is_left_out or not part.new_columns.is_empty())
  })

  old_columns = Set.of(parts.map(part => part.old_column))
  @plan = Plan {
    parts,
    was_required: @not_null,
    will_be_required: @not_null.difference(old_columns).union(Set.of(required)),
    has_default: Set.of(with_default.map(part => part.old_column)),
    current: old_columns,
    filled: old_columns,
  }
}

pub fn Database.is_under_way(self) -> Bool { @plan is some(plan) and not plan.begun.is_empty() }

pub fn Database.can_go_back(self) -> Bool {
  @plan is some(plan) and not plan.confirmed.has("stop_writes")
}

// Does what the console's reply to a move allows.
pub fn Database.obey(edit self, move: Str, stage: Str, reply: Str) {
  if reply.starts_with("OK") { @follow(move, stage) }
  if not reply.starts_with("WAIT") { return }

  edit plan = @plan else panic("{stage} got a warning with no change proposed")
  named = reply.cut_text(" will ").0.cut_last('.').1 else panic("a warning names its columns")
  for name in named.split(',') {
    plan.warned.add((stage, Column.from_name(name) else panic("{name} isn't a column")))
  }
}

// Whatever can do harm happens as soon as it's approved, and whatever helps only when it's done.
fn Database.follow(edit self, move: Str, stage: Str) {
  edit plan = @plan else panic("{move} {stage} was accepted with no change proposed")
  if move == "CONFIRM" {
    expect plan.old_columns().all(column => plan.warned.has((stage, column)))
    plan.confirmed.add(stage)
  }

  if move == "UNDONE" { plan.begun.swap_remove(stage) } else { plan.begun.add(stage) }

  old_columns = Set.of(plan.old_columns())
  new_columns = Set.of(plan.new_columns())
  match (move, stage) {
    ("DONE", "add") => @existing.add_all(new_columns)
    ("UNDO", "add") => {
      @existing = @existing.difference(new_columns)
      plan.current.retain_all(old_columns)
    }
    ("APPROVE", "fill") => for part in plan.parts {
      if plan.current.has(part.old_column) { plan.current.extend(part.new_columns) }
    }
    ("DONE", "fill") => plan.filled.add_all(new_columns)
    ("UNDO", "fill") => plan.filled.retain_all(old_columns)
    ("APPROVE" | "UNDO", "constraints") =>
      @not_null = plan.was_required.union(plan.will_be_required)
    ("DONE", "constraints") => @not_null = plan.will_be_required
    ("UNDONE", "constraints") => @not_null = plan.was_required
    ("APPROVE" | "CONFIRM", "remove") => {
      expect plan.confirmed.has("remove")
      @existing.remove_all(old_columns)
    }
    ("DONE", "remove") => {
      // From now on, each new column stands alone, and a write may leave the others as they are.
      expect plan.current.has_all(new_columns) and plan.filled.has_all(new_columns)
      expect @not_null == plan.will_be_required
      @plan = none
    }
    else => {}
  }
}

// Whether the database would take the version's statements.
pub fn Database.accepts(self, app: App) -> Bool {
  if not @existing.has_all(Set.of(app.reads + app.updates)) { return false }
  inserted = Set.of(app.inserts else return true)
  @existing.has_all(inserted) and inserted.has_all(@not_null)
}

// Every running version writes, and then reads.
pub fn Database.serve_traffic(edit self, running: [App]) {
  for app in running { expect @accepts(app) }

  edit plan = @plan else return
  for part in copy plan.parts { plan.serve_part(part, running) }

  if not plan.confirmed.has("stop_writes") {
    expect plan.old_columns().all(column => @existing.has(column) and plan.current.has(column))
  }
}

fn Plan.serve_part(edit self, part: Replacement, running: [App]) {
  copies = Set.of(part.new_columns + [part.old_column])
  for app in running {
    if copies.has_any(Set.of(app.updates)) {
      @current.remove_all(copies.difference(Set.of(app.updates)))
    }

    inserted = Set.of(app.inserts else continue)

    // If it writes none of them, the old column gets any default, and the new ones get nothing.
    @current.remove_all(
      copies.difference(if copies.has_any(inserted) { inserted } else { @has_default })
    )
  }

  for app in running {
    reads = copies.intersection(Set.of(app.reads))
    expect @current.has_all(reads) and @filled.has_all(reads)
  }
}
