// One table of a pretend database, to which a test does whatever the console approves. It knows
// nothing of the console's rules, only what reads and writes do to it.

// Every table also has a required id, which no change touches.
pub type Column = name | first | last | note

// What one version does with the table: a SELECT, an UPDATE and perhaps an INSERT.
pub data App { reads: List<Column>, updates: List<Column>, inserts: List<Column>? }

pub fn App.description(self, table: Str) -> Text {
  text = "READS {listed(table, @reads)} UPDATES {listed(table, @updates)}"
  if @inserts is some(columns) { "{text} WRITES {listed(table, columns)}" } else { text }
}

fn listed(table: Str, columns: [Column]) -> Text {
  "{table}.id{columns.map(column => ",{column.name}").join("")}"
}

pub data Database { existing: Set<Column>, not_null: Set<Column>, plan: Plan? = none }

pub data Plan {
  old_column: Column,
  new_columns: List<Column>,
  was_required: Set<Column>,
  will_be_required: Set<Column>,
  has_default: Bool,     // An insert may leave the old column out, and it's still right.
  current: Set<Column>,  // No write has left these behind.
  filled: Set<Column>,
  begun: Set<Text> = Set(),
  confirmed: Set<Text> = Set(),
}

// `required` is the new columns that end up NOT NULL.
pub fn Database.propose(
  edit self,
  old_column: Column,
  new_columns: [Column],
  required: [Column],
  running: [App],
) {
  // In a drop, leaving the column out is the very thing that makes it stale, unless that's not new.
  is_left_out = running.any(app => app.inserts is some(columns) and not columns.has(old_column))
  @plan = Plan {
    old_column,
    new_columns,
    was_required: @not_null,
    will_be_required: @not_null.difference(Set.of([old_column])).union(Set.of(required)),
    has_default: not @not_null.has(old_column) and (is_left_out or not new_columns.is_empty()),
    current: Set.of([old_column]),
    filled: Set.of([old_column]),
  }
}

pub fn Database.is_under_way(self) -> Bool { @plan is some(plan) and not plan.begun.is_empty() }

pub fn Database.can_go_back(self) -> Bool {
  @plan is some(plan) and not plan.confirmed.has("stop_writes")
}

// Whatever can do harm happens as soon as it's approved, and whatever helps only when it's done.
pub fn Database.follow(edit self, move: Str, stage: Str) {
  edit plan = @plan else panic("{move} {stage} was accepted with no change proposed")
  if move == "CONFIRM" { plan.confirmed.add(stage) }
  if move == "UNDONE" { plan.begun.swap_remove(stage) } else { plan.begun.add(stage) }

  old_column = plan.old_column
  new_columns = Set.of(plan.new_columns)
  match (move, stage) {
    ("DONE", "add") => @existing.add_all(new_columns)
    ("UNDO", "add") => {
      @existing = @existing.difference(new_columns)
      plan.current.retain(column => column == old_column)
    }
    ("APPROVE", "fill") if plan.current.has(old_column) => plan.current.add_all(new_columns)
    ("DONE", "fill") => plan.filled.add_all(new_columns)
    ("UNDO", "fill") => plan.filled.retain(column => column == old_column)
    ("APPROVE" | "UNDO", "constraints") =>
      @not_null = plan.was_required.union(plan.will_be_required)
    ("DONE", "constraints") => @not_null = plan.will_be_required
    ("UNDONE", "constraints") => @not_null = plan.was_required
    ("APPROVE" | "CONFIRM", "remove") => {
      expect plan.confirmed.has("remove")
      @existing.swap_remove(old_column)
    }
    ("DONE", "remove") => {
      // From now on, each new column stands alone, and a write may leave the others as they are.
      expect plan.current.has_all(new_columns) and plan.filled.has_all(new_columns)
      expect @not_null == plan.will_be_required
      @plan = none
    }
    else => {}
  }
}

// Whether the database would take the version's statements.
pub fn Database.accepts(self, app: App) -> Bool {
  if not @existing.has_all(Set.of(app.reads + app.updates)) { return false }
  inserted = Set.of(app.inserts else return true)
  @existing.has_all(inserted) and inserted.has_all(@not_null)
}

// Every running version writes, and then reads.
pub fn Database.serve_traffic(edit self, running: [App]) {
  for app in running { expect @accepts(app) }

  edit plan = @plan else return
  old_column = plan.old_column
  copies = Set.of(plan.new_columns + [old_column])
  for app in running {
    if copies.has_any(Set.of(app.updates)) {
      plan.current.retain(column => app.updates.has(column))
    }

    inserted = app.inserts else continue
    if copies.has_any(Set.of(inserted)) {
      plan.current.retain(column => inserted.has(column))
    } else {
      // The old column gets its default, if it has one, and the new ones get nothing.
      has_default = plan.has_default
      plan.current.retain(column => column == old_column and has_default)
    }
  }

  for app in running {
    reads = copies.intersection(Set.of(app.reads))
    expect plan.current.has_all(reads) and plan.filled.has_all(reads)
  }

  if not plan.confirmed.has("stop_writes") {
    expect @existing.has(old_column) and plan.current.has(old_column)
  }
}
