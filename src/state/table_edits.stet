// Describes tables, and takes them through their changes.
part of state

const max_tables = 1_000

pub fn State.table(self, name: Name) -> Table {
  @tables.get(name) else fail Refusal(:missing, "there's no table {name}")
}

pub fn State.describe_table(edit self, name: Name, take columns: Columns) {
  claim if succeeds { @has_lineages_of(old self) }

  @check_no_change(name)
  if not @tables.has(name) and @tables.size() >= max_tables {
    fail Refusal(:limit, "there's room for {max_tables} tables")
  }

  lineages = @tables.get(name)?.lineages else @forgotten.get(name) else Map()
  @put_table(name, Table(columns, lineages))
  @forgotten.remove(name)
}

// Returns the widened table.
pub fn State.add_columns(edit self, name: Name, added: Set<Name>) -> Table {
  var table = @table(name)
  table.add_columns(added)
  @put_table(name, table)
  table
}

pub fn State.forget_table(edit self, name: Name) {
  claim if succeeds { @has_lineages_of(old self) }

  lineages = @table(name).lineages
  @check_no_change(name)
  @forgotten.put(name, lineages)
  @tables.remove(name)
  @check_nothing_breaks(name)
}

fn State.check_no_change(self, name: Name) {
  if @tables.get(name) is some(table) and table.change is not none {
    fail Refusal(:state, "{name} has a change to finish or WITHDRAW first")
  }
}

// Returns the table with its new change.
pub fn State.propose(edit self, name: Name, parts: [Part]) -> Table {
  claim if succeeds and (old self).is_safe() { @is_safe() }
  claim if succeeds {
    (old self).tables.row(name) is some(was)
      and @tables.row(name) is some(now)
      and transitions.is_replanned(was, now)
      and now.change is some(change)
      and tables.is_plan_for(parts, was.columns, change)
      and @tables.differs_only_at(old @tables, name)
  }

  // Just the ties to other old columns are outdated.
  claim if succeeds {
    every table_name: Name, column: Name {
      past = (old self).lineage(table_name, column)
      is_another =
        table_name == name and @source_of(name, column) is some(source) and past.source != source
      transitions.is_lineage_after_reuse(is_another, past, @lineage(table_name, column))
    }
  }

  // In the drop of an optional column, inserts are held to writing it just if they all did so far.
  claim if succeeds {
    @tables.row(name) is some(table)
      and table.change is some(change)
      and every column, source in change.sources {
        source.inserts_must_write
          == (change.drops(column)
            and table.columns.get(column) == :optional
            and (old self).do_all_inserts_write(name, column))
      }
  }

  // In any drop, the table's writers are held to writing the column just if they all did so far.
  claim if succeeds {
    @tables.row(name) is some(table)
      and table.change is some(change)
      and every column, source in change.sources {
        source.writers_must_write
          == (change.drops(column) and (old self).do_all_writers_write(name, column))
      }
  }

  claim if succeeds and @tables.row(name)?.change is some(change) {
    every part in parts {
      if part is :drop(column) { change.drops(column) }
    }
  }

  var table = @table(name)
  sources = Set.of(parts.map(part => part.source()))
  table.propose(parts, @omitted_by_inserts(name, sources), @always_written(name, sources))
  @put_table(name, table)

  // Any past writes were kept for the proposal that this one replaces.
  @forget_past_writes(name)
  table
}

pub fn State.withdraw(edit self, name: Name) {
  var table = @table(name)
  table.withdraw()
  @put_table(name, table)
  @forget_past_writes(name)
}

// Returns the table as the move leaves it, or none if the move is out of turn.
pub fn State.make(edit self, name: Name, move: Move, stage: Stage) -> Table? {
  var table = @table(name)
  if not table.make(move, stage) { return none }
  @put_table(name, table)

  // That ends rollback, and so a drop's cautions.
  if move is :confirm and stage is :stop_writes { @forget_past_writes(name) }
  table
}

// Fails unless the table suits the running versions.
fn State.put_table(edit self, name: Name, take table: Table) {
  @tables.put(name, table)
  @check_nothing_breaks(name)
}
