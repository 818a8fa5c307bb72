// A drop has no new column by which to tell that a version should still be writing the old one. So
// it goes by what versions have written, in three ways:
// - At the PROPOSE, the running versions settle who must go on writing the column.
// - A version that writes less of it than one that has run gets a caution.
// - The Rollback line warns while only stopped versions write it.
part of state

// ## Who must go on writing

// Those of the columns that some running version leaves out when it inserts a row.
fn State.omitted_by_inserts(self, name: Name, columns: Set<Name>) -> Set<Name> {
  claim every column in columns {
    result.has(column) == not @do_all_inserts_write(name, column)
  }

  columns.filter(column => @is_omitted_by_inserts(name, column))
}

fn State.is_omitted_by_inserts(self, name: Name, column: Name) -> Bool {
  claim result == not @do_all_inserts_write(name, column)

  @has_running_usage(name, usage => usage.inserts() and not usage.inserted.has(column))
}

// Those of the columns that all the table's running writers write, if it has any.
fn State.always_written(self, name: Name, columns: Set<Name>) -> Set<Name> {
  claim every column in columns { result.has(column) == @do_all_writers_write(name, column) }

  columns.filter(column => {
    @has_writer(name, column, writing_it: true) and not @has_writer(name, column, writing_it: false)
  })
}

// Whether some running version that writes the table writes the column, or else doesn't.
fn State.has_writer(self, name: Name, column: Name, writing_it: Bool) -> Bool {
  claim result == not @is_each_writer(name, column, not writing_it)

  @has_running_usage(name, usage => usage.is_writer() and usage.writes(column) == writing_it)
}

// This reads the versions in place, since a proposal asks it of each of its old columns.
fn State.has_running_usage(self, name: Name, test: fn(Usage) -> Bool) -> Bool {
  @versions.all().any(row => row.read(version => {
    version.status is :running and version.usages.get(name) is some(usage) and test(usage)
  }))
}

pub spec fn State.do_all_inserts_write(self, name: Name, column: Name) -> Bool {
  opaque
  every version_name: VersionName {
    if @versions.row(version_name) is some(version)
        and version.status is :running
        and version.usages.get(name) is some(usage)
        and usage.inserts() {
      usage.inserted.has(column)
    }
  }
}

// The table has running writers, and each of them inserts or updates the column.
pub spec fn State.do_all_writers_write(self, name: Name, column: Name) -> Bool {
  not @is_each_writer(name, column, writing_it: false)
    and @is_each_writer(name, column, writing_it: true)
}

spec fn State.is_each_writer(self, name: Name, column: Name, writing_it: Bool) -> Bool {
  opaque
  every version_name: VersionName {
    if @versions.row(version_name) is some(version)
        and version.status is :running
        and version.usages.get(name) is some(usage)
        and usage.is_writer() {
      usage.writes(column) == writing_it
    }
  }
}

// ## Cautions

// A drop can't always tell whether a version would end its column's writes, since that depends on
// which version it replaces. This says where it might.
pub fn State.cautions(self, name: VersionName) -> List<Text> {
  version = @version(name)
  var lines = List<Text>()
  for row in @tables.all() {
    dropped = Set.of(row.read(table => table.reversible_drops()))
    if dropped.is_empty() { continue }

    table_name = row.key()
    at_risk = @written_less(version, table_name, dropped)
    for column in dropped {
      if at_risk.has(column) { lines.push(wording.caution(name, table_name, column)) }
    }
  }

  lines
}

// The dropped columns that have been inserted, or updated, where the version doesn't do that.
fn State.written_less(self, version: Version, name: Name, dropped: Set<Name>) -> Set<Name> {
  claim every use: Use {
    if use.table_name == name
        and dropped.has(use.column)
        and use.access is not :reads
        and @has_been_made(use)
        and not version.has(use) {
      result.has(use.column)
    }
  }

  var at_risk = Set<Name>()
  for each in @versions.all() {
    invariant every key: VersionName, use: Use {
      if @versions.row(key) is some(other)
          and other.status is not :described
          and not _rest.rows_left().has(key)
          and use.table_name == name
          and dropped.has(use.column)
          and use.access is not :reads
          and other.has(use)
          and not version.has(use) {
        at_risk.has(use.column)
      }
    }

    if each.read(other => other.status) is :described { continue }
    at_risk.extend(each.read(other => other.writes_beyond(version, name, dropped)))
  }

  at_risk.extend(@once_written_beyond(version, name))
  at_risk
}

fn State.once_written_beyond(self, version: Version, name: Name) -> List<Name> {
  claim every use: Use {
    if use.table_name == name and @has_past_write(use) and not version.has(use) {
      result.has(use.column)
    }
  }

  @past_writes.all().under(name).to_list().filter_map((((_, column), past)) => {
    inserting = Use { access: :writes, table_name: name, column }
    writes_less = (past.inserted and not version.has(inserting))
      or (past.updated and not version.has(Use { ..inserting, access: :updates }))
    if writes_less { some(column) } else { none }
  })
}

// A version that has run has the use, or had it before its description went.
spec fn State.has_been_made(self, use: Use) -> Bool {
  @has_past_write(use) or any name: VersionName {
    @versions.row(name) is some(version) and version.status is not :described and version.has(use)
  }
}

// ## Past writes
// A caution has to outlast the version that it came from. So when a version that has run is
// described again or forgotten, its writes of the columns that are being dropped are kept. They
// last until the proposal is replaced or withdrawn, or stop_writes is confirmed.

// The ways in which a column was written.
data Writes { inserted: Bool = false, updated: Bool = false }

// The version's description is about to go, but if it has run, the open drops still go by it.
fn State.keep_past_writes(edit self, name: VersionName) {
  claim every use: Use {
    is_due = @versions.row(name) is some(saved)
      and saved.status is not :described
      and @is_dropped_write(use)
      and saved.has(use)
    @has_past_write(use) == ((old self).has_past_write(use) or is_due)
  }

  version = @versions.get(name) else return
  if version.status is :described { return }

  for table_name, usage in version.usages {
    invariant every use: Use {
      is_due = @is_dropped_write(use) and version.has(use) and not _rest.has(use.table_name)
      @has_past_write(use) == ((old self).has_past_write(use) or is_due)
    }

    @keep_dropped_writes(table_name, usage)
  }
}

fn State.keep_dropped_writes(edit self, name: Name, usage: Usage) {
  claim every use: Use {
    is_due = use.table_name == name
      and @is_dropped_write(use)
      and usage.columns(use.access).has(use.column)
    @has_past_write(use) == ((old self).has_past_write(use) or is_due)
  }

  dropped = @tables.read(name, table => table.reversible_drops()) else return
  for at, column in dropped {
    invariant every use: Use {
      is_due = use.table_name == name
        and use.access is not :reads
        and dropped[..at].has(use.column)
        and usage.columns(use.access).has(use.column)
      @has_past_write(use) == ((old self).has_past_write(use) or is_due)
    }

    if not usage.writes(column) { continue }

    past = @past_writes.get((name, column)) else Writes {}
    @past_writes.put((name, column), Writes {
      inserted: past.inserted or usage.inserted.has(column),
      updated: past.updated or usage.updated.has(column),
    })
  }
}

fn State.forget_past_writes(edit self, name: Name) { _ = @past_writes.remove_range(:under(name)) }

spec fn State.has_past_write(self, use: Use) -> Bool {
  past = @past_writes.row((use.table_name, use.column)) else return false
  (use.access is :writes and past.inserted) or (use.access is :updates and past.updated)
}

// It's an insert or an update of a column that's being dropped, and that a rollback may still need.
spec fn State.is_dropped_write(self, use: Use) -> Bool {
  change = @tables.row(use.table_name)?.change else return false
  use.access is not :reads and change.drops(use.column) and change.checklist.can_roll_back()
}

// The cautions have just the same writes to go by.
spec fn State.has_dropped_writes_of(self, other: State) -> Bool {
  opaque
  every use: Use {
    if other.is_dropped_write(use) { @has_been_made(use) == other.has_been_made(use) }
  }
}

// ## Columns that may be stale

// The columns that are being dropped, and that only stopped versions insert, or only they update.
pub fn State.stale_columns(self, name: Name, table: Table) -> List<Name> {
  claim if @tables.row(name) is some(saved) and identical(saved, table) {
    every candidate: Name { result.has(candidate) == @may_be_stale(name, candidate) }
  }

  table.reversible_drops().filter(column => [Access.writes, :updates].any(access => {
    use = Use { access, table_name: name, column }
    @has_user(:stopped, use, table) and not @has_user(:running, use, table)
  }))
}

// Whether a version with that status has the use of `table`, and it isn't outdated.
fn State.has_user(self, status: Status, use: Use, table: Table) -> Bool {
  claim if table.outdated_before(use.column)
      == @lineage(use.table_name, use.column).outdated_before {
    result == @has_current_use(status, use)
  }

  @versions.all().any(row => row.read(version => {
    version.status == status
      and version.generation_of(use) is some(described)
      and not table.is_outdated(use.column, described)
  }))
}

spec fn State.may_be_stale(self, name: Name, column: Name) -> Bool {
  change = @tables.row(name)?.change else return false
  change.drops(column)
    and change.checklist.can_roll_back()
    and (@is_left_to_stopped(:writes, name, column) or @is_left_to_stopped(:updates, name, column))
}

spec fn State.is_left_to_stopped(self, access: Access, table_name: Name, column: Name) -> Bool {
  use = Use { access, table_name, column }
  @has_current_use(:stopped, use) and not @has_current_use(:running, use)
}

spec fn State.has_current_use(self, status: Status, use: Use) -> Bool {
  any name: VersionName {
    @versions.row(name) is some(version)
      and version.status == status
      and version.has(use)
      and not @is_outdated(name, use)
  }
}
