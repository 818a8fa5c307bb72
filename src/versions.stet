// A version of the application, and what it reads and writes.
import server/store
import ./lineage { Generation }
import ./names { Name }

// Columns, each with its name's generation when the use was described.
pub type Uses = Map<Name, Generation>

// What one version does with one table. A column in one kind of write says nothing of the other.
pub data Usage {
  reads: Uses = Map(),
  inserted: Uses = Map(),  // WRITES: the columns of the rows that it inserts.
  updated: Uses = Map(),   // UPDATES: those that it changes in rows that are already there.
}

pub Usage is store.Row {
  version = 3

  fn upgrade(take old: UsageV2) -> Usage {
    Usage {
      reads: first_generation(old.reads),
      inserted: first_generation(old.inserted),
      updated: first_generation(old.updated),
    }
  }
}

fn first_generation(columns: Set<Name>) -> Uses { Map.of(columns.keys(), column => (column, 0)) }

// Usage as it was saved before removals were counted.
data UsageV2 { reads: Set<Name> = Set(), inserted: Set<Name> = Set(), updated: Set<Name> = Set() }

pub UsageV2 is store.Row {
  version = 2

  fn upgrade(take old: UsageV1) -> UsageV2 {
    if old.inserts {
      UsageV2 { reads: old.reads, inserted: old.writes }
    } else {
      UsageV2 { reads: old.reads, updated: old.writes }
    }
  }
}

// Usage as it was first saved, with one list for both kinds of write.
data UsageV1 { reads: Set<Name> = Set(), writes: Set<Name> = Set(), inserts: Bool = false }
pub UsageV1 is store.Row

pub fn Usage.inserts(self) -> Bool { not @inserted.is_empty() }

pub fn Usage.is_writer(self) -> Bool { @inserts() or not @updated.is_empty() }

pub fn Usage.writes(self, column: Name) -> Bool { @inserted.has(column) or @updated.has(column) }

pub fn Usage.written(self) -> List<Name> {
  claim every column in result { @writes(column) }
  claim every column: Name {
    if @writes(column) { result.has(column) }
  }

  @inserted.keys() + @updated.keys().filter(column => not @inserted.has(column))
}

pub fn Usage.columns(self, access: Access) -> edit Uses {
  match access {
    :reads => @reads
    :writes => @inserted
    :updates => @updated
  }
}

fn Usage.use_count(self) -> Int { @reads.size + @inserted.size + @updated.size }

// Only a version that has stopped is one to roll back to. One that's just described has never run.
pub type Status = described | running | stopped

pub data Version { status: Status = :described, usages: Map<Name, Usage> = Map() }

pub type Access = reads | writes | updates

// One read, insert or update of a column, which a version may or may not have.
pub data Use { access: Access, table_name: Name, column: Name }

// A use as a VERSION line names it, to add it to the description or to take it away.
pub data Mention { use: Use, is_removed: Bool }

// `generation` is the one that the column's name is in today.
pub fn Version.apply(edit self, mention: Mention, generation: Generation) {
  // A mention adds or takes away its own read or write, and no other is lost or gained.
  claim every other: Use {
    @has(other) == if mention.use == other { not mention.is_removed } else { (old self).has(other) }
  }

  // Only the use that it adds comes to mean today's column.
  claim every other: Use {
    @generation_of(other)
      == if mention.use != other {
        (old self).generation_of(other)
      } else if mention.is_removed {
        none
      } else {
        some(generation)
      }
  }

  // That's worded in `has`, so this ties each keyword to the list that the guarantees are about.
  claim if not mention.is_removed {
    @usages.get(mention.use.table_name) is some(now) and match mention.use.access {
      :reads => now.reads.has(mention.use.column)
      :writes => now.inserted.has(mention.use.column)
      :updates => now.updated.has(mention.use.column)
    }
  }

  use = mention.use
  edit usage = @usages.get_or_insert(use.table_name, Usage {})
  edit columns = usage.columns(use.access)
  if mention.is_removed {
    columns.retain((name, _) => name != use.column)
  } else {
    columns[use.column] = generation
  }

  if usage.use_count() == 0 { @usages.retain((name, _) => name != use.table_name) }
}

pub fn Version.has(self, use: Use) -> Bool {
  usage = @usages.get(use.table_name) else return false
  usage.columns(use.access).has(use.column)
}

// The generation for which the use was described, if the version has it.
pub fn Version.generation_of(self, use: Use) -> Generation? {
  usage = try @usages.get(use.table_name)
  usage.columns(use.access).get(use.column)
}

// Those of the columns that the version inserts or updates where `other` doesn't.
pub fn Version.writes_beyond(
  self,
  other: Version,
  table_name: Name,
  columns: Set<Name>,
) -> List<Name> {
  claim every use: Use {
    if use.table_name == table_name
        and columns.has(use.column)
        and use.access is not :reads
        and @has(use)
        and not other.has(use) {
      result.has(use.column)
    }
  }

  usage = @usages.get(table_name) else return []
  [Access.writes, :updates].flat_map(access => {
    // This is asked of every version for every table, so it goes through the shorter list.
    written = usage.columns(access)
    in_both = if written.size < columns.size {
      written.keys().filter(column => columns.has(column))
    } else {
      columns.keys().filter(column => written.has(column))
    }

    in_both.filter(column => not other.has(Use { access, table_name, column }))
  })
}

pub fn Version.use_count(self) -> Int { @usages.map((_, usage) => usage.use_count()).sum() }

// What the version is doing with a table now, if anything.
pub fn Version.running_usage(self, table_name: Name) -> Usage? {
  if @status is :running { @usages.get(table_name) } else { none }
}
