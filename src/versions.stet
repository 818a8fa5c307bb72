// A version of the application, and what it reads and writes.
import ./names { Name }

// What one version does with one table. If it inserts no rows, its writes only update them.
pub data Usage { reads: Set<Name> = Set(), writes: Set<Name> = Set(), inserts: Bool = false }

// Only a version that has stopped is one to roll back to. One that's just described has never run.
pub type Status = described | running | stopped

pub data Version { status: Status = :described, usages: Map<Name, Usage> = Map() }

pub type Access = reads | writes | updates

// One column in a version's description, which is added or taken away.
pub data Mention { access: Access, table_name: Name, column: Name, is_removed: Bool }

pub fn Version.apply(edit self, mention: Mention) {
  // A mention adds or takes away its own read or write, and no other is lost or gained.
  claim every other: Mention {
    is_same = other.table_name == mention.table_name
      and other.column == mention.column
      and (other.access is :reads) == (mention.access is :reads)
    @has(other) == if is_same { not mention.is_removed } else { (old self).has(other) }
  }

  claim if mention.access is :writes and not mention.is_removed {
    @usages.get(mention.table_name)?.inserts == true
  }

  // It goes on inserting in a table for as long as it writes there.
  claim every name, was in old @usages {
    if was.inserts and @usages.get(name) is some(now) and not now.writes.is_empty() { now.inserts }
  }

  edit usage = @usages.get_or_insert(mention.table_name, Usage {})
  edit columns = if mention.access is :reads { usage.reads } else { usage.writes }
  if mention.is_removed { columns.swap_remove(mention.column) } else { columns.add(mention.column) }

  if mention.access is :writes and not mention.is_removed { usage.inserts = true }
  if usage.writes.is_empty() { usage.inserts = false }
  if usage.reads.is_empty() and usage.writes.is_empty() { @usages.swap_remove(mention.table_name) }
}

// Whether the version already reads or writes the column, as the mention says.
pub fn Version.has(self, mention: Mention) -> Bool {
  usage = @usages.get(mention.table_name) else return false
  (if mention.access is :reads { usage.reads } else { usage.writes }).has(mention.column)
}

pub fn Version.mention_count(self) -> Int {
  @usages.map((_, usage) => usage.reads.size + usage.writes.size).sum()
}

// What the version is doing with a table now, if anything.
pub fn Version.running_usage(self, table_name: Name) -> Usage? {
  if @status is :running { @usages.get(table_name) } else { none }
}
