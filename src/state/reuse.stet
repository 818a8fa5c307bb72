// What a version's use of a column means, once the column's name has been removed or used again.
part of state

// The lineage of a column's name, whether or not its table is described.
pub fn State.lineage(self, name: Name, column: Name) -> Lineage {
  @tables.read(name, table => table.lineage(column))
    else @forgotten.read(name, lineages => lineages.get(column) else Lineage.untied(0))
    else Lineage.untied(0)
}

pub fn State.generation(self, name: Name, column: Name) -> Generation {
  @lineage(name, column).generation
}

// ## Terms for the claims

pub spec fn State.generation_of(self, name: VersionName, use: Use) -> Generation? {
  version = @versions.row(name) else return none
  version.generation_of(use)
}

// The version has that use, and it means a column that has been removed. `console.run` claims just
// when that comes about.
pub spec fn State.is_outdated(self, name: VersionName, use: Use) -> Bool {
  opaque
  @generation_of(name, use) is some(described)
    and described < @lineage(use.table_name, use.column).outdated_before
}

// The version has that use, which a rollback has tied to an old column, and it isn't outdated.
pub spec fn State.is_tied(self, name: VersionName, use: Use) -> Bool {
  opaque
  past = @lineage(use.table_name, use.column)
  @generation_of(name, use) is some(described)
    and past.outdated_before <= described < past.generation
}

// The old column that such a use is tied to, unless a change has removed that since.
pub spec fn State.tied_to(self, use: Use) -> Name? { @lineage(use.table_name, use.column).source }

// No use was described for a generation that's still to come.
pub spec fn State.has_no_future_use(self) -> Bool {
  opaque
  every name: VersionName, use: Use {
    if @generation_of(name, use) is some(described) {
      described <= @generation(use.table_name, use.column)
    }
  }
}

// The table's change will remove the column.
pub spec fn State.is_old_column(self, name: Name, column: Name) -> Bool {
  @tables.row(name)?.change is some(change) and change.sources.has(column)
}

// The old column that the table's change makes the column from, if it's one of the new ones.
pub spec fn State.source_of(self, name: Name, column: Name) -> Name? {
  @tables.row(name)?.change?.targets.get(column)?.source
}

spec fn State.has_lineages_of(self, other: State) -> Bool {
  every name: Name, column: Name { @lineage(name, column) == other.lineage(name, column) }
}

// ## What follows

// CHECK and VERSION go by `can_run`, as START does.
pub proof fn outdated_versions_cannot_run(
  state: State,
  name: VersionName,
  version: Version,
  use: Use,
) {
  require state.versions.row(name) is some(saved) and identical(saved, version)
  claim if state.is_outdated(name, use) { not state.can_run(version) }

  if state.tables.row(use.table_name) is some(table)
      and version.usages.get(use.table_name) is some(usage)
      and table.fits(usage) {
    tables.no_use_predates_a_removal(table, usage, use.column)
  }
}

// No use that's tied to one old column can mean a new column that's made from another.
pub proof fn tied_uses_keep_their_source(state: State, name: VersionName, use: Use) {
  claim if state.is_tied(name, use)
      and state.source_of(use.table_name, use.column) is some(source) {
    state.tied_to(use) == source
  }
}
