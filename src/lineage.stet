// Tells apart the columns that have had one name in a table. Each use of a name records the
// generation that it was described in, so no version has to be saved again when a column goes.
import server/store
import ./names { Name }

// How many times a change has removed the name, by finishing or by being rolled back.
pub type Generation = Int

// A use from before `outdated_before` is outdated. One from then on, but before `generation`, was
// tied by a rollback to the old column `source`, which is none once that has been removed itself.
pub type Lineage {
  pub readonly generation: Generation = 0,
  pub readonly outdated_before: Generation = 0,
  pub readonly source: Name? = none,
}
  claim @outdated_before <= @generation

pub Lineage is store.Row {
  version = 2

  // Before rollbacks were counted, just the generation was saved.
  fn upgrade(take old: Generation) -> Lineage { Lineage.untied(old) }
}

// Every use from before that generation is outdated.
pub fn Lineage.untied(generation: Generation) -> Lineage {
  Lineage { generation, outdated_before: generation }
}

// A rollback has removed the column, which was made from `source`. Any use that's tied already is
// tied to that too, or else the change's PROPOSE has outdated it.
pub fn Lineage.after_rollback(self, source: Name) -> Lineage {
  Lineage { ..self, generation: @generation + 1, source }
}

// A column of this name is to be made from `source`, or from nothing if ADD adds it.
pub fn Lineage.after_reuse(self, source: Name?) -> Lineage {
  if source is not none and source == @source { self } else { Lineage.untied(@generation) }
}

// A finished change has removed the column.
pub fn Lineage.after_removal(self) -> Lineage { Lineage.untied(@generation + 1) }

// A finished change has removed `source`, so a later column of that name isn't the same one.
pub fn Lineage.without_source(self) -> Lineage { Lineage { ..self, source: none } }
