// What it means for a version to fit a table, put as the harm that can't come of it. The store lets
// a version run only while it fits (see State.rules).
part of tables

spec fn uses(usage: Usage, column: Name) -> Bool {
  usage.reads.has(column) or usage.writes.has(column)
}

// **Removal.** Nothing uses the old column once its removal is approved.
pub proof fn removal_breaks_nothing(table: Table, change: Change, usage: Usage) {
  require table.change is some(open) and identical(open, change), table.fits(usage)
  claim if change.checklist.has_begun(:remove) { not uses(usage, change.source) }
}

// Nothing uses a new column before it has been added, or while a rollback removes it.
pub proof fn rollback_breaks_nothing(table: Table, change: Change, usage: Usage, column: Name) {
  require table.change is some(open) and identical(open, change), table.fits(usage)
  claim if change.targets.has(column) and not change.checklist.is_done(:add) {
    not uses(usage, column)
  }
}

// Nothing uses a column that has gone.
pub proof fn only_known_columns_are_used(table: Table, usage: Usage, column: Name) {
  require table.fits(usage), uses(usage, column)
  claim table.columns.has(column) or (table.change is some(change) and change.targets.has(column))
}

// **Inserts.** An insert writes every column that may be NOT NULL. The old one may be until its
// constraints stage is done, and a new one from when that stage begins.
pub proof fn inserts_write_required_columns(table: Table, usage: Usage, column: Name) {
  require table.fits(usage), usage.inserts
  claim if table.columns.get(column) == :required and not usage.writes.has(column) {
    table.change is some(change)
      and column == change.source
      and change.checklist.is_done(:constraints)
      and not change.checklist.can_roll_back()
  }

  claim if table.change is some(change) and change.checklist.has_begun(:constraints) {
    if change.targets.has(column) { usage.writes.has(column) }
  }
}

// **Reads.** Nothing reads a new column until the old rows are filled.
pub proof fn reads_wait_for_the_fill(table: Table, change: Change, usage: Usage, column: Name) {
  require table.change is some(open) and identical(open, change), table.fits(usage)
  claim if change.targets.has(column) and usage.reads.has(column) {
    change.checklist.has(:fill) and change.checklist.is_done(:fill)
  }
}

// From the moment that the fill begins, whatever inserts a row, or writes the old column or one of
// the new ones, writes every new column.
pub proof fn writers_keep_the_fill_true(
  table: Table,
  change: Change,
  usage: Usage,
  written: Name,
  column: Name,
) {
  require table.change is some(open) and identical(open, change), table.fits(usage)
  require usage.inserts
    or (usage.writes.has(written) and (written == change.source or change.targets.has(written)))
  claim if change.checklist.has_begun(:fill) and change.targets.has(column) {
    usage.writes.has(column)
  }
}

// **Rollback.** While it's on offer, whatever writes a new column writes the old one too, and so
// does every insert if the old one was required. So does every insert in the drop of a column that
// all running inserts wrote when it was proposed (see State.propose).
pub proof fn the_old_column_is_kept_up(table: Table, change: Change, usage: Usage, column: Name) {
  require table.change is some(open) and identical(open, change), table.fits(usage)
  require change.checklist.can_roll_back()
  claim not change.checklist.has_begun(:remove)
  claim if change.targets.has(column) and usage.writes.has(column) {
    usage.writes.has(change.source)
  }

  claim if usage.inserts and table.columns.get(change.source) == :required {
    usage.writes.has(change.source)
  }

  claim if usage.inserts and change.inserts_must_write_source { usage.writes.has(change.source) }
}
