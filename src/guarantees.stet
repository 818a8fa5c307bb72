// What it means for a version to fit a table, put as the harm that can't come of it. The store lets
// a version run only while it fits (see State.rules).
part of tables

spec fn uses(usage: Usage, column: Name) -> Bool {
  usage.reads.has(column) or usage.inserted.has(column) or usage.updated.has(column)
}

// **Removal.** Nothing uses an old column once its removal is approved.
pub proof fn removal_breaks_nothing(table: Table, change: Change, usage: Usage, column: Name) {
  require table.change is some(open) and identical(open, change), table.fits(usage)
  claim if change.sources.has(column) and change.checklist.has_begun(:remove) {
    not uses(usage, column)
  }
}

// Nothing uses a new column before it has been added, or while a rollback removes it.
pub proof fn rollback_breaks_nothing(table: Table, change: Change, usage: Usage, column: Name) {
  require table.change is some(open) and identical(open, change), table.fits(usage)
  claim if change.targets.has(column) and not change.checklist.is_done(:add) {
    not uses(usage, column)
  }
}

// Nothing uses a column that has gone.
pub proof fn only_known_columns_are_used(table: Table, usage: Usage, column: Name) {
  require table.fits(usage), uses(usage, column)
  claim table.columns.has(column) or (table.change is some(change) and change.targets.has(column))
}

// Nor does anything use a column that has gone, and whose name may have come back.
pub proof fn no_use_predates_a_removal(table: Table, usage: Usage, column: Name) {
  require table.fits(usage)
  claim not predates_removal(table, usage, column)
}

spec fn predates_removal(table: Table, usage: Usage, column: Name) -> Bool {
  outdated_before = table.lineages.get(column)?.outdated_before else 0
  (usage.reads.get(column) is some(reading) and reading < outdated_before)
    or (usage.inserted.get(column) is some(inserted) and inserted < outdated_before)
    or (usage.updated.get(column) is some(updated) and updated < outdated_before)
}

// The stages go by current uses alone, and in a version that fits, those are all of them.
proof fn fitting_uses_are_current(table: Table, usage: Usage) {
  require table.fits(usage)
  claim every name: Name {
    table.has_current(usage.reads, name) == usage.reads.has(name)
      and table.has_current(usage.inserted, name) == usage.inserted.has(name)
      and table.has_current(usage.updated, name) == usage.updated.has(name)
  } by {
    no_use_predates_a_removal(table, usage, name)
  }

  claim table.has_any_current(usage.inserted) == not usage.inserted.is_empty()
  claim table.has_any_current(usage.updated) == not usage.updated.is_empty()

  // A list that has any use has a first one, and that one is current.
  if usage.inserted.keys().first() is some(column) {
    no_use_predates_a_removal(table, usage, column)
  }

  if usage.updated.keys().first() is some(column) {
    no_use_predates_a_removal(table, usage, column)
  }
}

// **Inserts.** An insert writes every column that may be NOT NULL. An old one may be until its
// constraints stage is done, and a new one from when that stage begins.
pub proof fn inserts_write_required_columns(table: Table, usage: Usage, column: Name) {
  require table.fits(usage), not usage.inserted.is_empty()
  claim if table.columns.get(column) == :required and not usage.inserted.has(column) {
    table.change is some(change)
      and change.sources.has(column)
      and change.checklist.is_done(:constraints)
      and not change.checklist.can_roll_back()
  }

  claim if table.change is some(change) and change.checklist.has_begun(:constraints) {
    if change.targets.has(column) { usage.inserted.has(column) }
  }
}

// **Reads.** Nothing reads a new column until the old rows are filled.
pub proof fn reads_wait_for_the_fill(table: Table, change: Change, usage: Usage, column: Name) {
  require table.change is some(open) and identical(open, change), table.fits(usage)
  claim if change.targets.has(column) and usage.reads.has(column) {
    change.checklist.has(:fill) and change.checklist.is_done(:fill)
  }
}

// From the moment that the fill begins, every insert writes every new column. An update writes
// all of a part's new columns if it writes that part's old column, or one of its new ones.
pub proof fn writers_keep_the_fill_true(
  table: Table,
  change: Change,
  usage: Usage,
  written: Name,
  column: Name,
) {
  require table.change is some(open) and identical(open, change), table.fits(usage)
  require change.checklist.has_begun(:fill), change.targets.has(column)
  claim if usage.inserted.has(written) { usage.inserted.has(column) }

  spec source = change.targets[column].source
  claim if usage.updated.has(written)
      and (written == source or change.targets.get(written)?.source == source) {
    usage.updated.has(column)
  }
}

// **Rollback.** While it's on offer, an insert or an update that writes a new column writes its old
// one too, and so does every insert if the old one was required. So does every insert in the drop
// of a column that all running inserts wrote when it was proposed (see State.propose). If all
// running writers then wrote it in some way, so does any version that writes the table.
pub proof fn old_columns_are_kept_up(
  table: Table,
  change: Change,
  usage: Usage,
  source: Name,
  column: Name,
) {
  require table.change is some(open) and identical(open, change), table.fits(usage)
  require change.checklist.can_roll_back(), change.sources.has(source)
  claim not change.checklist.has_begun(:remove)
  claim if change.targets.get(column)?.source == source and usage.inserted.has(column) {
    usage.inserted.has(source)
  }

  claim if change.targets.get(column)?.source == source and usage.updated.has(column) {
    usage.updated.has(source)
  }

  claim if table.columns.get(source) == :required or change.sources[source].inserts_must_write {
    usage.inserted.is_empty() or usage.inserted.has(source)
  }

  claim if change.sources[source].writers_must_write
      and (usage.inserted.has(column) or usage.updated.has(column)) {
    usage.inserted.has(source) or usage.updated.has(source)
  }

  fitting_column_is_sound(table, usage, source)
}

// **Added columns.** The open change has no plan for an added column, so no stage or rollback is to
// remove it.
pub proof fn added_columns_stand_apart(
  before: Table,
  after: Table,
  added: Set<Name>,
  column: Name,
) {
  require is_addition(before, after, added), has_old_columns(before)
  claim if added.has(column) or stands_apart(before, column) { stands_apart(after, column) }
}

// And it stays so through every move, forward or back, and a WITHDRAW.
pub proof fn other_columns_outlast_a_change(
  before: Table,
  after: Table,
  move: Move,
  stage: Stage,
  column: Name,
) {
  require stands_apart(before, column)
  claim if transitions.is_move(before, after, move, stage) { stands_apart(after, column) }
  claim if transitions.is_replanned(before, after) and after.change is none {
    stands_apart(after, column)
  }
}

// The table has the column, and it's neither an old nor a new one of any change.
spec fn stands_apart(table: Table, column: Name) -> Bool {
  table.columns.has(column)
    and if table.change is some(change) {
      not change.sources.has(column) and not change.targets.has(column)
    }
}

// A table has its change's old columns, from the proposal until the change ends.
pub proof fn old_columns_stay_listed(
  before: Table,
  after: Table,
  parts: [Part],
  added: Set<Name>,
  move: Move,
  stage: Stage,
) {
  claim if after.change is some(change)
      and is_plan_for(parts, before.columns, change)
      and transitions.is_replanned(before, after) {
    has_old_columns(after)
  }

  claim if has_old_columns(before)
      and (is_addition(before, after, added) or transitions.is_move(before, after, move, stage)) {
    has_old_columns(after)
  }
}

spec fn has_old_columns(table: Table) -> Bool {
  change = table.change else return true
  every name, _ in change.sources { table.columns.has(name) }
}

// ## What's let through
// A console that refused everything would keep all of the above.

// A version fits exactly when it keeps to README.md's table of stages in each column.
pub proof fn sound_versions_fit(table: Table, usage: Usage) {
  claim if table.fits(usage) {
    every column: Name { is_sound(table, usage, column) }
  }

  claim if every column: Name { is_sound(table, usage, column) } { table.fits(usage) }

  if table.fits(usage) {
    prove every column: Name { is_sound(table, usage, column) } by {
      fitting_column_is_sound(table, usage, column)
    }
  } else if every column: Name { is_sound(table, usage, column) } {
    prove every fault: Fault { table.columns_at_fault(fault, usage).is_empty() } by {
      if table.columns_at_fault(fault, usage).first() is some(column) {
        sound_column_has_no_fault(table, usage, column, fault)
      }
    }
  }
}

proof fn sound_column_has_no_fault(table: Table, usage: Usage, column: Name, fault: Fault) {
  require is_sound(table, usage, column)
  claim not table.columns_at_fault(fault, usage).has(column) by { cases fault }
}

proof fn fitting_column_is_sound(table: Table, usage: Usage, column: Name) {
  require table.fits(usage)
  claim is_sound(table, usage, column)

  no_use_predates_a_removal(table, usage, column)
  fitting_uses_are_current(table, usage)
  prove is_sound_read(table, usage.reads, column)

  // These two steps keep the search for the last two short.
  prove if table.change is some(change) and not change.checklist.has_begun(:stop_writes) {
    not table.old_left_behind(change, usage).has(column)
  }

  prove if table.change is some(change) and change.checklist.is_done(:write_both) {
    not table.new_left_behind(change, usage).has(column)
  }

  prove is_sound_write(table, usage.inserted, not usage.inserted.is_empty(), column)
  prove is_sound_write(table, usage.updated, false, column)
}

spec fn is_sound(table: Table, usage: Usage, column: Name) -> Bool {
  exists = table.columns.has(column) or (table.change is some(open) and open.targets.has(column))
  (exists or not uses(usage, column))
    and not predates_removal(table, usage, column)
    and is_sound_read(table, usage.reads, column)
    and is_sound_write(table, usage.inserted, not usage.inserted.is_empty(), column)
    and is_sound_write(table, usage.updated, false, column)
    and not ends_writes_early(table, usage, column)
}

spec fn ends_writes_early(table: Table, usage: Usage, column: Name) -> Bool {
  change = table.change else return false
  change.sources.get(column)?.writers_must_write == true
    and not change.checklist.has_begun(:stop_writes)
    and not (usage.inserted.is_empty() and usage.updated.is_empty())
    and not (usage.inserted.has(column) or usage.updated.has(column))
}

spec fn is_sound_read(table: Table, reads: Uses, column: Name) -> Bool {
  change = table.change else return true
  if not reads.has(column) { return true }
  (not change.targets.has(column) or change.checklist.has_begun(:move_reads))
    and not (change.sources.has(column) and change.checklist.is_done(:move_reads))
}

spec fn is_sound_write(table: Table, written: Uses, is_insert: Bool, column: Name) -> Bool {
  writes = written.has(column)
  is_required = is_insert and table.columns.get(column) == :required
  change = table.change else return writes or not is_required
  checklist = change.checklist

  suits_new = if writes {
    checklist.has_begun(:write_both)
  } else {
    is_writer = is_insert
      or (change.targets.get(column) is some(target)
        and (written.has(target.source) or writes_new(change, written, target.source)))
    not (is_writer and checklist.is_done(:write_both))
  }

  suits_old = if writes {
    not checklist.is_done(:stop_writes)
  } else {
    is_needed = is_required
      or writes_new(change, written, column)
      or (is_insert and change.sources.get(column)?.inserts_must_write == true)
    not is_needed or checklist.has_begun(:stop_writes)
  }

  (suits_new or not change.targets.has(column))
    and if change.sources.has(column) { suits_old } else { writes or not is_required }
}

// One of the new columns that replace `source` is written.
spec fn writes_new(change: Change, written: Uses, source: Name) -> Bool {
  any name, target in change.targets { target.source == source and written.has(name) }
}

// No running version holds up a move, except by what the move says has ended. So an UNDO is never
// refused on a version's account, and nor is the last move, which leaves the new columns.
pub proof fn only_deploys_wait_for_versions(
  before: Table,
  after: Table,
  move: Move,
  stage: Stage,
  usage: Usage,
) {
  require transitions.is_move(before, after, move, stage), before.fits(usage)
  claim if not after.fits(usage) {
    move is :done | :undone and stage is :write_both | :move_reads | :stop_writes
  }

  prove every column: Name {
    after.outdated_before(column) == before.outdated_before(column) or not uses(usage, column)
  } by {
    moves_outdate_only_old_columns(before, after, move, stage, column)
    fitting_column_is_sound(before, usage, column)
  }

  sound_versions_fit(before, usage)
  sound_versions_fit(after, usage)
}

proof fn moves_outdate_only_old_columns(
  before: Table,
  after: Table,
  move: Move,
  stage: Stage,
  column: Name,
) {
  require transitions.is_move(before, after, move, stage)
  claim if after.outdated_before(column) != before.outdated_before(column) {
    before.change is some(change)
      and change.sources.has(column)
      and change.checklist.has_begun(:remove)
  }
}

// Nor does a running version ever hold up an ADD.
pub proof fn additions_break_nothing(before: Table, after: Table, added: Set<Name>, usage: Usage) {
  require is_addition(before, after, added), before.fits(usage)
  claim after.fits(usage)

  sound_versions_fit(before, usage)
  sound_versions_fit(after, usage)
}
