// What each command does to the saved tables and versions, for the claims on `run`.
part of console

// A command changes only the table that it names, and only in the way that it says.
spec fn is_table_after(command: Command, name: Name, before: Table?, after: Table?) -> Bool {
  match command {
    :describe_table(named, columns) if named == name => before?.change is none
      and after is some(now)
      and now.change is none
      and now.columns == columns
    :add_columns(named, added) if named == name =>
      before is some(was) and after is some(now) and tables.is_addition(was, now, added)
    :forget_table(named) if named == name => before?.change is none and after is none
    :propose(named, parts) if named == name => before is some(was)
      and after is some(now)
      and transitions.is_replanned(was, now)
      and now.change is some(change)
      and tables.is_plan_for(parts, was.columns, change)
    :withdraw(named) if named == name => before is some(was)
      and after is some(now)
      and transitions.is_replanned(was, now)
      and now.change is none
    :make(named, move, stage) if named == name =>
      before is some(was) and after is some(now) and transitions.is_move(was, now, move, stage)
    else => identical(before, after)
  }
}

// Only START sets a version running, and only STOP ends that.
spec fn is_version_after(
  command: Command,
  name: VersionName,
  before: Version?,
  after: Version?,
) -> Bool {
  match command {
    :describe_version(named, _, _) if named == name =>
      before?.status != :running and after?.status == :described
    :forget_version(named) if named == name => before?.status != :running and after is none
    :start(named) if named == name =>
      before is some(was) and identical(after, some(Version { ..was, status: :running }))
    :stop(named) if named == name =>
      before is some(was) and identical(after, some(Version { ..was, status: :stopped }))
    else => identical(before, after)
  }
}

// Only a PROPOSE, an ADD or a move alters what a name has meant, and only in its own table.
spec fn has_lineages_after(command: Command, before: State, after: State) -> Bool {
  every name: Name, column: Name {
    (was, now) = (before.lineage(name, column), after.lineage(name, column))
    match command {
      :propose(named, _) if named == name => {
        is_another = after.source_of(name, column) is some(source) and was.source != source
        transitions.is_lineage_after_reuse(is_another, was, now)
      }
      :add_columns(named, added) if named == name =>
        transitions.is_lineage_after_reuse(added.has(column), was, now)
      :make(named, move, stage) if named == name => before.tables.row(name)?.change is some(change)
        and transitions.is_lineage_after_move(change, move, stage, column, was, now)
      else => now == was
    }
  }
}

// A use keeps the generation that it was described in, and so does a copy by FROM.
spec fn has_uses_after(command: Command, before: State, after: State) -> Bool {
  every name: VersionName, use: Use {
    now = after.generation_of(name, use)
    match command {
      :describe_version(named, _, mentions)
        if named == name and mentions.any(mention => mention.use == use) =>
          now is none or now == before.generation(use.table_name, use.column)
      :describe_version(named, base, _) if named == name => now
        == if base is some(earlier) { before.generation_of(earlier, use) } else { none }
      :forget_version(named) if named == name => now is none
      else => now == before.generation_of(name, use)
    }
  }
}

proof fn uses_keep_their_meaning(command: Command, before: State, after: State) {
  require has_lineages_after(command, before, after), has_uses_after(command, before, after)
  require before.has_no_future_use()
  claim after.has_no_future_use()
  claim every name: VersionName, use: Use {
    after.is_outdated(name, use) == is_outdated_after(command, before, after, name, use)
  }
}

// A use becomes outdated just when a change that removes its column finishes, or when it's tied and
// its name is given to a column from elsewhere. It stays so, and so does a copy by FROM, until a
// VERSION line names it or the version is replaced or forgotten.
spec fn is_outdated_after(
  command: Command,
  before: State,
  after: State,
  name: VersionName,
  use: Use,
) -> Bool {
  match command {
    :make(table_name, :done, :remove)
      if table_name == use.table_name and before.is_old_column(table_name, use.column) =>
        before.generation_of(name, use) is not none
    :propose(table_name, _) if table_name == use.table_name and before.is_tied(name, use) =>
      after.source_of(table_name, use.column) is some(source) and before.tied_to(use) != source
    :add_columns(table_name, added) if table_name == use.table_name and before.is_tied(name, use) =>
      added.has(use.column)
    :describe_version(named, base, mentions) if named == name => base is some(earlier)
      and before.is_outdated(earlier, use)
      and not mentions.any(mention => mention.use == use)
    :forget_version(named) if named == name => false
    else => before.is_outdated(name, use)
  }
}

proof fn ties_last(command: Command, before: State, after: State) {
  require has_lineages_after(command, before, after), has_uses_after(command, before, after)
  require before.has_no_future_use()
  claim every name: VersionName, use: Use { is_tie_after(command, before, after, name, use) }
}

// A use is tied just when a rollback removes its column, and to the old column that that came from.
// It stays tied to that, and so does a copy by FROM, until it's outdated, a VERSION line names it
// or the version is replaced or forgotten.
spec fn is_tie_after(
  command: Command,
  before: State,
  after: State,
  name: VersionName,
  use: Use,
) -> Bool {
  source = before.source_of(use.table_name, use.column)
  is_rolled_back = command is :make(table_name, :undone, :add)
    and table_name == use.table_name
    and source is not none
  has_tie = match command {
    :describe_version(named, base, mentions) if named == name => base is some(earlier)
      and before.is_tied(earlier, use)
      and not mentions.any(mention => mention.use == use)
    :forget_version(named) if named == name => false
    else =>
      before.is_tied(name, use) or (is_rolled_back and before.generation_of(name, use) is not none)
  }

  loses_source = command is :make(table_name, :done, :remove)
    and table_name == use.table_name
    and before.tied_to(use) is some(tied)
    and before.is_old_column(table_name, tied)
  after.is_tied(name, use) == (has_tie and not after.is_outdated(name, use))
    and if after.is_tied(name, use) {
      after.tied_to(use)
        == if is_rolled_back { source } else if loses_source { none } else { before.tied_to(use) }
    }
}
