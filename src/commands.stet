// What each command does to the saved tables and versions, for the claims on `run`.
part of console

// A command changes only the table that it names, and only in the way that it says.
spec fn is_table_after(command: Command, name: Name, before: Table?, after: Table?) -> Bool {
  match command {
    :describe_table(named, columns) if named == name => before?.change is none
      and after is some(now)
      and now.change is none
      and now.columns == columns
    :add_columns(named, added) if named == name =>
      before is some(was) and after is some(now) and tables.is_addition(was, now, added)
    :forget_table(named) if named == name => before?.change is none and after is none
    :propose(named, parts) if named == name => before is some(was)
      and after is some(now)
      and transitions.is_replanned(was, now)
      and now.change is some(change)
      and tables.is_plan_for(parts, was.columns, change)
    :withdraw(named) if named == name => before is some(was)
      and after is some(now)
      and transitions.is_replanned(was, now)
      and now.change is none
    :make(named, move, stage) if named == name =>
      before is some(was) and after is some(now) and transitions.is_move(was, now, move, stage)
    else => identical(before, after)
  }
}

// Only START sets a version running, and only STOP ends that.
spec fn is_version_after(
  command: Command,
  name: VersionName,
  before: Version?,
  after: Version?,
) -> Bool {
  match command {
    :describe_version(named, _, _) if named == name =>
      before?.status != :running and after?.status == :described
    :forget_version(named) if named == name => before?.status != :running and after is none
    :start(named) if named == name =>
      before is some(was) and identical(after, some(Version { ..was, status: :running }))
    :stop(named) if named == name =>
      before is some(was) and identical(after, some(Version { ..was, status: :stopped }))
    else => identical(before, after)
  }
}

// A use becomes outdated just when a change that removes its column finishes. It stays so, and so
// does a copy by FROM, until a VERSION line names it or the version is replaced or forgotten.
spec fn is_outdated_after(
  command: Command,
  before: State,
  name: VersionName,
  use: Mention,
) -> Bool {
  match command {
    :make(table_name, :done, :remove)
      if table_name == use.table_name and before.is_old_column(table_name, use.column) =>
        before.generation_of(name, use) is not none
    :describe_version(named, base, mentions) if named == name => base is some(earlier)
      and before.is_outdated(earlier, use)
      and not mentions.any(mention => mention.is_about(use))
    :forget_version(named) if named == name => false
    else => before.is_outdated(name, use)
  }
}
