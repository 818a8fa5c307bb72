// An erratic engineer types every kind of command at random, on two tables and through one change
// after another. A pretend database for each table says what the console has to accept and show.
import random
import ./outages { check_ways_back }
import ./pretend { App, Column, Database, Replacement }
import ./sessions { back_label, hint, next_label, send }
import ./state { State }

const table_names: List<Text> = ["t", "u"]
const version_names: List<Text> = ["v0", "v1", "v2", "v3"]

type Status = described | running | stopped

data Version {
  status: Status = :described,
  apps: Map<Text, App> = Map(),
  outdated: List<Use> = [],         // A change has removed the columns that these were written for.
  ties: Map<Use, Column?> = Map(),  // A rollback tied these to an old column, or one that has gone.
}

data Use { access: Text, table: Text, column: Column }

fn Version.has(self, use: Use) -> Bool {
  app = @apps.get(use.table) else return false
  match use.access[..] {
    "READS" => app.reads.has(use.column)
    "UPDATES" => app.updates.has(use.column)
    else => app.inserts is some(inserted) and inserted.has(use.column)
  }
}

const accesses: List<Text> = ["READS", "WRITES", "UPDATES"]

type World {
  rng: random.Rng,
  state: State = State(),
  databases: Map<Text, Database> = Map(),
  versions: Map<Text, Version> = Map(),
  // For each table, the descriptions that had run at its last PROPOSE, and those that have since.
  runs: Map<Text, List<Version>> = Map(),
}

fn World.send(edit self, line: Str) -> Text {
  reply = send(edit @state, line)
  if reply.cut_text(back_label).1 is some(rest) { @check_offer(rest.cut('\n').0) }
  reply
}

// A rollback is offered with a warning just if only stopped versions keep a dropped column up.
fn World.check_offer(self, offer: Str) {
  table = offer.words().get(1) else panic("a move names its table")
  plan = @databases[table].plan else panic("a rollback is offered with no change proposed")
  dropped = plan.parts.filter(part => part.new_columns.is_empty()).map(part => part.old_column)
  unwritten = dropped.filter(column => ["WRITES", "UPDATES"].any(access => {
    use = Use { access, table, column }
    writers = @versions.values().filter(each => each.has(use) and not each.outdated.has(use))
    writers.any(each => each.status is :stopped)
      and not writers.any(each => each.status is :running)
  }))

  names = unwritten.map(column => column.name).join(",")
  warning = if unwritten.is_empty() { "" } else { " but {table}.{names} may be stale" }
  expect (offer.cut(',').1 else "") == warning
}

// Sends a line that has to be accepted just if it's fair.
fn World.attempt(edit self, line: Str, is_fair: Bool) -> Bool {
  expect (line, @send(line).starts_with("OK")) == (line, is_fair)
  is_fair
}

fn World.one_in(edit self, count: Int) -> Bool { @rng.below(count) == 0 }

fn World.any_column(edit self) -> Column { Column.all[@rng.below(Column.all.size)] }

fn World.some_columns(edit self) -> List<Column> { Column.all.filter(_ => @one_in(2)) }

fn World.running_apps(self, table: Str) -> List<App> {
  @versions.values()
    .filter(each => each.status is :running)
    .filter_map(each => each.apps.get(table))
}

fn World.has_plan(self, table: Str) -> Bool { @databases.get(table)?.plan is not none }

fn listed(columns: [Column], required: Set<Column>) -> List<Text> {
  columns.map(column => "{column.name}{if required.has(column) { "!" } else { "" }}")
}

// ## Tables

fn World.describe_table(edit self, table: Str) {
  columns = @some_columns()
  not_null = Set.of(columns.filter(_ => @one_in(3)))
  database = Database { existing: Set.of(columns), not_null }
  is_fair = not @has_plan(table) and @running_apps(table).all(app => database.accepts(app))
  if @attempt("TABLE {table} id! {listed(columns, not_null).join(" ")}", is_fair) {
    @databases[table] = database
  }
}

fn World.add_columns(edit self, table: Str) {
  columns = List.filled_by(1 + @rng.below(2), _ => @any_column())
  added = Set.of(columns)
  is_fair = added.size == columns.size
    and @databases.get(table) is some(database)
    and not database.existing.has_any(added)
    and not (database.plan is some(plan) and added.has_any(Set.of(columns_in(plan.parts))))
  if @attempt("ADD {table} {listed(columns, Set()).join(" ")}", is_fair) {
    @databases[table].existing.add_all(added)
    for column in columns { @make_column(table, column, none) }
  }
}

fn World.forget_table(edit self, table: Str) {
  is_fair = @databases.has(table) and not @has_plan(table) and @running_apps(table).is_empty()
  if @attempt("FORGET TABLE {table}", is_fair) { @databases.swap_remove(table) }
}

fn World.propose(edit self, table: Str) {
  var database = @databases.get(table) else {
    _ = @attempt("PROPOSE {table} DROP name", false)
    return
  }

  var parts: List<Replacement> = [@draw_part(database, [])]
  while parts.size < database.existing.size and not @one_in(3) {
    parts.push(@draw_part(database, parts))
  }

  var required = List<Column>(), words = List<Text>()
  for part in parts {
    required_here = part.new_columns.filter(_ => {
      if part.new_columns.size == 1 { database.not_null.has(part.old_column) } else { @one_in(2) }
    })

    words.push(match part.new_columns {
      [] => "DROP {part.old_column.name}"
      [column] => "RENAME {part.old_column.name} {column.name}"
      else =>
        "SPLIT {part.old_column.name} {listed(part.new_columns, Set.of(required_here)).join(" ")}"
    })

    required += required_here
  }

  named = columns_in(parts)
  is_fair = not database.is_under_way() and Set.of(named).size == named.size and parts.all(part => {
    database.existing.has(part.old_column)
      and not database.existing.has_any(Set.of(part.new_columns))
  })

  if @attempt("PROPOSE {table} {words.join(", ")}", is_fair) {
    database.propose(parts, required, @running_apps(table))
    @databases[table] = database
    @runs[table] = @versions.values().filter(each => each.status is not :described)
    for part in parts {
      for column in part.new_columns { @make_column(table, column, part.old_column) }
    }
  }
}

// A column is to be made from an old one, or from none, so it's no use to what's tied to another.
fn World.make_column(edit self, table: Str, column: Column, source: Column?) {
  for name in @versions.keys() {
    for access in accesses {
      use = Use { access, table, column }
      if @versions[name].ties.get(use) is some(tied) and (source is none or tied != source) {
        @versions[name].outdated.push(use)
      }
    }
  }
}

fn columns_in(parts: [Replacement]) -> List<Column> {
  parts.flat_map(part => part.new_columns + [part.old_column])
}

// Few proposals would be fair if each part were drawn blindly, so most later ones suit the earlier.
fn World.draw_part(edit self, database: Database, earlier: [Replacement]) -> Replacement {
  is_careless = @one_in(8)
  unused = Column.all.filter(column => is_careless or not columns_in(earlier).has(column))
  candidates = unused.filter(column => earlier.is_empty() or database.existing.has(column))
  Replacement {
    old_column: @rng.choice(candidates) else @any_column(),
    new_columns: unused.filter(
      column => (is_careless or not database.existing.has(column)) and not @one_in(3)
    ),
  }
}

fn World.withdraw(edit self, table: Str) {
  is_fair = @has_plan(table) and not @databases[table].is_under_way()
  if @attempt("WITHDRAW {table}", is_fair) { @databases[table].plan = none }
}

// The console's own hint may be refused only because a version is running.
fn World.follow_hint(edit self, table: Str, label: Str) -> Bool {
  line = hint(edit @state, table, label) else return false
  reply = @make_move(line)
  if reply.starts_with("ERR") {
    expect reply.starts_with("ERR breaks") and not @running_apps(table).is_empty()
  }

  true
}

fn World.make_any_move(edit self, table: Str) {
  move = ["APPROVE", "CONFIRM", "DONE", "UNDO", "UNDONE"][@rng.below(5)]
  stages = ["add", "write_both", "fill", "move_reads", "constraints", "stop_writes", "remove"]
  _ = @make_move("{move} {table} {stages[@rng.below(7)]}")
}

fn World.make_move(edit self, line: Str) -> Text {
  reply = @send(line)
  if not reply.starts_with("ERR") and line.words().list() is [move, table, stage] {
    if reply.starts_with("WAIT") { @check_warning(table, stage, reply) }
    if move == "DONE" and stage == "remove" { @outdate_uses(table) }
    if move == "UNDONE" and stage == "add" { @tie_uses(table) }
    @databases[table].obey(move, stage, reply)
  }

  reply
}

// Any version that has never been recorded as running might be, so the warning names each of those
// that the stage would harm, and no other.
fn World.check_warning(self, table: Str, stage: Str, reply: Str) {
  old_columns = @databases[table].plan?.old_columns() else panic("a warning is about a change")
  harmed = accesses.filter(access => access == "READS" or stage == "remove")
  var expected = List<Text>()
  for name in @versions.keys().sorted() {
    version = @versions[name]
    used = old_columns.filter(column => harmed.any(access => {
      use = Use { access, table, column }
      version.has(use) and not version.outdated.has(use)
    }))

    if version.status is :described and not used.is_empty() {
      columns = "{table}.{used.map(column => column.name).join(",")}"
      expected.push(
        "  {name} uses {columns}, but isn't recorded as running. If it is running, don't confirm."
      )
    }
  }

  expect reply.cut_text("\n  Next: ").0.lines()[1..].map(line => "{line}") == expected
}

fn World.outdate_uses(edit self, table: Str) {
  columns = @databases[table].plan?.old_columns() else panic("a change is being finished")
  for name in @versions.keys() {
    for access in accesses {
      for column in columns {
        use = Use { access, table, column }
        if @versions[name].has(use) { @versions[name].outdated.push(use) }
      }
    }

    for use, tied in copy @versions[name].ties {
      if use.table == table and tied is some(source) and columns.has(source) {
        @versions[name].ties[use] = none
      }
    }
  }
}

fn World.tie_uses(edit self, table: Str) {
  parts = @databases[table].plan?.parts else panic("a change is being rolled back")
  for name in @versions.keys() {
    for part in parts {
      for use in accesses.flat_map(access => part.new_columns.map(column => Use {
        access,
        table,
        column,
      })) {
        if @versions[name].has(use) { @versions[name].ties[use] = part.old_column }
      }
    }
  }
}

// ## Versions

// Few versions that are drawn blindly could start, so most keep to the columns that exist.
fn World.draw_app(edit self, table: Str) -> App {
  var reads = @some_columns(), updates = @some_columns(), inserts = @some_columns()
  if not @one_in(5) and @databases.has(table) {
    existing = @databases[table].existing.keys()
    reads = existing.filter(_ => @one_in(3))
    updates = existing.filter(_ => not @one_in(4))
    inserts = existing.filter(_ => not @one_in(4))
  }

  match @rng.below(3) {
    0 => App { reads, updates, inserts: none }
    1 => App { reads, updates: [], inserts }
    else => App { reads, updates, inserts }
  }
}

fn World.describe_version(edit self, name: Str, table: Str) {
  var version = Version {}
  for used in table_names {
    if used == table or @one_in(2) { version.apps[used] = @draw_app(used) }
  }

  description = version.apps.map((used, app) => app.description(used)).join(" ")
  if @attempt("VERSION {name} {description}", not @is_running(name)) { @versions[name] = version }
}

// Describes a version as another one with a read or a write added, named again or taken away.
fn World.derive_version(edit self, name: Str, table: Str) {
  base = version_names[@rng.below(version_names.size)]
  access = accesses[@rng.below(accesses.size)]
  column = @any_column()
  may_remove = not @one_in(4)
  var apps = @versions.get(base)?.apps else Map()
  edit app = apps.get(table) else return
  is_removed = match access[..] {
    "READS" => toggle(edit app.reads, column, may_remove)
    "UPDATES" => toggle(edit app.updates, column, may_remove)
    else => {
      var inserted: List<Column> = app.inserts else []
      was_inserted = toggle(edit inserted, column, may_remove)
      app.inserts = inserted
      was_inserted
    }
  }

  mention = "{access} {table}.id {if is_removed { "-" } else { "" }}{table}.{column.name}"
  if @attempt("VERSION {name} FROM {base} {mention}", not @is_running(name)) {
    outdated = @versions[base].outdated.filter(use => use != Use { access, table, column })
    ties = @versions[base].ties.filter((use, _) => use != Use { access, table, column })
    @versions[name] = Version { apps, outdated, ties }
  }
}

// Takes the column away and returns true, or else adds it.
fn toggle(edit columns: List<Column>, column: Column, may_remove: Bool) -> Bool {
  is_removed = may_remove and columns.has(column)
  if is_removed { columns.retain(each => each != column) } else { columns.push_unique(column) }
  is_removed
}

fn World.is_running(self, name: Str) -> Bool { @versions.get(name)?.status == :running }

// Returns whether CHECK says that the version can run.
fn World.check_version(edit self, name: Str) -> Bool {
  reply = @send("CHECK {name}")
  can_run = reply.starts_with("OK {name} can run now")
  version = @versions.get(name) else return can_run
  if can_run {
    expect reply == "OK {name} can run now{@cautions(name, version)}"
  }

  if not version.outdated.is_empty() {
    expect not can_run
  } else if not version.apps.any((table, _) => @has_plan(table)) {
    expect can_run == version.apps.all(
      (table, app) => @databases.get(table) is some(found) and found.accepts(app)
    )
  }

  can_run
}

// Whatever has become of a description that ran, a version that writes less than it is cautioned.
fn World.cautions(self, name: Str, version: Version) -> Text {
  var lines = ""
  for table in table_names {
    database = @databases.get(table) else continue
    plan = database.plan else continue
    for part in plan.parts.filter(part => part.new_columns.is_empty() and database.can_go_back()) {
      writes_less = ["WRITES", "UPDATES"].any(access => {
        use = Use { access, table, column: part.old_column }
        @runs[table].any(run => run.has(use)) and not version.has(use)
      })

      if writes_less {
        lines.add(
          "\n  {name} writes less of {table}.{part.old_column.name} than a version that has run. If it replaces that one, confirm stop_writes first."
        )
      }
    }
  }

  lines
}

fn World.start(edit self, name: Str) {
  if @attempt("START {name}", @check_version(name) and not @is_running(name)) {
    @versions[name].status = :running
    for table in @runs.keys() { @runs[table].push(@versions[name]) }
  }
}

fn World.stop(edit self, name: Str) {
  if @attempt("STOP {name}", @is_running(name)) { @versions[name].status = :stopped }
}

fn World.forget_version(edit self, name: Str) {
  is_fair = @versions.has(name) and not @is_running(name)
  if @attempt("FORGET VERSION {name}", is_fair) { @versions.swap_remove(name) }
}

// ## The run

fn World.take_step(edit self) {
  table = table_names[@rng.below(table_names.size)]
  name = version_names[@rng.below(version_names.size)]
  match @rng.below(34) {
    0..=9 => if not @follow_hint(table, next_label) { @propose(table) }
    10..=11 => _ = @follow_hint(table, back_label)
    12 => @make_any_move(table)
    13 => @propose(table)
    14 => @withdraw(table)
    15..=16 => @describe_table(table)
    17 => @forget_table(table)
    18..=20 => {
      @describe_version(name, table)
      @start(name)
    }
    21..=23 => {
      @derive_version(name, table)
      @start(name)
    }
    24 => @start(name)
    25 => @forget_version(name)
    26 => if @has_plan(table) { check_ways_back(@state, table, @stopped_users(table)) }
    27..=28 => @add_columns(table)
    else => @stop(name)
  }
}

fn World.stopped_users(self, table: Str) -> List<Text> {
  @versions.filter((_, each) => each.status is :stopped and each.apps.has(table)).keys().sorted()
}

fn World.check_table(edit self, table: Str) {
  running = @running_apps(table)
  shown = @send("TABLES {table}")
  edit database = @databases.get(table) else {
    expect running.is_empty() and shown.starts_with("ERR missing")
    return
  }

  database.serve_traffic(running)
  expect (hint(edit @state, table, next_label) is none) == (database.plan is none)
  if not database.is_under_way() {
    expected = listed(database.existing.keys(), database.not_null) + ["id!"]
    expect shown.words().map(word => "{word}")[2..].sorted() == expected.sorted()
  }
}

test "whatever she types on two tables, the console and the database agree" (seed: u64) {
  set_time_limit(120s)
  var world = World { rng: random.new(seed) }
  for table in table_names { world.describe_table(table) }

  for _ in 0..world.rng.below(600) {
    world.take_step()
    for table in table_names { world.check_table(table) }
    for name in version_names { _ = world.check_version(name) }
    expect world.send("VERSIONS").lines()[1..].map(line => "{line}")
      == world.versions.map((name, version) => "  {name} {version.status.name}").sorted()
  }

  // Each rollback that's still on offer leads to the table as it was, and any other change can end.
  for name in version_names { world.stop(name) }
  for table in table_names {
    can_go_back = world.databases.get(table)?.can_go_back() == true
    while world.follow_hint(table, if can_go_back { back_label } else { next_label }) {}
    if can_go_back { world.withdraw(table) }
    expect not world.has_plan(table)
    world.check_table(table)
  }
}
