// What the console has recorded, and the rules that every change to it has to follow.
import server/saved_state
import server/store
import ./lineage { Generation, Lineage }
import ./names { Name, VersionName }
import ./problems { Fault }
import ./refusal { Refusal }
import ./tables { Columns, Generations, Part, Table }
import ./transitions
import ./versions { Access, Mention, Status, Usage, Version }
import ./wording

const max_tables = 1_000
const max_versions = 200
const max_mentions = 10_000

// One line of a table's history.
pub data Entry { at: Moment, event: Text }

// The ways in which a column was written.
data Writes { inserted: Bool = false, updated: Bool = false }

pub type State {
  pub readonly tables: store.Table<Name, Table> = store.Table(),
  pub readonly versions: store.Table<VersionName, Version> = store.Table(),
  history: store.Table<(Name, Int), Entry> = store.Table(),  // Each table's entries count from 1.
  // What's kept of a forgotten table, so that its outdated and tied uses stay so if it comes back.
  forgotten: store.Table<Name, Generations> = store.Table(),
  // How each table's dropped columns were written by versions that had run, and have since been
  // described again or forgotten. It's kept apart so that one VERSION needn't rewrite every table.
  past_writes: store.Table<(Name, Name), Writes> = store.Table(),
}

pub State is store.Tables

pub const database = saved_state.Database<State>.new()

pub fn State.new() -> State { State {} }

pub State is saved_state.Stored {
  // This runs after every change, and nothing is saved if a rule is broken. Commands make their own
  // checks, so that they can say what's wrong.
  fn rules(before: State, after: State, edit tx: saved_state.Tx) {
    tables_fit = after.tables.all_changes(before.tables, (name, _, _) => after.suits_running(name))
    tx.guard_rule("a table changes only in ways that suit the running versions", tables_fit)

    moves_in_turn =
      after.tables.all_changes(before.tables, (_, was, now) => transitions.is_allowed(was, now))
    kept_moves_in_turn = tx.keeps_rule("a checklist changes only by a move in turn", moves_in_turn)
    proved require kept_moves_in_turn

    versions_fit = after.versions.all_changes(before.versions, (_, _, version) => {
      if version is some(now) and now.status is :running { after.can_run(now) } else { true }
    })

    tx.guard_rule("a version starts only if it fits every table", versions_fit)

    only_stops = after.versions.all_changes(before.versions, (_, was, now) => {
      transitions.keeps_running_version(was, now)
    })

    kept_only_stops = tx.keeps_rule("a running version isn't altered or forgotten", only_stops)
    proved require kept_only_stops

    history_is_fixed = after.history.all_old_rows(before.history, _ => false)
    tx.guard_rule("history is never changed or removed", history_is_fixed)

    if not tx.skips_proof {
      proved require if before.is_safe() { after.is_safe() }
    }
  }
}

// ## What fits

// A table that hasn't been described has no columns that a version could use.
fn State.table_or_empty(self, name: Name) -> Table { @tables.get(name) else Table(Map(), Map()) }

// Every running version fits every table that it uses. guarantees.stet says what follows from that.
pub spec fn State.is_safe(self) -> Bool {
  every name: Name { @is_table_safe(name) }
}

spec fn State.is_table_safe(self, name: Name) -> Bool {
  every version_name: VersionName {
    if @versions.row(version_name) is some(version)
        and version.status is :running
        and version.usages.get(name) is some(usage) {
      @table_or_empty(name).fits(usage)
    }
  }
}

pub proof fn new_state_is_safe() { claim State {}.is_safe() and State {}.has_no_future_use() }

pub spec fn State.generation_of(self, name: VersionName, use: Mention) -> Generation? {
  version = @versions.row(name) else return none
  version.generation_of(use)
}

// The version has that use, and it means a column that has been removed. `console.run` claims just
// when that comes about.
pub spec fn State.is_outdated(self, name: VersionName, use: Mention) -> Bool {
  opaque
  @generation_of(name, use) is some(described)
    and described < @lineage(use.table_name, use.column).outdated_before
}

// The version has that use, which a rollback has tied to an old column, and it isn't outdated.
pub spec fn State.is_tied(self, name: VersionName, use: Mention) -> Bool {
  opaque
  past = @lineage(use.table_name, use.column)
  @generation_of(name, use) is some(described)
    and past.outdated_before <= described < past.generation
}

// The old column that such a use is tied to, unless a change has removed that since.
pub spec fn State.tied_to(self, use: Mention) -> Name? {
  @lineage(use.table_name, use.column).source
}

// No use was described for a generation that's still to come.
pub spec fn State.has_no_future_use(self) -> Bool {
  opaque
  every name: VersionName, use: Mention {
    if @generation_of(name, use) is some(described) {
      described <= @generation(use.table_name, use.column)
    }
  }
}

// CHECK and VERSION go by `can_run`, as START does.
pub proof fn outdated_versions_cannot_run(
  state: State,
  name: VersionName,
  version: Version,
  use: Mention,
) {
  require state.versions.row(name) is some(saved) and identical(saved, version)
  claim if state.is_outdated(name, use) { not state.can_run(version) }

  if state.tables.row(use.table_name) is some(table)
      and version.usages.get(use.table_name) is some(usage)
      and table.fits(usage) {
    tables.no_use_predates_a_removal(table, usage, use.column)
  }
}

// No use that's tied to one old column can mean a new column that's made from another.
pub proof fn tied_uses_keep_their_source(state: State, name: VersionName, use: Mention) {
  claim if state.is_tied(name, use)
      and state.source_of(use.table_name, use.column) is some(source) {
    state.tied_to(use) == source
  }
}

fn State.suits_running(self, name: Name) -> Bool {
  claim result == @is_table_safe(name)

  table = @table_or_empty(name)
  for row in @versions.all() {
    if row.read(version => version.running_usage(name)) is some(usage) and not table.fits(usage) {
      return false
    }
  }

  true
}

// This reads the table in place, since a checklist asks it of every table of every stopped version.
fn State.fits(self, name: Name, usage: Usage) -> Bool {
  @tables.read(name, table => table.fits(usage)) else Table(Map(), Map()).fits(usage)
}

pub fn State.can_run(self, version: Version) -> Bool {
  version.usages.all((name, usage) => @fits(name, usage))
}

pub fn State.fits_other_tables(self, version: Version, except_name: Name) -> Bool {
  version.usages.all((name, usage) => name == except_name or @fits(name, usage))
}

// Says what would go wrong for the running versions if the named table were like `table`.
pub fn State.breakage(self, name: Name, table: Table, faults: [Fault] = Fault.all) -> List<Text> {
  var lines = List<Text>()
  for row in @versions.all() {
    if row.read(version => version.running_usage(name)) is some(usage) {
      lines += wording.problems(row.key(), name, table.problems(usage, faults))
    }
  }

  lines
}

// Says what would go wrong if a version started now.
pub fn State.obstacles(self, name: VersionName) -> List<Text> {
  var lines = List<Text>()
  for table_name, usage in @version(name).usages {
    if @fits(table_name, usage) { continue }
    lines += wording.problems(name, table_name, @table_or_empty(table_name).problems(usage))
  }

  lines
}

// A drop can't always tell whether a version would end its column's writes, since that depends on
// which version it replaces. This says where it might.
pub fn State.cautions(self, name: VersionName) -> List<Text> {
  version = @version(name)
  var lines = List<Text>()
  for row in @tables.all() {
    dropped = Set.of(row.read(table => table.reversible_drops()))
    if dropped.is_empty() { continue }

    table_name = row.key()
    at_risk = @written_less(version, table_name, dropped)
    for column in dropped {
      if at_risk.has(column) { lines.push(wording.caution(name, table_name, column)) }
    }
  }

  lines
}

// The dropped columns that have been inserted, or updated, where the version doesn't do that.
fn State.written_less(self, version: Version, name: Name, dropped: Set<Name>) -> Set<Name> {
  claim every use: Mention {
    if use.table_name == name
        and dropped.has(use.column)
        and use.access is not :reads
        and @has_been_made(use)
        and not version.has(use) {
      result.has(use.column)
    }
  }

  var at_risk = Set<Name>()
  for each in @versions.all() {
    invariant every key: VersionName, use: Mention {
      if @versions.row(key) is some(other)
          and other.status is not :described
          and not _rest.rows_left().has(key)
          and use.table_name == name
          and dropped.has(use.column)
          and use.access is not :reads
          and other.has(use)
          and not version.has(use) {
        at_risk.has(use.column)
      }
    }

    if each.read(other => other.status) is :described { continue }
    at_risk.extend(each.read(other => other.writes_beyond(version, name, dropped)))
  }

  at_risk.extend(@once_written_beyond(version, name))
  at_risk
}

fn State.once_written_beyond(self, version: Version, name: Name) -> List<Name> {
  claim every use: Mention {
    if use.table_name == name and @has_past_write(use) and not version.has(use) {
      result.has(use.column)
    }
  }

  @past_writes.all().under(name).to_list().filter_map((((_, column), past)) => {
    inserting = Mention { access: :writes, table_name: name, column, is_removed: false }
    writes_less = (past.inserted and not version.has(inserting))
      or (past.updated and not version.has(Mention { ..inserting, access: :updates }))
    if writes_less { some(column) } else { none }
  })
}

// A version that has run has the use, or had it before its description went.
spec fn State.has_been_made(self, use: Mention) -> Bool {
  @has_past_write(use) or any name: VersionName {
    @versions.row(name) is some(version) and version.status is not :described and version.has(use)
  }
}

spec fn State.has_past_write(self, use: Mention) -> Bool {
  past = @past_writes.row((use.table_name, use.column)) else return false
  (use.access is :writes and past.inserted) or (use.access is :updates and past.updated)
}

// It's an insert or an update of a column that's being dropped, and that a rollback may still need.
spec fn State.is_dropped_write(self, use: Mention) -> Bool {
  change = @tables.row(use.table_name)?.change else return false
  use.access is not :reads and change.drops(use.column) and change.checklist.can_roll_back()
}

// The cautions have just the same writes to go by.
spec fn State.has_dropped_writes_of(self, other: State) -> Bool {
  opaque
  every use: Mention {
    if other.is_dropped_write(use) { @has_been_made(use) == other.has_been_made(use) }
  }
}

// The columns that are being dropped, and that only stopped versions insert, or only they update.
pub fn State.stale_columns(self, name: Name, table: Table) -> List<Name> {
  claim if @tables.row(name) is some(saved) and identical(saved, table) {
    every candidate: Name { result.has(candidate) == @may_be_stale(name, candidate) }
  }

  table.reversible_drops().filter(column => [Access.writes, :updates].any(access => {
    use = Mention { access, table_name: name, column, is_removed: false }
    generation = table.outdated_before(column)
    @has_user(:stopped, use, generation) and not @has_user(:running, use, generation)
  }))
}

spec fn State.may_be_stale(self, name: Name, column: Name) -> Bool {
  change = @tables.row(name)?.change else return false
  change.drops(column)
    and change.checklist.can_roll_back()
    and (@is_left_to_stopped(:writes, name, column) or @is_left_to_stopped(:updates, name, column))
}

spec fn State.is_left_to_stopped(self, access: Access, table_name: Name, column: Name) -> Bool {
  use = Mention { access, table_name, column, is_removed: false }
  @has_current_use(:stopped, use) and not @has_current_use(:running, use)
}

spec fn State.has_current_use(self, status: Status, use: Mention) -> Bool {
  any name: VersionName {
    @versions.row(name) is some(version)
      and version.status == status
      and version.has(use)
      and not @is_outdated(name, use)
  }
}

// Whether a version with that status has the use, and not as one from before that generation.
fn State.has_user(self, status: Status, use: Mention, generation: Generation) -> Bool {
  claim if generation == @lineage(use.table_name, use.column).outdated_before {
    result == @has_current_use(status, use)
  }

  @versions.all().any(row => row.read(version => {
    version.status == status
      and version.generation_of(use) is some(described)
      and described >= generation
  }))
}

fn State.check_nothing_breaks(self, name: Name) {
  if not @suits_running(name) {
    details = @breakage(name, @table_or_empty(name))
    fail Refusal { code: :breaks, message: "the running versions aren't ready for that", details }
  }
}

// ## Tables

pub fn State.table(self, name: Name) -> Table {
  @tables.get(name) else fail Refusal(:missing, "there's no table {name}")
}

pub fn State.describe_table(edit self, name: Name, take columns: Columns) {
  claim if succeeds { @has_generations_of(old self) }

  @check_no_change(name)
  if not @tables.has(name) and @tables.size() >= max_tables {
    fail Refusal(:limit, "there's room for {max_tables} tables")
  }

  generations = @tables.get(name)?.generations else @forgotten.get(name) else Map()
  @tables.put(name, Table(columns, generations))
  @forgotten.remove(name)
  @check_nothing_breaks(name)
}

pub fn State.forget_table(edit self, name: Name) {
  claim if succeeds { @has_generations_of(old self) }

  generations = @table(name).generations
  @check_no_change(name)
  @forgotten.put(name, generations)
  @tables.remove(name)
  @check_nothing_breaks(name)
}

// The lineage of a column's name, whether or not its table is described.
pub fn State.lineage(self, name: Name, column: Name) -> Lineage {
  @tables.read(name, table => table.lineage(column))
    else @forgotten.read(name, generations => generations.get(column) else Lineage.untied(0))
    else Lineage.untied(0)
}

pub fn State.generation(self, name: Name, column: Name) -> Generation {
  @lineage(name, column).generation
}

// The table's change will remove the column.
pub spec fn State.is_old_column(self, name: Name, column: Name) -> Bool {
  @tables.row(name)?.change is some(change) and change.sources.has(column)
}

// The old column that the table's change makes the column from, if it's one of the new ones.
pub spec fn State.source_of(self, name: Name, column: Name) -> Name? {
  @tables.row(name)?.change?.targets.get(column)?.source
}

spec fn State.has_generations_of(self, other: State) -> Bool {
  every name: Name, column: Name { @lineage(name, column) == other.lineage(name, column) }
}

fn State.check_no_change(self, name: Name) {
  if @tables.get(name) is some(table) and table.change is not none {
    fail Refusal(:state, "{name} has a change to finish or WITHDRAW first")
  }
}

// Returns the table with its new change.
pub fn State.propose(edit self, name: Name, parts: [Part]) -> Table {
  claim if succeeds and (old self).is_safe() { @is_safe() }
  claim if succeeds {
    (old self).tables.row(name) is some(was)
      and @tables.row(name) is some(now)
      and transitions.is_replanned(was, now)
      and now.change is some(change)
      and tables.is_plan_for(parts, was.columns, change)
      and @tables.differs_only_at(old @tables, name)
  }

  // Just the ties to other old columns are outdated.
  claim if succeeds {
    every table_name: Name, column: Name {
      past = (old self).lineage(table_name, column)
      is_another =
        table_name == name and @source_of(name, column) is some(source) and past.source != source
      transitions.is_lineage_after_reuse(is_another, past, @lineage(table_name, column))
    }
  }

  // In the drop of an optional column, inserts are held to writing it just if they all did so far.
  claim if succeeds {
    @tables.row(name) is some(table)
      and table.change is some(change)
      and every column, source in change.sources {
        source.inserts_must_write
          == (change.drops(column)
            and table.columns.get(column) == :optional
            and (old self).do_all_inserts_write(name, column))
      }
  }

  // In any drop, the table's writers are held to writing the column just if they all did so far.
  claim if succeeds {
    @tables.row(name) is some(table)
      and table.change is some(change)
      and every column, source in change.sources {
        source.writers_must_write
          == (change.drops(column) and (old self).do_all_writers_write(name, column))
      }
  }

  claim if succeeds and @tables.row(name)?.change is some(change) {
    every part in parts {
      if part is :drop(column) { change.drops(column) }
    }
  }

  sources = Set.of(parts.map(part => part.source()))
  omitted = sources.filter(column => @is_omitted_by_inserts(name, column))
  always_written = sources.filter(column => {
    @has_writer(name, column, writing_it: true) and not @has_writer(name, column, writing_it: false)
  })

  prove every column in sources {
    omitted.has(column) == not @do_all_inserts_write(name, column)
  }

  prove every column in sources {
    always_written.has(column) == @do_all_writers_write(name, column)
  }

  _ = @past_writes.remove_range(:under(name))
  @edit_table(name, draft => draft.propose(parts, omitted, always_written))
}

pub spec fn State.do_all_inserts_write(self, name: Name, column: Name) -> Bool {
  opaque
  every version_name: VersionName {
    if @versions.row(version_name) is some(version)
        and version.status is :running
        and version.usages.get(name) is some(usage)
        and usage.inserts() {
      usage.inserted.has(column)
    }
  }
}

// Whether some running version leaves the column out when it inserts a row.
fn State.is_omitted_by_inserts(self, name: Name, column: Name) -> Bool {
  claim result == not @do_all_inserts_write(name, column)

  @has_running_usage(name, usage => usage.inserts() and not usage.inserted.has(column))
}

// The table has running writers, and each of them inserts or updates the column.
pub spec fn State.do_all_writers_write(self, name: Name, column: Name) -> Bool {
  not @is_each_writer(name, column, writing_it: false)
    and @is_each_writer(name, column, writing_it: true)
}

spec fn State.is_each_writer(self, name: Name, column: Name, writing_it: Bool) -> Bool {
  opaque
  every version_name: VersionName {
    if @versions.row(version_name) is some(version)
        and version.status is :running
        and version.usages.get(name) is some(usage)
        and usage.is_writer() {
      usage.writes(column) == writing_it
    }
  }
}

// Whether some running version that writes the table writes the column, or else doesn't.
fn State.has_writer(self, name: Name, column: Name, writing_it: Bool) -> Bool {
  claim result == not @is_each_writer(name, column, not writing_it)

  @has_running_usage(name, usage => usage.is_writer() and usage.writes(column) == writing_it)
}

// This reads the versions in place, since a proposal asks it of each of its old columns.
fn State.has_running_usage(self, name: Name, test: fn(Usage) -> Bool) -> Bool {
  @versions.all().any(row => row.read(version => {
    version.status is :running and version.usages.get(name) is some(usage) and test(usage)
  }))
}

// Keeps an edit only if it suits the running versions, and returns the edited table.
pub fn State.edit_table(edit self, name: Name, make_edit: fn(edit Table) fails Refusal) -> Table {
  var table = @table(name)
  make_edit(edit table)
  @tables.put(name, table)
  @check_nothing_breaks(name)
  if table.reversible_drops().is_empty() { _ = @past_writes.remove_range(:under(name)) }
  table
}

// ## Versions

pub fn State.version(self, name: VersionName) -> Version {
  @versions.get(name) else fail Refusal(:missing, "there's no version {name}")
}

// A version may name columns that don't exist yet, since it's described before it's deployed.
pub fn State.describe_version(
  edit self,
  name: VersionName,
  base: VersionName?,
  mentions: [Mention],
) {
  claim if succeeds {
    (old self).versions.row(name)?.status != :running
      and @versions.row(name)?.status == :described
      and @versions.differs_only_at(old @versions, name)
  }

  claim if succeeds { @has_dropped_writes_of(old self) }
  claim if succeeds and (old self).is_safe() { @is_safe() }

  // The uses that the line names mean today's columns, and the others what they meant in the base.
  claim if succeeds {
    every use: Mention {
      if mentions.any(mention => mention.is_about(use)) {
        @generation_of(name, use) is none
          or @generation_of(name, use) == @generation(use.table_name, use.column)
      } else {
        @generation_of(name, use)
          == if base is some(earlier) { (old self).generation_of(earlier, use) } else { none }
      }
    }
  }

  @check_not_running(name)
  if not @versions.has(name) and @versions.size() >= max_versions {
    fail Refusal(:limit, "there's room for {max_versions} versions")
  }

  var version = Version {}
  if base is some(earlier) { version.usages = @version(earlier).usages }

  spec inherited = version
  for at, mention in mentions {
    invariant every use: Mention {
      if mentions[..at].any(done => done.is_about(use)) {
        version.generation_of(use) is none
          or version.generation_of(use) == @generation(use.table_name, use.column)
      } else {
        version.generation_of(use) == inherited.generation_of(use)
      }
    }

    if mention.is_removed and not version.has(mention) {
      fail Refusal(:missing, "{mention.table_name}.{mention.column} isn't there to take away")
    }

    version.apply(mention, @generation(mention.table_name, mention.column))
  }

  if version.mention_count() > max_mentions {
    fail Refusal(:limit, "a version can have {max_mentions} reads and writes")
  }

  @keep_past_writes(name)
  @versions.put(name, version)
}

pub fn State.forget_version(edit self, name: VersionName) {
  claim if succeeds { @has_dropped_writes_of(old self) }
  claim if succeeds and (old self).is_safe() { @is_safe() }

  _ = @version(name)
  @check_not_running(name)
  @keep_past_writes(name)
  @versions.remove(name)
}

// The version's description is about to go, but if it has run, the open drops still go by it.
fn State.keep_past_writes(edit self, name: VersionName) {
  claim every use: Mention {
    is_due = @versions.row(name) is some(saved)
      and saved.status is not :described
      and @is_dropped_write(use)
      and saved.has(use)
    @has_past_write(use) == ((old self).has_past_write(use) or is_due)
  }

  version = @versions.get(name) else return
  if version.status is :described { return }

  for table_name, usage in version.usages {
    invariant every use: Mention {
      is_due = @is_dropped_write(use) and version.has(use) and not _rest.has(use.table_name)
      @has_past_write(use) == ((old self).has_past_write(use) or is_due)
    }

    @keep_dropped_writes(table_name, usage)
  }
}

fn State.keep_dropped_writes(edit self, name: Name, usage: Usage) {
  claim every use: Mention {
    is_due = use.table_name == name
      and @is_dropped_write(use)
      and usage.columns(use.access).has(use.column)
    @has_past_write(use) == ((old self).has_past_write(use) or is_due)
  }

  dropped = @tables.read(name, table => table.reversible_drops()) else return
  for at, column in dropped {
    invariant every use: Mention {
      is_due = use.table_name == name
        and use.access is not :reads
        and dropped[..at].has(use.column)
        and usage.columns(use.access).has(use.column)
      @has_past_write(use) == ((old self).has_past_write(use) or is_due)
    }

    if not usage.writes(column) { continue }

    past = @past_writes.get((name, column)) else Writes {}
    @past_writes.put((name, column), Writes {
      inserted: past.inserted or usage.inserted.has(column),
      updated: past.updated or usage.updated.has(column),
    })
  }
}

pub fn State.start(edit self, name: VersionName) {
  claim succeeds
    == ((old self).versions.row(name) is some(version)
      and version.status is not :running
      and every table_name, usage in version.usages {
        (old self).table_or_empty(table_name).fits(usage)
      })

  claim if succeeds {
    every use: Mention { not (old self).is_outdated(name, use) }
  }

  @check_not_running(name)
  version = @version(name)
  if not @can_run(version) {
    fail Refusal { code: :breaks, message: "{name} can't start now", details: @obstacles(name) }
  }

  prove every use: Mention { not @is_outdated(name, use) } by {
    outdated_versions_cannot_run(self, name, version, use)
  }

  @versions.put(name, Version { ..version, status: :running })
}

pub fn State.stop(edit self, name: VersionName) {
  version = @version(name)
  if version.status is not :running { fail Refusal(:state, "{name} isn't running") }
  @versions.put(name, Version { ..version, status: :stopped })
}

fn State.check_not_running(self, name: VersionName) {
  if @versions.get(name)?.status == :running { fail Refusal(:state, "{name} is running") }
}

// ## History

pub fn State.record(edit self, name: Name, at: Moment, take event: Text) {
  @history.insert((name, @history_size(name) + 1), Entry { at, event })
}

pub fn State.history_size(self, name: Name) -> Int { @history.count_under(name) }

// The last `count` entries up to and including number `last`, oldest first.
pub fn State.history_through(self, name: Name, last: Int, count: Size) -> List<(Int, Entry)> {
  newest_first = @history.all().under(name).through((name, last)).reversed().limit(count)
  newest_first.map(row => (row.key().1, row.value())).reversed()
}
