// One table of the user's database, and what it asks of the versions that use it.
part guarantees

import server/store
import ./checklist { Checklist, Move, Stage }
import ./lineage { Generation, Lineage }
import ./names { Name }
import ./problems { Fault, Problem }
import ./refusal { Refusal }
import ./transitions
import ./versions { Access, Usage, Uses }

pub const max_columns = 1_600

// A required column is NOT NULL and has no default, so every insert has to write it.
pub type Presence = optional | required
pub type Columns = Map<Name, Presence>

// One of the things that a PROPOSE asks for.
pub type Part =
  | rename(source: Name, target: Name)
  | split(source: Name, targets: Columns)
  | drop(source: Name)

pub fn Part.source(self) -> Name {
  match self {
    :rename(source, _) | :split(source, _) | :drop(source) => source
  }
}

// Its new columns. `presence` is its old column's, which a rename keeps.
pub fn Part.targets(self, presence: Presence) -> Columns {
  match self {
    :rename(_, target) => Map.of_pairs([(target, presence)])
    :split(_, targets) => targets
    :drop(_) => Map()
  }
}

// An old column.
pub data Source {
  // A drop has no new column by which to tell that a version should be writing the old one. So this
  // is set for the drop of an optional column that all inserts wrote when it was proposed.
  inserts_must_write: Bool,
  // And this is set for the drop of a column that all the table's running writers then wrote.
  writers_must_write: Bool,
}

// A new column, and the old one that it's filled from.
pub data Target { source: Name, presence: Presence }

// Each part of a change replaces one old column with any number of new ones. The parts have just
// one checklist, so they can only move together. Both maps are in the proposal's order.
pub data Change { sources: Map<Name, Source>, targets: Map<Name, Target>, checklist: Checklist }

pub Change is store.Row {
  version = 2

  fn upgrade(take old: ChangeV1) -> Change {
    source = Source {
      inserts_must_write: old.inserts_must_write_source,
      writers_must_write: old.writers_must_write_source,
    }

    var targets = Map<Name, Target>()
    for name, presence in old.targets { targets[name] = Target { source: old.source, presence } }
    Change { sources: Map.of_pairs([(old.source, source)]), targets, checklist: old.checklist }
  }
}

// Change as it was saved when it had just one part.
data ChangeV1 {
  source: Name,
  targets: Columns,
  checklist: Checklist,
  inserts_must_write_source: Bool,
  writers_must_write_source: Bool = false,
}

pub ChangeV1 is store.Row

// The change removes the column, and has no new one in its place.
pub spec fn Change.drops(self, column: Name) -> Bool {
  @sources.has(column) and every _, target in @targets { target.source != column }
}

// The lineage of each name that a change has removed. Any other name is in generation 0.
pub type Lineages = Map<Name, Lineage>

// A change leaves `columns` alone until it's finished.
pub type Table {
  pub readonly columns: Columns,
  pub readonly change: Change? = none,
  pub readonly lineages: Lineages = Map(),
}
  claim if @change is some(change) { change.checklist.has(:fill) == not change.targets.is_empty() }
  claim if @change is some(change) {
    change.targets.all((_, target) => change.sources.has(target.source))
  }

  // No use is tied to one old column while its name is to be made from another.
  claim if @change is some(change) {
    change.targets.all((name, target) => {
      if @lineages.get(name) is some(past) and past.outdated_before < past.generation {
        past.source == target.source
      } else {
        true
      }
    })
  }

pub Table is store.Row { lineages as "generations" }  // Earlier releases saved it under that name.

pub fn Table.new(take columns: Columns, take lineages: Lineages) -> Table {
  Table { columns, lineages }
}

pub fn Table.lineage(self, name: Name) -> Lineage { @lineages.get(name) else Lineage.untied(0) }

pub fn Table.outdated_before(self, name: Name) -> Generation {
  @lineages.get(name)?.outdated_before else 0
}

// Whether a use of the name that was described in that generation means a column that has gone.
pub fn Table.is_outdated(self, name: Name, described: Generation) -> Bool {
  described < @outdated_before(name)
}

// Adds optional columns after the others. A change's new columns keep their names and their room,
// or its rollback would remove a column that was added here, and its end could leave too many.
pub fn Table.add_columns(edit self, added: Set<Name>) {
  claim succeeds == (old self).has_room_for(added)
  claim if succeeds { is_addition(old self, self, added) } else { identical(self, old self) }
  claim if succeeds { transitions.is_allowed(old self, self) }

  for name in added {
    if @knows(name) { fail name_taken(name) }
  }

  check_width(@columns.size + (@change?.targets.size else 0) + added.size)
  for name in added {
    @columns[name] = :optional
    if edit @lineages.get(name) is some(past) { past = past.after_reuse(none) }
  }
}

// None of the names is taken, and they're within the limit. A change's new columns count for both.
spec fn Table.has_room_for(self, added: Set<Name>) -> Bool {
  planned = @change?.targets else Map()
  every name in added { not @columns.has(name) and not planned.has(name) }
    and @columns.size + planned.size + added.size <= 1_600
}

// The table had room for the columns and has gained them, and nothing else has happened to it.
pub spec fn is_addition(before: Table, after: Table, added: Set<Name>) -> Bool {
  before.has_room_for(added)
    and identical(after.change, before.change)
    and every name: Name {
      past = before.lineage(name)
      after.lineage(name) == if added.has(name) { Lineage.untied(past.generation) } else { past }
    }
    and every name: Name {
      after.columns.get(name) == if added.has(name) { :optional } else { before.columns.get(name) }
    }
}

fn name_taken(name: Name) -> Refusal { Refusal(:state, "there's already a column {name}") }

// ## Changes

pub fn Table.open_change(self) -> Change {
  @change else fail Refusal(:missing, "no change is proposed for that table")
}

// This replaces any earlier proposal that has no stage begun. `omitted` has the old columns that
// some running version leaves out when it inserts. If the table has running writers,
// `always_written` has those that all of them write in some way.
pub fn Table.propose(edit self, parts: [Part], omitted: Set<Name>, always_written: Set<Name>) {
  claim if succeeds and old @change is some(earlier) { earlier.checklist.is_untouched() }
  claim if succeeds { @change is some(change) and change.checklist.is_untouched() }
  claim if succeeds {
    @change is some(change) and is_plan_for(parts, @columns, change)
  }

  claim if succeeds and @change is some(change) {
    every part in parts {
      if part is :drop(column) { change.drops(column) }
    }
  }

  claim if succeeds and @change is some(change) {
    every name, source in change.sources {
      is_optional = @columns.get(name) == :optional
      source.inserts_must_write == (change.drops(name) and is_optional and not omitted.has(name))
        and source.writers_must_write == (change.drops(name) and always_written.has(name))
    }
  }

  claim identical(@columns, old @columns) and (succeeds or identical(@lineages, old @lineages))
  claim if succeeds { transitions.is_replanned(old self, self) }
  claim if succeeds and @change is some(change) {
    every name: Name {
      past = (old self).lineage(name)
      is_another = change.targets.get(name) is some(target) and target.source != past.source
      transitions.is_lineage_after_reuse(is_another, past, @lineage(name))
    }
  }

  @check_untouched()
  var sources = Map<Name, Source>(), targets = Map<Name, Target>()
  for at, part in parts {
    invariant every done in parts[..at] { has_part(sources, targets, done, @columns) }
    invariant every name, _ in sources {
      @columns.has(name) and any done in parts[..at] { done.source() == name }
    }

    invariant every name, target in targets {
      not @columns.has(name) and sources.has(target.source)
    }

    invariant every name, rules in sources {
      is_dropped = every _, target in targets { target.source != name }
      rules.inserts_must_write
          == (is_dropped and @columns.get(name) == :optional and not omitted.has(name))
        and rules.writers_must_write == (is_dropped and always_written.has(name))
    }

    source = part.source()
    if sources.has(source) {
      panic("the parser refuses an old column that's listed twice")
    }

    new_columns = part.targets(@presence(source))
    @add_targets(edit targets, source, new_columns)

    is_drop = new_columns.is_empty()
    sources[source] = Source {
      inserts_must_write: is_drop and @presence(source) is :optional and not omitted.has(source),
      writers_must_write: is_drop and always_written.has(source),
    }
  }

  if @columns.size + targets.size == 1 { fail Refusal(:state, "that's the table's only column") }
  if @columns.size + targets.size == sources.size {
    fail Refusal(:state, "that would leave no column")
  }

  check_width(@columns.size + targets.size)

  moves_constraints = sources.any((name, _) => @columns.get(name) == :required)
    or targets.any((_, target) => target.presence is :required)
  checklist = Checklist(not targets.is_empty(), moves_constraints)
  outdate_other_ties(edit @lineages, targets)
  @change = Change { sources, targets, checklist }
}

// Outdates each use of a new column's name that's tied to some other old column.
fn outdate_other_ties(edit lineages: Lineages, targets: Map<Name, Target>) {
  claim every name: Name {
    if (old lineages).get(name) is some(was) {
      is_another = targets.get(name) is some(target) and target.source != was.source
      lineages.get(name) is some(now) and transitions.is_lineage_after_reuse(is_another, was, now)
    } else {
      not lineages.has(name)
    }
  }

  for name, target in targets {
    if edit lineages.get(name) is some(past) { past = past.after_reuse(target.source) }
  }
}

fn Table.add_targets(self, edit targets: Map<Name, Target>, source: Name, new_columns: Columns) {
  claim if succeeds {
    every name: Name {
      if new_columns.get(name) is some(presence) {
        targets.get(name) == Target { source, presence }
          and not (old targets).has(name)
          and not @columns.has(name)
      } else {
        targets.get(name) == (old targets).get(name)
      }
    }
  }

  for name, presence in new_columns {
    if targets.has(name) { panic("the parser refuses a new column that's listed twice") }
    if @columns.has(name) { fail name_taken(name) }
    targets[name] = Target { source, presence }
  }
}

// The change has all the parts that were proposed and nothing else, and has a stage for each NOT
// NULL that has to move.
pub spec fn is_plan_for(parts: [Part], columns: Columns, change: Change) -> Bool {
  moves_not_null = any name, _ in change.sources { columns.get(name) == :required }
    or any _, target in change.targets { target.presence is :required }
  every part in parts { has_part(change.sources, change.targets, part, columns) }
    and every name, _ in change.sources {
      columns.has(name) and any part in parts { part.source() == name }
    }
    and every name, _ in change.targets { not columns.has(name) }
    and change.checklist.has(:constraints) == moves_not_null
}

// The part's old column is to be replaced by just the new ones that the part asks for.
spec fn has_part(
  sources: Map<Name, Source>,
  targets: Map<Name, Target>,
  part: Part,
  columns: Columns,
) -> Bool {
  sources.has(part.source()) and every name: Name {
    asked = match part {
      :rename(from, to) => if name == to { columns.get(from) } else { none }
      :split(_, listed) => listed.get(name)
      :drop(_) => none
    }

    asked
      == if targets.get(name) is some(target) and target.source == part.source() {
        some(target.presence)
      } else {
        none
      }
  }
}

pub fn check_width(column_count: Int) {
  if column_count > max_columns {
    fail Refusal(:limit, "a table can have {max_columns} columns")
  }
}

fn Table.presence(self, name: Name) -> Presence {
  @columns.get(name) else fail Refusal(:missing, "there's no column {name}")
}

pub fn Table.withdraw(edit self) {
  claim succeeds == (old @change is some(earlier) and earlier.checklist.is_untouched())

  _ = @open_change()
  @check_untouched()
  @change = none
}

fn Table.check_untouched(self) {
  if @change is some(change) and not change.checklist.is_untouched() {
    fail Refusal(:state, "a change is under way on that table")
  }
}

// Returns false, and changes nothing, if the move is out of turn. The last move ends the change.
pub fn Table.make(edit self, move: Move, stage: Stage) -> Bool {
  // A move takes away no column but the old ones, and only once their removal was confirmed.
  claim every name: Name {
    if (old @columns).has(name) and not @columns.has(name) {
      old @change is some(was) and was.sources.has(name) and was.checklist.has_begun(:remove)
    }
  }

  // Only the last move, forward or back, alters a lineage, and it does so for every part.
  claim if result and old @change is some(was) {
    every name: Name {
      transitions.is_lineage_after_move(
        was,
        move,
        stage,
        name,
        (old self).lineage(name),
        @lineage(name),
      )
    }
  }

  claim if not result { identical(@lineages, old @lineages) }

  claim result == (old @change is some(was) and transitions.is_in_turn(was.checklist, move, stage))
  claim if result { transitions.is_move(old self, self, move, stage) }
  claim if old @change is some(was) and was.checklist.backward_move() == (move, stage) { result }

  edit change = @change else return false
  if not change.checklist.make(move, stage) { return false }
  if change.checklist.phase is :finished {
    self = @after_change()
  } else if move is :undone and stage is :add {
    for name, target in change.targets {
      edit past = @lineages.get_or_insert(name, Lineage.untied(0))
      past = past.after_rollback(target.source)
    }
  }

  true
}

// The table as its change will leave it.
pub fn Table.after_change(self) -> Table {
  claim result.change is none
  claim if @change is some(change) {
    every name: Name {
      result.columns.get(name) == transitions.outcome(@columns, change, name)
    }
  }

  claim if @change is some(change) {
    every name: Name {
      transitions.is_lineage_after_move(
        change,
        :done,
        :remove,
        name,
        @lineage(name),
        result.lineage(name),
      )
    }
  }

  change = @change else return self
  var columns = @columns.filter((name, _) => not change.sources.has(name))
  for name, target in change.targets { columns[name] = target.presence }
  names = @lineages.keys() + change.sources.keys()
  var lineages: Lineages = Map()
  for at, name in names {
    invariant every each_name: Name {
      if lineages.get(each_name) is some(past) {
        transitions.is_lineage_after_move(
          change,
          :done,
          :remove,
          each_name,
          @lineage(each_name),
          past,
        )
      } else {
        not names[..at].has(each_name)
      }
    }

    lineages[name] = change.lineage_once_finished(name, @lineage(name))
  }

  Table(columns, lineages)
}

fn Change.lineage_once_finished(self, name: Name, past: Lineage) -> Lineage {
  if @sources.has(name) { return past.after_removal() }
  if past.source is some(source) and @sources.has(source) { past.without_source() } else { past }
}

// The columns that are being dropped, for as long as a rollback may need their values.
pub fn Table.reversible_drops(self) -> List<Name> {
  claim every name: Name {
    result.has(name)
      == (@change is some(open) and open.checklist.can_roll_back() and open.drops(name))
  }

  change = @change else return []
  if not change.checklist.can_roll_back() { return [] }

  replaced = Set.of(change.targets.map((_, target) => target.source))
  change.sources.keys().filter(name => not replaced.has(name))
}

// ## What a version may do

// Whether a version that uses the table in this way can run.
pub fn Table.fits(self, usage: Usage) -> Bool {
  claim never panics
  claim terminates

  Fault.all.all(fault => @columns_at_fault(fault, usage).is_empty())
}

// Why it can't.
pub fn Table.problems(self, usage: Usage, faults: [Fault] = Fault.all) -> List<Problem> {
  faults
    .map(fault => Problem { fault, columns: @columns_at_fault(fault, usage) })
    .filter(problem => not problem.columns.is_empty())
}

// The old columns that a version would miss after a one-way stage. It can still write a stale one.
pub fn Table.columns_at_stake(self, usage: Usage, stage: Stage) -> List<Name> {
  change = @change else return []
  change.sources.keys().filter(name => {
    @has_current(usage.reads, name) or (stage is :remove and @has_current_write(usage, name))
  })
}

fn Table.columns_at_fault(self, fault: Fault, usage: Usage) -> List<Name> {
  match fault {
    :reads_missing => @missing(usage.reads)
    :writes_missing => @missing(usage.inserted)
      + @missing(usage.updated).filter(name => not usage.inserted.has(name))
    :reads_outdated => @outdated(usage.reads).keys()
    :writes_outdated =>
      Usage { inserted: @outdated(usage.inserted), updated: @outdated(usage.updated) }.written()
    :omits_required if usage.inserts() => @required_but_not_in(usage.inserted)
    :omits_required => []
    :writes_early | :reads_early | :skips_old | :skips_new | :reads_old | :writes_old => {
      change = @change else return []
      @columns_out_of_step(change, fault, usage)
    }
  }
}

// A change's new columns count from when it's proposed, since it has its own faults for them.
fn Table.knows(self, name: Name) -> Bool {
  @columns.has(name) or (@change is some(change) and change.targets.has(name))
}

// This copies only the names that it returns, since a checklist asks it of every stopped version.
fn Table.missing(self, uses: Uses) -> List<Name> {
  claim every column: Name {
    result.has(column) == (uses.has(column) and not @knows(column))
  }

  uses.filter_map((name, _) => if @knows(name) { none } else { some(name) })
}

// The outdated uses whose name belongs to another column. Until it does, theirs is simply missing.
fn Table.outdated(self, uses: Uses) -> Uses {
  uses.filter((name, described) => @is_outdated(name, described) and @knows(name))
}

fn Table.required_but_not_in(self, inserted: Uses) -> List<Name> {
  required = @columns.filter((_, presence) => presence is :required)
  required.keys().filter(name => not inserted.has(name) and not @is_released(name))
}

// A required old column allows NULL from the constraints stage on. But an insert that left it out
// would end the chance of rollback, so that has to wait for stop_writes.
fn Table.is_released(self, name: Name) -> Bool {
  @change is some(change) and change.sources.has(name) and change.checklist.has_begun(:stop_writes)
}

// ## What the stages ask
// An outdated use has a fault of its own, which no stage would mend. So only a *current* use can
// come too early or too late, or oblige the version to write another column. Any write meets such
// an obligation, even an outdated one, or the same use would be blamed twice.

// Approving a stage lets its new kind of version start, and finishing it shuts the old kind out. In
// between, they run side by side.
fn Table.columns_out_of_step(self, change: Change, fault: Fault, usage: Usage) -> List<Name> {
  checklist = change.checklist
  match fault {
    :writes_early if not checklist.has_begun(:write_both) =>
      change.targets.filter((name, _) => @has_current_write(usage, name)).keys()
    :reads_early if not checklist.has_begun(:move_reads) =>
      change.targets.filter((name, _) => @has_current(usage.reads, name)).keys()
    :skips_new if checklist.is_done(:write_both) => @new_left_behind(change, usage)
    :skips_old if not checklist.has_begun(:stop_writes) => @old_left_behind(change, usage)
    :reads_old if checklist.is_done(:move_reads) =>
      change.sources.filter((name, _) => @has_current(usage.reads, name)).keys()
    :writes_old if checklist.is_done(:stop_writes) =>
      change.sources.filter((name, _) => @has_current_write(usage, name)).keys()
    else => []
  }
}

// A version's inserts and its updates each have to keep a part's copies in step.
fn Table.old_left_behind(self, change: Change, usage: Usage) -> List<Name> {
  inserts_new = @sources_of_current(change, usage.inserted)
  updates_new = @sources_of_current(change, usage.updated)
  is_inserter = @has_any_current(usage.inserted)
  is_writer = is_inserter or @has_any_current(usage.updated)
  left_behind = change.sources.filter((name, source) => {
    must_insert = inserts_new.has(name) or (is_inserter and source.inserts_must_write)
    must_update = updates_new.has(name)
    must_write = is_writer and source.writers_must_write
    (must_insert and not usage.inserted.has(name))
      or (must_update and not usage.updated.has(name))
      or (must_write and not usage.writes(name))
  })

  left_behind.keys()
}

fn Table.new_left_behind(self, change: Change, usage: Usage) -> List<Name> {
  // This is the one obligation that an outdated use brings, since every new row needs the new
  // columns. That's so even if it leaves the old column out, since a default may fill that in.
  must_insert = usage.inserts()
  updates_new = @sources_of_current(change, usage.updated)
  left_behind = change.targets.filter((name, target) => {
    must_update = updates_new.has(target.source) or @has_current(usage.updated, target.source)
    (must_insert and not usage.inserted.has(name)) or (must_update and not usage.updated.has(name))
  })

  left_behind.keys()
}

// The old column of each new one that has a current use among `uses`.
fn Table.sources_of_current(self, change: Change, uses: Uses) -> Set<Name> {
  claim every source: Name {
    result.has(source)
      == any name, target in change.targets { target.source == source and @has_current(uses, name) }
  }

  var found = Set<Name>()
  for name, described in uses {
    invariant every done, target in change.targets {
      if @has_current(uses, done) and not _rest.has(done) { found.has(target.source) }
    }

    if change.targets.get(name) is some(target) and not @is_outdated(name, described) {
      found.add(target.source)
    }
  }

  found
}

// These two are inline, since a checklist asks them of every new column for every stopped version.
inline fn Table.has_current(self, uses: Uses, name: Name) -> Bool {
  uses.get(name) is some(described) and not @is_outdated(name, described)
}

inline fn Table.has_current_write(self, usage: Usage, name: Name) -> Bool {
  @has_current(usage.inserted, name) or @has_current(usage.updated, name)
}

fn Table.has_any_current(self, uses: Uses) -> Bool {
  uses.any((name, described) => not @is_outdated(name, described))
}
