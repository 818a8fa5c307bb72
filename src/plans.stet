// Puts a change's stages into words.
import ./checklist { Checklist, Move, Stage }
import ./names { Name }
import ./problems { Fault }
import ./state { State }
import ./tables { Change, Table }
import ./versions { Usage }
import ./wording

// An old column, and the new ones that replace it.
data Replacement { source: Name, targets: List<Name> }

fn replacements(change: Change) -> List<Replacement> {
  var groups = Map.of(change.sources.keys(), source => (source, List<Name>()))
  for name, target in change.targets { groups[target.source].push(name) }
  groups.map((source, names) => Replacement { source, targets: names })
}

fn Replacement.listed(self) -> Text { @targets.join(", ") }

pub fn title(name: Name, change: Change) -> Text {
  replacements(change).map(each => each.title(name)).join("; ")
}

fn Replacement.title(self, name: Name) -> Text {
  match @targets.size {
    0 => "drop {name}.{@source}"
    1 => "rename {name}.{@source} to {@listed()}"
    else => "split {name}.{@source} into {@listed()}"
  }
}

fn sources(change: Change) -> Text { change.sources.keys().join(", ") }

fn targets(change: Change) -> Text { change.targets.keys().join(", ") }

// What would break if the change were made all at once.
pub fn rehearsal(state: State, name: Name, table: Table) -> List<Text> {
  breakage = state.breakage(name, table.after_change())
  if breakage.is_empty() {
    return ["Done in one step, it would break no running version."]
  }

  var lines: List<Text> = ["Done in one step, it would break running versions:"]
  lines + indented(breakage)
}

fn indented(lines: [Text]) -> List<Text> { lines.map(line => "    {line}") }

// Lists each stage, and under it the running versions that it has to replace.
pub fn stages(state: State, name: Name, table: Table, change: Change) -> List<Text> {
  ahead = ready_for_removal(table)
  var lines = List<Text>()
  for stage in change.checklist.stages() {
    label = if stage.is_one_way() { "{stage.name} (one-way)" } else { "{stage.name}" }
    if stage == change.checklist.current and change.checklist.phase is :undoing {
      lines.push("[<] {label}: {undo_instruction(table, change, stage)}")
      lines += indented(state.breakage(name, once_undone(table, stage)))
      continue
    }

    lines.push("[{mark(change.checklist, stage)}] {label}: {instruction(table, change, stage)}")
    if fault_mended_in(stage) is some(fault) {
      lines += indented(state.breakage(name, ahead, [fault]))
    }
  }

  lines
}

// Plays the change forward on a copy, up to its last stage.
fn ready_for_removal(take table: Table) -> Table {
  var ahead = table
  while ahead.change is some(change) and change.checklist.current is not :remove {
    (move, stage) = (change.checklist.forward_move(), change.checklist.current)
    if not ahead.make(move, stage) { panic("the forward move is always in turn") }
  }

  ahead
}

fn once_undone(table: Table, stage: Stage) -> Table {
  var undone = copy table
  if not undone.make(:undone, stage) { panic("the stage is being undone") }
  undone
}

fn fault_mended_in(stage: Stage) -> Fault? {
  match stage {
    :write_both => :skips_new
    :move_reads => :reads_old
    :stop_writes => :writes_old
    :add | :fill | :constraints | :remove => none
  }
}

fn mark(checklist: Checklist, stage: Stage) -> Str {
  if checklist.is_done(stage) { return "x" }
  if checklist.has_begun(stage) { ">" } else { " " }
}

pub fn command(move: Move, name: Name, stage: Stage) -> Text {
  "{move.name.upper_ascii()} {name} {stage.name}"
}

// What the user can type now.
pub fn choices(state: State, name: Name, table: Table) -> List<Text> {
  checklist = table.open_change().checklist
  [
    "Next: {command(checklist.forward_move(), name, checklist.current)}",
    "Rollback: {reach_of_rollback(name, checklist, state.stale_columns(name, table))}",
  ]
}

fn reach_of_rollback(name: Name, checklist: Checklist, stale: [Name]) -> Text {
  if not checklist.can_roll_back() { return "ended when stop_writes was confirmed" }
  (move, stage) = checklist.backward_move() else return "nothing to undo"
  offer = "all the way, starting with {command(move, name, stage)}"
  if stale.is_empty() { offer } else { "{offer}, but {name}.{stale.join(",")} may be stale" }
}

// Says which move has to be made before each stopped version of the table can start again.
pub fn ways_back(state: State, name: Name, table: Table) -> List<Text> {
  var lines = List<Text>()
  for row in state.versions.all() {
    if row.read(version => version.status) is not :stopped { continue }
    version = row.value()
    usage = version.usages.get(name) else continue
    way = if state.fits_other_tables(version, name) {
      way_back(name, table, usage)
    } else {
      "is held back by another table; see CHECK {row.key()}"
    }

    lines.push("    {row.key()} {way}")
  }

  lines
}

// Plays the change on a copy until the version fits: backward if that will do, and else forward, as
// a version that a rollback has shut out needs.
fn way_back(name: Name, table: Table, usage: Usage) -> Text {
  if table.fits(usage) { return "can start again now" }

  var earlier = copy table
  while earlier.change?.checklist.backward_move() is some((move, stage)) {
    if not earlier.make(move, stage) { panic("the backward move is always in turn") }
    if earlier.fits(usage) { return "can start again after {command(move, name, stage)}" }
  }

  // Merely proposing a drop shuts out the versions that write rows without the column.
  if earlier.change is some(change)
      and change.checklist.is_untouched()
      and Table(earlier.columns, earlier.lineages).fits(usage) {
    return "can start again after WITHDRAW {name}"
  }

  var later = copy table
  while later.change is some(change) {
    (move, stage) = (change.checklist.forward_move(), change.checklist.current)
    if not later.make(move, stage) { panic("the forward move is always in turn") }
    if later.fits(usage) { return "can start again after {command(move, name, stage)}" }
  }

  "can't start again"
}

// What the user gives up by confirming a one-way stage. It names every old column, however many.
pub fn warning(name: Name, change: Change, stage: Stage) -> Text {
  columns = "{name}.{change.sources.keys().join(",")}"
  if stage is :remove { return "The values in {columns} will be lost for good." }
  them = if change.sources.size == 1 { "it" } else { "any of them" }
  "{columns} will go stale. No stage can be undone after that, and no version that reads {them} can start."
}

// A version that's only described may be a running one whose description was corrected.
pub fn unrecorded_uses(state: State, name: Name, table: Table, stage: Stage) -> List<Text> {
  var lines = List<Text>()
  for row in state.versions.all() {
    if row.read(version => version.status) is not :described { continue }
    usage = row.read(version => version.usages.get(name)) else continue
    columns = table.columns_at_stake(usage, stage)
    if not columns.is_empty() { lines.push(wording.unrecorded_use(row.key(), name, columns)) }
  }

  lines
}

// What the user has to do in a stage.
pub fn instruction(table: Table, change: Change, stage: Stage) -> Text {
  match stage {
    :add => "Add {targets(change)}, allowing NULL."
    :write_both => for_each_part(change, each => each.write_both())
    :fill => for_each_part(change, each => each.fill())
    :move_reads => for_each_part(change, each => each.move_reads())
    :constraints => set_constraints(required_targets(change), required_sources(table, change))
    :stop_writes => "Deploy until nothing writes {sources(change)}."
    :remove => "Remove {sources(change)}."
  }
}

// What the user has to do to reverse a stage.
pub fn undo_instruction(table: Table, change: Change, stage: Stage) -> Text {
  match stage {
    :add => "Remove {targets(change)}."
    :write_both => "Deploy until nothing writes {targets(change)}."
    :fill => "Stop any fill that's running. The values can stay, but they won't count as filled. Take off any default, index or key that you gave {targets(change)}."
    :move_reads => for_each_part(change, each => each.move_reads_back())
    :constraints => set_constraints(required_sources(table, change), required_targets(change))
    :stop_writes | :remove => panic("a one-way stage is never undone")
  }
}

// `words` returns none for a part that doesn't have the stage.
fn for_each_part(change: Change, words: fn(Replacement) -> Text?) -> Text {
  replacements(change).filter_map(each => words(each)).join(" ")
}

fn Replacement.write_both(self) -> Text? {
  if @targets.is_empty() { return none }
  "Deploy until every writer writes {@listed()} as well as {@source}."
}

fn Replacement.fill(self) -> Text? {
  if @targets.is_empty() { return none }

  // A value that was written during the last deploy may have gone stale since.
  "Fill {@listed()} from {@source} in every row, even one that has a value. {@carry_over()}"
}

// The console isn't told of defaults, indexes or keys, so all that it can do is remind the user.
fn Replacement.carry_over(self) -> Text {
  which = if @targets.size == 1 { "{@source} has" } else { "they need" }
  "Then give {@listed()} any default, index or key that {which}."
}

fn Replacement.move_reads(self) -> Text {
  if @targets.is_empty() {
    return "Deploy until nothing reads {@source}, but go on writing it."
  }

  "Deploy until every reader reads {@listed()} in place of {@source}."
}

fn Replacement.move_reads_back(self) -> Text {
  if @targets.is_empty() { return "Versions may read {@source} again." }
  "Deploy until every reader reads {@source} in place of {@listed()}."
}

fn required_targets(change: Change) -> List<Name> {
  change.targets.filter((_, target) => target.presence is :required).keys()
}

fn required_sources(table: Table, change: Change) -> List<Name> {
  change.sources.keys().filter(name => table.columns.get(name) == :required)
}

fn set_constraints(tightened: [Name], loosened: [Name]) -> Text {
  var sentences = List<Text>()
  if not tightened.is_empty() { sentences.push("Make {tightened.join(", ")} NOT NULL.") }
  if not loosened.is_empty() { sentences.push("Allow NULL in {loosened.join(", ")}.") }
  sentences.join(" ")
}
