// The ways in which a saved table or version may change. The store refuses any other (see
// State.rules), and the commands are proved to keep to them. This is written apart from the code
// that makes the moves, so that one slip can't change both.
import ./checklist { Checklist, Move, Phase, Stage }
import ./lineage { Lineage }
import ./names { Name }
import ./tables { Change, Columns, Presence, Table }
import ./versions { Version }

// ## A checklist

// Whether `later` is the checklist's next stage after `earlier`.
fn is_next(checklist: Checklist, earlier: Stage, later: Stage) -> Bool {
  checklist.has(earlier)
    and Int(earlier) < Int(later)
    and Stage.all.all(
      stage => not (Int(earlier) < Int(stage) < Int(later) and checklist.has(stage))
    )
}

fn is_at(checklist: Checklist, stage: Stage, phase: Phase) -> Bool {
  checklist.current == stage and checklist.phase == phase
}

pub fn is_in_turn(checklist: Checklist, move: Move, stage: Stage) -> Bool {
  match move {
    :approve => checklist.current == stage and checklist.phase is :waiting | :warned | :undoing
    :confirm => is_at(checklist, stage, :warned)
    :done => is_at(checklist, stage, :approved)
    :undo if stage is :stop_writes | :remove => false
    :undo => is_at(checklist, stage, :approved)
      or (checklist.phase is :waiting | :warned and is_next(checklist, stage, checklist.current))
    :undone => is_at(checklist, stage, :undoing)
  }
}

// Whether the checklist stands where the move leaves it.
pub fn is_just_after(checklist: Checklist, move: Move, stage: Stage) -> Bool {
  match move {
    :approve if stage is :stop_writes | :remove => is_at(checklist, stage, :warned)
    :approve | :confirm => is_at(checklist, stage, :approved)
    :done if stage is :remove => is_at(checklist, stage, :finished)
    :done => checklist.phase is :waiting and is_next(checklist, stage, checklist.current)
    :undo => is_at(checklist, stage, :undoing)
    :undone => is_at(checklist, stage, :waiting)
  }
}

// ## A table

// None stands for a table that isn't described.
pub fn is_allowed(before: Table?, after: Table?) -> Bool {
  if before?.change is none and after?.change is none { return true }

  earlier = before else return false
  later = after else return false
  is_replanned(earlier, later)
    or is_widened(earlier, later)
    or Move.all.any(move => Stage.all.any(stage => is_move(earlier, later, move, stage)))
}

// A change may be proposed, replaced or withdrawn only while no stage has begun.
pub fn is_replanned(before: Table, after: Table) -> Bool {
  has_no_stage_begun(before)
    and has_no_stage_begun(after)
    and after.columns == before.columns
    and names_with_a_past(before, after).all(name => {
      past = before.lineage(name)
      is_from_another =
        after.change?.targets.get(name) is some(target) and target.source != past.source
      is_lineage_after_reuse(is_from_another, past, after.lineage(name))
    })
}

fn has_no_stage_begun(table: Table) -> Bool {
  change = table.change else return true
  change.checklist.is_untouched()
}

// At any stage, a table may gain optional columns that its change has no plan for.
fn is_widened(before: Table, after: Table) -> Bool {
  change = before.change else return false
  after.change == before.change
    and names_with_a_past(before, after).all(name => {
      is_added = after.columns.has(name) and not before.columns.has(name)
      is_lineage_after_reuse(is_added, before.lineage(name), after.lineage(name))
    })
    and before.columns.all((name, presence) => after.columns.get(name) == presence)
    and after.columns.all((name, presence) => {
      before.columns.has(name) or (presence is :optional and not change.targets.has(name))
    })
}

// Whether the move was in turn, and nothing else has happened to the table.
pub fn is_move(before: Table, after: Table, move: Move, stage: Stage) -> Bool {
  was = before.change else return false
  if not is_in_turn(was.checklist, move, stage) { return false }

  if not has_lineages_after_move(before, was, move, stage, after) { return false }

  if move is :done and stage is :remove {
    return after.change is none and is_outcome(before.columns, was, after.columns)
  }

  now = after.change else return false
  is_just_after(now.checklist, move, stage)
    and is_same_plan(was, now)
    and after.columns == before.columns
}

pub fn is_same_plan(was: Change, now: Change) -> Bool {
  now.sources == was.sources
    and now.targets == was.targets
    and Stage.all.all(stage => now.checklist.has(stage) == was.checklist.has(stage))
}

fn is_outcome(before: Columns, change: Change, after: Columns) -> Bool {
  before.all((name, _) => after.get(name) == outcome(before, change, name))
    and change.targets.all((name, _) => after.get(name) == outcome(before, change, name))
    and after.all((name, _) => after.get(name) == outcome(before, change, name))
}

// What a finished change leaves under a name: a new column as it was proposed, nothing in place of
// an old one, and any other as it was.
pub fn outcome(before: Columns, change: Change, name: Name) -> Presence? {
  if change.targets.get(name) is some(target) { return target.presence }
  if change.sources.has(name) { none } else { before.get(name) }
}

// ## A name

fn names_with_a_past(before: Table, after: Table) -> List<Name> {
  before.lineages.keys() + after.lineages.keys()
}

// A name that comes to mean another column has its tied uses outdated. Any other stays as it is.
pub fn is_lineage_after_reuse(is_another: Bool, was: Lineage, now: Lineage) -> Bool {
  if is_another { now.generation == was.generation and is_untied(now) } else { now == was }
}

fn has_lineages_after_move(
  before: Table,
  change: Change,
  move: Move,
  stage: Stage,
  after: Table,
) -> Bool {
  (change.sources.keys() + change.targets.keys() + names_with_a_past(before, after)).all(name => {
    is_lineage_after_move(change, move, stage, name, before.lineage(name), after.lineage(name))
  })
}

// The last move outdates the uses of the old columns, and the last move back ties those of the new
// ones. Each removed name goes on to its next generation, and no other does.
pub fn is_lineage_after_move(
  change: Change,
  move: Move,
  stage: Stage,
  name: Name,
  was: Lineage,
  now: Lineage,
) -> Bool {
  moves_on = was.generation.checked_add(1) == now.generation
  outdates_nothing = now.outdated_before == was.outdated_before
  match (move, stage) {
    (:done, :remove) if change.sources.has(name) => moves_on and is_untied(now)
    (:done, :remove) if was.source is some(source) and change.sources.has(source) =>
      now.generation == was.generation and outdates_nothing and now.source is none
    (:undone, :add) if change.targets.get(name) is some(target) =>
      moves_on and outdates_nothing and now.source == target.source
    else => now == was
  }
}

fn is_untied(past: Lineage) -> Bool {
  past.outdated_before == past.generation and past.source is none
}

// ## A version

// A running version protects the columns in its description, so all that it can do is stop.
pub fn keeps_running_version(before: Version?, after: Version?) -> Bool {
  was = before else return true
  if was.status is not :running { return true }
  after is some(now) and now.status is :running | :stopped and now.usages == was.usages
}
