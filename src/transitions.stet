// The ways in which a saved table or version may change. The store refuses any other (see
// State.rules), and the commands are proved to keep to them. This is written apart from the code
// that makes the moves, so that one slip can't change both.
import ./checklist { Checklist, Move, Phase, Stage }
import ./names { Name }
import ./tables { Change, Columns, Presence, Table }
import ./versions { Version }

// ## A checklist

// Whether `later` is the checklist's next stage after `earlier`.
fn is_next(checklist: Checklist, earlier: Stage, later: Stage) -> Bool {
  checklist.has(earlier)
    and Int(earlier) < Int(later)
    and Stage.all.all(
      stage => not (Int(earlier) < Int(stage) < Int(later) and checklist.has(stage))
    )
}

fn is_at(checklist: Checklist, stage: Stage, phase: Phase) -> Bool {
  checklist.current == stage and checklist.phase == phase
}

pub fn is_in_turn(checklist: Checklist, move: Move, stage: Stage) -> Bool {
  match move {
    :approve => checklist.current == stage and checklist.phase is :waiting | :warned | :undoing
    :confirm => is_at(checklist, stage, :warned)
    :done => is_at(checklist, stage, :approved)
    :undo if stage is :stop_writes | :remove => false
    :undo => is_at(checklist, stage, :approved)
      or (checklist.phase is :waiting | :warned and is_next(checklist, stage, checklist.current))
    :undone => is_at(checklist, stage, :undoing)
  }
}

// Whether the checklist stands where the move leaves it.
pub fn is_just_after(checklist: Checklist, move: Move, stage: Stage) -> Bool {
  match move {
    :approve if stage is :stop_writes | :remove => is_at(checklist, stage, :warned)
    :approve | :confirm => is_at(checklist, stage, :approved)
    :done if stage is :remove => is_at(checklist, stage, :finished)
    :done => checklist.phase is :waiting and is_next(checklist, stage, checklist.current)
    :undo => is_at(checklist, stage, :undoing)
    :undone => is_at(checklist, stage, :waiting)
  }
}

// ## A table

// None stands for a table that isn't described.
pub fn is_allowed(before: Table?, after: Table?) -> Bool {
  if before?.change is none and after?.change is none { return true }

  earlier = before else return false
  later = after else return false
  is_replanned(earlier, later)
    or is_widened(earlier, later)
    or Move.all.any(move => Stage.all.any(stage => is_move(earlier, later, move, stage)))
}

// A change may be proposed, replaced or withdrawn only while no stage has begun.
pub fn is_replanned(before: Table, after: Table) -> Bool {
  has_no_stage_begun(before) and has_no_stage_begun(after) and has_same_columns(before, after)
}

fn has_same_columns(before: Table, after: Table) -> Bool {
  after.columns == before.columns and after.generations == before.generations
}

fn has_no_stage_begun(table: Table) -> Bool {
  change = table.change else return true
  change.checklist.is_untouched()
}

// At any stage, a table may gain optional columns that its change has no plan for.
fn is_widened(before: Table, after: Table) -> Bool {
  change = before.change else return false
  after.change == before.change
    and after.generations == before.generations
    and before.columns.all((name, presence) => after.columns.get(name) == presence)
    and after.columns.all((name, presence) => {
      before.columns.has(name) or (presence is :optional and not change.targets.has(name))
    })
}

// Whether the move was in turn, and nothing else has happened to the table.
pub fn is_move(before: Table, after: Table, move: Move, stage: Stage) -> Bool {
  was = before.change else return false
  if not is_in_turn(was.checklist, move, stage) { return false }

  if move is :done and stage is :remove {
    return after.change is none
      and is_outcome(before.columns, was, after.columns)
      and counts_removals(before, was, after)
  }

  now = after.change else return false
  is_just_after(now.checklist, move, stage)
    and is_same_plan(was, now)
    and has_same_columns(before, after)
}

pub fn is_same_plan(was: Change, now: Change) -> Bool {
  now.sources == was.sources
    and now.targets == was.targets
    and Stage.all.all(stage => now.checklist.has(stage) == was.checklist.has(stage))
}

fn is_outcome(before: Columns, change: Change, after: Columns) -> Bool {
  before.all((name, _) => after.get(name) == outcome(before, change, name))
    and change.targets.all((name, _) => after.get(name) == outcome(before, change, name))
    and after.all((name, _) => after.get(name) == outcome(before, change, name))
}

// Each removed name goes on to its next generation, and no other does.
fn counts_removals(before: Table, change: Change, after: Table) -> Bool {
  (change.sources.keys() + before.generations.keys() + after.generations.keys()).all(name => {
    after.generation(name) == before.generation(name) + if change.sources.has(name) { 1 } else { 0 }
  })
}

// What a finished change leaves under a name: a new column as it was proposed, nothing in place of
// an old one, and any other as it was.
pub fn outcome(before: Columns, change: Change, name: Name) -> Presence? {
  if change.targets.get(name) is some(target) { return target.presence }
  if change.sources.has(name) { none } else { before.get(name) }
}

// ## A version

// A running version protects the columns in its description, so all that it can do is stop.
pub fn keeps_running_version(before: Version?, after: Version?) -> Bool {
  was = before else return true
  if was.status is not :running { return true }
  after is some(now) and now.status is :running | :stopped and now.usages == was.usages
}
