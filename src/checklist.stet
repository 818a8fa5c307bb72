// The stages of a change, and how far it has got. Only `make` can move a checklist.
import server/store
import ./transitions

// In order. A change skips those that it has no work for.
pub type Stage = add | write_both | fill | move_reads | constraints | stop_writes | remove

// Once a version may leave the old column unwritten, its values can't be trusted again. Once it's
// removed, they're gone.
pub fn Stage.is_one_way(self) -> Bool { self is :stop_writes | :remove }

// Where the current stage stands. Every stage before it is done, and none after it has begun.
pub type Phase =
  | waiting   // It hasn't been approved.
  | warned    // It's one-way, and the user has been asked to confirm it.
  | approved  // The user is carrying it out.
  | undoing   // The user is reversing it.
  | finished  // It's the last stage, and it's done.

// What the user tells the console about a stage.
pub type Move = approve | confirm | done | undo | undone

pub type Checklist {
  adds_columns: Bool,
  moves_constraints: Bool,
  pub readonly current: Stage,
  pub readonly phase: Phase = :waiting,
}
  claim if @current is :add | :write_both | :fill { @adds_columns }
  claim if @current is :constraints { @moves_constraints }
  claim if @phase is :warned { @current is :stop_writes | :remove }
  claim if @phase is :undoing { @current is not :stop_writes | :remove }
  claim if @phase is :finished { @current is :remove }

pub Checklist is store.Row

pub fn Checklist.new(adds_columns: Bool, moves_constraints: Bool) -> Checklist {
  claim result.is_untouched() and result.can_roll_back()

  Checklist {
    adds_columns,
    moves_constraints,
    current: if adds_columns { :add } else { :move_reads },
  }
}

pub fn Checklist.has(self, stage: Stage) -> Bool {
  match stage {
    :add | :write_both | :fill => @adds_columns
    :constraints => @moves_constraints
    :move_reads | :stop_writes | :remove => true
  }
}

pub fn Checklist.stages(self) -> List<Stage> { Stage.all.filter(stage => @has(stage)) }

pub fn Checklist.is_done(self, stage: Stage) -> Bool {
  Int(stage) < Int(@current) or @phase is :finished
}

// Whether any of the stage's work may be in effect.
pub fn Checklist.has_begun(self, stage: Stage) -> Bool {
  @is_done(stage) or (stage == @current and @phase is :approved | :undoing)
}

pub fn Checklist.is_untouched(self) -> Bool {
  claim result
    == (@phase is :waiting and @current == if @adds_columns { Stage.add } else { :move_reads })

  not Stage.all.any(stage => @has(stage) and @has_begun(stage))
}

// Until the first one-way stage is confirmed, every stage can be undone. After that, none can.
pub fn Checklist.can_roll_back(self) -> Bool { not @has_begun(:stop_writes) }

fn Checklist.previous_stage(self) -> Stage? {
  match @current {
    :add => none
    :write_both => :add
    :fill => :write_both
    :move_reads => if @adds_columns { :fill } else { none }
    :constraints => :move_reads
    :stop_writes => if @moves_constraints { :constraints } else { :move_reads }
    :remove => :stop_writes
  }
}

fn Checklist.next_stage(self) -> Stage? {
  match @current {
    :add => :write_both
    :write_both => :fill
    :fill => :move_reads
    :move_reads => if @moves_constraints { :constraints } else { :stop_writes }
    :constraints => :stop_writes
    :stop_writes => :remove
    :remove => none
  }
}

// The move on the current stage that takes the change forward.
pub fn Checklist.forward_move(self) -> Move {
  match @phase {
    :waiting | :undoing => :approve
    :warned => :confirm
    :approved | :finished => :done
  }
}

// The move that takes the change back, unless it's at the start or rollback has ended.
pub fn Checklist.backward_move(self) -> (Move, Stage)? {
  claim (result is not none) == (@can_roll_back() and not @is_untouched())

  if not @can_roll_back() { return none }

  match @phase {
    :waiting | :warned => (:undo, try @previous_stage())
    :approved => (:undo, @current)
    :undoing => (:undone, @current)
    :finished => none
  }
}

// Returns false, and changes nothing, if the move is out of turn.
pub fn Checklist.make(edit self, move: Move, stage: Stage) -> Bool {
  // **Confirmation.** Rollback ends only when stop_writes is confirmed.
  claim if old @can_roll_back() and not @can_roll_back() {
    move is :confirm and stage is :stop_writes
  }

  // Each one-way stage begins only by a confirmation that names it, straight after its own warning.
  claim every risky: Stage {
    if risky is :stop_writes | :remove and @has_begun(risky) != (old self).has_begun(risky) {
      @has_begun(risky)
        and move is :confirm
        and stage == risky
        and old @current == risky
        and old @phase is :warned
    }
  }

  claim if result and @phase is :warned { move is :approve and stage == @current }

  // **Order.** A stage counts as done only when the user says so, after it was approved.
  claim every each_stage: Stage {
    if @has(each_stage) and @is_done(each_stage) and not (old self).is_done(each_stage) {
      move is :done and stage == each_stage and old @current == stage and old @phase is :approved
    }
  }

  claim @adds_columns == old @adds_columns and @moves_constraints == old @moves_constraints

  claim result == transitions.is_in_turn(old self, move, stage)
  claim if result { transitions.is_just_after(self, move, stage) }

  // The guarantees are worded in `has_begun` and `is_done`, so these tie them to the user's moves.
  claim if result {
    @has_begun(stage) == (move is not :undone and @phase is not :warned)
  }

  claim if result { @is_done(stage) == (move is :done) }

  // The moves that the console suggests are in turn.
  claim if old @phase is not :finished and move == old @forward_move() and stage == old @current {
    result
  }

  claim if old @backward_move() == (move, stage) { result }
  claim if not result { self == old self }

  if @backward_move() == (move, stage) {
    @current = stage
    @phase = if move is :undo { :undoing } else { :waiting }
    return true
  }

  if stage != @current { return false }

  match (move, @phase) {
    (:approve, :waiting | :warned | :undoing) => @phase = if stage.is_one_way() {
      :warned
    } else {
      :approved
    }
    (:confirm, :warned) => @phase = :approved
    (:done, :approved) => {
      if @next_stage() is some(next) {
        @current = next
        @phase = :waiting
      } else {
        @phase = :finished
      }
    }
    else => return false
  }

  true
}
