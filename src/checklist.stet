// The stages of a change.
import server/store

// In order. A change skips those that it has no work for.
pub type Stage = add | write_both | fill | move_reads | constraints | stop_writes | remove

pub type Checklist { adds_columns: Bool, moves_constraints: Bool }
pub Checklist is store.Row

pub fn Checklist.new(adds_columns: Bool, moves_constraints: Bool) -> Checklist {
  Checklist { adds_columns, moves_constraints }
}

pub fn Checklist.has(self, stage: Stage) -> Bool {
  match stage {
    :add | :write_both | :fill => @adds_columns
    :constraints => @moves_constraints
    :move_reads | :stop_writes | :remove => true
  }
}

pub fn Checklist.stages(self) -> List<Stage> { Stage.all.filter(stage => @has(stage)) }
