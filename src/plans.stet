// Puts a change's stages into words.
import ./checklist { Stage }
import ./names { Name }
import ./state { State }
import ./tables { Change, Table }

pub fn title(name: Name, change: Change) -> Text {
  match change.targets.size {
    0 => "drop {name}.{change.source}"
    1 => "rename {name}.{change.source} to {targets(change)}"
    else => "split {name}.{change.source} into {targets(change)}"
  }
}

fn targets(change: Change) -> Text { change.targets.keys().join(", ") }

// What would break if the change were made all at once.
pub fn rehearsal(state: State, name: Name, table: Table) -> List<Text> {
  breakage = state.breakage(name, table.after_change())
  if breakage.is_empty() {
    return ["Done in one step, it would break no running version."]
  }

  var lines: List<Text> = ["Done in one step, it would break running versions:"]
  lines + indented(breakage)
}

fn indented(lines: [Text]) -> List<Text> { lines.map(line => "    {line}") }

pub fn stages(table: Table, change: Change) -> List<Text> {
  change.checklist.stages().map(stage => "{stage.name}: {instruction(table, change, stage)}")
}

// What the user has to do in a stage.
pub fn instruction(table: Table, change: Change, stage: Stage) -> Text {
  source = change.source
  match stage {
    :add => "Add {targets(change)}, allowing NULL."
    :write_both => "Deploy until every writer writes {targets(change)} as well as {source}."
    // A value that was written during the last deploy may have gone stale since.
    :fill => "Fill {targets(change)} from {source} in every row, even one that has a value."
    :move_reads if change.targets.is_empty() => "Deploy until nothing reads {source}."
    :move_reads => "Deploy until every reader reads {targets(change)} in place of {source}."
    :constraints => {
      tightened = change.targets.filter((_, presence) => presence is :required).keys()
      loosened = table.columns.filter((name, presence) => name == source and presence is :required)
      set_constraints(tightened, loosened.keys())
    }
    :stop_writes => "Deploy until nothing writes {source}."
    :remove => "Remove {source}."
  }
}

fn set_constraints(tightened: [Name], loosened: [Name]) -> Text {
  var sentences = List<Text>()
  if not tightened.is_empty() { sentences.push("Make {tightened.join(", ")} NOT NULL.") }
  if not loosened.is_empty() { sentences.push("Allow NULL in {loosened.join(", ")}.") }
  sentences.join(" ")
}
