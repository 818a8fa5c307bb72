// What the console has recorded, and the rules that every change to it has to follow.
import server/saved_state
import server/store
import ./names { Name }
import ./refusal { Refusal }
import ./tables { Columns, Table }

const max_tables = 1_000

pub type State { pub readonly tables: store.Table<Name, Table> = store.Table() }
pub State is store.Tables

pub const database = saved_state.Database<State>.new()

pub fn State.new() -> State { State {} }

pub State is saved_state.Stored {
  fn rules(_before: State, _after: State, edit _tx: saved_state.Tx) {}
}

// ## Tables

pub fn State.table(self, name: Name) -> Table {
  @tables.get(name) else fail Refusal(:missing, "there's no table {name}")
}

pub fn State.describe_table(edit self, name: Name, take columns: Columns) {
  if not @tables.has(name) and @tables.size() >= max_tables {
    fail Refusal(:limit, "there's room for {max_tables} tables")
  }

  @tables.put(name, Table(columns))
}
