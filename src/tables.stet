// One table of the user's database.
import server/store
import ./names { Name }

pub const max_columns = 1_600

// A required column is NOT NULL and has no default, so every insert has to write it.
pub type Presence = optional | required
pub type Columns = Map<Name, Presence>

pub type Table { pub readonly columns: Columns }
pub Table is store.Row

pub fn Table.new(take columns: Columns) -> Table { Table { columns } }
