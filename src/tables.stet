// One table of the user's database, and what it asks of the versions that use it.
import server/store
import ./names { Name }
import ./problems { Fault, Problem }
import ./versions { Usage }

pub const max_columns = 1_600

// A required column is NOT NULL and has no default, so every insert has to write it.
pub type Presence = optional | required
pub type Columns = Map<Name, Presence>

pub type Table { pub readonly columns: Columns }
pub Table is store.Row

pub fn Table.new(take columns: Columns) -> Table { Table { columns } }

// ## What a version may do

// Whether a version that uses the table in this way can run.
pub fn Table.fits(self, usage: Usage) -> Bool {
  Fault.all.all(fault => @columns_at_fault(fault, usage).is_empty())
}

// Why it can't.
pub fn Table.problems(self, usage: Usage) -> List<Problem> {
  Fault.all
    .map(fault => Problem { fault, columns: @columns_at_fault(fault, usage) })
    .filter(problem => not problem.columns.is_empty())
}

fn Table.columns_at_fault(self, fault: Fault, usage: Usage) -> List<Name> {
  match fault {
    :reads_missing => usage.reads.keys().filter(name => not @columns.has(name))
    :writes_missing => usage.writes.keys().filter(name => not @columns.has(name))
    :omits_required => @columns.keys().filter(name => {
      usage.inserts and @columns.get(name) == :required and not usage.writes.has(name)
    })
  }
}
