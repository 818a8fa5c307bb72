// One table of the user's database, and what it asks of the versions that use it.
import server/store
import ./checklist { Checklist }
import ./names { Name }
import ./problems { Fault, Problem }
import ./refusal { Refusal }
import ./versions { Usage }

pub const max_columns = 1_600

// A required column is NOT NULL and has no default, so every insert has to write it.
pub type Presence = optional | required
pub type Columns = Map<Name, Presence>

pub type Proposal =
  | rename(source: Name, target: Name)
  | split(source: Name, targets: Columns)
  | drop(source: Name)

// Every change replaces one old column, its source, with any number of new ones.
pub data Change { source: Name, targets: Columns, checklist: Checklist }

// `columns` stays as it was before the change, until that's finished.
pub type Table { pub readonly columns: Columns, pub readonly change: Change? = none }
pub Table is store.Row

pub fn Table.new(take columns: Columns) -> Table { Table { columns } }

// ## Changes

pub fn Table.open_change(self) -> Change {
  @change else fail Refusal(:missing, "no change is proposed for that table")
}

// This replaces any earlier proposal.
pub fn Table.propose(edit self, proposal: Proposal) {
  (source, targets) = match proposal {
    :rename(from, to) => (from, Map.of_pairs([(to, @presence(from))]))
    :split(from, parts) => (from, parts)
    :drop(from) => (from, Map<Name, Presence>())
  }

  moves_constraints = @presence(source) is :required or targets.values().has(:required)
  if targets.keys().first_where(name => @columns.has(name)) is some(taken) {
    fail Refusal(:state, "there's already a column {taken}")
  }

  if @columns.size + targets.size == 1 { fail Refusal(:state, "that's the table's only column") }
  check_width(@columns.size + targets.size)

  @change = Change {
    source,
    targets,
    checklist: Checklist(not targets.is_empty(), moves_constraints),
  }
}

pub fn check_width(column_count: Int) {
  if column_count > max_columns {
    fail Refusal(:limit, "a table can have {max_columns} columns")
  }
}

fn Table.presence(self, name: Name) -> Presence {
  @columns.get(name) else fail Refusal(:missing, "there's no column {name}")
}

pub fn Table.withdraw(edit self) {
  _ = @open_change()
  @change = none
}

// The table as its change will leave it.
pub fn Table.after_change(self) -> Table {
  change = @change else return self
  var columns = @columns.filter((name, _) => name != change.source)
  for name, presence in change.targets { columns[name] = presence }
  Table(columns)
}

// ## What a version may do

// Whether a version that uses the table in this way can run.
pub fn Table.fits(self, usage: Usage) -> Bool {
  Fault.all.all(fault => @columns_at_fault(fault, usage).is_empty())
}

// Why it can't.
pub fn Table.problems(self, usage: Usage) -> List<Problem> {
  Fault.all
    .map(fault => Problem { fault, columns: @columns_at_fault(fault, usage) })
    .filter(problem => not problem.columns.is_empty())
}

fn Table.columns_at_fault(self, fault: Fault, usage: Usage) -> List<Name> {
  match fault {
    :reads_missing => usage.reads.keys().filter(name => not @columns.has(name))
    :writes_missing => usage.writes.keys().filter(name => not @columns.has(name))
    :omits_required => @columns.keys().filter(name => {
      usage.inserts and @columns.get(name) == :required and not usage.writes.has(name)
    })
  }
}
