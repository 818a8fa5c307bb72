// The ways in which a version can be at odds with a table.
import ./names { Name }

pub type Fault =
  | reads_missing   // It reads a column that doesn't exist.
  | writes_missing  // It writes one.
  | omits_required  // It inserts rows without a required column.

// A fault, and the columns that it's about.
pub data Problem { fault: Fault, columns: List<Name> }
