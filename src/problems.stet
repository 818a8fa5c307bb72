// The ways in which a version can be at odds with a table.
import ./names { Name }

pub type Fault =
  | reads_missing    // It reads a column that doesn't exist.
  | writes_missing   // It writes one.
  | reads_outdated   // It reads a column that was removed, and whose name is in use again.
  | writes_outdated  // It writes one.
  | omits_required   // It inserts rows without a required column.
  | writes_early     // It writes a new column before write_both has begun.
  | reads_early      // It reads a new column before move_reads has begun.
  | skips_old        // It lets the old column go stale before stop_writes has begun.
  | skips_new        // It's a writer that leaves out a new column, once write_both is done.
  | reads_old        // It reads the old column, once move_reads is done.
  | writes_old       // It writes the old column, once stop_writes is done.

// A fault, and the columns that it's about.
pub data Problem { fault: Fault, columns: List<Name> }
