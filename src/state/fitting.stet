// Whether versions fit their tables, and what would break if they don't.
part of state

// A table that hasn't been described has no columns that a version could use.
fn State.table_or_empty(self, name: Name) -> Table { @tables.get(name) else Table(Map(), Map()) }

// Every running version fits every table that it uses. guarantees.stet says what follows from that.
pub spec fn State.is_safe(self) -> Bool {
  every name: Name { @is_table_safe(name) }
}

spec fn State.is_table_safe(self, name: Name) -> Bool {
  every version_name: VersionName {
    if @versions.row(version_name) is some(version)
        and version.status is :running
        and version.usages.get(name) is some(usage) {
      @table_or_empty(name).fits(usage)
    }
  }
}

pub proof fn new_state_is_safe() { claim State {}.is_safe() and State {}.has_no_future_use() }

fn State.suits_running(self, name: Name) -> Bool {
  claim result == @is_table_safe(name)

  table = @table_or_empty(name)
  for row in @versions.all() {
    if row.read(version => version.running_usage(name)) is some(usage) and not table.fits(usage) {
      return false
    }
  }

  true
}

fn State.check_nothing_breaks(self, name: Name) {
  if not @suits_running(name) {
    details = @breakage(name, @table_or_empty(name))
    fail Refusal { code: :breaks, message: "the running versions aren't ready for that", details }
  }
}

// This reads the table in place, since a checklist asks it of every table of every stopped version.
fn State.fits(self, name: Name, usage: Usage) -> Bool {
  @tables.read(name, table => table.fits(usage)) else Table(Map(), Map()).fits(usage)
}

pub fn State.can_run(self, version: Version) -> Bool {
  version.usages.all((name, usage) => @fits(name, usage))
}

pub fn State.fits_other_tables(self, version: Version, except_name: Name) -> Bool {
  version.usages.all((name, usage) => name == except_name or @fits(name, usage))
}

// Says what would go wrong for the running versions if the named table were like `table`.
pub fn State.breakage(self, name: Name, table: Table, faults: [Fault] = Fault.all) -> List<Text> {
  var lines = List<Text>()
  for row in @versions.all() {
    if row.read(version => version.running_usage(name)) is some(usage) {
      lines += wording.problems(row.key(), name, table.problems(usage, faults))
    }
  }

  lines
}

// Says what would go wrong if a version started now.
pub fn State.obstacles(self, name: VersionName) -> List<Text> {
  var lines = List<Text>()
  for table_name, usage in @version(name).usages {
    if @fits(table_name, usage) { continue }
    lines += wording.problems(name, table_name, @table_or_empty(table_name).problems(usage))
  }

  lines
}
