// The proposals and moves that each table has had.
part of state

// One line of a table's history.
pub data Entry { at: Moment, event: Text }

pub fn State.record(edit self, name: Name, at: Moment, take event: Text) {
  @history.insert((name, @history_size(name) + 1), Entry { at, event })
}

pub fn State.history_size(self, name: Name) -> Int { @history.count_under(name) }

// The last `count` entries up to and including number `last`, oldest first.
pub fn State.history_through(self, name: Name, last: Int, count: Size) -> List<(Int, Entry)> {
  newest_first = @history.all().under(name).through((name, last)).reversed().limit(count)
  newest_first.map(row => (row.key().1, row.value())).reversed()
}
