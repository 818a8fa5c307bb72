test "a description that was saved with one list of writes keeps its meaning" {
  (a, b) = (Set<Name>.of(["a"]), Set<Name>.of(["b"]))
  expect Usage.upgrade(UsageV1 { reads: a, writes: b, inserts: true })
    == Usage { reads: a, inserted: b }
  expect Usage.upgrade(UsageV1 { reads: a, writes: b }) == Usage { reads: a, updated: b }
}
