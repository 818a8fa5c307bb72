test "a description that was saved with one list of writes keeps its meaning" {
  (a, b) = (Set<Name>.of(["a"]), Set<Name>.of(["b"]))
  expect UsageV2.upgrade(UsageV1 { reads: a, writes: b, inserts: true })
    == UsageV2 { reads: a, inserted: b }
  expect UsageV2.upgrade(UsageV1 { reads: a, writes: b }) == UsageV2 { reads: a, updated: b }
}

test "a description that was saved before removals were counted predates all that are" {
  saved = UsageV2 { reads: Set.of(["a"]), inserted: Set.of(["b"]), updated: Set.of(["c"]) }
  expect Usage.upgrade(saved) == Usage {
    reads: Map.of_pairs([("a", 0)]),
    inserted: Map.of_pairs([("b", 0)]),
    updated: Map.of_pairs([("c", 0)]),
  }
}
