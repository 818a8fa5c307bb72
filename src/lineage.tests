test "a count of removals that an earlier release saved outdates the same uses, and ties none" {
  past = Lineage.upgrade(2)
  expect (past.generation, past.outdated_before) == (2, 2) and past.source is none
}
