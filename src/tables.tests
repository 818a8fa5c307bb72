import ./sessions { state_after }

fn change_after(lines: [Str]) -> Change { state_after(lines).table("t").open_change() }

test "a split that was saved when changes had one part keeps its columns, in order, and its stage" {
  change = change_after(["TABLE t id a", "PROPOSE t SPLIT a y x!", "APPROVE t add"])
  upgraded = Change.upgrade(ChangeV1 {
    source: "a",
    targets: Map.of_pairs([("y", :optional), ("x", :required)]),
    checklist: change.checklist,
    inserts_must_write_source: false,
  })

  expect upgraded == change and upgraded.targets.keys() == ["y", "x"]
}

test "a drop that was saved then asks the same of writers" {
  (use, inserts_must_write_source, writers_must_write_source) =
    each(("READS t.id", true, false), ("WRITES t.id UPDATES t.a", false, true))
  change = change_after(["TABLE t id a", "VERSION v {use}", "START v", "PROPOSE t DROP a"])
  saved = ChangeV1 {
    source: "a",
    targets: Map(),
    checklist: change.checklist,
    inserts_must_write_source,
    writers_must_write_source,
  }

  expect Change.upgrade(saved) == change
}
