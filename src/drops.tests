// A drop has no new column to compare the old one with, so these tests compare a version with the
// one that it replaces.
import ./sessions { send, send_all, state_after }

// What a version's inserts, or its updates, write in the table.
type Written = nothing | others | note

data App { inserts: Written, updates: Written }

fn every_app() -> List<App> {
  Written.all.flat_map(inserts => Written.all.map(updates => App { inserts, updates }))
}

fn App.description(self) -> Text {
  "READS u.id {listed("WRITES", @inserts)} {listed("UPDATES", @updates)}"
}

fn listed(keyword: Str, written: Written) -> Text {
  match written {
    :nothing => ""
    :others => "{keyword} t.id"
    :note => "{keyword} t.id,note"
  }
}

fn App.has(self, written: Written) -> Bool { @inserts == written or @updates == written }

fn App.writes_less_than(self, other: App) -> Bool {
  (other.inserts is :note and @inserts is not :note)
    or (other.updates is :note and @updates is not :note)
}

test "until stop_writes is confirmed, no version ends a dropped column's writes in silence" {
  stops_first = each(false, true)
  for earlier in every_app().filter(app => app.has(:note)) {
    for beside in every_app() {
      for later in every_app() { check_replacement(earlier, beside, later, stops_first) }
    }
  }
}

fn check_replacement(earlier: App, beside: App, later: App, stops_first: Bool) {
  var state = state_after([
    "TABLE t id! note",
    "TABLE u id",
    "VERSION earlier {earlier.description()}",
    "VERSION beside {beside.description()}",
    "VERSION later {later.description()}",
    "START earlier",
    "START beside",
    "PROPOSE t DROP note",
    "APPROVE t move_reads",
  ])
  if stops_first { send_all(edit state, ["STOP earlier"]) }

  reply = send(edit state, "START later")
  if later.writes_less_than(earlier) or later.writes_less_than(beside) {
    expect reply.contains("t.note") and reply.contains("stop_writes")
  } else if later.inserts is not :others {
    expect reply == "OK later is running"
  }

  // If nothing else writes the table, there's no doubt about which writes a new writer replaces.
  is_only_writer = beside == App { inserts: :nothing, updates: :nothing }
  if is_only_writer and later.has(:others) and not later.has(:note) {
    expect reply.starts_with("ERR breaks")
  }

  _ = send(edit state, "STOP later")
  send_all(edit state, ["DONE t move_reads", "APPROVE t stop_writes", "CONFIRM t stop_writes"])
  expect send(edit state, "START later") == "OK later is running"
}
