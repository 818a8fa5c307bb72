// What a drop asks of the versions that write its table, and its cautions and warnings.
import ./sessions { caution, finish, send, send_all, state_after }
import ./state { State }

// ## Who must go on writing

test "a required column is still inserted until its drop is confirmed" {
  var state = state_after([
    "TABLE t id! code!",
    "VERSION v2 WRITES t.id",
    "PROPOSE t DROP code",
    "APPROVE t move_reads",
    "DONE t move_reads",
    "APPROVE t constraints",
    "DONE t constraints",
    "APPROVE t stop_writes",
  ])
  expect send(edit state, "START v2").ends_with("v2 inserts rows without the required t.code")
  send_all(edit state, ["CONFIRM t stop_writes", "START v2"])
}

test "inserts that all wrote an optional column keep doing so until its drop is confirmed" {
  var state = state_after([
    "TABLE t id! note",
    "VERSION v1 WRITES t.id,note",
    "VERSION v2 FROM v1 WRITES -t.note",
    "START v1",
    "PROPOSE t DROP note",
    "APPROVE t move_reads",
    "DONE t move_reads",
    "APPROVE t stop_writes",
  ])
  expect send(edit state, "START v2")
    .ends_with("v2 would let t.note go stale, which needs stop_writes to be confirmed")
  send_all(edit state, ["CONFIRM t stop_writes", "START v2"])
}

test "updates that all wrote a column keep doing so until its drop is confirmed" {
  var state = state_after([
    "TABLE t id! note",
    "VERSION v1 {each("WRITES", "UPDATES")} t.id UPDATES t.note",
    "VERSION v2 FROM v1 UPDATES -t.note",
    "START v1",
    "PROPOSE t DROP note",
    "APPROVE t move_reads",
    "DONE t move_reads",
    "APPROVE t stop_writes",
  ])
  expect send(edit state, "START v2")
    .ends_with("v2 would let t.note go stale, which needs stop_writes to be confirmed")
  send_all(edit state, ["CONFIRM t stop_writes", "START v2"])
}

test "a version that may or may not end a dropped column's writes comes with a caution" {
  var state = state_after([
    "TABLE t id! note",
    "VERSION app WRITES t.id,note",
    "VERSION importer WRITES t.id",
    "START app",
    "START importer",
    "PROPOSE t DROP note",
  ])
  expect send(edit state, "VERSION v2 WRITES t.id")
    == "OK v2 is described, and can run now{caution("v2", "t.note")}"
  expect send(edit state, "CHECK v2") == "OK v2 can run now{caution("v2", "t.note")}"
  expect send(edit state, "START v2") == "OK v2 is running{caution("v2", "t.note")}"
}

test "only the running versions' inserts decide what a drop asks of later ones" {
  var state = state_after([
    "TABLE t id! note",
    "TABLE u id",
    "VERSION stopped WRITES t.id",
    "VERSION updater UPDATES t.id WRITES u.id",
    "START stopped",
    "STOP stopped",
    "START updater",
    "PROPOSE t DROP note",
  ])
  expect send(edit state, "START stopped").starts_with("ERR breaks: stopped can't start now\n")
}

test "a drop doesn't ask inserts to write a column that some already left out" {
  var state = state_after([
    "TABLE t id! note",
    "VERSION v1 WRITES t.id",
    "VERSION v2 FROM v1",
    "START v1",
    "PROPOSE t DROP note",
  ])
  expect send(edit state, "START v2") == "OK v2 is running"
}

// ## One version in place of another
// A drop has no new column to compare the old one with, so these tests compare a version with the
// one that it replaces.

// What a version's inserts, or its updates, write in the table.
type Written = nothing | others | note

data App { inserts: Written, updates: Written }

fn every_app() -> List<App> {
  Written.all.flat_map(inserts => Written.all.map(updates => App { inserts, updates }))
}

fn App.description(self) -> Text {
  "READS u.id {listed("WRITES", @inserts)} {listed("UPDATES", @updates)}"
}

fn listed(keyword: Str, written: Written) -> Text {
  match written {
    :nothing => ""
    :others => "{keyword} t.id"
    :note => "{keyword} t.id,note"
  }
}

fn App.has(self, written: Written) -> Bool { @inserts == written or @updates == written }

fn App.writes_less_than(self, other: App) -> Bool {
  (other.inserts is :note and @inserts is not :note)
    or (other.updates is :note and @updates is not :note)
}

test "until stop_writes is confirmed, no version ends a dropped column's writes in silence" {
  stops_first = each(false, true)
  for earlier in every_app().filter(app => app.has(:note)) {
    for beside in every_app() {
      for later in every_app() { check_replacement(earlier, beside, later, stops_first) }
    }
  }
}

fn check_replacement(earlier: App, beside: App, later: App, stops_first: Bool) {
  var state = state_after([
    "TABLE t id! note",
    "TABLE u id",
    "VERSION earlier {earlier.description()}",
    "VERSION beside {beside.description()}",
    "VERSION later {later.description()}",
    "START earlier",
    "START beside",
    "PROPOSE t DROP note",
    "APPROVE t move_reads",
  ])
  if stops_first { send_all(edit state, ["STOP earlier"]) }

  reply = send(edit state, "START later")
  if later.writes_less_than(earlier) or later.writes_less_than(beside) {
    expect reply.contains("t.note") and reply.contains("stop_writes")
  } else if later.inserts is not :others {
    expect reply == "OK later is running"
  }

  // If nothing else writes the table, there's no doubt about which writes a new writer replaces.
  is_only_writer = beside == App { inserts: :nothing, updates: :nothing }
  if is_only_writer and later.has(:others) and not later.has(:note) {
    expect reply.starts_with("ERR breaks")
  }

  _ = send(edit state, "STOP later")
  send_all(edit state, ["DONE t move_reads", "APPROVE t stop_writes", "CONFIRM t stop_writes"])
  expect send(edit state, "START later") == "OK later is running"
}

// ## A column that nothing writes any more

fn rollback(edit state: State, line: Str) -> Text {
  reply = send(edit state, line)
  (reply.cut_text("Rollback: ").1 else panic("{line} got {reply}")).cut('\n').0
}

test "a drop's rollback comes with a warning once the column's last inserter has stopped" {
  var state = state_after([
    "TABLE docs id! note body",
    "VERSION d1 READS docs.id,note WRITES docs.id,note,body",
    "VERSION imp WRITES docs.id,body",
    "START d1",
    "START imp",
    "PROPOSE docs DROP note",
    "APPROVE docs move_reads",
    "VERSION d2 FROM d1 READS -docs.note WRITES -docs.note",
  ])
  expect send(edit state, "START d2").contains("d2 writes less of docs.note than a version")
  offer = "all the way, starting with UNDO docs move_reads"
  expect rollback(edit state, "CHECKLIST docs") == offer

  send_all(edit state, ["STOP d1"])
  for line in ["DONE docs move_reads", "CHECKLIST docs", "APPROVE docs stop_writes"] {
    expect rollback(edit state, line) == "{offer}, but docs.note may be stale"
  }

  expect rollback(edit state, "CONFIRM docs stop_writes") == "ended when stop_writes was confirmed"
}

test "it comes with one while the column's only updater is stopped" {
  var state = state_after([
    "TABLE logins id! ip seen",
    "VERSION w1 UPDATES logins.ip,seen",
    "VERSION job UPDATES logins.seen",
    "START w1",
    "START job",
    "PROPOSE logins DROP ip",
    "STOP w1",
  ])
  expect rollback(edit state, "CHECKLIST logins") == "nothing to undo"
  offer = "all the way, starting with UNDO logins move_reads"
  expect rollback(edit state, "APPROVE logins move_reads") == "{offer}, but logins.ip may be stale"

  send_all(edit state, ["START w1"])
  expect rollback(edit state, "CHECKLIST logins") == offer
}

test "a stopped version that wrote an earlier column of the same name brings no warning" {
  var state = state_after([
    "TABLE t id! note",
    "VERSION v1 {each("WRITES", "UPDATES")} t.id,note",
    "START v1",
    "STOP v1",
    "PROPOSE t DROP note",
  ])
  finish(edit state, "t")
  send_all(edit state, ["TABLE t id! note", "PROPOSE t DROP note"])
  expect rollback(edit state, "APPROVE t move_reads")
    == "all the way, starting with UNDO t move_reads"
}

test "every offer of rollback warns just when only stopped versions insert, or update, the column" {
  statuses = ["described", "running", "stopped"]
  (first_status, second_status) = (each(statuses), each(statuses))
  for first in every_app() {
    for second in every_app() {
      check_warning([(first, first_status), (second, second_status)])
    }
  }
}

fn check_warning(apps: [(App, Str)]) {
  var state = state_after(["TABLE t id! note", "TABLE u id"])
  for i, (app, status) in apps {
    send_all(edit state, ["VERSION v{i} {app.description()}"])
    if status != "described" { send_all(edit state, ["START v{i}"]) }
    if status == "stopped" { send_all(edit state, ["STOP v{i}"]) }
  }

  inserters = apps.filter(((app, _)) => app.inserts is :note).map(((_, status)) => status)
  updaters = apps.filter(((app, _)) => app.updates is :note).map(((_, status)) => status)
  is_unwritten =
    [inserters, updaters].any(found => found.has("stopped") and not found.has("running"))

  expect rollback(edit state, "PROPOSE t DROP note") == "nothing to undo"
  for line in [
    "APPROVE t move_reads",
    "UNDO t move_reads",
    "APPROVE t move_reads",
    "DONE t move_reads",
    "CONFIRM t remove",  // This is refused, with the choices that she does have.
    "APPROVE t stop_writes",
    "CHECKLIST t",
  ] {
    offer = rollback(edit state, line)
    expect offer.starts_with("all the way, ")
    expect (line, offer.ends_with(", but t.note may be stale")) == (line, is_unwritten)
  }
}

// ## Several drops

test "each dropped column has its own caution, and may be stale from the first stage on" {
  var state = state_after([
    "TABLE logins id! ip agent seen tag",
    "VERSION w1 UPDATES logins.ip,agent,seen",
    "VERSION job UPDATES logins.seen",
    "START w1",
    "START job",
    "PROPOSE logins RENAME tag label , DROP ip , DROP agent",
    "STOP w1",
  ])
  offer = "all the way, starting with UNDO logins add"
  expect rollback(edit state, "APPROVE logins add") == "{offer}, but logins.ip,agent may be stale"
  expect send(edit state, "CHECK job")
    == "OK job can run now{caution("job", "logins.ip")}{caution("job", "logins.agent")}"
  expect send(edit state, "VERSION w2 UPDATES logins.ip")
    == "OK w2 is described, and can run now{caution("w2", "logins.agent")}"

  send_all(edit state, ["START w2"])
  expect rollback(edit state, "CHECKLIST logins") == "{offer}, but logins.agent may be stale"
}

test "whether a dropped column must still be written is settled for each by itself" {
  var state = state_after([
    "TABLE d id! p q",
    "VERSION a WRITES d.id,p,q",
    "VERSION b WRITES d.id,p",
    "START a",
    "START b",
  ])
  expect send(edit state, "PROPOSE d DROP p, DROP q").lines().filter(line => line.contains("[ ]"))
    == [
      "  [ ] move_reads: Deploy until nothing reads p, but go on writing it. Deploy until nothing reads q, but go on writing it.",
      "  [ ] stop_writes (one-way): Deploy until nothing writes p, q.",
      "  [ ] remove (one-way): Remove p, q.",
    ]
  expect send(edit state, "VERSION c WRITES d.id,q")
    == "OK c is described, and can't run now\n  c would let d.p go stale, which needs stop_writes to be confirmed"
  expect send(edit state, "VERSION e FROM b")
    == "OK e is described, and can run now{caution("e", "d.q")}"
}

test "cautions and the Rollback line name every dropped column in the proposal's order, and no renamed one" {
  columns = List.filled_by(30, i => "c{i}")
  dropped = columns[1..].reversed()
  var state = state_after([
    "TABLE t {columns.join(" ")}",
    "VERSION writer {each("WRITES", "UPDATES")} t.{columns.join(",")}",
    "START writer",
    "STOP writer",
    "PROPOSE t RENAME c0 x, DROP {dropped.join(", DROP ")}",
  ])
  expect rollback(edit state, "APPROVE t add").ends_with(" t.{dropped.join(",")} may be stale")
  cautions = dropped.map(column => caution("reader", "t.{column}")).join("")
  expect send(edit state, "VERSION reader READS t.c0")
    == "OK reader is described, and can run now{cautions}"
}

// ## A writer that's described again or forgotten

// app was the only writer of docs.note, and has stopped in the middle of its drop.
fn without_writer() -> State {
  state_after([
    "TABLE docs id! body note",
    "VERSION app UPDATES docs.body,note",
    "VERSION job UPDATES docs.body",
    "START app",
    "START job",
    "PROPOSE docs DROP note",
    "APPROVE docs move_reads",
    "STOP app",
  ])
}

test "a version that takes its forerunner's name gets the same caution as any other" {
  var state = without_writer()
  expect send(edit state, "VERSION app UPDATES docs.body")
    == "OK app is described, and can run now{caution("app", "docs.note")}"
  expect send(edit state, "CHECK app") == "OK app can run now{caution("app", "docs.note")}"
  expect send(edit state, "START app") == "OK app is running{caution("app", "docs.note")}"

  send_all(edit state, ["STOP app", "FORGET VERSION app"])
  expect send(edit state, "VERSION v2 UPDATES docs.body")
    == "OK v2 is described, and can run now{caution("v2", "docs.note")}"
  expect send(edit state, "VERSION v3 UPDATES docs.body,note")
    == "OK v3 is described, and can run now"
  expect rollback(edit state, "DONE docs move_reads")
    == "all the way, starting with UNDO docs move_reads"

  send_all(edit state, ["APPROVE docs stop_writes", "CONFIRM docs stop_writes"])
  expect send(edit state, "CHECK v2") == "OK v2 can run now"
}

test "a forgotten writer counts through a rollback, until the proposal is withdrawn or replaced" {
  var state = without_writer()
  send_all(edit state, ["FORGET VERSION app", "UNDO docs move_reads", "UNDONE docs move_reads"])
  expect send(edit state, "PROPOSE docs DROP nope").starts_with("ERR missing")
  expect send(edit state, "CHECK job") == "OK job can run now{caution("job", "docs.note")}"

  if each(false, true) { send_all(edit state, ["WITHDRAW docs"]) }
  send_all(edit state, ["PROPOSE docs DROP note"])
  expect send(edit state, "CHECK job") == "OK job can run now"
}
