// These tests run the real main on a simulated network, disk and clock.
import tasks
import server/scenarios { power_loss, set_disk_fault, start, wait, write_bytes }
import ./sessions { caution }

with scenarios

fn with_server(scenario: fn()) { scenarios.run(main, settings: ["--port", "8090"], scenario) }

// Sends a line on the named connection, which stays open. Returns the reply, or "" if there's none.
fn send(connection: Str, line: Str) -> Text {
  write_bytes(connection, "{line}\n", 10s).bytes().utf8_lossy().trim_end()
}

test "each reply ends with an empty line, blank lines are skipped, and QUIT closes" {
  with_server(() => {
    reply = write_bytes("a", "TABLE users id\r\n\r\nTABLE\nTABLES\nQUIT\n", 1s)
    expect reply.bytes().utf8_lossy().split_text("\n\n").list() == [
      "OK users has 1 column",
      "ERR syntax: write TABLE table column[!] ...",
      "OK 1 table\n  users",
      "OK bye",
      "",
    ]
    expect reply.is_closed()
  })
}

test "a line that isn't a command closes the connection, and the lines after it aren't run" {
  with_server(() => {
    reply = write_bytes("stranger", "EHLO there\nTABLE users id\n", 1s)
    expect reply.bytes() == "ERR unknown: that isn't a command; connect again and try HELP\n\n"
    expect reply.is_closed()
    expect send("a", "TABLES") == "OK 0 tables"
  })
}

test "a command with the wrong arguments leaves the connection open" {
  with_server(() => {
    expect send("a", "TABLE t a b") == "OK t has 2 columns"
    expect send("a", "QUIT now") == "ERR syntax: write QUIT"
    expect send("a", "FORGET COLUMN a") == "ERR syntax: write FORGET TABLE|VERSION name"
    expect send("a", "TABLES") == "OK 1 table\n  t"
  })
}

test "a pasted script runs on after a refusal, and its move is for the proposal that's open" {
  with_server(() => {
    expect not send("a", "TABLE u id phone fax\nPROPOSE u DROP phone").contains("ERR")
    expect send("a", "PROPOSE u DROP faxx\nAPPROVE u move_reads").starts_with("""
      ERR missing: there's no column faxx

      OK move_reads is approved. Deploy until nothing reads phone, but go on writing it.
      """)
  })
}

test "what was confirmed survives a power failure, and what couldn't be saved isn't shown" {
  with_server(() => {
    expect send("before", "TABLE users id! name") == "OK users has 2 columns"
    power_loss()
    start([])

    set_disk_fault(:full)
    expect send("writer", "TABLE users id")
      == "ERR down: that wasn't recorded; see the server's log"
    expect send("reader", "TABLES users") == "OK users id! name"
  })
}

test "a description keeps its order through a power failure" {
  with_server(() => {
    problem = "\n  v2 reads t.s,q,r, which wouldn't exist"
    expect send("before", "VERSION v1 READS t.p,s,q,r\nVERSION v2 FROM v1 READS -t.p")
      .ends_with(problem)
    power_loss()
    start([])
    expect send("after", "CHECK v2") == "OK v2 can't run now{problem}"
  })
}

test "a line that's too long is refused" {
  with_server(() => {
    expect send("a", "TABLE t {"x".repeat(128 << 10)}") == "ERR limit: a line can have 131072 bytes"
  })
}

fn rename_through(last: Str) {
  count = 1 + (sessions.rename.find(last) else panic("{last} isn't in the rename"))
  lines = [sessions.shop.join("\n"), sessions.rename[..count].join("\n")]
  expect not send("setup", lines.join("\n")).contains("ERR")
}

test "a warning and a confirmation both survive a power failure" {
  with_server(() => {
    rename_through("APPROVE users stop_writes")
    power_loss()
    start([])
    expect send("second", "CONFIRM users stop_writes").starts_with("OK ")

    power_loss()
    start([])
    expect send("third", "UNDO users stop_writes").contains("Rollback: ended")
    expect send("third", "VERSIONS")
      == "OK 4 versions\n  v1 stopped\n  v2 stopped\n  v3 running\n  v4 described"
  })
}

test "when two clients race to make moves that rule each other out, just one succeeds" {
  (last, lines) = each(
    ("STOP v1", ["START v1", "DONE users write_both"]),
    ("APPROVE users stop_writes", ["UNDO users constraints", "CONFIRM users stop_writes"]),
    ("APPROVE users fill", ["DONE users fill", "DONE users fill"]),
  )
  with_server(() => {
    rename_through(last)
    replies = simulate(only: [], () => tasks.map_index(2, i => send("client-{i}", lines[i])))
    expect replies.count(reply => reply.starts_with("OK ")) == 1
    expect replies.count(reply => reply.starts_with("ERR ")) == 1
  })
}

// A save goes on after its connection is reset, and could land between two of a test's reads.
fn let_saves_finish() { wait(1m) }

fn check_recording_a_stage(replay: Str = "") {
  with_server(() => {
    rename_through("APPROVE users add")
    reply = simulate(replay: replay, () => send("writer", "DONE users add"))
    let_saves_finish()

    is_done = send("reader", "CHECKLIST users").contains("[x] add")
    expect send("reader", "HISTORY users")
      .ends_with(if is_done { "DONE add" } else { "APPROVE add" })
    if reply.starts_with("OK") { expect is_done }
    if reply.contains("wasn't recorded") { expect not is_done }
  })
}

// This runs many times, with a crash, a power loss, a full disk or a failed sync at each step.
test "whatever fails, the checklist and the history agree, and a stage that got OK is kept" {
  check_recording_a_stage()
}

test "they agree after a connection is reset during a slow save" {
  check_recording_a_stage(
    "random_fault(step, 1), random_fault(step, 2), random_fault(step, 7), order(3959097472), dice(184468)"
  )
}

// Sends the line while anything may fail. The queries then have to give one set of answers or the
// other, and the one that the reply promised.
fn check_kept_whole_or_not_at_all(line: Str, queries: [Str], if_lost: [Text], if_kept: [Text]) {
  reply = simulate(() => send("writer", line))
  let_saves_finish()

  shown = queries.map(query => send("reader", query))
  if shown != if_kept { expect shown == if_lost }
  if reply.starts_with("OK") { expect shown == if_kept }
  if reply.contains("wasn't recorded") { expect shown == if_lost }
}

const views = ["TABLES users", "CHECKLIST users", "VERSIONS"]

// What the views show after one of the rename's lines, if nothing has failed.
fn views_after(line: Str) -> List<Text> {
  var state = sessions.renamed_through(line)
  views.map(view => sessions.send(edit state, view))
}

test "whatever fails, a start, a confirmation or a last stage is kept whole or not at all" {
  set_time_limit(120s)
  (last, line) = each(
    ("APPROVE users write_both", "START v2"),
    ("APPROVE users stop_writes", "CONFIRM users stop_writes"),
    ("CONFIRM users remove", "DONE users remove"),
  )
  with_server(() => {
    rename_through(last)
    check_kept_whole_or_not_at_all(line, views, views_after(last), views_after(line))
  })
}

test "whatever fails, a finished change's column is never taken for a later one of its name" {
  set_time_limit(120s)
  with_server(() => {
    rename_through("CONFIRM users remove")
    reply = simulate(() => send("writer", "DONE users remove"))
    let_saves_finish()
    if not reply.starts_with("OK") { _ = send("retry", "DONE users remove") }

    expect send("before", "TABLE users id! name full_name").starts_with("OK ")
    power_loss()
    start([])
    expect send("after", "START v1") == """
      ERR breaks: v1 can't start now
        v1 reads users.name, which was removed after it was described
        v1 writes users.name, which was removed after it was described
      """
  })
}

test "whatever fails, a rolled-back column is never taken for one that's made from another" {
  set_time_limit(120s)
  with_server(() => {
    rename_through("APPROVE users add")
    expect send("setup", "UNDO users add").starts_with("OK ")
    reply = simulate(() => send("writer", "UNDONE users add"))
    let_saves_finish()
    if not reply.starts_with("OK") { _ = send("retry", "UNDONE users add") }

    power_loss()
    start([])
    expect send("before", "PROPOSE users RENAME email full_name").starts_with("OK ")
    power_loss()
    start([])
    expect send("after", "START v2") == """
      ERR breaks: v2 can't start now
        v2 writes users.full_name, which was removed after it was described
      """
  })
}

test "a tie outlasts a second try and a power failure, until ADD brings the name back" {
  first_try = [
    "TABLE p name title",
    "PROPOSE p RENAME name label",
    "VERSION r READS p.label",
    "APPROVE p add",
    "UNDO p add",
    "UNDONE p add",
  ]
  with_server(() => {
    expect not send("before", first_try.join("\n")).contains("ERR")
    for stage in ["add", "write_both", "fill", "move_reads", "stop_writes", "remove"] {
      if send("before", "APPROVE p {stage}").starts_with("WAIT ") {
        expect send("before", "CONFIRM p {stage}").starts_with("OK ")
      }

      expect send("before", "DONE p {stage}").starts_with("OK ")
    }

    power_loss()
    start([])
    expect send("after", "START r") == "OK r is running"
    expect not send("after", "STOP r\nTABLE p title\nADD p label").contains("ERR")
    expect send("after", "START r") == """
      ERR breaks: r can't start now
        r reads p.label, which was removed after it was described
      """
  })
}

test "whatever fails, describing a writer again or forgetting it leaves another's caution" {
  set_time_limit(120s)
  line = each("VERSION app UPDATES docs.body", "FORGET VERSION app")
  setup = [
    "TABLE docs id! body note",
    "VERSION app UPDATES docs.body,note",
    "VERSION v2 UPDATES docs.body",
    "START app",
    "STOP app",
    "PROPOSE docs DROP note",
  ]
  with_server(() => {
    expect not send("setup", setup.join("\n")).contains("ERR")
    _ = simulate(() => send("writer", line))
    let_saves_finish()

    power_loss()
    start([])
    expect send("reader", "CHECK v2") == "OK v2 can run now{caution("v2", "docs.note")}"
  })
}

test "withdrawing a drop ends a forgotten writer's caution for good, but only in its own table" {
  setup = [
    "TABLE a id x",
    "TABLE b id y",
    "VERSION w UPDATES a.x b.y",
    "START w",
    "STOP w",
    "PROPOSE a DROP x",
    "PROPOSE b DROP y",
    "FORGET VERSION w",
  ]
  with_server(() => {
    expect not send("before", setup.join("\n")).contains("ERR")
    expect send("before", "VERSION r READS a.id")
      == "OK r is described, and can run now{caution("r", "a.x")}{caution("r", "b.y")}"
    expect send("before", "WITHDRAW a").starts_with("OK ")

    power_loss()
    start([])
    expect send("after", "CHECK r") == "OK r can run now{caution("r", "b.y")}"
    expect send("after", "PROPOSE a DROP x").starts_with("OK ")
    expect send("after", "CHECK r") == "OK r can run now{caution("r", "b.y")}"
  })
}

// ## Several parts

const cleanup_lines = [
  "TABLE users id! email! name fax",
  "VERSION v1 READS users.id,email,name,fax WRITES users.id,email,name,fax",
  "PROPOSE users RENAME email mail, SPLIT name first! last, DROP fax",
  "APPROVE users add",
  "DONE users add",
  "APPROVE users write_both",
  "DONE users write_both",
  "APPROVE users fill",
  "DONE users fill",
  "APPROVE users move_reads",
  "DONE users move_reads",
  "APPROVE users constraints",
  "DONE users constraints",
  "APPROVE users stop_writes",
  "CONFIRM users stop_writes",
  "DONE users stop_writes",
  "APPROVE users remove",
  "CONFIRM users remove",
  "DONE users remove",
]

fn cleanup_before(line: Str) -> [Str] {
  cleanup_lines[..cleanup_lines.find(line) else panic("{line} isn't in the cleanup")]
}

test "a warning about several columns is confirmed for all of them after a power failure" {
  with_server(() => {
    expect send("before", cleanup_before("CONFIRM users stop_writes").join("\n"))
      .contains("WAIT stop_writes is one-way. users.email,name,fax will go stale.")
    power_loss()
    start([])
    expect send("after", "CONFIRM users stop_writes")
      .starts_with("OK stop_writes is approved. Deploy until nothing writes email, name, fax.\n")
  })
}

test "whatever fails, all of a change's parts are finished or rolled back, or none is" {
  set_time_limit(120s)
  (next, line) = each(
    ("APPROVE users constraints", "UNDO users move_reads"),
    ("DONE users remove", "DONE users remove"),
  )
  var state = sessions.state_after(cleanup_before(next))
  queries = ["TABLES users", "CHECKLIST users", "CHECK v1"]
  if_lost = queries.map(query => sessions.send(edit state, query))
  sessions.send_all(edit state, [line])
  if_kept = queries.map(query => sessions.send(edit state, query))

  with_server(() => {
    expect not send("setup", cleanup_before(next).join("\n")).contains("ERR")
    check_kept_whole_or_not_at_all(line, queries, if_lost, if_kept)
  })
}

test "when a part is added just as the first stage is approved, the approval names what's planned" {
  lines = ["PROPOSE t RENAME a x, RENAME b y", "APPROVE t add"]
  with_server(() => {
    expect not send("setup", "TABLE t a b\nPROPOSE t RENAME a x").contains("ERR")
    replies = simulate(only: [], () => tasks.map_index(2, i => send("client-{i}", lines[i])))
    work = "Add {if replies[0].starts_with("OK ") { "x, y" } else { "x" }}, allowing NULL."
    expect replies[1].starts_with("OK add is approved. {work}")
    expect send("reader", "CHECKLIST t").contains("[>] add: {work}")
  })
}

// ## Added columns

test "an added column and a waiting warning both survive a power failure" {
  with_server(() => {
    rename_through("APPROVE users stop_writes")
    expect send("before", "ADD users bio") == "OK users has 4 columns"
    power_loss()
    start([])
    expect send("after", "CONFIRM users stop_writes").starts_with("OK ")
    expect send("after", "TABLES users") == "OK users id! name! email bio"
  })
}

test "whatever fails, an ADD adds all of its columns or none, and the checklist stays" {
  set_time_limit(120s)
  with_server(() => {
    rename_through("APPROVE users add")
    checklist = send("setup", "CHECKLIST users")
    check_kept_whole_or_not_at_all(
      "ADD users avatar bio",
      ["TABLES users", "CHECKLIST users"],
      if_lost: ["OK users id! name! email", checklist],
      if_kept: ["OK users id! name! email avatar bio", checklist],
    )
  })
}

test "when an ADD races another command for a name, just one of them gets it" {
  (rival, if_rival_wins) = each(("ADD t q x", "OK t a q x"), ("PROPOSE t RENAME a x", "OK t a"))
  lines = ["ADD t p x", rival]
  with_server(() => {
    expect send("setup", "TABLE t a") == "OK t has 1 column"
    replies = simulate(only: [], () => tasks.map_index(2, i => send("client-{i}", lines[i])))
    expect replies.count(reply => reply.starts_with("OK ")) == 1
    expect replies.has("ERR state: there's already a column x")
    expect send("reader", "TABLES t")
      == if replies[0].starts_with("OK ") { "OK t a p x" } else { if_rival_wins }
  })
}
