// Helpers that drive the console as talk.stet does, but without a network or a disk.
import server/saved_state
import ./console
import ./protocol
import ./reply
import ./state { State }

pub const shop = [
  "TABLE users id! name! email",
  "VERSION v1 READS users.id,name WRITES users.id,name",
  "START v1",
]

// Returns the reply, without the empty line that ends it.
pub fn send(edit state: State, line: Str) -> Text {
  var draft = copy state
  text = respond(edit draft, line) catch refusal { return reply.refused(refusal).trim_end() }
  if broken_rule(state, draft) is some(rule) { panic("{line} broke the rule that {rule}") }
  state = draft
  text.trim_end()
}

// The rule for which the store would refuse to save a draft, if any.
pub fn broken_rule(before: State, after: State) -> Text? {
  var tx = saved_state.fake_tx("", Moment.epoch())
  saved_state.run_rules(before, after, edit tx)
  tx.broken_rule.map(failure => "{failure.text()}")
}

fn respond(edit state: State, line: Str) -> Text {
  match protocol.parse(line) {
    :query(query) => console.answer(state, query)
    :command(command) => console.run(edit state, command, Moment.epoch())
    :quit => "OK bye"
  }
}

// Sends lines that all have to be accepted.
pub fn send_all(edit state: State, lines: [Str]) {
  for line in lines {
    text = send(edit state, line)
    if text.starts_with("ERR") { panic("{line} got {text}") }
  }
}

pub fn state_after(lines: [Str]) -> State {
  var state = State()
  send_all(edit state, lines)
  state
}

// Returns only the reply's first line.
pub fn status(edit state: State, line: Str) -> Text { send(edit state, line).cut('\n').0 }

pub const next_label = "Next: "
pub const back_label = "Rollback: all the way, starting with "

// Returns what follows `label` in the table's checklist, up to any warning or the end of its line.
pub fn hint(edit state: State, table: Str, label: Str) -> Text? {
  checklist = send(edit state, "CHECKLIST {table}")
  (try checklist.cut_text(label).1).cut('\n').0.cut(',').0
}

// A whole rename, in which v2 writes both columns, v3 reads the new one and v4 leaves the old one.
pub const rename = [
  "PROPOSE users RENAME name full_name",
  "VERSION v2 FROM v1 WRITES users.full_name",
  "VERSION v3 FROM v2 READS -users.name users.full_name",
  "VERSION v4 FROM v3 WRITES -users.name",
  "APPROVE users add",
  "DONE users add",
  "APPROVE users write_both",
  "START v2",
  "STOP v1",
  "DONE users write_both",
  "APPROVE users fill",
  "DONE users fill",
  "APPROVE users move_reads",
  "START v3",
  "STOP v2",
  "DONE users move_reads",
  "APPROVE users constraints",
  "DONE users constraints",
  "APPROVE users stop_writes",
  "CONFIRM users stop_writes",
  "START v4",
  "STOP v3",
  "DONE users stop_writes",
  "APPROVE users remove",
  "CONFIRM users remove",
  "DONE users remove",
]

// The state just after one of the rename's lines.
pub fn renamed_through(last: Str) -> State {
  var state = state_after(shop)
  send_all(edit state, rename[..=rename.find(last) else panic("{last} isn't in the rename")])
  state
}

// Makes every forward move that's left in the table's change.
pub fn finish(edit state: State, table: Str) {
  while hint(edit state, table, next_label) is some(line) { send_all(edit state, [line]) }
}

// Approves each stage, confirms it if it's one-way, and records it as done.
pub fn do_stages(edit state: State, table: Str, stages: [Str]) {
  for stage in stages {
    if send(edit state, "APPROVE {table} {stage}").starts_with("WAIT") {
      send_all(edit state, ["CONFIRM {table} {stage}"])
    }

    send_all(edit state, ["DONE {table} {stage}"])
  }
}

// Makes every backward move that's left in the table's change.
pub fn roll_back(edit state: State, table: Str) {
  while hint(edit state, table, back_label) is some(line) { send_all(edit state, [line]) }
}

// Rolls the table's change back, and returns the first line of the reply to each UNDO.
pub fn undo_replies(edit state: State, table: Str) -> List<Text> {
  var replies = List<Text>()
  while hint(edit state, table, back_label) is some(line) {
    reply = status(edit state, line)
    if line.starts_with("UNDO ") { replies.push(reply) }
  }

  replies
}

// ## The lines under a reply

// A line of caution, as it's added to a reply.
pub fn caution(version: Str, column: Str) -> Text {
  "\n  {version} writes less of {column} than a version that has run. If it replaces that one, confirm stop_writes first."
}

// The problem with a use such as "v1 reads t.a", as it's added to a reply.
pub fn outdated(use: Str) -> Text { "\n  {use}, which was removed after it was described" }

// The problems or the cautions in a reply about table t, as a line for each column that they name.
pub fn remarks_by_column(reply: Str) -> List<Text> {
  reply.lines()[1..].flat_map(line => {
    (before, rest) = line.cut_text(" t.")
    (columns, after) = (rest else panic("a remark names its columns")).cut(' ')
    columns.trim_suffix(",").split(',').map(column => "{before} {column} {after else ""}")
  })
}
