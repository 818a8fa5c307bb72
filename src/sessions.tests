// Helpers that drive the console as talk.stet does, but without a network or a disk.
import ./console
import ./protocol
import ./reply
import ./state { State }

pub const shop = [
  "TABLE users id! name! email",
  "VERSION v1 READS users.id,name WRITES users.id,name",
  "START v1",
]

// Returns the reply, without the empty line that ends it.
pub fn send(edit state: State, line: Str) -> Text {
  var draft = copy state
  text = respond(edit draft, line) catch refusal { return reply.refused(refusal).trim_end() }
  state = draft
  text.trim_end()
}

fn respond(edit state: State, line: Str) -> Text {
  match protocol.parse(line) {
    :query(query) => console.answer(state, query)
    :command(command) => console.run(edit state, command)
    :quit => "OK bye"
  }
}

// Sends lines that all have to be accepted.
pub fn send_all(edit state: State, lines: [Str]) {
  for line in lines {
    text = send(edit state, line)
    if text.starts_with("ERR") { panic("{line} got {text}") }
  }
}

pub fn state_after(lines: [Str]) -> State {
  var state = State()
  send_all(edit state, lines)
  state
}
