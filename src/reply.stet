// The shape of a reply: a status line, any number of indented lines, and an empty line.
import ./refusal { Refusal }

pub fn ok(summary: Str, details: [Text] = []) -> Text { format("OK {summary}", details) }

// The request was in order, but the user mustn't act on it yet.
pub fn wait(summary: Str, details: [Text]) -> Text { format("WAIT {summary}", details) }

pub fn refused(refusal: Refusal) -> Text {
  format("ERR {refusal.code.name}: {refusal.message}", refusal.details)
}

pub fn format(status: Str, details: [Text]) -> Text {
  var text = "{status}\n"
  for line in details { text.add("  {line}\n") }
  text.add("\n")
  text
}
