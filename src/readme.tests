// README.md's examples run as they're shown.
import ./sessions { send }
import ./state { State }

const readme: [u8] = embed "../README.md"

// Each of a section's commands, with the reply that's shown for it.
fn exchanges(section: Str) -> List<Str> {
  section.split_text("\n> ").list()[1..].map(text => text.cut_text("\n```").0.trim_end())
}

test "each section's session gets the replies that it shows, on an empty server" {
  sections = (readme.utf8() else panic("README.md is text")).split_text("\n## ").list()
  expect sections
    .flat_map(section => exchanges(section))
    .any(exchange => exchange.contains("OK the change is finished"))

  for section in sections {
    var state = State()
    for exchange in exchanges(section) {
      line = exchange.cut('\n').0
      expect "{line}\n{send(edit state, line)}" == exchange
    }
  }
}
