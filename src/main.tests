// These tests run the real main on a simulated network, disk and clock.
import server/scenarios { power_loss, set_disk_fault, start, write_bytes }

with scenarios

fn with_server(scenario: fn()) { scenarios.run(main, settings: ["--port", "8090"], scenario) }

// Sends a line on the named connection, which stays open. Returns the reply, or "" if there's none.
fn send(connection: Str, line: Str) -> Text {
  write_bytes(connection, "{line}\n", 10s).bytes().utf8_lossy().trim_end()
}

test "each reply ends with an empty line, blank lines are skipped, and QUIT closes" {
  with_server(() => {
    reply = write_bytes("a", "TABLE users id\r\n\r\nTABLE\nTABLES\nQUIT\n", 1s)
    expect reply.bytes().utf8_lossy().split_text("\n\n").list() == [
      "OK users has 1 column",
      "ERR syntax: write TABLE table column[!] ...",
      "OK 1 table\n  users",
      "OK bye",
      "",
    ]
    expect reply.is_closed()
  })
}

test "a line that isn't a command closes the connection, and the lines after it aren't run" {
  with_server(() => {
    reply = write_bytes("stranger", "EHLO there\nTABLE users id\n", 1s)
    expect reply.bytes() == "ERR unknown: that isn't a command; connect again and try HELP\n\n"
    expect reply.is_closed()
    expect send("a", "TABLES") == "OK 0 tables"
  })
}

test "what was confirmed survives a power failure, and what couldn't be saved isn't shown" {
  with_server(() => {
    expect send("before", "TABLE users id! name") == "OK users has 2 columns"
    power_loss()
    start([])

    set_disk_fault(:full)
    expect send("writer", "TABLE users id")
      == "ERR down: that wasn't recorded; see the server's log"
    expect send("reader", "TABLES users") == "OK users id! name"
  })
}
