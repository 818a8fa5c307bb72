import ./sessions { send, send_all, renamed_through, shop, state_after }

// ## Tables

test "a table is described, shown and corrected" {
  var state = State()
  expect send(edit state, "TABLE users id! nmae") == "OK users has 2 columns"
  expect send(edit state, "  table users  id! name! email") == "OK users has 3 columns"
  expect send(edit state, "TABLE orders id!") == "OK orders has 1 column"
  expect send(edit state, "TABLES") == "OK 2 tables\n  orders\n  users"
  expect send(edit state, "TABLES users") == "OK users id! name! email"
  expect send(edit state, "TABLES Users") == "ERR missing: there's no table Users"
}

test "a malformed table is refused" {
  var state = State()
  expect send(edit state, "TABLE users") == "ERR syntax: write TABLE table column[!] ..."
  expect send(edit state, "TABLE users id id!") == "ERR syntax: id is listed twice"
  expect send(edit state, "TABLE users {each("!", "a.b", "id!!", "é", "x".repeat(65))}")
    == "ERR syntax: a table's or column's name is 1 to 64 letters, digits or _"
}

test "tables and columns have limits" {
  var state = State()
  columns = List.filled_by(1_600, i => "c{i}").join(" ")
  expect send(edit state, "TABLE t0 {columns}") == "OK t0 has 1,600 columns"
  expect send(edit state, "TABLE t0 {columns} more") == "ERR limit: a table can have 1600 columns"

  for i in 1..1_000 { send_all(edit state, ["TABLE t{i} id"]) }
  expect send(edit state, "TABLE more id") == "ERR limit: there's room for 1000 tables"
  expect send(edit state, "TABLE t0 id") == "OK t0 has 1 column"
}

test "HELP lists the commands" {
  var state = state_after([])
  expect send(edit state, "HELP").starts_with("OK commands\n  TABLE table column[!] ...\n")
}

// ## Versions

test "a version is described from nothing, or from an earlier one" {
  var state = state_after([
    "VERSION v1 READS users.name,id orders.id WRITES users.id,name updates orders.total",
    "VERSION v1.1-rc+2 from v1 READS -users.name users.nick -orders.id UPDATES -orders.total",
  ])
  expect send(edit state, "VERSIONS") == "OK 2 versions\n  v1 described\n  v1.1-rc+2 described"
  expect send(edit state, "VERSIONS v1") == """
    OK v1 described
      READS orders.id
      UPDATES orders.total
      READS users.id,name
      WRITES users.id,name
    """
  expect send(edit state, "VERSIONS v1.1-rc+2") == """
    OK v1.1-rc+2 described
      READS users.id,nick
      WRITES users.id,name
    """
}

test "a version inserts rows until it has no WRITES left" {
  var state = state_after([
    "VERSION v1 WRITES t.a",
    "VERSION v2 FROM v1 UPDATES t.b",
    "VERSION v3 FROM v1 WRITES -t.a UPDATES t.b",
  ])
  expect send(edit state, "VERSIONS v2") == "OK v2 described\n  WRITES t.a\n  UPDATES t.b"
  expect send(edit state, "VERSIONS v3") == "OK v3 described\n  UPDATES t.b"
}

test "a malformed version is refused" {
  var state = state_after(["VERSION v1 READS t.a"])
  expect send(edit state, "VERSION v2 {each("", "t.a t.b", "READS a", "READS t.a,", "FROM")}")
    .starts_with("ERR syntax: ")
  expect send(edit state, "VERSION v/2 READS t.a").starts_with("ERR syntax: a version's name")
  expect send(edit state, "VERSION v2 FROM v0") == "ERR missing: there's no version v0"
  expect send(edit state, "VERSION v2 FROM v1 {each("WRITES", "UPDATES")} -t.a")
    == "ERR missing: t.a isn't there to take away"
}

test "a keyword with no columns of its own is refused" {
  var state = State()
  expect send(
    edit state,
    "VERSION v1 {each("READS WRITES t.a", "READS t.a WRITES", "READS WRITES")}",
  ).starts_with("ERR syntax: write VERSION ")
}

// Every line of up to `size` words, each a keyword or a column that no other word names.
fn descriptions(size: Int) -> List<List<Text>> {
  var lines: List<List<Text>> = [[]], longest = copy lines
  for at in 0..size {
    words: List<Text> = ["READS", "WRITES", "UPDATES", "t{at}.a"]
    longest = longest.flat_map(line => words.map(word => line + [word]))
    lines += longest
  }

  lines
}

test "a description is refused, or else each of its words is in what's recorded" {
  for words in descriptions(5) {
    var state = State()
    if send(edit state, "VERSION v {words.join(" ")}").starts_with("ERR syntax") {
      is_column = words.map(word => word.contains("."))
      expect is_column.first() != false
        or is_column.last() == false
        or any at in 1..words.size { not is_column[at - 1] and not is_column[at] }
      continue
    }

    shown = send(edit state, "VERSIONS v")
    var keyword = ""
    for at, word in words {
      if not word.contains(".") { keyword = word }
      column = if word.contains(".") { word } else { words.get(at + 1) else "nothing" }
      expect (words, shown.contains("{keyword} {column}")) == (words, true)
    }
  }
}

test "versions have limits" {
  var state = state_after(["VERSION big READS t.{List.filled_by(10_000, i => "c{i}").join(",")}"])
  expect send(edit state, "VERSION big FROM big WRITES t.c0")
    == "ERR limit: a version can have 10000 reads and writes"

  for i in 1..200 { send_all(edit state, ["VERSION v{i} READS t.a"]) }
  expect send(edit state, "VERSION more READS t.a") == "ERR limit: there's room for 200 versions"
  send_all(edit state, ["VERSION v1 READS t.b"])
}

// ## Running versions

test "a version starts only if it fits every table" {
  var state = state_after(shop)
  problems = """
      v2 reads users.nick, which wouldn't exist
      v2 inserts rows without the required users.id,name
      v2 writes orders.total, which wouldn't exist
    """
  expect send(edit state, "VERSION v2 READS users.nick WRITES users.email orders.total")
    == "OK v2 is described, and can't run now\n{problems}"
  expect send(edit state, "CHECK v2") == "OK v2 can't run now\n{problems}"
  expect send(edit state, "START v2") == "ERR breaks: v2 can't start now\n{problems}"

  expect send(edit state, "VERSION v2 UPDATES users.email") == "OK v2 is described, and can run now"
  expect send(edit state, "START v2") == "OK v2 is running"
  expect send(edit state, "STOP v1") == "OK v1 is stopped"
  expect send(edit state, "STOP v1") == "ERR state: v1 isn't running"
  expect send(edit state, "VERSIONS") == "OK 2 versions\n  v1 stopped\n  v2 running"
}

test "a required column that's only updated is missing from inserts" {
  var state = state_after(shop)
  expect send(edit state, "VERSION v2 WRITES users.id UPDATES users.name")
    .ends_with("v2 inserts rows without the required users.name")
}

test "a column that's taken out of one kind of write is still used by the other" {
  var state = state_after([
    "TABLE t id note",
    "VERSION v1 WRITES t.id,note UPDATES t.note",
    "VERSION v2 FROM v1 {each("WRITES", "UPDATES")} -t.note",
    "START v2",
  ])
  expect send(edit state, "TABLE t id").ends_with("v2 writes t.note, which wouldn't exist")
}

test "a running version can't be started, described again or forgotten" {
  var state = state_after(shop)
  expect send(edit state, each("START v1", "VERSION v1 READS users.id", "FORGET VERSION v1"))
    == "ERR state: v1 is running"
}

test "a table can't be corrected or forgotten from under a running version" {
  var state = state_after(shop)
  expect send(edit state, "TABLE users id! email!") == """
    ERR breaks: the running versions aren't ready for that
      v1 reads users.name, which wouldn't exist
      v1 writes users.name, which wouldn't exist
      v1 inserts rows without the required users.email
    """
  expect send(edit state, "FORGET TABLE users").starts_with("ERR breaks: ")

  send_all(edit state, ["TABLE users id! name", "STOP v1", "FORGET TABLE users"])
  expect send(edit state, "START v1").starts_with("ERR breaks: ")
  expect send(edit state, "FORGET VERSION v1") == "OK v1 is forgotten"
  expect send(edit state, each("FORGET TABLE users", "FORGET VERSION v1", "START v1", "CHECK v1"))
    .starts_with("ERR missing: ")
}

test "a problem names 20 columns, and counts the rest" {
  var state = State()
  expect send(edit state, "VERSION v1 READS t.{List.filled_by(23, i => "c{i}").join(",")}")
    .ends_with(",c18,c19 and 3 more, which wouldn't exist")
}

test "taking a column away leaves the rest in their order" {
  columns = ["p", "s", "q", "r"]
  taken = each(columns)
  (access, verb) = each(("READS", "reads"), ("WRITES", "writes"), ("UPDATES", "writes"))
  var state = state_after(["VERSION v1 {access} t.{columns.join(",")}"])
  rest = columns.filter(column => column != taken).join(",")
  expect send(edit state, "VERSION v2 FROM v1 {access} -t.{taken}")
    == "OK v2 is described, and can't run now\n  v2 {verb} t.{rest}, which wouldn't exist"
}

test "taking a table's last column away leaves the other tables in their order" {
  var state = state_after(["VERSION v1 READS p.a s.a q.a r.a"])
  problems = send(edit state, "VERSION v2 FROM v1 READS -p.a").lines()[1..].join("\n")
  expect problems
    == ["s", "q", "r"].map(name => "  v2 reads {name}.a, which wouldn't exist").join("\n")
}

// ## History

test "history keeps each move after the change is finished, but no warning or refusal" {
  var state = renamed_through("DONE users remove")
  _ = send(edit state, "UNDO users remove")
  history = send(edit state, "HISTORY users").replace(" {Moment.epoch()}", "")
  expect history.starts_with(
    "OK 15 entries\n  1 PROPOSE rename users.name to full_name\n  2 APPROVE add\n  3 DONE add\n"
  )
  expect history.ends_with("""
      11 DONE constraints
      12 CONFIRM stop_writes
      13 DONE stop_writes
      14 CONFIRM remove
      15 DONE remove
    """)
}

test "history comes in pages, and outlives its table" {
  var state = state_after(["TABLE t a b", "TABLE t2 a b", "PROPOSE t2 DROP a"])
  expect send(edit state, "HISTORY t") == "OK 0 entries"
  for _ in 0..51 { send_all(edit state, ["PROPOSE t DROP a", "WITHDRAW t"]) }
  send_all(edit state, ["FORGET TABLE t"])

  latest = send(edit state, "HISTORY t").lines().map(line => line.words().first() else "")
  expect latest.size == 101 and latest[1] == "3" and latest[100] == "102"
  expect send(edit state, "HISTORY t 2").replace(" {Moment.epoch()}", "")
    == "OK 102 entries\n  1 PROPOSE drop t.a\n  2 WITHDRAW"
  expect send(edit state, "HISTORY t x") == "ERR syntax: write HISTORY table [number]"
  expect send(edit state, "HISTORY u") == "ERR missing: there's no table u"
}

test "history may be asked for up to a number that's before its first entry, or after its last" {
  var state = state_after(["TABLE t a b", "PROPOSE t DROP a"])
  expect send(edit state, "HISTORY t 0") == "OK 1 entry"
  expect send(edit state, "HISTORY t 99") == "OK 1 entry\n  1 {Moment.epoch()} PROPOSE drop t.a"
}

// ## Any line

const vocabulary =
  "users users.id,name -users.name v1 name a! 1 FROM READS WRITES RENAME SPLIT DROP add"

test "any command with any arguments gets one well-formed reply" (
  command: u8,
  picks: List<u8>,
  noise: Text?,
) {
  words = vocabulary.words().list()
  keyword = protocol.syntaxes[Int(command) % protocol.syntaxes.size].keyword
  arguments = picks.map(pick => words[Int(pick) % words.size]).join(" ")

  var state = state_after(shop)
  lines = send(edit state, "{keyword} {arguments} {noise else ""}").lines()
  expect lines[0].words().first() is some("OK" | "WAIT" | "ERR")
  expect lines[1..].all(line => line.starts_with("  ") and not line.is_blank())
}
