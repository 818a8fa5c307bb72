import ./sessions { send, send_all, state_after }

// ## Tables

test "a table is described, shown and corrected" {
  var state = State()
  expect send(edit state, "TABLE users id! nmae") == "OK users has 2 columns"
  expect send(edit state, "  table users  id! name! email") == "OK users has 3 columns"
  expect send(edit state, "TABLE orders id!") == "OK orders has 1 column"
  expect send(edit state, "TABLES") == "OK 2 tables\n  orders\n  users"
  expect send(edit state, "TABLES users") == "OK users id! name! email"
  expect send(edit state, "TABLES Users") == "ERR missing: there's no table Users"
}

test "a malformed table is refused" {
  var state = State()
  expect send(edit state, "TABLE users") == "ERR syntax: write TABLE table column[!] ..."
  expect send(edit state, "TABLE users id id!") == "ERR syntax: id is listed twice"
  expect send(edit state, "TABLE users {each("!", "a.b", "id!!", "é", "x".repeat(65))}")
    == "ERR syntax: a table's or column's name is 1 to 64 letters, digits or _"
}

test "tables and columns have limits" {
  var state = State()
  columns = List.filled_by(1_600, i => "c{i}").join(" ")
  expect send(edit state, "TABLE t0 {columns}") == "OK t0 has 1,600 columns"
  expect send(edit state, "TABLE t0 {columns} more") == "ERR limit: a table can have 1600 columns"

  for i in 1..1_000 { send_all(edit state, ["TABLE t{i} id"]) }
  expect send(edit state, "TABLE more id") == "ERR limit: there's room for 1000 tables"
  expect send(edit state, "TABLE t0 id") == "OK t0 has 1 column"
}

test "HELP lists the commands" {
  var state = state_after([])
  expect send(edit state, "HELP").starts_with("OK commands\n  TABLE table column[!] ...\n")
}
