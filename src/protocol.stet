// Parses a line into a request. Keywords may be in either case, but names are exact.
import ./names { Name }
import ./refusal { Refusal }
import ./tables { Columns, Presence, max_columns }

pub type Request = query(Query) | command(Command) | quit

pub type Query = help | list_tables | show_table(Name)

pub type Command = | describe_table(Name, Columns)

pub data Syntax { keyword: Text, arguments: Text, purpose: Text }

fn Syntax.new(keyword: Str, arguments: Str, purpose: Str) -> Syntax {
  Syntax { keyword, arguments, purpose }
}

pub fn Syntax.usage(self) -> Text { "{@keyword} {@arguments}".trim_end() }

pub const syntaxes: List<Syntax> = [
  Syntax("TABLE", "table column[!] ...", "describe a table; ! marks a required column"),
  Syntax("TABLES", "[table]", "list the tables, or show one"),
  Syntax("HELP", "", "show this list"),
  Syntax("QUIT", "", "close the connection"),
]

pub fn parse(line: [u8]) -> Request {
  words = (line.utf8() else fail unknown_command()).words().list()
  keyword = (words.first() else fail unknown_command()).upper_ascii()
  match (keyword[..], words[1..]) {
    ("TABLE", [name, _, ..]) =>
      :command(:describe_table(parse_name(name), parse_columns(words[2..])))
    ("TABLES", []) => :query(:list_tables)
    ("TABLES", [name]) => :query(:show_table(parse_name(name)))
    ("HELP", []) => :query(:help)
    ("QUIT", []) => :quit
    else => fail wrong_arguments(keyword)
  }
}

fn unknown_command() -> Refusal {
  Refusal(:unknown, "that isn't a command; connect again and try HELP")
}

fn wrong_arguments(keyword: Str) -> Refusal {
  syntax = syntaxes.first_where(each => each.keyword == keyword) else return unknown_command()
  Refusal(:syntax, "write {syntax.usage()}")
}

fn parse_name(word: Str) -> Name {
  Name.of(word)
    else fail Refusal(:syntax, "a table's or column's name is 1 to 64 letters, digits or _")
}

fn parse_columns(words: [Str]) -> Columns {
  if words.size > max_columns {
    fail Refusal(:limit, "a table can have {max_columns} columns")
  }

  var columns = Map<Name, Presence>()
  for word in words {
    name = parse_name(word.strip_suffix("!") else word)
    if columns.has(name) { fail Refusal(:syntax, "{name} is listed twice") }
    columns[name] = if word.ends_with("!") { :required } else { :optional }
  }

  columns
}
