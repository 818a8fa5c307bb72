// Parses a line into a request. Keywords may be in either case, but names are exact.
import ./checklist { Move, Stage }
import ./names { Name, VersionName }
import ./refusal { Refusal }
import ./tables { Columns, Part, Presence }
import ./versions { Access, Mention, Use }

pub type Request = query(Query) | command(Command) | quit

pub type Query =
  | help
  | list_tables
  | show_table(Name)
  | list_versions
  | show_version(VersionName)
  | check_version(VersionName)
  | show_checklist(Name)
  | show_history(name: Name, last: Int?)

pub type Command =
  | describe_table(Name, Columns)
  | add_columns(Name, Set<Name>)
  | describe_version(name: VersionName, base: VersionName?, mentions: List<Mention>)
  | start(VersionName)
  | stop(VersionName)
  | forget_table(Name)
  | forget_version(VersionName)
  | propose(Name, List<Part>)
  | withdraw(Name)
  | make(Name, Move, Stage)

pub data Syntax { keyword: Text, arguments: Text, purpose: Text }

fn Syntax.new(keyword: Str, arguments: Str, purpose: Str) -> Syntax {
  Syntax { keyword, arguments, purpose }
}

pub fn Syntax.usage(self) -> Text { "{@keyword} {@arguments}".trim_end() }

pub const syntaxes: List<Syntax> = [
  Syntax("TABLE", "table column[!] ...", "describe a table; ! marks a required column"),
  Syntax("ADD", "table column ...", "record new optional columns, even during a change"),
  Syntax("TABLES", "[table]", "list the tables, or show one"),
  Syntax(
    "VERSION",
    "version [FROM version] READS|WRITES|UPDATES [-]table.column[,column] ...",
    "describe a version; WRITES lists what its inserts write, UPDATES what its updates do, and - takes a column away",
  ),
  Syntax("VERSIONS", "[version]", "list the versions, or show one"),
  Syntax("CHECK", "version", "say whether a version could start now"),
  Syntax("START", "version", "record that a version is running; do this before deploying it"),
  Syntax("STOP", "version", "record that a version's last instance has stopped"),
  Syntax("FORGET", "TABLE|VERSION name", "remove a description"),
  Syntax(
    "PROPOSE",
    "table RENAME old new | SPLIT old new[!] new[!] ... | DROP old [, RENAME|SPLIT|DROP ...] ...",
    "say what a change would break, and expand it into stages",
  ),
  Syntax("WITHDRAW", "table", "give up a change that has no stage begun"),
  Syntax("CHECKLIST", "table", "show how far a change has got, and how far it can roll back"),
  Syntax("APPROVE", "table stage", "get the go-ahead for the next stage"),
  Syntax("CONFIRM", "table stage", "accept that a stage can't be rolled back, after APPROVE warns"),
  Syntax("DONE", "table stage", "record that an approved stage is complete"),
  Syntax("UNDO", "table stage", "get the go-ahead to reverse the latest stage"),
  Syntax("UNDONE", "table stage", "record that it has been reversed"),
  Syntax("HISTORY", "table [number]", "show the last 100 things recorded, up to that number"),
  Syntax("HELP", "", "show this list"),
  Syntax("QUIT", "", "close the connection"),
]

pub fn parse(line: [u8]) -> Request {
  // No line is taken for a move, such as a confirmation, unless it spells out just that move.
  claim if succeeds and result is :command(:make(name, move, stage)) {
    line.utf8() is some(text)
      and text.words().list() is [first, second, third]
      and first.lower_ascii() == move.name
      and second == name
      and third.lower_ascii() == stage.name
  }

  words = (line.utf8() else fail unknown_command()).words().list()
  keyword = (words.first() else fail unknown_command()).upper_ascii()
  match (keyword[..], words[1..]) {
    ("TABLE", [name, _, ..]) =>
      :command(:describe_table(parse_name(name), parse_columns(words[2..])))
    ("ADD", [name, _, ..]) => :command(:add_columns(parse_name(name), parse_names(words[2..])))
    ("TABLES", []) => :query(:list_tables)
    ("TABLES", [name]) => :query(:show_table(parse_name(name)))
    ("VERSION", [name, _, _, ..]) => :command(parse_version(name, words[2..]))
    ("VERSIONS", []) => :query(:list_versions)
    ("VERSIONS", [name]) => :query(:show_version(parse_version_name(name)))
    ("CHECK", [name]) => :query(:check_version(parse_version_name(name)))
    ("START", [name]) => :command(:start(parse_version_name(name)))
    ("STOP", [name]) => :command(:stop(parse_version_name(name)))
    ("FORGET", [kind, name]) if kind.upper_ascii() == "TABLE" =>
      :command(:forget_table(parse_name(name)))
    ("FORGET", [kind, name]) if kind.upper_ascii() == "VERSION" =>
      :command(:forget_version(parse_version_name(name)))
    ("PROPOSE", [name, _, ..]) => :command(:propose(parse_name(name), parse_proposal(words[2..])))
    ("WITHDRAW", [name]) => :command(:withdraw(parse_name(name)))
    ("CHECKLIST", [name]) => :query(:show_checklist(parse_name(name)))
    ("HISTORY", [name]) => :query(:show_history(parse_name(name), none))
    ("HISTORY", [name, last]) if last.parse_digits(10) is some(number) =>
      :query(:show_history(parse_name(name), number))
    (_, [name, stage]) if Move.from_name(keyword.lower_ascii()) is some(move) =>
      :command(:make(parse_name(name), move, parse_stage(stage)))
    ("HELP", []) => :query(:help)
    ("QUIT", []) => :quit
    else => fail wrong_arguments(keyword)
  }
}

fn unknown_command() -> Refusal {
  Refusal(:unknown, "that isn't a command; connect again and try HELP")
}

fn wrong_arguments(keyword: Str) -> Refusal {
  syntax = syntaxes.first_where(each => each.keyword == keyword) else return unknown_command()
  Refusal(:syntax, "write {syntax.usage()}")
}

fn listed_twice(name: Name) -> Refusal { Refusal(:syntax, "{name} is listed twice") }

fn parse_name(word: Str) -> Name {
  Name.of(word)
    else fail Refusal(:syntax, "a table's or column's name is 1 to 64 letters, digits or _")
}

fn parse_names(words: [Str]) -> Set<Name> {
  var listed = Set<Name>()
  for name in words.map(word => parse_name(word)) {
    if not listed.add(name) { fail listed_twice(name) }
  }

  listed
}

fn parse_columns(words: [Str]) -> Columns {
  tables.check_width(words.size)

  var columns = Map<Name, Presence>()
  for word in words {
    name = parse_name(word.strip_suffix("!") else word)
    if columns.has(name) { fail listed_twice(name) }
    columns[name] = if word.ends_with("!") { :required } else { :optional }
  }

  columns
}

fn parse_version_name(word: Str) -> VersionName {
  VersionName.of(word)
    else fail Refusal(:syntax, "a version's name is 1 to 64 letters, digits or any of _.-+")
}

fn parse_version(name: Str, words: [Str]) -> Command {
  version = parse_version_name(name)
  if words is [first, base, ..] and first.upper_ascii() == "FROM" {
    return :describe_version(version, parse_version_name(base), parse_mentions(words[2..]))
  }

  :describe_version(version, none, parse_mentions(words))
}

// Reads words such as `READS users.id,name orders.total WRITES -users.name`.
fn parse_mentions(words: [Str]) -> List<Mention> {
  var mentions = List<Mention>(), current: Access? = none
  for at, word in words {
    if parse_access(word) is some(access) {
      has_columns = words.get(at + 1) is some(next) and parse_access(next) is none
      if not has_columns { fail wrong_arguments("VERSION") }
      current = access
      continue
    }

    access = current else fail wrong_arguments("VERSION")
    (table_name, columns) = (word.strip_prefix("-") else word).cut('.')
    for column in (columns else fail wrong_arguments("VERSION")).split(',') {
      use = Use { access, table_name: parse_name(table_name), column: parse_name(column) }
      mentions.push(Mention { use, is_removed: word.starts_with("-") })
    }
  }

  mentions
}

fn parse_access(word: Str) -> Access? { Access.from_name(word.lower_ascii()) }

// A comma ends a part, whether or not it has spaces around it.
fn parse_proposal(words: [Str]) -> List<Part> {
  parts = words.join(" ").split(',').map(text => parse_part(text.words().list()))

  var sources = Set<Name>(), targets = Set<Name>()
  for part in parts {
    if not sources.add(part.source()) { fail listed_twice(part.source()) }
    for name in part.targets(:optional).keys() {
      if not targets.add(name) { fail listed_twice(name) }
    }
  }

  parts
}

fn parse_part(words: [Str]) -> Part {
  keyword = (words.first() else fail wrong_arguments("PROPOSE")).upper_ascii()
  match (keyword[..], words[1..]) {
    ("RENAME", [source, target]) => :rename(parse_name(source), parse_name(target))
    ("SPLIT", [source, _, _, ..]) => :split(parse_name(source), parse_columns(words[2..]))
    ("DROP", [source]) => :drop(parse_name(source))
    else => fail wrong_arguments("PROPOSE")
  }
}

fn parse_stage(word: Str) -> Stage {
  Stage.from_name(word.lower_ascii())
    else fail Refusal(:syntax, "the stages are {Stage.all.map(stage => stage.name).join(", ")}")
}
