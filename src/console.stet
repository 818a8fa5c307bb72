// Carries out each request, and returns its reply. Nothing here waits. A command edits a draft of
// the State, which is discarded if the command is refused.
import ./protocol { Command, Query }
import ./reply
import ./state { State }
import ./wording

pub fn answer(state: State, query: Query) -> Text {
  match query {
    :help => reply.ok("commands", protocol.syntaxes.flat_map(syntax => help_for(syntax)))
    :list_tables => {
      reply.ok(state.tables.size().with_noun("table", "tables"), state.tables.all().keys())
    }
    :show_table(name) => reply.ok("{name} {wording.columns(state.table(name).columns)}")
    :list_versions => {
      reply.ok(state.versions.size().with_noun("version", "versions"), state.versions.all().keys())
    }
    :show_version(name) => reply.ok(name, wording.usages(state.version(name)))
  }
}

fn help_for(syntax: protocol.Syntax) -> List<Text> { [syntax.usage(), "    {syntax.purpose}"] }

pub fn run(edit state: State, command: Command) -> Text {
  match command {
    :describe_table(name, columns) => {
      state.describe_table(name, columns)
      reply.ok("{name} has {columns.size.with_noun("column", "columns")}")
    }
    :describe_version(name, base, mentions) => {
      state.describe_version(name, base, mentions)
      reply.ok("{name} is described")
    }
  }
}
