// Carries out each request, and returns its reply. Nothing here waits. A command edits a draft of
// the State, which is discarded if the command is refused.
import ./names { VersionName }
import ./plans
import ./protocol { Command, Query }
import ./reply
import ./state { State }
import ./wording

pub fn answer(state: State, query: Query) -> Text {
  match query {
    :help => reply.ok("commands", protocol.syntaxes.flat_map(syntax => help_for(syntax)))
    :list_tables => {
      reply.ok(state.tables.size().with_noun("table", "tables"), state.tables.all().keys())
    }
    :show_table(name) => reply.ok("{name} {wording.columns(state.table(name).columns)}")
    :list_versions => {
      lines = state.versions.all().map(row => "{row.key()} {row.value().status.name}")
      reply.ok(lines.size.with_noun("version", "versions"), lines)
    }
    :show_version(name) => {
      version = state.version(name)
      reply.ok("{name} {version.status.name}", wording.usages(version))
    }
    :check_version(name) => reply.ok("{name} {readiness(state, name)}", state.obstacles(name))
  }
}

fn help_for(syntax: protocol.Syntax) -> List<Text> { [syntax.usage(), "    {syntax.purpose}"] }

fn readiness(state: State, name: VersionName) -> Str {
  if state.can_run(state.version(name)) { "can run now" } else { "can't run now" }
}

pub fn run(edit state: State, command: Command) -> Text {
  match command {
    :describe_table(name, columns) => {
      state.describe_table(name, columns)
      reply.ok("{name} has {columns.size.with_noun("column", "columns")}")
    }
    :describe_version(name, base, mentions) => {
      state.describe_version(name, base, mentions)
      reply.ok("{name} is described, and {readiness(state, name)}", state.obstacles(name))
    }
    :start(name) => {
      state.start(name)
      reply.ok("{name} is running")
    }
    :stop(name) => {
      state.stop(name)
      reply.ok("{name} is stopped")
    }
    :forget_table(name) => {
      state.forget_table(name)
      reply.ok("{name} is forgotten")
    }
    :forget_version(name) => {
      state.forget_version(name)
      reply.ok("{name} is forgotten")
    }
    :propose(name, proposal) => {
      table = state.edit_table(name, draft => draft.propose(proposal))
      change = table.open_change()
      details = plans.rehearsal(state, name, table) + plans.stages(table, change)
      reply.ok(plans.title(name, change), details)
    }
    :withdraw(name) => {
      _ = state.edit_table(name, draft => draft.withdraw())
      reply.ok("{name} has no change now")
    }
  }
}
