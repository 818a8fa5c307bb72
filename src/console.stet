// Carries out each request, and returns its reply. Nothing here waits. A command edits a draft of
// the State, which is discarded if the command is refused.
part commands

import ./checklist { Move, Stage }
import ./names { Name, VersionName }
import ./plans
import ./protocol { Command, Query }
import ./refusal { Refusal }
import ./reply
import ./state { State }
import ./tables { Table }
import ./transitions
import ./versions { Use, Version }
import ./wording

const history_page_size = 100

pub fn answer(state: State, query: Query) -> Text {
  match query {
    :help => reply.ok("commands", protocol.syntaxes.flat_map(syntax => help_for(syntax)))
    :list_tables => {
      reply.ok(state.tables.size().with_noun("table", "tables"), state.tables.all().keys())
    }
    :show_table(name) => reply.ok("{name} {wording.columns(state.table(name).columns)}")
    :list_versions => {
      lines =
        state.versions.all().map(row => "{row.key()} {row.read(version => version.status).name}")
      reply.ok(lines.size.with_noun("version", "versions"), lines)
    }
    :show_version(name) => {
      version = state.version(name)
      reply.ok("{name} {version.status.name}", wording.usages(version))
    }
    :show_checklist(name) => show_checklist(state, name, state.table(name), [])
    :show_history(name, last) => show_history(state, name, last)
    :check_version(name) => reply.ok("{name} {readiness(state, name)}", remarks(state, name))
  }
}

fn help_for(syntax: protocol.Syntax) -> List<Text> { [syntax.usage(), "    {syntax.purpose}"] }

// A table's history outlives its description.
fn show_history(state: State, name: Name, last: Int?) -> Text {
  size = state.history_size(name)
  if size == 0 { _ = state.table(name) }

  entries = state.history_through(name, last else size, history_page_size)
  lines = entries.map(((number, entry)) => "{number} {entry.at} {entry.event}")
  reply.ok(size.with_noun("entry", "entries"), lines)
}

fn readiness(state: State, name: VersionName) -> Str {
  if state.can_run(state.version(name)) { "can run now" } else { "can't run now" }
}

fn remarks(state: State, name: VersionName) -> List<Text> {
  if state.can_run(state.version(name)) { state.cautions(name) } else { state.obstacles(name) }
}

pub fn run(edit state: State, command: Command, now: Moment) -> Text {
  claim if succeeds {
    every name: Name {
      is_table_after(command, name, (old state).tables.row(name), state.tables.row(name))
    }
  }

  claim if succeeds {
    every name: VersionName {
      is_version_after(command, name, (old state).versions.row(name), state.versions.row(name))
    }
  }

  claim if succeeds and (old state).is_safe() { state.is_safe() }
  claim if succeeds { has_lineages_after(command, old state, state) }
  claim if succeeds { has_uses_after(command, old state, state) }

  claim if succeeds and (old state).has_no_future_use() { state.has_no_future_use() } by {
    uses_keep_their_meaning(command, old state, state)
  }

  claim if succeeds and (old state).has_no_future_use() {
    every name: VersionName, use: Use {
      state.is_outdated(name, use) == is_outdated_after(command, old state, state, name, use)
    }
  } by {
    uses_keep_their_meaning(command, old state, state)
  }

  claim if succeeds and (old state).has_no_future_use() {
    every name: VersionName, use: Use { is_tie_after(command, old state, state, name, use) }
  } by {
    ties_last(command, old state, state)
  }

  claim if succeeds and command is :start(name) {
    every use: Use { not (old state).is_outdated(name, use) }
  }

  // The drop of an optional column holds inserts to writing it, if they all did so far.
  claim if succeeds and command is :propose(name, parts) {
    every part in parts {
      if part is :drop(column)
          and state.tables.row(name) is some(table)
          and table.columns.get(column) == :optional
          and (old state).do_all_inserts_write(name, column) {
        table.change is some(change) and change.sources.get(column)?.inserts_must_write == true
      }
    }
  }

  // And any drop holds the table's writers to writing it, if they all did so far.
  claim if succeeds and command is :propose(name, parts) {
    every part in parts {
      if part is :drop(column)
          and state.tables.row(name) is some(table)
          and (old state).do_all_writers_write(name, column) {
        table.change is some(change) and change.sources.get(column)?.writers_must_write == true
      }
    }
  }

  match command {
    :describe_table(name, columns) => {
      state.describe_table(name, columns)
      show_width(name, columns.size)
    }
    :add_columns(name, added) => {
      table = state.add_columns(name, added)
      show_width(name, table.columns.size)
    }
    :describe_version(name, base, mentions) => {
      state.describe_version(name, base, mentions)
      reply.ok("{name} is described, and {readiness(state, name)}", remarks(state, name))
    }
    :start(name) => {
      state.start(name)
      reply.ok("{name} is running", state.cautions(name))
    }
    :stop(name) => {
      state.stop(name)
      reply.ok("{name} is stopped")
    }
    :forget_table(name) => {
      state.forget_table(name)
      reply.ok("{name} is forgotten")
    }
    :forget_version(name) => {
      state.forget_version(name)
      reply.ok("{name} is forgotten")
    }
    :propose(name, parts) => {
      table = state.propose(name, parts)
      state.record(name, now, "PROPOSE {plans.title(name, table.open_change())}")
      show_checklist(state, name, table, plans.rehearsal(state, name, table))
    }
    :make(name, move, stage) => make(edit state, name, move, stage, now)
    :withdraw(name) => {
      state.withdraw(name)
      state.record(name, now, "WITHDRAW")
      reply.ok("{name} has no change now")
    }
  }
}

fn show_width(name: Name, count: Int) -> Text {
  reply.ok("{name} has {count.with_noun("column", "columns")}")
}

fn show_checklist(state: State, name: Name, table: Table, take preface: List<Text>) -> Text {
  change = table.open_change()
  details = preface
    + plans.stages(state, name, table, change)
    + plans.choices(state, name, table)
    + plans.ways_back(state, name, table)
  reply.ok(plans.title(name, change), details)
}

fn make(edit state: State, name: Name, move: Move, stage: Stage, now: Moment) -> Text {
  claim if succeeds {
    (old state).tables.row(name) is some(was)
      and state.tables.row(name) is some(moved)
      and transitions.is_move(was, moved, move, stage)
      and state.tables.differs_only_at((old state).tables, name)
  }

  claim if succeeds and (old state).is_safe() { state.is_safe() }
  claim if succeeds {
    has_lineages_after(:make(name, move, stage), old state, state)
  }

  choices_before = plans.choices(state, name, state.table(name))
  table = state.make(name, move, stage) else {
    message = "{plans.command(move, name, stage)} is out of turn"
    fail Refusal { code: :state, message, details: choices_before }
  }

  // An APPROVE that only warns hasn't approved anything.
  is_warning = table.change?.checklist.phase == :warned
  if not is_warning {
    state.record(name, now, "{move.name.upper_ascii()} {stage.name}")
  }

  change = table.change
    else return reply.ok("the change is finished: {name} {wording.columns(table.columns)}")
  choices = plans.choices(state, name, table)
  if is_warning {
    details = plans.unrecorded_uses(state, name, table, stage) + choices
    return reply.wait("{stage.name} is one-way. {plans.warning(name, change, stage)}", details)
  }

  match move {
    :approve | :confirm =>
      reply.ok("{stage.name} is approved. {plans.instruction(table, change, stage)}", choices)
    :done => reply.ok("{stage.name} is done", choices)
    :undo => {
      instruction = plans.undo_instruction(table, change, stage)
      reply.ok("{stage.name} is being undone. {instruction}", choices)
    }
    :undone => reply.ok("{stage.name} is undone", choices)
  }
}
