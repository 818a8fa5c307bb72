// What the console has recorded, and the rules that every change to it has to follow.
part state/drops, state/fitting, state/history, state/reuse, state/table_edits, state/version_edits

import server/saved_state
import server/store
import ./checklist { Move, Stage }
import ./lineage { Generation, Lineage }
import ./names { Name, VersionName }
import ./problems { Fault }
import ./refusal { Refusal }
import ./tables { Columns, Lineages, Part, Table }
import ./transitions
import ./versions { Access, Mention, Status, Usage, Use, Version }
import ./wording

pub type State {
  pub readonly tables: store.Table<Name, Table> = store.Table(),
  pub readonly versions: store.Table<VersionName, Version> = store.Table(),
  history: store.Table<(Name, Int), Entry> = store.Table(),  // Each table's entries count from 1.
  // What's kept of a forgotten table, so that its outdated and tied uses stay so if it comes back.
  forgotten: store.Table<Name, Lineages> = store.Table(),
  // By table and dropped column (see state/drops.stet). They're kept apart from `tables`, so that
  // one VERSION needn't rewrite every table.
  past_writes: store.Table<(Name, Name), Writes> = store.Table(),
}

pub State is store.Tables

pub const database = saved_state.Database<State>.new()

pub fn State.new() -> State { State {} }

pub State is saved_state.Stored {
  // This runs after every change, and nothing is saved if a rule is broken. Commands make their own
  // checks, so that they can say what's wrong.
  fn rules(before: State, after: State, edit tx: saved_state.Tx) {
    tables_fit = after.tables.all_changes(before.tables, (name, _, _) => after.suits_running(name))
    tx.guard_rule("a table changes only in ways that suit the running versions", tables_fit)

    moves_in_turn =
      after.tables.all_changes(before.tables, (_, was, now) => transitions.is_allowed(was, now))
    kept_moves_in_turn = tx.keeps_rule("a checklist changes only by a move in turn", moves_in_turn)
    proved require kept_moves_in_turn

    versions_fit = after.versions.all_changes(before.versions, (_, _, version) => {
      if version is some(now) and now.status is :running { after.can_run(now) } else { true }
    })

    tx.guard_rule("a version starts only if it fits every table", versions_fit)

    only_stops = after.versions.all_changes(before.versions, (_, was, now) => {
      transitions.keeps_running_version(was, now)
    })

    kept_only_stops = tx.keeps_rule("a running version isn't altered or forgotten", only_stops)
    proved require kept_only_stops

    history_is_fixed = after.history.all_old_rows(before.history, _ => false)
    tx.guard_rule("history is never changed or removed", history_is_fixed)

    if not tx.skips_proof {
      proved require if before.is_safe() { after.is_safe() }
    }
  }
}
