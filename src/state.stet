// What the console has recorded, and the rules that every change to it has to follow.
import server/saved_state
import server/store
import ./names { Name, VersionName }
import ./refusal { Refusal }
import ./tables { Columns, Table }
import ./versions { Mention, Version }

const max_tables = 1_000
const max_versions = 200
const max_mentions = 10_000

pub type State {
  pub readonly tables: store.Table<Name, Table> = store.Table(),
  pub readonly versions: store.Table<VersionName, Version> = store.Table(),
}

pub State is store.Tables

pub const database = saved_state.Database<State>.new()

pub fn State.new() -> State { State {} }

pub State is saved_state.Stored {
  fn rules(_before: State, _after: State, edit _tx: saved_state.Tx) {}
}

// ## Tables

pub fn State.table(self, name: Name) -> Table {
  @tables.get(name) else fail Refusal(:missing, "there's no table {name}")
}

pub fn State.describe_table(edit self, name: Name, take columns: Columns) {
  if not @tables.has(name) and @tables.size() >= max_tables {
    fail Refusal(:limit, "there's room for {max_tables} tables")
  }

  @tables.put(name, Table(columns))
}

// ## Versions

pub fn State.version(self, name: VersionName) -> Version {
  @versions.get(name) else fail Refusal(:missing, "there's no version {name}")
}

// A version may name columns that don't exist yet, since it's described before it's deployed.
pub fn State.describe_version(
  edit self,
  name: VersionName,
  base: VersionName?,
  mentions: [Mention],
) {
  if not @versions.has(name) and @versions.size() >= max_versions {
    fail Refusal(:limit, "there's room for {max_versions} versions")
  }

  var version = Version {}
  if base is some(earlier) { version.usages = @version(earlier).usages }

  for mention in mentions {
    if mention.is_removed and not version.has(mention) {
      fail Refusal(:missing, "{mention.table_name}.{mention.column} isn't there to take away")
    }

    version.apply(mention)
  }

  if version.mention_count() > max_mentions {
    fail Refusal(:limit, "a version can have {max_mentions} reads and writes")
  }

  @versions.put(name, version)
}
