// Puts tables and versions into words.
import ./names { Name }
import ./tables { Columns }
import ./versions { Version }

// Lists columns as TABLE takes them.
pub fn columns(listed: Columns) -> Text {
  listed.map((name, presence) => if presence is :required { "{name}!" } else { "{name}" }).join(" ")
}

// Lists what a version reads and writes, as VERSION takes it.
pub fn usages(version: Version) -> List<Text> {
  var lines = List<Text>()
  for table_name in version.usages.keys().sorted() {
    usage = version.usages[table_name]
    if not usage.reads.is_empty() { lines.push("READS {qualified(table_name, usage.reads)}") }
    if not usage.writes.is_empty() {
      keyword = if usage.inserts { "WRITES" } else { "UPDATES" }
      lines.push("{keyword} {qualified(table_name, usage.writes)}")
    }
  }

  lines
}

fn qualified(table_name: Name, names: Set<Name>) -> Text {
  "{table_name}.{names.keys().sorted().join(",")}"
}
