// Puts tables, versions and their problems into words.
import ./names { Name, VersionName }
import ./problems { Fault, Problem }
import ./tables { Columns }
import ./versions { Access, Uses, Version }

const max_columns_shown = 20

// Lists columns as TABLE takes them.
pub fn columns(listed: Columns) -> Text {
  listed.map((name, presence) => if presence is :required { "{name}!" } else { "{name}" }).join(" ")
}

// Lists what a version reads and writes, as VERSION takes it.
pub fn usages(version: Version) -> List<Text> {
  var lines = List<Text>()
  for table_name in version.usages.keys().sorted() {
    for access in Access.all {
      names = version.usages[table_name].columns(access)
      if not names.is_empty() {
        lines.push("{access.name.upper_ascii()} {qualified(table_name, names)}")
      }
    }
  }

  lines
}

fn qualified(table_name: Name, names: Uses) -> Text {
  "{table_name}.{names.keys().sorted().join(",")}"
}

// ## Problems

pub fn problems(version: VersionName, table_name: Name, found: [Problem]) -> List<Text> {
  found.map(problem => {
    "{version} {complaint(problem.fault, some_columns(table_name, problem.columns))}"
  })
}

pub fn caution(version: VersionName, table_name: Name, column: Name) -> Text {
  "{version} writes less of {table_name}.{column} than a version that has run. If it replaces that one, confirm stop_writes first."
}

pub fn unrecorded_use(version: VersionName, table_name: Name, names: [Name]) -> Text {
  "{version} uses {some_columns(table_name, names)}, but isn't recorded as running. If it is running, don't confirm."
}

fn complaint(fault: Fault, subject: Str) -> Text {
  match fault {
    :reads_missing => "reads {subject}, which wouldn't exist"
    :writes_missing => "writes {subject}, which wouldn't exist"
    :reads_outdated => "reads {subject}, which was removed after it was described"
    :writes_outdated => "writes {subject}, which was removed after it was described"
    :omits_required => "inserts rows without the required {subject}"
    :writes_early => "writes {subject}, which needs write_both to be approved"
    :reads_early => "reads {subject}, which needs move_reads to be approved"
    :skips_old => "would let {subject} go stale, which needs stop_writes to be confirmed"
    :skips_new => "writes rows without maintaining {subject}"
    :reads_old => "still reads {subject}"
    :writes_old => "still writes {subject}"
  }
}

fn some_columns(table_name: Name, names: [Name]) -> Text {
  shown = "{table_name}.{names.first_items(max_columns_shown).join(",")}"
  if names.size <= max_columns_shown { return shown }
  "{shown} and {names.size - max_columns_shown} more"
}
