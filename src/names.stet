// Names are checked once, where they're read. None can hold a space or a control character, so any
// of them is safe to put in a reply.

// The name of a table or a column.
pub type Name = Text where is_name(it)

fn is_name(text: Str) -> Bool {
  1 <= text.size <= 64 and text.bytes.all(c => c is 'a'..='z' | 'A'..='Z' | '0'..='9' | '_')
}

// This may be a tag or a commit, as in v1.4.0-rc1.
pub type VersionName = Text where is_version_name(it)

fn is_version_name(text: Str) -> Bool {
  1 <= text.size <= 64
    and text.bytes.all(c => c is 'a'..='z' | 'A'..='Z' | '0'..='9' | '_' | '.' | '-' | '+')
}
