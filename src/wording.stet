// Puts tables into words.
import ./tables { Columns }

// Lists columns as TABLE takes them.
pub fn columns(listed: Columns) -> Text {
  listed.map((name, presence) => if presence is :required { "{name}!" } else { "{name}" }).join(" ")
}
