// Layouts that several modules' tests use.
import ./layout { Layout }

// Reads a layout whose lines are separated by semicolons.
pub fn layout_of(text: Str) -> Layout { layout.parse(text.split(';').map(line => "{line}")) }

// The rows of an even rectangle of cloth.
pub fn sheet(width: Size, height: Size, thickness: Int = 4) -> Text {
  "row{" {thickness}".repeat(width)};".repeat(height)
}
