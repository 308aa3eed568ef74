// Parses a line into a request. README.md lists the commands.
import ./refusal { Refusal }
import ./words { Name, parse_name }

pub type Request = create(mold: Name)

// Whether a layout follows this line. That's so even if the line is refused.
pub fn has_layout(line: Str) -> Bool { line.words().first() == "create" }

pub fn parse(line: Str) -> Request {
  match line.words().list() {
    ["create", mold] => :create(parse_name(mold))
    ["create", ..] => fail Refusal.arguments
    else => fail Refusal.unknown
  }
}
