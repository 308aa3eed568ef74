// The layouts and molds that several modules' tests use, and the usual ways to run and poll one.
import /test/replies { field }
import ./layout { Layout }
import ./mold { Mold }
import ./reports { Report }

// ## Layouts
//
// Tests write a layout with semicolons between its lines.

pub fn layout_of(text: Str) -> Layout { layout.parse(text.split(';').map(line => "{line}")) }

// The rows of an even rectangle of cloth.
pub fn sheet(width: Size, height: Size, thickness: Int = 4) -> Text {
  "row{" {thickness}".repeat(width)};".repeat(height)
}

// README.md's panel, without its cue and with it.
pub const panel = "row 2 2 2 2 2 2 2 2;".repeat(2)
  + "row 10 10 10 2 2 2 2 2;inlet root 0 0;inlet mid 2 0;vent tip 7 0;sensor thick 2 2"

pub const cued_panel = "cue mid thick;" + panel

pub const short_strip = "row 4 4 4 4;inlet a 0 0;vent v 3 0"

pub const strip = "row 4 4 4 4 4 4;inlet root 0 0;inlet mid 3 0;vent tip 5 0;sensor probe 2 0"

// Each line has a thick cell at its end, which takes the longest to wet.
pub const two_lines =
  "row 2 2 20;".repeat(4) + "inlet first 0 0 2 0;inlet second 0 1 2 1;vent edge 0 3 2 3"

// ## Molds

pub fn mold_of(text: Str) -> Mold { Mold(layout_of(text)) }

// A batch of this mold is about 1,000 seconds, so a long step or a high pace takes several.
pub fn medium_mold() -> Mold { mold_of("{sheet(15, 10)}inlet in 0 0;vent out 1 0") }

pub fn plank() -> Mold {
  mold_of("{sheet(24, 5)}inlet root 0 2;inlet mid 14 2;vent tip 23 2;sensor probe 7 0")
}

pub fn long_strip(thickness: Int = 4, gel_time: Int = 86_400) -> Mold {
  mold_of("{sheet(24, 1, thickness)}inlet in 0 0;vent out 23 0;gel {gel_time}")
}

// The resin from the first inlet alone would set before it got to the tip.
pub fn long_plank() -> Mold {
  mold_of("{sheet(36, 5)}inlet root 0 2;inlet mid 12 2;inlet outer 24 2;vent tip 35 2;gel 12000")
}

// Resin gets to the cells of this strip one at a time, from the left.
pub fn cued_strip(inlet: Str, sensor_x: Int) -> Mold {
  fittings = "inlet first 0 0;inlet later {inlet};vent out 7 0;sensor s {sensor_x} 0"
  mold_of("{sheet(8, 1, 2)}{fittings};cue later s")
}

pub fn run(edit mold: Mold, seconds: Int) {
  for _ in 0..seconds { mold.tick() }
}

pub fn run_leak_test(edit mold: Mold) {
  mold.start_leak_test()
  run(edit mold, 420)
}

// Tests the mold and opens an inlet.
pub fn infusing(take mold: Mold, inlet: Str) -> Mold {
  run_leak_test(edit mold)
  mold.set_valve(inlet, true)
  mold
}

// ## What a caller sees

// The lines of a listing.
pub fn items(mold: Mold, report: Report) -> List<Text> {
  reports.write(mold, report).lines()[1..].map(line => "{line}")
}

// The route of a valve, given its line in `valves`.
pub fn route_of(mold: Mold, valve: Str) -> List<Text> {
  reports.route(mold, field(valve, "name")).lines()[1..].map(line => "{line}")
}
